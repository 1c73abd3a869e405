import packrat { GrammarError, choice, define, rule }
import ./letters { Label, LetterGrammar, word }

test "rules may refer to each other in any order" {
  expect LetterGrammar.new(:t, [
    define(:s, choice([word("a"), rule(:t)])),
    define(:t, choice([word("b"), rule(:s)])),
  ]) succeeds
}

test "a rule that's used has to be defined" {
  expect LetterGrammar.new(:s, [define(:s, choice([word("a"), rule(:u)]))]) fails :undefined_rule(
    :u
  )
  expect LetterGrammar.new(:t, [define(:s, word("a"))]) fails :undefined_rule(:t)
  expect LetterGrammar.new(:s, []) fails :undefined_rule(:s)
  expect "{GrammarError<Label>.undefined_rule(:u)}" == "the rule u is used but not defined"
}

test "a rule can't be defined twice" {
  expect LetterGrammar.new(:s, [
    define(:s, word("a")),
    define(:s, word("b")),
  ]) fails :duplicate_rule(:s)
  expect "{GrammarError<Label>.duplicate_rule(:s)}" == "the rule s is defined twice"
}
