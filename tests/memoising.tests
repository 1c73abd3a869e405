// What's cached in one place has to be right wherever it's reused.

import packrat { choice, define, followed_by, optional, rule, sequence }
import ./letters { LetterGrammar, outcome, outline, word }

test "a failure that was first met inside a lookahead is reported when it's met outside" {
  grammar = LetterGrammar.new(:s, [
    define(:s, sequence([optional(followed_by(rule(:t))), rule(:t)])),
    define(:t, word("abc")),
  ])

  expect outcome(grammar, "abx") == "expected c at position 2"
}

test "a cached match doesn't carry the failures that came before it" {
  grammar = LetterGrammar.new(:s, [
    define(:s, sequence([followed_by(choice([word("abc"), rule(:t)])), rule(:t), word("x")])),
    define(:t, word("a")),
  ])

  expect outcome(grammar, "abz") == "expected x at position 1"
}

test "what a rule matched alone isn't reused while another rule of its cycle is growing" {
  grammar = LetterGrammar.new(:s, [
    define(:s, sequence([followed_by(rule(:u)), rule(:t)])),
    define(:t, choice([sequence([rule(:u), word("b")]), word("a")])),
    define(:u, rule(:t)),
  ])

  expect outline(grammar, "abb") == "s 0..3 (t 0..3 (u 0..2 (t 0..2 (u 0..1 (t 0..1)))))"
}
