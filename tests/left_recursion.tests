import packrat { choice, define, define_inline, node, not_followed_by, optional, rule, sequence }
import ./letters { LetterGrammar, grammar_of, outcome, outline, word }

test "a left-recursive rule groups to the left" {
  grammar = grammar_of(choice([sequence([rule(:s), word("-n")]), word("n")]))
  expect outline(grammar, "n-n-n") == "s 0..5 (s 0..3 (s 0..1))"
  expect outcome(grammar, "n-n-") == "expected n at position 4"
  expect outcome(grammar, "n-nn") == "expected - or end of input at position 3"
  expect outcome(grammar, "") == "expected n at position 0"
}

test "left-recursive rules nest, to give operators their precedence" {
  grammar = LetterGrammar.new(:s, [
    define_inline(:s, choice([node(:s, sequence([rule(:s), word("+"), rule(:t)])), rule(:t)])),
    define_inline(:t, choice([node(:t, sequence([rule(:t), word("*"), rule(:u)])), rule(:u)])),
    define(:u, word("n")),
  ])

  expect outline(grammar, "n*n+n*n")
    == "s 0..7 (s 0..7 (t 0..3 (u 0..1, u 2..3), t 4..7 (u 4..5, u 6..7)))"
}

test "rules may be left-recursive through each other" {
  // An s is a variable or a field, and a t is that with any calls after it.
  grammar = LetterGrammar.new(:s, [
    define(:s, choice([sequence([rule(:t), word(".x")]), word("x")])),
    define(:t, choice([sequence([rule(:t), word("()")]), rule(:s)])),
  ])

  expect outline(grammar, "x()().x") == "s 0..7 (t 0..5 (t 0..3 (t 0..1 (s 0..1))))"
  expect outcome(grammar, "x().x.x()().x") == "ok"
}

test "left recursion may hide behind a pattern that consumes nothing" {
  grammar = grammar_of(choice([sequence([optional(word("-")), rule(:s), word("a")]), word("b")]))
  expect outline(grammar, "baa") == "s 0..3 (s 0..2 (s 0..1))"
}

test "a match grows from nothing" {
  grammar = grammar_of(optional(sequence([rule(:s), word("a")])))
  expect outline(grammar, "aa") == "s 0..2 (s 0..1 (s 0..0))"
}

test "a rule that's recursive at both ends groups to the right" {
  grammar = grammar_of(choice([sequence([rule(:s), word("^"), rule(:s)]), word("n")]))
  expect outline(grammar, "n^n^n") == "s 0..5 (s 0..1, s 2..5 (s 2..3, s 4..5))"
}

test "a rule that can only call itself fails, and one that denies itself still ends" {
  expect outcome(grammar_of(rule(:s)), "a") == "unexpected input at position 0"
  expect outline(grammar_of(sequence([not_followed_by(rule(:s)), word("a")])), "a") == "s 0..1"
}
