import packrat { any_token, choice, define, end_of_input, parse_tokens, rule, sequence }
import ./letters { LetterGrammar, grammar_of, outcome, word }
import ./tokens { is_same }

test "a sequence has to match all of the input" {
  grammar = grammar_of(word("ab"))
  expect outcome(grammar, "ab") == "ok"
  expect outcome(grammar, "") == "expected a at position 0"
  expect outcome(grammar, "ax") == "expected b at position 1"
  expect outcome(grammar, "abb") == "expected end of input at position 2"
}

test "a choice keeps the first alternative that matches" {
  expect outcome(grammar_of(choice([word("ab"), word("a")])), each("a", "ab")) == "ok"
  expect outcome(grammar_of(choice([word("a"), word("ab")])), "ab")
    == "expected end of input at position 1"
}

test "an empty sequence matches, and an empty choice doesn't" {
  expect outcome(grammar_of(sequence([])), "") == "ok"
  expect outcome(grammar_of(sequence([word("a"), choice([])])), "ab")
    == "unexpected input at position 1"
}

test "any token is anything but the end" {
  grammar = grammar_of(sequence([any_token(), choice([end_of_input(), word("b")])]))
  expect outcome(grammar, each("x", "xb")) == "ok"
  expect outcome(grammar, "") == "expected anything at position 0"
  expect outcome(grammar, "xx") == "expected end of input or b at position 1"
}

test "a failure lists what every alternative expected at the furthest position, once each" {
  grammar =
    grammar_of(choice([word("abc"), word("x"), word("abd"), word("ay"), word("abc"), word("abe")]))
  expect outcome(grammar, "abz") == "expected c, d or e at position 2"
}

test "a failure is reported from an alternative that was given up for one that matched" {
  grammar = grammar_of(choice([word("abc"), word("a")]))
  expect parse_tokens(grammar, ['a', 'b', 'x'], is_same) fails packrat.ParseError {
    position: 2,
    expected: [:token('c')],
    is_too_deep: false,
  }
}

test "input may nest far deeper than the native stack" {
  grammar = LetterGrammar.new(:s, [
    define(:s, choice([sequence([word("("), rule(:s), word(")")]), word("x")])),
  ])

  expect outcome(grammar, "(".repeat(100_000) + "x" + ")".repeat(100_000)) == "ok"
  expect outcome(grammar, "(".repeat(100_000)) == "expected ( or x at position 100000"
}
