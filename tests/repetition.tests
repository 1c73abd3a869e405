import packrat { node, one_or_more, optional, repeat, separated, sequence, zero_or_more }
import ./letters { grammar_of, outcome, outline, word }

test "a repetition takes as many matches as it may, and needs as many as it says" {
  grammar = grammar_of(repeat(word("a"), 2, 3))
  expect outcome(grammar, "a") == "expected a at position 1"
  expect outcome(grammar, each("aa", "aaa")) == "ok"
  expect outcome(grammar, "aab") == "expected a or end of input at position 2"
  expect outcome(grammar, "aaaa") == "expected end of input at position 3"
  expect outcome(grammar_of(repeat(word("a"), 0, 0)), "a") == "expected end of input at position 0"
}

test "zero or more may match nothing, and one or more may not" {
  expect outcome(grammar_of(zero_or_more(word("a"))), each("", "a", "aaa")) == "ok"
  expect outcome(grammar_of(one_or_more(word("a"))), "") == "expected a at position 0"
}

test "a repetition never gives a match back" {
  grammar = grammar_of(sequence([zero_or_more(word("a")), word("a")]))
  expect outcome(grammar, "aa") == "expected a at position 2"
}

test "a repetition's last attempt is undone" {
  grammar = grammar_of(sequence([separated(node(:t, word("a")), node(:u, word(","))), word(",")]))
  expect outline(grammar, "a,a,") == "s 0..4 (t 0..1, u 1..2, t 2..3)"
}

test "a match that consumes nothing ends a repetition, and is left out" {
  grammar = grammar_of(zero_or_more(node(:t, optional(word("a")))))
  expect outline(grammar, "aa") == "s 0..2 (t 0..1, t 1..2)"
  expect outline(grammar, "") == "s 0..0"
  expect outline(grammar, "ab") == "expected a or end of input at position 1"
}

test "a match that consumes nothing makes up any minimum, and is then kept once" {
  grammar = grammar_of(repeat(node(:t, optional(word("a"))), each(2, 1 << 50)))
  expect outline(grammar, "a") == "s 0..1 (t 0..1, t 1..1)"
}

test "an optional keeps a match that consumes nothing" {
  expect outline(grammar_of(optional(node(:t, word("")))), "") == "s 0..0 (t 0..0)"
}
