// The order of what an error expects, and how `expecting` and `quiet` change it.

import packrat { choice, define, expecting, literal, node, quiet, rule, sequence, zero_or_more }
import ./letters { grammar_of, outcome, outline, word }
import ./text_grammars { TextGrammar, outline_text }

test "expectations are in the order that the rules first mention them, whichever rule starts" {
  grammar = TextGrammar.new(:start, [
    define(:word, literal("b")),
    define(:start, choice([literal("c"), literal("a"), rule(:word), literal("c")])),
  ])

  expect outline_text(grammar, "x") == `expected "b", "c" or "a" at position 0`
}

test "a label stands for what its pattern may begin with, but not for what comes later" {
  grammar = grammar_of(choice([word("x"), expecting(:t, choice([word("ab"), word("c")]))]))
  expect outcome(grammar, "z") == "expected x or t at position 0"
  expect outcome(grammar, "az") == "expected b at position 1"
}

test "a quiet pattern isn't offered, and keeps its nodes" {
  grammar = grammar_of(sequence([quiet(zero_or_more(node(:t, word(" ")))), word("a")]))
  expect outcome(grammar, "  z") == "expected a at position 2"
  expect outline(grammar, " a") == "s 0..2 (t 0..1)"
}

test "a quiet pattern with a label is reported as one token" {
  grammar = grammar_of(sequence([word("x"), expecting(:t, quiet(word("abc")))]))
  expect outcome(grammar, "xabz") == "expected t at position 1"
}
