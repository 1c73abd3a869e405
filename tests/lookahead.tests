import packrat { choice, followed_by, node, not_followed_by, sequence }
import ./letters { grammar_of, outcome, outline, word }

test "a lookahead consumes nothing, and leaves no nodes" {
  grammar = grammar_of(sequence([followed_by(node(:t, word("ab"))), node(:u, word("ab"))]))
  expect outline(grammar, "ab") == "s 0..2 (u 0..2)"
}

test "what's tried inside a lookahead isn't reported, however far it got" {
  grammar = grammar_of(sequence([not_followed_by(word("abcd")), word("ax")]))
  expect outcome(grammar, "abcz") == "expected x at position 1"
  expect outcome(grammar, "az") == "expected x at position 1"
}

test "a lookahead that fails does so where it stands, and expects nothing" {
  guard = each(followed_by(word("bd")), not_followed_by(word("bc")))
  expect outcome(grammar_of(sequence([word("a"), guard])), "abc")
    == "unexpected input at position 1"
}

test "a lookahead doesn't hide what was expected before it" {
  grammar = grammar_of(choice([word("x"), followed_by(word("y")), word("z")]))
  expect outcome(grammar, "a") == "expected x or z at position 0"
}
