import packrat {
  Options, any_token, assume_missing, char, choice, define, define_inline, end_of_input,
  followed_by, literal, node, one_or_more, optional, recover, rule, sequence, skip_groups_until,
  skip_past, skip_until, zero_or_more,
}
import ./letters { LetterGrammar, LetterPattern, grammar_of, outline, parse, word }
import ./text_grammars { Syntax, outline_text, text_grammar }

fn statements(fallback: LetterPattern) -> LetterPattern {
  zero_or_more(recover(node(:t, word("ab;")), fallback))
}

test "a parse skips each damaged part, records its error and carries on" {
  grammar = grammar_of(statements(skip_past(word(";"))))
  expect outline(grammar, "ab;ax;ab;z")
    == "s 0..10 (t 0..3, <skipped> 3..6, t 6..9, <skipped> 9..10)"
      + "; expected b at position 4; expected a at position 9"
  expect parse(grammar, "x;y;").nodes[2].kind == :skipped(1)
}

test "recovery can be turned off" {
  grammar = grammar_of(statements(skip_past(word(";"))))
  expect parse(grammar, "ab;ax;", Options { recover: false }) fails packrat.ParseError {
    position: 4,
    ..,
  }
}

test "something that's missing gets an empty node" {
  grammar = grammar_of(sequence([word("(a"), recover(word(")"), assume_missing()), word(";")]))
  expect outline(grammar, "(a;") == "s 0..3 (<skipped> 2..2); expected ) at position 2"
}

test "a recovery that skips nothing ends a repetition, and isn't an error" {
  grammar = grammar_of(sequence([
    word("("),
    statements(skip_until(choice([word("a"), word(")")]))),
    word(")"),
  ]))
  expect outline(grammar, "(xab;)")
    == "s 0..6 (<skipped> 1..2, t 2..5); expected a or ) at position 1"
}

test "skipping can step over groups" {
  grammar = LetterGrammar.new(:s, [
    define(:s, sequence([recover(word("a"), skip_groups_until(rule(:u), word(";"))), word(";")])),
    define(:u, sequence([word("("), skip_groups_until(rule(:u), word(")")), word(")")])),
  ])

  expect outline(grammar, "x(;(;);)y;") == "s 0..10 (<skipped> 0..9); expected a at position 0"
}

// The last two can match nothing.
fn groups() -> List<Syntax> {
  comment: Syntax = sequence([literal("\{"), skip_past(literal("}"))])
  blank: Syntax = choice([char(:space), comment])
  [one_or_more(blank), zero_or_more(blank), optional(comment)]
}

test "a statement is skipped as far as its end, even if a group can match nothing" {
  statement: Syntax = node(:statement, sequence([char(:digit), literal(";")]))
  fallback: Syntax = sequence([skip_groups_until(each(groups()), literal(";")), literal(";")])
  grammar = text_grammar(:program, zero_or_more(recover(statement, fallback)))
  error = "; expected digit or end of input at position 0"
  expect outline_text(grammar, "x;1;") == "program 0..4 (<skipped> 0..2, statement 2..4)" + error
  expect outline_text(grammar, "x\{;}y;1;")
    == "program 0..8 (<skipped> 0..6, statement 6..8)" + error
}

test "skipping groups ends at the stop or at the end of the input, even if a group is empty" {
  fallback: Syntax = skip_groups_until(each(groups() + [literal("")]), literal(";"))
  grammar =
    text_grammar(:start, sequence([recover(char(:digit), fallback), zero_or_more(any_token())]))
  error = "; expected digit at position 0"
  expect outline_text(grammar, "x;1") == "start 0..3 (<skipped> 0..1)" + error
  expect outline_text(grammar, "xy") == "start 0..2 (<skipped> 0..2)" + error
}

test "valid input isn't touched by a recovery point that would have matched" {
  grammar =
    grammar_of(choice([recover(word("a"), skip_until(end_of_input())), node(:t, word("b"))]))
  expect outline(grammar, "b") == "s 0..1 (t 0..1)"
}

test "an error is dropped with the alternative that recovered from it" {
  grammar = grammar_of(choice([
    sequence([recover(word("a"), assume_missing()), word("c")]),
    recover(word("bb"), word("bx")),
  ]))

  expect outline(grammar, "bx") == "s 0..2 (<skipped> 0..2); expected b at position 1"
}

test "invalid input can't pass as valid because of a recovery that was given up" {
  first = choice<letters.Label, Char>([recover(word("a"), assume_missing()), word("b")])
  grammar = grammar_of(choice([sequence([first, word("c")]), word("bcd")]))
  expect outline(grammar, "bcd") == "expected end of input at position 2"
}

test "if recovery doesn't get to the end, the failure is the one without it" {
  grammar = grammar_of(sequence([recover(word("a"), word("x")), word("b")]))
  expect outline(grammar, each("xz", "z")) == "expected a at position 0"
}

test "a lookahead doesn't recover, even for a rule that has recovered at the same position" {
  grammar = LetterGrammar.new(:s, [
    define(:s, choice([
      sequence([rule(:t), word("!")]),
      sequence([followed_by(rule(:t)), node(:u, rule(:t))]),
      rule(:t),
    ])),
    define_inline(:t, recover(word("a"), word("x"))),
  ])

  expect outline(grammar, "x") == "s 0..1 (<skipped> 0..1); expected a at position 0"
}

test "a left-recursive match grows past an error" {
  operand = recover(word("n"), assume_missing())
  grammar = grammar_of(choice([sequence([rule(:s), word("+"), operand]), word("n")]))
  expect outline(grammar, "n++n")
    == "s 0..4 (s 0..2 (s 0..1, <skipped> 2..2)); expected n at position 2"
}

test "a left-recursive call in a lookahead stands for the match so far, even if that recovered" {
  operand: Syntax = recover(char(:digit), assume_missing())
  addition: Syntax = sequence([followed_by(rule(:sum)), rule(:sum), literal("+"), operand])
  expect outline_text(text_grammar(:sum, choice([addition, char(:digit)])), "1++2")
    == "sum 0..4 (sum 0..2 (sum 0..1, <skipped> 2..2)); expected digit at position 2"
}
