// Skipping to a stop that's outside any group, where a group may match nothing.

import packrat {
  any_token, char, choice, literal, node, one_or_more, optional, recover, sequence,
  skip_groups_until, skip_past, zero_or_more,
}
import ./text_grammars { Syntax, outline_text, text_grammar }

fn groups() -> List<Syntax> {
  comment: Syntax = sequence([literal("\{"), skip_past(literal("}"))])
  blank: Syntax = choice([char(:space), comment])
  [one_or_more(blank), zero_or_more(blank), optional(comment)]
}

test "a statement is skipped as far as its end, even if a group can match nothing" {
  statement: Syntax = node(:statement, sequence([char(:digit), literal(";")]))
  fallback: Syntax = sequence([skip_groups_until(each(groups()), literal(";")), literal(";")])
  grammar = text_grammar(:program, zero_or_more(recover(statement, fallback)))
  error = "; expected digit or end of input at position 0"
  expect outline_text(grammar, "x;1;") == "program 0..4 (<skipped> 0..2, statement 2..4)" + error
  expect outline_text(grammar, "x\{;}y;1;")
    == "program 0..8 (<skipped> 0..6, statement 6..8)" + error
}

test "the skipped node ends at the stop, or at the end of the input" {
  fallback: Syntax = skip_groups_until(each(groups() + [literal("")]), literal(";"))
  grammar =
    text_grammar(:start, sequence([recover(char(:digit), fallback), zero_or_more(any_token())]))
  error = "; expected digit at position 0"
  expect outline_text(grammar, "x;1") == "start 0..3 (<skipped> 0..1)" + error
  expect outline_text(grammar, "xy") == "start 0..2 (<skipped> 0..2)" + error
}
