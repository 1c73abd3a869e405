// Which errors a recovered tree lists, and which of them each skipped node refers to.

import packrat {
  Options, any_token, assume_missing, char, choice, expecting, literal, not_followed_by, parse_text,
  quiet, recover, sequence, skip_past, zero_or_more,
}
import ./outcomes { damage_in }
import ./text_grammars {
  Syntax, TextStream, is_in_class, measure_terminal, outline_text, text_grammar,
}

fn damage(take body: Syntax, text: Str) -> List<Text> {
  options = Options { memoise: each(true, false) }
  damage_in(parse_text(text_grammar(:start, body), text, is_in_class, options))
}

fn sum() -> Syntax {
  sequence([
    char(:digit),
    zero_or_more(sequence([literal("+"), char(:digit)])),
    recover(literal(";"), skip_past(literal(";"))),
  ])
}

test "the first error is the furthest failure, even if that was outside the recovery point" {
  expect damage(zero_or_more(sum()), "1+;") == ["1..3 (0)", "expected digit at position 2"]
  expect damage(zero_or_more(sum()), "1x;") == ["1..3 (0)", `expected "+" or ";" at position 1`]
}

test "a later error lists only what its own recovery point expected" {
  expect damage(zero_or_more(sum()), "1+;2;3+;")
    == ["1..3 (0)", "6..8 (1)", "expected digit at position 2", `expected ";" at position 6`]
}

test "the first error isn't moved by a recovery that was given up" {
  pair: Syntax = sequence([
    literal("("),
    recover(char(:digit), assume_missing()),
    literal(","),
    char(:digit),
    literal(")"),
  ])

  expect damage(zero_or_more(recover(pair, skip_past(literal(")")))), "(,x)")
    == ["0..4 (0)", "expected digit at position 1"]
}

test "a good part of the input that's skipped gets no error of its own" {
  pair: Syntax = choice([recover(literal("a;"), skip_past(literal(";"))), literal("b;")])
  expect damage(zero_or_more(pair), "b;x;")
    == ["0..2 (0)", "2..4 (0)", `expected "a;", "b;" or end of input at position 2`]
}

test "recoveries at one position share an error" {
  brackets: Syntax = zero_or_more(sequence([
    literal("("),
    char(:digit),
    recover(literal(")"), assume_missing()),
    recover(literal(";"), assume_missing()),
  ]))

  expect damage(brackets, "(1") == ["2..2 (0)", "2..2 (0)", `expected ")" at position 2`]
  expect damage(brackets, "(1(2") == [
    "2..2 (0)",
    "2..2 (0)",
    "4..4 (1)",
    "4..4 (1)",
    `expected ")" at position 2`,
    `expected ")" at position 4`,
  ]
}

test "an error that's far ahead hides those before it" {
  inside: Syntax = zero_or_more(sequence([not_followed_by(literal(">")), any_token()]))
  item: Syntax =
    choice([sequence([literal("<"), inside, literal(">")]), sequence([char(:digit), literal(";")])])

  expect damage(zero_or_more(recover(item, skip_past(literal(";")))), "<;1;x;")
    == ["0..2 (0)", "4..6 (0)", `expected ">" or anything at position 6`]
}

fn statement() -> Syntax {
  recover(sequence([char(:digit), literal(";")]), skip_past(literal(";")))
}

test "a label around a recovery point applies to the first error, and not to a later one" {
  grammar = text_grammar(:start, zero_or_more(expecting(:statement, statement())))
  expect outline_text(grammar, "x;1;y;")
    == "start 0..6 (<skipped> 0..2, <skipped> 4..6)"
      + "; expected statement or end of input at position 0; expected digit at position 4"
}

test "a quiet pattern around a recovery point applies to the first error, and not to a later one" {
  expect outline_text(text_grammar(:start, zero_or_more(quiet(statement()))), "1x;2y;")
    == "start 0..6 (<skipped> 0..3, <skipped> 3..6)"
      + `; expected end of input at position 0; expected ";" at position 4`
}

test "each message of a stream has its own first error, however it's cut" {
  options = Options { memoise: each(true, false) }
  var stream = TextStream.new(text_grammar(:start, sum()), options)
  var messages = List<(Text, List<Text>)>(), chunk = List<Char>()
  input = "1+;2;3+;".char_list()
  for index, c in input {
    chunk.push(c)
    if index + 1 < input.size and each(true, false) { continue }
    stream.push(replace(edit chunk, []))
    while stream.next(measure_terminal) is some(message) {
      messages.push(("{message.span}", damage_in(message.tree)))
    }
  }

  expect messages == [
    ("0..3", ["1..3 (0)", "expected digit at position 2"]),
    ("3..5", []),
    ("5..8", ["6..8 (0)", "expected digit at position 7"]),
  ]
}
