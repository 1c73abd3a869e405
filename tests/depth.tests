// The limit on how deeply rules may nest.

import packrat {
  Grammar, Options, ParseError, Rule, Span, Terminal, TextDocument, any_token, char, choice, define,
  define_inline, followed_by, literal, node, not_followed_by, optional, parse_text, recover, rule,
  sequence, skip_past, zero_or_more,
}
import ./text_grammars {
  Class, Label, Syntax, TextGrammar, TextStream, is_in_class, measure_terminal, outline_text,
}

fn value_rule() -> Rule<Label, Terminal<Class>> {
  list: Syntax = sequence([literal("["), zero_or_more(rule(:value)), literal("]")])
  define(:value, choice([list, char(:digit)]))
}

fn values() -> TextGrammar { Grammar.new(:value, [value_rule()]) }

// A grammar that has `value`, and starts with this pattern.
fn starting_with(take body: Syntax) -> TextGrammar {
  Grammar.new(:start, [define(:start, body), value_rule()])
}

test "the first call past the limit ends the parse, even if it would fail" {
  expect outline_text(values(), "[[1]]", 3) == "value 0..5 (value 1..4 (value 2..3))"
  expect outline_text(values(), "[[[1]]]", 3) == "nested too deeply at position 3"
  expect outline_text(values(), "[[[]]]", 3) == "nested too deeply at position 3"
  expect outline_text(values(), "[[[]]]", 4) == "value 0..6 (value 1..5 (value 2..4))"
  expect outline_text(values(), "7", 1) == "value 0..1"
  expect outline_text(values(), "[]", 1) == "nested too deeply at position 1"
}

test "a failure that's too deep says so, and expects nothing" {
  options = Options { depth_limit: 3 }
  expect parse_text(values(), "[[[1]]]", is_in_class, options) fails ParseError {
    position: 3,
    expected: [],
    is_too_deep: true,
  }

  expect parse_text(values(), "[[x", is_in_class, options) fails ParseError {
    is_too_deep: false,
    ..,
  }
}

test "input that's within the limit parses or fails as usual, however long it is" {
  expect outline_text(values(), "[[x", 3) == `expected "[", "]" or digit at position 2`
  wide = "[" + "[1]".repeat(50) + "]"
  expect outline_text(values(), wide, each(3, Int.max_value())) == outline_text(values(), wide)
  expect outline_text(values(), wide, 3).starts_with("value 0..152 (value 1..4 (value 2..3), ")
}

test "a million open brackets are refused at the limit" {
  expect outline_text(values(), "[".repeat(1_000_000), 100) == "nested too deeply at position 100"
}

test "inline rules and calls in a lookahead count toward the limit on depth" {
  others: Syntax = sequence([not_followed_by(rule(:pair)), zero_or_more(any_token())])
  grammar = TextGrammar.new(:start, [
    define(:start, choice([others, literal("ax")])),
    define_inline(:pair, sequence([literal("a"), rule(:second)])),
    define_inline(:second, literal("b")),
  ])

  expect outline_text(grammar, "ax", 2) == "nested too deeply at position 1"
  expect outline_text(grammar, "xa", 2) == "start 0..2"
  expect outline_text(grammar, "ax", 3) == "start 0..2"
}

test "an inline start rule is at depth 1, and a node adds no depth" {
  grammar = TextGrammar.new(:start, [define_inline(:start, node(:pair, char(:digit)))])
  expect outline_text(grammar, "7", 1) == "start 0..1 (pair 0..1)"
}

test "a left-recursive call adds no depth, but a right-recursive one does" {
  left = TextGrammar.new(:sum, [
    define(:sum, choice([sequence([rule(:sum), literal("+"), char(:digit)]), char(:digit)])),
  ])

  right = TextGrammar.new(:sum, [
    define(:sum, sequence([char(:digit), optional(sequence([literal("+"), rule(:sum)]))])),
  ])

  expect outline_text(left, "1+2+3", 1) == "sum 0..5 (sum 0..3 (sum 0..1))"
  expect outline_text(right, "1+2+3", 2) == "nested too deeply at position 4"
}

test "what fitted at one depth can be too deep at the next, although it's cached" {
  grammar = TextGrammar.new(:start, [
    define(:start, sequence([followed_by(rule(:value)), rule(:group)])),
    define(:group, rule(:value)),
    value_rule(),
  ])

  expect outline_text(grammar, "[1[2]]", 4) == "nested too deeply at position 3"
  expect outline_text(grammar, "[1[2]]", 5) == outline_text(grammar, "[1[2]]")
}

test "nothing recovers from being too deep, and if only recovery is, the first failure stands" {
  statement: Syntax = sequence([rule(:value), literal(";")])
  grammar = starting_with(zero_or_more(recover(statement, skip_past(literal(";")))))
  failure = `expected "[", digit or end of input at position 0`
  expect outline_text(grammar, "x;[1];", 3)
    == "start 0..6 (<skipped> 0..2, value 2..5 (value 3..4)); {failure}"
  expect outline_text(grammar, "[[1]];x;", 3) == "nested too deeply at position 2"
  expect outline_text(grammar, "x;[[1]];", 3) == failure
}

test "calls in a fallback count toward the limit on depth" {
  grammar = starting_with(recover(literal("x"), rule(:value)))
  expect outline_text(grammar, "[1]", 3)
    == `start 0..3 (<skipped> 0..3); expected "x" at position 0`
  expect outline_text(grammar, "[1]", 2) == `expected "x" at position 0`
}

fn next_outline(edit stream: TextStream) -> Text? {
  message = stream.next(measure_terminal) catch error { return "{error}" }
  "{(try message).tree}"
}

test "a stream fails as soon as a call is too deep, and goes on once tokens are skipped" {
  var stream = TextStream.new(values(), Options { memoise: each(true, false), depth_limit: 2 })
  stream.push("[1][[".char_list())
  expect next_outline(edit stream) == "value 0..3 (value 1..2)"
  expect next_outline(edit stream) == "nested too deeply at position 5"

  stream.push("9]][2]".char_list())
  expect next_outline(edit stream) == "nested too deeply at position 5"
  stream.skip(5)
  expect next_outline(edit stream) == "value 8..11 (value 9..10)"
}

test "a document is too deep just while its content is" {
  grammar = TextGrammar.new(:group, [
    define(:group, choice([sequence([literal("("), rule(:group), literal(")")]), char(:digit)])),
  ])

  options = Options { memoise: each(true, false), depth_limit: 3 }
  var document = TextDocument<Label, Class>.new(grammar, "((1))", options)
  first = document.parse(is_in_class)
  expect "{first}" == "group 0..5 (group 1..4 (group 2..3))"
  document.replace(Span { start: 2, end: 3 }, "(2)")
  expect document.parse(is_in_class) fails ParseError { position: 3, is_too_deep: true, .. }
  document.replace(Span { start: 2, end: 5 }, "3")
  expect document.parse(is_in_class) == first
}

test "an edit can push what a document has cached past the limit" {
  var document = TextDocument<Label, Class>.new(values(), "[1[2]]", Options { depth_limit: 3 })
  _ = document.parse(is_in_class)
  document.replace(Span { start: 0, end: 0 }, "[")
  expect document.parse(is_in_class) fails ParseError { position: 4, is_too_deep: true, .. }
}
