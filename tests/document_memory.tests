// Measures all that a document holds between its edits.

import packrat { Options, Span, TextDocument, TokenDocument, define, parse_text }
import random { Rng }
import /demo/calculator/syntax { Class, Label, calculator, is_in_class }
import ./measuring { bytes_held }
import ./numbers { NumberGrammar, envelope_kinds, envelopes }
import ./tokens { is_same }

const line = "(10 + 2) * 345 - 6;\n"
const line_count = 200

type Document = TextDocument<Label, Class>

// `step` is given its number, and returns what the document then holds.
fn expect_level<E>(count: Size, step: fn(Size) -> Int fails E) fails E {
  var most = [0, 0]
  for number in 0..count {
    half = 2 * number / count
    most[half] = max(most[half], step(number))
  }

  expect 2 * most[1] <= 3 * most[0]
}

// Removes a line, adds one, or else breaks or mends one by its 6.
fn edit_a_line(edit document: Document, edit rng: Rng) {
  text = document.content
  start = (text[..rng.below(text.size)].find_last('\n') else -1) + 1
  end = start + text[start..].find_or_end('\n') + 1
  if rng.chance(0.7) {
    six = Span { start: start + 17, end: end - 2 }
    document.replace(six, if six.start == six.end { "6" } else { "" })
  } else if text.size > line_count * line.size {
    document.replace(Span { start, end }, "")
  } else {
    document.replace(Span { start, end: start }, line)
  }
}

test "what a document holds levels off, over 20,000 edits and parses" {
  set_time_limit(120s)
  grammar = calculator()
  var document = Document.new(grammar, line.repeat(line_count)), rng = random.new(1)
  expect_level(20_000, number => {
    edit_a_line(edit document, edit rng)
    tree = document.parse(is_in_class)
    if number % 100 == 0 {
      expect tree == parse_text(grammar, document.content, is_in_class)
    }

    bytes_held(document)
  })
}

type Habit = only_edits | only_parses | both

test "a document's memory levels off with no parses, no edits, parses that fail, or no cache" {
  options = Options { memoise: each(true, false), recover: each(true, false) }
  habit = each(Habit.all)
  var document = Document.new(calculator(), line + line + "1 +;", options)
  expect_level(400, number => {
    if habit != :only_parses or number == 2 {
      document.replace(Span { start: 0, end: number % 2 }, " ".repeat(1 - number % 2))
    }

    if habit != :only_edits or number == 0 {
      error_count = (document.parse(is_in_class).errors.size) catch _ { 0 }
      expect error_count == Int(options.recover)
    }

    bytes_held(document)
  })
}

test "a document's memory levels off while it's nested too deeply, with edits or without" {
  text = line.repeat(10) + "((1));"
  var document = Document.new(calculator(), text, Options { depth_limit: 8 })
  is_edited = each(true, false)
  expect_level(400, number => {
    if is_edited {
      document.replace(Span { start: 0, end: number % 2 }, " ".repeat(1 - number % 2))
    }

    expect document.parse(is_in_class) fails error and error.is_too_deep
    bytes_held(document)
  })
}

test "a document that has lost most of its content lets go of what it had cached for it" {
  var document = Document.new(calculator(), line.repeat(line_count))
  _ = document.parse(is_in_class)
  before = bytes_held(document)
  document.replace(Span { start: line.size, end: document.content.size }, "")
  _ = document.parse(is_in_class)
  expect 20 * bytes_held(document) < before
}

// Each of the sums that these edits begin is still right at the end, and has nodes of its own.
test "edits can't leave a long left-recursive match behind at every position" {
  count = 600
  var document = Document.new(calculator(), "1+".repeat(count) + "1;")
  expect_level(count, number => {
    plus = 2 * (count - number) - 1
    for sign in [";", "+"] {
      document.replace(Span { start: plus, end: plus + 1 }, sign)
      expect document.parse(is_in_class).errors.is_empty()
    }

    bytes_held(document)
  })
}

test "edits can't pile up long left-recursive matches among other lines, even damaged ones" {
  set_time_limit(120s)
  (count, last_line) = (1_000, each("", "1 +;"))
  text = "1+".repeat(count) + "1;" + line.repeat(20) + last_line
  var document = Document.new(calculator(), text)
  expect_level(300, number => {
    at = 2 * (count / 2 - number)
    document.replace(Span { start: at, end: at }, "1;")
    _ = document.parse(is_in_class)
    document.replace(Span { start: at, end: at + 2 }, " ".repeat(number % 3))
    expect document.parse(is_in_class).errors.size == Int(not last_line.is_empty())
    bytes_held(document)
  })
}

test "edits can't leave a new set of expectations behind each time" {
  depth = 12
  grammar = NumberGrammar.new(0, [define(0, envelopes())])
  var document = TokenDocument<Int, Int, Int>.new(grammar, List.filled(depth, 1) + [0])
  var rng = random.new(1)
  expect_level(2_000, _ => {
    start = rng.below(depth)
    document.replace(Span { start, end: start + 1 }, [1 + rng.below(envelope_kinds)])
    _ = document.parse(is_same)
    bytes_held(document)
  })
}
