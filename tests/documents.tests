import packrat {
  EditError, Grammar, Options, Span, Terminal, TextDocument, TokenDocument, any_token, char, choice,
  define, expecting, followed_by, literal, quiet, not_followed_by, one_or_more, parse_text, recover,
  rule, sequence, skip_past, zero_or_more,
}
import ./outcomes { damage_in, outcome_of }
import ./sessions { TextSession }
import ./text_grammars { Class, Label, Syntax, TextGrammar, is_in_class, is_terminal, text_grammar }

type Document = TextDocument<Label, Class>

fn span(start: Size, end: Size) -> Span { Span { start, end } }

fn differences() -> TextGrammar {
  Grammar.new(:difference, [
    define(:difference, choice([
      sequence([rule(:difference), literal("-"), rule(:number)]),
      rule(:number),
    ])),
    define(:number, one_or_more(char(:digit))),
  ])
}

// Each stage has its edits, and then the content and what it parses as.
const difference_stages: List<(List<(Span, Text)>, Text, Text)> = [
  ([], "10-2", "difference 0..4 (difference 0..2 (number 0..2), number 3..4)"),
  ([(span(4, 4), "3")], "10-23", "difference 0..5 (difference 0..2 (number 0..2), number 3..5)"),
  (
    [(span(5, 5), "-4"), (span(0, 2), "7")],
    "7-23-4",
    "difference 0..6 (difference 0..4 (difference 0..1 (number 0..1), number 2..4), number 5..6)",
  ),
  ([(span(0, 6), "")], "", "expected digit at position 0"),
  ([(span(0, 0), "5")], "5", "difference 0..1 (number 0..1)"),
]

test "a left-recursive match follows its edits, and a document outlives a failure" {
  options = Options { memoise: each(true, false) }
  var session = TextSession.new(differences(), "10-2", options)
  for (edits, content, expected) in difference_stages {
    for (place, text) in edits { session.document.replace(place, text) }
    expect session.document.content == content
    expect session.outline() == expected
  }
}

test "a document of tokens follows its edits, and refuses one that's past the end" {
  options = Options { memoise: each(true, false) }
  var document =
    TokenDocument<Label, Terminal<Class>, Char>.new(differences(), "10-2".char_list(), options)
  for (edits, content, expected) in difference_stages {
    for (place, text) in edits { document.replace(place, text.char_list()) }
    expect document.replace(span(0, content.size + 1), ['9']) fails :past_end
    expect document.content == content.char_list()
    expect outcome_of<Label, Terminal<Class>>(() => document.parse(is_terminal)).outline()
      == expected
  }
}

test "a copy of a document is edited apart from the original" {
  var original = TextSession.new(differences(), "10-2", Options { memoise: each(true, false) })
  _ = original.outline()
  var other = copy original
  other.document.replace(span(0, 3), "")
  original.document.replace(span(4, 4), "3")
  expect other.outline() == "difference 0..1 (number 0..1)"
  expect original.outline() == "difference 0..5 (difference 0..2 (number 0..2), number 3..5)"
}

test "a document keeps the order of a choice that's recursive at both ends" {
  grammar = text_grammar(:e, choice([
    sequence([rule(:e), literal("!")]),
    literal("a"),
    literal("b"),
    sequence([literal("-"), rule(:e)]),
    literal("c"),
    literal("d"),
  ]))

  var session = TextSession.new(grammar, "-b!", Options { memoise: each(true, false) })
  expect session.outline() == "e 0..3 (e 1..3 (e 1..2))"
  session.document.replace(span(1, 2), "")
  expect session.outline() == `expected "a", "b", "-", "c" or "d" at position 1`
  session.document.replace(span(0, 1), "c")
  expect session.outline() == "e 0..2 (e 0..1)"
}

fn words() -> TextGrammar {
  Grammar.new(:start, [
    define(:start, zero_or_more(choice([rule(:keyword), rule(:name), any_token()]))),
    define(:keyword, sequence([literal("if"), not_followed_by(char(:letter))])),
    define(:name, one_or_more(char(:letter))),
  ])
}

test "an edit changes what a lookahead saw, and one that's refused changes nothing" {
  options = Options { memoise: each(true, false) }
  var session = TextSession.new(words(), "if x", options)
  expect session.outline() == "start 0..4 (keyword 0..2, name 3..4)"
  session.document.replace(span(2, 3), "")
  expect session.outline() == "start 0..3 (name 0..3)"
  session.document.replace(span(2, 2), " ")
  expect session.outline() == "start 0..4 (keyword 0..2, name 3..4)"
  session.document.replace(span(0, 0), "€")
  expect session.outline() == "start 0..7 (keyword 3..5, name 6..7)"

  expect session.document.replace(span(1, 3), "z") fails :inside_character
  expect session.document.replace(span(0, 2), "z") fails :inside_character
  expect session.document.replace(span(1, 1), "") fails :inside_character
  expect session.document.replace(span(7, 8), "z") fails :past_end
  expect session.document.replace(span(8, 8), "z") fails :past_end
  expect session.document.replace(span(1, 8), "z") fails :past_end
  expect session.document.content == "€if x"
  expect session.outline() == "start 0..7 (keyword 3..5, name 6..7)"

  session.document.replace(span(7, 7), "z")
  expect session.outline() == "start 0..8 (keyword 3..5, name 6..8)"
}

expect "{EditError.past_end}" == "the edit reaches past the end"
expect "{EditError.inside_character}" == "the edit begins or ends inside a character"

test "an edit changes what an alternative that failed had read, even part way through a literal" {
  inside: Syntax = zero_or_more(sequence([not_followed_by(literal(">")), any_token()]))
  tag: Syntax = sequence([literal("<"), inside, literal(">")])
  grammar = TextGrammar.new(:start, [
    define(:start, zero_or_more(rule(:item))),
    define(:item, choice([tag, literal("abc"), any_token()])),
  ])

  options = Options { memoise: each(true, false) }
  var session = TextSession.new(grammar, "<ab", options)
  expect session.outline() == "start 0..3 (item 0..1, item 1..2, item 2..3)"
  session.document.replace(span(3, 3), ">")
  expect session.outline() == "start 0..4 (item 0..4)"
  session.document.replace(span(0, 1), "")
  expect session.outline() == "start 0..3 (item 0..1, item 1..2, item 2..3)"
  session.document.replace(span(2, 3), "c")
  expect session.outline() == "start 0..3 (item 0..3)"
}

fn sums() -> TextGrammar {
  Grammar.new(:start, [
    define(:start, zero_or_more(rule(:sum))),
    define(:sum, sequence([
      char(:digit),
      zero_or_more(sequence([literal("+"), char(:digit)])),
      recover(literal(";"), skip_past(literal(";"))),
    ])),
  ])
}

test "a later error becomes the first, once the one before it is mended" {
  options = Options { memoise: each(true, false) }
  var session = TextSession.new(sums(), "1+;2;3+;", options)
  expect session.outline()
    == "start 0..8 (sum 0..3 (<skipped> 1..3), sum 3..5, sum 5..8 (<skipped> 6..8))"
      + `; expected digit at position 2; expected ";" at position 6`
  expect damage_in(session.document.parse(is_in_class)).first_items(2) == ["1..3 (0)", "6..8 (1)"]
  session.document.replace(span(2, 2), "5")
  expect session.outline()
    == "start 0..9 (sum 0..4, sum 4..6, sum 6..9 (<skipped> 7..9))"
      + "; expected digit at position 8"
  expect damage_in(session.document.parse(is_in_class))[0] == "7..9 (0)"
  session.document.replace(span(7, 8), "")
  expect session.outline() == "start 0..8 (sum 0..4, sum 4..6, sum 6..8)"
}

test "with recovery off, a document fails until it's mended" {
  options = Options { memoise: each(true, false), recover: false }
  var session = TextSession.new(sums(), "1+;2;3+;", options)
  expect session.outline() == "expected digit at position 2"
  session.document.replace(span(2, 2), "5")
  expect session.outline() == "expected digit at position 8"
  session.document.replace(span(7, 8), "")
  expect session.outline() == "start 0..8 (sum 0..4, sum 4..6, sum 6..8)"
}

test "a tree doesn't change with its document" {
  var document = Document.new(sums(), "1+;2;")
  tree = document.parse(is_in_class)
  document.replace(span(0, 0), "3+4;")
  expect document.parse(is_in_class) != tree
  expect tree == parse_text(sums(), "1+;2;", is_in_class)
}

test "an error that's reused keeps its expectations, however much is freed around it" {
  item: Syntax = choice([literal("a"), literal("b"), sequence([literal("c"), rule(:item)])])
  grammar = TextGrammar.new(:start, [
    define(:start, zero_or_more(recover(item, any_token()))),
    define(:item, choice([char(:digit), literal("d"), literal("e")])),
  ])

  var session = TextSession.new(grammar, "c?a?a?", Options {})
  for round in 0..50 {
    _ = session.outline()
    session.document.replace(span(0, 1), if round % 5 == 4 { "c" } else { "a" })
  }
}

// Returns the errors or the failure, which a document of text and one of tokens have to agree on.
fn errors_in(grammar: TextGrammar, text: Str) -> List<Text> {
  var document = Document.new(grammar, text)
  var tokens = TokenDocument<Label, Terminal<Class>, Char>.new(grammar, text.char_list())
  errors = (document.parse(is_in_class).errors) catch error { [error] }
  expect errors == ((tokens.parse(is_terminal).errors) catch error { [error] })
  errors.map(error => "{error}")
}

fn margin() -> Syntax {
  expecting(:indent, zero_or_more(quiet(zero_or_more(char(:space)))))
}

test "a document's failure doesn't expect a repetition that matched and missed nothing" {
  grammar = text_grammar(:line, sequence([margin(), char(:digit)]))
  expect errors_in(grammar, "x") == ["expected digit at position 0"]

  (item, text) = each<(Syntax, Text)>((followed_by(literal("b")), "b"), (literal(""), "a"))
  named = text_grammar(:start, expecting(:name, zero_or_more(item)))
  expect errors_in(named, text) == ["expected end of input at position 0"]
}

test "a document's recovered errors don't expect a repetition that missed nothing, anywhere" {
  grammar = TextGrammar.new(:start, [
    define(:start, zero_or_more(recover(rule(:line), skip_past(literal(";"))))),
    define(:line, sequence([margin(), char(:digit), literal(";")])),
  ])

  count = each(0..80)
  expect errors_in(grammar, "1;".repeat(count) + "x;")
    == ["expected digit or end of input at position {2 * count}"]
}
