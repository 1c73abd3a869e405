// Counts the tokens that a document reads again after an edit.

import packrat {
  Options, Span, TokenDocument, choice, define, end_of_input, node, optional, repeat, separated,
  one_or_more, recover, rule, sequence, skip_past, zero_or_more,
}
import ./letters { Label, LetterGrammar, LetterPattern, word }
import ./sessions { TokenSession }
import ./tokens { is_same }

const line = "aaa=bbb;"
const line_count = 200

type Document = TokenDocument<Label, Char, Char>
type Session = TokenSession<Char>

fn statement() -> LetterPattern {
  parts = [one_or_more(word("a")), word("="), one_or_more(word("b")), word(";")]
  recover(sequence(parts), skip_past(word(";")))
}

// Edits each of the lines, which are in rising order and have all had the same edits.
fn press(edit document: Document, lines: [Size], column: Size, removed: Size, added: Str) {
  growth = (document.content.size - line_count * line.size) / lines.size
  for index, number in reverse lines {
    start = number * line.size + index * growth + column
    document.replace(Span { start, end: start + removed }, added.char_list())
  }
}

// These keep a line valid, break it, leave it broken and mend it.
const typing: List<(Size, Size, Text)> = [(5, 0, "b"), (3, 1, ""), (4, 1, ""), (3, 0, "=")]

// Each copy of the statement that the list spells out may read an edited line for itself.
fn expect_reuse(take list: LetterPattern, copies: Int = 1) {
  grammar = LetterGrammar.new(:s, [define(:s, list), define(:t, statement())])
  options = Options { recover: each(true, false) }
  var session = Session.new(grammar, line.repeat(line_count).char_list(), options)
  expect session.questions(is_same).size >= line_count * line.size
  expect session.questions(is_same).is_empty()
  for (column, removed, added) in typing {
    press(edit session.document, [line_count / 3], column, removed, added)
    _ = session.questions(is_same)
  }

  (middle, last) = (line_count / 2, line_count - 1)
  places: List<List<Size>> = [[0], [middle], [last], [0, middle, last]]
  for lines in places {
    for (column, removed, added) in typing {
      press(edit session.document, lines, column, removed, added)
      expect session.questions(is_same).size <= 5 * line.size * lines.size * copies
    }
  }
}

test "freeing what edits have left behind doesn't have anything read again" {
  grammar = LetterGrammar.new(:s, [define(:s, zero_or_more(rule(:t))), define(:t, statement())])
  var session = Session.new(grammar, line.repeat(line_count).char_list())
  for number in 0..line_count {
    for (column, removed, added) in typing {
      press(edit session.document, [number], column, removed, added)
      expect session.questions(is_same).size <= 5 * line.size or number == 0
    }
  }
}

test "a limit on depth doesn't have other statements read again, even once it has been passed" {
  grammar = LetterGrammar.new(:s, [
    define(:s, zero_or_more(choice([rule(:u), rule(:t)]))),
    define(:t, statement()),
    define(:u, sequence([word("("), rule(:u)])),
  ])

  options = Options { depth_limit: 2 }
  var session = Session.new(grammar, line.repeat(line_count).char_list(), options)
  _ = session.questions(is_same)
  for number in [0, line_count / 2, line_count - 1] {
    press(edit session.document, [number], 0, 1, "(")
    expect session.questions(is_same).size <= 5 * line.size
    expect session.document.parse(is_same) fails error and error.is_too_deep
    press(edit session.document, [number], 0, 1, "a")
    expect session.questions(is_same).size <= 5 * line.size
  }
}

test "an edit in one statement doesn't have the others read again, in any kind of list" {
  item = each<LetterPattern>(
    rule(:t),
    statement(),
    node(:u, statement()),
    sequence([rule(:t), optional(word(" "))]),
  )
  expect_reuse(
    each<LetterPattern>(
      zero_or_more(item),
      one_or_more(item),
      repeat(item, line_count / 2),
      repeat(item, 0, 2 * line_count),
      separated(item, optional(word(","))),
      sequence([optional(rule(:s)), item]),
      choice([sequence([rule(:s), word("!")]), sequence([rule(:s), item]), item]),
      choice([sequence([rule(:s), rule(:s)]), item]),
      choice([end_of_input(), word("."), sequence([item, rule(:s)])]),
      choice([word("."), word("!"), sequence([item, rule(:s)]), word("?"), word("")]),
    )
  )
}

test "an edit doesn't have other statements read again if the list spells its item out twice" {
  expect_reuse(choice([sequence([statement(), rule(:s)]), statement()]), copies: 2)
}
