// Types at length in one of a list's long items, and watches which tokens the document asks about.

import packrat {
  Options, Span, TokenDocument, any_token, choice, define, define_inline, followed_by, node,
  optional, parse_tokens, recover, repeat, rule, separated, sequence, skip_past, zero_or_more,
}
import random { Rng }
import ./letters { Label, LetterGrammar, LetterPattern, word }
import ./sessions { TokenSession }

const line_count = 4
const term_count = 300
const line_size = 2 * term_count

// A token knows which line it's in.
data Token { letter: Char, line: Size }

type Session = TokenSession<Token>

fn one_of(edit rng: Rng, patterns: [LetterPattern]) -> LetterPattern {
  patterns[rng.below(patterns.size)]
}

// The rule s is a list of lines. Each has a sum, t, which may be written in many ways.
fn draw_grammar(edit rng: Rng) -> LetterGrammar {
  term: LetterPattern = node(:u, word("1"))
  sum = one_of(edit rng, [
    choice([sequence([rule(:t), word("+"), term]), term]),
    choice([sequence([rule(:u), word("+"), term]), term]),
    choice([sequence([rule(:t), word("+"), recover(term, any_token())]), term]),
    sequence([term, optional(sequence([word("+"), rule(:t)]))]),
    sequence([term, repeat(sequence([word("+"), term]), 0, term_count)]),
    separated(term, word("+")),
  ])

  line: LetterPattern = sequence([
    one_of(edit rng, [
      rule(:t),
      choice([sequence([rule(:t), word("!")]), sequence([word("1+"), rule(:t)])]),
      sequence([followed_by(sequence([any_token(), any_token(), rule(:t)])), rule(:t)]),
    ]),
    word(";"),
  ])

  item = one_of(edit rng, [line, recover(line, skip_past(word(";")))])
  list = one_of(edit rng, [
    zero_or_more(item),
    repeat(item, 1, 100),
    sequence([item, optional(rule(:s))]),
    sequence([optional(rule(:s)), item]),
  ])

  t = if rng.chance(0.3) { define_inline(Label.t, sum) } else { define(Label.t, sum) }
  LetterGrammar.new(:s, [define(:s, list), t, define(:u, rule(:t))])
}

fn long_lines(count: Size) -> List<Token> {
  letters = ("1+".repeat(term_count - 1) + "1;").repeat(count).char_list()
  List.filled_by(letters.size, at => Token { letter: letters[at], line: at / line_size })
}

// Parses the document, and returns the lines that it asks about.
fn lines_read(edit session: Session) -> Set<Size> {
  Set.of(session.questions((class, token) => class == token.letter).map(token => token.line))
}

fn press(edit session: Session, line: Size, column: Size, letter: Char) -> Set<Size> {
  start = line * line_size + column
  session.document.replace(Span { start, end: start + 1 }, [Token { letter, line }])
  lines_read(edit session)
}

// Splits or damages a line, types on for a while, and mends it. Returns the lines asked about.
fn type_in(edit session: Session, line: Size, edit rng: Rng) -> Set<Size> {
  plus = 5 + 2 * rng.below(term_count / 2)
  var lines = press(edit session, line, plus, if rng.chance(0.5) { ';' } else { 'x' })
  for _ in 0..rng.below(4) { lines.add_all(press(edit session, line, plus - 1, '1')) }
  lines.add_all(press(edit session, line, plus, '+'))
  lines
}

test "however long I type in one item, the others aren't read again, however long they are" {
  set_time_limit(120s)
  var rng = random.new(each(0..60))
  (grammar, options) = (draw_grammar(edit rng), Options { recover: rng.chance(0.7) })
  var session = Session.new(grammar, long_lines(line_count), options)
  _ = lines_read(edit session)

  for line in 0..line_count {
    for _ in 0..rng.below(12) { _ = type_in(edit session, line, edit rng) }
  }

  // The pass with recovery has to read each line once, as it now is.
  line = rng.below(line_count)
  _ = press(edit session, line, 5, 'x')
  _ = press(edit session, line, 5, '+')
  for _ in 0..15 {
    expect type_in(edit session, line, edit rng).keys() == [line]
    expect lines_read(edit session).is_empty()
  }
}

// Each # in the header has it take one more term from the first line, whose sum then starts later.
test "a long item stays cached once it's back in use, after edits had it start in other places" {
  grammar = LetterGrammar.new(:s, [
    define(:s, sequence([rule(:u), zero_or_more(sequence([rule(:t), word(";")]))])),
    define(:t, choice([sequence([rule(:t), word("+1")]), word("1")])),
    define(:u, choice([sequence([word("#"), rule(:u), word("1+")]), word(":")])),
  ])

  tokens = [Token { letter: ':', line: 0 }] + long_lines(20)
  var session = Session.new(grammar, tokens)
  _ = lines_read(edit session)
  for _ in 0..8 {
    session.document.replace(Span { start: 0, end: 0 }, [Token { letter: '#', line: 0 }])
    _ = lines_read(edit session)
  }

  session.document.replace(Span { start: 0, end: 8 }, [])
  _ = lines_read(edit session)
  for _ in 0..40 { expect press(edit session, 19, 1, '1').keys() == [19] }
}

fn is_in_sum(class: Char, c: Char) -> Bool { class == c or (class == 'd' and c.is_digit()) }

fn note_question(class: Char, c: Char, edit asked: List<Char>) -> Bool {
  asked.push(c)
  is_in_sum(class, c)
}

test "typing in one long left-recursive line never has the others read again" {
  set_time_limit(120s)
  grammar = LetterGrammar.new(:s, [
    define(:s, zero_or_more(rule(:t))),
    define(:t, sequence([rule(:u), word(";")])),
    define(:u, choice([sequence([rule(:u), word("+d")]), word("d")])),
  ])

  text = ("1" + "+1".repeat(299) + ";").repeat(99) + "2" + "+2".repeat(299) + ";"
  var document = TokenDocument<Label, Char, Char>.new(grammar, text.char_list())
  _ = document.parse(is_in_sum)
  fresh = ['3', '2'].map(digit => {
    parse_tokens(grammar, (text[..text.size - 2] + "{digit};").char_list(), is_in_sum)
  })

  for key in 0..300 {
    var asked = List<Char>()
    document.replace(Span { start: text.size - 2, end: text.size - 1 }, [['3', '2'][key % 2]])
    expect document.parse((class, c) => note_question(class, c, edit asked)) == fresh[key % 2]
    expect asked.size <= 5 and not asked.has('1')
  }

  var asked = List<Char>()
  _ = document.parse((class, c) => note_question(class, c, edit asked))
  expect asked.is_empty()
}
