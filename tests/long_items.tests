// Types at length in one of a list's long items, and watches which tokens the document asks about.

import packrat {
  Options, Span, TokenDocument, any_token, choice, define, define_inline, followed_by, node,
  optional, parse_tokens, recover, repeat, rule, separated, sequence, skip_past, zero_or_more,
}
import random { Rng }
import ./letters { Label, LetterGrammar, LetterPattern, word }
import ./outcomes { outcome_of }

const line_count = 4
const term_count = 300
const line_size = 2 * term_count

// A token knows which line it's in.
data Token { letter: Char, line: Size }

type Document = TokenDocument<Label, Char, Token>

fn one_of(edit rng: Rng, patterns: [LetterPattern]) -> LetterPattern {
  patterns[rng.below(patterns.size)]
}

// The rule s is a list of lines. Each has a sum, t, which may be written in many ways.
fn draw_grammar(edit rng: Rng) -> LetterGrammar {
  term: LetterPattern = node(:u, word("1"))
  sum = one_of(edit rng, [
    choice([sequence([rule(:t), word("+"), term]), term]),
    choice([sequence([rule(:u), word("+"), term]), term]),
    choice([sequence([rule(:t), word("+"), recover(term, any_token())]), term]),
    sequence([term, optional(sequence([word("+"), rule(:t)]))]),
    sequence([term, repeat(sequence([word("+"), term]), 0, term_count)]),
    separated(term, word("+")),
  ])

  line: LetterPattern = sequence([
    one_of(edit rng, [
      rule(:t),
      choice([sequence([rule(:t), word("!")]), sequence([word("1+"), rule(:t)])]),
      sequence([followed_by(sequence([any_token(), any_token(), rule(:t)])), rule(:t)]),
    ]),
    word(";"),
  ])

  item = one_of(edit rng, [line, recover(line, skip_past(word(";")))])
  list = one_of(edit rng, [
    zero_or_more(item),
    repeat(item, 1, 100),
    sequence([item, optional(rule(:s))]),
    sequence([optional(rule(:s)), item]),
  ])

  t = if rng.chance(0.3) { define_inline(Label.t, sum) } else { define(Label.t, sum) }
  LetterGrammar.new(:s, [define(:s, list), t, define(:u, rule(:t))])
}

type Session { grammar: LetterGrammar, options: Options, document: Document }

// Opens a document, and parses it.
fn Session.new(take grammar: LetterGrammar, take tokens: List<Token>, options: Options) -> Session {
  var session = Session { grammar, options, document: Document.new(grammar, tokens, options) }
  _ = session.parse()
  session
}

fn long_lines(count: Size) -> List<Token> {
  letters = ("1+".repeat(term_count - 1) + "1;").repeat(count).char_list()
  List.filled_by(letters.size, at => Token { letter: letters[at], line: at / line_size })
}

fn ask(class: Char, token: Token, edit lines: Set<Size>) -> Bool {
  lines.add(token.line)
  class == token.letter
}

// Returns the lines that a parse asks about, once it has been compared with a fresh one.
fn Session.parse(edit self) -> Set<Size> {
  var lines = Set<Size>()
  found =
    outcome_of<Label, Char>(() => @document.parse((class, token) => ask(class, token, edit lines)))
  fresh = outcome_of<Label, Char>(() => {
    parse_tokens(@grammar, @document.content, (class, token) => class == token.letter, @options)
  })

  expect found == fresh
  lines
}

fn Session.press(edit self, line: Size, column: Size, letter: Char) -> Set<Size> {
  start = line * line_size + column
  @document.replace(Span { start, end: start + 1 }, [Token { letter, line }])
  @parse()
}

// Splits or damages a line, types on for a while, and mends it. Returns the lines asked about.
fn Session.type_in(edit self, line: Size, edit rng: Rng) -> Set<Size> {
  plus = 5 + 2 * rng.below(term_count / 2)
  var lines = @press(line, plus, if rng.chance(0.5) { ';' } else { 'x' })
  for _ in 0..rng.below(4) { lines.add_all(@press(line, plus - 1, '1')) }
  lines.add_all(@press(line, plus, '+'))
  lines
}

test "however long I type in one item, the others aren't read again, however long they are" {
  set_time_limit(120s)
  var rng = random.new(each(0..60))
  (grammar, options) = (draw_grammar(edit rng), Options { recover: rng.chance(0.7) })
  var session = Session.new(grammar, long_lines(line_count), options)

  for line in 0..line_count {
    for _ in 0..rng.below(12) { _ = session.type_in(line, edit rng) }
  }

  // The pass with recovery has to read each line once, as it now is.
  line = rng.below(line_count)
  _ = session.press(line, 5, 'x')
  _ = session.press(line, 5, '+')
  for _ in 0..15 {
    expect session.type_in(line, edit rng).keys() == [line]
    expect session.parse().is_empty()
  }
}

// Each # in the header has it take one more term from the first line, whose sum then starts later.
test "nor is an item that's in use again, after edits elsewhere had it start in other places" {
  grammar = LetterGrammar.new(:s, [
    define(:s, sequence([rule(:u), zero_or_more(sequence([rule(:t), word(";")]))])),
    define(:t, choice([sequence([rule(:t), word("+1")]), word("1")])),
    define(:u, choice([sequence([word("#"), rule(:u), word("1+")]), word(":")])),
  ])

  tokens = [Token { letter: ':', line: 0 }] + long_lines(20)
  var session = Session.new(grammar, tokens, Options {})
  for _ in 0..8 {
    session.document.replace(Span { start: 0, end: 0 }, [Token { letter: '#', line: 0 }])
    _ = session.parse()
  }

  session.document.replace(Span { start: 0, end: 8 }, [])
  _ = session.parse()
  for _ in 0..40 { expect session.press(19, 1, '1').keys() == [19] }
}
