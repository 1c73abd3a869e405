// No claim says that each way of parsing passes its options on.

import packrat {
  Grammar, Options, Stream, Terminal, Tree, any_token, char, choice, define, parse_runs, parse_text,
  parse_tokens, recover, rule, sequence,
}
import ./letters { Label }

type Way = text | tokens | runs | stream

// Parses "a" and then `last`, and counts the times that it's asked about the "a".
fn parse(way: Way, last: Char, options: Options, edit asked: Int) -> Tree<Label, Terminal<Char>> {
  grammar = Grammar<Label, Terminal<Char>>.new(:s, [
    define(:s, choice([
      sequence([rule(:t), char('b')]),
      sequence([rule(:t), recover(char('c'), any_token())]),
    ])),
    define(:t, char('a')),
  ])

  tokens = ['a', last]
  match way {
    :text => parse_text(grammar, "a{last}", (class, c) => ask(:char(class), c, edit asked), options)
    :tokens => parse_tokens(grammar, tokens, (class, c) => ask(class, c, edit asked), options)
    :runs => parse_runs(grammar, tokens, (class, rest) => measure(class, rest, edit asked), options)
    :stream => {
      var stream = Stream<Label, Terminal<Char>, Char>.new(grammar, options)
      stream.push(tokens)
      message = stream.next((class, rest) => measure(class, rest, edit asked))
        else panic("the whole message has come")
      message.tree
    }
  }
}

fn ask(class: Terminal<Char>, c: Char, edit asked: Int) -> Bool {
  if c == 'a' { asked += 1 }
  class == :char(c)
}

fn measure(class: Terminal<Char>, rest: [Char], edit asked: Int) -> packrat.Width? {
  if ask(class, rest[0], edit asked) { 1 } else { none }
}

test "each way of parsing memoises just when it's told to" {
  memoise = each(true, false)
  var asked = 0
  _ = parse(each(Way.all), 'c', Options { memoise }, edit asked)
  expect asked == if memoise { 1 } else { 2 }
}

test "each way of parsing keeps to its limit on depth" {
  way = each(Way.all)
  var asked = 0
  expect parse(way, 'c', Options { depth_limit: 2 }, edit asked).errors.is_empty()
  expect parse(way, 'c', Options { depth_limit: 1 }, edit asked) fails packrat.ParseError {
    position: 0,
    expected: [],
    is_too_deep: true,
  }
}

test "each way of parsing recovers just when it's told to" {
  way = each(Way.all)
  var asked = 0
  expect parse(way, 'x', Options {}, edit asked).errors.size == 1
  expect parse(way, 'x', Options { recover: false }, edit asked) fails packrat.ParseError {
    position: 1,
    ..,
  }
}
