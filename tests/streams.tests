import packrat {
  Grammar, Options, ParseError, Pattern, Stream, any_token, choice, define, end_of_input, literal,
  one_or_more, optional, recover, sequence, skip_until, token, zero_or_more,
}
import ./fields { Class, Label, measure, record }
import ./text_grammars { Syntax, TextStream, measure_terminal, text_grammar }

type ByteStream = Stream<Label, Class, u8>

fn stream_of(take message: Pattern<Label, Class>) -> ByteStream {
  ByteStream.new(Grammar.new(:record, [define(:record, message)]))
}

fn next_outline(edit stream: ByteStream) -> Text? { "{(try stream.next(measure)).tree}" }

test "a message is returned as soon as its last token has come" {
  var stream = stream_of(record())
  expect next_outline(edit stream) is none
  stream.push([3, 0, 3, 2, 7])
  expect next_outline(edit stream) == "record 0..2 (payload 1..2)"
  expect next_outline(edit stream) is none and stream.pending() == [3, 2, 7]

  stream.push([8])
  message = try stream.next(measure)
  expect "{message.tree}" == "record 2..6 (payload 3..6)" and message.tokens == [3, 2, 7, 8]
  expect message.tokens_in(message.tree.nodes[1].span) == [2, 7, 8]
  expect stream.position() == 6
}

test "a message that could go on waits for the next token, or for the stream to close" {
  var stream = stream_of(zero_or_more(token(:marker)))
  stream.push([3, 3])
  expect next_outline(edit stream) is none
  stream.close()
  expect next_outline(edit stream) == "record 0..2"
  expect next_outline(edit stream) is none
}

test "the end of the input only matches once the stream is closed, even after skipping nothing" {
  line: Syntax = sequence([one_or_more(literal("a")), choice([literal(";"), end_of_input()])])
  var stream = TextStream.new(text_grammar(:line, line), Options { memoise: each(true, false) })
  stream.push("a;aa".char_list())
  expect "{(try stream.next(measure_terminal)).tree}" == "line 0..2"
  expect stream.next(measure_terminal) is none

  stream.skip(0)
  expect stream.next(measure_terminal) is none
  expect stream.position() == 2 and stream.pending() == ['a', 'a']

  stream.close()
  expect "{(try stream.next(measure_terminal)).tree}" == "line 2..4"
  expect stream.next(measure_terminal) is none
}

test "a message that's cut off fails when the stream closes" {
  var stream = stream_of(record())
  stream.push([3, 5, 1])
  expect next_outline(edit stream) is none
  stream.close()
  expect next_outline(edit stream) fails ParseError {
    position: 1,
    expected: [:token(:counted)],
    is_too_deep: false,
  }
}

test "a bad message goes on failing until it's skipped" {
  var stream = stream_of(record())
  stream.push([9, 3, 0])
  for _ in 0..2 {
    expect next_outline(edit stream) fails ParseError { position: 0, .. }
  }

  stream.skip(1)
  expect next_outline(edit stream) == "record 1..3 (payload 2..3)"
}

test "skipping gives up a message that's half read" {
  var stream = stream_of(record())
  stream.push([3, 3, 0])
  expect next_outline(edit stream) is none
  stream.skip(1)
  expect next_outline(edit stream) == "record 1..3 (payload 2..3)"
}

test "a match of nothing isn't a message, or the stream would never move on" {
  var stream = stream_of(optional(record()))
  stream.push([9])
  expect next_outline(edit stream) fails ParseError {
    position: 0,
    expected: [:token(:marker)],
    is_too_deep: false,
  }
}

test "a recovery point finds the next message after noise" {
  var stream = stream_of(recover(record(), sequence([any_token(), skip_until(token(:marker))])))
  stream.push([9, 9, 3, 0])
  expect next_outline(edit stream) == "record 0..2 (<skipped> 0..2)"
  expect next_outline(edit stream) == "record 2..4 (payload 3..4)"
}
