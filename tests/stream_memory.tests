// Measures all that a stream holds between its messages.

import packrat {
  Grammar, Options, Stream, any_token, define, define_inline, followed_by, node, optional, recover,
  repeat, rule, sequence, token, zero_or_more,
}
import random
import ./letters { Label, LetterGrammar, LetterPattern }
import ./measuring { bytes_held }
import ./numbers { NumberGrammar, NumberPattern, NumberStream, envelope_kinds, envelopes }
import ./random_grammars { build, draw_growing_rules }
import ./tokens { measure_same }

// Returns the most that the stream held after any of the messages. It skips a token after a
// failure.
fn feed(edit stream: NumberStream, count: Size, message: fn() -> List<Int>) -> Int {
  var most = 0
  for _ in 0..count {
    stream.push(message())
    loop {
      next = stream.next(measure_same) catch _ {
        stream.skip(1)
        continue
      }

      if next is none { break }
    }

    most = max(most, bytes_held(stream))
  }

  most
}

test "a stream doesn't grow at all while it gives the same message again and again" {
  grammar = NumberGrammar.new(0, [
    define(0, sequence([zero_or_more(rule(1)), token(0)])),
    define(1, token(1)),
  ])

  var stream = NumberStream.new(grammar, Options { memoise: each(true, false) })
  most = [1, 1_000].map(count => feed(edit stream, count, () => [1, 1, 1, 0]))
  expect most[1] == most[0]
  expect stream.position() == 4 * 1_001
}

test "a stream of short, valid messages holds less than a megabyte" {
  set_time_limit(120s)
  var stream = NumberStream.new(Grammar.new(0, [define(0, envelopes())])), rng = random.new(1)
  most =
    feed(edit stream, 3_000, () => List.filled_by(12, _ => 1 + rng.below(envelope_kinds)) + [0])
  expect most < 1 << 20
}

test "what a stream holds levels off, whatever its messages are and whether or not they're valid" {
  set_time_limit(120s)
  body = each<NumberPattern>(
    envelopes(),
    recover(envelopes(), any_token()),
    sequence([envelopes(), followed_by(repeat(any_token(), 20, 20))]),
  )

  options = Options { memoise: each(true, false) }
  endings: List<Int> = each([0], [0, -1, 100])
  var stream = NumberStream.new(Grammar.new(0, [define(0, body)]), options), rng = random.new(2)
  most = [1_000, 4_000].map(count => feed(edit stream, count, () => {
    headers = List.filled_by(rng.below(16), _ => 1 + rng.below(envelope_kinds))
    headers + [endings[rng.below(endings.size)]]
  }))

  expect most[1] <= 2 * most[0]
}

test "what a stream holds levels off if many of its messages are nested too deeply" {
  set_time_limit(120s)
  options = Options { memoise: each(true, false), depth_limit: 8 }
  var stream = NumberStream.new(Grammar.new(0, [define(0, envelopes())]), options)
  var rng = random.new(3)
  endings: List<Int> = each([0], [1])
  most = [1_000, 4_000].map(count => feed(edit stream, count, () => {
    List.filled_by(rng.below(16), _ => 1 + rng.below(envelope_kinds)) + endings
  }))

  expect most[1] <= 2 * most[0]
}

fn expect_to_fail_without_growing(edit stream: NumberStream) {
  held = [10, 1_000].map(count => {
    for _ in 0..count { expect stream.next(measure_same) fails _ }
    bytes_held(stream)
  })

  expect held[1] == held[0]
}

test "a stream doesn't grow while it goes on failing at a message that matches nothing" {
  body: NumberPattern = zero_or_more(token(1))
  grammar = NumberGrammar.new(0, [each(define(0, body), define_inline(0, body))])
  var stream = NumberStream.new(grammar, Options { memoise: each(true, false) })
  stream.push([2])
  expect_to_fail_without_growing(edit stream)
}

test "a stream doesn't grow while it goes on failing at a message that's too deep" {
  first = each<NumberPattern>(token(1), recover(token(2), any_token()))
  grammar = NumberGrammar.new(0, [
    define(0, sequence([node(0, first), rule(1), rule(1)])),
    define(1, sequence([token(1), optional(sequence([token(0), rule(1)]))])),
  ])

  var stream = NumberStream.new(grammar, Options { memoise: each(true, false), depth_limit: 2 })
  stream.push([1, 1, 1, 0])
  expect_to_fail_without_growing(edit stream)
}

// Returns the most that a stream holds on its way through a text. It skips a token after a failure,
// and also when it has to wait, as a caller who limits the pending tokens would.
fn most_held(grammar: LetterGrammar, text: Str, is_closed: Bool) -> Int {
  var stream = Stream<Label, Char, Char>.new(grammar), most = 0
  stream.push(text.char_list())
  if is_closed { stream.close() }
  while not stream.pending().is_empty() {
    next = stream.next(measure_same) catch _ { none }
    most = max(most, bytes_held(stream))
    if next is none { stream.skip(1) }
  }

  most
}

// Eight times the tokens would take 64 times the memory if it were quadratic.
fn expect_proportion(grammar: LetterGrammar, is_closed: Bool) {
  texts = [12, 8 * 12].map(count => "a".repeat(count) + "abb".repeat(count))
  expect most_held(grammar, texts[1], is_closed) <= 16 * most_held(grammar, texts[0], is_closed)
}

test "a stream's memory is in proportion to its tokens, however many long matches it grows" {
  set_time_limit(120s)
  expect_proportion(build(draw_growing_rules(each(0..40))), is_closed: true)
}

test "a stream's memory stays in proportion if tokens are skipped while a long match waits" {
  set_time_limit(120s)
  expect_proportion(build(draw_growing_rules(each(0..20))), is_closed: false)
}

test "a stream's memory stays in proportion if tokens are skipped while a plain list waits" {
  item = each<LetterPattern>(rule(:t), node(:u, rule(:t)))
  list = each<LetterPattern>(zero_or_more(item), sequence([item, rule(:s)]))
  grammar = LetterGrammar.new(:s, [define(:s, list), define(:t, any_token())])
  expect_proportion(grammar, is_closed: false)
}
