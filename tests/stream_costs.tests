// Measures a stream's work. What it holds between messages is in stream_memory.tests.

import packrat {
  Options, Stream, any_token, choice, define, node, not_followed_by, one_or_more, optional, repeat,
  rule, sequence, token, zero_or_more,
}
import ./letters { Label, LetterPattern, grammar_of, nesting_after, word }
import ./measuring { expect_linear }
import ./numbers { NumberGrammar, NumberPattern, NumberStream }
import ./tokens { measure_same }

fn drain(edit stream: Stream<Label, Char, Char>) {
  while stream.next(measure_same) is not none {}
}

test "a stream takes linear time and memory, in chunks of one token or all at once" {
  far = sequence<Label, Char>([one_or_more(node(:t, word("a"))), word("!")])
  grammar = grammar_of(each(word("a"), zero_or_more(node(:t, word("a"))), choice([far, word("a")])))
  chunk_size = each(1, 1 << 20)
  expect_linear(200, size => {
    var stream = Stream<Label, Char, Char>.new(grammar)
    for chunk in "a".repeat(size).char_list().chunks(chunk_size) {
      stream.push(chunk)
      drain(edit stream)
    }

    stream.close()
    drain(edit stream)
    expect stream.position() == size
  })
}

// Each message reads a list as far as the brackets. In the second grammar, its depth there varies.
test "a stream takes linear time and memory to skip a message that's too deep, token by token" {
  grammar = nesting_after(each(rule(:u), choice([sequence([word("b"), rule(:s)]), rule(:u)])))
  unit = each("a", "abb")
  expect_linear(300, count => {
    var stream = Stream<Label, Char, Char>.new(grammar, Options { depth_limit: 8 })
    stream.push((unit.repeat(count) + "(".repeat(8)).char_list())
    for _ in 0..unit.size * count {
      expect drain(edit stream) fails packrat.ParseError(error) and error.is_too_deep
      stream.skip(1)
    }
  })
}

// Skips a token after each failure.
fn fail_throughout(grammar: NumberGrammar, tokens: [Int]) {
  var stream = NumberStream.new(grammar)
  stream.push(tokens)
  stream.close()
  for _ in tokens {
    expect stream.next(measure_same) fails _
    stream.skip(1)
  }
}

// A left-recursive list of the token -1.
fn chain(label: Int) -> packrat.Rule<Int, Int> {
  define(label, sequence([optional(rule(label)), token(-1)]))
}

// Each message grows a chain of its own, and looks at all of the later ones. In the second grammar,
// it has those begun again from each of their positions.
test "a stream stays linear if its messages reuse short left-recursive matches far ahead" {
  item = each<NumberPattern>(rule(1), sequence([rule(1), token(-3)]))
  list = zero_or_more<Int, Int>(choice([item, any_token()]))
  grammar = NumberGrammar.new(0, [define(0, sequence([list, token(-3)])), chain(1)])
  expect_linear(4, count => {
    fail_throughout(grammar, List.filled(count, List.filled(50, -1) + [-2]).flat_map(part => part))
  })
}

// Each kind of message skips the other headers, and begins its own chain in the same long tail.
test "a stream stays linear if many kinds of message each reuse a long left-recursive match" {
  kind_count = 40
  has_one_rule = each(true, false)
  kinds = List.filled_by(kind_count, kind => {
    gap = repeat<Int, Int>(any_token(), kind, kind)
    tail = rule<Int, Int>(if has_one_rule { 2 } else { 2 + kind })
    sequence<Int, Int>([token(kind), rule(1), gap, tail, rule(1), token(-3)])
  })

  headers = zero_or_more<Int, Int>(sequence([not_followed_by(token(-1)), any_token()]))
  rules = [define(0, choice(kinds)), define(1, headers)]
  grammar = NumberGrammar.new(0, rules + List.filled_by(kind_count, kind => chain(2 + kind)))
  expect_linear(3 * kind_count, size => {
    fail_throughout(
      grammar,
      List.filled_by(size, at => at % kind_count) + List.filled(2 * size, -1),
    )
  })
}

// Pushes one letter at a time, and counts the calls of the matching function.
fn questions(take message: LetterPattern, size: Int) -> Int {
  var stream = Stream<Label, Char, Char>.new(grammar_of(message)), count = 0
  for pushed in 0..=size {
    if pushed < size { stream.push(['a']) } else { stream.close() }
    while stream.next((class, rest) => {
      count += 1
      measure_same(class, rest)
    }) is not none {}
  }

  expect stream.position() == size
  count
}

test "a long message in small chunks is only read once" {
  expect questions(zero_or_more(word("a")), 2_000) == 2_000
}

test "short messages that each look to the end of the stream take linear time" {
  far = sequence<Label, Char>([one_or_more(word("a")), any_token()])
  size = each(1_000, 4_000)
  expect questions(choice([far, word("a")]), size) <= 6 * size
}
