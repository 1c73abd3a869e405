// Measures all the work of a parse, including the cache, the sets of expectations and the tree.

import packrat {
  Grammar, Options, Span, Stream, TokenDocument, any_token, choice, define, expecting, followed_by,
  node, not_followed_by, one_or_more, optional, parse_tokens, quiet, recover, repeat, rule,
  separated, sequence, skip_groups_until, skip_past, skip_until, token, zero_or_more,
}
import random
import ./letters { Label, LetterGrammar, LetterPattern, grammar_of, outcome, parse, word }
import ./measuring { Cost, cost_of, expect_linear }
import ./numbers { NumberGrammar, NumberPattern, NumberStream }
import ./random_grammars { build, draw_backtracking_rules }
import ./tokens { is_same, measure_same }

test "time and memory are linear in any grammar without left recursion or recovery" {
  set_time_limit(120s)
  grammar = build(draw_backtracking_rules(each(0..150)))
  for unit in ["a", "b", "ab", "aab"] {
    expect_linear(48 / unit.size, count => { _ = parse(grammar, unit.repeat(count)) })
  }
}

// From each position, this reads all of the letters that are left before it fails.
fn restarting(take item: LetterPattern) -> LetterPattern {
  zero_or_more(choice([sequence([one_or_more(item), word("!")]), any_token()]))
}

test "reusing a long run of nodes, or a failure with many expectations, takes constant work" {
  grammar = grammar_of(
    restarting(
      each(
        node(:t, word("a")),
        node(:t, sequence([node(:u, word("")), word("a"), node(:u, word(""))])),
        choice("bcdefghija".char_list().map(c => token(c))),
        expecting(:t, word("a")),
        sequence([followed_by(one_or_more(node(:t, word("a")))), word("a")]),
      )
    )
  )

  expect_linear(200, size => { _ = parse(grammar, "a".repeat(size)) })
}

// Without the cache, each level of brackets is parsed twice.
fn brackets() -> LetterGrammar {
  LetterGrammar.new(:s, [
    define(:s, choice([sequence([rule(:t), word("!")]), rule(:t)])),
    define(:t, choice([sequence([word("("), one_or_more(rule(:s)), word(")")]), word("x")])),
  ])
}

test "a deep or a wide tree is built, folded, printed and searched in linear time and memory" {
  grammar = brackets()
  (opening, closing) = each(("(", ")"), ("x", ""), ("(x", "x)"))
  expect_linear(200, size => {
    text = "(" + opening.repeat(size) + "x" + closing.repeat(size) + ")"
    tree = parse(grammar, text)
    expect tree.fold<Int>((_, children) => 1 + children.sum()) == tree.nodes.size
    expect "{tree}".size > size and tree.enclosing(size).size > 1
    child_counts = List.filled_by(tree.nodes.size, index => tree.children(index).size)
    expect child_counts.sum() == tree.nodes.size - 1
  })
}

test "a parse that fails deep inside takes linear time and memory too" {
  grammar = brackets()
  expect_linear(200, size => {
    expect outcome(grammar, "(".repeat(size)) == "expected ( or x at position {size}"
  })
}

test "a stream takes linear time and memory, in chunks of one token or all at once" {
  far = sequence<Label, Char>([one_or_more(node(:t, word("a"))), word("!")])
  grammar = grammar_of(each(word("a"), zero_or_more(node(:t, word("a"))), choice([far, word("a")])))
  chunk_size = each(1, 1 << 20)
  expect_linear(200, size => {
    var stream = Stream<Label, Char, Char>.new(grammar)
    for chunk in "a".repeat(size).char_list().chunks(chunk_size) {
      stream.push(chunk)
      drain(edit stream)
    }

    stream.close()
    drain(edit stream)
    expect stream.position() == size
  })
}

fn drain(edit stream: Stream<Label, Char, Char>) {
  while stream.next(measure_same) is not none {}
}

// The rule t nests in brackets, and u is a list of letters and brackets.
fn nesting_after(take start: LetterPattern) -> LetterGrammar {
  LetterGrammar.new(:s, [
    define(:s, start),
    define(:t, sequence([word("("), rule(:t)])),
    define(:u, zero_or_more(choice([node(:u, word("a")), word("b"), rule(:t)]))),
  ])
}

test "a parse takes linear time and memory to find that what it has cached is too deep" {
  grammar = nesting_after(sequence([followed_by(rule(:u)), word("a"), rule(:s)]))
  expect_linear(200, size => {
    text = "a".repeat(size) + "((("
    expect parse(grammar, text, Options { depth_limit: 8 }) fails packrat.ParseError(error)
      and error.is_too_deep
  })
}

// Each message reads a list as far as the brackets. In the second grammar, its depth there varies.
test "a stream takes linear time and memory to skip a message that's too deep, token by token" {
  grammar = nesting_after(each(rule(:u), choice([sequence([word("b"), rule(:s)]), rule(:u)])))
  unit = each("a", "abb")
  expect_linear(300, count => {
    var stream = Stream<Label, Char, Char>.new(grammar, Options { depth_limit: 8 })
    stream.push((unit.repeat(count) + "(".repeat(8)).char_list())
    for _ in 0..unit.size * count {
      expect drain(edit stream) fails packrat.ParseError(error) and error.is_too_deep
      stream.skip(1)
    }
  })
}

// Skips a token after each failure.
fn fail_throughout(grammar: NumberGrammar, tokens: [Int]) {
  var stream = NumberStream.new(grammar)
  stream.push(tokens)
  stream.close()
  for _ in tokens {
    expect stream.next(measure_same) fails _
    stream.skip(1)
  }
}

// A left-recursive list of the token -1.
fn chain(label: Int) -> packrat.Rule<Int, Int> {
  define(label, sequence([optional(rule(label)), token(-1)]))
}

// Each message grows a chain of its own, and looks at all of the later ones. In the second grammar,
// it has those begun again from each of their positions.
test "a stream stays linear if its messages reuse short left-recursive matches far ahead" {
  item = each<NumberPattern>(rule(1), sequence([rule(1), token(-3)]))
  list = zero_or_more<Int, Int>(choice([item, any_token()]))
  grammar = NumberGrammar.new(0, [define(0, sequence([list, token(-3)])), chain(1)])
  expect_linear(4, count => {
    fail_throughout(grammar, List.filled(count, List.filled(50, -1) + [-2]).flat_map(part => part))
  })
}

// Each kind of message skips the other headers, and begins its own chain in the same long tail.
test "so it does if many kinds of message each reuse a long left-recursive match" {
  kind_count = 40
  has_one_rule = each(true, false)
  kinds = List.filled_by(kind_count, kind => {
    gap = repeat<Int, Int>(any_token(), kind, kind)
    tail = rule<Int, Int>(if has_one_rule { 2 } else { 2 + kind })
    sequence<Int, Int>([token(kind), rule(1), gap, tail, rule(1), token(-3)])
  })

  headers = zero_or_more<Int, Int>(sequence([not_followed_by(token(-1)), any_token()]))
  rules = [define(0, choice(kinds)), define(1, headers)]
  grammar = NumberGrammar.new(0, rules + List.filled_by(kind_count, kind => chain(2 + kind)))
  expect_linear(3 * kind_count, size => {
    fail_throughout(
      grammar,
      List.filled_by(size, at => at % kind_count) + List.filled(2 * size, -1),
    )
  })
}

// Opens a document, and then edits and parses it at its start, its middle and its end.
fn edit_throughout(grammar: LetterGrammar, text: Str) {
  var document = TokenDocument<Label, Char, Char>.new(grammar, text.char_list())
  _ = document.parse(is_same)
  for at in [0, text.size / 2, text.size] {
    document.replace(Span { start: at, end: at }, ['a'])
    _ = document.parse(is_same)
  }
}

test "a document's edits and parses are linear wherever a fresh parse is" {
  set_time_limit(120s)
  grammar = build(draw_backtracking_rules(each(0..150)))
  for unit in ["a", "b", "ab", "aab"] {
    expect_linear(48 / unit.size, count => edit_throughout(grammar, unit.repeat(count)))
  }
}

test "a repetition that's cached in sections can still be started again from each position" {
  grammar = grammar_of(restarting(node(:t, word("a"))))
  expect_linear(1_000, size => edit_throughout(grammar, "a".repeat(size)))
}

test "an edit at the end of a long repetition doesn't look up each of the items before it" {
  grammar = grammar_of(zero_or_more(sequence([one_or_more(word("a")), word(";")])))
  var document = TokenDocument<Label, Char, Char>.new(grammar, "a;".repeat(20_000).char_list())
  first = cost_of(() => { _ = document.parse(is_same) })
  again = cost_of(() => {
    last = document.content.size - 1
    document.replace(Span { start: last, end: last }, ['a'])
    _ = document.parse(is_same)
  })

  expect 10 * again.steps < first.steps
}

// Each level is `level operator next / next`, and after the last comes a number or brackets.
fn precedence_levels(count: Size) -> Grammar<Int, Char> {
  var rules = List.filled_by(count, level => {
    operation = sequence<Int, Char>([rule(level), token(Char(u8('A' + level))), rule(level + 1)])
    define<Int, Char>(level, choice([operation, rule(level + 1)]))
  })

  rules.push(define(count, choice([token('1'), sequence([token('('), rule(0), token(')')])])))
  Grammar.new(0, rules)
}

fn steps_with_levels(count: Size, input: Str, options: Options = Options {}) -> Int {
  grammar = precedence_levels(count)
  cost_of(() => {
    _ = parse_tokens(grammar, input.char_list(), is_same, options)
  }).steps
}

// A level runs its body twice, and so calls the next level twice. If the second call misses the
// cache, each level doubles the work. As it is, twice the levels make twice the calls, and each
// looks through twice as many entries.
test "levels of precedence are cached, even while the levels above them are growing" {
  input = each("1", "((1))", "1A1D1B(1C1)", "1B1A".repeat(50) + "1")
  expect steps_with_levels(12, input) <= 4 * steps_with_levels(6, input)
  expect steps_with_levels(22, input) <= 4 * steps_with_levels(11, input)
}

test "without the cache, each level of precedence doubles the work" {
  uncached = Options { memoise: false }
  expect steps_with_levels(12, "1", uncached) >= 50 * steps_with_levels(6, "1", uncached)
}

test "sixteen levels of operators, each a separated list of the last, make a small grammar" {
  cost = cost_of(() => {
    var level = word("1")
    for operator in "ABCDEFGHIJKLMNOP".chars { level = separated(level, token(operator)) }
    expect outcome(grammar_of(level), "1A1P1") == "ok"
  })

  expect cost.bytes < 1 << 20
}

// Numbers the places where a combinator takes a pattern.
const place_count = 19

type Place = Int where 0 <= it < place_count

fn wrap(take inner: LetterPattern, place: Place) -> LetterPattern {
  other = word("b")
  match place {
    0 => sequence([inner, other])
    1 => choice([inner, other])
    2 => optional(inner)
    3 => zero_or_more(inner)
    4 => one_or_more(inner)
    5 => repeat(inner, 2, 3)
    6 => separated(inner, other)
    7 => separated(other, inner)
    8 => followed_by(inner)
    9 => not_followed_by(inner)
    10 => node(:t, inner)
    11 => expecting(:t, inner)
    12 => quiet(inner)
    13 => recover(inner, other)
    14 => recover(other, inner)
    15 => skip_until(inner)
    16 => skip_past(inner)
    17 => skip_groups_until(inner, other)
    18 => skip_groups_until(other, inner)
  }
}

test "building a grammar takes time and memory linear in its nesting, with any combinator" {
  place = each(0..place_count)
  expect_linear(1, depth => {
    var pattern = word("a")
    for _ in 0..depth { pattern = wrap(pattern, place) }
    _ = grammar_of(pattern)
  })
}

// Returns how many things a grammar expects, at a token that's in no class.
fn expected_count(take body: NumberPattern) -> Int {
  grammar = NumberGrammar.new(0, [define(0, body)])
  _ = parse_tokens(grammar, [-1], is_same) catch error { return error.expected.size }

  0
}

test "a choice of 3,000 keywords takes a few megabytes" {
  keywords = List<NumberPattern>.filled_by(3_000, number => token(number))
  cost = cost_of(() => { expect expected_count(choice(keywords)) == 3_000 })
  expect cost.bytes < 16 << 20
}

type Order = rising | falling | shuffled
type Gathering = alternatives | optionals | labels | repeats

// Tries each of the classes at one position.
fn gather(classes: [Int], gathering: Gathering) -> NumberPattern {
  match gathering {
    :alternatives => choice(classes.map(class => token(class)))
    :optionals => sequence(classes.map(class => optional(token(class))) + [choice([])])
    :labels => choice(classes.map(class => expecting(class, token(class))))
    :repeats => choice(classes.flat_map(class => [token<Int, Int>(class), token(class / 2)]))
  }
}

fn cost_of_gathering(count: Size, gathering: Gathering, order: Order) -> Cost {
  var classes = List.filled_by(count, class => Int(class)), rng = random.new(1)
  first_mentions = not_followed_by(gather(classes, gathering))
  match order {
    :rising => {}
    :falling => classes.reverse()
    :shuffled => rng.shuffle(edit classes)
  }

  body = sequence([first_mentions, gather(classes, gathering)])
  cost_of(() => { expect expected_count(body) == count })
}

// Sixteen times as many may cost a logarithm more than sixteen times as much, but not 256 times.
test "expectations are gathered in nearly linear time and memory, in any order" {
  (gathering, order) = (each(Gathering.all), each(Order.all))
  few = cost_of_gathering(128, gathering, order)
  many = cost_of_gathering(16 * 128, gathering, order)
  expect many.steps <= 32 * few.steps
  expect many.bytes <= 64 * few.bytes
}

// Compares a document's first parse with a fresh one.
fn expect_cheap_document(grammar: NumberGrammar, tokens: [Int]) {
  var document = TokenDocument<Int, Int, Int>.new(grammar, tokens)
  fresh = cost_of(() => { _ = parse_tokens(grammar, tokens, is_same) })

  first = cost_of(() => { _ = document.parse(is_same) })
  expect first.steps <= 3 * fresh.steps
  expect first.bytes <= 3 * fresh.bytes
}

test "a prefix among 1,000 keywords doesn't make a document three times as slow as a fresh parse" {
  var alternatives = List<NumberPattern>.filled_by(1_000, number => token(number))
  alternatives.insert(each(0, 500, 1_000), sequence([token(-1), rule(1)]))
  grammar = NumberGrammar.new(0, [
    define(0, zero_or_more(sequence([rule(1), token(-2)]))),
    define(1, choice(alternatives)),
  ])

  expect_cheap_document(grammar, List.filled_by(200, at => if at % 2 == 0 { 5 * at } else { -2 }))
}

// Rule 1 is a choice of 600 keywords, which may be spelled in several ways, and of up to four
// alternatives that call it again, at either end or both. It may be cut into smaller choices.
fn draw_wide_choice(seed: Int) -> NumberGrammar {
  var rng = random.new(seed)
  var alternatives = List<NumberPattern>.filled_by(600, number => match rng.below(1 + seed % 4) {
    0 => token(number)
    1 => node(4, token(number))
    2 => sequence([token(number), optional(rule(3))])
    else => expecting(number, token(number))
  })

  recursions: List<NumberPattern> = [
    sequence([token(-1), rule(1)]),
    node(4, sequence([token(-1), optional(rule(1))])),
    rule(2),
    sequence([rule(1), token(-1)]),
    sequence([rule(1), token(-1), rule(1)]),
  ]
  for _ in 0..=rng.below(4) {
    alternatives.insert(rng.below(alternatives.size + 1), recursions[rng.below(recursions.size)])
  }

  parts = alternatives.chunks(if rng.chance(0.5) { 1 } else { 200 }).map(part => choice(copy part))
  Grammar.new(0, [
    define(0, zero_or_more(sequence([rule(1), token(-2)]))),
    define(1, choice(parts)),
    define(2, sequence([token(-1), rule(1)])),
    define(3, token(-3)),
  ])
}

test "nor does any wide choice, wherever and however it calls itself" {
  set_time_limit(120s)
  tokens = List.filled_by(200, at => if at % 2 == 0 { 3 * at } else { -2 })
  expect_cheap_document(draw_wide_choice(each(0..60)), tokens)
}
