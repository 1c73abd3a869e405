// Measures all the work of a parse, including the cache, the sets of expectations and the tree.

import packrat {
  Grammar, Options, choice, define, expecting, followed_by, node, not_followed_by, one_or_more,
  optional, parse_tokens, rule, sequence, token,
}
import random
import ./letters {
  LetterGrammar, LetterPattern, grammar_of, nesting_after, outcome, parse, restarting, word,
}
import ./measuring { Cost, cost_of, expect_linear }
import ./numbers { NumberGrammar, NumberPattern }
import ./random_grammars { build, draw_backtracking_rules }
import ./tokens { is_same }

test "time and memory are linear in any grammar without left recursion or recovery" {
  set_time_limit(120s)
  grammar = build(draw_backtracking_rules(each(0..300)))
  for unit in ["a", "b", "ab", "aab"] {
    expect_linear(48 / unit.size, count => { _ = parse(grammar, unit.repeat(count)) })
  }
}

test "reusing a long run of nodes, or a failure with many expectations, takes constant work" {
  grammar = grammar_of(
    restarting(
      each(
        node(:t, word("a")),
        node(:t, sequence([node(:u, word("")), word("a"), node(:u, word(""))])),
        choice("bcdefghija".char_list().map(c => token(c))),
        expecting(:t, word("a")),
        sequence([followed_by(one_or_more(node(:t, word("a")))), word("a")]),
      )
    )
  )

  expect_linear(200, size => { _ = parse(grammar, "a".repeat(size)) })
}

// Without the cache, each level of brackets is parsed twice.
fn brackets(take inside: LetterPattern) -> LetterGrammar {
  LetterGrammar.new(:s, [
    define(:s, choice([sequence([rule(:t), word("!")]), rule(:t)])),
    define(:t, choice([sequence([word("("), inside, word(")")]), word("x")])),
  ])
}

test "a deep or a wide tree is built, folded, printed and searched in linear time and memory" {
  grammar = brackets(one_or_more(rule(:s)))
  (opening, closing) = each(("(", ")"), ("x", ""), ("(x", "x)"))
  expect_linear(200, size => {
    text = "(" + opening.repeat(size) + "x" + closing.repeat(size) + ")"
    tree = parse(grammar, text)
    expect tree.fold<Int>((_, children) => 1 + children.sum()) == tree.nodes.size
    expect "{tree}".size > size and tree.enclosing(size).size > 1
    child_counts = List.filled_by(tree.nodes.size, index => tree.children(index).size)
    expect child_counts.sum() == tree.nodes.size - 1
  })
}

test "a parse that fails deep inside brackets takes linear time and memory" {
  grammar = brackets(one_or_more(rule(:s)))
  expect_linear(200, size => {
    expect outcome(grammar, "(".repeat(size)) == "expected ( or x at position {size}"
  })
}

test "a parse takes linear time and memory to find that what it has cached is too deep" {
  grammar = nesting_after(sequence([followed_by(rule(:u)), word("a"), rule(:s)]))
  expect_linear(200, size => {
    text = "a".repeat(size) + "((("
    expect parse(grammar, text, Options { depth_limit: 8 }) fails packrat.ParseError(error)
      and error.is_too_deep
  })
}

// Counts the calls of the matching function, in a parse that succeeds.
fn questions(grammar: LetterGrammar, input: Str, options: Options = Options {}) -> Int {
  var count = 0
  _ = parse_tokens(grammar, input.char_list(), (class, c) => {
    count += 1
    class == c
  }, options)

  count
}

// Linear growth alone would allow any number of questions for each token.
test "the cache keeps a backtracking parse to a few questions for each token" {
  nested = [10, 1_000].map(depth => "(".repeat(depth) + "x" + ")".repeat(depth))
  expect questions(brackets(rule(:s)), nested[0], Options { memoise: false }) > 4_000
  expect questions(brackets(rule(:s)), nested[1]) < 4_000

  size = each(1_000, 4_000)
  expect questions(grammar_of(restarting(node(:t, word("a")))), "a".repeat(size)) <= 4 * size
}

// Each level is `level operator next / next`, and after the last comes a number or brackets.
fn precedence_levels(count: Size) -> Grammar<Int, Char> {
  var rules = List.filled_by(count, level => {
    operation = sequence<Int, Char>([rule(level), token(Char(u8('A' + level))), rule(level + 1)])
    define<Int, Char>(level, choice([operation, rule(level + 1)]))
  })

  rules.push(define(count, choice([token('1'), sequence([token('('), rule(0), token(')')])])))
  Grammar.new(0, rules)
}

fn steps_with_levels(count: Size, input: Str, options: Options = Options {}) -> Int {
  grammar = precedence_levels(count)
  cost_of(() => {
    _ = parse_tokens(grammar, input.char_list(), is_same, options)
  }).steps
}

// A level runs its body twice, and so calls the next level twice. If the second call misses the
// cache, each level doubles the work. As it is, twice the levels make twice the calls, and each
// looks through twice as many entries.
test "levels of precedence are cached, even while the levels above them are growing" {
  input = each("1", "((1))", "1A1D1B(1C1)", "1B1A".repeat(50) + "1")
  expect steps_with_levels(12, input) <= 4 * steps_with_levels(6, input)
  expect steps_with_levels(22, input) <= 4 * steps_with_levels(11, input)
}

test "without the cache, each level of precedence doubles the work" {
  uncached = Options { memoise: false }
  expect steps_with_levels(12, "1", uncached) >= 50 * steps_with_levels(6, "1", uncached)
}

// Returns how many things a grammar expects, at a token that's in no class.
fn expected_count(take body: NumberPattern) -> Int {
  grammar = NumberGrammar.new(0, [define(0, body)])
  _ = parse_tokens(grammar, [-1], is_same) catch error { return error.expected.size }

  0
}

test "a choice of 3,000 keywords takes a few megabytes" {
  keywords = List<NumberPattern>.filled_by(3_000, number => token(number))
  cost = cost_of(() => { expect expected_count(choice(keywords)) == 3_000 })
  expect cost.bytes < 16 << 20
}

type Order = rising | falling | shuffled
type Gathering = alternatives | optionals | labels | repeats

// Tries each of the classes at one position.
fn gather(classes: [Int], gathering: Gathering) -> NumberPattern {
  match gathering {
    :alternatives => choice(classes.map(class => token(class)))
    :optionals => sequence(classes.map(class => optional(token(class))) + [choice([])])
    :labels => choice(classes.map(class => expecting(class, token(class))))
    :repeats => choice(classes.flat_map(class => [token<Int, Int>(class), token(class / 2)]))
  }
}

fn cost_of_gathering(count: Size, gathering: Gathering, order: Order) -> Cost {
  var classes = List.filled_by(count, class => Int(class)), rng = random.new(1)
  first_mentions = not_followed_by(gather(classes, gathering))
  match order {
    :rising => {}
    :falling => classes.reverse()
    :shuffled => rng.shuffle(edit classes)
  }

  body = sequence([first_mentions, gather(classes, gathering)])
  cost_of(() => { expect expected_count(body) == count })
}

// Sixteen times as many may cost a logarithm more than sixteen times as much, but not 256 times.
test "expectations are gathered in nearly linear time and memory, in any order" {
  (gathering, order) = (each(Gathering.all), each(Order.all))
  few = cost_of_gathering(128, gathering, order)
  many = cost_of_gathering(16 * 128, gathering, order)
  expect many.steps <= 32 * few.steps
  expect many.bytes <= 64 * few.bytes
}
