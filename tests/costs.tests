// Measures all the work of a parse, including the cache, the sets of expectations and the tree. The
// test runner counts the steps, so they're the same on any machine.

import packrat { Grammar, Options, choice, define, parse_tokens, rule, sequence, token }
import runtime

fn steps_so_far() -> Int {
  runtime.read(:test_steps) else panic("a test counts its steps")
}

fn steps_of<E>(work: fn() fails E) -> Int fails E {
  before = steps_so_far()
  work()
  steps_so_far() - before
}

// Each level is `level operator next / next`, and after the last comes a number or brackets.
fn precedence_levels(count: Size) -> Grammar<Int, Char> {
  var rules = List.filled_by(count, level => {
    operation = sequence<Int, Char>([rule(level), token(Char(u8('A' + level))), rule(level + 1)])
    define<Int, Char>(level, choice([operation, rule(level + 1)]))
  })

  rules.push(define(count, choice([token('1'), sequence([token('('), rule(0), token(')')])])))
  Grammar.new(0, rules)
}

fn steps_with_levels(count: Size, input: Str, options: Options = Options {}) -> Int {
  grammar = precedence_levels(count)
  steps_of(() => {
    _ = parse_tokens(grammar, input.char_list(), (class, c) => class == c, options)
  })
}

// A level runs its body twice, and so calls the next level twice. If the second call misses the
// cache, each level doubles the work. As it is, twice the levels make twice the calls, and each
// looks through twice as many entries.
test "levels of precedence are cached, even while the levels above them are growing" {
  input = each("1", "((1))", "1A1D1B(1C1)", "1B1A".repeat(50) + "1")
  expect steps_with_levels(12, input) <= 4 * steps_with_levels(6, input)
  expect steps_with_levels(22, input) <= 4 * steps_with_levels(11, input)
}

test "without the cache, each level of precedence doubles the work" {
  uncached = Options { memoise: false }
  expect steps_with_levels(12, "1", uncached) >= 50 * steps_with_levels(6, "1", uncached)
}
