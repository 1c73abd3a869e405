// Measures the work of building a grammar.

import packrat {
  choice, expecting, followed_by, node, not_followed_by, one_or_more, optional, quiet, recover,
  repeat, separated, sequence, skip_groups_until, skip_past, skip_until, token, zero_or_more,
}
import ./letters { LetterPattern, grammar_of, outcome, word }
import ./measuring { cost_of, expect_linear }

test "sixteen levels of operators, each a separated list of the last, make a small grammar" {
  cost = cost_of(() => {
    var level = word("1")
    for operator in "ABCDEFGHIJKLMNOP".chars { level = separated(level, token(operator)) }
    expect outcome(grammar_of(level), "1A1P1") == "ok"
  })

  expect cost.bytes < 1 << 20
}

// Numbers the places where a combinator takes a pattern.
const place_count = 19

type Place = Int where 0 <= it < place_count

fn wrap(take inner: LetterPattern, place: Place) -> LetterPattern {
  other = word("b")
  match place {
    0 => sequence([inner, other])
    1 => choice([inner, other])
    2 => optional(inner)
    3 => zero_or_more(inner)
    4 => one_or_more(inner)
    5 => repeat(inner, 2, 3)
    6 => separated(inner, other)
    7 => separated(other, inner)
    8 => followed_by(inner)
    9 => not_followed_by(inner)
    10 => node(:t, inner)
    11 => expecting(:t, inner)
    12 => quiet(inner)
    13 => recover(inner, other)
    14 => recover(other, inner)
    15 => skip_until(inner)
    16 => skip_past(inner)
    17 => skip_groups_until(inner, other)
    18 => skip_groups_until(other, inner)
  }
}

test "building a grammar takes time and memory linear in its nesting, with any combinator" {
  place = each(0..place_count)
  expect_linear(1, depth => {
    var pattern = word("a")
    for _ in 0..depth { pattern = wrap(pattern, place) }
    _ = grammar_of(pattern)
  })
}
