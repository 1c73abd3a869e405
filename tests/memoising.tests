import packrat {
  Options, choice, define, followed_by, node, one_or_more, optional, parse_tokens, rule, sequence,
  zero_or_more,
}
import ./letters { LetterGrammar, grammar_of, outcome, outline, word }
import ./random_grammars { build, draw_backtracking_rules }

// Counts the calls of the matching function, in a parse that succeeds.
fn questions(grammar: LetterGrammar, input: Str, options: Options = Options {}) -> Int {
  var count = 0
  _ = parse_tokens(grammar, input.char_list(), (class, c) => {
    count += 1
    class == c
  }, options)

  count
}

// Without the cache, each level of brackets is parsed twice.
fn backtracking_brackets() -> LetterGrammar {
  LetterGrammar.new(:s, [
    define(:s, choice([sequence([rule(:t), word("!")]), rule(:t)])),
    define(:t, choice([sequence([word("("), rule(:s), word(")")]), word("x")])),
  ])
}

fn nested(depth: Int) -> Text { "(".repeat(depth) + "x" + ")".repeat(depth) }

test "the cache makes exponential backtracking linear" {
  expect questions(backtracking_brackets(), nested(10), Options { memoise: false }) > 4_000
  expect questions(backtracking_brackets(), nested(1_000)) < 4_000
}

test "a repetition that's started again from each position is still linear" {
  run = sequence([one_or_more(node(:t, word("a"))), word("b")])
  grammar = grammar_of(zero_or_more(choice([run, word("a")])))
  size = each(1_000, 4_000)
  expect questions(grammar, "a".repeat(size)) <= 4 * size
}

// Quadratic work would be sixteen times as much.
test "four times the input takes about four times the work, in any grammar without left recursion" {
  set_time_limit(120s)
  for seed in 0..300 {
    grammar = build(draw_backtracking_rules(seed))
    for unit in ["a", "b", "ab", "aab"] {
      short = questions(grammar, unit.repeat(60))
      expect questions(grammar, unit.repeat(240)) <= 5 * short
    }
  }
}

test "a failure that was first met inside a lookahead is reported when it's met outside" {
  grammar = LetterGrammar.new(:s, [
    define(:s, sequence([optional(followed_by(rule(:t))), rule(:t)])),
    define(:t, word("abc")),
  ])

  expect outcome(grammar, "abx") == "expected c at position 2"
}

test "a cached match doesn't carry the failures that came before it" {
  grammar = LetterGrammar.new(:s, [
    define(:s, sequence([followed_by(choice([word("abc"), rule(:t)])), rule(:t), word("x")])),
    define(:t, word("a")),
  ])

  expect outcome(grammar, "abz") == "expected x at position 1"
}

test "what a rule matched alone isn't reused while another rule of its cycle is growing" {
  grammar = LetterGrammar.new(:s, [
    define(:s, sequence([followed_by(rule(:u)), rule(:t)])),
    define(:t, choice([sequence([rule(:u), word("b")]), word("a")])),
    define(:u, rule(:t)),
  ])

  expect outline(grammar, "abb") == "s 0..3 (t 0..3 (u 0..2 (t 0..2 (u 0..1 (t 0..1)))))"
}
