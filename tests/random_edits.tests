// Edits documents at random, and compares each of their parses with a fresh one.

import packrat { Options, Span, Terminal, TextDocument, TokenDocument, char, literal, parse_text }
import random { Rng }
import ./letters { Label, parse }
import ./model { Definition, Expression }
import ./outcomes { outcome_of }
import ./random_grammars {
  Terminals, build, build_with, draw_backtracking_rules, draw_input, draw_limit, draw_listing_rules,
  draw_looping_rules, draw_nested_rules, draw_rules, draw_skipping_rules, draw_wide_rules,
}
import ./tallies { Tally }
import ./tokens { is_same }

const edit_count = 60

// Draws a span of at most two positions, or now and then of any length.
fn draw_span(edit rng: Rng, size: Size) -> Span {
  start = rng.below(size + 1)
  longest = if rng.chance(0.1) { size - start } else { min(2, size - start) }
  Span { start, end: start + rng.below(longest + 1) }
}

// Without the cache, a long input could take exponential time.
fn size_limit(options: Options) -> Size {
  if options.memoise { 24 } else { 4 }
}

fn edit_tokens(
  seed: Int,
  rules: [Definition],
  options: Options,
  edit tally: Tally,
  first_size: Size = 0,
) {
  grammar = build(rules)
  var rng = random.new(~seed)
  var content = List<Char>.filled_by(first_size, _ => if rng.chance(0.5) { 'a' } else { 'b' })
  var document = TokenDocument<Label, Char, Char>.new(grammar, content, options)
  for _ in 0..edit_count {
    span = draw_span(edit rng, content.size)
    room = first_size + size_limit(options) - content.size + span.end - span.start
    added = draw_input(edit rng, ["a", "b"], min(4, room)).char_list()
    document.replace(span, added)
    content = content[..span.start] + added + content[span.end..]
    expect document.content == content

    text = Text.from_chars(content)
    for _ in 0..rng.below(3) {
      found = outcome_of<Label, Char>(() => document.parse(is_same))
      fresh = outcome_of<Label, Char>(() => parse(grammar, text, options))
      expect (seed, text, found) == (seed, text, fresh)
      tally.add_outcome(found)
    }
  }
}

fn edit_with_each_kind_of_grammar(seed: Int, options: Options, edit tally: Tally) {
  edit_tokens(seed, draw_rules(seed), options, edit tally)
  edit_tokens(seed, draw_looping_rules(seed), options, edit tally)
  edit_tokens(seed, draw_listing_rules(seed), options, edit tally)
  edit_tokens(seed, draw_backtracking_rules(seed), options, edit tally)
  edit_tokens(seed, draw_skipping_rules(seed), options, edit tally)
}

test "after any edits, tokens parse as they would afresh" (seed: Int, options: Options) {
  var tally = Tally {}
  edit_with_each_kind_of_grammar(seed, options, edit tally)
}

test "thousands of documents of tokens give a fresh parse's answers, of every kind" {
  set_time_limit(120s)
  var tally = Tally {}
  for seed in 0..500 { edit_with_each_kind_of_grammar(seed, Options {}, edit tally) }
  tally.expect_variety(2_000)
}

// A document caches a long repetition in sections, which short content never has.
test "long documents give a fresh parse's answers" {
  set_time_limit(120s)
  var tally = Tally {}
  for seed in 0..100 {
    for rules in [
      draw_looping_rules(seed),
      draw_listing_rules(seed),
      draw_backtracking_rules(seed),
    ] {
      edit_tokens(seed, rules, Options {}, edit tally, first_size: 300)
    }
  }

  tally.expect_variety(2_000)
}

// What a document adds to a grammar mustn't show, whatever is around it and wherever it stands.
test "documents give a fresh parse's answers for deep patterns that often match nothing" {
  set_time_limit(120s)
  var tally = Tally {}
  for seed in 0..400 {
    edit_tokens(seed, draw_nested_rules(seed), Options {}, edit tally, first_size: 40)
  }

  expect tally.recovered > 2_000
}

test "documents give a fresh parse's answers for recursive choices with many alternatives" {
  set_time_limit(120s)
  var tally = Tally {}
  for seed in 0..400 {
    edit_tokens(seed, draw_wide_rules(seed), Options {}, edit tally)
  }

  expect min(tally.valid, tally.refused) > 1_000
}

// An edit can complete or spoil a literal that begins well before it.
const text_terminals: Terminals = [
  :letter('a'),
  :letter('🦀'),
  :spelled("é"),
  :spelled("aé"),
  :spelled("aaa"),
  :spelled("éaa"),
]

// Half of these get through any text, since s tries the other rules at each position.
fn draw_text_rules(seed: Int) -> List<Definition> {
  var rules = draw_rules(seed, text_terminals)
  if seed % 2 == 0 {
    items: List<Expression> = [:all_of([:letter('a'), :call(:t)]), :all_of([:call(:u), :anything])]
    rules[0].body = :times(:first_of(items + [:rescued(:letter('a'), :anything)]), 0, none)
  }

  rules
}

// The spans are drawn with no regard for characters, so many of them are refused.
fn edit_text(seed: Int, options: Options, edit tally: Tally) {
  grammar = build_with<Terminal<Char>>(draw_text_rules(seed), terminal => match terminal {
    :letter(c) => char(c)
    :spelled(text) => literal(text)
    else => panic("text has no runs")
  })

  var rng = random.new(~seed), content = ""
  var document = TextDocument<Label, Char>.new(grammar, content, options)
  for _ in 0..2 * edit_count {
    span = draw_span(edit rng, content.size + 1)
    room = size_limit(options) - content.char_count()
    added = draw_input(edit rng, ["a", "a", "a", "é", "è", "🦀"], min(4, room))
    if span.end > content.size {
      expect document.replace(span, added) fails :past_end
    } else if content.is_boundary(span.start) and content.is_boundary(span.end) {
      document.replace(span, added)
      content = content[..span.start] + added + content[span.end..]
    } else {
      expect document.replace(span, added) fails :inside_character
    }

    expect document.content == content
    if rng.chance(0.4) { continue }

    found = outcome_of<Label, Terminal<Char>>(() => document.parse(is_same))
    fresh = outcome_of<Label, Terminal<Char>>(() => parse_text(grammar, content, is_same, options))

    expect (seed, content, found) == (seed, content, fresh)
    tally.add_outcome(found)
  }
}

test "after any edits, text parses as it would afresh" (seed: Int, options: Options) {
  var tally = Tally {}
  edit_text(seed, options, edit tally)
}

test "thousands of documents of text give a fresh parse's answers, of every kind" {
  set_time_limit(120s)
  var tally = Tally {}
  for seed in 0..2_000 { edit_text(seed, Options {}, edit tally) }
  tally.expect_variety(2_000)
}

test "with a limit on depth, documents give a fresh parse's answers, of every kind" {
  set_time_limit(120s)
  var tally = Tally {}
  for seed in 0..500 {
    options = Options { depth_limit: draw_limit(seed) }
    edit_with_each_kind_of_grammar(seed, options, edit tally)
    edit_text(seed, options, edit tally)
  }

  tally.expect_variety(2_000)
  expect tally.too_deep > 2_000
}

test "with a limit on depth, long documents give a fresh parse's answers" {
  set_time_limit(120s)
  var tally = Tally {}
  for seed in 0..100 {
    options = Options { depth_limit: 1 + draw_limit(seed) }
    for rules in [draw_looping_rules(seed), draw_backtracking_rules(seed)] {
      edit_tokens(seed, rules, options, edit tally, first_size: 300)
    }
  }

  expect min(tally.valid, tally.too_deep) > 1_000
}
