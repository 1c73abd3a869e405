// Draws small grammars for the model, and builds the same ones with the package.

import packrat {
  Depth, Grammar, Pattern, any_token, choice, define, define_inline, end_of_input, expecting,
  followed_by, node, not_followed_by, quiet, recover, repeat, rule, separated, sequence,
  skip_groups_until, skip_past, token,
}
import random { Rng }
import ./letters { Label, LetterGrammar }
import ./model { Definition, Expression }

// Every word of a and b, up to a size.
pub fn words_up_to(size: Size) -> List<Text> {
  if size == 0 { return [""] }
  shorter = words_up_to(size - 1)
  var words: List<Text> = [""]
  for word in shorter { words.extend(["a" + word, "b" + word]) }
  words
}

// Draws a text that's made of up to `most` of the pieces.
pub fn draw_input(edit rng: Rng, pieces: [Text], most: Size) -> Text {
  List.filled_by(rng.below(most + 1), _ => pieces[rng.below(pieces.size)]).join("")
}

// Drawn grammars often reach these depths, and often don't.
pub fn draw_limit(seed: Int) -> Depth { 1 + seed.floor_mod(7) }

// What a grammar has for its tokens, besides `anything` and `end`.
pub type Terminals = List<Expression> where not it.is_empty()

// Most rules are a choice of sequences, as in a real grammar, and many are left-recursive.
pub fn draw_rules(
  seed: Int,
  terminals: Terminals = [:letter('a'), :letter('b')],
) -> List<Definition> {
  var rng = random.new(seed)
  Label.all.map(_ => {
    body: Expression = if rng.chance(0.25) {
      draw(edit rng, terminals, 3)
    } else {
      :first_of(
        List.filled_by(
          2 + rng.below(2),
          _ => :all_of(draw_list(edit rng, terminals, 1 + rng.below(2), 2)),
        )
      )
    }

    Definition { body, is_inline: rng.chance(0.3) }
  })
}

// Drawn rules that can't be left-recursive, since each call comes after a token. The rule s tries
// the others at every position, and always backtracks.
pub fn draw_backtracking_rules(seed: Int) -> List<Definition> {
  var rules = draw_rules(seed)
  for edit definition in rules {
    replace_calls(edit definition.body, label => :all_of([:anything, :call(label)]))
  }

  attempts = [Label.t, :u].map(label => Expression.all_of([:call(label), :letter('z')]))
  rules[0].body = :times(:first_of(attempts + [:anything]), 0, none)
  rules
}

// Few random grammars get far into a long input. Here s repeats the other rules, which don't call
// it.
pub fn draw_looping_rules(seed: Int) -> List<Definition> {
  var rules = draw_rules(seed)
  for edit definition in rules {
    replace_calls(edit definition.body, label => :call(if label == :s { :t } else { label }))
  }

  items: List<Expression> = [
    :all_of([:letter('a'), :call(:t)]),
    :call(:u),
    :rescued(:letter('a'), :anything),
  ]
  rules[0].body = :times(:first_of(items), 0, none)
  rules
}

// The rule s is a separated list, t skips past something, and u recovers by doing so.
pub fn draw_listing_rules(seed: Int) -> List<Definition> {
  var rng = random.new(seed)
  parts = List.filled_by(5, _ => draw(edit rng, [:letter('a'), :letter('b')], 2))
  bodies: List<Expression> = [
    :listed(parts[0], parts[1]),
    :past(parts[2]),
    :rescued(parts[3], :past(parts[4])),
  ]
  bodies.map(body => Definition { body, is_inline: rng.chance(0.3) })
}

// The rule s recovers by skipping groups, and t skips them as a pattern of its own.
pub fn draw_skipping_rules(seed: Int) -> List<Definition> {
  var rng = random.new(seed)
  parts = List.filled_by(6, _ => draw(edit rng, [:letter('a'), :letter('b')], 2))
  bodies: List<Expression> = [
    :all_of([:rescued(parts[0], :until(parts[1], parts[2])), :times(:letter('a'), 0, none)]),
    :until(parts[3], parts[4]),
    parts[5],
  ]
  bodies.map(body => Definition { body, is_inline: rng.chance(0.3) })
}

// The rule t has a few patterns one inside another, deeper than other rules nest them, and many of
// those match nothing. The rule s tries it at each position, and shows each of its failures.
pub fn draw_nested_rules(seed: Int) -> List<Definition> {
  var rng = random.new(seed)
  leaves: List<Expression> = [:letter('a'), :all_of([]), :end, :call(:u)]
  var nested = leaves[rng.below(leaves.size)]
  for _ in 0..2 + rng.below(4) {
    nested = match rng.below(12) {
      0..=2 => :times(nested, rng.below(2), none)
      3..=5 => :described(draw_label(edit rng), nested)
      6 => :hushed(nested)
      7 => :ahead(nested, rng.chance(0.5))
      8 => :first_of([nested, :all_of([])])
      9 => :listed(nested, leaves[rng.below(leaves.size)])
      10 => :rescued(nested, :all_of([]))
      else => :labeled(:u, nested)
    }
  }

  bodies: List<Expression> = [
    :times(:rescued(:all_of([:call(:t), :letter('b')]), :anything), 0, none),
    nested,
    :hushed(:times(:letter('a'), 0, none)),
  ]
  bodies.map(body => Definition { body, is_inline: rng.chance(0.3) })
}

// Each rule is a long choice, in which some alternatives end with a call.
pub fn draw_wide_rules(seed: Int) -> List<Definition> {
  var rng = random.new(seed)
  Label.all.map(_ => {
    alternatives = List.filled_by(4 + rng.below(5), _ => {
      var items = draw_list(edit rng, [:letter('a'), :letter('b')], 1 + rng.below(2), 1)
      if rng.chance(0.3) { items.push(:call(draw_label(edit rng))) }
      Expression.all_of(items)
    })

    Definition { body: :first_of(alternatives), is_inline: rng.chance(0.3) }
  })
}

// The rule t is left-recursive, directly or through u, and may grow over all of the input. The rule
// s begins it after a header, and never gets further. Some headers end further on as they shrink.
pub fn draw_growing_rules(seed: Int) -> List<Definition> {
  var rng = random.new(seed)
  parts = List.filled_by(2, _ => {
    var part = draw(edit rng, [:letter('a'), :letter('b')], 2)
    replace_calls(edit part, _ => :anything)
    part
  })

  step = Expression.first_of([:all_of([parts[0], :letter('b')]), :anything])
  nested =
    Expression.first_of([:all_of([:letter('a'), :call(:u), :anything, :anything]), :all_of([])])
  shapes: List<(Expression, Label, Expression)> = [
    (parts[1], :t, :anything),
    (parts[1], :u, :call(:t)),
    (:times(:anything, 0, 1 + rng.below(20)), :t, :anything),
    (:call(:u), :t, nested),
  ]

  (header, inner, u_body) = shapes[rng.below(shapes.size)]
  attempt = Expression.all_of([header, :call(:t), :letter('z')])
  starts: List<Expression> = [
    attempt,
    :first_of([attempt, :anything]),
    :rescued(attempt, :anything),
  ]
  bodies: List<Expression> = [
    starts[rng.below(starts.size)],
    :first_of([:all_of([:call(inner), step]), :anything]),
    u_body,
  ]
  bodies.map(body => Definition { body, is_inline: rng.chance(0.3) })
}

fn replace_calls(edit expression: Expression, replacement: fn(Label) -> Expression) {
  match edit expression {
    :letter(_) | :spelled(_) | :counted | :through(_) | :anything | :end => {}
    :call(label) => expression = replacement(label)
    :all_of(items) | :first_of(items) => for edit item in items {
      replace_calls(edit item, replacement)
    }
    :times(item, _, _)
      | :past(item)
      | :ahead(item, _)
      | :labeled(_, item)
      | :described(_, item)
      | :hushed(item)
      | :nonempty(item) => replace_calls(edit item, replacement)
    :listed(first, second) | :until(first, second) | :rescued(first, second) => {
      replace_calls(edit first, replacement)
      replace_calls(edit second, replacement)
    }
  }
}

fn draw_list(edit rng: Rng, terminals: Terminals, count: Int, depth: Int) -> List<Expression> {
  List.filled_by(count, _ => draw(edit rng, terminals, depth))
}

fn draw_label(edit rng: Rng) -> Label { Label.all[rng.below(Label.all.size)] }

fn draw(edit rng: Rng, terminals: Terminals, depth: Int) -> Expression {
  if depth == 0 or rng.chance(0.55) {
    roll = rng.below(14)
    return match roll {
      0..=7 => terminals[roll * terminals.size / 8]
      8 => :anything
      9 => :end
      else => :call(draw_label(edit rng))
    }
  }

  match rng.below(13) {
    0 => :all_of(draw_list(edit rng, terminals, rng.below(4), depth - 1))
    1 => :first_of(draw_list(edit rng, terminals, rng.below(4), depth - 1))
    2 | 3 => :times(draw(edit rng, terminals, depth - 1), rng.below(3), none)
    4 => {
      least = rng.below(3)
      :times(draw(edit rng, terminals, depth - 1), least, least + rng.below(3))
    }
    5 => :ahead(draw(edit rng, terminals, depth - 1), rng.chance(0.5))
    6 => :described(draw_label(edit rng), draw(edit rng, terminals, depth - 1))
    7 => :hushed(draw(edit rng, terminals, depth - 1))
    8..=11 => :rescued(draw(edit rng, terminals, depth - 1), draw(edit rng, terminals, depth - 1))
    else => :labeled(draw_label(edit rng), draw(edit rng, terminals, depth - 1))
  }
}

pub fn build(rules: [Definition]) -> LetterGrammar {
  build_with<Char>(rules, terminal => match terminal {
    :letter(c) => token(c)
    else => panic("only letters are drawn by default")
  })
}

// `terminal_of` builds each of the terminals that the rules were drawn with.
pub fn build_with<Class: Key + Copy + Owned>(
  rules: [Definition],
  terminal_of: fn(Expression) -> Pattern<Label, Class>,
) -> Grammar<Label, Class> {
  Grammar<Label, Class>.new(:s, Label.all.map(label => {
    definition = rules[Int(label)]
    body = pattern_of(definition.body, terminal_of)
    if definition.is_inline { define_inline(label, body) } else { define(label, body) }
  }))
}

fn pattern_of<Class: Owned>(
  expression: Expression,
  terminal_of: fn(Expression) -> Pattern<Label, Class>,
) -> Pattern<Label, Class> {
  match expression {
    :letter(_) | :spelled(_) | :counted | :through(_) => terminal_of(expression)
    :anything => any_token()
    :end => end_of_input()
    :all_of(items) => sequence(items.map(item => pattern_of(item, terminal_of)))
    :first_of(items) => choice(items.map(item => pattern_of(item, terminal_of)))
    :times(item, least, most) => repeat(pattern_of(item, terminal_of), least, most)
    :listed(item, separator) =>
      separated(pattern_of(item, terminal_of), pattern_of(separator, terminal_of))
    :past(stop) => skip_past(pattern_of(stop, terminal_of))
    :until(group, stop) =>
      skip_groups_until(pattern_of(group, terminal_of), pattern_of(stop, terminal_of))
    :ahead(item, true) => followed_by(pattern_of(item, terminal_of))
    :ahead(item, false) => not_followed_by(pattern_of(item, terminal_of))
    :call(label) => rule(label)
    :labeled(label, item) => node(label, pattern_of(item, terminal_of))
    :described(label, item) => expecting(label, pattern_of(item, terminal_of))
    :hushed(item) => quiet(pattern_of(item, terminal_of))
    :rescued(item, fallback) =>
      recover(pattern_of(item, terminal_of), pattern_of(fallback, terminal_of))
    :nonempty(_) => panic("no rule is drawn with this")
  }
}
