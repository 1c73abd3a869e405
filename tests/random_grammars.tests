// Draws small grammars for the model, and builds the same ones with the package.

import packrat {
  any_token, choice, define, define_inline, end_of_input, expecting, followed_by, node,
  not_followed_by, quiet, recover, repeat, rule, sequence, token,
}
import random { Rng }
import ./letters { Label, LetterGrammar, LetterPattern }
import ./model { Definition, Expression }

// Every word of a and b, up to a size.
pub fn words_up_to(size: Size) -> List<Text> {
  if size == 0 { return [""] }
  shorter = words_up_to(size - 1)
  var words: List<Text> = [""]
  for word in shorter { words.extend(["a" + word, "b" + word]) }
  words
}

// Most rules are a choice of sequences, as in a real grammar, and many are left-recursive.
pub fn draw_rules(seed: Int) -> List<Definition> {
  var rng = random.new(seed)
  Label.all.map(_ => {
    body: Expression = if rng.chance(0.25) {
      draw(edit rng, 3)
    } else {
      :first_of(
        List.filled_by(2 + rng.below(2), _ => :all_of(draw_list(edit rng, 1 + rng.below(2), 2)))
      )
    }

    Definition { body, is_inline: rng.chance(0.3) }
  })
}

// Drawn rules that can't be left-recursive, since each call comes after a token. The rule s tries
// the others at every position, and always backtracks.
pub fn draw_backtracking_rules(seed: Int) -> List<Definition> {
  var rules = draw_rules(seed)
  for edit definition in rules { consume_before_calls(edit definition.body) }
  attempts = [Label.t, :u].map(label => Expression.all_of([:call(label), :letter('z')]))
  rules[0].body = :times(:first_of(attempts + [:anything]), 0, none)
  rules
}

fn consume_before_calls(edit expression: Expression) {
  match edit expression {
    :letter(_) | :anything | :end => {}
    :call(label) => expression = :all_of([:anything, :call(label)])
    :all_of(items) | :first_of(items) => for edit item in items { consume_before_calls(edit item) }
    :times(item, _, _)
      | :ahead(item, _)
      | :labeled(_, item)
      | :described(_, item)
      | :hushed(item)
      | :nonempty(item) => consume_before_calls(edit item)
    :rescued(item, fallback) => {
      consume_before_calls(edit item)
      consume_before_calls(edit fallback)
    }
  }
}

fn draw_list(edit rng: Rng, count: Int, depth: Int) -> List<Expression> {
  List.filled_by(count, _ => draw(edit rng, depth))
}

fn draw_label(edit rng: Rng) -> Label { Label.all[rng.below(Label.all.size)] }

fn draw(edit rng: Rng, depth: Int) -> Expression {
  if depth == 0 or rng.chance(0.55) {
    return match rng.below(14) {
      0..=3 => :letter('a')
      4..=7 => :letter('b')
      8 => :anything
      9 => :end
      else => :call(draw_label(edit rng))
    }
  }

  match rng.below(13) {
    0 => :all_of(draw_list(edit rng, rng.below(4), depth - 1))
    1 => :first_of(draw_list(edit rng, rng.below(4), depth - 1))
    2 | 3 => :times(draw(edit rng, depth - 1), rng.below(3), none)
    4 => {
      least = rng.below(3)
      :times(draw(edit rng, depth - 1), least, least + rng.below(3))
    }
    5 => :ahead(draw(edit rng, depth - 1), rng.chance(0.5))
    6 => :described(draw_label(edit rng), draw(edit rng, depth - 1))
    7 => :hushed(draw(edit rng, depth - 1))
    8..=11 => :rescued(draw(edit rng, depth - 1), draw(edit rng, depth - 1))
    else => :labeled(draw_label(edit rng), draw(edit rng, depth - 1))
  }
}

pub fn build(rules: [Definition]) -> LetterGrammar {
  LetterGrammar.new(:s, Label.all.map(label => {
    definition = rules[Int(label)]
    body = pattern_of(definition.body)
    if definition.is_inline { define_inline(label, body) } else { define(label, body) }
  }))
}

fn pattern_of(expression: Expression) -> LetterPattern {
  match expression {
    :letter(c) => token(c)
    :anything => any_token()
    :end => end_of_input()
    :all_of(items) => sequence(items.map(pattern_of))
    :first_of(items) => choice(items.map(pattern_of))
    :times(item, least, most) => repeat(pattern_of(item), least, most)
    :ahead(item, true) => followed_by(pattern_of(item))
    :ahead(item, false) => not_followed_by(pattern_of(item))
    :call(label) => rule(label)
    :labeled(label, item) => node(label, pattern_of(item))
    :described(label, item) => expecting(label, pattern_of(item))
    :hushed(item) => quiet(pattern_of(item))
    :rescued(item, fallback) => recover(pattern_of(item), pattern_of(fallback))
    :nonempty(_) => panic("no rule is drawn with this")
  }
}
