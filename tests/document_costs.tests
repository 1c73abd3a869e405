// Measures a document's work. What it holds between edits is in document_memory.tests.

import packrat {
  Grammar, Span, TokenDocument, choice, define, expecting, node, one_or_more, optional,
  parse_tokens, rule, sequence, token, zero_or_more,
}
import random
import ./letters { Label, LetterGrammar, grammar_of, restarting, word }
import ./measuring { cost_of, expect_linear }
import ./numbers { NumberGrammar, NumberPattern }
import ./random_grammars { build, draw_backtracking_rules }
import ./tokens { is_same }

// Opens a document, and then edits and parses it at its start, its middle and its end.
fn edit_throughout(grammar: LetterGrammar, text: Str) {
  var document = TokenDocument<Label, Char, Char>.new(grammar, text.char_list())
  _ = document.parse(is_same)
  for at in [0, text.size / 2, text.size] {
    document.replace(Span { start: at, end: at }, ['a'])
    _ = document.parse(is_same)
  }
}

test "a document's edits and parses are linear wherever a fresh parse is" {
  set_time_limit(120s)
  grammar = build(draw_backtracking_rules(each(0..150)))
  for unit in ["a", "b", "ab", "aab"] {
    expect_linear(48 / unit.size, count => edit_throughout(grammar, unit.repeat(count)))
  }
}

test "a repetition that's cached in sections can still be started again from each position" {
  grammar = grammar_of(restarting(node(:t, word("a"))))
  expect_linear(1_000, size => edit_throughout(grammar, "a".repeat(size)))
}

test "an edit at the end of a long repetition doesn't look up each of the items before it" {
  grammar = grammar_of(zero_or_more(sequence([one_or_more(word("a")), word(";")])))
  var document = TokenDocument<Label, Char, Char>.new(grammar, "a;".repeat(20_000).char_list())
  first = cost_of(() => { _ = document.parse(is_same) })
  again = cost_of(() => {
    last = document.content.size - 1
    document.replace(Span { start: last, end: last }, ['a'])
    _ = document.parse(is_same)
  })

  expect 10 * again.steps < first.steps
}

// Compares a document's first parse with a fresh one.
fn expect_cheap_document(grammar: NumberGrammar, tokens: [Int]) {
  var document = TokenDocument<Int, Int, Int>.new(grammar, tokens)
  fresh = cost_of(() => { _ = parse_tokens(grammar, tokens, is_same) })

  first = cost_of(() => { _ = document.parse(is_same) })
  expect first.steps <= 3 * fresh.steps
  expect first.bytes <= 3 * fresh.bytes
}

test "a prefix among 1,000 keywords doesn't make a document three times as slow as a fresh parse" {
  var alternatives = List<NumberPattern>.filled_by(1_000, number => token(number))
  alternatives.insert(each(0, 500, 1_000), sequence([token(-1), rule(1)]))
  grammar = NumberGrammar.new(0, [
    define(0, zero_or_more(sequence([rule(1), token(-2)]))),
    define(1, choice(alternatives)),
  ])

  expect_cheap_document(grammar, List.filled_by(200, at => if at % 2 == 0 { 5 * at } else { -2 }))
}

// Rule 1 is a choice of 600 keywords, which may be spelled in several ways, and of up to four
// alternatives that call it again, at either end or both. It may be cut into smaller choices.
fn draw_wide_choice(seed: Int) -> NumberGrammar {
  var rng = random.new(seed)
  var alternatives = List<NumberPattern>.filled_by(600, number => match rng.below(1 + seed % 4) {
    0 => token(number)
    1 => node(4, token(number))
    2 => sequence([token(number), optional(rule(3))])
    else => expecting(number, token(number))
  })

  recursions: List<NumberPattern> = [
    sequence([token(-1), rule(1)]),
    node(4, sequence([token(-1), optional(rule(1))])),
    rule(2),
    sequence([rule(1), token(-1)]),
    sequence([rule(1), token(-1), rule(1)]),
  ]
  for _ in 0..=rng.below(4) {
    alternatives.insert(rng.below(alternatives.size + 1), recursions[rng.below(recursions.size)])
  }

  parts = alternatives.chunks(if rng.chance(0.5) { 1 } else { 200 }).map(part => choice(copy part))
  Grammar.new(0, [
    define(0, zero_or_more(sequence([rule(1), token(-2)]))),
    define(1, choice(parts)),
    define(2, sequence([token(-1), rule(1)])),
    define(3, token(-3)),
  ])
}

test "a document costs at most three fresh parses for any wide choice with a few recursions" {
  set_time_limit(120s)
  tokens = List.filled_by(200, at => if at % 2 == 0 { 3 * at } else { -2 })
  expect_cheap_document(draw_wide_choice(each(0..60)), tokens)
}
