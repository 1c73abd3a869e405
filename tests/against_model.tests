import packrat { Options, ParseError, Tree }
import ./letters { Label, LetterGrammar, parse }
import ./model { Complaint, Report, TooSlow }
import ./random_grammars { build, draw_rules, words_up_to }

fn complaint_of(error: ParseError<Label, Char>) -> Complaint {
  Complaint { position: error.position, expected: error.expected.map(each => "{each}").sorted() }
}

fn report_of(grammar: LetterGrammar, input: Str, options: Options) -> Report {
  tree = parse(grammar, input, options) catch error { return :refused(complaint_of(error)) }
  expect tree.nodes[0].span.start == 0 and tree.nodes[0].span.end == input.size
  expect_nested_spans(tree)
  expect tree.nodes.filter_map(each => if each.kind is :skipped(index) { index } else { none })
    == List.filled_by(tree.errors.size, index => index)
  :parsed("{tree}", tree.errors.map(complaint_of))
}

fn expect_nested_spans(tree: Tree<Label, Char>) {
  for index, parent in tree.nodes {
    var covered = parent.span.start
    for child in tree.children(index) {
      expect covered <= tree.nodes[child].span.start
      covered = tree.nodes[child].span.end
    }

    expect covered <= parent.span.end
  }
}

data Tally { valid: Int = 0, recovered: Int = 0, refused: Int = 0, too_slow: Int = 0 }

fn compare(seed: Int, edit tally: Tally) {
  rules = draw_rules(seed)
  grammar = build(rules)
  for input in words_up_to(4) {
    expected = model.report(rules, input) catch TooSlow(_) {
      tally.too_slow += 1
      continue
    }

    for options in [Options { memoise: true }, Options { memoise: false }] {
      expect (seed, input, options, report_of(grammar, input, options))
        == (seed, input, options, expected)
    }

    match expected {
      :parsed(_, []) => tally.valid += 1
      :parsed(_, _) => tally.recovered += 1
      :refused(_) => tally.refused += 1
    }
  }
}

test "any grammar gives the model's trees and errors, with or without the cache" (seed: Int) {
  var tally = Tally {}
  compare(seed, edit tally)
}

// The tally shows that the comparison isn't passing for want of interesting cases.
test "thousands of grammars give the model's answers, of every kind" {
  set_time_limit(120s)
  var tally = Tally {}
  for seed in 0..2_000 { compare(seed, edit tally) }
  expect tally.valid > 1_500 and tally.recovered > 1_500 and tally.refused > 1_500
  expect tally.too_slow < 50
}

// This says what recovery mustn't do, without the model's rule for how it works.
test "a parse has no errors exactly when it would succeed without recovery" (seed: Int) {
  grammar = build(draw_rules(seed))
  for input in words_up_to(5) {
    strict = report_of(grammar, input, Options { recover: false })
    match report_of(grammar, input, Options {}) {
      :parsed(_, [_, ..]) => expect strict is :refused(_)
      other => expect other == strict
    }
  }
}
