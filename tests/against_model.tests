import packrat { Options, ParseError, Tree }
import ./letters { Label, LetterGrammar, parse }
import ./model { Complaint, Report, TooSlow }
import ./random_grammars { build, draw_rules, words_up_to }

fn complaint_of(error: ParseError<Label, Char>) -> Complaint {
  Complaint { position: error.position, expected: error.expected.map(each => "{each}").sorted() }
}

fn report_of(grammar: LetterGrammar, input: Str, options: Options) -> Report {
  tree = parse(grammar, input, options) catch error { return :refused(complaint_of(error)) }
  expect tree.nodes[0].span.start == 0 and tree.nodes[0].span.end == input.size
  expect_nested_spans(tree)
  :parsed("{tree}")
}

fn expect_nested_spans(tree: Tree<Label, Char>) {
  for index, parent in tree.nodes {
    var covered = parent.span.start
    for child in tree.children(index) {
      expect covered <= tree.nodes[child].span.start
      covered = tree.nodes[child].span.end
    }

    expect covered <= parent.span.end
  }
}

data Tally { parsed: Int = 0, refused: Int = 0, too_slow: Int = 0 }

fn compare(seed: Int, edit tally: Tally) {
  rules = draw_rules(seed)
  grammar = build(rules)
  for input in words_up_to(4) {
    expected = model.report(rules, input) catch TooSlow(_) {
      tally.too_slow += 1
      continue
    }

    for options in [Options { memoise: true }, Options { memoise: false }] {
      expect (seed, input, options, report_of(grammar, input, options))
        == (seed, input, options, expected)
    }

    match expected {
      :parsed(_) => tally.parsed += 1
      :refused(_) => tally.refused += 1
    }
  }
}

test "any grammar gives the model's trees and errors, with or without the cache" (seed: Int) {
  var tally = Tally {}
  compare(seed, edit tally)
}

// The tally shows that the comparison isn't passing for want of interesting cases.
test "hundreds of grammars give the model's answers, of every kind" {
  set_time_limit(120s)
  var tally = Tally {}
  for seed in 0..600 { compare(seed, edit tally) }
  expect tally.parsed > 1_500 and tally.refused > 1_500 and tally.too_slow < 50
}
