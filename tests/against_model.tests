import packrat { Options, ParseError, Stream, Tree }
import ./letters { Label, LetterGrammar, parse }
import ./model { Complaint, Report, TooSlow }
import ./random_grammars { build, draw_rules, words_up_to }

const every_cache_setting = [Options { memoise: true }, Options { memoise: false }]

fn complaint_of(error: ParseError<Label, Char>) -> Complaint {
  Complaint { position: error.position, expected: error.expected.map(each => "{each}").sorted() }
}

fn report_of(grammar: LetterGrammar, input: Str, options: Options) -> Report {
  tree = parse(grammar, input, options) catch error { return :refused(complaint_of(error)) }
  expect tree.nodes[0].span.start == 0 and tree.nodes[0].span.end == input.size
  checked_report(tree)
}

fn checked_report(tree: Tree<Label, Char>) -> Report {
  expect_nested_spans(tree)
  expect tree.nodes.filter_map(each => if each.kind is :skipped(index) { index } else { none })
    == List.filled_by(tree.errors.size, index => index)
  :parsed("{tree}", tree.errors.map(complaint_of))
}

fn expect_nested_spans(tree: Tree<Label, Char>) {
  for index, parent in tree.nodes {
    var covered = parent.span.start
    for child in tree.children(index) {
      expect covered <= tree.nodes[child].span.start
      covered = tree.nodes[child].span.end
    }

    expect covered <= parent.span.end
  }
}

data Tally { valid: Int = 0, recovered: Int = 0, refused: Int = 0, too_slow: Int = 0 }

fn Tally.add(edit self, report: Report) {
  match report {
    :parsed(_, []) => @valid += 1
    :parsed(_, _) => @recovered += 1
    :refused(_) => @refused += 1
  }
}

// Shows that a comparison didn't pass for want of interesting cases.
fn Tally.expect_variety(self) {
  expect @valid > 1_500 and @recovered > 1_500 and @refused > 1_500
  expect @too_slow < 50
}

fn compare(seed: Int, edit tally: Tally) {
  rules = draw_rules(seed)
  grammar = build(rules)
  for input in words_up_to(4) {
    expected = model.report(rules, input) catch TooSlow(_) {
      tally.too_slow += 1
      continue
    }

    for options in every_cache_setting {
      expect (seed, input, options, report_of(grammar, input, options))
        == (seed, input, options, expected)
    }

    tally.add(expected)
  }
}

test "any grammar gives the model's trees and errors, with or without the cache" (seed: Int) {
  var tally = Tally {}
  compare(seed, edit tally)
}

test "thousands of grammars give the model's answers, of every kind" {
  set_time_limit(120s)
  var tally = Tally {}
  for seed in 0..2_000 { compare(seed, edit tally) }
  tally.expect_variety()
}

// This says what recovery mustn't do, without the model's rule for how it works.
test "a parse has no errors exactly when it would succeed without recovery" (seed: Int) {
  grammar = build(draw_rules(seed))
  for input in words_up_to(5) {
    strict = report_of(grammar, input, Options { recover: false })
    match report_of(grammar, input, Options {}) {
      :parsed(_, [_, ..]) => expect strict is :refused(_)
      other => expect other == strict
    }
  }
}

// Pushes the input in chunks, and reads all that it can after each. It skips a letter after a
// failure.
fn messages_of(
  grammar: LetterGrammar,
  input: Str,
  chunk_size: Int,
  options: Options,
) -> List<Report> {
  var stream = Stream<Label, Char, Char>.new(grammar, options), reports = List<Report>()
  for chunk in input.char_list().chunks(chunk_size) {
    stream.push(chunk)
    drain(edit stream, input, edit reports)
  }

  stream.close()
  drain(edit stream, input, edit reports)
  expect stream.position() == input.size
  reports
}

fn drain(edit stream: Stream<Label, Char, Char>, input: Str, edit reports: List<Report>) {
  loop {
    start = stream.position()
    next = stream.next((class, rest) => if rest[0] == class { 1 } else { none }) catch error {
      reports.push(:refused(complaint_of(error)))
      stream.skip(1)
      continue
    }

    message = next else return
    expect message.span.start == start and message.tokens == message.span.of_text(input).char_list()
    reports.push(checked_report(message.tree))
  }
}

fn compare_streams(seed: Int, edit tally: Tally) {
  rules = draw_rules(seed)
  grammar = build(rules)
  for input in ["aaaaaa", "ababab", "bbaabb", "baaabba", "abbbbaab"] {
    expected = model.messages(rules, input) catch TooSlow(_) {
      tally.too_slow += 1
      continue
    }

    for report in expected { tally.add(report) }
    for chunk_size in [1, 2, 3, input.size] {
      for options in every_cache_setting {
        expect (seed, input, chunk_size, options, messages_of(grammar, input, chunk_size, options))
          == (seed, input, chunk_size, options, expected)
      }
    }
  }
}

test "any stream gives the model's messages, however it's cut" (seed: Int) {
  var tally = Tally {}
  compare_streams(seed, edit tally)
}

test "thousands of streams give the model's messages, of every kind" {
  set_time_limit(120s)
  var tally = Tally {}
  for seed in 0..2_000 { compare_streams(seed, edit tally) }
  tally.expect_variety()
}
