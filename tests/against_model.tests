import packrat {
  Depth, Grammar, Options, ParseError, Stream, Terminal, Tree, Width, char, literal, parse_runs,
  parse_text, token,
}
import random { Rng }
import ./letters { Label, LetterGrammar, parse }
import ./model { Complaint, Definition, Report, TooSlow }
import ./random_grammars {
  Terminals, build, build_with, draw_input, draw_limit, draw_listing_rules, draw_looping_rules,
  draw_rules, draw_skipping_rules, words_up_to,
}
import ./tallies { Tally }
import ./tokens { is_same, measure_same }

fn each_cache_setting(depth_limit: Depth?) -> List<Options> {
  [Options { memoise: true, depth_limit }, Options { memoise: false, depth_limit }]
}

fn complaint_of<Class: Shown + Owned>(error: ParseError<Label, Class>) -> Complaint {
  Complaint { position: error.position, expected: error.expected.map(each => "{each}") }
}

fn report_of_failure<Class: Shown + Owned>(error: ParseError<Label, Class>) -> Report {
  if not error.is_too_deep { return :refused(complaint_of(error)) }
  expect error.expected.is_empty()
  :too_deep(error.position)
}

fn report_of(grammar: LetterGrammar, input: Str, options: Options) -> Report {
  tree = parse(grammar, input, options) catch error { return report_of_failure(error) }
  expect tree.nodes[0].span.start == 0 and tree.nodes[0].span.end == input.size
  checked_report(tree)
}

fn checked_report<Class: Shown + Owned>(tree: Tree<Label, Class>) -> Report {
  expect_nested_spans(tree)
  expect tree.errors.all(error => not error.is_too_deep)
  indexes =
    tree.nodes.filter_map<Int>(each => if each.kind is :skipped(index) { index } else { none })
  :parsed("{tree}", tree.errors.map(error => complaint_of(error)), indexes)
}

fn expect_nested_spans<Class: Owned>(tree: Tree<Label, Class>) {
  for index, parent in tree.nodes {
    var covered = parent.span.start
    for child in tree.children(index) {
      expect covered <= tree.nodes[child].span.start
      covered = tree.nodes[child].span.end
    }

    expect covered <= parent.span.end
  }
}

fn compare(
  seed: Int,
  rules: [Definition],
  inputs: [Text],
  edit tally: Tally,
  depth_limit: Depth? = none,
) {
  grammar = build(rules)
  for input in inputs {
    expected = model.report(rules, input, :letters, depth_limit) catch TooSlow(_) {
      tally.too_slow += 1
      continue
    }

    for options in each_cache_setting(depth_limit) {
      expect (seed, input, options, report_of(grammar, input, options))
        == (seed, input, options, expected)
    }

    tally.add_report(expected)
  }
}

test "any grammar gives the model's trees and errors, with or without the cache" (seed: Int) {
  var tally = Tally {}
  compare(seed, draw_rules(seed), words_up_to(4), edit tally)
}

test "thousands of grammars give the model's answers, of every kind" {
  set_time_limit(120s)
  var tally = Tally {}
  for seed in 0..2_000 { compare(seed, draw_rules(seed), words_up_to(4), edit tally) }
  tally.expect_variety(1_500)
}

test "longer inputs give the model's answers" {
  set_time_limit(120s)
  var tally = Tally {}, rng = random.new(1)
  for seed in 0..1_000 {
    inputs = List.filled_by(3, _ => draw_input(edit rng, ["aa", "ab", "ba", "bb"], 6) + "abaab")
    compare(seed, draw_looping_rules(seed), inputs, edit tally)
  }

  tally.expect_variety(100)
}

test "separated lists, and skipping past a pattern, give the model's answers" {
  set_time_limit(120s)
  var tally = Tally {}
  for seed in 0..1_000 {
    compare(seed, draw_listing_rules(seed), words_up_to(4), edit tally)
  }

  tally.expect_variety(500)
}

test "skipping groups until a stop gives the model's answers" {
  set_time_limit(120s)
  var tally = Tally {}
  for seed in 0..1_000 {
    compare(seed, draw_skipping_rules(seed), words_up_to(4), edit tally)
  }

  tally.expect_variety(500)
}

// This says where the skipping mustn't end, without the model's rule for how it gets there.
test "skipping groups ends only at its stop or at the end, whatever the group is" {
  var rules = draw_looping_rules(each(0..200))
  rules[0].body = :all_of([
    :until(:call(:t), :call(:u)),
    :first_of([:ahead(:call(:u), true), :end]),
    :times(:anything, 0, none),
  ])

  grammar = build(rules)
  for input in words_up_to(5) {
    expect report_of(grammar, input, Options { recover: false }) is :parsed(_, _, _)
  }
}

// These take from one to four bytes. Two letters begin with the same byte, and two literals with
// the same letter.
const text_terminals: Terminals = [
  :letter('é'),
  :letter('🦀'),
  :spelled("é"),
  :spelled("é€"),
  :spelled("aè"),
  :spelled("€"),
  :spelled(""),
]

fn compare_texts(seed: Int, edit tally: Tally, depth_limit: Depth? = none) {
  rules = draw_rules(seed, text_terminals)
  grammar = build_with<Terminal<Char>>(rules, terminal => match terminal {
    :letter(c) => char(c)
    :spelled(text) => literal(text)
    else => panic("text has no runs")
  })

  var rng = random.new(~seed)
  for most in 1..=12 {
    input = draw_input(edit rng, ["é", "è", "€", "🦀", "é€", "aè", "a"], most.ceil_div(2))
    expected = model.report(rules, input, :bytes, depth_limit) catch TooSlow(_) {
      tally.too_slow += 1
      continue
    }

    for options in each_cache_setting(depth_limit) {
      found = checked_report(parse_text(grammar, input, is_same, options)) catch error {
        report_of_failure(error)
      }

      expect (seed, input, options, found) == (seed, input, options, expected)
    }

    tally.add_report(expected)
  }
}

test "any text grammar gives the model's trees and errors, in byte offsets" (seed: Int) {
  var tally = Tally {}
  compare_texts(seed, edit tally)
}

test "thousands of text grammars give the model's answers, of every kind" {
  set_time_limit(120s)
  var tally = Tally {}
  for seed in 0..2_000 { compare_texts(seed, edit tally) }
  tally.expect_variety(500)
}

// This says what recovery mustn't do, without the model's rule for how it works.
test "a parse has errors just when it would fail without recovery, that one first" (seed: Int) {
  grammar = build(draw_rules(seed))
  for input in words_up_to(5) {
    strict = report_of(grammar, input, Options { recover: false })
    match report_of(grammar, input, Options {}) {
      :parsed(_, [first, ..], _) => expect strict == :refused(first)
      other => expect other == strict
    }
  }
}

test "a message's first error is the failure without recovery, from where it starts" (seed: Int) {
  grammar = build(draw_rules(seed))
  for input in words_up_to(5) {
    var stream = closed_stream(grammar, input, Options {})
    while (stream.next(measure_same) catch _ { none }) is some(message) {
      first = message.tree.errors.first() else continue
      var strict = closed_stream(grammar, input, Options { recover: false })
      strict.skip(message.span.start)
      expect strict.next(measure_same) fails ParseError(failure) and failure == first
    }
  }
}

fn closed_stream(
  grammar: LetterGrammar,
  input: Str,
  options: Options,
) -> Stream<Label, Char, Char> {
  var stream = Stream<Label, Char, Char>.new(grammar, options)
  stream.push(input.char_list())
  stream.close()
  stream
}

// Pushes each chunk, and reads all that it can after it. It skips a letter after a failure.
fn messages_of<Class: Key + Copy + Owned + Shown>(
  grammar: Grammar<Label, Class>,
  chunks: [List<Char>],
  options: Options,
  measure: fn(Class, [Char]) -> Width?,
) -> List<Report> {
  input = chunks.flat_map(chunk => chunk)
  var stream = Stream<Label, Class, Char>.new(grammar, options), reports = List<Report>()
  for chunk in chunks {
    stream.push(chunk)
    drain(edit stream, input, edit reports, measure)
  }

  stream.close()
  drain(edit stream, input, edit reports, measure)
  expect stream.position() == input.size
  reports
}

fn drain<Class: Key + Copy + Owned + Shown>(
  edit stream: Stream<Label, Class, Char>,
  input: [Char],
  edit reports: List<Report>,
  measure: fn(Class, [Char]) -> Width?,
) {
  loop {
    start = stream.position()
    next = stream.next(measure) catch error {
      reports.push(report_of_failure(error))
      stream.skip(1)
      continue
    }

    message = next else return
    expect message.span.start == start and message.tokens == input[start..message.span.end]
    reports.push(checked_report(message.tree))
  }
}

fn compare_streams(seed: Int, edit tally: Tally, depth_limit: Depth? = none) {
  rules = draw_rules(seed)
  grammar = build(rules)
  for input in ["aaaaaa", "ababab", "bbaabb", "baaabba", "abbbbaab"] {
    expected = model.messages(rules, input, depth_limit) catch TooSlow(_) {
      tally.too_slow += 1
      continue
    }

    for report in expected { tally.add_report(report) }
    for chunk_size in [1, 2, 3, input.size] {
      chunks = input.char_list().chunks(chunk_size).map(chunk => copy chunk)
      for options in each_cache_setting(depth_limit) {
        found = messages_of(grammar, chunks, options, measure_same)
        expect (seed, chunks, options, found) == (seed, chunks, options, expected)
      }
    }
  }
}

test "any stream gives the model's messages, however it's cut" (seed: Int) {
  var tally = Tally {}
  compare_streams(seed, edit tally)
}

test "thousands of streams give the model's messages, of every kind" {
  set_time_limit(120s)
  var tally = Tally {}
  for seed in 0..2_000 { compare_streams(seed, edit tally) }
  tally.expect_variety(1_500)
}

// The claims would let an open stream wait forever.
test "a stream waits for just the letters that its parse looks at" {
  set_time_limit(120s)
  var too_slow = 0
  is_limited = each(false, true)
  for seed in 0..500 {
    depth_limit: Depth? = if is_limited { draw_limit(seed) } else { none }
    rules = draw_rules(seed)
    grammar = build(rules)
    for input in ["aaaa", "abab", "baab", "bbba"] {
      needed = model.letters_needed(rules, input, depth_limit) catch TooSlow(_) {
        too_slow += 1
        continue
      }

      var stream = Stream<Label, Char, Char>.new(grammar, Options { depth_limit })
      for index, c in input.char_list().first_items(needed) {
        stream.push([c])
        is_waiting = (stream.next(measure_same) is none) catch _ { false }
        expect (seed, input, index, is_waiting) == (seed, input, index, index + 1 < needed)
      }
    }
  }

  expect too_slow < 20
}

// The classes of a protocol. One says its length first, and two only know theirs once it has come.
type Run = letter(Char) | spelled(Text) | counted | through(Char)

Run is Shown {
  fn text(self) -> Text {
    match self {
      :letter(c) => "{c}"
      :spelled(text) => "\"{text}\""
      :counted => "counted"
      :through(c) => "...{c}"
    }
  }
}

fn measure_run(run: Run, rest: [Char]) -> Width? {
  match run {
    :letter(c) => if rest[0] == c { 1 } else { none }
    :spelled(text) => {
      letters = text.char_list()
      fits = rest.first_items(letters.size) == letters.first_items(rest.size)
      if fits { letters.size } else { none }
    }
    :counted => 1 + try rest[0].to_digit(10)
    :through(c) => 1 + (rest.find(c) else rest.size)
  }
}

const run_terminals: Terminals = [
  :letter('a'),
  :spelled("a;"),
  :spelled("aa2"),
  :counted,
  :through(';'),
]

// Cuts the input at random places. Some of the chunks are empty.
fn cut(edit rng: Rng, input: Str) -> List<List<Char>> {
  var chunks: List<List<Char>> = [[]]
  for c in input.chars {
    while rng.chance(0.35) { chunks.push([]) }
    chunks[chunks.size - 1].push(c)
  }

  chunks
}

fn compare_runs(seed: Int, edit whole: Tally, edit streamed: Tally, depth_limit: Depth? = none) {
  rules = draw_rules(seed, run_terminals)
  grammar = build_with<Run>(rules, terminal => match terminal {
    :letter(c) => token(:letter(c))
    :spelled(text) => token(:spelled(text))
    :counted => token(:counted)
    :through(c) => token(:through(c))
    else => panic("that isn't a terminal")
  })

  var rng = random.new(~seed)
  for most in 1..=5 {
    input = draw_input(edit rng, ["a", ";", "a;", "aa2", "0", "1a", "2a;", "3"], most)
    (expected, expected_messages) = (
      model.report(rules, input, :letters, depth_limit),
      model.messages(rules, input, depth_limit),
    ) catch TooSlow(_) {
      whole.too_slow += 1
      continue
    }

    whole.add_report(expected)
    for report in expected_messages { streamed.add_report(report) }
    singly = input.char_list().map(c => List.filled(1, c))
    for options in each_cache_setting(depth_limit) {
      found = checked_report(
        parse_runs(grammar, input.char_list(), measure_run, options)
      ) catch error {
        report_of_failure(error)
      }

      expect (seed, input, options, found) == (seed, input, options, expected)

      for chunks in [singly, cut(edit rng, input), cut(edit rng, input)] {
        expect (seed, chunks, options, messages_of(grammar, chunks, options, measure_run))
          == (seed, chunks, options, expected_messages)
      }
    }
  }
}

test "any grammar of runs gives the model's answers, wherever a chunk cuts a run" (seed: Int) {
  var whole = Tally {}, streamed = Tally {}
  compare_runs(seed, edit whole, edit streamed)
}

test "thousands of grammars of runs give the model's answers, of every kind" {
  set_time_limit(120s)
  var whole = Tally {}, streamed = Tally {}
  for seed in 0..2_000 { compare_runs(seed, edit whole, edit streamed) }
  whole.expect_variety(200)
  streamed.expect_variety(500)
}

type Way = tokens | long_tokens | lists | text | stream | runs

fn compare_with_limit(way: Way, seed: Int, edit tally: Tally) {
  limit = draw_limit(seed)
  match way {
    :tokens => compare(seed, draw_rules(seed), words_up_to(4), edit tally, limit)
    :long_tokens => {
      var rng = random.new(~seed)
      inputs = List.filled_by(5, _ => draw_input(edit rng, ["aa", "ab", "ba", "bb"], 6))
      compare(seed, draw_looping_rules(seed), inputs, edit tally, limit)
    }
    :lists => compare(seed, draw_listing_rules(seed), words_up_to(4), edit tally, limit)
    :text => compare_texts(seed, edit tally, limit)
    :stream => compare_streams(seed, edit tally, limit)
    :runs => {
      var whole = Tally {}
      compare_runs(seed, edit whole, edit tally, limit)
    }
  }
}

test "with a limit on depth, any grammar gives the model's answers" (way: Way, seed: Int) {
  var tally = Tally {}
  compare_with_limit(way, seed, edit tally)
}

test "with a limit on depth, thousands of grammars give the model's answers, of every kind" {
  set_time_limit(120s)
  way = each(Way.all)
  var tally = Tally {}
  for seed in 0..1_000 { compare_with_limit(way, seed, edit tally) }
  tally.expect_variety(100)
  expect tally.too_deep > 500
}

// This says what a limit mustn't do, without the model's rule for how depth is counted.
test "a limit refuses input or changes nothing, and a higher one refuses no more" (seed: Int) {
  grammar = build(draw_rules(seed))
  for input in words_up_to(4) {
    unlimited = report_of(grammar, input, Options {})
    strict = report_of(grammar, input, Options { recover: false })
    var has_fitted = false

    // Each of the rules can be open once at each position.
    for depth_limit in 1..=Label.all.size * (input.size + 1) {
      limited = report_of(grammar, input, Options { depth_limit })
      if limited == unlimited {
        has_fitted = true
      } else {
        expect not has_fitted and (limited is :too_deep(_) or limited == strict)
      }
    }

    expect has_fitted
  }
}
