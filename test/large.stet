// Parses large inputs of the shapes that would take a careless parser quadratic time or overflow
// its stack, and prints how long each took. At these sizes, quadratic time would be hours. Each is
// stopped if it takes a minute, or more memory than its limit, which is at most twice what it
// needs.

import packrat {
  Grammar, Options, Pattern, Rule, Span, Stream, Terminal, TextDocument, any_token, char, choice,
  define, define_inline, literal, node, not_followed_by, one_or_more, optional, parse_text, quiet,
  recover, rule, separated, sequence, skip_past, token, zero_or_more,
}
import tasks { Limits, StopReport }
import /tests/tokens { measure_same }

const size = 1_000_000

type Label = start | value | object | member | array | string | number | word | instruction
type Class = digit | space
type Syntax = Pattern<Label, Terminal<Class>>
type Rules = List<Rule<Label, Terminal<Class>>>

data Refused { name: Text }
data OverLimit { name: Text, report: StopReport }
data WrongCount { expected: Int, found: Int }

fn is_in_class(class: Class, c: Char) -> Bool {
  match class {
    :digit => c.is_digit()
    :space => c.is_space()
  }
}

fn count_nodes(rules: Rules, text: Str) -> Int {
  tree = parse_text(Grammar.new(:start, rules), text, is_in_class)
  tree.fold<Int>((_, children) => 1 + children.sum())
}

fn check<E: Copy>(name: Str, expected: Int, megabytes: Int, work: concurrent fn() -> Int fails E) {
  began = Clock.monotonic()
  limits = Limits { cpu: :total(1m), memory: megabytes << 20 }
  counted = tasks.isolated<Int?>(limits, () => work() catch _ { none }) catch StopReport(report) {
    fail OverLimit { name, report }
  }

  found = counted else fail Refused { name }
  Console.print("{name}: {(Clock.monotonic() - began).ms()} ms")
  if found != expected { fail WrongCount { expected, found } }
}

fn spaces() -> Syntax { quiet(zero_or_more(char(:space))) }

fn symbol(text: Str) -> Syntax { sequence([literal(text), spaces()]) }

fn list_of(open: Str, item: Label, close: Str) -> Syntax {
  sequence([symbol(open), optional(separated(rule(item), symbol(","))), literal(close)])
}

// JSON, without fractions or escapes.
fn json_rules() -> Rules {
  [
    define(:start, rule(:value)),
    define_inline(:value, sequence([
      choice([rule(:object), rule(:array), rule(:string), rule(:number), rule(:word)]),
      spaces(),
    ])),
    define(:object, list_of("\{", :member, "}")),
    define(:member, sequence([rule(:string), symbol(":"), rule(:value)])),
    define(:array, list_of("[", :value, "]")),
    define(:string, sequence([
      literal(`"`),
      zero_or_more(sequence([not_followed_by(literal(`"`)), any_token()])),
      literal(`"`),
    ])),
    define(:number, one_or_more(char(:digit))),
    define(:word, choice([literal("true"), literal("false"), literal("null")])),
  ]
}

fn check_json() {
  record = `{"name": "a name of some length", "sizes": [1, 22, 333], "ok": true}`
  count = 5 * size / record.size
  text = "[" + "{record}, ".repeat(count) + "null]"
  check("5 MB of JSON", 13 * count + 3, megabytes: 1_000, () => count_nodes(json_rules(), text))
}

fn check_nesting() {
  text = "[".repeat(size) + "]".repeat(size)
  check(
    "a million levels of brackets",
    size + 1,
    megabytes: 1_000,
    () => count_nodes(json_rules(), text),
  )
}

// Each edit spoils every level, so these also leave enough behind to have it freed.
fn check_nested_edits() {
  check("edits inside a million levels of brackets", size + 2, megabytes: 2_000, () => {
    text = "[".repeat(size) + "]".repeat(size)
    var document = TextDocument<Label, Class>.new(Grammar.new(:start, json_rules()), text)
    for _ in 0..3 {
      _ = document.parse(is_in_class)
      document.replace(Span { start: size, end: size }, "1")
    }

    document.parse(is_in_class).nodes.size
  })
}

// An instruction is one of 1,000 keywords, or else a prefix and another instruction.
fn assembler_rules(prefix_place: Size) -> Rules {
  var alternatives = List<Syntax>.filled_by(1_000, number => literal("op{number.zero_pad(4)}"))
  alternatives.insert(prefix_place, sequence([literal("lock "), rule(:instruction)]))
  [
    define(:start, zero_or_more(sequence([rule(:instruction), literal(";")]))),
    define(:instruction, choice(alternatives)),
  ]
}

data WrongEnding { outline: Text }

fn count_instructions(prefix_place: Size) -> Int {
  text = List.filled_by(10_000, number => "op{(number % 1_000).zero_pad(4)};").join("")
  var document =
    TextDocument<Label, Class>.new(Grammar.new(:start, assembler_rules(prefix_place)), text)
  count = document.parse(is_in_class).children(0).size
  document.replace(Span { start: 69_993, end: 69_993 }, "lock ")
  outline = "{document.parse(is_in_class)}"
  if not outline.ends_with(", instruction 69993..70004 (instruction 69998..70004))") {
    fail WrongEnding { outline }
  }

  count
}

fn check_keywords() {
  for place in [0, 500, 1_000] {
    check(
      "a document of 1,000 keywords, with a prefix after {place} of them",
      10_000,
      megabytes: 20,
      () => count_instructions(place),
    )
  }
}

// From each position, the first alternative builds a node for every letter that's left, and fails.
fn check_backtracking() {
  run = sequence<Label, Terminal<Class>>([one_or_more(node(:word, literal("a"))), literal("b")])
  rules: Rules = [define(:start, zero_or_more(choice([node(:array, run), literal("a")])))]
  check(
    "a million restarts of a repetition",
    1,
    megabytes: 500,
    () => count_nodes(rules, "a".repeat(size)),
  )
}

fn check_left_recursion() {
  rules: Rules = [define(:start, choice([sequence([rule(:start), literal("+1")]), literal("1")]))]
  check(
    "a million left-recursive steps",
    size + 1,
    megabytes: 150,
    () => count_nodes(rules, "1" + "+1".repeat(size)),
  )
}

fn check_recovery() {
  rules: Rules = [define(:start, zero_or_more(recover(literal("ok;"), skip_past(literal(";")))))]
  check(
    "a million errors",
    size + 1,
    megabytes: 1_000,
    () => count_nodes(rules, "ok;no;".repeat(size)),
  )
}

fn count_messages(text: Str) -> Int {
  line = sequence<Label, u8>([zero_or_more(token('a')), token('\n')])
  var stream = Stream<Label, u8, u8>.new(Grammar.new(:start, [define(:start, line)])), count = 0
  for byte in text.bytes {
    stream.push([byte])
    if stream.next(measure_same) is not none { count += 1 }
  }

  count
}

// Returns how many messages are too deep, if a byte is skipped after each.
fn count_refusals(text: Str, depth_limit: packrat.Depth) -> Int {
  grammar = Grammar<Label, u8>.new(:start, [
    define(:start, zero_or_more(rule(:value))),
    define(:value, choice([sequence([token('['), rule(:start), token(']')]), token('1')])),
  ])

  var stream = Stream<Label, u8, u8>.new(grammar, Options { depth_limit }), count = 0
  stream.push(text)
  loop {
    _ = stream.next(measure_same) catch error {
      count += Int(error.is_too_deep)
      stream.skip(1)
      continue
    }

    return count
  }
}

fn check_depth_limits() {
  check("a million levels of brackets, just within a limit", size + 1, megabytes: 1_400, () => {
    text = "[".repeat(size) + "]".repeat(size)
    options = Options { depth_limit: 2 * size + 3 }
    parse_text(Grammar.new(:start, json_rules()), text, is_in_class, options).nodes.size
  })

  check(
    "a million messages that are too deep at once",
    size,
    megabytes: 4,
    () => count_refusals("[".repeat(size + 9), 20),
  )
  check(
    "a million messages that are too deep at the end of one list",
    size + 1,
    megabytes: 400,
    () => count_refusals("1".repeat(size) + "[".repeat(50), 100),
  )
}

fn main() {
  check_json()
  check_nesting()
  check_nested_edits()
  check_keywords()
  check_backtracking()
  check_left_recursion()
  check_recovery()
  check_depth_limits()
  check(
    "a million messages, a byte at a time",
    size,
    megabytes: 8,
    () => count_messages("aaa\n".repeat(size)),
  )
  check(
    "a 1 MB message, a byte at a time",
    1,
    megabytes: 200,
    () => count_messages("a".repeat(size) + "\n"),
  )
}
