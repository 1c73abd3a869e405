import packrat { Grammar, ParseError, Width, define, parse_runs, token, zero_or_more }
import ./fields { Class, Label, measure, record }

fn records() -> Grammar<Label, Class> {
  Grammar.new(:records, [define(:records, zero_or_more(record()))])
}

test "a class may take a run of tokens" {
  expect "{parse_runs(records(), [3, 2, 3, 3, 3, 0], measure)}"
    == "records 0..6 (payload 1..4, payload 5..6)"
}

test "a run that's cut off is expected where it began" {
  expect parse_runs(records(), [3, 2, 9], measure) fails ParseError {
    position: 1,
    expected: [:token(:counted)],
    is_too_deep: false,
  }
}

test "a run may ask for any length" {
  grammar = Grammar<Label, Class>.new(:record, [define(:record, zero_or_more(token(:counted)))])
  expect parse_runs(
    grammar,
    [1, Int.max_value()],
    (_, rest) => Width.of(rest[0]),
  ) fails ParseError { position: 1, .. }
}
