test "the sample's good statements are worked out, and its bad ones are explained" {
  expect report(sample) == [
    "1:1: = 5",
    `2:11: expected "+", "-", "*", "/", digit or ")"`,
    "3:5: expected operand",
    "4:1: expected statement",
    "5:1: = 2.25",
  ]
}

test "any text at all gets a report" (text: Text) { expect report(text) succeeds }

test "every prefix of a program gets a report, as it's typed" {
  for size in 0..=sample.size { expect report(sample[..size]) succeeds }
}
