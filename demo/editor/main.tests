test "each change is parsed or refused" {
  expect main() == 0
  expect Console.print.calls.map(call => call.args.t) == [
    "1+2;3+; is program 0..7 (sum 0..4, <skipped> 4..7)",
    "  expected digit at position 6",
    "2;3+; is program 0..5 (sum 0..2, <skipped> 2..5)",
    "  expected digit at position 4",
    "the edit reaches past the end",
    "2;3+4; is program 0..6 (sum 0..2, sum 2..6)",
  ]
}
