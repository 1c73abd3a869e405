test "the first example prints a value, a parse's failure and a failure of its own" {
  main()
  expect Console.print.calls.map(call => call.args.t)
    == ["5", `expected "-", digit or end of input at position 4`, "NumberTooLarge \{ position: 0 }"]
}

test "a number that's too large for a float is a failure, and not a panic" {
  expect evaluate("1-" + "9".repeat(400)) fails NumberTooLarge { position: 2 }
  expect evaluate("1" + "0".repeat(308)) == 1e308
}
