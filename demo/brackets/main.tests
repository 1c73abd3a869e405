test "the example of a limit on depth prints where its input is too deep" {
  expect main() == 0
  expect Console.print.calls.map(call => call.args.t) == ["nested too deeply at position 3"]
}
