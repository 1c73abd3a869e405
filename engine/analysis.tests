import ./program { Repetition }

// Rule 0 is `prefix`, and then a call of itself. Rule 1 matches without consuming anything.
fn recurses_after(prefix: fn(edit Program) -> OpId) -> Bool {
  var program = Program { expectation_count: 1 }
  items = [prefix(edit program), program.add(:call(0))]
  program.bodies = [program.add_sequence(items), program.add(:succeed)]
  analyse(edit program)
  program.cycles[0] is not none
}

test "a call is left-recursive if what's before it may consume nothing" {
  expect recurses_after((edit program) => program.add(:call(1)))
  expect recurses_after((edit program) => program.add(:peek(program.add(:token(0)), true)))
  expect not recurses_after((edit program) => program.add(:token(0)))

  least = each(0, 1)
  expect (least == 0) == recurses_after((edit program) => {
    program.add_repetition(Repetition { item: program.add(:token(0)), least, most: none })
  })
}

test "rules share a cycle only if each reaches the other" {
  var program = Program {}
  to_both = program.add_choice([program.add(:call(2)), program.add(:call(0))])
  program.bodies = [program.add(:call(1)), program.add(:call(0)), to_both, program.add(:call(2))]
  analyse(edit program)
  cycles = program.cycles
  expect cycles[0] is not none and cycles[0] == cycles[1]
  expect cycles[2] is not none and cycles[2] != cycles[0]
  expect cycles[3] is none
}

test "a program isn't valid if a cycle was missed, or split in two" {
  var program = Program {}
  nothing = program.add(:succeed)
  program.bodies = [program.add_sequence([nothing, program.add(:call(1))]), program.add(:call(0))]
  analyse(edit program)
  expect program.is_valid()

  match each(0..3) {
    0 => program.cycles[1] = none
    1 => program.cycles[1] = 7
    else => program.nullable[Int(nothing)] = false
  }

  expect not program.is_valid()
}
