// A compiled grammar. Its labels and classes have been replaced by numbers, so nothing in this
// folder knows the user's types.

pub type OpId = index of Program.ops

// An op's operands come before it in the list, so only `call` can form a cycle.
pub type Op =
  | succeed
  | refuse
  | token(Size)         // The number of what's expected, which also says what to ask the matcher.
  | end_of_input(Size)  // The number of what's expected.
  | then(OpId, OpId)
  | either(OpId, OpId)
  | repeat(Size)          // The repetition's number.
  | peek(OpId, Bool)      // A lookahead, and whether its operand has to match or to fail.
  | node(Size, OpId)      // The label's number.
  | describe(Size, OpId)  // The number of what's expected if the operand gets nowhere.
  | silence(OpId)
  | recover(OpId, OpId)  // An op, and its fallback.
  | advance(OpId)        // Fails unless the operand consumes something.
  | call(Size)           // The rule's number.

pub data Repetition { item: OpId, least: Size, most: Size? }

pub data Program {
  ops: List<Op> = [],
  repetitions: List<Repetition> = [],
  // These two have an item for each rule. A rule that isn't left-recursive has no cycle.
  bodies: List<OpId> = [],
  cycles: List<Int?> = [],
}

pub fn Program.add(edit self, op: Op) -> OpId {
  @ops.push(op)
  OpId.at(@ops, @ops.size - 1)
}

// Adds ops that match each of the items in turn.
pub fn Program.add_sequence(edit self, items: [OpId]) -> OpId {
  var rest = items.last() else return @add(:succeed)
  for item in reverse items[..items.size - 1] { rest = @add(:then(item, rest)) }
  rest
}

// Adds ops that try each of the alternatives in turn.
pub fn Program.add_choice(edit self, alternatives: [OpId]) -> OpId {
  var rest = alternatives.last() else return @add(:refuse)
  for item in reverse alternatives[..alternatives.size - 1] { rest = @add(:either(item, rest)) }
  rest
}

pub fn Program.add_repetition(edit self, repetition: Repetition) -> OpId {
  @repetitions.push(repetition)
  @add(:repeat(@repetitions.size - 1))
}

pub fn Program.has_recovery_points(self) -> Bool { @ops.any(op => op is :recover(_, _)) }
