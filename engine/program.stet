// A compiled grammar. Its labels and classes have been replaced by numbers, so nothing in this
// folder knows the user's types.

pub type OpId = index of Program.ops

// An op's operands come before it in the list, so only `call` can form a cycle.
pub type Op =
  | succeed
  | refuse
  | token(Size)         // The number of what's expected, which also says what to ask the matcher.
  | end_of_input(Size)  // The number of what's expected.
  | then(OpId, OpId)
  | either(OpId, OpId)
  | repeat(Size)          // The repetition's number.
  | peek(OpId, Bool)      // A lookahead, and whether its operand has to match or to fail.
  | node(Size, OpId)      // The label's number.
  | describe(Size, OpId)  // The number of what's expected if the operand gets nowhere.
  | silence(OpId)
  | recover(OpId, OpId)  // An op, and its fallback.
  | advance(OpId)        // Fails unless the operand consumes something.
  | unless_break(OpId)   // At a section break, it matches nothing in place of the operand.
  | call(Size)           // The rule's number.

// On average, a section of a document's list has 2 to this power of items.
const section_bits = 6

// Whether a section ends here, if an item does. Breaks may be anywhere, so it does no harm that the
// cached ones move with each edit. The hash spreads them out even if all items are equally long.
//
// It's here, and not in lists.stet, because it's part of what the op `unless_break` means. The
// machine and meaning.stet have to agree on that, and may share nothing but this file.
pub fn is_section_break(position: Size) -> Bool {
  ((u64(position) *% 0x9e37_79b9_7f4a_7c15) >> (64 - section_bits)) == 0
}

pub data Repetition { item: OpId, least: Size, most: Size? }

pub data Program {
  ops: List<Op> = [],
  repetitions: List<Repetition> = [],
  // Each rule's first op.
  bodies: List<OpId> = [],
  // The user's rules come first. The package may add others, which don't count toward a depth.
  user_rule_count: Size = 0,
  expectation_count: Size = 0,
  // `analyse` fills in the rest. First is each rule's left cycle, if it's on one.
  cycles: List<Int?> = [],
  // How many ops call a left-recursive rule from outside its cycle.
  entrance_count: Size = 0,
  // These two have an item for each op, and are the evidence that `cycles` is right. An op never
  // enters one of a higher rank before it has consumed something, and a cycle is one rank.
  ranks: List<u32> = [],
  nullable: List<Bool> = [],
}

pub fn Program.add(edit self, op: Op) -> OpId {
  @ops.push(op)
  OpId.at(@ops, @ops.size - 1)
}

// Adds ops that match each of the items in turn.
pub fn Program.add_sequence(edit self, items: [OpId]) -> OpId {
  var rest = items.last() else return @add(:succeed)
  for item in reverse items[..items.size - 1] { rest = @add(:then(item, rest)) }
  rest
}

// Adds ops that try each of the alternatives in turn.
pub fn Program.add_choice(edit self, alternatives: [OpId]) -> OpId {
  var rest = alternatives.last() else return @add(:refuse)
  for item in reverse alternatives[..alternatives.size - 1] { rest = @add(:either(item, rest)) }
  rest
}

pub fn Program.add_repetition(edit self, repetition: Repetition) -> OpId {
  @repetitions.push(repetition)
  @add(:repeat(@repetitions.size - 1))
}

// Adds ops that match one or more items, with a separator between them.
pub fn Program.add_separated(edit self, item: OpId, separator: OpId) -> OpId {
  @add_sequence([item, @add_zero_or_more([separator, item])])
}

// Adds ops that take tokens until `stop` matches, and then take that too.
pub fn Program.add_skip_past(edit self, stop: OpId, any_token: Size) -> OpId {
  steps = @add_zero_or_more([@add(:peek(stop, false)), @add(:token(any_token))])
  @add_sequence([steps, @add_choice([stop, @add(:succeed)])])
}

pub fn Program.add_zero_or_more(edit self, sequence: [OpId]) -> OpId {
  @add_repetition(Repetition { item: @add_sequence(sequence), least: 0, most: none })
}

pub fn Program.has_recovery_points(self) -> Bool { @ops.any(op => op is :recover(_, _)) }

// Whether each op's operands exist, and what's recorded of it follows from what's recorded of them.
// That's all that the machine's proof asks of the compiler and of the search for cycles.
pub fn Program.is_valid(self) -> Bool {
  every id in 0..@ops.size { @is_valid_op(id) }
}

pub fn Program.is_valid_op(self, id: Int) -> Bool {
  op = @ops.get(id) else return false
  match op {
    :succeed => @is_nullable(id)
    :refuse => true
    :token(expectation) => expectation < @expectation_count
    :end_of_input(expectation) => expectation < @expectation_count and @is_nullable(id)
    :then(first, second) => {
      @may_begin_with(id, first)
        and if @is_nullable(Int(first)) { @may_end_with(id, second) } else { Int(second) < id }
    }
    :either(first, second) | :recover(first, second) => {
      @may_end_with(id, first) and @may_end_with(id, second)
    }
    :repeat(number) => {
      repetition = @repetitions.get(number) else return false
      needs_none = repetition.least == 0 or repetition.most == 0
      @may_end_with(id, repetition.item) and (@is_nullable(id) or not needs_none)
    }
    :peek(item, _) | :unless_break(item) => @may_begin_with(id, item) and @is_nullable(id)
    :node(_, item) | :silence(item) => @may_end_with(id, item)
    :describe(expectation, item) => expectation < @expectation_count and @may_end_with(id, item)
    :advance(item) => @may_begin_with(id, item)
    :call(rule) => @is_valid_call(id, rule)
  }
}

fn Program.is_valid_call(self, id: Int, rule: Size) -> Bool {
  body = Int(@bodies.get(rule) else return false)
  if body >= @ops.size or (@is_nullable(body) and not @is_nullable(id)) { return false }
  match @cycles.get(rule) else return false {
    some(cycle) => cycle == @rank(body) and @rank(body) <= @rank(id)
    none => @rank(body) < @rank(id)
  }
}

// Whether an op may enter this operand before it has consumed anything.
fn Program.may_begin_with(self, id: Int, operand: OpId) -> Bool {
  Int(operand) < id and @rank(Int(operand)) <= @rank(id)
}

// Whether it may also match as soon as the operand has.
fn Program.may_end_with(self, id: Int, operand: OpId) -> Bool {
  @may_begin_with(id, operand) and (@is_nullable(id) or not @is_nullable(Int(operand)))
}

pub fn Program.rank(self, id: Int) -> u32 { @ranks.get(id) else 0 }

// Whether an op may match without consuming anything.
pub fn Program.is_nullable(self, id: Int) -> Bool { @nullable.get(id) else true }
