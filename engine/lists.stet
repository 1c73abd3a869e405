// Rewrites a document's program, so that an edit in a long list costs little. No rewrite changes a
// tree or an error.
//
// An edit spoils every outcome that holds it, so the list around it is matched again. Its other
// items mustn't be read again then, which means that each needs an entry of its own in the cache.
// Even looking them all up is slow, so a repetition is also cached a section at a time.

import graph { Graph }
import ./cycles { find_left_cycles }
import ./program { Op, OpId, Program, Repetition }

// A list may be a repetition, or a rule that begins or ends by calling itself.
pub fn rewrite_lists(edit program: Program) {
  claim program.is_valid()

  items = find_items(program)
  for item in items { give_rule(edit program, item) }

  for id, op in copy program.ops {
    :repeat(number) = op else continue
    repetition = program.repetitions[number]
    if repetition.most is none and items.has(repetition.item) {
      call_instead(edit program, OpId(id), add_sections(edit program, repetition))
    }
  }

  find_left_cycles(edit program)
}

// Adds ops that match the items that are required, and then `(item other*)*`. An `other` is an
// item, or at a break, a match of nothing. Failing there would end the section too, but errors
// would show that it had.
fn add_sections(edit program: Program, repetition: Repetition) -> OpId {
  others = program.add_zero_or_more([program.add(:unless_break(repetition.item))])
  sections = program.add_zero_or_more([repetition.item, others])
  required = program.add_repetition(Repetition { ..repetition, most: repetition.least })
  program.add_sequence([required, sections])
}

// Leaves out an item that's on a left cycle, since one more rule there would change how it grows.
fn find_items(program: Program) -> Set<OpId> {
  endings = Graph.of_lists(program.ops.map(op => entered_last(program, op).map(id => Int(id))))
  (left, right) = (program.ranks, endings.strongly_connected_components().labels)
  var items = List<OpId>(), rank_sizes = Map<u32, Int>()
  for id, op in program.ops {
    rank_sizes.increment(left[id])
    if op is :repeat(number) and not is_token(program, program.repetitions[number].item) {
      items.push(program.repetitions[number].item)
    }

    // In a recursive list, the items are what stands beside the recursion.
    if op is :either(first, second) and right[Int(first)] == right[id] { items.push(second) }
    if op is :then(first, second) and left[Int(first)] == left[id] { items.push(second) }
    if op is :then(first, second) | :either(first, second) and right[Int(second)] == right[id] {
      items.push(first)
    }
  }

  Set.of(items.filter(item => rank_sizes[left[Int(item)]] == 1))
}

// A repetition of single tokens is a word or a gap, and not a list.
fn is_token(program: Program, id: OpId) -> Bool { program.ops[id] is :token(_) }

// Returns the ops whose match may be the end of `op`'s.
fn entered_last(program: Program, op: Op) -> List<OpId> {
  match op {
    :succeed | :refuse | :token(_) | :end_of_input(_) | :repeat(_) | :peek(_, _) => []
    :either(first, second) => [first, second]
    :then(_, item) | :recover(item, _) | :unless_break(item) => [item]
    :node(_, item) | :describe(_, item) | :silence(item) | :advance(item) => [item]
    :call(rule) => [program.bodies[rule]]
  }
}

// Turns an op into the call of a new rule that does the same, unless it's a call already.
fn give_rule(edit program: Program, id: OpId) {
  if program.ops[id] is not :call(_) {
    call_instead(edit program, id, program.add(program.ops[id]))
  }
}

fn call_instead(edit program: Program, id: OpId, body: OpId) {
  program.bodies.push(body)
  program.ops[id] = :call(program.bodies.size - 1)
}
