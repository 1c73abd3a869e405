// Rewrites a document's program, so that an edit in a long list costs little. No rewrite changes a
// tree or an error.
//
// An edit spoils every outcome that holds it, so the list around it is matched again. Its other
// items mustn't be read again then, which means that each needs an entry of its own in the cache.
// Even looking them all up is slow, so a repetition is also cached a section at a time.

import graph { Graph }
import ./analysis { analyse }
import ./program { Op, OpId, Program, Repetition }

// A list may be a repetition, or a rule that begins or ends by calling itself.
pub fn rewrite_lists(edit program: Program) {
  claim program.is_valid()
  claim program.ops.size >= old program.ops.size
  claim program.expectation_count == old program.expectation_count

  group_alternatives(edit program)
  items = find_items(program)
  for item in items { give_rule(edit program, item) }

  for id, op in copy program.ops {
    :repeat(number) = op else continue
    repetition = program.repetitions[number]
    if repetition.most is none and items.has(repetition.item) {
      call_instead(edit program, OpId(id), add_sections(edit program, repetition))
    }
  }

  analyse(edit program)
}

// Adds ops that match the items that are required, and then `(item other*)*`. An `other` is an
// item, or at a break, a match of nothing. Failing there would end the section too, but errors
// would show that it had.
fn add_sections(edit program: Program, repetition: Repetition) -> OpId {
  others = program.add_zero_or_more([program.add(:unless_break(repetition.item))])
  sections = program.add_zero_or_more([repetition.item, others])
  required = program.add_repetition(Repetition { ..repetition, most: repetition.least })
  program.add_sequence([required, sections])
}

// In a recursive choice, makes one alternative of each run of those that aren't recursive, so that
// `a / (b / list)` becomes `(a / b) / list`. Otherwise a thousand keywords would be as many items,
// each with an entry at every position.
fn group_alternatives(edit program: Program) {
  (left, right) = (find_shared(program.ranks), find_shared(label_right_cycles(program)))
  var is_recursive = List.filled_by(program.ops.size, id => left[id] or right[id])
  for id in 0..program.ops.size {
    :either(first, others) = program.ops[id] else continue
    :either(second, rest) = program.ops[others] else continue
    if is_recursive[Int(rest)] and not (is_recursive[Int(first)] or is_recursive[Int(second)]) {
      // Only this choice uses the op `others`, so the group can have its place.
      program.ops[others] = :either(first, second)
      program.ops[id] = :either(others, rest)
      is_recursive[Int(others)] = false
    }
  }

  analyse(edit program)
}

// Leaves out an item that's on a left cycle, since one more rule there would change how it grows.
fn find_items(program: Program) -> Set<OpId> {
  (left, right) = (program.ranks, label_right_cycles(program))
  var items = List<OpId>()
  for id, op in program.ops {
    if op is :repeat(number) and not is_token(program, program.repetitions[number].item) {
      items.push(program.repetitions[number].item)
    }

    // In a recursive list, the items are what stands beside the recursion.
    if op is :either(first, second) and right[Int(first)] == right[id] { items.push(second) }
    if op is :then(first, second) and left[Int(first)] == left[id] { items.push(second) }
    if op is :then(first, second) | :either(first, second) and right[Int(second)] == right[id] {
      items.push(first)
    }
  }

  is_on_left_cycle = find_shared(left)
  Set.of(items.filter(item => not is_on_left_cycle[Int(item)]))
}

// Two ops get the same label if each one's match may end with the other's.
fn label_right_cycles(program: Program) -> List<u32> {
  endings = Graph.of_lists(program.ops.map(op => entered_last(program, op).map(id => Int(id))))
  endings.strongly_connected_components().labels
}

// Says of each op whether another has the same label.
fn find_shared(labels: [u32]) -> List<Bool> {
  var counts = Map<u32, Int>()
  for label in labels { counts.increment(label) }
  labels.map(label => counts[label] > 1)
}

// A repetition of single tokens is a word or a gap, and not a list.
fn is_token(program: Program, id: OpId) -> Bool { program.ops[id] is :token(_) }

// Returns the ops whose match may be the end of `op`'s.
fn entered_last(program: Program, op: Op) -> List<OpId> {
  match op {
    :succeed | :refuse | :token(_) | :end_of_input(_) | :repeat(_) | :peek(_, _) => []
    :either(first, second) => [first, second]
    :then(_, item) | :recover(item, _) | :unless_break(item) => [item]
    :node(_, item) | :describe(_, item) | :silence(item) | :advance(item) => [item]
    :call(rule) => [program.bodies[rule]]
  }
}

// Turns an op into the call of a new rule that does the same, unless it's a call already.
fn give_rule(edit program: Program, id: OpId) {
  if program.ops[id] is not :call(_) {
    call_instead(edit program, id, program.add(program.ops[id]))
  }
}

fn call_instead(edit program: Program, id: OpId, body: OpId) {
  program.bodies.push(body)
  program.ops[id] = :call(program.bodies.size - 1)
}
