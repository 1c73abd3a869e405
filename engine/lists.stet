// Rewrites a document's program, so that an edit in a long list costs little. No rewrite changes a
// tree or an error.
//
// An edit spoils every outcome that holds it, so the list around it is matched again. Its other
// items mustn't be read again then, which means that each needs an entry of its own in the cache.
// Even looking them all up is slow, so a repetition is also cached a section at a time.

import graph { Graph }
import ./analysis { analyse }
import ./program { Op, OpId, Program, Repetition }

// A list may be a repetition, or a rule that begins or ends by calling itself.
pub fn rewrite_lists(edit program: Program) {
  claim program.is_valid()
  claim program.ops.size >= old program.ops.size
  claim program.expectation_count == old program.expectation_count

  group_alternatives(edit program)
  items = find_items(program)
  for item in items { give_rule(edit program, item) }

  for id, op in copy program.ops {
    :repeat(number) = op else continue
    repetition = program.repetitions[number]
    if repetition.most is none and items.has(repetition.item) {
      call_instead(edit program, OpId(id), add_sections(edit program, repetition))
    }
  }

  analyse(edit program)
}

// Adds ops that match the items that are required, and then `(item other*)*`. An `other` is an
// item, or at a break, a match of nothing. Failing there would end the section too, but errors
// would show that it had.
fn add_sections(edit program: Program, repetition: Repetition) -> OpId {
  others = program.add_zero_or_more([program.add(:unless_break(repetition.item))])
  sections = program.add_zero_or_more([repetition.item, others])
  required = program.add_repetition(Repetition { ..repetition, most: repetition.least })
  program.add_sequence([required, sections])
}

// In a recursive choice, makes one alternative of each run of those that aren't recursive, so that
// `a / (b / list)` becomes `(a / b) / list`. Otherwise a thousand keywords would be as many items,
// each with an entry at every position.
fn group_alternatives(edit program: Program) {
  (left, right) = (left_cycles(program), right_cycles(program))
  var is_recursive =
    List.filled_by(program.ops.size, id => left.has(OpId(id)) or right.has(OpId(id)))
  for id in 0..program.ops.size {
    :either(first, others) = program.ops[id] else continue
    :either(second, rest) = program.ops[others] else continue
    if is_recursive[Int(rest)] and not (is_recursive[Int(first)] or is_recursive[Int(second)]) {
      // Only this choice uses the op `others`, so the group can have its place.
      program.ops[others] = :either(first, second)
      program.ops[id] = :either(others, rest)
      is_recursive[Int(others)] = false
    }
  }

  analyse(edit program)
}

// Returns the ops that are items of a list. In a recursive list, those are what stands beside the
// recursion. It leaves out one that's on a left cycle, since one more rule there would change how
// the cycle grows.
fn find_items(program: Program) -> Set<OpId> {
  (left, right) = (left_cycles(program), right_cycles(program))
  var items = List<OpId>()
  for id: OpId, op in program.ops {
    match op {
      :repeat(number) => {
        item = program.repetitions[number].item
        if not is_token(program, item) { items.push(item) }
      }
      :then(first, second) => {
        if left.connects(id, first) { items.push(second) }   // list = list item
        if right.connects(id, second) { items.push(first) }  // list = item list
      }
      :either(first, second) => {
        if right.connects(id, first) { items.push(second) }  // list = … list / item
        if right.connects(id, second) { items.push(first) }  // list = item / … list
      }
      else => {}
    }
  }

  Set.of(items.filter(item => not left.has(item)))
}

// The ops that lead back to themselves at one end of their match. Those that lead to each other
// are in one component, and every other op is in a component of its own.
type Cycles { components: List<u32>, sizes: List<Size> }

fn Cycles.new(take components: List<u32>) -> Cycles {
  var sizes = List<Size>.filled(components.size, 0)
  for component in components { sizes[component] += 1 }
  Cycles { components, sizes }
}

// Whether an op is on a cycle with any other.
fn Cycles.has(self, id: OpId) -> Bool { @sizes[@components[Int(id)]] > 1 }

// Whether two ops are on the same cycle.
fn Cycles.connects(self, a: OpId, b: OpId) -> Bool { @components[Int(a)] == @components[Int(b)] }

// On a left cycle, each op's match may begin with each other's.
fn left_cycles(program: Program) -> Cycles { Cycles.new(program.ranks) }

// On a right cycle, each op's match may end with each other's.
fn right_cycles(program: Program) -> Cycles {
  endings = Graph.of_lists(program.ops.map(op => entered_last(program, op).map(id => Int(id))))
  Cycles.new(endings.strongly_connected_components().labels)
}

// A repetition of single tokens is a word or a gap, and not a list.
fn is_token(program: Program, id: OpId) -> Bool { program.ops[id] is :token(_) }

// Returns the ops whose match may be the end of `op`'s.
fn entered_last(program: Program, op: Op) -> List<OpId> {
  match op {
    :succeed | :refuse | :token(_) | :end_of_input(_) | :repeat(_) | :peek(_, _) => []
    :either(first, second) => [first, second]
    :then(_, item) | :recover(item, _) | :unless_break(item) => [item]
    :node(_, item) | :describe(_, item) | :silence(item) | :advance(item) => [item]
    :call(rule) => [program.bodies[rule]]
  }
}

// Turns an op into the call of a new rule that does the same, unless it's a call already.
fn give_rule(edit program: Program, id: OpId) {
  if program.ops[id] is not :call(_) {
    call_instead(edit program, id, program.add(program.ops[id]))
  }
}

fn call_instead(edit program: Program, id: OpId, body: OpId) {
  program.bodies.push(body)
  program.ops[id] = :call(program.bodies.size - 1)
}
