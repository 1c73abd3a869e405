// Finds the rules that may be left-recursive.

import graph { Graph }
import ./program { Op, OpId, Program }

// Gives each rule that may call itself before it has consumed anything a number that it shares with
// the other rules on its cycles. It may see a cycle that no input can follow, which only costs
// time. If it missed one, the cache could change a result, so its answer is checked.
pub fn find_left_cycles(edit program: Program) {
  claim program.is_valid()

  may_be_empty = find_empty_matches(program)
  successors = program.ops.map(op => entered_first(program, op, may_be_empty).map(id => Int(id)))
  calls = Graph.of_lists(successors)
  components = calls.strongly_connected_components()
  program.cycles = program.bodies.map(body => {
    if calls.is_on_cycle(components, Int(body)) { Int(components.labels[Int(body)]) } else { none }
  })

  program.ranks = components.labels
  program.may_be_empty =
    List.filled_by(program.ops.size, id => may_be_empty[OpId.at(program.ops, id)])
  program.entrance_count = count_entrances(program)
  if not program.is_valid() { panic("a compiled grammar is valid") }
}

fn count_entrances(program: Program) -> Size {
  var count: Size = 0
  for id, op in program.ops {
    if op is :call(rule) and program.cycles[rule] is some(cycle) and cycle != program.rank(id) {
      count += 1
    }
  }

  count
}

// Returns the ops that `op` may enter at the position where it began.
fn entered_first(program: Program, op: Op, may_be_empty: SideTable<OpId, Bool>) -> List<OpId> {
  match op {
    :succeed | :refuse | :token(_) | :end_of_input(_) => []
    :then(first, second) => if may_be_empty[first] { [first, second] } else { [first] }
    :either(first, second) | :recover(first, second) => [first, second]
    :repeat(number) => [program.repetitions[number].item]
    :peek(item, _)
      | :node(_, item)
      | :describe(_, item)
      | :silence(item)
      | :advance(item)
      | :unless_break(item) => [item]
    :call(rule) => [program.bodies[rule]]
  }
}

// Says of each op whether it may match without consuming anything.
fn find_empty_matches(program: Program) -> SideTable<OpId, Bool> {
  var known = SideTable<OpId, Bool>.filled(program.ops, false), has_changed = true
  while has_changed {
    has_changed = false
    for id: OpId, op in program.ops {
      if not known[id] and is_known_empty(program, op, known) {
        known[id] = true
        has_changed = true
      }
    }
  }

  known
}

fn is_known_empty(program: Program, op: Op, known: SideTable<OpId, Bool>) -> Bool {
  match op {
    :succeed | :end_of_input(_) | :peek(_, _) | :unless_break(_) => true
    :refuse | :token(_) | :advance(_) => false
    :then(first, second) => known[first] and known[second]
    :either(first, second) | :recover(first, second) => known[first] or known[second]
    :repeat(number) =>
      program.repetitions[number].least == 0 or known[program.repetitions[number].item]
    :node(_, item) | :describe(_, item) | :silence(item) => known[item]
    :call(rule) => known[program.bodies[rule]]
  }
}
