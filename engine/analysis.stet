// Works out what follows from a program's ops: which are nullable, their ranks, which rules may be
// left-recursive, and how many calls lead into those.

import graph { Graph }
import ./program { Op, OpId, Program }

// Records all of that in the program, so call it again after changing any op. If it missed a left
// cycle, the cache could change a result, so its answer is checked.
pub fn analyse(edit program: Program) {
  claim program.is_valid()

  nullable = find_nullable(program)
  record_ranks_and_cycles(edit program, nullable)
  program.nullable = nullable.items
  program.entrance_count = count_entrances(program)
  if not program.is_valid() { panic("a compiled grammar is valid") }
}

// Ops share a rank if each may enter the other before consuming anything. A rule that may call
// itself that way has its body's rank for its cycle. This may see a cycle that no input can follow,
// which changes no answer, but costs as much time and memory as a real one.
fn record_ranks_and_cycles(edit program: Program, nullable: SideTable<OpId, Bool>) {
  successors = program.ops.map(op => entered_first(program, op, nullable).map(id => Int(id)))
  calls = Graph.of_lists(successors)
  components = calls.strongly_connected_components()
  program.cycles = program.bodies.map(body => {
    if calls.is_on_cycle(components, Int(body)) { Int(components.labels[Int(body)]) } else { none }
  })

  program.ranks = components.labels
}

fn count_entrances(program: Program) -> Size {
  var count: Size = 0
  for id, op in program.ops {
    if op is :call(rule) and program.cycles[rule] is some(cycle) and cycle != program.rank(id) {
      count += 1
    }
  }

  count
}

// Returns the ops that `op` may enter at the position where it began.
fn entered_first(program: Program, op: Op, nullable: SideTable<OpId, Bool>) -> List<OpId> {
  match op {
    :succeed | :refuse | :token(_) | :end_of_input(_) => []
    :then(first, second) => if nullable[first] { [first, second] } else { [first] }
    :either(first, second) | :recover(first, second) => [first, second]
    :repeat(number) => [program.repetitions[number].item]
    :peek(item, _)
      | :node(_, item)
      | :describe(_, item)
      | :silence(item)
      | :advance(item)
      | :unless_break(item) => [item]
    :call(rule) => [program.bodies[rule]]
  }
}

// Says of each op whether it's nullable, which means that it may match without consuming anything.
fn find_nullable(program: Program) -> SideTable<OpId, Bool> {
  var known = SideTable<OpId, Bool>.filled(program.ops, false), has_changed = true
  while has_changed {
    has_changed = false
    for id: OpId, op in program.ops {
      if not known[id] and is_known_nullable(program, op, known) {
        known[id] = true
        has_changed = true
      }
    }
  }

  known
}

fn is_known_nullable(program: Program, op: Op, known: SideTable<OpId, Bool>) -> Bool {
  match op {
    :succeed | :end_of_input(_) | :peek(_, _) | :unless_break(_) => true
    :refuse | :token(_) | :advance(_) => false
    :then(first, second) => known[first] and known[second]
    :either(first, second) | :recover(first, second) => known[first] or known[second]
    :repeat(number) =>
      program.repetitions[number].least == 0 or known[program.repetitions[number].item]
    :node(_, item) | :describe(_, item) | :silence(item) => known[item]
    :call(rule) => known[program.bodies[rule]]
  }
}
