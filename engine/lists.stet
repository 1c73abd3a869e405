// Rewrites a document's program, so that an edit in a long list costs little. No rewrite changes a
// tree or an error.
//
// An edit spoils every outcome that holds it, so the list around it is matched again. Its other
// items mustn't be read again then, which means that each needs an entry of its own in the cache.

import graph { Graph }
import ./cycles { find_left_cycles }
import ./program { Op, OpId, Program }

// A list may be a repetition, or a rule that begins or ends by calling itself.
pub fn rewrite_lists(edit program: Program) {
  claim program.is_valid()

  for item in find_items(program) { give_rule(edit program, item) }
  find_left_cycles(edit program)
}

// Leaves out an item that's on a left cycle, since one more rule there would change how it grows.
fn find_items(program: Program) -> List<OpId> {
  endings = Graph.of_lists(program.ops.map(op => entered_last(program, op).map(id => Int(id))))
  (left, right) = (program.ranks, endings.strongly_connected_components().labels)
  var items = List<OpId>(), rank_sizes = Map<u32, Int>()
  for id, op in program.ops {
    rank_sizes.increment(left[id])
    if op is :repeat(number) and not is_token(program, program.repetitions[number].item) {
      items.push(program.repetitions[number].item)
    }

    if op is :then(first, second) and left[Int(first)] == left[id] { items.push(second) }
    if op is :then(first, second) | :either(first, second) and right[Int(second)] == right[id] {
      items.push(first)
    }
  }

  items.filter(item => rank_sizes[left[Int(item)]] == 1)
}

// A repetition of single tokens is a word or a gap, and not a list.
fn is_token(program: Program, id: OpId) -> Bool { program.ops[id] is :token(_) }

// Returns the ops whose match may be the end of `op`'s.
fn entered_last(program: Program, op: Op) -> List<OpId> {
  match op {
    :succeed | :refuse | :token(_) | :end_of_input(_) | :repeat(_) | :peek(_, _) => []
    :either(first, second) => [first, second]
    :then(_, item) | :recover(item, _) => [item]
    :node(_, item) | :describe(_, item) | :silence(item) | :advance(item) => [item]
    :call(rule) => [program.bodies[rule]]
  }
}

// Turns an op into the call of a new rule that does the same, unless it's a call already.
fn give_rule(edit program: Program, id: OpId) {
  if program.ops[id] is :call(_) { return }

  program.bodies.push(program.add(program.ops[id]))
  program.ops[id] = :call(program.bodies.size - 1)
}
