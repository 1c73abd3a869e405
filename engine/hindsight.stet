// Says what the machine's numbered pieces, sets and seeds stand for. Nothing here is compiled.
//
// The forest and the sets only grow during a run. So the proof looks everything up in them as they
// will be when it ends, and then nothing that's on the stack or in the cache ever changes its
// meaning.

import ./failures { ExpectedSets, Failure }
import ./forest { Branch, Damage, Forest, Mark, Piece, PieceId, no_nodes }
import ./meaning { Call, Calls, Match, Miss, Node, Question }
import ./seeds { Seed, index_of_call }

pub spec data Hindsight { question: Question, pieces: List<Piece>, sets: ExpectedSets }

// Whether a run that has got this far could end like that.
pub spec fn Hindsight.covers(self, forest: Forest, sets: ExpectedSets) -> Bool {
  opaque
  forest.pieces.is_prefix_of(@pieces)
    and @sets.extends(sets)
    and sets.expectation_count == @question.program.expectation_count
}

pub spec fn Hindsight.miss(self, failure: Failure) -> Miss {
  opaque
  Miss {
    position: failure.position,
    is_expected: @sets.has(failure.expected, @question.expectation),
  }
}

pub spec fn Hindsight.nodes(self, id: PieceId) -> List<Node> { @moved_nodes(id, 0) }

// A piece's nodes, once their input has moved `shift` positions on.
pub spec fn Hindsight.moved_nodes(self, id: PieceId, shift: Int) -> List<Node> {
  opaque

  decreases Int(id)

  piece = @pieces.get(Int(id)) else return []
  if id == no_nodes or not piece.is_made_from_first(Int(id)) { return [] }
  match piece {
    :empty => []
    :pair(first, second) => @moved_nodes(first, shift) + @moved_nodes(second, shift)
    :node(branch) => with_parent(branch, shift, @moved_nodes(branch.children, shift))
    :skipped(damage) => [@skipped(damage, shift)]
    :moved(run, distance) => @moved_nodes(run, shift + distance)
  }
}

// The nodes of a piece that's about to be added.
pub spec fn Hindsight.nodes_in(self, piece: Piece) -> List<Node> {
  match piece {
    :empty => []
    :pair(first, second) => @nodes(first) + @nodes(second)
    :node(branch) => with_parent(branch, 0, @nodes(branch.children))
    :skipped(damage) => [@skipped(damage, 0)]
    :moved(run, shift) => @moved_nodes(run, shift)
  }
}

pub spec fn with_parent(branch: Branch, shift: Int, children: List<Node>) -> List<Node> {
  [
    Node {
      kind: :matched(branch.label),
      start: moved_position(branch.start, shift),
      end: moved_position(branch.end, shift),
      descendant_count: children.size,
    },
  ] + children
}

pub spec fn Hindsight.skipped(self, damage: Damage, shift: Int) -> Node {
  Node {
    kind: :skipped(@moved_miss(damage.cause, shift)),
    start: moved_position(damage.start, shift),
    end: moved_position(damage.end, shift),
    descendant_count: 0,
  }
}

pub spec fn Hindsight.found(self, end: Mark?) -> Match? {
  mark = try end
  Match { end: mark.position, nodes: @nodes(mark.built) }
}

pub spec fn Hindsight.moved_match(self, end: Mark?, shift: Int) -> Match? {
  mark = try end
  Match { end: moved_position(mark.position, shift), nodes: @moved_nodes(mark.built, shift) }
}

pub spec fn Hindsight.moved_miss(self, failure: Failure, shift: Int) -> Miss {
  miss = @miss(failure)
  if miss.position < 0 { miss } else { Miss { ..miss, position: max(miss.position + shift, -1) } }
}

// A definition needs a value for every input. Where this one is out of range, the code panics.
pub spec fn moved_position(position: Size, shift: Int) -> Size { Size.of(position + shift) else 0 }

pub spec fn Hindsight.call(self, seed: Seed) -> Call {
  Call {
    rule: seed.rule,
    start: seed.start,
    longest: @found(seed.longest),
    was_read: seed.was_read,
  }
}

pub spec fn Hindsight.calls(self, seeds: [Seed]) -> Calls {
  seed = seeds.last() else return :outermost
  :inside(@call(seed), @calls(seeds[..seeds.size - 1]))
}

// What `Seeds.read` does is what `Calls.find` and `Calls.read` say.
pub proof fn seeds_are_read_as_calls(later: Hindsight, seeds: [Seed], rule: Size, at: Size) {
  claim if index_of_call(seeds, rule, at) is some(index) {
    later.calls(seeds).find(rule, at) == later.call(seeds[index])
      and later.calls(seeds).read(rule, at)
        == later.calls(seeds.with_item_at(index, Seed { ..seeds[index], was_read: true }))
  } else {
    later.calls(seeds).find(rule, at) is none
  }

  if not seeds.is_empty() {
    seeds_are_read_as_calls(later, seeds[..seeds.size - 1], rule, at)
  }
}

pub proof fn plain_failures(later: Hindsight, failure: Failure) {
  about later.miss(failure)
  claim later.miss(failure).position == failure.position
  claim if failure.expected <= later.sets.expectation_count {
    later.miss(failure).is_expected == (failure.expected == later.question.expectation + 1)
  }
}

pub proof fn empty_run(later: Hindsight, id: PieceId) {
  about later.nodes(id)
  claim if id == no_nodes { later.nodes(id).is_empty() }
}

pub proof fn counts_agree(later: Hindsight, forest: Forest, sets: ExpectedSets) {
  about later.covers(forest, sets)
  claim if later.covers(forest, sets) {
    later.sets.expectation_count == later.question.program.expectation_count
  }
}

pub proof fn pushed_seed_is_innermost(later: Hindsight, seeds: [Seed], seed: Seed) {
  about later.calls(seeds + [seed])
  claim later.calls(seeds + [seed]) == :inside(later.call(seed), later.calls(seeds))
}

// Once a run has ended, its own forest and sets will do.
pub proof fn own_hindsight(question: Question, forest: Forest, sets: ExpectedSets) {
  claim if sets.expectation_count == question.program.expectation_count {
    Hindsight { question, pieces: forest.pieces, sets }.covers(forest, sets)
  }
}
