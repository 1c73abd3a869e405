// The nodes that a parse has built so far.
//
// A piece stands for a run of sibling nodes. Pieces never change and may be shared, so joining two
// runs, undoing a join and reusing a cached run all take constant time. Copying lists of children
// instead would make a backtracking parse quadratic.

import ./failures { Failure }
import ./hindsight { Hindsight }

pub type PieceId = index of Forest.pieces

pub type Piece =
  | empty
  | pair(PieceId, PieceId)  // Neither half is empty, so a run has fewer pairs than nodes.
  | node(Branch)
  | skipped(Damage)
  | moved(PieceId, Int)  // A run from before an edit, and what to add to each of its positions.

// Whether the pieces that it refers to are among the first `count`.
pub fn Piece.is_made_from_first(self, count: Int) -> Bool {
  match self {
    :empty | :skipped(_) => true
    :pair(first, second) => Int(first) < count and Int(second) < count
    :node(branch) => Int(branch.children) < count
    :moved(run, _) => Int(run) < count
  }
}

pub data Branch { label: Size, start: Size, end: Size, children: PieceId }

pub data Damage { start: Size, end: Size, cause: Failure }

// A position in the input, and the nodes that were built on the way there.
pub data Mark { position: Size, built: PieceId }

pub const no_nodes = PieceId(0)

pub type Forest { pub readonly pieces: List<Piece> = [:empty] }
  claim @pieces.first() == :empty
  claim every index, piece in @pieces { piece.is_made_from_first(index) }

pub fn Forest.new() -> Forest { Forest {} }

pub fn Forest.clear(edit self) { @pieces.truncate(1) }

pub fn Forest.add(edit self, piece: Piece) -> PieceId {
  require piece.is_made_from_first(@pieces.size)
  claim @pieces == old @pieces + [piece] and Int(result) == old @pieces.size

  @pieces.push(piece)
  PieceId.at(@pieces, @pieces.size - 1)
}

// Returns the run that has the nodes of `first`, and then those of `second`.
pub fn Forest.join(edit self, first: PieceId, second: PieceId) -> PieceId {
  claim (old @pieces).is_prefix_of(@pieces)
  claim every later: Hindsight {
    if @pieces.is_prefix_of(later.pieces) {
      later.nodes(result) == later.nodes(first) + later.nodes(second)
    }
  }

  if first == no_nodes { return second }
  if second == no_nodes { return first }
  @add(:pair(first, second))
}

// Returns the run that has the same nodes, `shift` positions on.
pub fn Forest.move(edit self, run: PieceId, shift: Int) -> PieceId {
  claim (old @pieces).is_prefix_of(@pieces)
  claim every later: Hindsight {
    if @pieces.is_prefix_of(later.pieces) { later.nodes(result) == later.moved_nodes(run, shift) }
  }

  if run == no_nodes { run } else { @add(:moved(run, shift)) }
}

// The pieces that a sweep will keep. With each one, it has all that the piece is made from.
pub type Survivors {
  has: SideTable<PieceId, Bool>,
  // The pieces that the last walk marked. It's a field so that its room is used again.
  newest: List<PieceId> = [],
}

pub fn Survivors.new(forest: Forest) -> Survivors {
  var has = SideTable<PieceId, Bool>.filled(forest.pieces, false)
  has[no_nodes] = true
  Survivors { has }
}

// Whether a run has at most `limit` pieces that aren't survivors yet. It adds none of them, and
// only marks them while it counts, so that a piece that's used twice counts once.
pub fn Survivors.lacks_at_most(edit self, forest: Forest, run: PieceId, limit: Size) -> Bool {
  if @has[run] { return true }

  @mark_run(forest, run, limit)
  for id in @newest { @has[id] = false }
  @newest.size <= limit
}

// Adds all of a run's pieces.
pub fn Survivors.add(edit self, forest: Forest, run: PieceId) {
  if not @has[run] { @mark_run(forest, run, forest.pieces.size) }
}

// Marks the pieces that a run adds, and stops early once it has marked more than `limit`.
fn Survivors.mark_run(edit self, forest: Forest, run: PieceId, limit: Size) {
  @newest.clear()
  @mark(run)
  var visited = 0
  while visited < @newest.size and @newest.size <= limit {
    match forest.pieces[@newest[visited]] {
      :empty | :skipped(_) => {}
      :pair(first, second) => for half in [first, second] { @mark(half) }
      :node(branch) => @mark(branch.children)
      :moved(original, _) => @mark(original)
    }

    visited += 1
  }
}

fn Survivors.mark(edit self, id: PieceId) {
  if not replace(edit @has[id], true) { @newest.push(id) }
}

// Removes all the other pieces, and returns each survivor's new number. `new_cause` rewrites the
// failure of each skipped one.
pub fn Forest.retain(
  edit self,
  survivors: Survivors,
  new_cause: fn(Failure) -> Failure,
) -> SideTable<PieceId, PieceId> {
  var new_ids = SideTable<PieceId, PieceId>.filled(@pieces, no_nodes), kept = 1
  for index in 1..@pieces.size {
    invariant every new_id in new_ids.items { Int(new_id) < kept }

    id = PieceId(index)
    if not survivors.has[id] { continue }
    @pieces[kept] = match @pieces[id] {
      :empty => :empty
      :pair(first, second) => :pair(new_ids[first], new_ids[second])
      :node(branch) => :node(Branch { ..branch, children: new_ids[branch.children] })
      :skipped(damage) => :skipped(Damage { ..damage, cause: new_cause(damage.cause) })
      :moved(run, shift) => :moved(new_ids[run], shift)
    }

    new_ids[id] = PieceId(kept)
    kept += 1
  }

  @pieces.truncate(kept)
  new_ids
}
