// The nodes that a parse has built so far.
//
// A piece stands for a run of sibling nodes. Pieces never change and may be shared, so joining two
// runs, undoing a join and reusing a cached run all take constant time. Copying lists of children
// instead would make a backtracking parse quadratic.

import ./failures { Failure }

pub type PieceId = index of Forest.pieces

pub type Piece =
  | empty
  | pair(PieceId, PieceId)  // Neither half is empty, so a run has fewer pairs than nodes.
  | node(Branch)
  | skipped(Damage)

pub data Branch { label: Size, start: Size, end: Size, children: PieceId }

pub data Damage { start: Size, end: Size, cause: Failure }

// A position in the input, and the nodes that were built on the way there.
pub data Mark { position: Size, built: PieceId }

pub const no_nodes = PieceId(0)

pub type Forest { pub readonly pieces: List<Piece> = [:empty] }

pub fn Forest.new() -> Forest { Forest {} }

pub fn Forest.clear(edit self) { @pieces.truncate(1) }

pub fn Forest.add(edit self, piece: Piece) -> PieceId {
  @pieces.push(piece)
  PieceId.at(@pieces, @pieces.size - 1)
}

// Returns the run that has the nodes of `first`, and then those of `second`.
pub fn Forest.join(edit self, first: PieceId, second: PieceId) -> PieceId {
  if first == no_nodes { return second }
  if second == no_nodes { return first }
  @add(:pair(first, second))
}
