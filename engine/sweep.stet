// Frees the memory that a document's edits have left behind.

import ./cache { Cache, CachedMatch, Ending, Outcome }
import ./failures { ExpectedSets, SetId }
import ./forest { Forest, Mark, Survivors }

// A match is small if it needs at most this many pieces besides those that are kept already.
const most_pieces_when_small = 256

// A long left-recursive match shares none of its own nodes with one that starts a little later, and
// edits could leave one behind at every position. But all of those end at one place, which a list's
// items don't. So of the large matches with one ending, only this many of the newest are kept.
const most_large_per_ending = 4

// Keeps the entries that `choose` picks, and just the pieces and sets that they refer to.
pub fn sweep(edit cache: Cache, edit forest: Forest, edit sets: ExpectedSets) {
  kept = choose(cache, forest)
  cache.retain(kept.entries)

  old_sets = replace(edit sets, ExpectedSets.new(sets.expectation_count))
  var copied = Map<SetId, SetId>()
  new_ids = forest.retain(kept.pieces, cause => sets.adopt(cause, old_sets, edit copied))
  cache.renumber(outcome => Outcome {
    end: outcome.end.map(end => Mark { ..end, built: new_ids[end.built] }),
    furthest: sets.adopt(outcome.furthest, old_sets, edit copied),
  })
}

// Whether each entry is kept, and the pieces that those entries need.
type Kept { entries: List<Bool>, pieces: Survivors }

// Picks from the entries that no edit has unlinked, in three rounds.
fn choose(cache: Cache, forest: Forest) -> Kept {
  var kept = Kept { entries: List.filled(cache.size(), false), pieces: Survivors.new(forest) }

  // First come all of the failures and the small matches. A match is newer than those inside it, so
  // in going from the oldest on, each only has to pay for its own pieces.
  var large = List<CachedMatch>()
  for index, place in cache.find_positions() {
    position = place else continue
    match cache.match_at(index, position) {
      none => kept.entries[index] = true
      some(found) if kept.is_small(found, forest) => kept.add(found, forest)
      some(found) => large.push(found)
    }
  }

  // Next come the newest large matches with each ending. They bring along those inside them, which
  // have then become small, and don't count toward the limit.
  var counts = Map<Ending, Int>()
  for found in reverse large {
    if not kept.is_small(found, forest) {
      counts.increment(found.ending)
      if counts[found.ending] > most_large_per_ending { continue }
    }

    kept.add(found, forest)
  }

  // Last come any that were passed over, but that the rest of that round has made small.
  for found in large {
    if kept.is_small(found, forest) { kept.add(found, forest) }
  }

  kept
}

fn Kept.is_small(edit self, found: CachedMatch, forest: Forest) -> Bool {
  @pieces.lacks_at_most(forest, found.run, most_pieces_when_small)
}

fn Kept.add(edit self, found: CachedMatch, forest: Forest) {
  @entries[found.index] = true
  @pieces.add(forest, found.run)
}
