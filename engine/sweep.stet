// Frees the memory that a document's edits have left behind.

import ./cache { Cache, Ending, Outcome }
import ./failures { ExpectedSets, SetId }
import ./forest { Forest, Mark, PieceId, Survivors }

// An entry is small if it needs at most this many pieces besides those that are kept already.
const most_pieces_when_small = 256

// A long left-recursive match shares none of its own nodes with one that starts a little later, and
// edits could leave one behind at every position. But all of those end at one place, which a list's
// items don't. So of the large entries with one ending, only this many of the newest are kept.
const most_large_per_ending = 4

// Keeps the entries that can still be found, and just the pieces and sets that they refer to.
pub fn sweep(edit cache: Cache, edit forest: Forest, edit sets: ExpectedSets) {
  var survivors = Survivors.new(forest), large = List<(Ending, PieceId)>()
  cache.retain((ending, run) => {
    if not survivors.add(forest, run, most_pieces_when_small) { large.push((ending, run)) }
    true
  })

  if not large.is_empty() {
    add_newest(edit survivors, forest, large)
    cache.retain((_, run) => survivors.add(forest, run, most_pieces_when_small))
  }

  old_sets = replace(edit sets, ExpectedSets.new(sets.expectation_count))
  var copied = Map<SetId, SetId>()
  new_ids = forest.retain(survivors, cause => sets.adopt(cause, old_sets, edit copied))
  cache.renumber(outcome => Outcome {
    end: outcome.end.map(end => Mark { ..end, built: new_ids[end.built] }),
    furthest: sets.adopt(outcome.furthest, old_sets, edit copied),
  })
}

// An entry is newer than those inside it, so it brings them along, however old they are.
fn add_newest(edit survivors: Survivors, forest: Forest, large: [(Ending, PieceId)]) {
  var counts = Map<Ending, Int>()
  for (ending, run) in reverse large {
    if survivors.add(forest, run, most_pieces_when_small) { continue }
    counts.increment(ending)
    if counts[ending] <= most_large_per_ending {
      _ = survivors.add(forest, run, forest.pieces.size)
    }
  }
}
