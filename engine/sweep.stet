// Frees the memory that a document's edits have left behind.

import ./cache { Cache, Outcome }
import ./failures { ExpectedSets, SetId }
import ./forest { Forest, Mark, Survivors }

// A long left-recursive match shares none of its own nodes with one that starts a little later, and
// edits could leave one behind at every position. So an entry is forgotten if it needs more than
// this many pieces besides those of older entries. Its items are still cached (see lists.stet).
const most_pieces_per_entry = 256

// Keeps the entries that can still be found, and just the pieces and sets that they refer to.
pub fn sweep(edit cache: Cache, edit forest: Forest, edit sets: ExpectedSets) {
  var survivors = Survivors.new(forest)
  cache.retain(outcome => {
    end = outcome.end else return true
    survivors.add(forest, end.built, most_pieces_per_entry)
  })

  old_sets = replace(edit sets, ExpectedSets.new(sets.expectation_count))
  var copied = Map<SetId, SetId>()
  new_ids = forest.retain(survivors, cause => sets.adopt(cause, old_sets, edit copied))
  cache.renumber(outcome => Outcome {
    end: outcome.end.map(end => Mark { ..end, built: new_ids[end.built] }),
    furthest: sets.adopt(outcome.furthest, old_sets, edit copied),
  })
}
