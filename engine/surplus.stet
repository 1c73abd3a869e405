// Counts the steps of a stream's work that have no entry of their own in the cache.
//
// The grammar limits the entries at each position, and so the nodes that go with them. But a
// left-recursive match builds nodes each time that it grows, and so does a message that's dropped
// while it waits. Every message may do that over the same tokens again.

import ./cache { Cache }

// A little of this isn't worth losing the cache for.
const steps_kept_per_position = 8

pub type Surplus {
  // How many places in the grammar may begin a left-recursive match.
  entrance_count: Size,
  total: Size = 0,
  in_this_run: Size = 0,
  in_largest_run: Size = 0,
}

pub fn Surplus.new(entrance_count: Size) -> Surplus { Surplus { entrance_count } }

pub fn Surplus.clear(edit self) { self = Surplus.new(@entrance_count) }

pub fn Surplus.count_growth(edit self) { @in_this_run += 1 }

pub fn Surplus.end_run(edit self, dropped_frames: Size) {
  steps = replace(edit @in_this_run, 0) + dropped_frames
  @total += steps
  @in_largest_run = max(@in_largest_run, steps)
}

// Whether it's time to forget everything. Later messages may need all of the entries again, and as
// much as a whole run's growth for each entrance. Waiting for more than that pays for redoing it.
pub fn Surplus.outweighs(self, cache: Cache) -> Bool {
  reusable = cache.size() + @entrance_count * @in_largest_run
  allowance = @in_largest_run + steps_kept_per_position * cache.position_count()
  @total > reusable + allowance
}
