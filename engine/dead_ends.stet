// Remembers the rules and repetitions that were cut short by the limit on depth.
//
// They have no outcome to cache. But a stream that skips a little of a message that's too deep may
// come to them again, and reading on to the same call each time would be quadratic.

import ./keys { CacheKey }

// A key of the cache, and where and how deep it began. At another depth it may end elsewhere.
pub data Attempt { key: CacheKey, position: Size, depth: Size }

pub type DeadEnds {
  // The position of each attempt's call that was too deep.
  pub readonly calls: Map<Attempt, Size> = Map(),
  // The attempts all began between these positions.
  start: Size = 0,
  end: Size = 0,
}

pub fn DeadEnds.new() -> DeadEnds { DeadEnds {} }

pub fn DeadEnds.add(edit self, attempt: Attempt, too_deep_at: Size) {
  @calls[attempt] = too_deep_at
  @end = max(@end, attempt.position)
}

// As with the cache, it's all forgotten once half of the positions that it covers have been passed.
pub fn DeadEnds.move_on(edit self, position: Size) {
  if position - @start < @end - position { return }

  @calls.clear()
  @start = position
  @end = position
}
