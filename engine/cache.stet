// The packrat table, which remembers what was found at each position.
//
// Each position has a chain of entries, which the grammar's size bounds. So the table takes memory
// only for what was tried, and a lookup needs no hashing.
//
// A document's table is editable. An edit moves the chains that come after it, but not the
// positions inside their entries, so a lookup says how far those are out.

import ./failures { Failure }
import ./forest { Mark, PieceId }
import ./keys { CacheKey }

// What a rule, or the rest of a repetition, did at one position. It has no end if it failed. Even a
// match has a furthest failure, which has to be reported again wherever the match is reused.
pub data Outcome { end: Mark?, furthest: Failure }

// An outcome that was found in the table. Its input has moved `shift` positions on since it was
// cached, and it looked at `seen` of them. Both are 0 unless the table is editable. It
// took `height` levels of rules to work out, which are only counted if there's a limit on depth.
pub data Memo { outcome: Outcome, height: Size, shift: Int = 0, seen: Size = 0 }

// A match's key, and where it ends in the input as that is now.
pub data Ending { key: CacheKey, position: Int }

// An entry whose outcome is a match, with its index among the entries, and its nodes.
pub data CachedMatch { index: Size, ending: Ending, run: PieceId }

// A link is an entry's index plus one, or 0 at the end of a chain.
type Link = Size

type Entry { key: CacheKey, next: Link, outcome: Outcome }

// Where an entry was when it was cached, and how many positions it looked at from there.
type Footprint { start: Size, seen: Size }

pub type Cache {
  // The position of the first chain.
  base: Size = 0,
  chains: List<Link> = [],
  entries: List<Entry> = [],
  // Each entry's height. It's empty while they're all 0, so that only a limit pays for it.
  heights: List<Size> = [],
  // Only an editable table pays for the other two lists.
  pub readonly is_editable: Bool,
  footprints: List<Footprint> = [],
  // For each chain, the most that any of its entries looked at, so that an edit can pass it by.
  most_seen: List<Size> = [],
}
  claim @footprints.size == if @is_editable { @entries.size } else { 0 }
  claim @heights.is_empty() or @heights.size == @entries.size
  // A link only leads to an older entry.
  claim every link in @chains { link <= @entries.size }
  claim every index, entry in @entries { entry.next <= index }

pub fn Cache.new(is_editable: Bool) -> Cache { Cache { is_editable } }

pub fn Cache.get(self, key: CacheKey, position: Size) -> Memo? {
  claim result == @stored(key, position)

  var link = try @chains.get(position - @base)
  while link > 0 {
    entry = @entries[link - 1]
    if entry.key == key {
      height = if @heights.is_empty() { 0 } else { @heights[link - 1] }
      footprint = @footprints.get(link - 1) else return Memo { outcome: entry.outcome, height }
      shift = position - footprint.start
      return Memo { outcome: entry.outcome, height, shift, seen: footprint.seen }
    }

    link = entry.next
  }

  none
}

pub fn Cache.put(
  edit self,
  key: CacheKey,
  position: Size,
  outcome: Outcome,
  height: Size,
  seen: Size,
) {
  require position >= @base
  claim @stored(key, position) is some(memo)
    and memo.outcome == outcome
    and memo.height == height
    and memo.shift == 0
  claim every other_key: CacheKey, other_position: Size {
    (other_key, other_position) == (key, position)
      or @stored(other_key, other_position) == (old self).stored(other_key, other_position)
  }

  index = position - @base
  @chains.grow_to(index + 1, 0)
  @entries.push(Entry { key, next: @chains[index], outcome })
  @chains[index] = @entries.size
  if height > 0 or not @heights.is_empty() {
    @heights.grow_to(@entries.size - 1, 0)
    @heights.push(height)
  }

  if @is_editable {
    @footprints.push(Footprint { start: position, seen })
    @most_seen.grow_to(index + 1, 0)
    @most_seen[index] = max(@most_seen[index], seen)
  }
}

// Follows an edit that puts `count` positions in place of `start..end`. It forgets the entries that
// began there, and the earlier ones that looked as far as `start`.
pub fn Cache.replace(edit self, start: Size, end: Size, count: Size) {
  require @is_editable, @base == 0, start <= end

  for position in 0..min(start, @chains.size) {
    if @most_seen[position] > start - position { @prune_chain(position, start - position) }
  }

  if start < @chains.size {
    last = min(end, @chains.size)
    @chains.replace_range(start, last, List.filled(count, 0))
    @most_seen.replace_range(start, last, List.filled(count, 0))
  }
}

// Unlinks the entries that looked at more than `limit` positions.
fn Cache.prune_chain(edit self, index: Size, limit: Size) {
  var link = @chains[index], last_kept: Link = 0
  @most_seen[index] = 0
  while link > 0 {
    (next, seen) = (@entries[link - 1].next, @footprints[link - 1].seen)
    if seen <= limit {
      @most_seen[index] = max(@most_seen[index], seen)
      last_kept = link
    } else if last_kept == 0 {
      @chains[index] = next
    } else {
      @entries[last_kept - 1].next = next
    }

    link = next
  }
}

// How many entries it holds, including those that edits have unlinked.
pub fn Cache.size(self) -> Size { @entries.size }

// Returns each entry's position, from the oldest on. One that an edit has unlinked has none.
pub fn Cache.find_positions(self) -> List<Size?> {
  var positions = List<Size?>.filled(@entries.size, none)
  for position, link in @chains {
    if link > 0 { positions[link - 1] = position }
  }

  for index, entry in reverse @entries {
    if entry.next > 0 and positions[index] is some(position) {
      positions[entry.next - 1] = position
    }
  }

  positions
}

// Returns the entry that has this index and is now at this position, unless it's a failure.
pub fn Cache.match_at(self, index: Size, position: Size) -> CachedMatch? {
  entry = @entries[index]
  end = try entry.outcome.end
  shift = position - @footprints[index].start
  ending = Ending { key: entry.key, position: end.position + shift }
  CachedMatch { index, ending, run: end.built }
}

// Frees all but the entries whose indexes are marked.
pub fn Cache.retain(edit self, is_kept: [Bool]) {
  require @is_editable, is_kept.size == @entries.size

  var new_links = List<Link>.filled(@entries.size + 1, 0), kept: Size = 0
  for index in 0..@entries.size {
    entry = Entry { ..@entries[index], next: new_links[@entries[index].next] }
    if is_kept[index] {
      @entries[kept] = entry
      @footprints[kept] = @footprints[index]
      if not @heights.is_empty() { @heights[kept] = @heights[index] }
      kept += 1
      new_links[index + 1] = kept
    } else {
      new_links[index + 1] = entry.next
    }
  }

  @entries.truncate(kept)
  @heights.truncate(kept)
  @footprints.truncate(kept)
  @chains = @chains.map(link => new_links[link])
}

// Rewrites each outcome, once the pieces and sets that it refers to have new numbers.
pub fn Cache.renumber(edit self, renumbered: fn(Outcome) -> Outcome) {
  for edit entry in @entries { entry.outcome = renumbered(entry.outcome) }
}

// How many positions it covers.
pub fn Cache.position_count(self) -> Size { @chains.size }

// Whether at least half of the positions that it covers are before this one.
pub fn Cache.is_mostly_before(self, position: Size) -> Bool {
  2 * (position - @base) >= @chains.size
}

// Forgets everything, and from now on only holds positions from `base` on.
pub fn Cache.clear(edit self, base: Size) {
  claim every key: CacheKey, position: Size { @stored(key, position) is none }

  @base = base
  @chains.clear()
  @entries.clear()
  @heights.clear()
  @footprints.clear()
  @most_seen.clear()
}

// The claims above are written in terms of these definitions, which are never compiled.

pub spec fn Cache.stored(self, key: CacheKey, position: Size) -> Memo? {
  index = try along_chain(@entries, try @chains.get(position - @base), key)
  outcome = (try @entries.get(index)).outcome
  height = @heights.get(index) else 0
  footprint = @footprints.get(index) else return Memo { outcome, height }
  Memo { outcome, height, shift: position - footprint.start, seen: footprint.seen }
}

pub spec fn Cache.has_all_of(self, earlier: Cache) -> Bool {
  every key: CacheKey, position: Size {
    earlier.stored(key, position) is none or @stored(key, position) is not none
  }
}

// The index of the first entry with this key.
spec fn along_chain(entries: [Entry], link: Int, key: CacheKey) -> Int? {
  decreases max(link, 0)
  claim if result is some(index) { 0 <= index < entries.size }

  entry = try entries.get(link - 1)
  if entry.key == key { return link - 1 }
  if entry.next < link { along_chain(entries, entry.next, key) } else { none }
}
