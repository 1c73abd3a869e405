// The packrat table, which remembers what was found at each position.
//
// Each position has a chain of entries, which the grammar's size bounds. So the table takes memory
// only for what was tried, and a lookup needs no hashing.

import ./failures { Failure }
import ./forest { Mark }

// What a rule, or the rest of a repetition, did at one position. It has no end if it failed. Even a
// match has a furthest failure, which has to be reported again wherever the match is reused.
pub data Outcome { end: Mark?, furthest: Failure }

// A link is an entry's index plus one, or 0 at the end of a chain.
type Link = Size

type Entry { key: Size, next: Link, outcome: Outcome }

// The first chain is for the position `base`.
pub type Cache { base: Size = 0, chains: List<Link> = [], entries: List<Entry> = [] }
  // A link only leads to an older entry.
  claim every link in @chains { link <= @entries.size }
  claim every index, entry in @entries { entry.next <= index }

pub fn Cache.new() -> Cache { Cache {} }

pub fn Cache.get(self, key: Size, position: Size) -> Outcome? {
  claim result == @stored(key, position)

  var link = try @chains.get(position - @base)
  while link > 0 {
    entry = @entries[link - 1]
    if entry.key == key { return entry.outcome }
    link = entry.next
  }

  none
}

pub fn Cache.put(edit self, key: Size, position: Size, outcome: Outcome) {
  require position >= @base
  claim @stored(key, position) == outcome
  claim every other_key: Size, other_position: Size {
    (other_key, other_position) == (key, position)
      or @stored(other_key, other_position) == (old self).stored(other_key, other_position)
  }

  index = position - @base
  @chains.grow_to(index + 1, 0)
  @entries.push(Entry { key, next: @chains[index], outcome })
  @chains[index] = @entries.size
}

// Whether at least half of the positions that it covers are before this one.
pub fn Cache.is_mostly_before(self, position: Size) -> Bool {
  2 * (position - @base) >= @chains.size
}

// Forgets everything, and from now on only holds positions from `base` on.
pub fn Cache.clear(edit self, base: Size) {
  claim every key: Size, position: Size { @stored(key, position) is none }

  @base = base
  @chains.clear()
  @entries.clear()
}

// The claims above are written in terms of these definitions, which are never compiled.

pub spec fn Cache.stored(self, key: Size, position: Size) -> Outcome? {
  along_chain(@entries, try @chains.get(position - @base), key)
}

pub spec fn Cache.has_all_of(self, earlier: Cache) -> Bool {
  every key: Size, position: Size {
    earlier.stored(key, position) is none or @stored(key, position) is not none
  }
}

spec fn along_chain(entries: [Entry], link: Int, key: Size) -> Outcome? {
  decreases max(link, 0)

  entry = try entries.get(link - 1)
  if entry.key == key { return entry.outcome }
  if entry.next < link { along_chain(entries, entry.next, key) } else { none }
}
