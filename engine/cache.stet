// The packrat table, which remembers what was found at each position.
//
// Each position has a chain of entries, which the grammar's size bounds. So the table takes memory
// only for what was tried, and a lookup needs no hashing.

import ./failures { Failure }
import ./forest { Mark }

// What a rule, or the rest of a repetition, did at one position. It has no end if it failed. Even a
// match has a furthest failure, which has to be reported again wherever the match is reused.
pub data Outcome { end: Mark?, furthest: Failure }

// A link is an entry's index plus one, or 0 at the end of a chain.
type Link = Size

type Entry { key: Size, next: Link, outcome: Outcome }

pub type Cache { chains: List<Link> = [], entries: List<Entry> = [] }

pub fn Cache.new() -> Cache { Cache {} }

pub fn Cache.get(self, key: Size, position: Size) -> Outcome? {
  var link = try @chains.get(position)
  while link > 0 {
    entry = @entries[link - 1]
    if entry.key == key { return entry.outcome }
    link = entry.next
  }

  none
}

pub fn Cache.put(edit self, key: Size, position: Size, outcome: Outcome) {
  @chains.grow_to(position + 1, 0)
  @entries.push(Entry { key, next: @chains[position], outcome })
  @chains[position] = @entries.size
}
