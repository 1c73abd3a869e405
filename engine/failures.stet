// Keeps track of the furthest failure, and of everything that was expected there.
//
// Failures are merged at almost every step of a parse, and each cached result holds one. So each
// distinct set of expectations is stored once, and a failure holds only its number. Sets share
// their halves, so adding a member to one doesn't copy the others.

import ./hindsight { Hindsight }

// 0 is the empty set, the sets with one member come next, and then the larger ones.
pub type SetId = Size

pub data Failure { position: Int, expected: SetId } where position >= -1

// It's before every position, so any real failure replaces it.
pub const no_failure = Failure { position: -1, expected: 0 }

// A choice of n expectations needs about log2(n) entries for each, so this has room for several.
const entries_kept_per_expectation = 64

// A failure that has nothing to suggest.
pub fn Failure.at(position: Size) -> Failure { Failure { position, expected: 0 } }

pub fn Failure.expecting(expectation: Size, position: Size) -> Failure {
  Failure { position, expected: expectation + 1 }
}

// The same failure, once its input has moved `shift` positions on.
pub fn Failure.moved(self, shift: Int) -> Failure {
  claim every later: Hindsight { later.miss(result) == later.moved_miss(self, shift) }

  if @position < 0 { self } else { Failure { ..self, position: @position + shift } }
}

// A set's members in the lower and the upper half of a range of numbers. That's all of the
// expectations for a failure's set, and for each half it's that half of the range.
data Halves { low: SetId, high: SetId }

pub type ExpectedSets {
  pub readonly expectation_count: Size,
  larger: List<Halves> = [],
  ids: Map<Halves, SetId> = Map(),
  unions: Map<(SetId, SetId), SetId> = Map(),
}
  // A set is made from older ones.
  claim every index, halves in @larger {
    max(halves.low, halves.high) <= @expectation_count + index
  }
  // Neither Map can give a wrong answer.
  claim every halves, set in @ids {
    @expectation_count < set <= @expectation_count + @larger.size
      and @larger[set - @expectation_count - 1] == halves
  }
  claim every (a, b), set in @unions {
    @is_known(a)
      and @is_known(b)
      and @is_known(set)
      and is_union(@expectation_count, @larger, set, a, b)
  }

pub fn ExpectedSets.new(expectation_count: Size) -> ExpectedSets {
  ExpectedSets { expectation_count }
}

// How many sets and unions it holds.
pub fn ExpectedSets.size(self) -> Int { @larger.size + @unions.size }

// Whether it holds more than is worth keeping for a stream's next message. Most grammars use the
// same few sets again and again, but where the input decides what's tried together, there's no end
// to them.
pub fn ExpectedSets.is_overgrown(self) -> Bool {
  @size() > entries_kept_per_expectation * @expectation_count
}

// Returns the numbers of the set's expectations, in rising order.
// allow(may-not-terminate): each call halves the range.
pub fn ExpectedSets.members(self, set: SetId) -> List<Size> {
  require set <= @expectation_count + @larger.size
  claim every later: ExpectedSets, expectation: Size {
    if later.extends(self) { result.has(expectation) == later.has(set, expectation) }
  }

  if set == 0 { return [] }
  if set <= @expectation_count { return [set - 1] }
  halves = @larger[set - @expectation_count - 1]
  @members(halves.low) + @members(halves.high)
}

// Returns the further of two failures. If they're at one position, it expects what either did.
pub fn ExpectedSets.furthest(edit self, a: Failure, b: Failure) -> Failure {
  claim result.position == max(a.position, b.position)
  claim if (old self).is_known(a.expected) and (old self).is_known(b.expected) {
    @is_known(result.expected) and every expectation: Size {
      @has(result.expected, expectation)
        == ((a.position == result.position and (old self).has(a.expected, expectation))
          or (b.position == result.position and (old self).has(b.expected, expectation)))
    }
  }

  // The failures that are already stored, as in the cache, keep their meaning.
  claim @extends(old self)
  claim every later: ExpectedSets, expectation: Size {
    if later.extends(self) {
      later.has(result.expected, expectation)
        == ((a.position == result.position and later.has(a.expected, expectation))
          or (b.position == result.position and later.has(b.expected, expectation)))
    }
  }

  if a.position > b.position { return a }
  if b.position > a.position { return b }
  Failure { position: a.position, expected: @union(a.expected, b.expected) }
}

// Returns a failure whose set is one of `other`'s, with the number that the set has here. `copied`
// has the new numbers of the sets that have been copied so far.
pub fn ExpectedSets.adopt(
  edit self,
  failure: Failure,
  other: ExpectedSets,
  edit copied: Map<SetId, SetId>,
) -> Failure {
  Failure { ..failure, expected: @copy_from(other, failure.expected, edit copied) }
}

// allow(may-not-terminate): each call halves the range.
fn ExpectedSets.copy_from(
  edit self,
  other: ExpectedSets,
  set: SetId,
  edit copied: Map<SetId, SetId>,
) -> SetId {
  if set <= other.expectation_count { return set }
  if copied.get(set) is some(known) { return known }

  halves = other.larger[set - other.expectation_count - 1]
  low = @copy_from(other, halves.low, edit copied)
  high = @copy_from(other, halves.high, edit copied)
  own = @intern(Halves { low, high })
  copied[set] = own
  own
}

fn ExpectedSets.union(edit self, a: SetId, b: SetId) -> SetId {
  if a == b or b == 0 { return a }
  if a == 0 { return b }
  if @unions.get((a, b)) is some(known) { return known }

  set = @merge(a, b, 0, @expectation_count)
  @unions[(a, b)] = set
  set
}

// Returns the union of two sets whose members are in `start..end`.
// allow(may-not-terminate): each call halves the range.
fn ExpectedSets.merge(edit self, a: SetId, b: SetId, start: Size, end: Size) -> SetId {
  require max(a, b) <= @expectation_count + @larger.size
  claim @is_known(result) and @extends(old self)
  claim is_union(@expectation_count, @larger, result, a, b)

  if a == b or b == 0 { return a }
  if a == 0 { return b }

  middle = (start + end) / 2
  (first, second) = (@split(a, middle), @split(b, middle))
  low = @merge(first.low, second.low, start, middle)
  high = @merge(first.high, second.high, middle, end)
  @intern(Halves { low, high })
}

fn ExpectedSets.split(self, set: SetId, middle: Size) -> Halves {
  claim @is_known(result.low) and @is_known(result.high)
  claim is_union(@expectation_count, @larger, set, result.low, result.high)

  if set > @expectation_count { return @larger[set - @expectation_count - 1] }
  if set - 1 < middle { Halves { low: set, high: 0 } } else { Halves { low: 0, high: set } }
}

fn ExpectedSets.intern(edit self, halves: Halves) -> SetId {
  require max(halves.low, halves.high) <= @expectation_count + @larger.size
  claim @is_known(result) and @extends(old self)
  claim is_union(@expectation_count, @larger, result, halves.low, halves.high)

  if @ids.get(halves) is some(known) { return known }

  set = @expectation_count + 1 + @larger.size
  @ids[halves] = set
  @larger.push(halves)
  set
}

// The claims above are written in terms of these definitions, which are never compiled.

pub spec fn ExpectedSets.is_known(self, set: Int) -> Bool {
  0 <= set <= @expectation_count + @larger.size
}

pub spec fn ExpectedSets.has(self, set: Int, expectation: Size) -> Bool {
  is_member(@expectation_count, @larger, set, expectation)
}

spec fn is_member(count: Size, larger: [Halves], set: Int, expectation: Size) -> Bool {
  decreases max(set, 0)

  if set <= count { return set == expectation + 1 }
  halves = larger.get(set - count - 1) else return false
  max(halves.low, halves.high) < set
    and (is_member(count, larger, halves.low, expectation)
      or is_member(count, larger, halves.high, expectation))
}

// Whether `set` is the union of `a` and `b`, whatever sets are added later.
spec fn is_union(count: Size, larger: [Halves], set: Int, a: Int, b: Int) -> Bool {
  every later: List<Halves>, expectation: Size {
    if larger.is_prefix_of(later) {
      is_member(count, later, set, expectation)
        == (is_member(count, later, a, expectation) or is_member(count, later, b, expectation))
    }
  }
}

pub spec fn ExpectedSets.extends(self, earlier: ExpectedSets) -> Bool {
  @expectation_count == earlier.expectation_count and earlier.larger.is_prefix_of(@larger)
}
