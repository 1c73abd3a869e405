// Keeps track of the furthest failure, and of everything that was expected there.
//
// Failures are merged at almost every step of a parse, and each cached result holds one. So each
// distinct set of expectations is stored once, and a failure holds only its number.

// 0 is the empty set, the sets with one member come next, and then the larger ones.
pub type SetId = Size

pub data Failure { position: Int, expected: SetId } where position >= -1

// It's before every position, so any real failure replaces it.
pub const no_failure = Failure { position: -1, expected: 0 }

// A failure that has nothing to suggest.
pub fn Failure.at(position: Size) -> Failure { Failure { position, expected: 0 } }

pub fn Failure.expecting(expectation: Size, position: Size) -> Failure {
  Failure { position, expected: expectation + 1 }
}

pub type ExpectedSets {
  pub readonly expectation_count: Size,
  larger: List<List<Size>> = [],
  ids: Map<List<Size>, SetId> = Map(),
  unions: Map<(SetId, SetId), SetId> = Map(),
}
  // Neither Map can give a wrong answer.
  claim every members, set in @ids {
    @expectation_count < set <= @expectation_count + @larger.size
      and @larger[set - @expectation_count - 1] == members
  }
  claim every (a, b), set in @unions {
    @is_known(a) and @is_known(b) and @is_known(set) and every expectation: Size {
      @has(set, expectation) == (@has(a, expectation) or @has(b, expectation))
    }
  }

pub fn ExpectedSets.new(expectation_count: Size) -> ExpectedSets {
  ExpectedSets { expectation_count }
}

// Returns the numbers of the set's expectations, in rising order.
pub fn ExpectedSets.members(self, set: SetId) -> List<Size> {
  require set <= @expectation_count + @larger.size
  claim every expectation: Size { result.has(expectation) == @has(set, expectation) }

  if set == 0 { return [] }
  if set <= @expectation_count { return [set - 1] }
  @larger[set - @expectation_count - 1]
}

// Returns the further of two failures. If they're at one position, it expects what either did.
pub fn ExpectedSets.furthest(edit self, a: Failure, b: Failure) -> Failure {
  claim result.position == max(a.position, b.position)
  claim if (old self).is_known(a.expected) and (old self).is_known(b.expected) {
    @is_known(result.expected) and every expectation: Size {
      @has(result.expected, expectation)
        == ((a.position == result.position and (old self).has(a.expected, expectation))
          or (b.position == result.position and (old self).has(b.expected, expectation)))
    }
  }

  // The failures that are already stored, as in the cache, keep their meaning.
  claim @extends(old self)
  claim every later: ExpectedSets, expectation: Size {
    if later.extends(self) {
      later.has(result.expected, expectation)
        == ((a.position == result.position and later.has(a.expected, expectation))
          or (b.position == result.position and later.has(b.expected, expectation)))
    }
  }

  if a.position > b.position { return a }
  if b.position > a.position { return b }
  Failure { position: a.position, expected: @union(a.expected, b.expected) }
}

fn ExpectedSets.union(edit self, a: SetId, b: SetId) -> SetId {
  if a == b or b == 0 { return a }
  if a == 0 { return b }
  if @unions.get((a, b)) is some(known) { return known }

  var members = (@members(a) + @members(b)).sorted()
  members.dedup()
  prove every expectation: Size {
    members.has(expectation) == (@has(a, expectation) or @has(b, expectation))
  }

  set = @intern(members)
  @unions[(a, b)] = set
  set
}

fn ExpectedSets.intern(edit self, take members: List<Size>) -> SetId {
  claim @is_known(result) and @extends(old self) and identical(@unions, old @unions)
  claim every expectation: Size { @has(result, expectation) == (old members).has(expectation) }

  if @ids.get(members) is some(known) { return known }

  set = @expectation_count + 1 + @larger.size
  @ids[members] = set
  @larger.push(members)
  set
}

// The claims above are written in terms of these definitions, which are never compiled.

pub spec fn ExpectedSets.is_known(self, set: Int) -> Bool {
  0 <= set <= @expectation_count + @larger.size
}

pub spec fn ExpectedSets.has(self, set: Int, expectation: Size) -> Bool {
  if set <= @expectation_count { return set == expectation + 1 }
  @is_known(set) and @larger[set - @expectation_count - 1].has(expectation)
}

pub spec fn ExpectedSets.extends(self, earlier: ExpectedSets) -> Bool {
  @expectation_count == earlier.expectation_count
    and @larger.size >= earlier.larger.size
    and every index, members in earlier.larger { @larger[index] == members }
}
