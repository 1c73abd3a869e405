// The keys of the cache. Together with a position, a key says what an outcome is the outcome of.

// What the machine caches, each with its number in the program.
pub type Subject = rule(Size) | rest_of_repetition(Size)

// A subject, and whether recovery points work in it, since it may do something else where they do.
// They're packed into one number, because every entry holds a key and every lookup compares them.
pub type CacheKey { packed: Int } where 0 <= packed and packed / 4 <= Size.largest()

pub fn CacheKey.new(subject: Subject, recovers: Bool) -> CacheKey {
  // Nothing is lost, so different work never shares a key.
  claim result.subject() == subject and result.recovers() == recovers

  number = match subject {
    :rule(rule) => rule
    :rest_of_repetition(repetition) => repetition
  }

  CacheKey { packed: 4 * number + 2 * Int(subject is :rule(_)) + Int(recovers) }
}

// Only the proofs take a key apart.

pub spec fn CacheKey.subject(self) -> Subject {
  opaque
  number = @packed / 4
  if @packed % 4 >= 2 { :rule(number) } else { :rest_of_repetition(number) }
}

pub spec fn CacheKey.recovers(self) -> Bool {
  opaque
  @packed % 2 == 1
}
