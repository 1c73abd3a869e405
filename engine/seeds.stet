// The state of the left-recursive calls that are in progress.
//
// When a rule calls itself without having consumed anything, the inner call doesn't run. It's
// answered with the outer call's longest match so far, its seed, which at first is a failure. The
// outer call runs its body again for as long as that makes the match longer.

import ./forest { Mark }

pub data Seed {
  rule: Size,
  cycle: Int,
  start: Size,
  longest: Mark? = none,
  // If no inner call has read the seed, then running the body again would change nothing.
  was_read: Bool = false,
}

// The innermost call is last. A call never starts before its caller, so those that started at the
// machine's position are all at the end, and there's at most one of them for each rule.
pub type Seeds { calls: List<Seed> = [] }

pub fn Seeds.new() -> Seeds { Seeds {} }

pub fn Seeds.push(edit self, seed: Seed) { @calls.push(seed) }

pub fn Seeds.pop(edit self) -> Seed { @calls.pop() else panic("each growing call has a seed") }

// Returns the seed of the call of `rule` that started at the machine's position, if there is one.
pub fn Seeds.read(edit self, rule: Size, position: Size) -> Seed? {
  for index in reverse 0..@calls.size {
    edit seed = @calls[index]
    if seed.start < position { break }
    if seed.rule == rule {
      seed.was_read = true
      return seed
    }
  }

  none
}

// Whether any rule of a cycle has a call in progress that started at the machine's position.
pub fn Seeds.is_growing(self, cycle: Int, position: Size) -> Bool {
  for seed in reverse @calls {
    if seed.start < position { break }
    if seed.cycle == cycle { return true }
  }

  false
}
