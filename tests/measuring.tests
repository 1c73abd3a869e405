// Measures work and memory. The test runner counts the steps, so they're the same on any machine.

import runtime
import sim

// The bytes are all that were asked for, so they also count a list that's copied and then freed.
pub data Cost { steps: Int, bytes: Int }

fn steps_so_far() -> Int {
  runtime.read(:test_steps) else panic("a test counts its steps")
}

pub fn cost_of<E>(work: fn() fails E) -> Cost fails E {
  before = steps_so_far()
  bytes = sim.bytes_allocated(work)
  Cost { steps: steps_so_far() - before, bytes }
}

// Sixteen times the input would take quadratic work 256 times as long. A list doubles its room as
// it grows, so the bytes may be out by a factor of two.
pub fn expect_linear<E>(size: Size, work: fn(Size) fails E) fails E {
  short = cost_of(() => work(size))
  long = cost_of(() => work(16 * size))
  expect long.steps <= 20 * short.steps
  expect long.bytes <= 32 * short.bytes
}

// A copy allocates as much as the value holds, whichever of its parts that's in.
pub fn bytes_held<T: Copy + Owned>(value: T) -> Int {
  var copies = List<T>()
  bytes = sim.bytes_allocated(() => copies.push(value))
  expect copies.size == 1
  bytes
}
