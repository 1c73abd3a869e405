// Runs a program over the input.
//
// The machine keeps its own stack and never recurses, so only memory limits how deeply the input
// may nest.

import ./failures { ExpectedSets, Failure, no_failure }
import ./program { OpId, Program }

// How many positions a token takes up.
pub type Width = Int where it >= 1

// What the machine does next: begin an op, or give the last op's verdict to the top frame.
type Step = enter(OpId) | matched | failed

// What's left to do when the op that's running ends.
type Frame = then(OpId) | otherwise(OpId, Size)

pub type Machine {
  pub readonly position: Size = 0,
  pub readonly furthest: Failure = no_failure,
  pub readonly sets: ExpectedSets,
  stack: List<Frame> = [],
}

pub fn Machine.new(expectation_count: Size) -> Machine {
  Machine { sets: ExpectedSets.new(expectation_count) }
}

// Returns whether `goal` matches. `measure` is given the number of an expectation and a position
// before `size`, and returns the width of what matches there.
pub fn Machine.run(
  edit self,
  program: Program,
  goal: OpId,
  size: Size,
  measure: fn(Size, Size) -> Width?,
) -> Bool {
  var step = Step.enter(goal)
  loop {
    step = match step {
      :enter(id) => @enter(program, id, size, measure)
      :matched => @after_match(@stack.pop() else return true)
      :failed => @after_failure(@stack.pop() else return false)
    }
  }
}

fn Machine.enter(
  edit self,
  program: Program,
  id: OpId,
  size: Size,
  measure: fn(Size, Size) -> Width?,
) -> Step {
  match program.ops[id] {
    :succeed => :matched
    :refuse => @fail_with(Failure.at(@position))
    :token(expectation) => @read_token(expectation, size, measure)
    :end_of_input(expectation) => {
      if @position == size {
        :matched
      } else {
        @fail_with(Failure.expecting(expectation, @position))
      }
    }
    :then(first, second) => @descend(first, :then(second))
    :either(first, second) => @descend(first, :otherwise(second, @position))
    :call(rule) => :enter(program.bodies[rule])
  }
}

fn Machine.after_match(edit self, frame: Frame) -> Step {
  match frame {
    :then(second) => :enter(second)
    :otherwise(_, _) => :matched
  }
}

// The position means nothing after a failure, so a frame that carries on has to set it.
fn Machine.after_failure(edit self, frame: Frame) -> Step {
  match frame {
    :then(_) => :failed
    :otherwise(second, start) => {
      @position = start
      :enter(second)
    }
  }
}

fn Machine.descend(edit self, id: OpId, frame: Frame) -> Step {
  @stack.push(frame)
  :enter(id)
}

fn Machine.read_token(
  edit self,
  expectation: Size,
  size: Size,
  measure: fn(Size, Size) -> Width?,
) -> Step {
  width = if @position < size { measure(expectation, @position) } else { none }
  if width is some(taken) and taken <= size - @position {
    @position += taken
    return :matched
  }

  @fail_with(Failure.expecting(expectation, @position))
}

fn Machine.fail_with(edit self, failure: Failure) -> Step {
  @note(failure)
  :failed
}

fn Machine.note(edit self, failure: Failure) { @furthest = @sets.furthest(@furthest, failure) }
