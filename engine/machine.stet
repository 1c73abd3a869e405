// Runs a program over the input.
//
// The machine keeps its own stack and never recurses, so the input may nest as deeply as memory and
// the user's limit allow, and it can pause anywhere to wait for more.
//
// `run` is proved to give the answer that meaning.stet defines. The claims on the private methods
// say that each step keeps the invariant in proofs/machine.stet. To read the code without them, use
// `stet doc engine/machine.stet --code`.

part proofs/machine, proofs/steps

import ./cache { Cache, Memo, Outcome }
import ./dead_ends { Attempt, DeadEnds }
import ./failures { ExpectedSets, Failure, no_failure }
import ./forest { Branch, Damage, Forest, Mark, Piece, PieceId, no_nodes }
import ./hindsight { Hindsight, own_hindsight, seeds_are_read_as_calls }
import ./isolation {
  among, are_above, levels_fall, op_level, plain_rule_is_its_body, repetition_starts_afresh,
  rule_level, rule_starts_afresh,
}
import ./keys { CacheKey, Subject }
import ./meaning {
  Answer, Calls, Goal, Match, Miss, Question, end_of, further, is_whole, missed, no_miss,
}
import ./program { Op, OpId, Program, is_section_break }
import ./reach { Reach }
import ./seeds { Seed, Seeds, has_call_in_cycle }
import ./surplus { Surplus }
import ./sweep { sweep }

// A run that gives up records the dead ends in this many of its outermost frames, and one in this
// many of the rest. That keeps later runs short, and a long list costs little memory at each depth.
const dead_end_spacing = 64

// How many positions a token takes up.
type Width = Int where it >= 1

// How deeply rules are nested.
type Depth = Int where it >= 1

// How much of the input has come.
pub data Extent { end: Size, is_complete: Bool }

pub data Settings {
  memoises: Bool,
  may_recover: Bool,
  depth_limit: Depth?,
  // Whether its input may change between runs, as a document's does. That costs a larger cache.
  is_editable: Bool,
}

// What the machine does next: begin an op, or give the last op's verdict to the top frame.
type Step = enter(OpId) | matched | failed

// What's left to do when the op that's running ends. A Mark is where that op began, and where a
// frame ends with a Failure, that's the furthest one from before then.
type Frame =
  | then(OpId)
  | otherwise(OpId, Mark)  // Try this if the op fails.
  // A repetition's number, its matches so far, and where the last ended.
  | repeat(Size, Size, Mark)
  | peek(Bool, Mark, Failure)  // Undo everything, including the failures.
  | build(Size, Mark)  // Make a node with this label.
  | describe(Failure, Failure)  // Report the first if the op gets no further than its position.
  | silence(Size, Failure)  // Undo the failures of an op that began here.
  | guard(OpId, Mark, Failure)  // Recover by this fallback if the op fails.
  | skip(Failure, Mark)  // Record this failure if the fallback matches.
  | grow(PieceId)  // Try for a longer match of the top seed's rule, and then add it to these nodes.
  | remember(CacheKey, Mark, Failure)  // Cache the outcome under this key.
  | ascend(Size, Size)  // Go up this many levels of rules, to where this was the height.
  | advance(Size)  // Fail unless the op gets past this position.
  | retry(OpId, Size)  // The first pass of this goal, from this position.

pub type Machine {
  pub readonly position: Size = 0,
  // The children so far of the innermost node that's open.
  pub readonly built: PieceId = no_nodes,
  furthest: Failure = no_failure,
  // Why the input doesn't match without recovery, once that's known.
  pub readonly rejection: Failure? = none,
  // Where the first pass made a call that was past the limit, if it did.
  pub readonly too_deep_at: Size? = none,
  pub readonly depth_limit: Depth?,
  // The depth of the rule that's running, and how many levels below it the calls have gone since
  // the innermost `ascend` frame. Without a limit, both stay 0 and there are no such frames.
  depth: Size = 0,
  height: Size = 0,
  // Recovery points only work while this is 0. The first pass counts as one, and so does each
  // lookahead and fallback that's running.
  recovery_blocks: Size = 1,
  pub readonly sets: ExpectedSets,
  pub readonly forest: Forest = Forest.new(),
  paused_at: OpId? = none,
  stack: List<Frame> = [],
  seeds: Seeds = Seeds.new(),
  memoises: Bool,
  pub readonly may_recover: Bool,
  cache: Cache,
  dead_ends: DeadEnds = DeadEnds.new(),
  // Only a stream has any use for this.
  surplus: Surplus,
  // Only an editable cache has any use for this.
  reach: Reach = Reach.new(),
  pub readonly goal: ProofOnly<Goal> = proof_only(Goal { id: OpId(0), start: 0 }),
}
  // Nothing that's been cached is forgotten, unless the machine's owner asks for that between runs.
  claim every method except [move_on, forget, replace, sweep] {
    @cache.has_all_of(old @cache) and @memoises == old @memoises
  }

// Returns a machine that can run this program, and no other.
pub fn Machine.new(program: Program, settings: Settings) -> Machine {
  claim result.may_recover == settings.may_recover and not result.is_paused()
  claim every question: Question {
    if question.program.expectation_count == program.expectation_count
        and question.depth_limit == settings.depth_limit {
      result.is_ready_for(question)
    }
  }

  Machine {
    sets: ExpectedSets.new(program.expectation_count),
    memoises: settings.memoises,
    may_recover: settings.may_recover,
    depth_limit: settings.depth_limit,
    cache: Cache.new(settings.is_editable),
    surplus: Surplus.new(program.entrance_count),
  }
}

// Gets ready to match `goal` at a position, and gives up any match that's in progress. The
// position is never before one that was given to `move_on` or `forget`.
pub fn Machine.begin(edit self, goal: OpId, position: Size) {
  claim @goal == Goal { id: goal, start: position }
    and @may_recover == old @may_recover
    and @is_paused()
  claim every question: Question {
    if (old self).is_ready_for(question) and Int(goal) < question.program.ops.size {
      @is_ready_for(question)
    }
  } by {
    if (old self).is_ready_for(question) and Int(goal) < question.program.ops.size {
      prove every later: Hindsight {
        if later.question == question and later.covers(@forest, @sets) { @is_ready(later) }
      } by {
        if later.question == question and later.covers(@forest, @sets) {
          first_pass_begins(later, self)
        }
      }
    }
  }

  @stack.clear()
  @seeds.clear()
  @reach.clear()
  @rewind(Mark { position, built: no_nodes })
  @furthest = no_failure
  @rejection = none
  @too_deep_at = none
  @depth = 0
  @height = 0
  @recovery_blocks = 1
  @stack.push(:retry(goal, position))
  @paused_at = goal
  @goal = proof_only(Goal { id: goal, start: position })
}

// Says that a stream has no more use for the input before this position. Call `begin` next.
//
// A stream's memory mustn't grow with each message. But a message may have looked far past its end,
// and forgetting that work every time would be quadratic. So this waits until as much has been
// consumed or left behind as would be lost.
pub fn Machine.move_on(edit self, position: Size) {
  claim @may_recover == old @may_recover
  claim every question: Question {
    if (old self).is_ready_for(question) { @is_ready_for(question) }
  }

  @surplus.end_run(dropped_frames: @stack.size)
  if @cache.is_mostly_before(position) or @surplus.outweighs(@cache) { @forget(position) }
  @dead_ends.move_on(position)
}

pub fn Machine.has_empty_cache(self) -> Bool { @cache.position_count() == 0 }

// Forgets the cache, any match that's in progress, and the nodes and sets that those refer to. From
// now on, it only caches what's at or after this position. Call `begin` next.
pub fn Machine.forget(edit self, position: Size) {
  claim @may_recover == old @may_recover
  claim every question: Question {
    if (old self).is_ready_for(question) { @is_ready_for(question) }
  } by {
    if (old self).is_ready_for(question) {
      ready_machine_knows_its_limit((old self).hindsight(question), question, old self)
    }
  }

  @paused_at = none
  @surplus.clear()
  @cache.clear(position)
  @forest.clear()
  if @sets.is_overgrown() { @sets = ExpectedSets.new(@sets.expectation_count) }
}

// Gets ready for an input that has `count` positions in place of `start..end`. Everywhere else,
// tokens have to be as wide as they were. Call `begin` before the next run.
pub fn Machine.replace(edit self, start: Size, end: Size, count: Size) {
  @cache.replace(start, end, count)
  @dead_ends = DeadEnds.new()
}

// How many entries, pieces and sets it holds.
pub fn Machine.size(self) -> Int { @cache.size() + @forest.pieces.size + @sets.size() }

// Frees what edits have left behind. That spoils the last run's result, so call `begin` next.
pub fn Machine.sweep(edit self) { sweep(edit @cache, edit @forest, edit @sets) }

// Whether it has begun a goal and not yet finished it.
pub fn Machine.is_paused(self) -> Bool { @paused_at is not none }

// Returns whether the goal matches, either as it is or in a second pass with recovery. If that
// depends on input that hasn't come yet, it returns none, and the next call carries on from there.
//
// `measure` is given the number of an expectation and a position before the input's end, and
// returns the width of what matches there.
pub fn Machine.run(
  edit self,
  program: Program,
  input: Extent,
  measure: fn(Size, Size) -> Width?,
) -> Bool? {
  claim @goal == old @goal and @may_recover == old @may_recover and @is_paused() == (result is none)
  claim @sets.expectation_count == old @sets.expectation_count
  claim if input.is_complete { result is not none }
  claim every later: Hindsight {
    if @may_end_as(later, program)
        and agrees(later.question, input, measure)
        and (old self).is_ready_for(later.question) {
      @is_ready(later) and if result is some(is_match) { @reports(later, is_match) }
    }
  }

  claim every question: Question {
    if question.program == program
        and program.is_valid()
        and agrees(question, input, measure)
        and (old self).is_ready_for(question) {
      later = @hindsight(question)
      @is_ready_for(question)
        and later.covers(@forest, @sets)
        and if result is some(is_match) { @reports(later, is_match) }
    }
  } by {
    if question.program == program
        and program.is_valid()
        and agrees(question, input, measure)
        and (old self).is_ready_for(question) {
      prove @sets.expectation_count == question.program.expectation_count

      prove every later: Hindsight {
        if later.question == question and later.covers(@forest, @sets) { @is_ready(later) }
      }

      own_hindsight(question, @forest, @sets)
    }
  }

  var step = Step.enter(@paused_at.take() else panic("a run follows a begin or a pause"))
  loop {
    // A step only adds to the forest and the sets.
    invariant @follows(old self) and @paused_at is none

    // It forgets nothing that's cached.
    invariant @cache.has_all_of(old @cache) and @memoises == old @memoises

    // And it leaves the machine on course for its goal's answer.
    invariant every later: Hindsight {
      if @may_end_as(later, program)
          and agrees(later.question, input, measure)
          and (old self).is_ready_for(later.question) {
        @is_on_course(later, step)
      }
    }

    step = match step {
      :enter(id) => @enter(program, id, input, measure) else {
        @paused_at = id
        return none
      }
      :matched => @after_match(program, @stack.pop() else return true)
      :failed => @after_failure(program, @stack.pop() else return false)
    }
  }
}

// Begins the second pass, if there's to be one, now that the first has failed.
fn Machine.retry(edit self, goal: OpId, start: Size) -> Step {
  claim @follows(old self)
  claim every later: Hindsight {
    if later.covers(@forest, @sets)
        and (old self).was_on_course(later, :retry(goal, start), :failed) {
      @is_on_course(later, result)
    }
  } by {
    // The stack is empty by now, so the second pass's answer will be the goal's.
    first_pass_has_failed(later, old self, goal, start)
    if @may_recover and (old self).was_on_course(later, :retry(goal, start), :failed) {
      // Without this step, the proof needs the longer search.
      prove @outlook(later, result) == later.question.answer(goal, start, :outermost, true)
      run_ends(later, @plan(), @stack, @outlook(later, result), @recovery_blocks)
    }
  }

  @rejection = @take_furthest()
  if not @may_recover { return :failed }

  @recovery_blocks = 0
  @height = 0
  @rewind(Mark { position: start, built: no_nodes })
  :enter(goal)
}

// Returns none, and changes nothing, if the op has to wait for more input.
fn Machine.enter(
  edit self,
  program: Program,
  id: OpId,
  input: Extent,
  measure: fn(Size, Size) -> Width?,
) -> Step? {
  claim @follows(old self)
  claim if input.is_complete { result is not none }
  claim every later: Hindsight {
    if @may_end_as(later, program)
        and agrees(later.question, input, measure)
        and (old self).is_on_course(later, :enter(id)) {
      @is_on_course(later, result else :enter(id))
    }
  } by {
    if @may_end_as(later, program) and (old self).is_on_course(later, :enter(id)) {
      leaves_mean(later, old self, id)
      frames_finish_their_ops(later, old self, id)

      // Without these steps, the search for this proof may reach its limit.
      op = program.ops[id]
      if op is :repeat(number) { prove (old self).may_repeat(later, number, 0) }
      if op is :call(rule) { prove (old self).is_entering(later, id, :call(rule)) }
      if op is :token(number) { prove (old self).is_entering(later, id, :token(number)) }
      if op is :end_of_input(number) {
        prove (old self).is_entering(later, id, :end_of_input(number))
      }

      // Nor can it take all of the ops at once.
      is_kept = @is_on_course(later, result else :enter(id))
      if op is :succeed | :refuse { prove is_kept }
      if op is :then(_, _) { prove is_kept }
      if op is :either(_, _) { prove is_kept }
      if op is :peek(_, _) { prove is_kept }
      if op is :node(_, _) { prove is_kept }
      if op is :describe(_, _) { prove is_kept }
      if op is :silence(_) { prove is_kept }
      if op is :recover(_, _) { prove is_kept }
      if op is :advance(_) { prove is_kept }
      if op is :unless_break(_) { prove is_kept }
    }
  }

  match program.ops[id] {
    :succeed => :matched
    :refuse => @fail_with(Failure.at(@position))
    :token(expectation) => @read_token(expectation, input, measure)
    :end_of_input(expectation) => @read_end(expectation, input)
    :then(first, second) => @descend(first, :then(second))
    :either(first, second) => @descend(first, :otherwise(second, @mark()))
    :repeat(number) => @repeat(program, number, 0)
    :peek(item, should_match) => {
      @recovery_blocks += 1
      @descend(item, :peek(should_match, @mark(), @furthest))
    }
    :node(label, item) => @descend(item, :build(label, @start_run()))
    :describe(expectation, item) => {
      @descend(item, :describe(Failure.expecting(expectation, @position), @take_furthest()))
    }
    :silence(item) => @descend(item, :silence(@position, @furthest))
    :recover(item, _) if @recovery_blocks > 0 => :enter(item)
    :recover(item, fallback) => @descend(item, :guard(fallback, @mark(), @take_furthest()))
    :advance(item) => @descend(item, :advance(@position))
    :unless_break(item) => if is_section_break(@position) { :matched } else { :enter(item) }
    :call(rule) => @call(program, rule)
  }
}

fn Machine.after_match(edit self, program: Program, frame: Frame) -> Step {
  claim if frame is :remember(key, start, _) { @cache.stored(key, start.position) is not none }
  claim @follows(old self)
  claim every later: Hindsight {
    if @may_end_as(later, program) and (old self).was_on_course(later, frame, :matched) {
      @is_on_course(later, result)
    }
  }

  match frame {
    :then(second) => :enter(second)
    :otherwise(_, _) | :retry(_, _) => :matched
    :repeat(number, count, start) => {
      if @position > start.position { return @repeat(program, number, count + 1) }
      if count >= program.repetitions[number].least { @rewind(start) }
      :matched
    }
    :peek(should_match, start, earlier) => @end_peek(should_match, start, earlier)
    :build(label, start) => {
      branch = Branch { label, start: start.position, end: @position, children: @built }
      @add_node(start.built, :node(branch))
      :matched
    }
    :describe(described, earlier) => {
      @end_description(described, earlier)
      :matched
    }
    :silence(_, earlier) => {
      @furthest = earlier
      :matched
    }
    :guard(_, _, earlier) => {
      @note(earlier)
      :matched
    }
    :skip(cause, start) => {
      @recovery_blocks -= 1
      damage = Damage { start: start.position, end: @position, cause }
      @add_node(start.built, :skipped(damage))
      :matched
    }
    :grow(before) => @grow(program, before)
    :remember(key, start, earlier) => @remember(key, start, earlier, @mark())
    :ascend(levels, earlier) => {
      @ascend(levels, earlier)
      :matched
    }
    :advance(start) => if @position > start { :matched } else { @fail_with(Failure.at(start)) }
  }
}

// `position` and `built` mean nothing after a failure, so a frame that carries on has to rewind.
fn Machine.after_failure(edit self, program: Program, frame: Frame) -> Step {
  claim if frame is :remember(key, start, _) { @cache.stored(key, start.position) is not none }
  claim @follows(old self)
  claim every later: Hindsight {
    if @may_end_as(later, program) and (old self).was_on_course(later, frame, :failed) {
      @is_on_course(later, result)
    }
  } by {
    cases frame
  }

  match frame {
    :then(_) | :build(_, _) | :advance(_) => :failed
    :otherwise(second, start) => {
      @rewind(start)
      :enter(second)
    }
    :repeat(number, count, start) => {
      @rewind(start)
      if count >= program.repetitions[number].least { :matched } else { :failed }
    }
    :peek(should_match, start, earlier) => @end_peek(not should_match, start, earlier)
    :describe(described, earlier) => {
      @end_description(described, earlier)
      :failed
    }
    :silence(start, earlier) => {
      @furthest = earlier
      @fail_with(Failure.at(start))
    }
    :guard(fallback, start, earlier) => {
      cause = @furthest
      @note(earlier)
      @rewind(start)
      @recovery_blocks += 1
      @descend(fallback, :skip(cause, start))
    }
    :skip(_, _) => {
      @recovery_blocks -= 1
      :failed
    }
    :grow(before) => @resume(before, @seeds.pop().longest)
    :remember(key, start, earlier) => @remember(key, start, earlier, none)
    :ascend(levels, earlier) => {
      @ascend(levels, earlier)
      :failed
    }
    :retry(goal, start) => @retry(goal, start)
  }
}

// Carries on with a repetition that has matched `count` times.
fn Machine.repeat(edit self, program: Program, number: Size, count: Size) -> Step {
  claim if program.repetitions.get(number) is some(rest)
      and count >= max(rest.least, 1)
      and rest.most is none {
    @went_to_cache(old self, (old self).key_for(:rest_of_repetition(number)), result)
  }

  claim @follows(old self)
  claim every later: Hindsight {
    if @may_end_as(later, program) and (old self).may_repeat(later, number, count) {
      @is_on_course(later, result)
    }
  } by {
    if @may_end_as(later, program) and (old self).may_repeat(later, number, count) {
      (calls, recovers) = ((old self).calls(later), old @recovery_blocks == 0)
      if count > 0 {
        repetition_is_fresh(later.question, number, count, old @position, calls, recovers)
      }

      if result is :enter(_) or @stack == old @stack {
        frame_finishes_repetition(
          later,
          number,
          count,
          @mark(),
          @furthest,
          @height,
          calls,
          recovers,
        )
      }
    }
  }

  repetition = program.repetitions[number]
  if repetition.most == count { return :matched }

  // Caching rules isn't enough for linear time, since a long repetition may be started again from
  // each of its positions. So once the count no longer matters, the rest of it is cached too. It
  // has consumed something by then, so there are no seeds at this position.
  if count > 0 and count >= repetition.least and repetition.most is none {
    if @recall(@key_for(:rest_of_repetition(number))) is some(verdict) { return verdict }
  }

  @descend(repetition.item, :repeat(number, count, @mark()))
}

// A call's outcome depends on the seeds that it can read, and those are the ones of its own cycle
// at its own position. So the cache is only read or written when there are none. Every entry is
// then what its rule does from a fresh start, which is why turning the cache off changes nothing.
fn Machine.call(edit self, program: Program, rule: Size) -> Step {
  // Only a call of its own cycle, at this position, keeps a rule out of the cache.
  claim if not (program.cycles.get(rule) is some(some(own))
      and any seed in old @seeds.calls { seed.cycle == own and seed.start >= old @position }) {
    @went_to_cache(old self, (old self).key_for(:rule(rule)), result)
  }

  claim @follows(old self)
  claim every later: Hindsight, id: OpId {
    if @may_end_as(later, program) and (old self).is_entering(later, id, :call(rule)) {
      @is_on_course(later, result)
    }
  } by {
    if @may_end_as(later, program) and (old self).is_entering(later, id, :call(rule)) {
      (calls, recovers) = ((old self).calls(later), old @recovery_blocks == 0)
      call_means(later, id, rule, old @position, old @seeds.calls, recovers)
      seeds_are_read_as_calls(later, old @seeds.calls, rule, old @position)
      if result is :enter(_)
          and @stack.last() is some(:grow(before))
          and program.cycles[rule] is not none {
        frame_finishes_growth(
          later,
          rule,
          none,
          old @position,
          before,
          @furthest,
          @height,
          calls,
          recovers,
        )
        prove @calls(later) == calls.begin(rule, @position, none)
      } else if program.cycles[rule] is some(cycle)
          and has_call_in_cycle(old @seeds.calls, cycle, old @position) {
        prove @outlook(later, result) == (old self).outlook(later, :enter(id))
      }
    }
  }

  body = program.bodies[rule]
  key = @key_for(:rule(rule))
  cycle = program.cycles[rule] else return @recall(key) else @nest(program, rule) else :enter(body)
  if @seeds.is_growing(cycle, @position) {
    if @seeds.read(rule, @position) is some(seed) {
      if seed.longest is none { @note(Failure.at(@position)) }
      return @resume(@built, seed.longest)
    }
  } else if @recall(key) is some(verdict) {
    return verdict
  }

  if @nest(program, rule) is some(verdict) { return verdict }

  @seeds.push(Seed { rule, cycle, start: @position })
  @descend(body, :grow(@start_run().built))
}

// Counts a call whose rule is about to run. It only returns a verdict if that would be too deep.
fn Machine.nest(edit self, program: Program, rule: Size) -> Step? {
  claim @follows(old self)
  claim if result is some(verdict) {
    @has_given_up(verdict)
  } else {
    (old @stack).is_prefix_of(@stack) and @position == old @position
  }

  claim @seeds == old @seeds and @recovery_blocks == old @recovery_blocks
  claim every later: Hindsight {
    if @may_end_as(later, program) and rule < program.bodies.size {
      question = later.question
      inner = question.grown(
        rule,
        none,
        old @position,
        (old self).calls(later),
        old @recovery_blocks == 0,
      )
      if (old self).may_give(later, (old self).so_far(later, inner.raised(question.levels(rule)))) {
        if result is some(verdict) {
          @is_on_course(later, verdict)
        } else {
          @may_give(later, @so_far(later, inner))
        }
      }
    }
  } by {
    if @may_end_as(later, program) and rule < program.bodies.size {
      inner = later.question.grown(
        rule,
        none,
        old @position,
        (old self).calls(later),
        old @recovery_blocks == 0,
      )
      cannot_go_on(later, old self, inner.raised(1))
    }
  }

  if @depth_limit is none or rule >= program.user_rule_count { return none }
  if not @has_room_for(1) { return @give_up(@position) }

  @go_down(1)
  none
}

fn Machine.has_room_for(self, levels: Size) -> Bool {
  limit = @depth_limit else return true
  levels <= limit - @depth
}

// Goes down some levels of rules, and measures the height of what runs next on its own.
fn Machine.go_down(edit self, levels: Size) {
  @stack.push(:ascend(levels, replace(edit @height, 0)))
  @depth += levels
}

fn Machine.ascend(edit self, levels: Size, earlier_height: Size) {
  @depth -= levels
  @height = max(earlier_height, @height + levels)
}

// Ends the run, because a call at this position is too deep. In the second pass, that leaves the
// first one's failure.
fn Machine.give_up(edit self, position: Size) -> Step {
  claim @follows(old self) and result == :failed and @stack.is_empty()
  claim every later: Hindsight {
    if (old self).must_give_up(later) { @is_on_course(later, result) }
  }

  spec plan = @plan()
  if @rejection is none { @too_deep_at = position }

  var count: Size = 0
  while @stack.pop() is some(frame) {
    invariant every later: Hindsight {
      if (old self).must_give_up(later) {
        are_too_deep(later.question, @dead_ends) and is_doomed(later.question, plan, @stack, @depth)
      }
    }

    if frame is :ascend(levels, _) { @depth -= levels }
    :remember(key, start, _) = frame else continue
    if @stack.size < dead_end_spacing or count % dead_end_spacing == 0 {
      @dead_ends.add(Attempt { key, position: start.position, depth: @depth }, position)
    }

    count += 1
  }

  :failed
}

// Replays what's cached under a key at this position, and returns its verdict. If there's nothing,
// it returns none, and the outcome of what the caller runs next will be cached.
fn Machine.recall(edit self, key: CacheKey) -> Step? {
  claim @went_to_cache(old self, key, result)
  claim @follows(old self)
  claim @position == old @position or result is not none
  claim @seeds == old @seeds and @recovery_blocks == old @recovery_blocks
  claim every later: Hindsight {
    fresh = among(fresh_answer(later.question, key, old @position), (old self).calls(later))
    if later.covers(@forest, @sets)
        and (old self).may_give(later, (old self).so_far(later, fresh)) {
      if result is some(verdict) {
        @is_on_course(later, verdict)
      } else {
        @may_give(later, @so_far(later, fresh))
      }
    }
  } by {
    fresh = among(fresh_answer(later.question, key, old @position), (old self).calls(later))
    frame_finishes_call(later, old self, 0, fresh)
    cannot_go_on(later, old self, fresh)
    if @stack.last() is some(:remember(pushed, start, earlier)) {
      // What this frame will cache is the answer from a fresh start.
      frame_remembers_fresh_answer(
        later,
        pushed,
        start,
        earlier,
        @calls(later),
        @recovery_blocks == 0,
      )
    }
  }

  if not @memoises { return none }

  // An outcome that was found at a lesser depth may be too tall to fit here. Running it again finds
  // the call that's too deep.
  if @cache.get(key, @position) is some(memo) and @has_room_for(memo.height) {
    @height = max(@height, memo.height)
    @reach.look(@position, memo.seen)
    outcome = @bring_up_to_date(memo)
    @note(outcome.furthest)
    return @resume(@built, outcome.end)
  }

  if @depth_limit is not none
      and @dead_ends.calls.get(Attempt { key, position: @position, depth: @depth }) is some(call) {
    return @give_up(call)
  }

  if @cache.is_editable { @reach.open(@position) }
  if @height > 0 { @go_down(0) }
  @stack.push(:remember(key, @start_run(), @take_furthest()))
  none
}

fn Machine.key_for(self, subject: Subject) -> CacheKey {
  CacheKey.new(subject, recovers: @recovery_blocks == 0)
}

// Returns a cached outcome with the positions that its input has now.
fn Machine.bring_up_to_date(edit self, memo: Memo) -> Outcome {
  claim every later: Hindsight {
    if later.covers(@forest, @sets) {
      later.covers(old @forest, @sets)
        and later.found(result.end) == later.moved_match(memo.outcome.end, memo.shift)
        and later.miss(result.furthest) == later.moved_miss(memo.outcome.furthest, memo.shift)
    }
  }

  if memo.shift == 0 { return memo.outcome }

  furthest = memo.outcome.furthest.moved(memo.shift)
  end = memo.outcome.end else return Outcome { end: none, furthest }
  built = @forest.move(end.built, memo.shift)
  Outcome { end: Mark { position: end.position + memo.shift, built }, furthest }
}

fn Machine.remember(edit self, key: CacheKey, start: Mark, earlier: Failure, end: Mark?) -> Step {
  spec verdict = if end is none { Step.failed } else { Step.matched }
  claim @cache.stored(key, start.position) is not none
  claim @follows(old self)
  claim every later: Hindsight {
    if later.covers(@forest, @sets)
        and (end is none or end == (old self).mark())
        and (old self).was_on_course(later, :remember(key, start, earlier), verdict) {
      @is_on_course(later, result)
    }
  }

  seen = if @cache.is_editable { @reach.close(start.position) } else { 0 }
  @cache.put(key, start.position, Outcome { end, furthest: @furthest }, @height, seen)
  @note(earlier)
  @resume(start.built, end)
}

// Decides what to do now that the body of the top seed's rule has matched.
fn Machine.grow(edit self, program: Program, before: PieceId) -> Step {
  claim @follows(old self)
  claim every later: Hindsight {
    if @may_end_as(later, program) and (old self).was_on_course(later, :grow(before), :matched) {
      @is_on_course(later, result)
    }
  } by {
    if @may_end_as(later, program) and (old self).was_on_course(later, :grow(before), :matched) {
      growth_goes_on(later, old self, before)
      if result is :enter(_) {
        (seeds, last) = (old @seeds.calls, @seeds.calls.size - 1)
        prove @calls(later) == later.calls(seeds[..last])
          .begin(seeds[last].rule, seeds[last].start, later.found((old self).mark()))
      }
    }
  }

  seed = @seeds.pop()
  if seed.longest is some(longest) and @position <= longest.position {
    return @resume(before, longest)
  }

  if not seed.was_read { return @resume(before, @mark()) }

  if seed.longest is not none { @surplus.count_growth() }
  @seeds.push(Seed { ..seed, longest: @mark(), was_read: false })
  @rewind(Mark { position: seed.start, built: no_nodes })
  @descend(program.bodies[seed.rule], :grow(before))
}

// Carries on from the end of a match that has its own run of nodes, or fails if there's none.
fn Machine.resume(edit self, before: PieceId, end: Mark?) -> Step {
  mark = end else return :failed
  @position = mark.position
  @join(before, mark.built)
  :matched
}

fn Machine.end_peek(edit self, is_satisfied: Bool, start: Mark, earlier: Failure) -> Step {
  @recovery_blocks -= 1
  @rewind(start)
  @furthest = earlier
  if is_satisfied { :matched } else { @fail_with(Failure.at(@position)) }
}

fn Machine.end_description(edit self, described: Failure, earlier: Failure) {
  if @furthest.position == described.position { @furthest = described }
  @note(earlier)
}

fn Machine.descend(edit self, id: OpId, frame: Frame) -> Step {
  @stack.push(frame)
  :enter(id)
}

fn Machine.mark(self) -> Mark { Mark { position: @position, built: @built } }

// Returns a mark, and begins an empty run of nodes.
fn Machine.start_run(edit self) -> Mark {
  Mark { position: @position, built: replace(edit @built, no_nodes) }
}

fn Machine.rewind(edit self, mark: Mark) {
  @position = mark.position
  @built = mark.built
}

fn Machine.read_token(
  edit self,
  expectation: Size,
  input: Extent,
  measure: fn(Size, Size) -> Width?,
) -> Step? {
  claim @follows(old self)
  claim every later: Hindsight, id: OpId {
    if @may_end_as(later, later.question.program)
        and agrees(later.question, input, measure)
        and (old self).is_entering(later, id, :token(expectation)) {
      @is_on_course(later, result else :enter(id))
    }
  } by {
    if later.question.program.is_valid() and (old self).is_on_course(later, :enter(id)) {
      leaves_mean(later, old self, id)
    }
  }

  @reach.look(@position, 1)
  available = input.end - @position
  wanted: Width? = if available > 0 { measure(expectation, @position) } else { 1 }
  if wanted is some(width) {
    if width <= available {
      @position += width
      return :matched
    }

    if not input.is_complete { return none }
  }

  @fail_with(Failure.expecting(expectation, @position))
}

fn Machine.read_end(edit self, expectation: Size, input: Extent) -> Step? {
  claim @follows(old self)
  claim every later: Hindsight, id: OpId {
    if @may_end_as(later, later.question.program)
        and input.is_start_of(later.question)
        and (old self).is_entering(later, id, :end_of_input(expectation)) {
      @is_on_course(later, result else :enter(id))
    }
  } by {
    if later.question.program.is_valid() and (old self).is_on_course(later, :enter(id)) {
      leaves_mean(later, old self, id)
    }
  }

  @reach.look(@position, 1)
  if @position < input.end { return @fail_with(Failure.expecting(expectation, @position)) }
  if input.is_complete { :matched } else { none }
}

fn Machine.fail_with(edit self, failure: Failure) -> Step {
  @note(failure)
  :failed
}

// Returns the furthest failure so far and forgets it, so that the next op's can be seen alone.
fn Machine.take_furthest(edit self) -> Failure { replace(edit @furthest, no_failure) }

fn Machine.note(edit self, failure: Failure) {
  claim every later: Hindsight {
    if later.covers(@forest, @sets) {
      later.covers(@forest, old @sets)
        and later.miss(@furthest) == further(later.miss(old @furthest), later.miss(failure))
    }
  }

  @furthest = @sets.furthest(@furthest, failure)
}

// Makes the nodes so far be those of `before`, and then those of `run`.
fn Machine.join(edit self, before: PieceId, run: PieceId) {
  claim every later: Hindsight {
    if later.covers(@forest, @sets) {
      later.covers(old @forest, @sets)
        and later.nodes(@built) == later.nodes(before) + later.nodes(run)
    }
  }

  @built = @forest.join(before, run)
}

// Makes the nodes so far be those of `before`, and then a new one.
fn Machine.add_node(edit self, before: PieceId, node: Piece) {
  claim every later: Hindsight {
    if later.covers(@forest, @sets) {
      later.covers(old @forest, @sets)
        and later.nodes(@built) == later.nodes(before) + later.nodes_in(node)
    }
  }

  @join(before, @forest.add(node))
}

// The claims on the public methods are written in terms of these, which are never compiled.

pub spec fn Extent.is_start_of(self, question: Question) -> Bool {
  @end == question.end or (@end < question.end and not @is_complete)
}

// Whether the input so far, and what `measure` says of it, are those of the question.
pub spec fn agrees(question: Question, input: Extent, measure: fn(Size, Size) -> Width?) -> Bool {
  opaque
  input.is_start_of(question) and every expectation: Size, at: Size {
    if expectation < question.program.expectation_count
        and at < input.end
        and measure(expectation, at) returns wanted {
      input.confirms(question.token_end(expectation, at), at, wanted)
    }
  }
}

// Whether a matching function's answer fits where a token really ends. One that asks for more input
// than has come says nothing until the input is complete.
pub spec fn Extent.confirms(self, token_end: Size?, at: Size, wanted: Int?) -> Bool {
  if wanted is some(width) and at + width <= @end {
    return token_end is some(end) and end == at + width
  }

  token_end is none or (wanted is not none and not @is_complete)
}

// Whether all that the machine has cached is right for the question, and so is any match that it
// has paused in.
pub spec fn Machine.is_ready_for(self, question: Question) -> Bool {
  opaque
  @sets.expectation_count == question.program.expectation_count and every later: Hindsight {
    if later.question == question and later.covers(@forest, @sets) { @is_ready(later) }
  }
}

pub spec fn Machine.is_ready(self, later: Hindsight) -> Bool {
  opaque
  if @paused_at is some(id) { @is_on_course(later, :enter(id)) } else { @remembers_rightly(later) }
}

pub spec fn Machine.hindsight(self, question: Question) -> Hindsight {
  Hindsight { question, pieces: @forest.pieces, sets: @sets }
}

// Whether a machine that has finished holds what the meaning says of its goal.
pub spec fn Machine.reports(self, later: Hindsight, is_match: Bool) -> Bool {
  opaque
  if later.question.is_too_deep(@goal) { return @too_deep_at is not none }
  if @too_deep_at is not none { return false }

  first = later.question.first_pass(@goal)
  found = if is_match { later.found(Mark { position: @position, built: @built }) } else { none }
  rejection = @rejection else return is_match and found == first.found
  first.found is none
    and later.miss(rejection) == first.furthest
    and found == later.question.second_pass(@goal, @may_recover)
}

// Whether a rule, or the rest of a repetition, was answered from the cache without being run, or
// else is being run under a frame that will cache it. So once it has ended, it's never run there
// again, except to find a call that's past the limit on depth.
spec fn Machine.went_to_cache(self, earlier: Machine, key: CacheKey, next: Step?) -> Bool {
  if not earlier.memoises { return true }
  if earlier.cache.stored(key, earlier.position) is some(memo)
      and not (earlier.depth_limit is some(limit) and earlier.depth + memo.height > limit) {
    return next is some(:matched | :failed) and @stack == earlier.stack
  }

  if next is some(verdict) and @has_given_up(verdict) { return true }
  next is not some(:matched | :failed)
    and @stack.get(earlier.stack.size + Int(earlier.height > 0))
      is some(:remember(pushed, start, _))
    and pushed == key
    and start.position == earlier.position
}

// Whether the limit on depth has ended the run.
spec fn Machine.has_given_up(self, next: Step) -> Bool {
  @depth_limit is not none and next == :failed and @stack.is_empty()
}
