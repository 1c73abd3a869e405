// The invariant which shows that the machine gives the answers in meaning.stet.
//
// At any moment, the meaning says what answer the op that's running will give to the top frame,
// what that frame will then give to the one below, and so on. No step changes those answers, and
// the last of them is the goal's.

part of machine

// What the bottom of the stack has to be given.
spec data Plan { goal: Goal, may_recover: Bool, has_rejected: Bool, is_too_deep: Bool }

spec fn Machine.plan(self) -> Plan {
  Plan {
    goal: @goal,
    may_recover: @may_recover,
    has_rejected: @rejection is not none,
    is_too_deep: @too_deep_at is not none,
  }
}

// Whether an op can be entered here, with these calls in progress.
spec fn may_enter(question: Question, id: OpId, at: Size, calls: Calls) -> Bool {
  Int(id) < question.program.ops.size
    and calls.unread().are_sound(question, at)
    and are_above(calls.unread(), question.program, at, op_level(question.program, id) - 1)
}

// What a key of the cache stands for: a rule, or the rest of a repetition, from a fresh start.
spec fn fresh_answer(question: Question, key: CacheKey, at: Size) -> Answer {
  opaque
  recovers = key.recovers()
  match key.subject() {
    :rule(rule) if rule < question.program.bodies.size =>
      question.grown(rule, none, at, :outermost, recovers).raised(question.levels(rule))
    :rest_of_repetition(number) if number < question.program.repetitions.size => {
      repetition = question.program.repetitions[number]
      question.repeated(repetition, repetition.least, at, :outermost, recovers)
    }
    else => missed(at, false, :outermost)
  }
}

spec fn is_fresh(later: Hindsight, cache: Cache) -> Bool {
  opaque
  every key: CacheKey, at: Size {
    if cache.stored(key, at) is some(memo) {
      answer = fresh_answer(later.question, key, at)
      later.moved_match(memo.outcome.end, memo.shift) == answer.found
        and later.moved_miss(memo.outcome.furthest, memo.shift) == answer.furthest
        and memo.height == answer.height
    }
  }
}

spec fn are_too_deep(question: Question, dead_ends: DeadEnds) -> Bool {
  opaque
  every attempt: Attempt {
    if dead_ends.calls.has(attempt) {
      not question.allows(
        attempt.depth + fresh_answer(question, attempt.key, attempt.position).height
      )
    }
  }
}

// What a frame takes for granted about the answer that it's given.
spec fn Frame.accepts(self, later: Hindsight, answer: Answer) -> Bool {
  question = later.question
  match self {
    :then(second) => if answer.found is some(found) {
      may_enter(question, second, found.end, answer.calls)
    }
    :otherwise(next, start) | :guard(next, start, _) =>
      may_enter(question, next, start.position, answer.calls)
    :repeat(number, _, start) => {
      repetition = question.program.repetitions.get(number) else return false
      may_enter(question, repetition.item, start.position, answer.calls)
    }
    :grow(_) => {
      :inside(call, outer) = answer.calls else return false
      body = question.program.bodies.get(call.rule) else return false
      may_enter(question, body, call.start, outer.begin(call.rule, call.start, answer.found))
    }
    :remember(key, start, _) => {
      fresh = fresh_answer(question, key, start.position)
      answer.found == fresh.found
        and answer.furthest == fresh.furthest
        and answer.height == fresh.height
    }
    else => true
  }
}

// The answer that a frame gives to the one below it, once it has been given this one.
spec fn Frame.passes_on(self, later: Hindsight, answer: Answer, recovers: Bool) -> Answer {
  question = later.question
  match self {
    :then(second) => {
      found = answer.found else return answer
      question.answer(second, found.end, answer.calls, recovers)
        .after(found.nodes, answer.furthest, answer.height)
    }
    :otherwise(second, start) => {
      if answer.found is not none { return answer }
      question.answer(second, start.position, answer.calls, recovers)
        .after(later.nodes(start.built), answer.furthest, answer.height)
    }
    :repeat(number, count, start) => {
      repetition = question.program.repetitions.get(number) else return answer
      if answer.found is some(found) and found.end > start.position {
        rest = question.repeated(repetition, count + 1, found.end, answer.calls, recovers)
        return rest.after(found.nodes, answer.furthest, answer.height)
      }

      if count < repetition.least { answer } else { Answer { ..answer, found: later.found(start) } }
    }
    :peek(should_match, start, earlier) => answer.peeked(start.position, should_match)
      .after(later.nodes(start.built), later.miss(earlier), 0)
    :build(label, start) =>
      answer.labeled(start.position, label).after(later.nodes(start.built), no_miss(), 0)
    :describe(described, earlier) =>
      answer.described(later.miss(described)).after([], later.miss(earlier), 0)
    :silence(start, earlier) => answer.silenced(start).after([], later.miss(earlier), 0)
    :guard(fallback, start, earlier) => {
      if answer.found is not none { return answer.after([], later.miss(earlier), 0) }
      question.answer(fallback, start.position, answer.calls, false)
        .skipped(start.position, answer.furthest)
        .after(
          later.nodes(start.built),
          further(later.miss(earlier), answer.furthest),
          answer.height,
        )
    }
    :skip(cause, start) => answer.skipped(start.position, later.miss(cause))
      .after(later.nodes(start.built), no_miss(), 0)
    :grow(before) => regrown(question, answer, recovers).after(later.nodes(before), no_miss(), 0)
    :remember(_, start, earlier) => answer.after(later.nodes(start.built), later.miss(earlier), 0)
    :advance(start) => answer.advanced(start)
    :ascend(levels, earlier) => Answer { ..answer, height: max(earlier, answer.height + levels) }
    :retry(_, _) => answer
  }
}

// The answer of the innermost call, given that of its body.
spec fn regrown(question: Question, answer: Answer, recovers: Bool) -> Answer {
  :inside(call, outer) = answer.calls else return answer
  if end_of(answer.found) <= end_of(call.longest) {
    return Answer { ..answer, found: call.longest, calls: outer }
  }

  if not call.was_read or call.rule >= question.program.bodies.size {
    return Answer { ..answer, calls: outer }
  }

  question.grown(call.rule, answer.found, call.start, outer, recovers)
    .after([], answer.furthest, answer.height)
}

spec fn Plan.may_end_with(self, question: Question, answer: Answer) -> Bool {
  if @is_too_deep { return question.is_too_deep(@goal) }
  if @has_rejected {
    found = if question.allows(answer.height) { answer.found } else { none }
    return found == question.second_pass(@goal, @may_recover)
  }

  first = question.first_pass(@goal)
  answer.found is not none and answer.found == first.found and answer.height == first.height
}

// Whether giving this answer to the top frame would end in the goal's.
spec fn leads_to_goal(
  later: Hindsight,
  plan: Plan,
  stack: [Frame],
  answer: Answer,
  recovery_blocks: Int,
) -> Bool {
  opaque
  question = later.question
  frame = stack.last() else return plan.may_end_with(question, answer)
  if frame is :retry(id, start) {
    return stack.size == 1
      and not plan.has_rejected
      and not plan.is_too_deep
      and plan.goal == Goal { id, start }
      and Int(id) < question.program.ops.size
      and answer == question.first_pass(plan.goal)
  }

  recovers = recovery_blocks == 0
  frame.accepts(later, answer)
    and leads_to_goal(
      later,
      plan,
      stack[..stack.size - 1],
      frame.passes_on(later, answer, recovers),
      recovery_blocks - Int(frame is :peek(_, _, _) | :skip(_, _)),
    )
}

// Whether the stack is this many levels of rules deep, and the heights in it are within the limit.
spec fn leads_up(question: Question, stack: [Frame], depth: Int) -> Bool {
  opaque
  frame = stack.last() else return depth == 0
  rest = stack[..stack.size - 1]
  :ascend(levels, earlier) = frame else return leads_up(question, rest, depth)
  question.allows(depth - levels + earlier) and leads_up(question, rest, depth - levels)
}

// Whether the pass that's running is too deep, and so is everything that the stack would cache.
spec fn is_doomed(question: Question, plan: Plan, stack: [Frame], depth: Int) -> Bool {
  opaque
  frame = stack.last() else return depth == 0 and plan.is_doomed(question)
  rest = stack[..stack.size - 1]
  match frame {
    :ascend(levels, _) => is_doomed(question, plan, rest, depth - levels)
    :remember(key, start, _) => {
      not question.allows(depth + fresh_answer(question, key, start.position).height)
        and is_doomed(question, plan, rest, depth)
    }
    else => is_doomed(question, plan, rest, depth)
  }
}

spec fn Plan.is_doomed(self, question: Question) -> Bool {
  if @has_rejected and not @is_too_deep {
    question.second_pass(@goal, @may_recover) is none
  } else {
    question.is_too_deep(@goal)
  }
}

spec fn Machine.calls(self, later: Hindsight) -> Calls { later.calls(@seeds.calls) }

// Adds what the machine has already built and missed to the answer of what it does next.
spec fn Machine.so_far(self, later: Hindsight, next: Answer) -> Answer {
  next.after(later.nodes(@built), later.miss(@furthest), @height)
}

// What the top frame will be given, if this is the next step.
spec fn Machine.outlook(self, later: Hindsight, step: Step) -> Answer {
  calls = @calls(later)
  match step {
    :enter(id) => @so_far(later, later.question.answer(id, @position, calls, @recovery_blocks == 0))
    :matched => Answer {
      found: later.found(Mark { position: @position, built: @built }),
      furthest: later.miss(@furthest),
      calls,
      height: @height,
    }
    :failed => Answer { found: none, furthest: later.miss(@furthest), calls, height: @height }
  }
}

// The part of the invariant that doesn't depend on the next step.
spec fn Machine.is_consistent(self, later: Hindsight) -> Bool {
  @remembers_rightly(later)
    and later.question.allows(@depth + @height)
    and has_cycles_of(@seeds.calls, later.question.program)
    and if @rejection is some(rejection) {
      first = later.question.first_pass(@goal)
      first.found is none
        and later.miss(rejection) == first.furthest
        and not later.question.is_too_deep(@goal)
    }
}

// The part of it that lasts from one goal to the next.
spec fn Machine.remembers_rightly(self, later: Hindsight) -> Bool {
  @depth_limit == later.question.depth_limit
    and is_fresh(later, @cache)
    and are_too_deep(later.question, @dead_ends)
}

spec fn has_cycles_of(seeds: [Seed], program: Program) -> Bool {
  every seed in seeds { rule_level(program, seed.rule) == 2 * seed.cycle }
}

// Whether all is well if the top frame is going to be given this answer.
spec fn Machine.may_give(self, later: Hindsight, answer: Answer) -> Bool {
  @is_consistent(later)
    and leads_up(later.question, @stack, @depth)
    and leads_to_goal(later, @plan(), @stack, answer, @recovery_blocks)
}

// The invariant.
spec fn Machine.is_on_course(self, later: Hindsight, step: Step) -> Bool {
  @may_give(later, @outlook(later, step))
    and if step is :enter(id) { may_enter(later.question, id, @position, @calls(later)) }
}

spec fn Machine.is_entering(self, later: Hindsight, id: OpId, op: Op) -> Bool {
  @is_on_course(later, :enter(id)) and later.question.program.ops[id] == op
}

// The invariant as it was just before this frame was popped.
spec fn Machine.was_on_course(self, later: Hindsight, frame: Frame, step: Step) -> Bool {
  @is_consistent(later)
    and leads_up(later.question, @stack + [frame], @depth)
    and leads_to_goal(later, @plan(), @stack + [frame], @outlook(later, step), @recovery_blocks)
}

// The invariant for a run that has come to a call that's too deep.
spec fn Machine.must_give_up(self, later: Hindsight) -> Bool {
  @is_consistent(later) and is_doomed(later.question, @plan(), @stack, @depth)
}

// The invariant for a repetition that's about to carry on.
spec fn Machine.may_repeat(self, later: Hindsight, number: Size, count: Size) -> Bool {
  question = later.question
  calls = @calls(later)
  repetition = question.program.repetitions.get(number) else return false
  rest = question.repeated(repetition, count, @position, calls, @recovery_blocks == 0)
  @may_give(later, @so_far(later, rest))
    and may_enter(question, repetition.item, @position, calls)
    and (count == 0
      or are_above(
        calls.unread(),
        question.program,
        @position,
        op_level(question.program, repetition.item),
      ))
}

// Whether a run of this valid program could get to where the machine is, and end as `later` says.
spec fn Machine.may_end_as(self, later: Hindsight, program: Program) -> Bool {
  later.covers(@forest, @sets) and later.question.program == program and program.is_valid()
}

// Whatever is true in hindsight of the machine was true of it earlier in its run.
spec fn Machine.follows(self, earlier: Machine) -> Bool {
  @goal == earlier.goal
    and @may_recover == earlier.may_recover
    and @depth_limit == earlier.depth_limit
    and @sets.expectation_count == earlier.sets.expectation_count
    and every later: Hindsight {
      if later.covers(@forest, @sets) { later.covers(earlier.forest, earlier.sets) }
    }
}
