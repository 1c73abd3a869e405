// The lemmas which show that each of the machine's steps keeps its invariant. They're about plain
// values, which the prover finds much easier than the same facts in the middle of the code.

part of machine

// A rule whose cycle isn't growing can't reach any of the calls in progress.
proof fn other_cycles_are_above(later: Hindsight, seeds: [Seed], cycle: Int, at: Size, level: Int) {
  require has_cycles_of(seeds, later.question.program), not has_call_in_cycle(seeds, cycle, at)
  require are_above(later.calls(seeds).unread(), later.question.program, at, level),
    level >= 2 * cycle - 1
  claim are_above(later.calls(seeds).unread(), later.question.program, at, 2 * cycle)

  if seeds.last() is some(seed) and seed.start >= at {
    other_cycles_are_above(later, seeds[..seeds.size - 1], cycle, at, level)
  }
}

proof fn frame_leads_on(
  later: Hindsight,
  plan: Plan,
  stack: [Frame],
  frame: Frame,
  answer: Answer,
  recovery_blocks: Int,
) {
  about leads_to_goal(later, plan, stack + [frame], answer, recovery_blocks)

  require frame is not :retry(_, _)

  claim leads_to_goal(later, plan, stack + [frame], answer, recovery_blocks)
    == (frame.accepts(later, answer)
      and leads_to_goal(
        later,
        plan,
        stack,
        frame.passes_on(later, answer, recovery_blocks == 0),
        recovery_blocks - Int(frame is :peek(_, _, _) | :skip(_, _)),
      ))
}

proof fn first_pass_ends(
  later: Hindsight,
  plan: Plan,
  stack: [Frame],
  frame: Frame,
  answer: Answer,
  recovery_blocks: Int,
) {
  about leads_to_goal(later, plan, stack + [frame], answer, recovery_blocks)

  require frame is :retry(_, _)

  claim leads_to_goal(later, plan, stack + [frame], answer, recovery_blocks)
    == (stack.is_empty()
      and not plan.has_rejected
      and not plan.is_too_deep
      and frame == :retry(plan.goal.id, plan.goal.start)
      and Int(plan.goal.id) < later.question.program.ops.size
      and answer == later.question.first_pass(plan.goal))
}

proof fn run_ends(
  later: Hindsight,
  plan: Plan,
  stack: [Frame],
  answer: Answer,
  recovery_blocks: Int,
) {
  about leads_to_goal(later, plan, stack, answer, recovery_blocks)

  require stack.is_empty()

  claim leads_to_goal(later, plan, stack, answer, recovery_blocks)
    == plan.may_end_with(later.question, answer)
}

proof fn frame_leads_up(question: Question, stack: [Frame], frame: Frame, depth: Int) {
  about leads_up(question, stack + [frame], depth)
  claim leads_up(question, stack + [frame], depth)
    == if frame is :ascend(levels, earlier) {
      question.allows(depth - levels + earlier) and leads_up(question, stack, depth - levels)
    } else {
      leads_up(question, stack, depth)
    }
}

proof fn empty_stack_has_no_depth(question: Question, stack: [Frame], depth: Int) {
  about leads_up(question, stack, depth)

  require stack.is_empty()

  claim leads_up(question, stack, depth) == (depth == 0)
}

// An answer that's too high for its depth makes all of those that it leads to too high.
proof fn too_high_is_doomed(
  later: Hindsight,
  plan: Plan,
  stack: [Frame],
  answer: Answer,
  recovery_blocks: Int,
  depth: Int,
) {
  require leads_to_goal(later, plan, stack, answer, recovery_blocks)
  require leads_up(later.question, stack, depth), not later.question.allows(depth + answer.height)
  decreases stack.size
  claim is_doomed(later.question, plan, stack, depth)

  frame = stack.last() else return
  rest = stack[..stack.size - 1]
  if frame is :retry(_, _) { return }

  too_high_is_doomed(
    later,
    plan,
    rest,
    frame.passes_on(later, answer, recovery_blocks == 0),
    recovery_blocks - Int(frame is :peek(_, _, _) | :skip(_, _)),
    if frame is :ascend(levels, _) { depth - levels } else { depth },
  )
}

proof fn cannot_go_on(later: Hindsight, machine: Machine, next: Answer) {
  spec answer = machine.so_far(later, next)
  spec applies =
    machine.may_give(later, answer) and not later.question.allows(machine.depth + next.height)
  claim if applies { machine.must_give_up(later) }

  if applies {
    too_high_is_doomed(
      later,
      machine.plan(),
      machine.stack,
      answer,
      machine.recovery_blocks,
      machine.depth,
    )
  }
}

// A call's frame turns the answer of its rule into that of the call.
proof fn frame_finishes_call(later: Hindsight, machine: Machine, levels: Size, inner: Answer) {
  claim Frame.ascend(levels, machine.height).turns(
    later,
    inner.after(later.nodes(machine.built), later.miss(machine.furthest), 0),
    machine.recovery_blocks == 0,
    machine.so_far(later, inner.raised(levels)),
  )
}

// An op's operands can be entered wherever the meaning enters them.
proof fn operands_may_be_entered(
  question: Question,
  id: OpId,
  at: Size,
  calls: Calls,
  recovers: Bool,
) {
  spec op = question.program.ops[id]

  require question.program.is_valid(), may_enter(question, id, at, calls)

  claim question.program.is_valid_op(Int(id))
  claim if op is :token(number) | :end_of_input(number) | :describe(number, _) {
    number < question.program.expectation_count
  }

  claim if op is :peek(item, _)
      | :node(_, item)
      | :describe(_, item)
      | :silence(item)
      | :advance(item)
      | :unless_break(item)
      | :then(item, _)
      | :either(item, _)
      | :recover(item, _) {
    may_enter(question, item, at, calls)
  }

  claim if op is :then(first, second) {
    answer = question.answer(first, at, calls, recovers)
    if answer.found is some(found) { may_enter(question, second, found.end, answer.calls) }
  } by {
    if op is :then(first, second)
        and question.answer(first, at, calls, recovers).found is some(found) {
      levels_fall(
        calls.unread(),
        question.program,
        at,
        op_level(question.program, id) - 1,
        found.end,
        op_level(question.program, second) - 1,
      )
    }
  }

  claim if op is :either(first, second) | :recover(first, second) {
    may_enter(question, second, at, question.answer(first, at, calls, recovers).calls)
  }

  claim if op is :repeat(number) {
    question.program.repetitions.get(number) is some(repetition)
      and may_enter(question, repetition.item, at, calls)
  }
}

// Whether a frame accepts one answer, and turns it into another.
spec fn Frame.turns(self, later: Hindsight, given: Answer, recovers: Bool, wanted: Answer) -> Bool {
  opaque
  @accepts(later, given) and @passes_on(later, given, recovers) == wanted
}

proof fn pushed_frame_leads_on(
  later: Hindsight,
  plan: Plan,
  stack: [Frame],
  frame: Frame,
  given: Answer,
  recovery_blocks: Int,
  recovers: Bool,
  wanted: Answer,
) {
  about leads_to_goal(later, plan, stack + [frame], given, recovery_blocks),
    frame.turns(later, given, recovers, wanted)

  require frame.turns(later, given, recovers, wanted),
    frame is not :retry(_, _),
    recovers == (recovery_blocks == 0)

  claim leads_to_goal(later, plan, stack + [frame], given, recovery_blocks) == leads_to_goal(
    later,
    plan,
    stack,
    wanted,
    recovery_blocks - Int(frame is :peek(_, _, _) | :skip(_, _)),
  )
}

// Each op's frame turns the answer of its first operand into that of the op.
proof fn frames_finish_their_ops(later: Hindsight, machine: Machine, id: OpId) {
  spec question = later.question
  spec start = machine.mark()
  spec earlier = machine.furthest
  spec height = machine.height
  spec calls = machine.calls(later)
  spec recovers = machine.recovery_blocks == 0
  spec at = start.position
  spec op = question.program.ops[id]
  spec nodes = later.nodes(start.built)
  spec miss = later.miss(earlier)
  spec whole = question.answer(id, at, calls, recovers).after(nodes, miss, height)

  require question.program.is_valid(), may_enter(question, id, at, calls)
  require later.sets.expectation_count == question.program.expectation_count

  claim if op is :peek(item, _)
      | :node(_, item)
      | :describe(_, item)
      | :silence(item)
      | :advance(item)
      | :unless_break(item)
      | :then(item, _)
      | :either(item, _)
      | :recover(item, _) {
    may_enter(question, item, at, calls)
  }

  claim if op is :repeat(number) {
    question.program.repetitions.get(number) is some(repetition)
      and may_enter(question, repetition.item, at, calls)
  }

  claim if op is :then(first, second) {
    Frame.then(second).turns(
      later,
      question.answer(first, at, calls, recovers).after(nodes, miss, height),
      recovers,
      whole,
    )
  }

  claim if op is :either(first, second) {
    Frame.otherwise(second, start).turns(
      later,
      question.answer(first, at, calls, recovers).after(nodes, miss, height),
      recovers,
      whole,
    )
  }

  claim if op is :peek(item, should_match) {
    Frame.peek(should_match, start, earlier).turns(
      later,
      question.answer(item, at, calls, false).after(nodes, miss, height),
      false,
      whole,
    )
  }

  claim if op is :node(label, item) {
    Frame.build(label, start).turns(
      later,
      question.answer(item, at, calls, recovers).after(later.nodes(no_nodes), miss, height),
      recovers,
      whole,
    )
  }

  claim if op is :describe(expectation, item) and Size.of(expectation + 1) is some(set) {
    Frame.describe(Failure { position: at, expected: set }, earlier).turns(
      later,
      question.answer(item, at, calls, recovers).after(nodes, later.miss(no_failure), height),
      recovers,
      whole,
    )
  }

  claim if op is :silence(item) {
    Frame.silence(at, earlier).turns(
      later,
      question.answer(item, at, calls, recovers).after(nodes, miss, height),
      recovers,
      whole,
    )
  }

  claim if op is :recover(item, fallback) and recovers {
    Frame.guard(fallback, start, earlier).turns(
      later,
      question.answer(item, at, calls, recovers).after(nodes, later.miss(no_failure), height),
      recovers,
      whole,
    )
  }

  claim if op is :advance(item) {
    Frame.advance(at).turns(
      later,
      question.answer(item, at, calls, recovers).after(nodes, miss, height),
      recovers,
      whole,
    )
  }

  operands_may_be_entered(question, id, at, calls, recovers)
  unfold question.answer(id, at, calls, recovers)
}

// A repetition's frame turns the answer of its item into that of the rest of it.
proof fn frame_finishes_repetition(
  later: Hindsight,
  number: Size,
  count: Size,
  start: Mark,
  earlier: Failure,
  height: Size,
  calls: Calls,
  recovers: Bool,
) {
  spec question = later.question
  spec repetition = question.program.repetitions[number]
  spec nodes = later.nodes(start.built)
  spec miss = later.miss(earlier)
  spec whole =
    question.repeated(repetition, count, start.position, calls, recovers).after(nodes, miss, height)

  require number < question.program.repetitions.size,
    may_enter(question, repetition.item, start.position, calls)

  claim if repetition.most == count {
    whole == Answer { found: later.found(start), furthest: miss, calls, height }
  } else {
    Frame.repeat(number, count, start).turns(
      later,
      question.answer(repetition.item, start.position, calls, recovers).after(nodes, miss, height),
      recovers,
      whole,
    )
  }

  unfold question.repeated(repetition, count, start.position, calls, recovers)
  answer = question.answer(repetition.item, start.position, calls, recovers)
  if answer.found is some(found) {
    rest = question.repeated(repetition, count + 1, found.end, answer.calls, recovers)
    prove rest.after(found.nodes, answer.furthest, answer.height).after(nodes, miss, height)
      == rest.after(nodes + found.nodes, further(miss, answer.furthest), max(height, answer.height))
  }
}

// A growing call's frame turns the answer of its body into that of the call.
proof fn frame_finishes_growth(
  later: Hindsight,
  rule: Size,
  longest: Match?,
  at: Size,
  before: PieceId,
  earlier: Failure,
  height: Size,
  calls: Calls,
  recovers: Bool,
) {
  spec question = later.question
  spec body = question.program.bodies[rule]
  spec miss = later.miss(earlier)

  require rule < question.program.bodies.size,
    may_enter(question, body, at, calls.begin(rule, at, longest))

  claim Frame.grow(before).turns(
    later,
    question.answer(body, at, calls.begin(rule, at, longest), recovers)
      .after(later.nodes(no_nodes), miss, height),
    recovers,
    question.grown(rule, longest, at, calls, recovers).after(later.nodes(before), miss, height),
  )

  answer = question.answer(body, at, calls.begin(rule, at, longest), recovers)
  given = answer.after(later.nodes(no_nodes), miss, height)
  prove given == Answer {
    ..answer,
    furthest: further(miss, answer.furthest),
    height: max(height, answer.height),
  }

  prove answer.calls.unread() == calls.unread().begin(rule, at, longest)
  unfold question.grown(rule, longest, at, calls, recovers)
  whole = question.grown(rule, longest, at, calls, recovers)
  regrowth_keeps_what_came_before(question, answer, miss, height, recovers)
  prove whole.after([], miss, height).after(later.nodes(before), no_miss(), 0)
    == whole.after(later.nodes(before), miss, height)
}

proof fn regrowth_keeps_what_came_before(
  question: Question,
  answer: Answer,
  miss: Miss,
  height: Size,
  recovers: Bool,
) {
  claim regrown(question, answer.after([], miss, height), recovers)
    == regrown(question, answer, recovers).after([], miss, height)
}

// What the meaning says of a call, in the terms that the machine uses.
proof fn call_means(
  later: Hindsight,
  id: OpId,
  rule: Size,
  at: Size,
  seeds: [Seed],
  recovers: Bool,
) {
  spec question = later.question
  spec program = question.program
  spec calls = later.calls(seeds)
  spec whole = question.answer(id, at, calls, recovers)
  spec grown = question.grown(rule, none, at, calls, recovers)
  spec fresh = among(fresh_answer(question, CacheKey.new(:rule(rule), recovers), at), calls)

  require program.is_valid(), may_enter(question, id, at, calls), program.ops[id] == :call(rule)
  require has_cycles_of(seeds, program)

  claim rule < program.bodies.size and rule < program.cycles.size
  claim if program.cycles[rule] is none {
    whole == fresh
      and whole == grown.raised(question.levels(rule))
      and grown == question.answer(program.bodies[rule], at, calls, recovers)
      and may_enter(question, program.bodies[rule], at, calls)
  }

  claim if program.cycles[rule] is some(cycle) {
    rule_level(program, rule) == 2 * cycle
      and (has_call_in_cycle(seeds, cycle, at) or (whole == fresh and calls.find(rule, at) is none))
  }

  claim if calls.find(rule, at) is some(call) {
    whole
      == if call.longest is none {
        missed(at, false, calls.read(rule, at))
      } else {
        Answer { found: call.longest, furthest: no_miss(), calls: calls.read(rule, at), height: 0 }
      }
  } else {
    whole == grown.raised(question.levels(rule))
      and (program.cycles[rule] is none
        or may_enter(question, program.bodies[rule], at, calls.begin(rule, at, none)))
  }

  prove program.is_valid_op(Int(id))
  unfold question.answer(id, at, calls, recovers)
  prove rule < program.bodies.size and rule < program.cycles.size
  prove fresh_answer(question, CacheKey.new(:rule(rule), recovers), at)
    == question.grown(rule, none, at, :outermost, recovers).raised(question.levels(rule))
  level = op_level(program, id) - 1
  if program.cycles[rule] is some(cycle) {
    if not has_call_in_cycle(seeds, cycle, at) {
      other_cycles_are_above(later, seeds, cycle, at, level)
      rule_starts_afresh(question, rule, at, calls, recovers)
    }
  } else {
    levels_fall(calls.unread(), program, at, level, at, rule_level(program, rule))
    rule_starts_afresh(question, rule, at, calls, recovers)
    plain_rule_is_its_body(question, rule, at, calls, recovers)
  }
}

// A frame that caches an outcome has been promised the fresh one.
proof fn frame_remembers_fresh_answer(
  later: Hindsight,
  key: CacheKey,
  start: Mark,
  earlier: Failure,
  calls: Calls,
  recovers: Bool,
) {
  spec fresh = among(fresh_answer(later.question, key, start.position), calls)
  claim Frame.remember(key, start, earlier).turns(
    later,
    fresh.after(later.nodes(no_nodes), later.miss(no_failure), 0),
    recovers,
    fresh.after(later.nodes(start.built), later.miss(earlier), 0),
  )
}

// Once its count no longer matters, the rest of a repetition is what the cache holds for it.
proof fn repetition_is_fresh(
  question: Question,
  number: Size,
  count: Size,
  at: Size,
  calls: Calls,
  recovers: Bool,
) {
  spec repetition = question.program.repetitions[number]
  spec key = CacheKey.new(:rest_of_repetition(number), recovers)

  require number < question.program.repetitions.size
  require are_above(
    calls.unread(),
    question.program,
    at,
    op_level(question.program, repetition.item),
  )

  claim if count >= repetition.least and repetition.most is none {
    question.repeated(repetition, count, at, calls, recovers)
      == among(fresh_answer(question, key, at), calls)
  }

  if count >= repetition.least and repetition.most is none {
    repetition_starts_afresh(question, repetition, count, at, calls, recovers)
  }
}

// What a growing call's frame does with a match, in the terms that the machine uses.
proof fn growth_goes_on(later: Hindsight, machine: Machine, before: PieceId) {
  spec question = later.question
  spec seeds = machine.seeds.calls
  spec end = machine.mark()
  spec furthest = machine.furthest
  spec height = machine.height
  spec recovers = machine.recovery_blocks == 0
  spec seed = seeds[seeds.size - 1]
  spec outer = later.calls(seeds[..seeds.size - 1])
  spec miss = later.miss(furthest)
  spec given = Answer { found: later.found(end), furthest: miss, calls: later.calls(seeds), height }
  spec passed = Frame.grow(before).passes_on(later, given, recovers)
  spec is_longer = seed.longest is none or end.position > end_of(later.found(seed.longest))

  require not seeds.is_empty(), machine.was_on_course(later, :grow(before), :matched)

  claim leads_to_goal(later, machine.plan(), machine.stack, passed, machine.recovery_blocks)

  claim if is_longer and seed.was_read {
    seed.rule < question.program.bodies.size
      and Frame.grow(before).turns(
        later,
        question.answer(
          question.program.bodies[seed.rule],
          seed.start,
          outer.begin(seed.rule, seed.start, given.found),
          recovers,
        ).after(later.nodes(no_nodes), miss, height),
        recovers,
        passed,
      )
      and may_enter(
        question,
        question.program.bodies[seed.rule],
        seed.start,
        outer.begin(seed.rule, seed.start, given.found),
      )
  } else {
    last = if is_longer { end } else { seed.longest else end }
    passed == Answer {
      found: Match { end: last.position, nodes: later.nodes(before) + later.nodes(last.built) },
      furthest: miss,
      calls: outer,
      height,
    }
  }

  prove later.calls(seeds) == :inside(later.call(seed), outer)
  if is_longer and seed.was_read {
    frame_finishes_growth(
      later, seed.rule, given.found, seed.start, before, furthest, height, outer, recovers,
    )
    prove passed == question.grown(seed.rule, given.found, seed.start, outer, recovers)
      .after(later.nodes(before), miss, height)
  }
}

// What the meaning says of the ops that push no frame of their own.
proof fn leaves_mean(later: Hindsight, machine: Machine, id: OpId) {
  spec question = later.question
  spec start = machine.mark()
  spec earlier = machine.furthest
  spec height = machine.height
  spec calls = machine.calls(later)
  spec recovers = machine.recovery_blocks == 0
  spec at = start.position
  spec op = question.program.ops[id]
  spec miss = later.miss(earlier)
  spec answer = question.answer(id, at, calls, recovers)
  spec whole = answer.after(later.nodes(start.built), miss, height)

  require question.program.is_valid(), may_enter(question, id, at, calls)

  claim if op is :succeed {
    whole == Answer { found: later.found(start), furthest: miss, calls, height }
  }

  claim if op is :unless_break(item) {
    if is_section_break(at) {
      whole == Answer { found: later.found(start), furthest: miss, calls, height }
    } else {
      answer == question.answer(item, at, calls, recovers)
    }
  }

  claim if op is :refuse {
    whole == Answer {
      found: none,
      furthest: further(miss, Miss { position: at, is_expected: false }),
      calls,
      height,
    }
  }

  claim if op is :token(expectation) | :end_of_input(expectation) {
    end: Size? = if op is :token(_) {
      question.token_end(expectation, at)
    } else if at >= question.end {
      at
    } else {
      none
    }

    expectation < question.program.expectation_count
      and whole
        == if end is some(position) {
          Answer { found: later.found(Mark { ..start, position }), furthest: miss, calls, height }
        } else {
          Answer {
            found: none,
            furthest: further(miss, Miss {
              position: at,
              is_expected: expectation == question.expectation,
            }),
            calls,
            height,
          }
        }
  }

  claim if op is :recover(item, _) and not recovers {
    answer == question.answer(item, at, calls, recovers)
  }

  claim if op is :repeat(number) {
    question.program.repetitions.get(number) is some(repetition)
      and answer == question.repeated(repetition, 0, at, calls, recovers)
  }

  prove question.program.is_valid_op(Int(id))
  unfold question.answer(id, at, calls, recovers)
}

// How the outcome of a goal is read from a machine that has finished it.
pub proof fn outcome_is_reported(later: Hindsight, machine: Machine, is_match: Bool) {
  spec found = Match { end: machine.position, nodes: later.nodes(machine.built) }
  spec outcome = later.question.outcome(machine.goal, machine.may_recover)
  claim if machine.reports(later, is_match) {
    later.question.is_too_deep(machine.goal) == (machine.too_deep_at is not none)
  }

  claim if machine.reports(later, is_match) and machine.too_deep_at is none {
    if machine.rejection is some(rejection) {
      later.miss(rejection) == later.question.first_pass(machine.goal).furthest
        and if is_match and not is_whole(found) { outcome == found } else { outcome is none }
    } else {
      outcome == found
    }
  }
}

// These facts don't depend on the forest or the sets, so they outlast them.
proof fn ready_machine_knows_its_limit(later: Hindsight, question: Question, machine: Machine) {
  require machine.is_ready_for(question), later.question == question
  claim machine.depth_limit == question.depth_limit
    and are_too_deep(later.question, machine.dead_ends)

  own_hindsight(later.question, machine.forest, machine.sets)
}

proof fn first_pass_begins(later: Hindsight, machine: Machine) {
  spec goal = machine.goal

  require machine.remembers_rightly(later), Int(goal.id) < later.question.program.ops.size
  require machine.paused_at == goal.id, machine.stack == [Frame.retry(goal.id, goal.start)]
  require machine.seeds.calls.is_empty(), machine.position == goal.start, machine.built == no_nodes
  require machine.furthest == no_failure, machine.rejection is none, machine.too_deep_at is none
  require machine.depth == 0, machine.height == 0, machine.recovery_blocks == 1

  claim machine.is_ready(later)
}

// When the first pass fails, no calls are left, and the machine holds that pass's furthest miss.
proof fn first_pass_has_failed(later: Hindsight, machine: Machine, id: OpId, start: Size) {
  spec first = later.question.first_pass(machine.goal)
  spec second = later.question.answer(id, start, :outermost, true)
  claim if machine.was_on_course(later, :retry(id, start), :failed) {
    machine.stack.is_empty()
      and machine.goal == Goal { id, start }
      and machine.calls(later) == :outermost
      and machine.depth == 0
      and machine.too_deep_at is none
      and not later.question.is_too_deep(machine.goal)
      and first.found is none
      and first.furthest == later.miss(machine.furthest)
      and may_enter(later.question, id, start, :outermost)
  }

  claim second.after(later.nodes(no_nodes), later.miss(no_failure), 0) == second
}
