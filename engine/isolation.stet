// Proves that an answer doesn't depend on the calls in progress that it can't reach. That's why an
// outcome that was cached in one place is right in another. Nothing here is compiled.

import ./meaning { Answer, Calls, Match, Question, end_of }
import ./program { OpId, Program, Repetition }

// Levels never rise until something is consumed. A rule that's on no cycle has a level of its own,
// above its body's.
pub spec fn op_level(program: Program, id: OpId) -> Int { 2 * program.rank(Int(id)) }

pub spec fn rule_level(program: Program, rule: Size) -> Int {
  body = program.bodies.get(rule) else return 0
  op_level(program, body) + Int(program.cycles.get(rule) is some(none))
}

// Whether every call started before this position, or else is above this level.
pub spec fn are_above(calls: Calls, program: Program, at: Size, level: Int) -> Bool {
  :inside(call, outer) = calls else return true
  call.start < at
    or (call.start == at
      and rule_level(program, call.rule) > level
      and are_above(outer, program, at, level))
}

pub spec fn stacked(inner: Calls, outer: Calls) -> Calls {
  :inside(call, rest) = inner else return outer
  :inside(call, stacked(rest, outer))
}

// The same answer, with more calls in progress around it.
pub spec fn within(answer: Answer, outer: Calls) -> Answer {
  Answer { ..answer, calls: stacked(answer.calls, outer) }
}

pub proof fn levels_fall(
  calls: Calls,
  program: Program,
  at: Size,
  level: Int,
  later: Size,
  lower: Int,
) {
  about are_above(calls, program, at, level), are_above(calls, program, later, lower)

  require are_above(calls, program, at, level), later > at or (later == at and lower <= level)

  claim are_above(calls, program, later, lower)
}

pub proof fn calls_above_are_not_read(
  inner: Calls,
  outer: Calls,
  program: Program,
  rule: Size,
  at: Size,
) {
  require are_above(outer, program, at, rule_level(program, rule))
  claim stacked(inner, outer).find(rule, at) == inner.find(rule, at)
  claim stacked(inner, outer).read(rule, at) == stacked(inner.read(rule, at), outer)
}

pub proof fn answer_is_isolated(
  question: Question,
  id: OpId,
  at: Size,
  inner: Calls,
  outer: Calls,
  recovers: Bool,
) {
  require inner.unread().are_sound(question, at)
  require are_above(outer, question.program, at, op_level(question.program, id))
  decreases (
    max(question.end - at, 0),
    inner.unread().idle_count(at, question.program.bodies.size),
    2 * Int(id) + 1,
    0,
  )
  claim question.answer(id, at, stacked(inner, outer), recovers)
    == within(question.answer(id, at, inner, recovers), outer)

  if not question.program.is_valid_op(Int(id)) { return }
  op = question.program.ops[id]
  is_isolated = question.answer(id, at, stacked(inner, outer), recovers)
    == within(question.answer(id, at, inner, recovers), outer)
  if op is :then(first, second) {
    answer_is_isolated(question, first, at, inner, outer, recovers)
    answer = question.answer(first, at, inner, recovers)
    if answer.found is some(found) {
      answer_is_isolated(question, second, found.end, answer.calls, outer, recovers)
    }

    prove is_isolated
  } else if op is :either(first, second) | :recover(first, second) {
    answer_is_isolated(question, first, at, inner, outer, recovers)
    calls = question.answer(first, at, inner, recovers).calls
    answer_is_isolated(question, second, at, calls, outer, recovers and op is :either(_, _))
    prove is_isolated
  } else if op is :peek(item, _) {
    answer_is_isolated(question, item, at, inner, outer, false)
    prove is_isolated
  } else if op is :node(_, item)
      | :describe(_, item)
      | :silence(item)
      | :advance(item)
      | :unless_break(item) {
    answer_is_isolated(question, item, at, inner, outer, recovers)
    prove is_isolated
  } else if op is :repeat(number) {
    repetition_is_isolated(
      question,
      question.program.repetitions[number],
      0,
      at,
      inner,
      outer,
      recovers,
    )
    prove is_isolated
  } else if op is :call(rule) {
    calls_above_are_not_read(inner, outer, question.program, rule, at)
    if inner.find(rule, at) is none {
      growth_is_isolated(question, rule, none, at, inner, outer, recovers)
    }

    prove is_isolated
  }
}

pub proof fn repetition_is_isolated(
  question: Question,
  repetition: Repetition,
  count: Int,
  at: Size,
  inner: Calls,
  outer: Calls,
  recovers: Bool,
) {
  require inner.unread().are_sound(question, at)
  require are_above(outer, question.program, at, op_level(question.program, repetition.item))
  decreases (
    max(question.end - at, 0),
    inner.unread().idle_count(at, question.program.bodies.size),
    2 * Int(repetition.item) + 2,
    0,
  )
  claim question.repeated(repetition, count, at, stacked(inner, outer), recovers)
    == within(question.repeated(repetition, count, at, inner, recovers), outer)

  answer_is_isolated(question, repetition.item, at, inner, outer, recovers)
  answer = question.answer(repetition.item, at, inner, recovers)
  if answer.found is some(found) and found.end > at {
    repetition_is_isolated(
      question,
      repetition,
      count + 1,
      found.end,
      answer.calls,
      outer,
      recovers,
    )
  }
}

pub proof fn growth_is_isolated(
  question: Question,
  rule: Size,
  longest: Match?,
  at: Size,
  inner: Calls,
  outer: Calls,
  recovers: Bool,
) {
  require inner.unread().begin(rule, at, longest).are_sound(question, at),
    rule < question.program.bodies.size
  require are_above(
    outer,
    question.program,
    at,
    op_level(question.program, question.program.bodies[rule]),
  )
  decreases (
    max(question.end - at, 0),
    inner.unread().begin(rule, at, none).idle_count(at, question.program.bodies.size),
    2 * Int(question.program.bodies[rule]) + 2,
    max(max(at, question.end) - end_of(longest), 0),
  )
  claim question.grown(rule, longest, at, stacked(inner, outer), recovers)
    == within(question.grown(rule, longest, at, inner, recovers), outer)

  body = question.program.bodies[rule]
  answer_is_isolated(question, body, at, inner.begin(rule, at, longest), outer, recovers)
  answer = question.answer(body, at, inner.begin(rule, at, longest), recovers)
  prove stacked(inner, outer).begin(rule, at, longest)
    == stacked(inner.begin(rule, at, longest), outer)
  prove answer.calls.unread() == inner.unread().begin(rule, at, longest)
  prove answer.calls is :inside(_, _) and answer.calls.outer().unread() == inner.unread()
  prove stacked(answer.calls, outer).outer() == stacked(answer.calls.outer(), outer)
  prove stacked(answer.calls, outer).was_read() == answer.calls.was_read()
  if end_of(answer.found) > end_of(longest) {
    growth_is_isolated(question, rule, answer.found, at, answer.calls.outer(), outer, recovers)
  }
}

// The same answer, with these calls in progress.
pub spec fn among(answer: Answer, calls: Calls) -> Answer { Answer { ..answer, calls } }

pub proof fn flags_change_no_level(calls: Calls, program: Program, at: Size, level: Int) {
  claim are_above(calls.unread(), program, at, level) == are_above(calls, program, at, level)
}

// If nothing on a rule's cycle is growing here, the rule does what it would from a fresh start.
pub proof fn rule_starts_afresh(
  question: Question,
  rule: Size,
  at: Size,
  calls: Calls,
  recovers: Bool,
) {
  require rule < question.program.bodies.size
  require are_above(calls.unread(), question.program, at, rule_level(question.program, rule))
  claim calls.find(rule, at) is none
  claim question.grown(rule, none, at, calls, recovers)
    == among(question.grown(rule, none, at, :outermost, recovers), calls)

  flags_change_no_level(calls, question.program, at, rule_level(question.program, rule))
  growth_is_isolated(question, rule, none, at, :outermost, calls, recovers)
}

// A rule that's on no cycle needs no seed.
pub proof fn plain_rule_is_its_body(
  question: Question,
  rule: Size,
  at: Size,
  calls: Calls,
  recovers: Bool,
) {
  require rule < question.program.bodies.size, question.program.cycles.get(rule) is some(none)
  require are_above(calls.unread(), question.program, at, rule_level(question.program, rule))
  claim question.grown(rule, none, at, calls, recovers)
    == question.answer(question.program.bodies[rule], at, calls, recovers)

  body = question.program.bodies[rule]
  flags_change_no_level(calls, question.program, at, rule_level(question.program, rule))
  answer_is_isolated(question, body, at, :outermost, calls, recovers)
  answer_is_isolated(question, body, at, :outermost, calls.begin(rule, at, none), recovers)
}

// Once a repetition has enough matches, and has no upper limit, their number doesn't matter.
pub proof fn count_is_ignored(
  question: Question,
  repetition: Repetition,
  count: Int,
  other_count: Int,
  at: Size,
  calls: Calls,
  recovers: Bool,
) {
  require repetition.most is none, count >= repetition.least, other_count >= repetition.least
  decreases max(question.end - at, 0)
  claim question.repeated(repetition, count, at, calls, recovers)
    == question.repeated(repetition, other_count, at, calls, recovers)

  answer = question.answer(repetition.item, at, calls, recovers)
  if answer.found is some(found) and found.end > at {
    count_is_ignored(
      question,
      repetition,
      count + 1,
      other_count + 1,
      found.end,
      answer.calls,
      recovers,
    )
  }
}

// So the rest of it does what it would from a fresh start.
pub proof fn repetition_starts_afresh(
  question: Question,
  repetition: Repetition,
  count: Int,
  at: Size,
  calls: Calls,
  recovers: Bool,
) {
  require repetition.most is none, count >= repetition.least
  require are_above(
    calls.unread(),
    question.program,
    at,
    op_level(question.program, repetition.item),
  )
  claim question.repeated(repetition, count, at, calls, recovers)
    == among(question.repeated(repetition, repetition.least, at, :outermost, recovers), calls)

  flags_change_no_level(calls, question.program, at, op_level(question.program, repetition.item))
  count_is_ignored(question, repetition, count, repetition.least, at, calls, recovers)
  repetition_is_isolated(question, repetition, repetition.least, at, :outermost, calls, recovers)
}
