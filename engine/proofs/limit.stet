// Proves that a limit on depth changes nothing about an answer but its height.

part of meaning

spec fn Answer.flat(self) -> Answer { Answer { ..self, height: 0 } }

proof fn answer_ignores_limit(
  question: Question,
  id: OpId,
  at: Size,
  calls: Calls,
  recovers: Bool,
) {
  decreases (
    max(question.end - at, 0),
    calls.unread().idle_count(at, question.program.bodies.size),
    2 * Int(id) + 1,
    0,
  )

  spec is_same = question.unlimited().answer(id, at, calls, recovers)
    == question.answer(id, at, calls, recovers).flat()
  claim is_same

  unfold question.answer(id, at, calls, recovers)
  unfold question.unlimited().answer(id, at, calls, recovers)
  if not question.program.is_valid_op(Int(id)) { return }
  op = question.program.ops[id]
  if op is :then(first, second) {
    answer_ignores_limit(question, first, at, calls, recovers)
    answer = question.answer(first, at, calls, recovers)
    if answer.found is some(found) {
      answer_ignores_limit(question, second, found.end, answer.calls, recovers)
    }

    prove is_same
  } else if op is :either(first, second) | :recover(first, second) {
    answer_ignores_limit(question, first, at, calls, recovers)
    answer = question.answer(first, at, calls, recovers)
    answer_ignores_limit(question, second, at, answer.calls, recovers and op is :either(_, _))
    prove is_same
  } else if op is :peek(item, _) {
    answer_ignores_limit(question, item, at, calls, false)
    prove is_same
  } else if op is :node(_, item)
      | :describe(_, item)
      | :silence(item)
      | :advance(item)
      | :unless_break(item) {
    answer_ignores_limit(question, item, at, calls, recovers)
    prove is_same
  } else if op is :repeat(number) {
    repetition_ignores_limit(question, question.program.repetitions[number], 0, at, calls, recovers)
    prove is_same
  } else if op is :call(rule) and calls.find(rule, at) is none {
    growth_ignores_limit(question, rule, none, at, calls, recovers)
    prove is_same
  }
}

proof fn repetition_ignores_limit(
  question: Question,
  repetition: Repetition,
  count: Int,
  at: Size,
  calls: Calls,
  recovers: Bool,
) {
  decreases (
    max(question.end - at, 0),
    calls.unread().idle_count(at, question.program.bodies.size),
    2 * Int(repetition.item) + 2,
    0,
  )
  claim question.unlimited().repeated(repetition, count, at, calls, recovers)
    == question.repeated(repetition, count, at, calls, recovers).flat()

  answer_ignores_limit(question, repetition.item, at, calls, recovers)
  answer = question.answer(repetition.item, at, calls, recovers)
  if answer.found is some(found) and found.end > at {
    repetition_ignores_limit(question, repetition, count + 1, found.end, answer.calls, recovers)
  }
}

proof fn growth_ignores_limit(
  question: Question,
  rule: Size,
  longest: Match?,
  at: Size,
  calls: Calls,
  recovers: Bool,
) {
  require rule < question.program.bodies.size
  decreases (
    max(question.end - at, 0),
    calls.unread().begin(rule, at, none).idle_count(at, question.program.bodies.size),
    2 * Int(question.program.bodies[rule]) + 2,
    max(max(at, question.end) - end_of(longest), 0),
  )
  claim question.unlimited().grown(rule, longest, at, calls, recovers)
    == question.grown(rule, longest, at, calls, recovers).flat()

  body = question.program.bodies[rule]
  answer_ignores_limit(question, body, at, calls.begin(rule, at, longest), recovers)
  answer = question.answer(body, at, calls.begin(rule, at, longest), recovers)
  prove answer.calls.unread() == calls.unread().begin(rule, at, longest)
  prove answer.calls is :inside(_, _) and answer.calls.outer().unread() == calls.unread()
  if end_of(answer.found) > end_of(longest) {
    growth_ignores_limit(question, rule, answer.found, at, answer.calls.outer(), recovers)
  }
}
