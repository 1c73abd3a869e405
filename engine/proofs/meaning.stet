// The lemmas behind the claims in meaning.stet.

part of meaning

proof fn flags_hide_no_call(calls: Calls, rule: Size, at: Size) {
  about calls.find(rule, at)
  claim (calls.unread().find(rule, at) is none) == (calls.find(rule, at) is none)
}

proof fn one_less_is_idle(calls: Calls, rule: Size, at: Size, longest: Match?, count: Size) {
  about calls.begin(rule, at, longest).idle_count(at, count)
  claim calls.begin(rule, at, longest).idle_count(at, count)
    == calls.idle_count(at, count) - Int(rule < count and calls.find(rule, at) is none)
}

proof fn nothing_is_nested(start: Int, end: Int) {
  about is_nested([], start, end)
  claim is_nested([], start, end) == (start <= end)
}

proof fn joined_runs_are_nested(first: [Node], second: [Node], start: Int, middle: Int, end: Int) {
  about is_nested(first, start, middle), is_nested(second, middle, end)

  require is_nested(first, start, middle), is_nested(second, middle, end)

  claim is_nested(first + second, start, end)
}

proof fn a_parent_is_nested(answer: Answer, start: Size, label: Size, is_nullable: Bool) {
  about is_sound(answer.labeled(start, label).found, start, is_nullable)

  require is_sound(answer.found, start, is_nullable)

  claim is_sound(answer.labeled(start, label).found, start, is_nullable)
}

proof fn found_call_is_sound(calls: Calls, question: Question, rule: Size, at: Size) {
  about calls.find(rule, at), calls.unread().are_sound(question, at)

  require calls.unread().are_sound(question, at)

  claim if calls.find(rule, at) is some(call) {
    rule < question.program.bodies.size
      and is_sound(
        call.longest,
        at,
        question.program.is_nullable(Int(question.program.bodies[rule])),
      )
      and end_of(call.longest) <= max(at, question.end)
  }
}

proof fn found_call_is_whole(calls: Calls, rule: Size, at: Size) {
  about calls.find(rule, at), calls.unread().are_whole()

  require calls.unread().are_whole()

  claim if calls.find(rule, at) is some(call) { is_whole(call.longest) }
}

pub proof fn later_calls_are_sound(calls: Calls, question: Question, at: Size, later: Size) {
  about calls.are_sound(question, at), calls.are_sound(question, later)

  require calls.are_sound(question, at), at <= later

  claim calls.are_sound(question, later)
}

pub proof fn nothing_came_before(answer: Answer, nodes: List<Node>, earlier: Miss, height: Int) {
  about answer.after(nodes, earlier, height)
  claim if nodes.is_empty() and earlier == no_miss() and height == 0 {
    answer.after(nodes, earlier, height) == answer
  }
}

// A match that has consumed something is sound with any sound match after it.
proof fn longer_match_is_sound(first: Match, rest: Answer, earlier: Miss, height: Int, at: Size) {
  claim if first.end > at
      and is_nested(first.nodes, at, first.end)
      and is_sound(rest.found, first.end, true) {
    is_sound(rest.after(first.nodes, earlier, height).found, at, false)
  }
}
