// What a program means, as plain recursion with no cache and no stack. Every rule is grown from a
// seed, whether or not it was found to be on a cycle. Nothing here is compiled. The machine is
// proved to give these answers, with its cache on or off.

part proofs/meaning, proofs/limit

import ./program { OpId, Program, Repetition, is_section_break }

// A program, all of its input, and any limit on depth.
pub spec data Question {
  program: Program,
  end: Size,
  // Where the token at a position ends, for each expectation and position at which there is one.
  token_ends: SpecMap<(Size, Size), Size>,
  depth_limit: Int?,
  // An answer says whether this is expected. Claims are about every question, so they cover each
  // expectation in turn.
  expectation: Size,
}

// Where an attempt failed, and whether the question's expectation would have let it go on.
pub spec data Miss { position: Int, is_expected: Bool } where position >= -1

pub spec type Kind = matched(Size) | skipped(Miss)

pub spec data Node { kind: Kind, start: Size, end: Size, descendant_count: Int }

// Each node comes before its descendants, as in a tree.
pub spec data Match { end: Size, nodes: List<Node> }

// A call in progress, and whether an inner call has been answered with its longest match.
pub spec data Call { rule: Size, start: Size, longest: Match?, was_read: Bool }

// The innermost call is first.
pub spec type Calls = outermost | inside(Call, Calls)

// Its height is the most calls of its own that were open at once, even in attempts that it gave up.
// An answer is worked out in full however high that is, and only a pass is held to the limit.
pub spec data Answer { found: Match?, furthest: Miss, calls: Calls, height: Int } where height >= 0

// An op to match, and where.
pub data Goal { id: OpId, start: Size }

// A goal is first tried as if there were no recovery points.
pub spec fn Question.first_pass(self, goal: Goal) -> Answer {
  claim result.calls == :outermost

  @answer(goal.id, goal.start, :outermost, false)
}

// What's found if that fails.
pub spec fn Question.second_pass(self, goal: Goal, may_recover: Bool) -> Match? {
  answer = @answer(goal.id, goal.start, :outermost, true)
  if may_recover and @allows(answer.height) { answer.found } else { none }
}

pub spec fn Question.allows(self, depth: Int) -> Bool {
  limit = @depth_limit else return true
  depth <= limit
}

pub spec fn Question.is_too_deep(self, goal: Goal) -> Bool { not @allows(@first_pass(goal).height) }

// The depth that a call of this rule adds. Without a limit, nothing is counted.
pub spec fn Question.levels(self, rule: Size) -> Size {
  Int(@depth_limit is not none and rule < @program.user_rule_count)
}

// What a parse returns a tree for. Otherwise it fails, either as too deep or with the first pass's
// furthest miss.
pub spec fn Question.outcome(self, goal: Goal, may_recover: Bool) -> Match? {
  opaque

  claim if result is some(found) {
    is_nested(found.nodes, goal.start, found.end) and found.end <= max(goal.start, @end)
  }

  // Recovery never invents an error for valid input, and never hides that input is invalid.
  claim if @is_too_deep(goal) {
    result is none
  } else if @first_pass(goal).found is none {
    result is none or (may_recover and not is_whole(result))
  } else {
    result is not none and is_whole(result)
  }

  if @is_too_deep(goal) { return none }
  if @first_pass(goal).found is some(valid) { return valid }
  recovered = @second_pass(goal, may_recover)
  if is_whole(recovered) { none } else { recovered }
}

// Whether each pass that a parse needs keeps within the limit.
pub spec fn Question.stays_within_limit(self, goal: Goal, may_recover: Bool) -> Bool {
  if @is_too_deep(goal) { return false }
  needs_second_pass = may_recover and @first_pass(goal).found is none
  not needs_second_pass or @allows(@answer(goal.id, goal.start, :outermost, true).height)
}

pub spec fn Question.unlimited(self) -> Question { Question { ..self, depth_limit: none } }

// Input that goes deeper than the limit never gets a tree. Any other gets the tree and the errors,
// or else the failure, that it gets with no limit.
pub proof fn limit_only_refuses(question: Question, goal: Goal, may_recover: Bool, nodes: [Node]) {
  spec free = question.unlimited()
  claim if question.stays_within_limit(goal, may_recover) {
    question.outcome(goal, may_recover) == free.outcome(goal, may_recover)
  } else {
    question.outcome(goal, may_recover) is none
  }

  claim question.first_pass(goal).furthest == free.first_pass(goal).furthest
  claim question.errors(goal, nodes) == free.errors(goal, nodes)
  claim not free.is_too_deep(goal)

  answer_ignores_limit(question, goal.id, goal.start, :outermost, false)
  answer_ignores_limit(question, goal.id, goal.start, :outermost, true)
  prove not free.is_too_deep(goal)
  prove if question.stays_within_limit(goal, may_recover)
      and question.first_pass(goal).found is none {
    question.second_pass(goal, may_recover) == free.second_pass(goal, may_recover)
  }

  prove if not question.stays_within_limit(goal, may_recover) and not question.is_too_deep(goal) {
    question.first_pass(goal).found is none and question.second_pass(goal, may_recover) is none
  }
}

// The errors of a goal's tree, as far as these nodes go. A skipped node refers to the last error
// that there is once it has been counted.
pub spec fn Question.errors(self, goal: Goal, nodes: [Node]) -> List<Miss> {
  claim result.is_empty() == every node in nodes { node.kind is :matched(_) }
  claim result.is_empty() or result[0] == @first_pass(goal).furthest

  node = nodes.last() else return []
  earlier = @errors(goal, nodes[..nodes.size - 1])
  :skipped(own) = node.kind else return earlier
  last = earlier.last() else return [@first_pass(goal).furthest]
  if own.position > last.position { earlier + [own] } else { earlier }
}

// The answer of the op `id` at a position.
pub spec fn Question.answer(self, id: OpId, at: Size, calls: Calls, recovers: Bool) -> Answer {
  decreases (
    max(@end - at, 0),
    calls.unread().idle_count(at, @program.bodies.size),
    2 * Int(id) + 1,
    0,
  )
  claim @is_plausible(result, at, calls)
  claim if not recovers and calls.unread().are_whole() { is_whole(result.found) }
  claim if result.furthest.is_expected { @is_absent_at(result.furthest.position) }
  claim if calls.unread().are_sound(self, at) {
    is_sound(result.found, at, @program.is_nullable(Int(id)))
  }

  if not @program.is_valid_op(Int(id)) { return missed(at, false, calls) }
  match @program.ops[id] {
    :succeed => matched(at, calls)
    :refuse => missed(at, false, calls)
    :token(expectation) => {
      if @token_end(expectation, at) is some(end) { return matched(end, calls) }
      missed(at, expectation == @expectation, calls)
    }
    :end_of_input(expectation) => {
      if at >= @end { matched(at, calls) } else { missed(at, expectation == @expectation, calls) }
    }
    :then(first, second) => {
      answer = @answer(first, at, calls, recovers)
      found = answer.found else return answer
      @answer(second, found.end, answer.calls, recovers)
        .after(found.nodes, answer.furthest, answer.height)
    }
    :either(first, second) => {
      answer = @answer(first, at, calls, recovers)
      if answer.found is not none { return answer }
      @answer(second, at, answer.calls, recovers).after([], answer.furthest, answer.height)
    }
    :repeat(number) => @repeated(@program.repetitions[number], 0, at, calls, recovers)
    :peek(item, should_match) => @answer(item, at, calls, false).peeked(at, should_match)
    :node(label, item) => @answer(item, at, calls, recovers).labeled(at, label)
    :describe(expectation, item) => {
      @answer(item, at, calls, recovers)
        .described(Miss { position: at, is_expected: expectation == @expectation })
    }
    :silence(item) => @answer(item, at, calls, recovers).silenced(at)
    :recover(item, fallback) => {
      answer = @answer(item, at, calls, recovers)
      if answer.found is not none or not recovers { return answer }
      @answer(fallback, at, answer.calls, false)
        .skipped(at, answer.furthest)
        .after([], answer.furthest, answer.height)
    }
    :advance(item) => @answer(item, at, calls, recovers).advanced(at)
    :unless_break(item) => {
      if is_section_break(at) { matched(at, calls) } else { @answer(item, at, calls, recovers) }
    }
    :call(rule) => {
      call = calls.find(rule, at)
        else return @grown(rule, none, at, calls, recovers).raised(@levels(rule))
      if call.longest is some(longest) and at <= longest.end <= max(at, @end) {
        Answer { found: longest, furthest: no_miss(), calls: calls.read(rule, at), height: 0 }
      } else {
        missed(at, false, calls.read(rule, at))
      }
    }
  }
}

// The rest of a repetition that has matched `count` times.
pub spec fn Question.repeated(
  self,
  repetition: Repetition,
  count: Int,
  at: Size,
  calls: Calls,
  recovers: Bool,
) -> Answer {
  decreases (
    max(@end - at, 0),
    calls.unread().idle_count(at, @program.bodies.size),
    2 * Int(repetition.item) + 2,
    0,
  )
  claim @is_plausible(result, at, calls)
  claim if not recovers and calls.unread().are_whole() { is_whole(result.found) }
  claim if result.furthest.is_expected { @is_absent_at(result.furthest.position) }
  claim if calls.unread().are_sound(self, at) and count >= 0 {
    is_sound(
      result.found,
      at,
      count > 0
        or repetition.least == 0
        or repetition.most == 0
        or @program.is_nullable(Int(repetition.item)),
    )
  }

  if repetition.most is some(most) and most == count { return matched(at, calls) }

  answer = @answer(repetition.item, at, calls, recovers)
  if answer.found is some(found) and found.end > at {
    rest = @repeated(repetition, count + 1, found.end, answer.calls, recovers)
    prove if calls.unread().are_sound(self, at) and count >= 0 {
      is_nested(found.nodes, at, found.end) and is_sound(rest.found, found.end, true)
    }

    proof longer_match_is_sound(found, rest, answer.furthest, answer.height, at)
    return rest.after(found.nodes, answer.furthest, answer.height)
  }

  if count < repetition.least {
    answer
  } else {
    Answer { ..answer, found: Match { end: at, nodes: [] } }
  }
}

// Runs a rule with `longest` standing for its inner calls, and again while that's bettered.
pub spec fn Question.grown(
  self,
  rule: Size,
  longest: Match?,
  at: Size,
  calls: Calls,
  recovers: Bool,
) -> Answer {
  require rule < @program.bodies.size
  decreases (
    max(@end - at, 0),
    calls.unread().begin(rule, at, none).idle_count(at, @program.bodies.size),
    2 * Int(@program.bodies[rule]) + 2,
    max(max(at, @end) - end_of(longest), 0),
  )
  claim if longest is none or at <= end_of(longest) <= max(at, @end) {
    @is_plausible(result, at, calls)
  }

  claim if not recovers and calls.unread().are_whole() and is_whole(longest) {
    is_whole(result.found)
  }

  claim if result.furthest.is_expected { @is_absent_at(result.furthest.position) }
  claim if calls.unread().begin(rule, at, longest).are_sound(self, at) {
    is_sound(result.found, at, @program.is_nullable(Int(@program.bodies[rule])))
  }

  answer = @answer(@program.bodies[rule], at, calls.begin(rule, at, longest), recovers)
  outer = answer.calls.outer()
  if end_of(answer.found) <= end_of(longest) {
    return Answer { ..answer, found: longest, calls: outer }
  }

  if not answer.calls.was_read() { return Answer { ..answer, calls: outer } }
  @grown(rule, answer.found, at, outer, recovers).after([], answer.furthest, answer.height)
}

// An answer stays between its start and the input's end, and a failure is never without a position.
pub spec fn Question.is_plausible(self, answer: Answer, at: Size, calls: Calls) -> Bool {
  last = max(at, @end)
  has_position = at <= answer.furthest.position <= last
  answer.calls.unread() == calls.unread()
    and if answer.found is some(found) {
      at <= found.end <= last and (has_position or answer.furthest == no_miss())
    } else {
      has_position
    }
}

// Each node lies between `start` and `end`, inside its ancestors, and after every other node that
// comes before it.
pub spec fn is_nested(nodes: [Node], start: Int, end: Int) -> Bool {
  opaque
  start <= end and every i, node in nodes {
    start <= node.start <= node.end <= end
      and 0 <= node.descendant_count < nodes.size - i
      and every j in i + 1..nodes.size {
        if j <= i + node.descendant_count {
          node.start <= nodes[j].start and nodes[j].end <= node.end
        } else {
          node.end <= nodes[j].start
        }
      }
  }
}

// A match has nested spans, and only consumes nothing if it's known that it may.
pub spec fn is_sound(found: Match?, at: Size, is_nullable: Bool) -> Bool {
  known = found else return true
  is_nested(known.nodes, at, known.end) and (known.end > at or (known.end == at and is_nullable))
}

// No call starts before its caller or after `at`, and each one's longest match is sound.
pub spec fn Calls.are_sound(self, question: Question, at: Size) -> Bool {
  :inside(call, outer) = self else return true
  program = question.program
  body = program.bodies.get(call.rule) else return false
  call.start <= at
    and end_of(call.longest) <= max(call.start, question.end)
    and is_sound(call.longest, call.start, program.is_nullable(Int(body)))
    and outer.are_sound(question, call.start)
}

// Whether a match skipped nothing, and so has no errors.
pub spec fn is_whole(found: Match?) -> Bool {
  opaque
  known = found else return true
  every node in known.nodes { node.kind is :matched(_) }
}

pub spec fn Calls.are_whole(self) -> Bool {
  :inside(call, outer) = self else return true
  is_whole(call.longest) and outer.are_whole()
}

// If the question's expectation is a class of tokens, the input has no such token at this position.
pub spec fn Question.is_absent_at(self, position: Int) -> Bool {
  opaque
  is_class = every op in @program.ops {
    not (op is :describe(number, _) | :end_of_input(number) and number == @expectation)
  }

  not is_class or (Size.of(position) is some(at) and @token_end(@expectation, at) is none)
}

pub spec fn Question.token_end(self, expectation: Size, at: Size) -> Size? {
  end = try @token_ends.get((expectation, at))
  if at < end <= @end { end } else { none }
}

pub spec fn no_miss() -> Miss { Miss { position: -1, is_expected: false } }

// The further of two misses. At one position, it expects what either did.
pub spec fn further(a: Miss, b: Miss) -> Miss {
  position = max(a.position, b.position)
  is_expected =
    (a.position == position and a.is_expected) or (b.position == position and b.is_expected)
  Miss { position, is_expected }
}

pub spec fn end_of(found: Match?) -> Int {
  if found is some(known) { known.end } else { -1 }
}

pub spec fn matched(end: Size, calls: Calls) -> Answer {
  Answer { found: Match { end, nodes: [] }, furthest: no_miss(), calls, height: 0 }
}

pub spec fn missed(position: Size, is_expected: Bool, calls: Calls) -> Answer {
  Answer { found: none, furthest: Miss { position, is_expected }, calls, height: 0 }
}

// Adds the nodes, the furthest miss and the height of what came before.
pub spec fn Answer.after(self, nodes: List<Node>, earlier: Miss, earlier_height: Int) -> Answer {
  furthest = further(earlier, @furthest)
  height = max(earlier_height, @height)
  found = @found else return Answer { ..self, furthest, height }
  Answer {
    found: Match { end: found.end, nodes: nodes + found.nodes },
    furthest,
    calls: @calls,
    height,
  }
}

// The same answer, as it's seen from some levels of rules further up.
pub spec fn Answer.raised(self, levels: Size) -> Answer {
  Answer { ..self, height: @height + levels }
}

pub spec fn Answer.with_height_of(self, other: Answer) -> Answer {
  Answer { ..self, height: other.height }
}

// A lookahead leaves no nodes and no misses. If it isn't satisfied, it misses where it stands.
pub spec fn Answer.peeked(self, at: Size, should_match: Bool) -> Answer {
  is_satisfied = (@found is not none) == should_match
  verdict = if is_satisfied { matched(at, @calls) } else { missed(at, false, @calls) }
  verdict.with_height_of(self)
}

pub spec fn Answer.labeled(self, start: Size, label: Size) -> Answer {
  found = @found else return self
  node = Node { kind: :matched(label), start, end: found.end, descendant_count: found.nodes.size }
  Answer { ..self, found: Match { end: found.end, nodes: [node] + found.nodes } }
}

pub spec fn Answer.described(self, description: Miss) -> Answer {
  if @furthest.position == description.position {
    Answer { ..self, furthest: description }
  } else {
    self
  }
}

pub spec fn Answer.silenced(self, at: Size) -> Answer {
  if @found is none { return missed(at, false, @calls).with_height_of(self) }
  Answer { ..self, furthest: no_miss() }
}

// What a fallback matches becomes one node, which holds its own failure.
pub spec fn Answer.skipped(self, start: Size, cause: Miss) -> Answer {
  found = @found else return self
  node = Node { kind: :skipped(cause), start, end: found.end, descendant_count: 0 }
  Answer { ..self, found: Match { end: found.end, nodes: [node] } }
}

pub spec fn Answer.advanced(self, start: Size) -> Answer {
  if @found is none or end_of(@found) > start { return self }
  missed(start, false, @calls).after([], @furthest, @height)
}

pub spec fn Calls.begin(self, rule: Size, start: Size, longest: Match?) -> Calls {
  :inside(Call { rule, start, longest, was_read: false }, self)
}

pub spec fn Calls.outer(self) -> Calls {
  if self is :inside(_, outer) { outer } else { self }
}

pub spec fn Calls.was_read(self) -> Bool { self is :inside(call, _) and call.was_read }

// The call of a rule that started at the current position. No call starts before its caller.
pub spec fn Calls.find(self, rule: Size, at: Size) -> Call? {
  :inside(call, outer) = self else return none
  if call.start < at { none } else if call.rule == rule { call } else { outer.find(rule, at) }
}

// Notes that the call which `find` finds has been read.
pub spec fn Calls.read(self, rule: Size, at: Size) -> Calls {
  claim result.unread() == @unread()

  :inside(call, outer) = self else return self
  if call.start < at { return self }
  if call.rule == rule {
    :inside(Call { ..call, was_read: true }, outer)
  } else {
    :inside(call, outer.read(rule, at))
  }
}

pub spec fn Calls.unread(self) -> Calls {
  :inside(call, outer) = self else return self
  :inside(Call { ..call, was_read: false }, outer.unread())
}

// How many of the first `count` rules have no call at this position. It's why the recursion ends.
pub spec fn Calls.idle_count(self, at: Size, count: Size) -> Int {
  claim result >= 0

  if count == 0 { return 0 }
  @idle_count(at, count - 1) + Int(@find(count - 1, at) is none)
}
