// A slow, plain parser that's written from the README's rules, and shares no code with the package.
// It has no cache, grows every rule whether or not it's left-recursive, and lists every failed
// attempt so as to pick the furthest at the end.

import ./letters { Label }

pub type Expression =
  | letter(Char)
  | spelled(Text)  // A literal, or a run of these tokens.
  | counted        // A run of a digit and that many more tokens.
  | through(Char)  // A run that ends at the first such token.
  | anything
  | end
  | all_of(List<Expression>)
  | first_of(List<Expression>)
  | times(Expression, Size, Size?)
  | listed(Expression, Expression)  // Items, and what's between them.
  | past(Expression)                // Everything up to the end of its first match.
  | until(Expression, Expression)   // Groups and single tokens, and the stop that ends them.
  | ahead(Expression, Bool)
  | call(Label)
  | labeled(Label, Expression)
  | described(Label, Expression)
  | hushed(Expression)
  | rescued(Expression, Expression)
  | nonempty(Expression)  // Only for a stream's messages.

pub data Definition { body: Expression, is_inline: Bool }

// What was expected is in the order that the grammar first mentions it.
pub data Complaint { position: Int, expected: List<Text> }

// A tree comes with its errors, and the index of each skipped node's error.
pub type Report = parsed(Text, List<Complaint>, List<Int>) | refused(Complaint) | too_deep(Int)

// What the positions in a report count.
pub type Unit = letters | bytes

// A few grammars take the model exponential time.
pub data TooSlow {}

// The position of a call that's past the limit.
data TooDeep { position: Int }

data Attempt { position: Int, expected: Text? }

// It has each skipped node's own failure.
data Match { end: Int, nodes: List<Text> = [], failures: List<Complaint> = [] }
data Answer { found: Match?, attempts: List<Attempt> = [] }

type Model {
  rules: List<Definition>,
  input: List<Char>,
  unit: Unit,
  depth_limit: Int?,
  // It has every call that's open, so its size is the depth.
  growing: Map<(Label, Int), Match?> = Map(),
  may_recover: Bool = false,
  steps_left: Int = 200_000,
  // The furthest position at which it has looked for a letter or for the end.
  last_look: Int = 0,
}

// Parses the whole input. The rules are in the order of their labels, and the parse starts at s.
pub fn report(
  rules: [Definition],
  input: Str,
  unit: Unit = :letters,
  depth_limit: Int? = none,
) -> Report {
  attempt_goal(rules, input, unit, depth_limit, :all_of([root_of(rules), :end]), 0).0
}

// Reads messages from all of the input, and skips one letter after each failure.
pub fn messages(rules: [Definition], input: Str, depth_limit: Int?) -> List<Report> {
  var reports = List<Report>(), at = 0
  while at < input.char_count() {
    (outcome, end) =
      attempt_goal(rules, input, :letters, depth_limit, :nonempty(root_of(rules)), at)
    reports.push(outcome)
    at = end else (at + 1)
  }

  reports
}

// How many letters settle the first message or failure. The end of the input counts as one more.
pub fn letters_needed(rules: [Definition], input: Str, depth_limit: Int?) -> Int {
  var model = Model { rules, input: input.char_list(), unit: :letters, depth_limit }
  goal = Expression.nonempty(root_of(rules))
  is_settled = (model.answer(goal, 0).found is not none) catch TooDeep(_) { true }
  if not is_settled {
    model.may_recover = true
    _ = model.answer(goal, 0) catch TooDeep(_) {}
  }

  model.last_look + 1
}

fn root_of(rules: [Definition]) -> Expression {
  if rules[0].is_inline { :labeled(:s, :call(:s)) } else { :call(:s) }
}

// Also returns where the match ends.
fn attempt_goal(
  rules: [Definition],
  input: Str,
  unit: Unit,
  depth_limit: Int?,
  goal: Expression,
  at: Int,
) -> (Report, Int?) {
  var first = Model { rules, input: input.char_list(), unit, depth_limit }
  answer = first.answer(goal, at) catch TooDeep(call) { return (:too_deep(call.position), none) }
  if answer.found is some(valid) { return (:parsed(valid.nodes.join(", "), [], []), valid.end) }

  failure = first.complaint(answer.attempts)
  var second = Model { rules, input: input.char_list(), unit, depth_limit, may_recover: true }
  retried = second.answer(goal, at) catch TooDeep(_) { return (:refused(failure), none) }
  if retried.found is some(found) and not found.failures.is_empty() {
    return (recovered(found, failure), found.end)
  }

  (:refused(failure), none)
}

fn recovered(found: Match, without_recovery: Complaint) -> Report {
  var errors: List<Complaint> = [without_recovery], indexes: List<Int> = [0]
  for own in found.failures[1..] {
    if errors.all(listed => listed.position < own.position) { errors.push(own) }
    indexes.push(errors.size - 1)
  }

  :parsed(found.nodes.join(", "), errors, indexes)
}

fn furthest_position(attempts: [Attempt]) -> Int? { attempts.map(each => each.position).max() }

// The model works in letters, and only converts a position to report it.
fn Model.place(self, at: Int) -> Int {
  match @unit {
    :letters => at
    :bytes => @input[..at].sum(c => c.utf8_size())
  }
}

fn Model.span(self, start: Int, end: Int) -> Text { "{@place(start)}..{@place(end)}" }

fn Model.complaint(self, attempts: [Attempt]) -> Complaint {
  position = furthest_position(attempts) else panic("a failure has an attempt")
  expected = attempts.filter(each => each.position == position).filter_map(each => each.expected)
  mentioned = mentions(:all_of(@rules.map(definition => definition.body) + [:end]))
  Complaint {
    position: @place(position),
    expected: Set.of(expected).keys().sorted_by(name => {
      mentioned.find(name) else panic("only what's mentioned is expected")
    }),
  }
}

// Names all that an expression could expect, from left to right.
fn mentions(expression: Expression) -> List<Text> {
  match expression {
    :letter(c) => ["{c}"]
    :spelled(text) => [`"` + text + `"`]
    :counted => ["counted"]
    :through(c) => ["...{c}"]
    :anything => ["anything"]
    :end => ["end of input"]
    :call(_) => []
    :all_of(items) | :first_of(items) => items.flat_map(item => mentions(item))
    :times(item, _, _) | :ahead(item, _) | :labeled(_, item) | :hushed(item) | :nonempty(item) =>
      mentions(item)
    :described(label, item) => ["{label}"] + mentions(item)
    :listed(first, second) | :rescued(first, second) => mentions(first) + mentions(second)
    :past(stop) => mentions(stop) + mentions(:anything)
    :until(group, stop) => mentions(stop) + mentions(group) + mentions(:anything)
  }
}

fn matched(end: Int) -> Answer { Answer { found: Match { end } } }

fn missed(position: Int, expected: Text?) -> Answer {
  Answer { found: none, attempts: [Attempt { position, expected }] }
}

fn Model.answer(edit self, expression: Expression, at: Int) -> Answer fails TooSlow | TooDeep {
  if @steps_left == 0 { fail TooSlow {} }
  @steps_left -= 1
  if expression is :letter(_) | :anything | :end { @last_look = max(@last_look, at) }

  match expression {
    :letter(c) => if @input.get(at) == c { matched(at + 1) } else { missed(at, "{c}") }
    :spelled(text) => {
      letters = text.char_list()
      is_there = @input[at..].first_items(letters.size) == letters
      if is_there { matched(at + letters.size) } else { missed(at, `"` + text + `"`) }
    }
    :counted => {
      count = @input.get(at)?.to_digit(10) else return missed(at, "counted")
      if at + count < @input.size { matched(at + 1 + count) } else { missed(at, "counted") }
    }
    :through(c) => {
      if @input[at..].find(c) is some(gap) { matched(at + gap + 1) } else { missed(at, "...{c}") }
    }
    :anything => if at < @input.size { matched(at + 1) } else { missed(at, "anything") }
    :end => if at == @input.size { matched(at) } else { missed(at, "end of input") }
    :all_of(items) => @all_of(items, at)
    :first_of(items) => @first_of(items, at)
    :times(item, least, most) => @times(item, least, most, at)
    :listed(item, separator) => @all_of([item, :times(:all_of([separator, item]), 0, none)], at)
    :past(stop) => {
      other = Expression.all_of([:ahead(stop, false), :anything])
      @all_of([:times(other, 0, none), :first_of([stop, :all_of([])])], at)
    }
    :until(group, stop) => @until(group, stop, at)
    :ahead(item, should_match) => {
      did_match = @answer_strictly(item, at).found is not none
      if did_match == should_match { matched(at) } else { missed(at, none) }
    }
    :call(label) => @call(label, at)
    :labeled(label, item) => {
      var answer = @answer(item, at)
      if edit answer.found is some(found) {
        children = if found.nodes.is_empty() { "" } else { " ({found.nodes.join(", ")})" }
        found.nodes = ["{label} {@span(at, found.end)}{children}"]
      }

      answer
    }
    :described(label, item) => {
      answer = @answer(item, at)
      if furthest_position(answer.attempts) != at { return answer }
      Answer { found: answer.found, attempts: [Attempt { position: at, expected: "{label}" }] }
    }
    :hushed(item) => Answer { found: @answer(item, at).found else return missed(at, none) }
    :nonempty(item) => {
      answer = @answer(item, at)
      if answer.found?.end != at { return answer }
      Answer { found: none, attempts: answer.attempts + missed(at, none).attempts }
    }
    :rescued(item, fallback) => {
      answer = @answer(item, at)
      if answer.found is not none or not @may_recover { return answer }
      end = @answer_strictly(fallback, at).found?.end else return answer
      found = Match {
        end,
        nodes: ["<skipped> {@span(at, end)}"],
        failures: [@complaint(answer.attempts)],
      }

      Answer { found, attempts: answer.attempts }
    }
  }
}

fn Model.answer_strictly(edit self, expression: Expression, at: Int) -> Answer
    fails TooSlow | TooDeep {
  could_recover = replace(edit @may_recover, false)
  answer = @answer(expression, at)
  @may_recover = could_recover
  answer
}

fn Match.then(self, next: Match) -> Match {
  Match { end: next.end, nodes: @nodes + next.nodes, failures: @failures + next.failures }
}

fn Model.all_of(edit self, items: [Expression], at: Int) -> Answer fails TooSlow | TooDeep {
  var so_far = Match { end: at }, attempts = List<Attempt>()
  for item in items {
    answer = @answer(item, so_far.end)
    attempts.extend(answer.attempts)
    so_far = so_far.then(answer.found else return Answer { found: none, attempts })
  }

  Answer { found: so_far, attempts }
}

fn Model.first_of(edit self, items: [Expression], at: Int) -> Answer fails TooSlow | TooDeep {
  if items.is_empty() { return missed(at, none) }

  var attempts = List<Attempt>()
  for item in items {
    answer = @answer(item, at)
    attempts.extend(answer.attempts)
    if answer.found is some(found) { return Answer { found, attempts } }
  }

  Answer { found: none, attempts }
}

fn Model.times(edit self, item: Expression, least: Size, most: Size?, at: Int) -> Answer
    fails TooSlow | TooDeep {
  var so_far = Match { end: at }, attempts = List<Attempt>(), count = 0
  while count < (most else Int.max_value()) {
    answer = @answer(item, so_far.end)
    attempts.extend(answer.attempts)
    if answer.found is none and count < least { return Answer { found: none, attempts } }
    found = answer.found else break
    is_empty = found.end == so_far.end
    if count < least or not is_empty { so_far = so_far.then(found) }
    if is_empty { break }
    count += 1
  }

  Answer { found: so_far, attempts }
}

// It ends only at its stop, or at the end of the input. Where the group doesn't consume anything,
// it skips one token.
fn Model.until(edit self, group: Expression, stop: Expression, at: Int) -> Answer
    fails TooSlow | TooDeep {
  var so_far = Match { end: at }, attempts = List<Attempt>()
  loop {
    check = @answer(:ahead(stop, false), so_far.end)
    attempts.extend(check.attempts)
    if check.found is none { break }

    grouped = @answer(group, so_far.end)
    attempts.extend(grouped.attempts)
    if grouped.found is some(found) and found.end > so_far.end {
      so_far = so_far.then(found)
      continue
    }

    single = @answer(:anything, so_far.end)
    attempts.extend(single.attempts)
    so_far = so_far.then(single.found else break)
  }

  Answer { found: so_far, attempts }
}

fn Model.call(edit self, label: Label, at: Int) -> Answer fails TooSlow | TooDeep {
  if @growing.get((label, at)) is some(seed) {
    return if seed is none { missed(at, none) } else { Answer { found: seed } }
  }

  if @depth_limit is some(limit) and @growing.size + 1 > limit {
    fail TooDeep { position: @place(at) }
  }

  definition = @rules[Int(label)]
  body: Expression = if definition.is_inline {
    definition.body
  } else {
    :labeled(label, definition.body)
  }

  var longest: Match? = none, attempts = List<Attempt>()
  loop {
    @growing[(label, at)] = longest
    answer = @answer(body, at)
    attempts.extend(answer.attempts)
    found = answer.found else break
    if found.end <= (longest?.end else -1) { break }
    longest = found
  }

  _ = @growing.swap_remove((label, at))
  Answer { found: longest, attempts }
}
