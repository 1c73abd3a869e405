// Says how a tree and an error stand for the answers in engine/meaning.stet. The claims on parsing
// are written in terms of these definitions, which are never compiled.

part of packrat

// Whether the question is about this grammar, and the input so far.
spec fn Grammar.is_asked(
  self,
  question: Question,
  input: Extent,
  measure: fn(read Class?, Size) -> Width?,
) -> Bool {
  opaque
  question.program == @program
    and input.is_start_of(question)
    and every expectation: Size, at: Size {
      if expectation < @expectations.size
          and at < input.end
          and measure(@class_of(expectation), at) returns wanted {
        input.confirms(question.token_end(expectation, at), at, wanted)
      }
    }
}

// Whether an error is at the miss's position, and lists the question's expectation just if it does.
spec fn Grammar.is_error_for(
  self,
  question: Question,
  error: ParseError<Label, Class>,
  miss: Miss,
) -> Bool {
  opaque
  not error.is_too_deep
    and error.position == miss.position
    and (every expected in error.expected { @expectations.has(expected) })
    and if question.expectation < @expectations.size {
      error.expected.has(@expectations[question.expectation]) == miss.is_expected
    }
}

// Whether an error is the right one for a goal that has no outcome.
spec fn Grammar.is_failure_of(
  self,
  question: Question,
  error: ParseError<Label, Class>,
  goal: Goal,
) -> Bool {
  if question.is_too_deep(goal) { return error.is_too_deep and error.expected.is_empty() }
  @is_error_for(question, error, question.first_pass(goal).furthest)
}

spec fn Grammar.are_errors_for(
  self,
  question: Question,
  errors: [ParseError<Label, Class>],
  misses: [Miss],
) -> Bool {
  errors.size == misses.size
    and every index, error in errors { @is_error_for(question, error, misses[index]) }
}

// Whether a tree is that of a goal's match. The other conditions follow from the first.
spec fn Grammar.is_tree_of(
  self,
  question: Question,
  tree: Tree<Label, Class>,
  goal: Goal,
  found: Match,
) -> Bool {
  opaque
  @is_flat_copy(question, tree, goal, found.nodes)
    and tree.is_nested_in(goal.start, found.end)
    and tree.errors.is_empty() == is_whole(found)
    and if tree.errors.first() is some(first) {
      @is_error_for(question, first, question.first_pass(goal).furthest)
    }
}

// Whether a tree has just these nodes, and just their errors.
spec fn Grammar.is_flat_copy(
  self,
  question: Question,
  tree: Tree<Label, Class>,
  goal: Goal,
  wanted: [meaning.Node],
) -> Bool {
  opaque
  tree.nodes.size == wanted.size
    and @are_errors_for(question, tree.errors, question.errors(goal, wanted))
    and every index, node in tree.nodes {
      @is_node_for(question, node, goal, wanted, index)
        and node.descendant_count == wanted[index].descendant_count
    }
}

spec fn Grammar.is_node_for(
  self,
  question: Question,
  node: Node<Label>,
  goal: Goal,
  wanted: [meaning.Node],
  index: Int,
) -> Bool {
  other = wanted.get(index) else return false
  node.span.start == other.start and node.span.end == other.end and match (node.kind, other.kind) {
    (:matched(label), :matched(number)) =>
      number < @labels.size and identical(label, @labels[number])
    (:skipped(number), :skipped(_)) => number == question.errors(goal, wanted[..index + 1]).size - 1
    else => false
  }
}

spec fn Node.refers_to(self, error: Int) -> Bool { @kind is :skipped(index) and index == error }

// Whether the steps that are left would add just the wanted nodes from `done` on.
spec fn will_flatten(
  later: Hindsight,
  steps: [FlattenStep],
  shift: Int,
  wanted: [meaning.Node],
  done: Int,
) -> Bool {
  step = steps.last() else return done == wanted.size
  rest = steps[..steps.size - 1]
  match step {
    :visit(id) => {
      run = later.moved_nodes(id, shift)
      0 <= done <= wanted.size - run.size
        and wanted[done..done + run.size] == run
        and will_flatten(later, rest, shift, wanted, done + run.size)
    }
    :close(index) => {
      index < wanted.size
        and wanted[index].descendant_count == done - index - 1
        and will_flatten(later, rest, shift, wanted, done)
    }
    :restore_shift(outer) => will_flatten(later, rest, outer, wanted, done)
  }
}

// The invariant of `tree_of`. A node's count of descendants is right once it has been closed.
spec fn Grammar.is_flattening(
  self,
  later: Hindsight,
  steps: [FlattenStep],
  shift: Int,
  nodes: [Node<Label>],
  errors: [ParseError<Label, Class>],
  goal: Goal,
  wanted: [meaning.Node],
) -> Bool {
  nodes.size <= wanted.size
    and will_flatten(later, steps, shift, wanted, nodes.size)
    and @are_errors_for(later.question, errors, later.question.errors(goal, wanted[..nodes.size]))
    and every index, node in nodes {
      @is_node_for(later.question, node, goal, wanted, index)
        and (node.descendant_count == wanted[index].descendant_count or steps.has(:close(index)))
    }
}

// Whether the machine's rejection, if it has one, is the failure of the first pass.
spec fn knows_first_failure(machine: Machine, later: Hindsight) -> Bool {
  rejection = machine.rejection else return true
  later.miss(rejection) == later.question.first_pass(machine.goal).furthest
}

proof fn whole_match_has_no_errors(question: Question, goal: Goal, found: Match) {
  claim is_whole(found) == question.errors(goal, found.nodes).is_empty()
}

// Whether each node lies between two positions, inside its ancestors, and after every other node
// that comes before it.
spec fn Tree.is_nested_in(self, start: Int, end: Int) -> Bool {
  every i, node in @nodes {
    start <= node.span.start
      and node.span.end <= end
      and i + node.descendant_count < @nodes.size
      and every j in i + 1..@nodes.size {
        later = @nodes[j].span
        if j <= i + node.descendant_count {
          node.span.start <= later.start and later.end <= node.span.end
        } else {
          node.span.end <= later.start
        }
      }
  }
}

proof fn flat_tree_is_nested<Label: Key + Copy + Owned, Class: Key + Copy + Owned>(
  grammar: Grammar<Label, Class>,
  question: Question,
  tree: Tree<Label, Class>,
  goal: Goal,
  found: Match,
) {
  spec applies = grammar.is_flat_copy(question, tree, goal, found.nodes)
    and is_nested(found.nodes, goal.start, found.end)
  claim if applies { grammar.is_tree_of(question, tree, goal, found) }

  if not applies { return }
  unfold is_nested(found.nodes, goal.start, found.end)
  whole_match_has_no_errors(question, goal, found)

  prove tree.nodes.size == found.nodes.size
  prove every i, node in tree.nodes {
    goal.start <= node.span.start
      and node.span.end <= found.end
      and i + node.descendant_count < tree.nodes.size
  }

  prove tree.is_nested_in(goal.start, found.end)
}

// Whether all that a stream has worked out so far is right for the question.
spec fn Stream.is_reading(self, question: Question) -> Bool {
  question.program == @grammar.program
    and @machine.is_ready_for(question)
    and if @machine.is_paused() {
      @machine.goal == Goal { id: @grammar.one_message, start: @position() }
    }
}

// Whether the question's input could begin with the tokens so far.
spec fn Stream.has_come_from(
  self,
  question: Question,
  measure: fn(Class, [Token]) -> Width?,
) -> Bool {
  end = Size.of(@position() + @pending().size) else return false
  input = Extent { end, is_complete: @is_closed }
  input.is_start_of(question) and every expectation: Size, at: Size {
    if expectation < @grammar.expectations.size and at < end {
      token_end = question.token_end(expectation, at)
      if @grammar.expectations[expectation] is :token(class) {
        if at >= @position() and measure(class, @pending()[at - @position()..]) returns wanted {
          input.confirms(token_end, at, wanted)
        }
      } else {
        input.confirms(token_end, at, 1)
      }
    }
  }
}
