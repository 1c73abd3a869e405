// Says how a tree and an error stand for the answers in engine/meaning.stet. The claims on parsing
// are written in terms of these definitions, which are never compiled.

part of packrat

// Whether the question is about this grammar, and the input so far.
spec fn Grammar.is_asked(
  self,
  question: Question,
  input: Extent,
  measure: fn(read Class?, Size) -> Width?,
) -> Bool {
  question.program == @program
    and input.is_start_of(question)
    and every expectation: Size, at: Size {
      if expectation < @expectations.size
          and at < input.end
          and measure(@class_of(expectation), at) returns wanted {
        input.confirms(question.token_end(expectation, at), at, wanted)
      }
    }
}

// Whether an error is at the miss's position, and lists the question's expectation just if it does.
spec fn Grammar.is_error_for(
  self,
  question: Question,
  error: ParseError<Label, Class>,
  miss: Miss,
) -> Bool {
  opaque
  error.position == miss.position
    and (every expected in error.expected { @expectations.has(expected) })
    and if question.expectation < @expectations.size {
      error.expected.has(@expectations[question.expectation]) == miss.is_expected
    }
}

// Whether a tree has just these nodes, and an error for each skipped one, in order.
spec fn Grammar.is_tree_for(
  self,
  question: Question,
  tree: Tree<Label, Class>,
  wanted: [meaning.Node],
) -> Bool {
  tree.nodes.size == wanted.size
    and tree.errors.size == skipped_count(wanted)
    and every index, node in tree.nodes {
      @is_node_for(question, node, tree.errors, wanted, index)
        and node.descendant_count == wanted[index].descendant_count
    }
}

spec fn Grammar.is_node_for(
  self,
  question: Question,
  node: Node<Label>,
  errors: [ParseError<Label, Class>],
  wanted: [meaning.Node],
  index: Int,
) -> Bool {
  other = wanted.get(index) else return false
  node.span.start == other.start and node.span.end == other.end and match (node.kind, other.kind) {
    (:matched(label), :matched(number)) =>
      number < @labels.size and identical(label, @labels[number])
    (:skipped(number), :skipped(miss)) => {
      number == skipped_count(wanted[..index])
        and number < errors.size
        and @is_error_for(question, errors[number], miss)
    }
    else => false
  }
}

spec fn skipped_count(nodes: [meaning.Node]) -> Int {
  nodes.count(node => node.kind is :skipped(_))
}

// Whether the steps that are left would add just the wanted nodes from `done` on.
spec fn will_flatten(
  later: Hindsight,
  steps: [FlattenStep],
  wanted: [meaning.Node],
  done: Int,
) -> Bool {
  step = steps.last() else return done == wanted.size
  rest = steps[..steps.size - 1]
  match step {
    :visit(id) => {
      run = later.nodes(id)
      0 <= done <= wanted.size - run.size
        and wanted[done..done + run.size] == run
        and will_flatten(later, rest, wanted, done + run.size)
    }
    :close(index) => {
      index < wanted.size
        and wanted[index].descendant_count == done - index - 1
        and will_flatten(later, rest, wanted, done)
    }
  }
}

// The invariant of `tree_of`. A node's count of descendants is right once it has been closed.
spec fn Grammar.is_flattening(
  self,
  later: Hindsight,
  steps: [FlattenStep],
  nodes: [Node<Label>],
  errors: [ParseError<Label, Class>],
  wanted: [meaning.Node],
) -> Bool {
  nodes.size <= wanted.size
    and will_flatten(later, steps, wanted, nodes.size)
    and errors.size == skipped_count(wanted[..nodes.size])
    and every index, node in nodes {
      @is_node_for(later.question, node, errors, wanted, index)
        and (node.descendant_count == wanted[index].descendant_count or steps.has(:close(index)))
    }
}

proof fn whole_match_skips_nothing(found: Match) {
  claim is_whole(found) == (skipped_count(found.nodes) == 0)
}
