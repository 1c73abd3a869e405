// The tree that a parse returns.

part of packrat

// The positions from `start` up to but not including `end`.
pub data Span { start: Size, end: Size } where start <= end

Span is Shown {
  fn text(self) -> Text { "{@start}..{@end}" }
}

pub type NodeKind<Label: Owned> =
  | matched(Label)
  | skipped(Size)  // Damaged input, with an index in the tree's `errors`, which others may share.

NodeKind<Label: Shown> is Shown {
  fn text(self) -> Text {
    match self {
      :matched(label) => "{label}"
      :skipped(_) => "<skipped>"
    }
  }
}

pub type Node<Label: Owned> {
  pub readonly kind: NodeKind<Label>,
  pub readonly span: Span,
  // A node's descendants come straight after it in the tree's list.
  pub readonly descendant_count: Size,
}

// The nodes are in one list, with the root first and each node before its children. So nothing
// that's done to a tree has to recurse, however deep it is.
pub type Tree<Label: Owned, Class: Owned> {
  pub readonly nodes: List<Node<Label>>,
  // The first is the failure that the input gives with recovery off, so there are none exactly when
  // the input is valid.
  pub readonly errors: List<ParseError<Label, Class>>,
}
  // Each error is at a greater position than the one before it.
  claim every index in 1..@errors.size { @errors[index - 1].position < @errors[index].position }
  // Each skipped node refers to an error, and each error has such a node.
  claim every node in @nodes {
    if node.kind is :skipped(index) { index < @errors.size }
  }
  claim every index in 0..@errors.size {
    any node in @nodes { node.refers_to(index) }
  }

Node is Equal
Tree is Equal

// Returns the indexes of the children of the node at `index`, from left to right.
pub fn Tree.children(self, index: Size) -> List<Size> {
  require index < @nodes.size

  var children = List<Size>(), child = index + 1
  while child < @subtree_end(index) {
    children.push(child)
    child = @subtree_end(child)
  }

  children
}

// Returns the indexes of the nodes whose spans hold a position, from the root down. A span doesn't
// hold its own end, so there are none at the end of the input, and none of them is empty.
pub fn Tree.enclosing(self, position: Int) -> List<Size> {
  var path = List<Size>(), index = 0
  while index < @nodes.size and @nodes[index].span.start <= position {
    if position < @nodes[index].span.end {
      path.push(index)
      index += 1
    } else {
      index = @subtree_end(index)
    }
  }

  path
}

// Turns the tree into a value of your own. `combine` is called once for each node, from left to
// right, and gets what it returned for that node's children. If it fails, so does the fold.
pub fn Tree.fold<Label: Owned, Class: Owned, Value, E>(
  self,
  combine: fn(Node<Label>, take List<Value>) -> Value fails E,
) -> Value fails E {
  // Each open node has its index, and where its children's values begin.
  var open = List<(Size, Size)>(), values = List<Value>()
  for index in 0..@nodes.size {
    open.push((index, values.size))
    while open.last() is some((parent, first_value)) and @subtree_end(parent) == index + 1 {
      open.pop()
      values.push(combine(@nodes[parent], values.split_off(first_value)))
    }
  }

  values.pop() else panic("a tree has a root")
}

// Prints as in "sum 0..3 (number 0..1, number 2..3)".
pub Tree<Label: Shown, Class> is Shown {
  fn text(self) -> Text {
    var output = "", open_ends = List<Size>()
    for index, node in @nodes {
      output.add("{node.kind} {node.span}")
      if node.descendant_count > 0 {
        output.add(" (")
        open_ends.push(@subtree_end(index))
        continue
      }

      while open_ends.last() == index + 1 {
        open_ends.pop()
        output.add(")")
      }

      if index + 1 < @nodes.size { output.add(", ") }
    }

    output
  }
}

fn Tree.subtree_end(self, index: Size) -> Size { index + 1 + @nodes[index].descendant_count }

type FlattenStep = visit(PieceId) | close(Size) | restore_shift(Int)

// Copies out the nodes that the machine kept, and leaves those of the attempts that it gave up.
fn Grammar.tree_of(self, machine: Machine) -> Tree<Label, Class> {
  claim every later: Hindsight {
    if later.covers(machine.forest, machine.sets) and knows_first_failure(machine, later) {
      found = Match { end: machine.position, nodes: later.nodes(machine.built) }
      @is_flat_copy(later.question, result, machine.goal, found.nodes)
        and result.errors.is_empty() == is_whole(found)
    }
  } by {
    found = Match { end: machine.position, nodes: later.nodes(machine.built) }
    whole_match_has_no_errors(later.question, machine.goal, found)
  }

  var nodes = List<Node<Label>>(), errors = List<ParseError<Label, Class>>()
  var steps: List<FlattenStep> = [:visit(machine.built)]
  var shift = 0  // How far edits have moved the piece that's being visited.
  while steps.pop() is some(step) {
    invariant every later: Hindsight {
      if later.covers(machine.forest, machine.sets) and knows_first_failure(machine, later) {
        @is_flattening(later, steps, shift, nodes, errors, machine.goal, later.nodes(machine.built))
      }
    }

    match step {
      :close(index) => nodes[index].descendant_count = nodes.size - index - 1
      :restore_shift(outer) => shift = outer
      :visit(id) => match machine.forest.pieces[id] {
        :empty => {}
        :pair(first, second) => steps.extend([:visit(second), :visit(first)])
        :moved(run, distance) => {
          steps.extend([:restore_shift(shift), :visit(run)])
          shift += distance
        }
        :node(branch) => {
          steps.extend([:close(nodes.size), :visit(branch.children)])
          span = Span { start: branch.start + shift, end: branch.end + shift }
          nodes.push(Node { kind: :matched(@labels[branch.label]), span, descendant_count: 0 })
        }
        :skipped(damage) => {
          cause = damage.cause.moved(shift)
          if errors.is_empty() {
            rejection = machine.rejection else panic("only a second pass skips anything")
            errors.push(@error_for(rejection, machine))
          } else if cause.position > errors[errors.size - 1].position {
            errors.push(@error_for(cause, machine))
          }

          span = Span { start: damage.start + shift, end: damage.end + shift }
          nodes.push(Node { kind: :skipped(errors.size - 1), span, descendant_count: 0 })
        }
      }
    }
  }

  Tree { nodes, errors }
}
