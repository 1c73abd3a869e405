// What a parse gives, as one value that a test can compare or print.

import packrat { ParseError, Tree }

pub type Outcome<Label: Owned, Class: Owned> =
  | parsed(Tree<Label, Class>)
  | refused(ParseError<Label, Class>)

pub fn outcome_of<Label: Owned, Class: Owned>(
  work: fn() -> Tree<Label, Class> fails ParseError<Label, Class>,
) -> Outcome<Label, Class> {
  tree = work() catch error { return :refused(error) }
  :parsed(tree)
}

// Returns the tree and the errors that it recovered from, or else the failure.
pub fn Outcome.outline<Label: Shown + Owned, Class: Shown + Owned>(self) -> Text {
  match self {
    :parsed(tree) => "{tree}" + tree.errors.map(error => "; {error}").join("")
    :refused(error) => "{error}"
  }
}

// Returns each skipped node's span and the index of its error, and then the errors.
pub fn damage_in<Label: Shown + Owned, Class: Shown + Owned>(
  tree: Tree<Label, Class>,
) -> List<Text> {
  skipped = tree.nodes.filter_map(node => {
    if node.kind is :skipped(index) { "{node.span} ({index})" } else { none }
  })

  skipped + tree.errors.map(error => "{error}")
}
