// The combinators, which build patterns as plain values.

part of packrat

// What to match. Label is the user's type for naming rules and nodes, and Class is their type for
// naming sets of tokens.
pub type Pattern<Label: Owned, Class: Owned> { shape: Shape<Label, Class> }

type Shape<Label: Owned, Class: Owned> =
  | token(Class)
  | any_token
  | end_of_input
  | sequence(List<Pattern<Label, Class>>)
  | choice(List<Pattern<Label, Class>>)
  | rule(Label)
  | node(Label, Pattern<Label, Class>)

// Matches a token that the matching function says is in the class.
pub fn token<Label: Owned, Class: Owned>(take class: Class) -> Pattern<Label, Class> {
  Pattern { shape: :token(class) }
}

// Matches any one token.
pub fn any_token<Label: Owned, Class: Owned>() -> Pattern<Label, Class> {
  Pattern { shape: :any_token }
}

// Matches where no tokens are left.
pub fn end_of_input<Label: Owned, Class: Owned>() -> Pattern<Label, Class> {
  Pattern { shape: :end_of_input }
}

// Matches each item in turn. With no items, it matches without consuming anything.
pub fn sequence<Label: Owned, Class: Owned>(
  take items: List<Pattern<Label, Class>>,
) -> Pattern<Label, Class> {
  Pattern { shape: :sequence(items) }
}

// Matches the first alternative that matches, and never comes back to try the later ones. With no
// alternatives, it fails.
pub fn choice<Label: Owned, Class: Owned>(
  take alternatives: List<Pattern<Label, Class>>,
) -> Pattern<Label, Class> {
  Pattern { shape: :choice(alternatives) }
}

// Matches the rule that the grammar defines for this label.
pub fn rule<Label: Owned, Class: Owned>(take label: Label) -> Pattern<Label, Class> {
  Pattern { shape: :rule(label) }
}

// Matches `item`, and puts a node for it in the tree. The nodes that `item` makes are its children.
pub fn node<Label: Owned, Class: Owned>(
  take label: Label,
  take item: Pattern<Label, Class>,
) -> Pattern<Label, Class> {
  Pattern { shape: :node(label, item) }
}
