// The combinators, which build patterns as plain values.

part of packrat

// What to match. Label is the user's type for naming rules and nodes, and Class is their type for
// naming sets of tokens.
pub type Pattern<Label: Owned, Class: Owned> { shape: Shape<Label, Class> }

// A combinator that uses an operand twice has a case of its own. If it copied the operand, each
// level of nesting would double the grammar.
type Shape<Label: Owned, Class: Owned> =
  | token(Class)
  | any_token
  | end_of_input
  | sequence(List<Pattern<Label, Class>>)
  | choice(List<Pattern<Label, Class>>)
  | repeat(Pattern<Label, Class>, Size, Size?)
  | separated(Pattern<Label, Class>, Pattern<Label, Class>)
  | skip_past(Pattern<Label, Class>)
  | nonempty(Pattern<Label, Class>)
  | lookahead(Pattern<Label, Class>, Bool)
  | rule(Label)
  | node(Label, Pattern<Label, Class>)
  | expecting(Label, Pattern<Label, Class>)
  | quiet(Pattern<Label, Class>)
  | recover(Pattern<Label, Class>, Pattern<Label, Class>)

// Matches a token that the matching function says is in the class.
pub fn token<Label: Owned, Class: Owned>(take class: Class) -> Pattern<Label, Class> {
  Pattern { shape: :token(class) }
}

// Matches any one token.
pub fn any_token<Label: Owned, Class: Owned>() -> Pattern<Label, Class> {
  Pattern { shape: :any_token }
}

// Matches where no tokens are left.
pub fn end_of_input<Label: Owned, Class: Owned>() -> Pattern<Label, Class> {
  Pattern { shape: :end_of_input }
}

// Matches each item in turn. With no items, it matches without consuming anything.
pub fn sequence<Label: Owned, Class: Owned>(
  take items: List<Pattern<Label, Class>>,
) -> Pattern<Label, Class> {
  Pattern { shape: :sequence(items) }
}

// Matches the first alternative that matches, and never comes back to try the later ones. With no
// alternatives, it fails.
pub fn choice<Label: Owned, Class: Owned>(
  take alternatives: List<Pattern<Label, Class>>,
) -> Pattern<Label, Class> {
  Pattern { shape: :choice(alternatives) }
}

// Matches `item` if it can, and otherwise matches without consuming anything.
pub fn optional<Label: Owned, Class: Owned>(
  take item: Pattern<Label, Class>,
) -> Pattern<Label, Class> {
  choice([item, sequence([])])
}

// Matches `item` as many times as it can, up to `most` if that's given, and fails if that's fewer
// than `least`. It never gives a match back.
//
// A match that consumes nothing ends the repetition, which then succeeds, since the same match
// could be made any number of times. That match is left out of the tree, unless it was needed to
// reach `least`.
pub fn repeat<Label: Owned, Class: Owned>(
  take item: Pattern<Label, Class>,
  least: Size,
  most: Size? = none,
) -> Pattern<Label, Class> {
  require least <= (most else least)

  Pattern { shape: :repeat(item, least, most) }
}

pub fn zero_or_more<Label: Owned, Class: Owned>(
  take item: Pattern<Label, Class>,
) -> Pattern<Label, Class> {
  repeat(item, 0)
}

pub fn one_or_more<Label: Owned, Class: Owned>(
  take item: Pattern<Label, Class>,
) -> Pattern<Label, Class> {
  repeat(item, 1)
}

// Matches one or more items with a separator between them. It leaves a trailing separator unread.
pub fn separated<Label: Owned, Class: Owned>(
  take item: Pattern<Label, Class>,
  take separator: Pattern<Label, Class>,
) -> Pattern<Label, Class> {
  Pattern { shape: :separated(item, separator) }
}

// Matches where `item` does, but consumes nothing. What happens inside a lookahead leaves no trace
// in the tree or in an error.
pub fn followed_by<Label: Owned, Class: Owned>(
  take item: Pattern<Label, Class>,
) -> Pattern<Label, Class> {
  Pattern { shape: :lookahead(item, true) }
}

// Like `followed_by`, but matches where `item` doesn't.
pub fn not_followed_by<Label: Owned, Class: Owned>(
  take item: Pattern<Label, Class>,
) -> Pattern<Label, Class> {
  Pattern { shape: :lookahead(item, false) }
}

// Matches the rule that the grammar defines for this label.
//
// A rule may call itself before it has consumed anything, directly or through other rules. That
// inner call fails at first. If the rule matches anyway, it's run again with the inner call
// standing for that match, and so on for as long as the match gets longer.
pub fn rule<Label: Owned, Class: Owned>(take label: Label) -> Pattern<Label, Class> {
  Pattern { shape: :rule(label) }
}

// Matches `item`, and puts a node for it in the tree. The nodes that `item` makes are its children.
pub fn node<Label: Owned, Class: Owned>(
  take label: Label,
  take item: Pattern<Label, Class>,
) -> Pattern<Label, Class> {
  Pattern { shape: :node(label, item) }
}

// Matches `item`. If its furthest failure is where it began, an error expects the label in place of
// each thing that `item` may begin with, as in "expected expression".
pub fn expecting<Label: Owned, Class: Owned>(
  take label: Label,
  take item: Pattern<Label, Class>,
) -> Pattern<Label, Class> {
  Pattern { shape: :expecting(label, item) }
}

// Matches `item`, but leaves its attempts out of errors, as a lookahead does. It's for things that
// nobody needs to be offered, such as spaces and comments.
pub fn quiet<Label: Owned, Class: Owned>(
  take item: Pattern<Label, Class>,
) -> Pattern<Label, Class> {
  Pattern { shape: :quiet(item) }
}
