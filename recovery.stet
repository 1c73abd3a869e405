// Recovery points, and the usual ways to get past damaged input.

part of packrat

// Matches `item`. Where that fails, it matches `fallback` instead, and the tree gets a `skipped`
// node for what the fallback consumed. Any pattern can be a fallback. Its own nodes and failures
// are dropped, and if it fails, so does the recovery point.
//
// A tree's first skipped node refers to the failure that the input gives with recovery off. A later
// one lists `item`'s failure if that's past the last error so far, and otherwise shares that error.
//
// Recovery is only tried once the input has failed to parse without it, and never inside a
// lookahead or a fallback. A recovery then counts as a match, so put one after the tokens that
// settle a choice, or around the whole choice.
pub fn recover<Label: Owned, Class: Owned>(
  take item: Pattern<Label, Class>,
  take fallback: Pattern<Label, Class>,
) -> Pattern<Label, Class> {
  Pattern { shape: :recover(item, fallback) }
}

// A fallback that skips nothing, for something that was left out, such as a closing bracket.
pub fn assume_missing<Label: Owned, Class: Owned>() -> Pattern<Label, Class> { sequence([]) }

// A fallback that skips to where `stop` matches, or else to the end of the input.
pub fn skip_until<Label: Owned, Class: Owned>(
  take stop: Pattern<Label, Class>,
) -> Pattern<Label, Class> {
  zero_or_more(sequence([not_followed_by(stop), any_token()]))
}

// Like `skip_until`, but skips `stop` too.
pub fn skip_past<Label: Owned, Class: Owned>(
  take stop: Pattern<Label, Class>,
) -> Pattern<Label, Class> {
  Pattern { shape: :skip_past(stop) }
}

// Like `skip_until`, but doesn't look for `stop` inside a `group`, such as a string or a pair of
// brackets. Where `group` matches without consuming anything, that counts as not matching, and one
// token is skipped.
pub fn skip_groups_until<Label: Owned, Class: Owned>(
  take group: Pattern<Label, Class>,
  take stop: Pattern<Label, Class>,
) -> Pattern<Label, Class> {
  step = choice([Pattern { shape: :nonempty(group) }, any_token()])
  zero_or_more(sequence([not_followed_by(stop), step]))
}
