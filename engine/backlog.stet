// The tokens of a stream that have arrived, and aren't yet part of a message.

pub type Backlog<Token: Copy + Owned> {
  // The position of the first pending token, counted from the start of the stream.
  pub readonly start: Size,
  tokens: List<Token>,
  // The tokens before this index have been dropped, and are waiting to be cleared away.
  dropped: Size,
} where dropped <= tokens.size

pub fn Backlog.new() -> Backlog<Token> {
  claim result.start == 0 and result.pending().is_empty()

  Backlog { start: 0, tokens: [], dropped: 0 }
}

pub fn Backlog.pending(self) -> [Token] { @tokens[@dropped..] }

pub fn Backlog.push(edit self, chunk: [Token]) {
  claim identical(@pending(), (old self).pending() + chunk) and @start == old @start

  @tokens.extend(chunk)
}

// Removes the first `count` pending tokens.
pub fn Backlog.drop(edit self, count: Size) {
  require count <= @pending().size
  claim identical(@pending(), (old self).pending()[count..]) and @start == old @start + count
  claim @tokens.size <= 2 * @pending().size

  @start += count
  @dropped += count

  // Clearing moves the pending tokens, so it waits until it frees at least as many.
  if 2 * @dropped >= @tokens.size { @tokens.remove_range(0, replace(edit @dropped, 0)) }
}
