// Content that's edited and parsed again, as in an editor.
//
// A document keeps one machine for all of its parses. An edit takes out of that machine's cache
// whatever had looked at the part that changed, and the next parse reuses the rest.

part of packrat

// Why an edit was refused.
pub type EditError = past_end | inside_character

EditError is Shown {
  fn text(self) -> Text {
    match self {
      :past_end => "the edit reaches past the end"
      :inside_character => "the edit begins or ends inside a character"
    }
  }
}

// A text to edit and parse. Its positions are byte offsets.
pub type TextDocument<Label: Key + Copy + Owned, Class: Key + Copy + Owned> {
  pub readonly content: Text,
  parser: Reparser<Label, Terminal<Class>>,
  // The most bytes that any of the grammar's literals has after its first.
  overhang: Size,
}

pub fn TextDocument.new(
  take grammar: Grammar<Label, Terminal<Class>>,
  take content: Text,
  options: Options = Options {},
) -> TextDocument<Label, Class> {
  claim result.content == old content

  var overhang: Size = 0
  for expected in grammar.expectations {
    if expected is :token(:literal(text)) { overhang = max(overhang, text.size - 1) }
  }

  TextDocument { content, parser: Reparser.new(grammar, options), overhang }
}

// Replaces a span of the present content. Either the span or the text may be empty.
pub fn TextDocument.replace(edit self, span: Span, text: Str) fails EditError {
  spec before = old @content
  claim if span.end > before.size {
    fails :past_end
  } else if before.is_boundary(span.start) and before.is_boundary(span.end) {
    succeeds
      and @content.bytes == before.bytes[..span.start] + text.bytes + before.bytes[span.end..]
  } else {
    fails :inside_character
  }

  // A refused edit changes nothing.
  claim if fails { identical(self, old self) }

  if span.end > @content.size { fail :past_end }
  if not (@content.is_boundary(span.start) and @content.is_boundary(span.end)) {
    fail :inside_character
  }

  @content.replace_range(span.start, span.end, text)

  // The edit may complete or spoil a literal that begins before it.
  margin = min(@overhang, span.start)
  @parser.machine.replace(span.start - margin, span.end, margin + text.size)
}

// Gives what `parse_text` would for the present content. `matches` has to give the same answer
// whenever it's asked the same question, for the document's whole life.
pub fn TextDocument.parse(
  edit self,
  matches: fn(Class, Char) -> Bool,
) -> Tree<Label, Terminal<Class>> fails ParseError<Label, Terminal<Class>> {
  claim @content == old @content

  text = @content
  @parser.parse(text.size, (terminal, position) => measure_text(text, terminal, position, matches))
}

// Tokens to edit and parse. Its positions are indexes.
pub type TokenDocument<Label: Key + Copy + Owned, Class: Key + Copy + Owned, Token: Owned> {
  pub readonly content: List<Token>,
  parser: Reparser<Label, Class>,
}

pub fn TokenDocument.new(
  take grammar: Grammar<Label, Class>,
  take content: List<Token>,
  options: Options = Options {},
) -> TokenDocument<Label, Class, Token> {
  claim identical(result.content, old content)

  TokenDocument { content, parser: Reparser.new(grammar, options) }
}

// Replaces a span of the present content. Either the span or the tokens may be empty.
pub fn TokenDocument.replace(edit self, span: Span, take tokens: List<Token>) fails EditError {
  spec before = old @content
  claim if span.end > before.size {
    fails :past_end
  } else {
    succeeds and identical(@content, before[..span.start] + old tokens + before[span.end..])
  }

  // A refused edit changes nothing.
  claim if fails { identical(self, old self) }

  if span.end > @content.size { fail :past_end }

  @parser.machine.replace(span.start, span.end, tokens.size)
  @content.replace_range(span.start, span.end, tokens)
}

// Gives what `parse_tokens` would for the present content. `matches` has to give the same answer
// whenever it's asked the same question, for the document's whole life.
pub fn TokenDocument.parse(edit self, matches: fn(Class, Token) -> Bool) -> Tree<Label, Class>
    fails ParseError<Label, Class> {
  claim identical(@content, old @content)

  tokens = @content
  @parser.parse(tokens.size, (class, position) => {
    if matches(class else return 1, tokens[position]) { 1 } else { none }
  })
}

// All of a document but its content.
type Reparser<Label: Key + Copy + Owned, Class: Key + Copy + Owned> {
  // With the cache on, this has its lists rewritten.
  grammar: Grammar<Label, Class>,
  machine: Machine,
  // How large things were after the last sweep, or else the first parse.
  swept: Sizes? = none,
}

data Sizes { machine: Int, content: Size }

fn Reparser.new(take grammar: Grammar<Label, Class>, options: Options) -> Reparser<Label, Class> {
  if options.memoise { rewrite_lists(edit grammar.program) }
  Reparser { machine: grammar.new_machine(options, is_editable: true), grammar }
}

fn Reparser.parse(
  edit self,
  size: Size,
  measure: fn(read Class?, Size) -> Width?,
) -> Tree<Label, Class> fails ParseError<Label, Class> {
  // With nothing cached, as when the cache is off, earlier work can go without waiting for a sweep.
  if @machine.has_empty_cache() { @machine.forget(0) }

  @machine.begin(@grammar.whole_input, 0)
  tree = @grammar.run(edit @machine, Extent { end: size, is_complete: true }, measure) catch error {
    @sweep_if_due(size)
    fail error
  }

  @sweep_if_due(size)
  tree else panic("complete input needs no waiting")
}

// A sweep visits all that the machine holds, so it waits until that has grown by half. But once
// most of the content has gone, waiting would leave a small document with a large one's sweep.
fn Reparser.sweep_if_due(edit self, content_size: Size) {
  if @swept is some(last) {
    if 2 * @machine.size() <= 3 * last.machine and 2 * content_size >= last.content { return }
    @machine.sweep()
  }

  @swept = Sizes { machine: @machine.size(), content: content_size }
}
