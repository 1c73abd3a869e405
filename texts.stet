// Grammars for text. Their tokens are characters, and their positions are byte offsets, so a span
// can slice the text.

part of packrat

// The classes of a text grammar: exact strings, and the user's own classes of characters.
pub type Terminal<Class: Owned> = literal(Spelling) | char(Class)

// A token always consumes something. Use `literal` for a text that may be empty.
pub type Spelling = Text where it.size > 0

Terminal<Class: Shown> is Shown {
  fn text(self) -> Text {
    match self {
      :literal(text) => json.quote(text)
      :char(class) => "{class}"
    }
  }
}

// Matches exactly this text. If it doesn't, the whole of it is expected where it would have begun.
pub fn literal<Label: Owned, Class: Owned>(text: Str) -> Pattern<Label, Terminal<Class>> {
  if text.is_empty() { sequence([]) } else { token(:literal(text)) }
}

// Matches a character that the matching function says is in the class.
pub fn char<Label: Owned, Class: Owned>(take class: Class) -> Pattern<Label, Terminal<Class>> {
  token(:char(class))
}

// Parses all of the text. `matches` says whether a character is in a class, and has to give the
// same answer whenever it's asked the same question.
pub fn parse_text<Label: Key + Copy + Owned, Class: Key + Copy + Owned>(
  grammar: Grammar<Label, Terminal<Class>>,
  text: Str,
  matches: fn(Class, Char) -> Bool,
  options: Options = Options {},
) -> Tree<Label, Terminal<Class>> fails ParseError<Label, Terminal<Class>> {
  grammar.parse(text.size, options, (terminal, position) => {
    measure_text(text, terminal, position, matches)
  })
}

// Returns the width of a terminal if it's at this position. With none, any character will do.
fn measure_text<Class: Owned>(
  text: Str,
  terminal: read Terminal<Class>?,
  position: Size,
  matches: fn(Class, Char) -> Bool,
) -> Width? {
  match terminal {
    some(:literal(wanted)) => {
      if text.bytes[position..].starts_with(wanted) { wanted.size } else { none }
    }
    some(:char(class)) => {
      (c, width) = char_at(text, position)
      if matches(class, c) { width } else { none }
    }
    none => char_at(text, position).1
  }
}

fn char_at(text: Str, position: Size) -> (Char, Size) {
  text.bytes.decode_char(position) else panic("every terminal ends at the end of a character")
}

// Returns the part of the parsed text that the span covers.
pub fn Span.of_text(self, text: Str) -> Str {
  require text.is_boundary(@start), text.is_boundary(@end)

  text[@start..@end]
}
