// What a parse reports when the input doesn't match.

part of packrat

// Something that would have let a parse go further.
pub type Expected<Label: Owned, Class: Owned> =
  | token(Class)
  | any_token
  | end_of_input
  | label(Label)

Expected<Label: Shown, Class: Shown> is Shown {
  fn text(self) -> Text {
    match self {
      :token(class) => "{class}"
      :any_token => "anything"
      :end_of_input => "end of input"
      :label(label) => "{label}"
    }
  }
}

// The furthest position that a parse reached, and everything that it tried there. Each expectation
// is listed once, in the order that the grammar first mentions them.
pub data ParseError<Label: Owned, Class: Owned> {
  position: Size,
  expected: List<Expected<Label, Class>>,
  // If this is set, the position is instead that of the first call that would have been past the
  // options' `depth_limit`, and nothing is expected.
  is_too_deep: Bool = false,
}

ParseError<Label: Shown, Class: Shown> is Shown {
  fn text(self) -> Text { "{@message()} at position {@position}" }
}

// Says what was expected but not where, as in "expected digit, comma or end of input".
pub fn ParseError.message<Label: Shown, Class: Shown>(self) -> Text {
  if @is_too_deep { return "nested too deeply" }

  names = @expected.map(expected => "{expected}")
  last = names.last() else return "unexpected input"
  if names.size == 1 { return "expected {last}" }
  "expected {names[..names.size - 1].join(", ")} or {last}"
}

fn Grammar.error_for(self, failure: Failure, machine: Machine) -> ParseError<Label, Class> {
  claim every later: Hindsight {
    if later.sets.extends(machine.sets) {
      @is_error_for(later.question, result, later.miss(failure))
    }
  }

  expected = machine.sets.members(failure.expected).map(number => @expectations[number])
  ParseError { position: failure.position, expected }
}
