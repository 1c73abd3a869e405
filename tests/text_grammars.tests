// The labels, classes and matching functions of the tests' grammars for text.

import packrat { Depth, Grammar, Options, Pattern, Stream, Terminal, Width, define, parse_text }
import unicode
import ./outcomes { outcome_of }

pub type Label =
  | start
  | program
  | statement
  | line
  | indent
  | list
  | item
  | group
  | pair
  | second
  | value
  | sum
  | difference
  | number
  | keyword
  | name
  | quoted
  | word
  | e

pub type Class = digit | letter | space
pub type Syntax = Pattern<Label, Terminal<Class>>
pub type TextGrammar = Grammar<Label, Terminal<Class>>
pub type TextStream = Stream<Label, Terminal<Class>, Char>

pub fn is_in_class(class: Class, c: Char) -> Bool {
  match class {
    :digit => c.is_digit()
    :letter => unicode.is_letter(c)
    :space => c.is_space()
  }
}

// These two read characters as tokens, so they only suit literals that are one character long.
pub fn is_terminal(terminal: Terminal<Class>, c: Char) -> Bool {
  match terminal {
    :literal(text) => text == "{c}"
    :char(class) => is_in_class(class, c)
  }
}

pub fn measure_terminal(terminal: Terminal<Class>, rest: [Char]) -> Width? {
  if is_terminal(terminal, rest[0]) { 1 } else { none }
}

// A grammar of just one rule.
pub fn text_grammar(label: Label, take body: Syntax) -> TextGrammar {
  Grammar.new(label, [define(label, body)])
}

// Returns the tree and its errors, or else the failure. The cache has to make no difference.
pub fn outline_text(grammar: TextGrammar, text: Str, depth_limit: Depth? = none) -> Text {
  outcomes = [true, false].map(memoise => outcome_of<Label, Terminal<Class>>(() => {
    parse_text(grammar, text, is_in_class, Options { memoise, depth_limit })
  }))

  expect outcomes[0] == outcomes[1]
  outcomes[0].outline()
}
