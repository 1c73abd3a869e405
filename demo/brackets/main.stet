// README.md's example of a limit on depth.

import packrat {
  Grammar, Options, Terminal, char, choice, define, literal, parse_text, rule, sequence,
  zero_or_more,
}

type Label = value
type Class = digit

fn main() {
  grammar = Grammar<Label, Terminal<Class>>.new(:value, [
    define(:value, choice([
      sequence([literal("["), zero_or_more(rule(:value)), literal("]")]),
      char(:digit),
    ])),
  ])

  options = Options { depth_limit: 3 }
  _ = parse_text(grammar, "[[[1]]]", (_, c) => c.is_digit(), options) catch error {
    if error.is_too_deep { Console.print("{error}") }  // nested too deeply at position 3
  }
}
