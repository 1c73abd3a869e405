// The first example in README.md, which works out differences such as 10-2-3.

import packrat {
  Grammar, Terminal, char, choice, define, literal, one_or_more, parse_text, rule, sequence,
}

type Label = difference | number  // Your names for rules and nodes.
type Class = digit                // Your names for sets of characters.

data NumberTooLarge { position: Size }

fn evaluate(text: Str) -> F64 {
  grammar = Grammar<Label, Terminal<Class>>.new(:difference, [
    define(:difference, choice([
      sequence([rule(:difference), literal("-"), rule(:number)]),
      rule(:number),
    ])),
    define(:number, one_or_more(char(:digit))),
  ])

  tree = parse_text(grammar, text, (class, c) => match class {
    :digit => c.is_digit()
  })

  tree.fold<F64>((node, children) => match children {
    [left, right] => left - right
    [only] => only
    else => {
      digits = node.span.of_text(text)
      digits.to_float() else fail NumberTooLarge { position: node.span.start }
    }
  })
}

fn main() {
  for text in ["10-2-3", "10-2x", "9".repeat(400)] {
    value = evaluate(text) catch error {
      Console.print("{error}")
      continue
    }

    Console.print("{value}")
  }
}
