// An editor's loop, as in README.md.

import packrat {
  Grammar, Span, Terminal, TextDocument, char, define, literal, recover, rule, separated, sequence,
  skip_past, zero_or_more,
}

type Label = program | sum
type Class = digit

// What a key does: it puts some text in place of a span.
data Change { span: Span, text: Text }

const changes: List<Change> = [
  Change { span: Span { start: 4, end: 4 }, text: "3+;" },
  Change { span: Span { start: 0, end: 2 }, text: "" },
  Change { span: Span { start: 9, end: 9 }, text: "4" },
  Change { span: Span { start: 4, end: 4 }, text: "4" },
]

fn main() {
  grammar = Grammar<Label, Terminal<Class>>.new(:program, [
    define(:program, zero_or_more(recover(rule(:sum), skip_past(literal(";"))))),
    define(:sum, sequence([separated(char(:digit), literal("+")), literal(";")])),
  ])

  var document = TextDocument<Label, Class>.new(grammar, "1+2;")
  for change in changes {
    document.replace(change.span, change.text) catch refusal {
      Console.print("{refusal}")
      continue
    }

    tree = document.parse((class, c) => match class {
      :digit => c.is_digit()
    }) catch failure {
      Console.print("{failure}")
      continue
    }

    Console.print("{document.content} is {tree}")
    for error in tree.errors { Console.print("  {error}") }
  }
}
