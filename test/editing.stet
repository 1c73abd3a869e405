// Types into a megabyte of the calculator's statements. Each parse has to give a fresh parse's tree
// for under 1% of its questions, and together they have to take at most a third of the time.

import packrat { Span, Terminal, TextDocument, Tree, parse_text }
import /demo/calculator/syntax { Class, Label, calculator, is_in_class }

const line = "(10 + 2) * 345 - 6;\n"
const line_count = 50_000

type Document = TextDocument<Label, Class>

// An edit within a line.
data Key { column: Size, removed: Size = 0, added: Text = "" }

const break_and_mend: List<Key> = [Key { column: 17, removed: 1 }, Key { column: 17, added: "6" }]

// These keep a line valid, break it, leave it broken and mend it.
const typing: List<Key> = [
  Key { column: 14, added: "7" },
  Key { column: 18, removed: 1 },
  Key { column: 14, removed: 1 },
  Key { column: 17, added: "6" },
]

data WrongTree { lines: List<Size>, key: Key }
data ReadAgain { lines: List<Size>, key: Key, asked: Int, asked_afresh: Int }
data Times { edited: Duration = 0s, fresh: Duration = 0s }
data TooSlow { times: Times }

// Presses a key in each of the lines, which are in rising order and have all had the same edits.
fn press(edit document: Document, lines: [Size], key: Key) {
  growth = (document.content.size - line_count * line.size) / lines.size
  for index, number in reverse lines {
    start = number * line.size + index * growth + key.column
    document.replace(Span { start, end: start + key.removed }, key.added)
  }
}

fn ask(class: Class, c: Char, edit asked: Int) -> Bool {
  asked += 1
  is_in_class(class, c)
}

fn type_in(edit document: Document, lines: [Size]) -> Times {
  grammar = calculator()
  var times = Times {}
  for key in typing {
    var asked = 0, asked_afresh = 0
    began = Clock.monotonic()
    press(edit document, lines, key)
    tree = document.parse((class, c) => ask(class, c, edit asked))
    between = Clock.monotonic()
    fresh = parse_text(grammar, document.content, (class, c) => ask(class, c, edit asked_afresh))
    times.fresh += Clock.monotonic() - between
    times.edited += between - began
    if tree != fresh { fail WrongTree { lines, key } }
    if 100 * asked >= asked_afresh { fail ReadAgain { lines, key, asked, asked_afresh } }
  }

  times
}

fn main() {
  var document = Document.new(calculator(), line.repeat(line_count))
  began = Clock.monotonic()
  _ = document.parse(is_in_class)
  Console.print("the first parse: {(Clock.monotonic() - began).ms()} ms")
  for key in break_and_mend {
    press(edit document, [line_count / 3], key)
    _ = document.parse(is_in_class)
  }

  (middle, last) = (line_count / 2, line_count - 1)
  places: List<List<Size>> = [[0], [middle], [last], [0, middle, last]]
  var total = Times {}
  for lines in places {
    times = type_in(edit document, lines)
    Console.print(
      "four keys in lines {lines}: {times.edited.ms()} ms, or {times.fresh.ms()} afresh"
    )
    total = Times { edited: total.edited + times.edited, fresh: total.fresh + times.fresh }
  }

  if total.edited * 3 > total.fresh { fail TooSlow { times: total } }
}
