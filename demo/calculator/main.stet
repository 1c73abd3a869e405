// Works out each statement of a half-written program, and says what's wrong with the rest, as an
// editor would. The program is the arguments, one to a line, or else a sample.

import packrat { Terminal, Tree, parse_text }
import scan { LineIndex }
import ./syntax { Class, Label, calculator, is_in_class }

const sample = """
  10 - 2 - 3;
  2 * (3 + 4;
  1 + ;
  what?;
  (1 + 2) * 3 / 4;
  """

// Where a statement begins, and its value if it has no errors.
data Answer { position: Size, value: F64? }

fn evaluate(tree: Tree<Label, Terminal<Class>>, text: Str) -> List<Answer> {
  var answers = List<Answer>()
  _ = tree.fold<F64?>((found, children) => {
    value = value_of(found, children, text)
    if found.kind == :matched(:statement) {
      answers.push(Answer { position: found.span.start, value })
    }

    value
  })

  answers
}

// Anything that's damaged has no value, and nor has what holds it.
fn value_of(found: packrat.Node<Label>, children: [F64?], text: Str) -> F64? {
  match (found.kind, children) {
    (:matched(:number), []) => found.span.of_text(text).to_float()
    (:matched(:add), [some(left), some(right)]) => left + right
    (:matched(:subtract), [some(left), some(right)]) => left - right
    (:matched(:multiply), [some(left), some(right)]) => left * right
    (:matched(:divide), [some(left), some(right)]) => left / right
    (:matched(:statement), [value]) => value
    else => none
  }
}

fn report(text: Str) -> List<Text> {
  tree = parse_text(calculator(), text, is_in_class)
  var notes = tree.errors.map(error => (error.position, error.message()))
  for answer in evaluate(tree, text) {
    if answer.value is some(value) { notes.push((answer.position, "= {value}")) }
  }

  lines = LineIndex.new(text)
  notes.sorted_by(((position, _)) => position).map(((position, note)) => {
    place = lines.position(position)
    "{place.line}:{place.column}: {note}"
  })
}

fn main() {
  arguments = Env.args().map(argument => argument.utf8_lossy())
  text = if arguments.is_empty() { sample } else { arguments.join("\n") }
  for line in report(text) { Console.print(line) }
}
