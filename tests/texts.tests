import packrat {
  Grammar, Options, Terminal, Tree, any_token, char, choice, define, expecting, literal, node,
  not_followed_by, one_or_more, parse_text, quiet, rule, separated, sequence, token, zero_or_more,
}
import sim
import tasks
import unicode

type Label = list | name | quoted | keyword
type Class = letter

// A list of names and «quotations», with an arrow or a newline between them.
fn parse(text: Str) -> Tree<Label, Terminal<Class>> {
  inside =
    zero_or_more<Label, Terminal<Class>>(sequence([not_followed_by(literal("»")), any_token()]))
  grammar = Grammar<Label, Terminal<Class>>.new(:list, [
    define(
      :list,
      separated(choice([rule(:name), rule(:quoted)]), choice([literal(" → "), literal("\n")])),
    ),
    define(:name, one_or_more(char(:letter))),
    define(:quoted, sequence([literal("«"), literal(""), inside, literal("»")])),
  ])

  parse_text(grammar, text, is_in_class)
}

fn is_in_class(_class: Class, c: Char) -> Bool { unicode.is_letter(c) }

fn error_in(text: Str) -> Text {
  _ = parse(text) catch error { return "{error}" }
  "none"
}

test "spans are byte offsets, which slice the text" {
  text = "été → «🦀 x»\nb"
  tree = parse(text)
  expect "{tree}" == "list 0..22 (name 0..5, quoted 10..20, name 21..22)"
  expect tree.children(0).map(child => tree.nodes[child].span.of_text(text))
    == ["été", "«🦀 x»", "b"]
}

test "a literal is expected as a whole, and is quoted in a message" {
  expect error_in("a ←") == `expected " → ", "\n", letter or end of input at position 1`
  expect error_in("«a") == `expected "»" or anything at position 3`
}

test "a keyword that runs on into a name expects nothing, unless it's quiet and has a label" {
  bare = sequence<Label, Terminal<Class>>([literal("fn"), not_followed_by(char(:letter))])
  (body, wanted) = each(
    (bare, "unexpected input at position 2"),
    (expecting(:keyword, quiet(bare)), "expected keyword at position 0"),
  )

  grammar = Grammar<Label, Terminal<Class>>.new(:list, [define(:list, body)])
  options = Options { memoise: each(true, false) }
  expect parse_text(grammar, "fnord", is_in_class, options) fails packrat.ParseError(error)
    and "{error}" == wanted
}

test "no span or error splits a character" (inside: Text, after: Text) {
  text = "«{inside}»{after}"
  tree = parse(text) catch packrat.ParseError(error) {
    expect text.is_boundary(error.position)
    return
  }

  expect tree.nodes.all(
    each => text.is_boundary(each.span.start) and text.is_boundary(each.span.end)
  )
}

fn raw_literal(text: Str) -> packrat.Pattern<Label, Terminal<Class>> { token(:literal(text)) }

test "a token can't be an empty literal, which no text could ever match" {
  sim.allow_panics(1)
  expect tasks.isolated(() => { _ = raw_literal("") }) fails tasks.StopReport(_)
}
