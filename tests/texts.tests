import packrat {
  Grammar, any_token, char, choice, define, expecting, literal, not_followed_by, one_or_more,
  parse_text, quiet, rule, separated, sequence, token, zero_or_more,
}
import sim
import tasks
import ./text_grammars { Syntax, TextGrammar, is_in_class, outline_text, text_grammar }

// A list of names and «quotations», with an arrow or a newline between them.
fn names() -> TextGrammar {
  inside: Syntax = zero_or_more(sequence([not_followed_by(literal("»")), any_token()]))
  Grammar.new(:list, [
    define(
      :list,
      separated(choice([rule(:name), rule(:quoted)]), choice([literal(" → "), literal("\n")])),
    ),
    define(:name, one_or_more(char(:letter))),
    define(:quoted, sequence([literal("«"), literal(""), inside, literal("»")])),
  ])
}

test "spans are byte offsets, which slice the text" {
  text = "été → «🦀 x»\nb"
  tree = parse_text(names(), text, is_in_class)
  expect "{tree}" == "list 0..22 (name 0..5, quoted 10..20, name 21..22)"
  expect tree.children(0).map(child => tree.nodes[child].span.of_text(text))
    == ["été", "«🦀 x»", "b"]
}

test "a literal is expected as a whole, and is quoted in a message" {
  expect outline_text(names(), "a ←")
    == `expected " → ", "\n", letter or end of input at position 1`
  expect outline_text(names(), "«a") == `expected "»" or anything at position 3`
}

test "a keyword that runs on into a name expects nothing, unless it's quiet and has a label" {
  bare: Syntax = sequence([literal("fn"), not_followed_by(char(:letter))])
  (body, wanted) = each(
    (bare, "unexpected input at position 2"),
    (expecting(:keyword, quiet(bare)), "expected keyword at position 0"),
  )

  expect outline_text(text_grammar(:list, body), "fnord") == wanted
}

test "no span or error splits a character" (inside: Text, after: Text) {
  text = "«{inside}»{after}"
  tree = parse_text(names(), text, is_in_class) catch packrat.ParseError(error) {
    expect text.is_boundary(error.position)
    return
  }

  expect tree.nodes.all(
    each => text.is_boundary(each.span.start) and text.is_boundary(each.span.end)
  )
}

fn raw_literal(text: Str) -> Syntax { token(:literal(text)) }

test "a token can't be an empty literal, which no text could ever match" {
  sim.allow_panics(1)
  expect tasks.isolated(() => { _ = raw_literal("") }) fails tasks.StopReport(_)
}
