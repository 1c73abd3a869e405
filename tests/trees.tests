import packrat { choice, define, define_inline, node, rule, sequence }
import ./letters { Label, LetterGrammar, grammar_of, outline, parse, word }
import ./random_grammars { build, draw_looping_rules }

// s is a pair in brackets, or else a t.
fn pairs() -> LetterGrammar {
  LetterGrammar.new(:s, [
    define(:s, choice([sequence([word("("), rule(:s), rule(:s), word(")")]), rule(:t)])),
    define(:t, word("x")),
  ])
}

test "each rule that matches has a node with its span" {
  expect outline(pairs(), "(xx)") == "s 0..4 (s 1..2 (t 1..2), s 2..3 (t 2..3))"
}

test "an inline rule gives its nodes to its parent, but the root always has one" {
  grammar = LetterGrammar.new(:s, [
    define_inline(:s, sequence([rule(:t), rule(:t)])),
    define_inline(:t, sequence([node(:u, word("a")), node(:u, word(""))])),
  ])

  expect outline(grammar, "aa") == "s 0..2 (u 0..1, u 1..1, u 1..2, u 2..2)"
}

test "an alternative that fails leaves no nodes" {
  grammar = grammar_of(choice([sequence([node(:t, word("a")), word("b")]), node(:u, word("ac"))]))
  expect outline(grammar, "ac") == "s 0..2 (u 0..2)"
}

test "a tree can be walked by index" {
  tree = parse(pairs(), "(xx)")
  expect tree.children(0) == [1, 3] and tree.children(3) == [4] and tree.children(4) == []
  expect tree.enclosing(2) == [0, 3, 4] and tree.enclosing(each(0, 3)) == [0]
  expect tree.enclosing(each(-1, 4)) == []
}

test "a fold sees children before their parent, from left to right" {
  var order = List<Text>()
  text = parse(pairs(), "(xx)").fold<Text>((found, children) => {
    order.push("{found.kind}{found.span.start}")
    "{found.kind}[{children.join(" ")}]"
  })

  expect text == "s[s[t[]] s[t[]]]" and order == ["t1", "s1", "t2", "s2", "s0"]
}

data Refused { position: Int }

test "a fold stops at its closure's first failure" {
  tree = parse(pairs(), "(xx)")
  expect tree.fold<Int>((found, _) => fail Refused { position: found.span.start }) fails Refused {
    position: 1,
  }
}

test "a deep tree can be folded, printed and searched" {
  depth = 50_000
  tree = parse(pairs(), "(".repeat(depth) + "x" + "x)".repeat(depth))
  expect tree.fold<Int>((_, children) => 1 + (children.max() else 0)) == depth + 2
  expect "{tree}".count("t ") == depth + 1
  expect tree.enclosing(depth).size == depth + 2
}

// These trees have empty nodes and skipped ones, side by side and inside each other.
test "in any tree, a search finds just the nodes at a position, and a fold gets just the children" {
  grammar = build(draw_looping_rules(each(0..200)))
  for input in ["", "ab", "abaab"] {
    tree = parse(grammar, input) catch _ { continue }
    indexes = List<Size>.filled_by(tree.nodes.size, index => index)
    for position in -1..=input.size {
      expect tree.enclosing(position) == indexes.filter(index => {
        tree.nodes[index].span.start <= position < tree.nodes[index].span.end
      })
    }

    folded = tree.fold<List<packrat.Node<Label>>>((found, children) => {
      descendants = children.flat_map(subtree => subtree)
      expect descendants.size == found.descendant_count
      List.filled(1, found) + descendants
    })

    expect folded == tree.nodes
  }
}
