// The tests here look inside the package. Those in tests/ see only what a user does.

type Label = line | letter

test "a stream's memory doesn't grow with the messages that it has returned" {
  grammar = Grammar<Label, Char>.new(:line, [
    define(:line, sequence([zero_or_more(rule(:letter)), token('\n')])),
    define(:letter, token('a')),
  ])

  var stream = Stream<Label, Char, Char>.new(grammar, Options { memoise: each(true, false) })
  for _ in 0..1_000 {
    stream.push("aaa\n".char_list())
    expect stream.next((class, rest) => if rest[0] == class { 1 } else { none }) is not none
    expect stream.machine.forest.pieces.size < 20
  }
}

test "a stream's memory doesn't grow while it goes on failing" {
  letters = zero_or_more<Label, Char>(token('a'))
  start = each(define(:line, letters), define_inline(:line, letters))
  var stream = Stream<Label, Char, Char>.new(Grammar.new(:line, [start]), Options {
    memoise: each(true, false),
  })

  stream.push(['b'])
  for _ in 0..1_000 {
    expect stream.next((class, rest) => if rest[0] == class { 1 } else { none }) fails _
    expect stream.machine.forest.pieces.size < 20
  }
}
