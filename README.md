# packrat
This package parses text, or tokens of your own type, by a grammar that you build from Stet values. Use it to read a language or a data format, to parse half-written programs in an editor, or to decode a stream of messages.

A parse gives you a tree with spans, or else a failure that says how far it got and what it expected there. Rules may be left-recursive, and a parse can skip damaged input and carry on. The parser caches its work, which is called memoising, so a grammar can backtrack freely. Read [Costs](#costs) before you parse input that's large or comes from strangers. The last section says [what's proved and what's tested](#whats-proved-and-whats-tested).

## A first parser
Add the package to your project with `stet add PATH/TO/packrat local/packrat`. Then there are three steps: build a grammar, parse with it, and fold the tree into a value of your own. When you parse, you pass a *matching function*, which says whether a character or a token is in one of your classes.

```stet
import local/packrat {
  Grammar, Terminal, char, choice, define, literal, one_or_more, parse_text, rule, sequence,
}

type Label = difference | number  // Your names for rules and nodes.
type Class = digit                // Your names for sets of characters.

data NumberTooLarge { position: Size }

fn evaluate(text: Str) -> F64 {
  grammar = Grammar<Label, Terminal<Class>>.new(:difference, [
    define(:difference, choice([
      sequence([rule(:difference), literal("-"), rule(:number)]),
      rule(:number),
    ])),
    define(:number, one_or_more(char(:digit))),
  ])

  tree = parse_text(grammar, text, (class, c) => match class {
    :digit => c.is_digit()
  })

  tree.fold<F64>((node, children) => match children {
    [left, right] => left - right
    [only] => only
    else => {
      digits = node.span.of_text(text)
      digits.to_float() else fail NumberTooLarge { position: node.span.start }
    }
  })
}

fn main() {
  for text in ["10-2-3", "10-2x", "9".repeat(400)] {
    value = evaluate(text) catch error {
      Console.print("{error}")
      continue
    }

    Console.print("{value}")
  }
}
```

```text
5
expected "-", digit or end of input at position 4
NumberTooLarge { position: 0 }
```

That program is [demo/difference](demo/difference/main.stet), and there are two longer demos. [demo/calculator](demo/calculator/main.stet) works out half-written programs, and gives each error a line and a column. [demo/analyser](demo/analyser/main.stet) decodes frames from packets. Build one with `stet build demo/calculator/main.stet -o calculator`, and run `./calculator '1 + 2 * 3;' '(4'`.

## Patterns
| Pattern | What it matches |
|-|-|
| `token(class)`, `any_token()`, `end_of_input()` | A token of a class, any token, or the end |
| `literal("if")`, `char(class)` | In text, an exact string, or a character of a class |
| `sequence([a, b])` | Each in turn |
| `choice([a, b])` | The first that matches |
| `optional(a)`, `zero_or_more(a)`, `one_or_more(a)`, `repeat(a, least, most)`, `separated(a, comma)` | As many as it can. It never gives one back |
| `followed_by(a)`, `not_followed_by(a)` | Nothing, but only if `a` would match, or wouldn't |
| `rule(label)` | A rule from `define`, which makes a node, or from `define_inline`, which doesn't |
| `node(label, a)` | `a`, and makes a node for it |
| `expecting(label, a)` | `a`. An error at its start names the label, as in "expected operand" |
| `quiet(a)` | `a`, which errors don't mention. It's for spaces and comments |
| `recover(a, fallback)` | `a`, or else it skips what `fallback` matches, and the tree has an error |

A match that consumes nothing ends a repetition, which then succeeds. That match is left out of the tree, unless the repetition hadn't reached `least`.

## Parsing
`Grammar.new(start, rules)` fails if a rule is missing or defined twice. Build a grammar once, and use it with any of these.

| Call | Input | Your matching function |
|-|-|-|
| `parse_text` | Text. Positions are byte offsets | `(class, char) -> Bool` |
| `parse_tokens` | A slice of any type. Positions are indexes | `(class, token) -> Bool` |
| `parse_runs` | The same, where a class may take several tokens, such as a field with a length | `(class, rest) -> Width?` |
| `Stream` | Chunks of tokens. Call `push` and `next` as they come, and `close` and `next` at the end | The same. Ask for more tokens than there are, to wait for them |

The first three have to match all of the input. To parse again after each edit, use a [document](#documents).

A stream matches the start rule again and again, and returns each message as soon as every token that its parse looks at has come. After a bad message it fails until you `skip` some tokens, unless a recovery point gets past it. A run that's still asking for more at `close` doesn't match, so use a repetition for one that may end with the input, such as a number's digits.

The matching function has to give the same answer to the same question. Each way of parsing takes `Options { memoise, recover, depth_limit }`. By default the cache and recovery are on, and there's no [limit on depth](#a-limit-on-depth).

A `Tree` has `nodes` (root first, each with a `kind` and a `span`) and `errors`. `fold` turns it into your own type, and `children` walks it. Tokens have no nodes of their own, so use a span to look at them.

`enclosing(position)` finds the nodes that cover the token at that position. It gives nothing at the end of the input, so for a cursor there, ask about the position before it. It never gives an empty node, such as the one for an operand that hasn't been typed yet. Look for those in `nodes`.

A `ParseError` has the furthest `position` that was reached, and everything `expected` there, leaving out what was tried inside a lookahead. The exception is one that `is_too_deep`. Stet doesn't let one function fail with two kinds of `ParseError`, so if you run two grammars, catch the first one's.

A lookahead that fails has reached the place where it stands, and expects nothing there. So a keyword that's just `"fn"` and a lookahead gives `fnord` the error `unexpected input at position 2`. To get `expected keyword at position 0`, write it as `expecting(:keyword, quiet(sequence([literal("fn"), not_followed_by(char(:letter))])))`.

## Left recursion
When a rule calls itself at the same position, directly or not, the inner call fails. If the rule matches anyway, it's run again with the inner call standing for that match, and so on while the match gets longer. The cache plays no part in this, so turning it off changes no tree and no error.

So `sum = sum "+" term / term` groups to the left. A rule that's recursive at both ends, as in `sum "+" sum`, groups to the right.

## Recovery
Input is first parsed as if there were no recovery points, so they never change the tree of valid input, though [a badly placed one can slow it down](#writing-a-grammar). Only if that pass fails is the input parsed again with them. The tree then has a `skipped` node for each recovery that it kept. If that pass fails too, or keeps none, you get the first pass's failure.

| Fallback | What it skips |
|-|-|
| `assume_missing()` | Nothing, as for a closing bracket that hasn't been typed yet |
| `skip_until(stop)` | Up to `stop`, or to the end |
| `skip_past(stop)` | The same, and `stop` too |
| `skip_groups_until(group, stop)` | Up to a `stop` that isn't inside a `group`, such as brackets, or to the end. A `group` that consumes nothing counts as not matching |
| Any other pattern | Whatever it matches |

A recovery counts as a match, so later alternatives aren't tried, and an error anywhere can then have a good part of the input skipped. Put a recovery point after the tokens that settle a choice, or around the whole choice. In a repetition, have its fallback stop before whatever closes the list. Nothing recovers inside a lookahead or a fallback. To keep the second pass from failing, let the start rule recover as far as the end, as the calculator does.

### A tree's errors
Each skipped node holds the index of an error. Several may hold the same one, and every error has at least one node.

1. The first error is exactly the failure that the input gives with recovery off. The first skipped node refers to it, wherever that node lies.
2. Each of the other skipped nodes, in the tree's order, has its own failure, which is the furthest one of its recovery point's pattern. If that's at a greater position than the last error so far, it's listed next, and the node refers to it. Otherwise the node refers to that last error.

So an error's position needn't be inside its node. In a stream, each message stands alone, and its first error is the failure that a stream with recovery off would give from that message's start.

After the first mistake, what the writer meant is a guess, and the rule has two limits:
- A later error lists only what its own recovery point expected. With a recovery point around only the `;` of a sum, `1+;2;3+;` gets `expected digit at position 2`, but then `expected ";" at position 6`.
- An error that's far ahead, as for a string that's never closed, hides those before it until it's mended.

## A limit on depth
To refuse deeply nested input early, set `depth_limit` to 1 or more. Every way of parsing takes it, including streams and documents.

```stet
import local/packrat {
  Grammar, Options, Terminal, char, choice, define, literal, parse_text, rule, sequence,
  zero_or_more,
}

type Label = value
type Class = digit

fn main() {
  grammar = Grammar<Label, Terminal<Class>>.new(:value, [
    define(:value, choice([
      sequence([literal("["), zero_or_more(rule(:value)), literal("]")]),
      char(:digit),
    ])),
  ])

  options = Options { depth_limit: 3 }
  _ = parse_text(grammar, "[[[1]]]", (_, c) => c.is_digit(), options) catch error {
    if error.is_too_deep { Console.print("{error}") }  // nested too deeply at position 3
  }
}
```

- The start rule is at depth 1, also for each message of a stream. A rule that's called from depth d is at depth d + 1. Inline rules count, and no other pattern adds depth.
- Every call counts, even one that would fail, or that's in a lookahead or a fallback. So `[[[]]]` needs a limit of 4, since a value is tried in the innermost brackets.
- A left-recursive call, of a rule that's already open at that position, isn't counted. That rule grows at its own depth, so a tree can be deeper than the limit.
- The first call past the limit ends the parse. No other alternative is tried, and nothing recovers. The `ParseError` has `is_too_deep` set and that call's `position`, and expects nothing.
- If only the pass with recovery goes too deep, you get the first pass's failure.
- A stream fails as soon as it reaches that call. `skip` some tokens to go on, as after any bad message.

A parse that stays within the limit gives exactly what it gives with none.

## Documents
A document keeps its content and its earlier work, so that an editor can parse after every key. This loop is [demo/editor](demo/editor/main.stet), which `stet run demo/editor/main.stet` runs.

```stet
import local/packrat {
  Grammar, Span, Terminal, TextDocument, char, define, literal, recover, rule, separated, sequence,
  skip_past, zero_or_more,
}

type Label = program | sum
type Class = digit

// What a key does: it puts some text in place of a span.
data Change { span: Span, text: Text }

const changes: List<Change> = [
  Change { span: Span { start: 4, end: 4 }, text: "3+;" },
  Change { span: Span { start: 0, end: 2 }, text: "" },
  Change { span: Span { start: 9, end: 9 }, text: "4" },
  Change { span: Span { start: 4, end: 4 }, text: "4" },
]

fn main() {
  grammar = Grammar<Label, Terminal<Class>>.new(:program, [
    define(:program, zero_or_more(recover(rule(:sum), skip_past(literal(";"))))),
    define(:sum, sequence([separated(char(:digit), literal("+")), literal(";")])),
  ])

  var document = TextDocument<Label, Class>.new(grammar, "1+2;")
  for change in changes {
    document.replace(change.span, change.text) catch refusal {
      Console.print("{refusal}")
      continue
    }

    tree = document.parse((class, c) => match class {
      :digit => c.is_digit()
    }) catch failure {
      Console.print("{failure}")
      continue
    }

    Console.print("{document.content} is {tree}")
    for error in tree.errors { Console.print("  {error}") }
  }
}
```

```text
1+2;3+; is program 0..7 (sum 0..4, <skipped> 4..7)
  expected digit at position 6
2;3+; is program 0..5 (sum 0..2, <skipped> 2..5)
  expected digit at position 4
the edit reaches past the end
2;3+4; is program 0..6 (sum 0..2, sum 2..6)
```

A `TextDocument<Label, Class>` parses as `parse_text` does, and a `TokenDocument<Label, Class, Token>` as `parse_tokens` does. Both have these:

| Member | What it does |
|-|-|
| `new(grammar, content, options)` | Opens a document. The options may be left out |
| `content` | The present text, or list of tokens |
| `replace(span, content)` | Makes an edit. Either argument may be empty. It fails with an `EditError`, which is `:past_end` or `:inside_character`, and then changes nothing |
| `parse(matches)` | Gives the tree or the failure that a fresh parse would. The tree is yours, and later edits don't change it |

Make any number of edits between parses, and carry on after any failure. The matching function has to give the same answers for the document's whole life.

## Costs
With the cache on, a grammar without left recursion or recovery takes time and memory linear in its input, if your matching function takes constant time. A JSON grammar that reads a character at a time does about 10 MB a second, with 90 bytes of memory for each byte. The advice below covers the cases that cost more.

### Writing a grammar
- **Avoid long left cycles.** A left cycle is a set of rules that may each call the others before consuming anything. Time and memory are exponential in the number of rules on one, even if valid input never follows it, and even with recovery off. Levels of precedence that each call only themselves are fine, so long as the operand has to consume something before it calls the top level again.
- **Don't recover from a missing opening bracket.** With `assume_missing()` there, the operand may call the top level without consuming anything, which puts every level of precedence on one left cycle. With 15 levels, valid input then takes about 900 times as long. Any pattern that looks as if it could match nothing does the same, so write `one_or_more(letter)`, and not a lookahead followed by `zero_or_more(letter)`.
- **Limit the input's size if you use left recursion with recovery.** One parse can then take quadratic memory, because a long match is built again after each recovery. A damaged sum of 16 KB that's skipped a token at a time takes 1.2 GB.
- **Put a long list of keywords straight in a `choice`,** and don't give each one a rule. The work at one position is quadratic in the number of rules that are tried there, which shows from about a hundred.
- **Wrap a wide choice in `expecting`,** inside its recovery point. Each error holds its own list of expectations, so 20,000 errors that each expect 1,000 keywords take about 1 GB.
- **Leave out a `repeat`'s `most`, unless it's small.** The cost for each token can grow with a `repeat`'s counts.
- **Don't nest patterns a million deep.** Building a grammar recurses over its patterns, and a program's stack has room for about 100,000 levels. Input is different, and may nest as deeply as memory allows.

### Choosing options
- **Leave the cache on, unless your grammar has no left recursion and seldom backtracks.** With it off, backtracking can take exponential time and memory, since the nodes of failed attempts are kept until the parse ends. Left recursion is then exponential in the depth of the input's brackets. With two levels of precedence, one digit inside 12 pairs of brackets takes 13 s and 3.5 GB.
- **Set a limit on depth no higher than you need.** A limit takes a little more memory for each open call and each cached result. If you skip through a stream's message that's too deep, a token at a time, the rest may be read again once for each depth. That's linear in the input, but the time and memory grow with the limit.

A parse panics if it builds more than about four billion nodes and links between them, which would take over 100 GB.

### Reading a stream
A stream's memory doesn't grow with the number of its messages and failures. It keeps the room that its largest message and chunks needed.

- **To cap a message's length, check the size of `pending()`, and don't use `most`.** A `most` in the thousands makes skipping through a stream slow, because each new attempt reads that many tokens again. With a `most` of 8,192, skipping through 200 KB takes 31 s, and without one it takes 0.08 s.
- **If strangers send the messages, write lists as repetitions, and not with left recursion.** Skipping through a long left-recursive match takes quadratic time, because each attempt builds the rest of it again. The memory stays in proportion to the tokens that the stream holds, unless one message alone needs more. To keep it so, the stream may forget long matches that later messages could have reused, and take longer.

### Editing a document
With the cache on, an edit in one item of a list doesn't have the other items read again, unless they had looked as far as the edit. The list may be a repetition, or a rule that begins or ends by calling itself, and its items needn't be rules. With the cache off, each parse starts from nothing.

- **Make a "replace all" as one edit,** from its first change to its last. Each edit takes time linear in the document, even if you don't parse after it. In a megabyte, 50,000 separate edits take over 20 s.
- **Don't write a long list as a repetition of single tokens.** A document treats a pattern such as `zero_or_more(char(:letter))` as one word, and after an edit in it, may read it again whole.
- **Write a file's statements as a repetition, and not as a recursive rule.** A recursive list is put together again item by item, which takes about a third as long as a fresh parse.
- **For many prefixes, write one alternative that begins with a `choice` of them.** Each alternative that begins or ends by calling its own rule costs a document about as much as a rule does. With about fifty of those in a long choice of keywords, a first parse takes over three times as long as a fresh one.
- **Avoid trying a list again from every token of a long item.** If more than four long matches of one rule start at different places and end at the same one, a document may keep only the newest four, and read the others again.

In text, an edit counts as beginning a little earlier than it does, by just under the length of the grammar's longest literal. The pass with recovery is cached apart from the first, so the first damage has each part of the content read once more, when that pass first gets there. An edit that changes what the rest means costs about as much as a first parse. Apart from the case of many prefixes, that's at most three times a fresh parse for the worst grammar that we know.

A document frees what it no longer needs whenever it has grown by half. So its memory depends on the largest content that it has had, and not on the number of edits.

These figures are for the calculator's grammar and a megabyte in 50,000 lines. test/editing.stet prints the times for your machine.

| | Time | The process's memory |
|-|-|-|
| A fresh parse | 220 ms, and up to 500 ms if it's damaged | |
| A document's first parse | 300 ms | 200 MB |
| Its first parse of damage | 500 ms | 360 MB |
| After that, an edit and its parse, valid or not | 15 to 25 ms, of which the edit is 2 | 360 to 590 MB |
| About one such parse in 1,000, which frees what edits left behind | 180 ms | |

The time for a parse after an edit is still linear in the content, and most of it goes on building your tree.

## What's proved, and what's tested
The parser is proved against a definition, [engine/meaning.stet](engine/meaning.stet), which says what a compiled grammar means for an input, with no cache. It covers left recursion, lookahead, recovery and the limit on depth. That the definition is what this page describes is only tested.

### What's proved
These are proved of `parse_text`, `parse_tokens`, `parse_runs` and streams, but not of documents:
- **Memoisation changes nothing.** With it on or off, you get the tree and the errors that the definition gives, or else its failure.
- **A failure is the furthest one,** unless it's too deep. It has the furthest position at which an attempt failed, and just what was expected there. Attempts inside a lookahead are left out, and `quiet` and `expecting` apply as described above. The position is inside the input or at its end, and a token that's expected there isn't there.
- **Spans nest.** A node lies inside its parent, and after its elder siblings.
- **Recovery doesn't change whether input is valid.** If input gets a tree with recovery off, it gets the same tree with it on, and no errors. Any other input fails, or gets at least one error.
- **A tree's errors follow [the rule above](#a-trees-errors).** The first is the failure that you'd get with recovery off. Each later one is at a greater position, each skipped node refers to the right one, and every error has a node.
- **Input that goes deeper than your limit never gets a tree.** The failure `is_too_deep` and expects nothing. If only the pass with recovery goes too deep, you get the first pass's failure instead. No other error `is_too_deep`.
- **A parse that stays within your limit gives what it gives with no limit.**
- **Chunks don't matter.** A stream gives the same messages and failures however its input is cut. It loses, repeats and reorders no tokens, and doesn't wait once it's closed. That it gives each message as soon as it can is only tested.
- **With memoisation on, a parse keeps and reuses its work.** That goes for each rule at each position, and for the rest of a repetition that has no `most`. There are two exceptions: a rule that's called while it's part of a left recursion at that position, and work that would now go too deep. Which rules `Grammar.new` puts on a cycle is only tested, and so is linear cost.

These are proved of documents:
- **An edit replaces just its span of the content,** and a parse leaves the content alone.
- **An edit is refused just when it reaches past the end, or begins or ends inside a character,** and the error says which. A refused edit changes nothing.
- **A tree's errors are in order.** Each is at a greater position than the one before it, each skipped node refers to one, and every error has a node.

Nothing else is proved of what a document's parse gives. That it's what a fresh parse gives is only tested.

### Where the proofs stop
- The proofs don't show that a parse ends, that it doesn't panic, or how much time and memory it takes.
- They begin at the compiled grammar. Turning your patterns into it is only tested. That includes which rules add depth, that a tree has one root, and that a parse has to match all of its input.
- It's only tested that your options are passed on, and that `parse_text`, `parse_tokens` and `parse_runs` ask your matching function the right questions and match literals correctly.
- They leave out the position of a failure that's too deep, and the order of an error's expectations, and that each is listed once. So it's only tested that memoisation and chunks don't change those.
- They end at a tree's `nodes` and `errors`. `fold`, `children`, `enclosing` and printing are only tested.
- They assume that your matching function returns, changes nothing, and in a stream never goes back on an answer. They also assume that its answers can be written as one table of tokens' widths.
- They're checked for a few types of labels and classes, and for a stream, only with the matching functions that the demos and the scripts in test/ use.

### What's only tested
- **The definition is what this page describes.** Thousands of random grammars give the same trees, spans, errors, indexes of errors and order of expectations as a separate model (tests/model.tests), with memoisation on and off. They read tokens, text with literals and characters of up to four bytes, runs of tokens, and streams whose chunks cut those runs anywhere. Their inputs have up to 17 tokens. About 1% of the longest are left out, because the model is too slow on them.
- **Documents keep to a limit on depth, and a failure that's too deep has the right position.** The comparisons with the model, and of documents with fresh parses, are run again with limits from 1 to 7 or 8. tests/depth.tests has examples.
- **A parse without left recursion or recovery takes linear time and memory.** tests/parse_costs.tests counts every step and every byte that's allocated, at two sizes of input, for random grammars and for the worst shapes that we know. It also checks that levels of precedence are cached and that wide choices stay cheap, and tests/grammar_costs.tests does that for nested patterns. test/large.stet runs a million tokens of deep nesting, backtracking, left recursion, errors, streams and limits on depth, under limits on memory and time.
- **A stream takes linear time in the same case, and its memory always levels off.** tests/stream_costs.tests counts its steps, also while it skips through a message that's too deep or reuses left-recursive matches. tests/stream_memory.tests weighs all that a stream holds, also for random left-recursive grammars, and test/stream_sums.stet skips through long sums in under 50 MB.
- **A document gives what a fresh parse gives.** tests/random_edits.tests compares whole trees and failures, for thousands of random grammars with 60 or more random edits each, in tokens and in text. Most of those documents have up to 24 tokens, and some have 300.
- **A document reuses its work, and its memory levels off.** tests/document_reuse.tests counts what's read again in each kind of list, and tests/document_long_items.tests does so through long typing in long items. tests/document_costs.tests checks that edits and parses are linear, and that a wide choice takes at most three times a fresh parse's steps and memory. tests/document_memory.tests weighs all that a document holds over 20,000 edits, and over the worst edits that we know. test/editing.stet types into a megabyte, and compares the trees, the questions and the time with fresh parses.
- **An open stream doesn't hold a message back.** The same model says how many tokens each message needs.
- **Every parse ends, and without a panic.** All of the runs above show that.

The figures under [Costs](#costs) were measured by hand.

### What's checked at run time
`Grammar.new` checks that it missed no left recursion, which the proofs rely on, and panics if it did. The package also panics on a caller's mistake. It checks that a span doesn't end before it starts, that a limit on depth is at least 1, that a `:literal` that you build by hand isn't empty, and that `repeat`, `push`, `skip` and the slicing methods are given arguments that make sense.
