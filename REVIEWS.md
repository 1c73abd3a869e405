# Reviews

## 2027-01-07, of 98410c2
I read all of the code that runs, and called the package from programs that aren't committed.

- I edited documents of 120,000 random grammars, deeper than those in the tests, with and without a limit on depth, and compared them with fresh parses. 32 differed, apparently all by bug 2, since none did in the half where each `expecting` has to consume a token.
- I gave streams of 60,000 random grammars random chunks, skips and limits, and compared each answer with a new stream's. None differed, even in where a message was too deep.
- I timed hostile streams, nine kinds of damage in up to 400 KB of the calculator's input, a choice of 100,000 tokens and a chain of 10,000 rules. I ran the demos, and README.md's first example from another project.

In the grammars below, quoted strings are single tokens or literals, `/` is choice, `*` repeats and `any` is any token. The first rule is the start.

### Bugs
**1. 32 KB of input makes a stream with a left-recursive rule take 7 GB.**

- Input: a stream of bytes with the default options, and `message = sum ";"`, `sum = sum "+" term / term` and `term = "1"`. Push n copies of `1+` and then `x1;`, and close it. Call `next` until it returns none, with `skip(1)` after each failure.
- Right answer: a few megabytes. Rule 8 in NOTES.md holds "whatever a sender puts in" the messages, and README.md says that a stream keeps the room that its largest message and chunks needed. A valid message of this length takes the process at most 13 MB, and so does this same input with `memoise` off. SPEC.md lets left recursion cost more, which covers the time, but neither of those promises excepts it.
- What it did: the answers are right, but twice the input takes four times the memory. Limiting `pending`, as the comment on it advises, would have to refuse messages of a few kilobytes.

| n | Input | Peak memory | Time |
|-|-|-|-|
| 4,000 | 8 KB | 463 MB | 0.7 s |
| 8,000 | 16 KB | 1,834 MB | 3 s |
| 16,000 | 32 KB | 7,329 MB | 11 s |

It needs no failure or `skip`: with `message = sum ";" / any`, the last input is 32,002 valid messages, and takes 7,331 MB. It also happens while skipping through a message that's too deep, which README.md calls linear. With `term = "1" / "(" sum ")"`, a limit of 50, and 50 open brackets before the `x`, n = 4,000 takes 459 MB, and n = 8,000 takes 1,834 MB.

**2. A document's error can expect something that a fresh parse's doesn't.**

- Input: open a `TextDocument` of `x` with the default options and this one rule, and parse it. No edit is needed.

  ```stet
  define(:line, sequence([
    expecting(:indent, zero_or_more(quiet(zero_or_more(char(:space))))),
    char(:digit),
  ]))
  ```
- Right answer: `expected digit at position 0`. That's what `parse_text` gives, and what the document gives with `memoise` off, so rules 1 and 11 in NOTES.md both call for it.
- What it did: `expected indent or digit at position 0`.

A tree's errors differ too, and only at some positions. End `line` with `literal(";")`, and start at `zero_or_more(recover(rule(:line), skip_past(literal(";"))))`. Of the texts with 0 to 79 copies of `1;` before `x;`, the document wrongly expects `indent` in those with 0 and 17 copies. A `TokenDocument` does the same.

**3. README.md's first example panics on a long number.** This is minor, and isn't in the package itself, but callers will copy it.

- Input: `evaluate` of 400 nines, which the example's grammar accepts.
- Right answer: a value or a failure.
- What it did: it panicked with "a number is all digits". Given the same number and a `;`, demo/calculator prints neither a value nor an error.

### For the owner to decide
README.md or NOTES.md names each of these gaps, or the cost behind it. I tried each one, and it could hurt a user.

- **A limit on depth can make hostile input much slower.** Take a stream of `value = "[" value* "]" / "1"`, and 2,000 copies of a `[` and 100 ones, which is 202 KB. Skipping a token after each failure takes 0.09 s with no limit, 1 s with a limit of 100, and 19 s with a limit of 1,000.
- **The limit doesn't bound a tree's depth.** With bug 1's grammar and a limit of 3, a sum of 100,001 terms gets a tree that's as many levels deep. `fold` is safe, but a caller's own recursion isn't.
- **Left recursion with recovery can take quadratic memory in one parse.** `start = (sum ";")*`, where each item recovers by skipping one token, takes 1.2 GB for 8,000 copies of `1+`.
- **Rules on one left cycle take exponential memory, as well as time.** If the operand below 24 levels of precedence may begin by calling the top level, five tokens take 10 s and 4.2 GB. With 20 levels it's 0.5 s and 262 MB. Rule 4 says that no grammar hangs a parse.
- **With `memoise` off, failed attempts are kept.** `(node("a")+ "b" / "a")*` takes 2.4 GB for 8,000 tokens.
- **Each edit takes time linear in the document, even with no parse between.** Replacing a number in each of the calculator's 50,000 lines takes 22 s from the top, or 42 s from the bottom with a longer number. A fresh parse takes under a second. An editor's "replace all" would meet this.
- **A document reads a repetition of single tokens again.** In `"a"*`, an edit of the last of 10,000 tokens has all of them read. README.md says that a list's other items aren't.
- **A string that's never closed hides the errors after its quote.** With recovery past each `;`, `"1;x;y;1;` has only one error, at the end of the input.
- **A stream's greedy run can't match at the end.** If a class takes digits until it sees something else, a closed stream of `34` fails at 0. A caller who misses README.md's warning loses only the last message, which is easy to overlook.
- **`Grammar.new` stops the program on patterns nested a million deep.** 100,000 levels work. That only matters if a stranger supplies the grammar.

## 2027-01-07, second review, of 0a6bf5d
The code is the same as in the review above. I read all of it that runs, and didn't try that review's findings again. Where it drew small grammars at random, I wrote large or realistic ones, and tried odd arguments to the fallbacks. The callers aren't committed.

- A JSON grammar agreed with Python's reader on 100,000 texts, of which 44,000 were invalid. It read 10 MB a second, with 76 bytes of memory for each byte, which bears out README.md.
- I edited 21 KB documents of JSON with typing, cutting, pasting, undoing and going back to a copy of the document, with and without a limit on depth. None of 113,000 parses differed from a fresh one.
- With no limit, 4.6 MB of JSON takes the same time and memory as it did before the limit was added, as TICKET.md asks. That holds for a document's first parse too.
- `stet release` passes for another project that uses the package.

The grammars below are written as in the review above.

### Bugs
**1. A document takes over a minute and 3 GB to parse what `parse_text` does in under 2 s.**

- Input: `program = (instruction ";")*` and `instruction = "op0000" / "op0001" / … / "op0999" / "lock " instruction`, like an assembler's mnemonics and a prefix. The text has 100,000 instructions, which go through the keywords in turn, as in `op0000;op0001;`. That's 700 KB, and it's valid. Open a `TextDocument` with the default options, and parse it once.
- Right answer: about the cost of a fresh parse. The grammar has no left recursion or recovery, and it follows README.md's advice to "put a long list of keywords straight in a `choice`". README.md's worst figure for a document is three times a fresh parse.
- What it did: the tree is right, but it took 45 times as long, and 70 times the memory. With 2,000 keywords, 35 KB takes 11.5 s, against 0.14 s.

| Keywords | `parse_text` | A document |
|-|-|-|
| 100 | 0.2 s, 45 MB | 1 s, 390 MB |
| 1,000 | 1.6 s, 46 MB | 71 s, 3,200 MB |
| 1,000, without the `"lock "` alternative | 1.3 s | 1.5 s, 77 MB |

**2. `skip_groups_until` stops short of `stop` if its `group` can match nothing, so recovery fails.**

- Input: `parse_text` of `x;1;`, with this rule. `comment` is `sequence([literal("\{"), skip_past(literal("}"))])`, and the group is there so that a `;` in a comment isn't taken for the statement's end.

  ```stet
  blanks = zero_or_more(choice([char(:space), comment]))
  define(:program, zero_or_more(recover(
    node(:statement, sequence([char(:digit), literal(";")])),
    sequence([skip_groups_until(blanks, literal(";")), literal(";")]),
  )))
  ```
- Right answer: `program 0..4 (<skipped> 0..2, statement 2..4)`, with one error, at 0. README.md says that this fallback skips "up to a `stop` that isn't inside a `group`", and neither it nor the function's comment says that a group has to consume something. `one_or_more` in place of the first `zero_or_more` gives that tree.
- What it did: there's no tree, just the failure `expected digit or end of input at position 0`. An `optional` group does the same. Where the rest of the grammar can go on, the tree is wrong instead: the fallback's node for `x;1` is `<skipped> 0..0`, and should be `0..1`.

**3. After some typing, a document reads all of its other lines again on every parse, and is no quicker than a fresh one.**

- Input: `program = line*`, `line = sum ";"` and `sum = sum "+" digit / digit`, with 1,000 lines of `1+1+…+1;` that have 300 terms each. That's 600 KB. In a `TextDocument`, replace the last digit and parse, 1,500 times, and count the matching function's calls.
- Right answer: calls for the last line only. README.md says that "an edit in one item of a list doesn't have the other items read again", and gives about one parse in 1,000 as slow. With 250 terms, that's how it stays.
- What it did: the first 792 keys took 13 ms each. Each of the other 708 made 2,001 calls, or two for every line, and took 41 ms, where a fresh parse takes 43. Parsing again with no edit then makes 2,000 calls each time, and takes as long.

### For the owner to decide
README.md or the package's comments name each of these, or the cost behind it. I tried each one, and it could hurt a user.

- **A left recursion that valid input never follows can cost 900 times the time.** Take 15 levels of precedence that each call only themselves, above `operand = digit / "(" top ")"`. 2,000 short statements, which are 12 KB, take 17 ms. Give the `"("` a recovery point with `assume_missing()`, and the same valid input takes 16 s and 2.7 GB. Turning `recover` off doesn't help. It's as slow with a name in place of the `"("`, if that's written as `followed_by` a letter and then any number of letters, which always consumes something. README.md says that such levels "are cached as usual", and that valid input "is never affected" by recovery points.
- **Capping a message's length makes a stream much slower on hostile input.** With `line = repeat("a", 0, 8192) "\n"`, 200 KB of `a` takes 31 s if a token is skipped after each failure. With no `most`, it takes 0.08 s. README.md warns against a huge `most`, but a cap like this is the natural defence against strangers.
- **With `memoise` off, left recursion is exponential in the input's brackets.** With two levels of precedence, a digit inside 12 pairs of brackets takes 13 s and 3.5 GB, and each pair multiplies that by four. The comment on `Options` suggests turning it off for a grammar that seldom backtracks, and such a grammar doesn't look as if it does.
- **Each error holds its own copy of what was expected.** With a choice of 1,000 keywords and recovery past each `;`, 20,000 copies of `x;` are 40 KB, and take 960 MB.
- **`enclosing` finds nothing at the end of the text,** which is where an editor's cursor often is. For `1+23` at 4, it doesn't even give the root. Nor does it ever give an empty node, such as the one for an operand that hasn't been typed yet. The tests show that it's deliberate, but README.md just says that it "finds the nodes at a cursor".
