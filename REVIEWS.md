# Reviews

## 2027-01-07, of 98410c2
I read all of the code that runs, and called the package from programs that aren't committed.

- I edited documents of 120,000 random grammars, deeper than those in the tests, with and without a limit on depth, and compared them with fresh parses. 32 differed, apparently all by bug 2, since none did in the half where each `expecting` has to consume a token.
- I gave streams of 60,000 random grammars random chunks, skips and limits, and compared each answer with a new stream's. None differed, even in where a message was too deep.
- I timed hostile streams, nine kinds of damage in up to 400 KB of the calculator's input, a choice of 100,000 tokens and a chain of 10,000 rules. I ran the demos, and README.md's first example from another project.

In the grammars below, quoted strings are single tokens or literals, `/` is choice, `*` repeats and `any` is any token. The first rule is the start.

### Bugs
**1. 32 KB of input makes a stream with a left-recursive rule take 7 GB.**

- Input: a stream of bytes with the default options, and `message = sum ";"`, `sum = sum "+" term / term` and `term = "1"`. Push n copies of `1+` and then `x1;`, and close it. Call `next` until it returns none, with `skip(1)` after each failure.
- Right answer: a few megabytes. Rule 8 in NOTES.md holds "whatever a sender puts in" the messages, and README.md says that a stream keeps the room that its largest message and chunks needed. A valid message of this length takes the process at most 13 MB, and so does this same input with `memoise` off. SPEC.md lets left recursion cost more, which covers the time, but neither of those promises excepts it.
- What it did: the answers are right, but twice the input takes four times the memory. Limiting `pending`, as the comment on it advises, would have to refuse messages of a few kilobytes.

| n | Input | Peak memory | Time |
|-|-|-|-|
| 4,000 | 8 KB | 463 MB | 0.7 s |
| 8,000 | 16 KB | 1,834 MB | 3 s |
| 16,000 | 32 KB | 7,329 MB | 11 s |

It needs no failure or `skip`: with `message = sum ";" / any`, the last input is 32,002 valid messages, and takes 7,331 MB. It also happens while skipping through a message that's too deep, which README.md calls linear. With `term = "1" / "(" sum ")"`, a limit of 50, and 50 open brackets before the `x`, n = 4,000 takes 459 MB, and n = 8,000 takes 1,834 MB.

**2. A document's error can expect something that a fresh parse's doesn't.**

- Input: open a `TextDocument` of `x` with the default options and this one rule, and parse it. No edit is needed.

  ```stet
  define(:line, sequence([
    expecting(:indent, zero_or_more(quiet(zero_or_more(char(:space))))),
    char(:digit),
  ]))
  ```
- Right answer: `expected digit at position 0`. That's what `parse_text` gives, and what the document gives with `memoise` off, so rules 1 and 11 in NOTES.md both call for it.
- What it did: `expected indent or digit at position 0`.

A tree's errors differ too, and only at some positions. End `line` with `literal(";")`, and start at `zero_or_more(recover(rule(:line), skip_past(literal(";"))))`. Of the texts with 0 to 79 copies of `1;` before `x;`, the document wrongly expects `indent` in those with 0 and 17 copies. A `TokenDocument` does the same.

**3. README.md's first example panics on a long number.** This is minor, and isn't in the package itself, but callers will copy it.

- Input: `evaluate` of 400 nines, which the example's grammar accepts.
- Right answer: a value or a failure.
- What it did: it panicked with "a number is all digits". Given the same number and a `;`, demo/calculator prints neither a value nor an error.

### For the owner to decide
README.md or NOTES.md names each of these gaps, or the cost behind it. I tried each one, and it could hurt a user.

- **A limit on depth can make hostile input much slower.** Take a stream of `value = "[" value* "]" / "1"`, and 2,000 copies of a `[` and 100 ones, which is 202 KB. Skipping a token after each failure takes 0.09 s with no limit, 1 s with a limit of 100, and 19 s with a limit of 1,000.
- **The limit doesn't bound a tree's depth.** With bug 1's grammar and a limit of 3, a sum of 100,001 terms gets a tree that's as many levels deep. `fold` is safe, but a caller's own recursion isn't.
- **Left recursion with recovery can take quadratic memory in one parse.** `start = (sum ";")*`, where each item recovers by skipping one token, takes 1.2 GB for 8,000 copies of `1+`.
- **Rules on one left cycle take exponential memory, as well as time.** If the operand below 24 levels of precedence may begin by calling the top level, five tokens take 10 s and 4.2 GB. With 20 levels it's 0.5 s and 262 MB. Rule 4 says that no grammar hangs a parse.
- **With `memoise` off, failed attempts are kept.** `(node("a")+ "b" / "a")*` takes 2.4 GB for 8,000 tokens.
- **Each edit takes time linear in the document, even with no parse between.** Replacing a number in each of the calculator's 50,000 lines takes 22 s from the top, or 42 s from the bottom with a longer number. A fresh parse takes under a second. An editor's "replace all" would meet this.
- **A document reads a repetition of single tokens again.** In `"a"*`, an edit of the last of 10,000 tokens has all of them read. README.md says that a list's other items aren't.
- **A string that's never closed hides the errors after its quote.** With recovery past each `;`, `"1;x;y;1;` has only one error, at the end of the input.
- **A stream's greedy run can't match at the end.** If a class takes digits until it sees something else, a closed stream of `34` fails at 0. A caller who misses README.md's warning loses only the last message, which is easy to overlook.
- **`Grammar.new` stops the program on patterns nested a million deep.** 100,000 levels work. That only matters if a stranger supplies the grammar.
