# Notes

## Rules that must always hold
1. Turning memoisation off never changes my tree or my errors, even with left recursion.
2. A failure tells me the furthest position that was reached and everything that was expected there, and nothing that was only tried inside a lookahead. The exception is one that says my input is nested too deeply, which has the position of the first call past my limit, and expects nothing.
3. With memoisation on, and without left recursion or recovery, twice the input takes about twice the time and memory, however much my grammar backtracks.
4. No grammar or input makes a parse hang or crash: not a repetition that consumes nothing, not a rule that calls itself, and not a million open brackets.
5. Recovery never changes whether my input is valid: valid input parses as if there were no recovery points, and invalid input always gets at least one error.
6. The first error in my tree is exactly the failure that I'd get with recovery off. Each later one is at a greater position than the one before it, and each skipped node refers to one of them.
7. A node's span lies inside its parent's, and after its elder sibling's.
8. Input that takes my rules deeper than my limit never gets a tree, and a parse that stays within my limit gives exactly what it gives with no limit.
9. A stream gives me the same messages however its tokens were cut into chunks.
10. A stream's memory doesn't grow with the number of messages and failures that it has given, whatever a sender puts in them. That holds even with left recursion, where the stream may forget long matches and take longer.
11. After any edits, or none, my document gives exactly the tree or the failure that a fresh parse of its content gives. A refused edit changes nothing.
12. A document's memory doesn't grow with the number of edits and parses.
13. However long I type in one item of a list, my document goes on reusing its work on the others, however long they are. The exception is where more than four long matches of one rule end at the same place. Rule 12 wins there, and all but the newest four may be read again.

## Other rules
- An error lists each expectation once, in the order that the grammar first mentions them.
- A literal that doesn't match is expected as a whole, where it would have begun. So is a run of tokens that's cut off by the end of the input.
- An empty sequence and an empty literal match without consuming anything. An empty choice fails, and expects nothing.
- The root of a tree always has the start rule's label, even if that rule is inline.
- A recovery in an alternative that's later given up leaves no skipped node, and no error of its own. Nor does one that consumes nothing as a repetition's extra item.
- A `quiet` or an `expecting` around a recovery point doesn't change that point's own failure. It does apply to a tree's first error, as it would with recovery off.
- A left-recursive call inside a lookahead stands for the match so far, even if that match has recovered from an error.
- A stream's message has at least one token, so a start rule that matches nothing there is a failure.
- A stream's positions count from its first token, including those that were skipped.
- A stream's matching function isn't told that the input has ended. `end_of_input` only matches after `close`, and pushing after `close` panics.
- An edit that both reaches past the end and begins inside a character is refused as past the end.
- An insertion inside a character is refused, even if it inserts nothing.
