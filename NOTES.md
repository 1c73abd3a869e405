# Notes

## Open questions about the spec
- **Does a lookahead that fails count as reaching its position?** The spec leaves out "attempts inside lookahead". Here the place where the lookahead stood still counts as reached, with nothing expected, so an error may have an empty list.
- **What does a recovered error expect?** Here it's the furthest failure of the recovery point's own pattern. It leaves out what earlier patterns, outside that point, would have accepted at the same position.

## Rules that must always hold
1. Turning memoisation off never changes my tree or my errors, even with left recursion.
2. A failure tells me the furthest position that was reached and everything that was expected there, and nothing that was only tried inside a lookahead.
3. Without left recursion or recovery, twice the input takes about twice the time and memory, however much my grammar backtracks.
4. No grammar or input makes a parse hang or crash: not a repetition that consumes nothing, not a rule that calls itself, and not a million open brackets.
5. Recovery never invents or hides an error: valid input parses as if there were no recovery points, and invalid input always gets at least one error.
6. A node's span lies inside its parent's, and after its elder sibling's.
7. A stream gives me the same messages however its tokens were cut into chunks.

## Other rules
- An error lists each expectation once, in the order that the grammar first mentions them.
- A literal that doesn't match is expected as a whole, where it would have begun. So is a run of tokens that's cut off by the end of the input.
- An empty sequence and an empty literal match without consuming anything. An empty choice fails, and expects nothing.
- The root of a tree always has the start rule's label, even if that rule is inline.
- A recovery in an alternative that's later given up leaves no error. Nor does one that consumes nothing as a repetition's extra item.
- A tree's errors are in the order of their skipped nodes. An error's position may be past the end of its node.
- A stream's message has at least one token, so a start rule that matches nothing there is a failure.
- A stream's positions count from its first token, including those that were skipped.
- In a stream, `end_of_input` only matches after `close`, and pushing after `close` panics.
