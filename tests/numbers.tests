// Grammars whose labels, classes and tokens are numbers, for tests that need many of them.

import packrat { Grammar, Pattern, Stream, choice, optional, rule, sequence, token }

pub type NumberPattern = Pattern<Int, Int>
pub type NumberGrammar = Grammar<Int, Int>
pub type NumberStream = Stream<Int, Int, Int>

pub const envelope_kinds = 24

// The body of rule 0, which is the token 0 inside any number of envelopes. Each kind of envelope
// has a header, from 1 to `envelope_kinds`, and may have a trailer of its own. So the input decides
// what's expected together.
pub fn envelopes() -> NumberPattern {
  kinds = List.filled_by(envelope_kinds, kind => {
    sequence<Int, Int>([token(1 + kind), rule(0), optional(token(100 + kind))])
  })

  choice(kinds + [token(0)])
}
