// Memoising parser combinators for text or any token type.
//
// Build patterns with `sequence`, `choice` and the other combinators, name them with `define`, and
// gather the rules in a `Grammar`.

pub module

part patterns, grammars

import ./engine/program { Op, OpId, Program }
