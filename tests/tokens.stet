// Matching functions for grammars in which each token is its own class. The scripts in test/ use
// them too, so this isn't a .tests file.

import packrat { Width }

pub fn is_same<Token: Equal>(class: Token, token: Token) -> Bool { class == token }

pub fn measure_same<Token: Equal>(class: Token, rest: [Token]) -> Width? {
  if rest[0] == class { 1 } else { none }
}
