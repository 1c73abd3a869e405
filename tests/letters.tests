// The grammars that most tests use. Their tokens are characters, and each character is its own
// class.

import packrat { Grammar, Pattern, sequence, token }

pub type Label = s | t | u
pub type LetterPattern = Pattern<Label, Char>
pub type LetterGrammar = Grammar<Label, Char>

// Matches each of the letters in turn.
pub fn word(letters: Str) -> LetterPattern { sequence(letters.char_list().map(c => token(c))) }
