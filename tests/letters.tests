// The grammars that most tests use. Their tokens are characters, and each character is its own
// class.

import packrat {
  Grammar, Options, Pattern, Tree, any_token, choice, define, node, one_or_more, parse_tokens, rule,
  sequence, token, zero_or_more,
}
import ./outcomes { outcome_of }
import ./tokens { is_same }

pub type Label = s | t | u
pub type LetterPattern = Pattern<Label, Char>
pub type LetterGrammar = Grammar<Label, Char>

// Matches each of the letters in turn.
pub fn word(letters: Str) -> LetterPattern { sequence(letters.char_list().map(c => token(c))) }

// A grammar whose only rule is s.
pub fn grammar_of(take body: LetterPattern) -> LetterGrammar { Grammar.new(:s, [define(:s, body)]) }

// From each position, this reads all of the letters that are left before it fails.
pub fn restarting(take item: LetterPattern) -> LetterPattern {
  zero_or_more(choice([sequence([one_or_more(item), word("!")]), any_token()]))
}

// The rule t nests in brackets, and u is a list of letters and brackets.
pub fn nesting_after(take start: LetterPattern) -> LetterGrammar {
  LetterGrammar.new(:s, [
    define(:s, start),
    define(:t, sequence([word("("), rule(:t)])),
    define(:u, zero_or_more(choice([node(:u, word("a")), word("b"), rule(:t)]))),
  ])
}

pub fn parse(
  grammar: LetterGrammar,
  input: Str,
  options: Options = Options {},
) -> Tree<Label, Char> {
  parse_tokens(grammar, input.char_list(), is_same, options)
}

// Returns "ok" if there's a tree, or else the error.
pub fn outcome(grammar: LetterGrammar, input: Str) -> Text {
  _ = parse(grammar, input) catch error { return "{error}" }
  "ok"
}

// Returns the tree and the errors that it recovered from, or else the error.
pub fn outline(grammar: LetterGrammar, input: Str) -> Text {
  outcome_of<Label, Char>(() => parse(grammar, input)).outline()
}
