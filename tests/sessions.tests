// Documents that compare each of their parses with a fresh one.

import packrat {
  Options, ParseError, Terminal, TextDocument, TokenDocument, Tree, parse_text, parse_tokens,
}
import ./letters { LetterGrammar }
import ./outcomes { Outcome, outcome_of }
import ./text_grammars { TextGrammar, is_in_class }

// Expects two parses to give the same nodes and errors, or else the same failure.
fn same_outcome<Label: Key + Owned + Shown, Class: Key + Owned + Shown>(
  parse: fn() -> Tree<Label, Class> fails ParseError<Label, Class>,
  parse_afresh: fn() -> Tree<Label, Class> fails ParseError<Label, Class>,
) -> Outcome<Label, Class> {
  found = outcome_of<Label, Class>(parse)
  expect found == outcome_of<Label, Class>(parse_afresh)
  found
}

pub type TextSession {
  pub document: TextDocument<text_grammars.Label, text_grammars.Class>,
  grammar: TextGrammar,
  options: Options,
}

pub fn TextSession.new(take grammar: TextGrammar, text: Str, options: Options) -> TextSession {
  TextSession { document: TextDocument.new(grammar, text, options), grammar, options }
}

// Parses the document, and returns its tree and errors, or else its failure.
pub fn TextSession.outline(edit self) -> Text {
  text = @document.content
  same_outcome<text_grammars.Label, Terminal<text_grammars.Class>>(
    () => @document.parse(is_in_class),
    () => parse_text(@grammar, text, is_in_class, @options),
  ).outline()
}

pub type TokenSession<Token: Copy + Owned> {
  pub document: TokenDocument<letters.Label, Char, Token>,
  grammar: LetterGrammar,
  options: Options,
}

pub fn TokenSession.new(
  take grammar: LetterGrammar,
  take tokens: List<Token>,
  options: Options = Options {},
) -> TokenSession<Token> {
  TokenSession { document: TokenDocument.new(grammar, tokens, options), grammar, options }
}

// Parses the document, and returns the token that each call of `matches` asked about.
pub fn TokenSession.questions(edit self, matches: readonly fn(Char, Token) -> Bool) -> List<Token> {
  var asked = List<Token>()
  tokens = @document.content
  _ = same_outcome<letters.Label, Char>(
    () => @document.parse((class, token) => {
      asked.push(token)
      matches(class, token)
    }),
    () => parse_tokens(@grammar, tokens, matches, @options),
  )

  asked
}
