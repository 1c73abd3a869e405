# packrat
Memoising parser combinators for text or any token type.
