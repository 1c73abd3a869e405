// The calculator's grammar, which recovers from any mistake.

import packrat {
  Grammar, Pattern, Terminal, assume_missing, char, choice, define, define_inline, expecting,
  literal, node, one_or_more, quiet, recover, rule, sequence, skip_past, zero_or_more,
}

pub type Label =
  | program
  | statement
  | sum
  | product
  | operand
  | number
  | add
  | subtract
  | multiply
  | divide

pub type Class = digit | space
type Syntax = Pattern<Label, Terminal<Class>>

pub fn is_in_class(class: Class, c: Char) -> Bool {
  match class {
    :digit => c.is_digit()
    :space => c.is_space()
  }
}

fn spaces() -> Syntax { quiet(zero_or_more(char(:space))) }

fn symbol(text: Str) -> Syntax { sequence([literal(text), spaces()]) }

fn required(take item: Syntax) -> Syntax { recover(item, assume_missing()) }

fn operation(label: Label, left: Label, operator: Str, right: Label) -> Syntax {
  node(label, sequence([rule(left), symbol(operator), required(expecting(:operand, rule(right)))]))
}

pub fn calculator() -> Grammar<Label, Terminal<Class>> {
  Grammar.new(:program, [
    define(:program, sequence([
      spaces(),
      zero_or_more(recover(rule(:statement), skip_past(symbol(";")))),
    ])),
    define(:statement, sequence([expecting(:statement, rule(:sum)), required(symbol(";"))])),
    define_inline(:sum, choice([
      operation(:add, :sum, "+", :product),
      operation(:subtract, :sum, "-", :product),
      rule(:product),
    ])),
    define_inline(:product, choice([
      operation(:multiply, :product, "*", :operand),
      operation(:divide, :product, "/", :operand),
      rule(:operand),
    ])),
    define_inline(:operand, choice([
      sequence([node(:number, one_or_more(char(:digit))), spaces()]),
      sequence([symbol("("), required(expecting(:operand, rule(:sum))), required(symbol(")"))]),
    ])),
  ])
}
