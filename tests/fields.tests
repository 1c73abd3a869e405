// A small binary protocol, whose record is a marker and then a field that begins with its length.

import packrat { Pattern, Width, node, sequence, token }

pub type Label = records | record | payload
pub type Class = marker | counted

pub const marker_byte: u8 = 3

pub fn measure(class: Class, rest: [u8]) -> Width? {
  match class {
    :marker => if rest[0] == marker_byte { 1 } else { none }
    :counted => 1 + Int(rest[0])
  }
}

pub fn record() -> Pattern<Label, Class> {
  sequence([token(:marker), node(:payload, token(:counted))])
}
