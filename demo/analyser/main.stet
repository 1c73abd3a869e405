// Decodes the frames of a small protocol from captured packets, as a network analyser would. Frames
// straddle packets, and there's noise between them.
//
// A frame is the byte 0x7e, and then either 0x01 for a ping, or 0x02, a 16-bit length and that many
// bytes of text.

import packrat {
  Grammar, Message, Stream, Width, any_token, choice, define, define_inline, node, recover, rule,
  sequence, skip_until, token,
}

const packets: List<List<u8>> = [
  [0x7e, 0x01, 0x7e, 0x02, 0x00],
  [0x05, 'h', 'e', 'l'],
  ['l', 'o', 0x7e, 0x09, 0xff, 0x7e, 0x01],
  [0x7e, 0x02, 0x00, 0x09, 'c', 'u', 't'],
]

const length_size = 2

type Label = message | frame | ping | chat
type Class = frame_start | ping_kind | chat_kind | payload

fn measure(class: Class, rest: [u8]) -> Width? {
  match class {
    :frame_start => measure_byte(0x7e, rest)
    :ping_kind => measure_byte(0x01, rest)
    :chat_kind => measure_byte(0x02, rest)
    :payload => {
      // Asking for more bytes than have come makes the stream wait for them.
      length = rest.be16(0) else return length_size
      length_size + Int(length)
    }
  }
}

fn measure_byte(wanted: u8, rest: [u8]) -> Width? {
  if rest[0] == wanted { 1 } else { none }
}

fn protocol() -> Grammar<Label, Class> {
  Grammar.new(:message, [
    // A bad frame may begin well, so this skips a byte before it looks for the next one.
    define(
      :message,
      recover(rule(:frame), sequence([any_token(), skip_until(token(:frame_start))])),
    ),
    define_inline(:frame, sequence([
      token(:frame_start),
      choice([
        node(:ping, token(:ping_kind)),
        sequence([token(:chat_kind), node(:chat, token(:payload))]),
      ]),
    ])),
  ])
}

fn describe(message: Message<Label, Class, u8>) -> Text {
  message.tree.fold<Text>((found, children) => match found.kind {
    :matched(:ping) => "ping"
    :matched(:chat) => "chat: {message.tokens_in(found.span)[length_size..].utf8_lossy()}"
    :matched(:message | :frame) => "{found.span} {children.join(" ")}"
    :skipped(index) => "noise: {message.tree.errors[index]}"
  })
}

fn decode(capture: [List<u8>]) -> List<Text> {
  var stream = Stream<Label, Class, u8>.new(protocol()), lines = List<Text>()
  for packet in capture {
    stream.push(packet)
    while stream.next(measure) is some(message) { lines.push(describe(message)) }
  }

  stream.close()
  while stream.next(measure) is some(message) { lines.push(describe(message)) }
  lines
}

fn main() {
  for line in decode(packets) { Console.print(line) }
}
