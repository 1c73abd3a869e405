test "the sample's frames are decoded, and its noise is explained" {
  expect decode(packets) == [
    "0..2 ping",
    "2..11 chat: hello",
    "11..14 noise: expected ping_kind or chat_kind at position 12",
    "14..16 ping",
    "16..23 noise: expected payload at position 18",
  ]
}

test "any capture decodes as it would in one packet" (capture: List<List<u8>>) {
  all_packets = capture + packets
  expect decode(all_packets) == decode([all_packets.flat_map(packet => packet)])
}
