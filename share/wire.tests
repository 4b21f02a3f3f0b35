fn read_back(bytes: [u8]) -> Message {
  header = bytes[..header_size]
  expect body_size(header) == bytes.size - header_size
  decode(header, bytes[header_size..])
}

test "a message reads back as it was written" (message: Message) {
  expect read_back(encode(message)) == message
}

test "no message can make the school panic" (kind: Kind, body: List<u8>) {
  _ = read_back(frame(kind, body)) catch Malformed(_) { return }
}

expect body_size(['B', 0xff, 0xff, 0xff, 0xff]) fails Malformed {}
expect decode(['?', 0, 0, 0, 0], []) fails Malformed {}
expect decode(['S', 0, 0, 0, 1], [99]) fails Malformed {}
