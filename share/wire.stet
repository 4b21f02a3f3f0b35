// The protocol's messages as bytes. PROTOCOL.md describes them.
import ./blocks { FileSize, Summary, block_size }

pub const magic = "mend/1\n"
pub const summary_size = 40
pub const header_size = 5
pub const max_blocks_per_message = 16

// What the server sends.
pub type Message = blocks(first: u32, bytes: List<u8>) | finish(Summary) | stop(Reason)

// Why the server gave up on a repair.
pub table Reason | code: u8 | text: Literal {
  busy           | 1        | "the server is busy, so try again later"
  master_failed  | 2        | "the server's own file has changed or can't be read"
}

table Kind | code: u8 {
  blocks   | 'B'
  finish   | 'F'
  stop     | 'S'
}

pub data Malformed {}

Malformed is Shown {
  fn text(self) -> LogLine { "the other end isn't speaking this protocol" }
}

// The school's first message.
pub fn hello(copy_summary: Summary) -> List<u8> { concat([magic, encode_summary(copy_summary)]) }

fn encode_summary(summary: Summary) -> List<u8> {
  concat([u64(summary.size).be_bytes(), summary.sha256])
}

pub fn decode_summary(bytes: [u8]) -> Summary? {
  if bytes.size != summary_size { return none }
  var sha256 = [u8(0); 32]
  sha256.copy_from(bytes[8..])
  Summary { size: try FileSize.of(try bytes.be64(0)), sha256 }
}

pub fn encode(message: Message) -> List<u8> {
  match message {
    :blocks(first, bytes) => frame(:blocks, concat([first.be_bytes(), bytes]))
    :finish(summary) => frame(:finish, encode_summary(summary))
    :stop(reason) => frame(:stop, [reason.code])
  }
}

fn frame(kind: Kind, body: [u8]) -> List<u8> {
  concat([[kind.code], u32(body.size).be_bytes(), body])
}

// The size of the body that follows a header.
pub fn body_size(header: [u8]) -> Size fails Malformed {
  size = header.be32(1) else fail Malformed {}
  if size > 4 + max_blocks_per_message * block_size { fail Malformed {} }
  size
}

pub fn decode(header: [u8], body: [u8]) -> Message fails Malformed {
  kind = Kind.all.first_where(kind => kind.code == header.first()) else fail Malformed {}
  match kind {
    :blocks => :blocks(body.be32(0) else fail Malformed {}, body[4..])
    :finish => :finish(decode_summary(body) else fail Malformed {})
    :stop => :stop(Reason.all.first_where(reason => body == [reason.code]) else fail Malformed {})
  }
}
