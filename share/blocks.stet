// How a file is cut into blocks, and what both ends work out from their own file before they talk.
import io
import sha256 { Sha256 }

pub const block_size = 4096
pub const max_blocks = (1 << 32) - 1

pub type BlockCount = Int where 0 <= it <= max_blocks
pub type FileSize = Int where 0 <= it <= max_blocks * block_size

// The whole-file check.
pub data Summary { size: FileSize, sha256: [u8; 32] }

// A file's summary, and a digest of each of its blocks. The digests never cross the link.
pub data Index { summary: Summary, digests: List<u64> } where digests.size <= max_blocks

pub data TooLarge {}

TooLarge is Shown {
  fn text(self) -> LogLine { "the file is too large: it has to be under 16 TiB" }
}

pub fn digest(block: [u8]) -> u64 {
  sha256.sha256(block).be64(0) else panic("a SHA-256 has 32 bytes")
}

// Reads all of the file. Only its last block can be short.
pub fn index(file: io.File) -> Index {
  file.fail_if_changed(() => {
    size = FileSize.of(file.size()) else fail TooLarge {}
    var whole = Sha256.new(), digests = List<u64>()
    var buffer = List.filled(min(size, 256 * block_size), u8(0)), at = 0
    digests.reserve(size.ceil_div(block_size))
    while at < size {
      edit piece = buffer[..min(size - at, buffer.size)]
      if file.read_at(at, edit piece) < piece.size { fail file.error(:changed) }
      whole.add(piece)
      for block in piece.chunks(block_size) { digests.push(digest(block)) }
      at += piece.size
    }

    Index { summary: Summary { size, sha256: whole.digest() }, digests }
  })
}
