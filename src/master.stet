// The server's good copy of the file.
import io
import /share/blocks { Index, are_digests_of, block_size }

// The file stays open, so putting a new one in its place doesn't disturb a running server.
pub type Master { file: io.File, pub readonly index: Index }

pub data Changed { block: Int }

Changed is Shown {
  fn text(self) -> LogLine { "block {@block} has changed since the server started" }
}

pub fn open(path: Path) -> Master {
  file = io.open(path)
  index = blocks.index(file)
  Master { file, index }
}

// Whether the bytes are `count` whole blocks from `first` on, each with its digest from startup.
pub spec fn Master.has_blocks(self, first: Int, count: Int, bytes: [u8]) -> Bool {
  0 <= first < first + count <= @index.digests.size
    and bytes.size == min(4096 * count, @index.summary.size - 4096 * first)
    and are_digests_of(@index.digests[first..first + count], bytes)
}

// Reads `count` blocks, and fails unless they're still the ones that were indexed. Otherwise a
// fault in the server's own disk would be copied to every school.
pub fn Master.read_blocks(self, first: Size, count: Size) -> List<u8> {
  require count > 0, first + count <= @index.digests.size
  claim if succeeds { @has_blocks(first, count, result) }

  start = first * block_size
  var bytes = List.filled(min(count * block_size, @index.summary.size - start), u8(0))
  size = @file.read_at(start, edit bytes)
  if size < bytes.size { fail Changed { block: first + size / block_size } }

  for i, digest in blocks.block_digests(bytes) {
    if digest != @index.digests[first + i] { fail Changed { block: first + i } }
  }

  bytes
}
