// How a file is cut into blocks, and what both ends work out from their own file before they talk.
import io
import sha256 { Sha256, sha256_of }

pub const block_size = 4096
pub const max_blocks = (1 << 32) - 1

pub type BlockCount = Int where 0 <= it <= max_blocks
pub type BlockSize = u16 where it <= block_size
pub type FileSize = Int where 0 <= it <= max_blocks * block_size

// The size and SHA-256 of some bytes. A single file's is its final check. A folder has one for its
// names, one for its blocks' digests, and one for its contents, which is its final check.
pub data Summary { size: FileSize, sha256: [u8; 32] }

// A file's summary, and a digest of each of its blocks. The digests never cross the link.
//
// A block that's `unreadable` is hashed as if it had no bytes. No master has such a block, so its
// checks mismatch whatever the master holds there, and it's found like any other damage.
pub data Index { summary: Summary, digests: List<u64>, unreadable: List<Size> }
  where digests.size == summary.size.ceil_div(block_size)

pub data TooLarge {}

TooLarge is Shown {
  fn text(self) -> LogLine { "the file is too large: it has to be under 16 TiB" }
}

// How many blocks at the start of a file are the same size in both copies.
pub fn comparable_count(ours: FileSize, theirs: FileSize) -> BlockCount {
  if ours == theirs { return ours.ceil_div(block_size) }
  min(ours, theirs) / block_size
}

// A block's digest as PROTOCOL.md has it, which is taken over every byte.
pub spec fn digest_of(block: [u8]) -> u64 { sha256_of(block).be64(0) else 0 }

// One block of some bytes, as PROTOCOL.md cuts them.
pub spec fn block_of(bytes: [u8], number: Int) -> [u8] {
  if not 0 <= 4096 * number < bytes.size { return [] }
  bytes[4096 * number..min(4096 * (number + 1), bytes.size)]
}

// Whether these are the digests of all the blocks of some bytes, in order.
pub spec fn are_digests_of(digests: [u64], bytes: [u8]) -> Bool {
  digests.size == (bytes.size + 4095) / 4096
    and every number, digest in digests { digest == digest_of(block_of(bytes, number)) }
}

pub fn digest(block: [u8]) -> u64 {
  claim result == digest_of(block)

  sha256.sha256(block).be64(0) else panic("a SHA-256 has 32 bytes")
}

// Like `are_digests_of`, but each unreadable block has the digest of no bytes.
spec fn are_digests_as_read(digests: [u64], bytes: [u8], unreadable: [Size]) -> Bool {
  digests.size == (bytes.size + 4095) / 4096 and every number, digest in digests {
    digest
      == if unreadable.has(number) { digest_of([]) } else { digest_of(block_of(bytes, number)) }
  }
}

// No byte that could be read is left out of its own block's digest. If all could be, none is left
// out of the whole-file check.
pub spec fn is_index_of(index: Index, contents: [u8]) -> Bool {
  index.summary.size == contents.size
    and (not index.unreadable.is_empty() or index.summary.sha256 == sha256_of(contents))
    and are_digests_as_read(index.digests, contents, index.unreadable)
}

// Whether these are the blocks whose reads failed, each by itself and with an I/O error.
spec fn lists_failed_reads(unreadable: [Size]) -> Bool {
  (every io.File.read_at(_, at, into) failed error {
    error.reason is :other and at % 4096 == 0 and into.size <= 4096 and unreadable.has(at / 4096)
  })
    and every number in unreadable {
      any io.File.read_at(_, at, _) failed _ { at == 4096 * number }
    }
}

// std has no reason of its own for an I/O error, so a few rarer errors count as one too.
pub fn is_io_error(error: io.Error) -> Bool { error.reason is :other }

// Reads all of the file. Only its last block can be short. It goes on past `max_unreadable` blocks
// that give an I/O error, and fails with the error of the next.
pub fn index(file: io.File, max_unreadable: Size = 0) -> Index {
  claim never uses files except [files.read]
  claim if succeeds {
    result.unreadable.size <= max_unreadable and lists_failed_reads(result.unreadable)
  }

  claim every contents: List<u8> {
    if succeeds and io.holds(file.name, contents) { is_index_of(result, contents) }
  }

  file.fail_if_changed(() => read_index(file, max_unreadable))
}

fn read_index(file: io.File, max_unreadable: Size) -> Index {
  claim if succeeds {
    result.unreadable.size <= max_unreadable and lists_failed_reads(result.unreadable)
  }

  claim every contents: List<u8> {
    if succeeds and io.holds(file.name, contents) { is_index_of(result, contents) }
  }

  size = FileSize.of(file.size()) else fail TooLarge {}
  var whole = Sha256.new(), digests = List<u64>(), unreadable = List<Size>()

  // A longer read is a little faster, but its error doesn't say which block failed, and a weak
  // sector may not fail again.
  blocks_per_read = if max_unreadable > 0 { 1 } else { 256 }
  var buffer = List.filled(min(size, blocks_per_read * block_size), u8(0)), at = 0
  digests.reserve(size.ceil_div(block_size))
  while at < size {
    invariant 0 <= at <= size and (at == size or at % 4096 == 0)
    invariant digests.size == (at + 4095) / 4096 and unreadable.size <= max_unreadable
    invariant every number in unreadable { number < digests.size }
    invariant every contents: List<u8> {
      if io.holds(file.name, contents) {
        size == contents.size
          and (not unreadable.is_empty() or whole.has_input(contents[..at]))
          and are_digests_as_read(digests, contents[..at], unreadable)
      }
    }

    edit piece = buffer[..min(size - at, buffer.size)]
    size_read = file.read_at(at, edit piece) catch error {
      if not is_io_error(error) or unreadable.size == max_unreadable { fail error }
      unreadable.push(digests.size)
      digests.push(digest([]))
      at += piece.size
      continue
    }

    if size_read < piece.size { fail file.error(:changed) }
    whole.add(piece)
    digests.append(block_digests(piece))
    at += piece.size
  }

  Index { summary: Summary { size, sha256: whole.digest() }, digests, unreadable }
}

pub fn block_digests(bytes: [u8]) -> List<u64> {
  claim are_digests_of(result, bytes)

  List.filled_by(bytes.size.ceil_div(block_size), number => {
    digest(bytes[number * block_size..].first_items(block_size))
  })
}
