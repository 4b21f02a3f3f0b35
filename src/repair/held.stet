// What the school holds of one file. It's kept up to date as blocks are written, so that another
// connection can carry on without reading the file again.
import io
import /share/blocks { FileSize, Index, Summary, TooLarge, block_size }
import /share/catalog

// `found_size` and `unreadable` are as the run first read the file, and the rest is as it is now.
// `unreplaced` lists the unreadable blocks that haven't been written yet.
//
// Once a block has been written, the summary's SHA-256 isn't known. It's then all zeros, which
// matches no master's.
pub type Held {
  pub readonly found_size: FileSize,
  pub readonly unreadable: List<Size>,
  pub readonly summary: Summary,
  pub readonly digests: List<u64>,
  pub readonly unreplaced: List<Size>,
}
  claim every block in @unreplaced { @unreadable.has(block) }

pub fn Held.new(take found: Index) -> Held {
  claim result.unreplaced == found.unreadable and result.found_size == found.summary.size

  Index { summary, digests, unreadable } = take found
  Held { found_size: summary.size, unreadable, summary, digests, unreplaced: unreadable }
}

pub fn Held.empty() -> Held {
  Held.new(Index { summary: catalog.summary_of([]), digests: [], unreadable: [] })
}

// Whether one write to a file covered every byte that it had in this block when it was found.
pub spec fn is_rewritten(name: Str, block: Int, found_size: Int) -> Bool {
  any io.File.write_at(file, at, bytes) returned _ {
    file.name == name
      and at <= 4096 * block
      and min(4096 * (block + 1), found_size) <= at + bytes.size
  }
}

// Whether each block that was still to be replaced still is, unless it has been written over.
pub spec fn forgets_nothing(was: Held, now: Held, name: Str) -> Bool {
  now.found_size == was.found_size
    and now.unreadable == was.unreadable
    and every block in was.unreplaced {
      now.unreplaced.has(block) or is_rewritten(name, block, was.found_size)
    }
}

// Writes some blocks to the file that this describes.
//
// A disk has to read a block in order to change a part of it. So if the master ends inside one
// that's unreadable, the rest of that is written too, as zeros that are cut off later.
pub fn Held.write(edit self, file: io.File, first: u32, bytes: [u8]) {
  claim forgets_nothing(old self, self, file.name)

  if bytes.is_empty() { return }

  at = Int(first) * block_size
  end = FileSize.of(at + bytes.size) else fail TooLarge {}
  block_end = min(end.round_up(block_size), @found_size)
  if end < block_end and @unreadable.has(end / block_size) {
    file.write_at(at, concat([bytes, List.filled(block_end - end, u8(0))]))
  } else {
    file.write_at(at, bytes)
  }

  // A block that's skipped over has the digest of no bytes, so it never matches the master's.
  next = end.ceil_div(block_size)
  @summary = Summary { size: max(@summary.size, end), sha256: [0; 32] }
  @digests.grow_to(next, blocks.digest([]))
  @digests[Int(first)..next].copy_from(blocks.block_digests(bytes))
  @unreplaced.retain(block => not first <= block < next)
}

// An unreadable block that's still to be replaced, if the master's file has this size. One that's
// past its end is cut off.
pub fn Held.first_unreplaced(self, master_size: FileSize) -> Size? {
  claim (result is none) == every block in @unreplaced { 4096 * block >= master_size }

  @unreplaced.first_where(block => block * block_size < master_size).map(block => block)
}
