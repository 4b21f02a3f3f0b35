import system { FakeDisk }

with Fs, Disk, FileInfo, FileControl = FakeDisk.new()

type BlockNumber = u32 where it < 6
type WriteSize = empty | tiny | one_block | ragged | two_blocks
type Writes = List<(BlockNumber, WriteSize)> where it.size <= 5

table size_of(size: WriteSize) -> Size {
  :empty      => 0
  :tiny       => 3
  :one_block  => 4096
  :ragged     => 5000
  :two_blocks => 8192
}

fn copy_of(bytes: [u8]) -> io.File {
  Fs.files["copy"] = copy bytes
  io.open_to_write("copy", create: false)
}

test "a download that's written in order is held as a new reading would find it" {
  master = List.filled_by(3 * block_size + 5, at => u8(at / block_size))
  file = copy_of(master[..each(0, 9)])
  var held = Held.new(blocks.index(file))
  held.write(file, 0, master[..2 * block_size])
  held.write(file, 2, master[2 * block_size..])

  expect held.digests == blocks.index(file).digests
  expect held.summary == Summary { size: master.size, sha256: [0; 32] }
}

test "whatever is written, no whole block is held to have bytes that the file lacks" (
  start: WriteSize,
  writes: Writes,
) {
  file = copy_of(List.filled(size_of(start), u8(9)))
  var held = Held.new(blocks.index(file))
  for fill, (first, size) in writes {
    held.write(file, first, List.filled(size_of(size), u8(fill)))
  }

  real = blocks.index(file)
  expect held.summary.size == real.summary.size and held.digests.size == real.digests.size
  for fill in 0..10 {
    whole_block = blocks.digest(List.filled(block_size, u8(fill)))
    for block, digest in held.digests {
      if digest == whole_block { expect real.digests[block] == whole_block }
    }
  }
}
