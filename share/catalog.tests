fn entry(path: Str, size: FileSize) -> Entry { Entry { path: copy path.bytes, size } }

test "a path can't lead out of the folder, and has only one spelling" {
  expect not is_inside(
    each("", "/", "/etc/x", "../x", "a/../../x", "a/..", "..", ".", "./a", "a//b", "a/", "a\0b")
  )
  expect is_inside(each("a", ".hidden/empty", "é b/c.bin", "...", "a..b/..c", "a\\b"))
  expect is_inside([0xff, '/', 0xfe])
}

test "entries read back as they were written" (entries: List<Entry>) {
  expect decode_entries(encode_entries(entries)) == entries
}

test "no list of names can make the school panic" (bytes: List<u8>) {
  if decode_entries(bytes) is some(entries) { expect entries.all(one => is_inside(one.path)) }
}

expect encode_entries([entry("a/b", 300)]) == [3, 'a', '/', 'b', 0xac, 2]
expect decode_entries([4, '.', '.', '/', 'x', 1]) is none
expect decode_entries([1, 'a']) is none
expect decode_entries([1, 'a', 0x80, 0x80, 0x80, 0x80, 0x80, 0x80, 4]) is none  // 16 TiB

test "each file has its own blocks, in order" (sizes: List<u16>) {
  master_files = Catalog.new(sizes.map(size => entry("a", Int(size))))
  var number = 0
  for file, size in sizes {
    for at in 0..Int(size) by 4096 {
      expect master_files.place_of(number)
        == Place { file, block: at / 4096, bytes_left: size - at }
      number += 1
    }
  }

  expect master_files.block_count == number and master_files.place_of(number) is none
}

test "a folder may have as many blocks as a file" {
  almost = entry("a", (blocks.max_blocks - 1) * block_size)
  expect Catalog.new([almost, entry("b", 1)]).block_count == blocks.max_blocks
  expect Catalog.new([almost, entry("b", 1), entry("c", 1)]) fails TooLarge {}
}

test "a file that's missing or the wrong size leaves the others' blocks to be compared" {
  master_files = Catalog.new(["a", "b", "c", "d"].map(path => entry(path, block_size + 5)))
  comparable =
    master_files.comparable_blocks([none, block_size + 4, block_size + 5, 9 * block_size])
  expect comparable.map(block => (block.number, block.size))
    == [(2, 4096), (4, 4096), (5, 5), (6, 4096)]
}
