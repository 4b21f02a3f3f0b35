// The files of a library that's a folder, and how their blocks are numbered.
import cursor
import leb128
import sha256
import ./blocks { BlockCount, BlockSize, FileSize, Summary, TooLarge, block_size }

// A path below the folder, with the system's own bytes, which needn't be UTF-8.
pub type FilePath = List<u8> where is_inside(it)

fn is_inside(path: [u8]) -> Bool {
  not path.has(0) and path.split('/').all(name => name != "" and name != "." and name != "..")
}

pub data Entry { path: FilePath, size: FileSize }

pub fn Entry.encode(self) -> List<u8> {
  var out = List<u8>()
  cursor.put_length_prefixed(edit out, @path)
  leb128.put(edit out, u64(@size))
  out
}

pub fn encode_entries(entries: [Entry]) -> List<u8> { entries.flat_map(entry => entry.encode()) }

pub fn decode_entries(bytes: [u8]) -> List<Entry>? {
  var input = cursor.new(bytes), entries = List<Entry>()
  while not input.is_at_end() {
    path = input.length_prefixed() catch _ { return none }
    size = input.varint_size() catch _ { return none }
    entries.push(Entry { path: try FilePath.of(copy path), size: try FileSize.of(size) })
  }

  entries
}

// The check of some files' names and sizes.
pub fn names_summary(entries: [Entry]) -> Summary { summary_of(encode_entries(entries)) }

// One check of many blocks, which saves searching them if they're all good.
pub fn digests_summary(digests: [u64]) -> Summary {
  var bytes = List<u8>()
  for digest in digests { bytes.put_be64(digest) }
  summary_of(bytes)
}

pub fn summary_of(bytes: [u8]) -> Summary {
  Summary {
    size: FileSize.of(bytes.size) else panic("it's in memory"),
    sha256: sha256.sha256(bytes),
  }
}

// The master's files. Each has its own blocks, which are numbered on from the last file's.
pub type Catalog {
  pub readonly entries: List<Entry>,
  pub readonly first_blocks: List<BlockCount>,
  pub readonly block_count: BlockCount,
}
  claim @first_blocks.size == @entries.size
  // No two files share a number, and no number is left out.
  claim if @entries.is_empty() { @block_count == 0 } else { @first_blocks[0] == 0 }
  claim every file, entry in @entries {
    @first_blocks[file] + (entry.size + 4095) / 4096
      == (@first_blocks.get(file + 1) else @block_count)
  }

pub fn Catalog.new(take entries: List<Entry>) -> Catalog fails TooLarge {
  claim if succeeds { result.entries == entries }

  var first_blocks = List<BlockCount>(), block_count: BlockCount = 0
  for entry in entries {
    first_blocks.push(block_count)
    block_count = BlockCount.of(block_count + entry.size.ceil_div(block_size)) else fail TooLarge {}
  }

  Catalog { entries, first_blocks, block_count }
}

// Where a block is: which file has it, its number in that file, and the bytes from there to the
// end.
pub data Place { file: Size, block: BlockCount, bytes_left: FileSize }

pub fn Catalog.place_of(self, number: Size) -> Place? {
  claim if result is some(place) {
    place.file < @entries.size
      and number == @first_blocks[place.file] + place.block
      and 4096 * place.block + place.bytes_left == @entries[place.file].size
  }

  if number >= @block_count { return none }

  // An empty file begins at the same number as the file after it.
  file = @first_blocks.partition_point(first => first <= number) - 1
  block = number - @first_blocks[file]
  Place { file, block, bytes_left: @entries[file].size - block * block_size }
}

pub data Comparable { number: u32, size: BlockSize }

pub spec fn are_in_order(comparable: [Comparable]) -> Bool {
  every j in 0..comparable.size {
    every i in 0..j { comparable[i].number < comparable[j].number }
  }
}

// The blocks that are the same size in a school's copy, which are the ones that questions are
// about. `copy_sizes` has the copy's size for each file, or none if that's missing.
pub fn Catalog.comparable_blocks(self, copy_sizes: [FileSize?]) -> List<Comparable> {
  require copy_sizes.size == @entries.size
  claim are_in_order(result)

  // Each is weighed at its real size.
  claim every block in result {
    any file, entry in @entries {
      at = 4096 * (block.number - @first_blocks[file])
      0 <= at < entry.size and block.size == min(4096, entry.size - at)
    }
  }

  var comparable = List<Comparable>()
  for file, entry in @entries {
    for block in 0..blocks.comparable_count(entry.size, copy_sizes[file] else continue) {
      size = min(entry.size - block * block_size, block_size)
      comparable.push(Comparable { number: u32(@first_blocks[file] + block), size: u16(size) })
    }
  }

  comparable
}

// Goes from the questions' numbers to the master's. A block that couldn't be compared is due.
pub fn spread(comparable_due: [Bool], comparable: [Comparable], block_count: Size) -> List<Bool> {
  require comparable_due.size == comparable.size
  proved require are_in_order(comparable)
  claim result.size == block_count
  claim every i, block in comparable { result.get(Int(block.number)) == comparable_due[i] }
  claim every number, is_due in result {
    is_due or any i, block in comparable { block.number == number and not comparable_due[i] }
  }

  var blocks_due = List.filled(block_count, true)
  for i, block in comparable { blocks_due[Int(block.number)] = comparable_due[i] }

  blocks_due
}
