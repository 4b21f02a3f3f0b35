// Files and folders for the scenes to serve and repair.
import random
import /share/blocks { block_size }

// The same size always gives the same bytes.
pub fn random_bytes(size: Size) -> List<u8> {
  var rng = random.new(size)
  rng.bytes(size)
}

pub fn damaged(file: [u8], bad_blocks: [Int]) -> List<u8> {
  var bytes = copy file
  for block in bad_blocks { bytes[block * block_size] ^= 1 }
  bytes
}

// This is just over the size at which a full list stops being the cheapest opening.
pub const many_blocks = 1200

// A file of a realistic size, which is 64 MiB.
pub const full_size = 16_384 * block_size

// Each file's path and bytes, in the order of their paths.
pub type Files = List<(Text, List<u8>)>

// A library of one file, which can be served by itself or in a folder.
pub fn book(bytes: [u8]) -> Files { [("book", copy bytes)] }

pub fn few_files() -> Files {
  [(".hidden/empty", []), ("a.txt", random_bytes(5)), ("é b/c.bin", random_bytes(block_size + 1))]
}

pub fn two_books() -> Files {
  [("a", random_bytes(9000)), ("b", copy random_bytes(9001)[..9000])]
}

// Bytes of the same size as each of `two_books`, which are like neither.
pub fn other_book() -> List<u8> { random_bytes(9002)[..9000] }

// The library of test/folders.py, with fewer files in each subfolder.
pub fn shelves() -> Files {
  var rng = random.new(1), files = Files()
  for shelf in 0..200 {
    for number in 100 * shelf..100 * shelf + 2 {
      files.push(("s{shelf.zero_pad(3)}/f{number.zero_pad(5)}.bin", rng.bytes(8192)))
    }
  }

  files
}

pub type BlockState = good | changed | unreadable | weak

// The copy is short enough for each of its blocks to be checked singly, so no good one is sent.
pub type BlockStates = List<BlockState> where it.size <= 12

pub fn numbers_of(states: [BlockState], wanted: [BlockState]) -> List<Int> {
  List.filled_by(states.size, block => block).filter(block => wanted.has(states[block]))
}

pub type FileState = same | changed | shorter | longer | missing | own
pub type SizeKind = empty | tiny | one_block | ragged
pub type FileStates = List<(FileState, SizeKind)> where it.size <= 10

pub table size_of(kind: SizeKind) -> Size {
  :empty     => 0
  :tiny      => 3
  :one_block => 4096
  :ragged    => 9000
}

// What the school has of a file.
fn school_bytes(bytes: [u8], state: FileState) -> List<u8>? {
  match state {
    :same | :own => bytes
    :changed => bytes.map(byte => ~byte)
    :shorter => bytes[..bytes.size / 2]
    :longer => concat([bytes, "x"])
    :missing => none
  }
}

// `mended` is what the school should end up with, which is the master's files and its own.
pub data DrawnFolder { master_files: Files = [], bad_copy: Files = [], mended: Files = [] }

pub fn draw_folder(states: [(FileState, SizeKind)], name_at: fn(Size) -> Text) -> DrawnFolder {
  var drawn = DrawnFolder {}
  for i, (state, kind) in states {
    name = name_at(i)
    bytes = copy random_bytes(9000 + i)[..size_of(kind)]
    drawn.mended.push((name, bytes))
    if state is not :own { drawn.master_files.push((name, bytes)) }
    if school_bytes(bytes, state) is some(found) { drawn.bad_copy.push((name, found)) }
  }

  drawn
}

// The files are shelf/0, shelf/1 and so on. The master has one more, so that it's never empty.
pub fn draw_shelf(states: [(FileState, SizeKind)]) -> DrawnFolder {
  first: Files = [("first", random_bytes(5))]
  DrawnFolder { master_files, bad_copy, mended } = draw_folder(states, i => "shelf/{i}")
  DrawnFolder { master_files: first + master_files, bad_copy, mended: first + mended }
}
