// Every change that a repair makes to the school's folder.
import file_details
import io
import /share/blocks { block_size }
import /share/catalog { Catalog, Entry }
import /share/folders { name_of }
import /share/wire { Malformed }
import ./held { Held, forgets_nothing }
import ./stock { Stock }

data HardLink { path: List<u8> }

HardLink is Shown {
  fn text(self) -> LogLine {
    "{name_of(@path)} is a hard link, so mending it would change its other names too: put a plain copy in its place"
  }
}

// Whether each file's unreadable blocks are still to be replaced, unless they've been written over.
pub spec fn forgets_no_block(was: Stock, now: Stock, folder: io.Folder) -> Bool {
  every path: List<u8> {
    if was.held(path) is some(earlier) {
      now.held(path) is some(later)
        and forgets_nothing(earlier, later, folder.name_of(name_of(path)))
    }
  }
}

// Writes the blocks of one message, and creates their file if the school lacks it.
pub fn write_run(
  folder: io.Folder,
  edit own: Stock,
  master_files: Catalog,
  first: u32,
  bytes: [u8],
) {
  claim before io.File.write_at(file, at, written) {
    master_files.place_of(Int(first)) is some(place)
      and file.name == folder.name_of(name_of(master_files.entries[place.file].path))
      and at == 4096 * place.block
      and bytes.size <= place.bytes_left
      and written.starts_with(bytes)
      and (written.size == bytes.size
        or (old own).held(master_files.entries[place.file].path) is some(was)
          and was.unreadable.has((at + bytes.size) / 4096)
          and at + written.size <= min(4096 * ((at + bytes.size) / 4096 + 1), was.found_size))
  }

  claim if succeeds { bytes.size > 0 }
  claim forgets_no_block(old own, own, folder)

  place = master_files.place_of(Int(first)) else fail Malformed {}
  count = bytes.size.ceil_div(block_size)
  if count == 0 or bytes.size != min(count * block_size, place.bytes_left) { fail Malformed {} }

  path = master_files.entries[place.file].path
  block = u32(place.block)
  if edit own.held(path) is some(held) {
    // Good blocks are sometimes sent to save a round. They mustn't need a good file to be writable.
    if held.digests.slice(place.block, place.block + count) != blocks.block_digests(bytes) {
      held.write(reopen(folder, path), block, bytes)
    }
  } else {
    file = create(folder, path)
    var begun = Held.empty()
    begun.write(file, block, bytes)
    own.add(path, begun)
  }
}

// Does what no block could: cuts the files that are too long, and creates the empty ones.
pub fn settle_sizes(folder: io.Folder, own: Stock, entries: [Entry], may_shrink: Bool) {
  claim before io.File.resize(_, size) {
    last reopen(_, path) returned _
      and any entry in entries { entry.path == path and size == entry.size }
  }

  for entry in entries {
    if own.held(entry.path) is some(held) {
      if may_shrink and held.summary.size > entry.size {
        reopen(folder, entry.path).resize(entry.size)
      }
    } else if entry.size == 0 {
      _ = create(folder, entry.path)
    }
  }
}

// Opens a file to change it. Its names are counted each time, since it may gain one during the run.
fn reopen(folder: io.Folder, path: [u8]) -> io.File {
  file = folder.open_to_write(name_of(path), create: false) catch error {
    // A link is often read-only, and making it writable wouldn't help.
    if error.reason is :denied { confirm_one_name(folder.open(name_of(path)), path) }
    fail error
  }

  confirm_one_name(file, path)
  file
}

fn confirm_one_name(file: io.File, path: [u8]) {
  if file_details.metadata_of(file).links > 1 { fail HardLink { path } }
}

// This fails if the name is taken by now, as it is by another spelling on a disk that ignores case.
// Nothing is synced until the end.
fn create(folder: io.Folder, path: [u8]) -> io.File {
  if path.find_last('/') is some(end) { folder.make_folders(name_of(path[..end]), durable: false) }
  folder.create_new(name_of(path), replacing: none)
}
