// What's in the school's folder, and whether the master's files may go there.
import io
import /share/blocks { FileSize }
import /share/catalog { Entry, FilePath }
import /share/folders { Reading, name_of }
import ./held { Held }
import ./outcome { max_unreadable_blocks }

// An error is kept until it's known whether the master has a file there.
type Item =
  | file(Held)
  | unread_file(io.Error)
  | folder
  | unlisted_folder(io.Error)
  | special  // a link, a pipe, a socket or a device

// `items` follows the repair, and the rest stays as the run first found it. `file_count` has the
// regular files that could be listed, whether or not they could be read.
pub type Stock {
  items: Map<List<u8>, Item>,
  readings: Map<List<u8>, Reading>,
  pub readonly file_count: Size,
  pub readonly unreadable_blocks: Size,
}

// Reads every file, since nothing says yet which are the school's own.
pub fn scan(folder: io.Folder) -> Stock {
  var unlisted = Map<List<u8>, io.Error>()
  listed = folders.list(folder, (path, error) => unlisted[path] = error)

  var items = Map<List<u8>, Item>(), readings = Map<List<u8>, Reading>(), unreadable_blocks = 0
  for path, stat in listed {
    item: Item = match stat.kind {
      :file => read_item(folder, path, max_unreadable_blocks - unreadable_blocks, edit readings)
      :folder => if unlisted.get(path) is some(error) { :unlisted_folder(error) } else { :folder }
      :link | :pipe | :socket | :char_device | :block_device | :unknown => :special
    }

    if item is :file(held) { unreadable_blocks += held.unreadable.size }
    items[path] = item
  }

  file_count = listed.count((_, stat) => stat.kind is :file)
  Stock { items, readings, file_count, unreadable_blocks }
}

fn read_item(
  folder: io.Folder,
  path: FilePath,
  max_unreadable: Size,
  edit readings: Map<List<u8>, Reading>,
) -> Item {
  file = folder.open(name_of(path)) catch error { return :unread_file(error) }
  (reading, index) = folders.read_file(file, path, max_unreadable) catch e {
    match e {
      io.Error(error) if blocks.is_io_error(error) => fail outcome.BadDisk {}
      io.Error(error) => return :unread_file(error)
      blocks.TooLarge(_) => return :unread_file(file.error(:too_large))
    }
  }

  readings[path] = reading
  :file(Held.new(index))
}

// Takes in a file that the repair has just created, and the folders on its way.
pub fn Stock.add(edit self, path: FilePath, take begun: Held) {
  claim every other: List<u8> { other == path or @held(other) == (old self).held(other) }

  for end, byte in path {
    if byte == '/' { _ = @items.get_or_insert(path[..end], :folder) }
  }

  @items[path] = :file(begun)
}

// The files that could be read or have been begun, as they are now, in the byte order of their
// paths.
pub fn Stock.entries(self) -> List<Entry> {
  var found = @items.filter_map((path, item) => {
    if item is :file(held) { Entry { path, size: held.summary.size } } else { none }
  })

  found.sort_by(entry => entry.path[..])
  found
}

// The master's files that were there before the repair, as they were then.
pub fn Stock.readings_of(self, master: [Entry]) -> List<Reading> {
  master.filter_map(entry => @reading(entry.path).map(file => copy file))
}

pub fn Stock.reading(self, path: [u8]) -> read Reading? { @readings.get(path) }

pub fn Stock.held(self, path: [u8]) -> edit Held? {
  if edit @items.get(path) is some(:file(held)) { held } else { none }
}

// The copy's size for each of these files, or none if it lacks that one.
pub fn Stock.sizes_of(self, entries: [Entry]) -> List<FileSize?> {
  entries.map(entry => @held(entry.path)?.summary.size)
}

// The digests of the blocks that are the same size as the master's, which the questions are about.
pub fn Stock.comparable_digests(self, entries: [Entry]) -> List<u64> {
  var digests = List<u64>()
  for entry in entries {
    held = @held(entry.path) else continue
    digests.extend(held.digests[..blocks.comparable_count(entry.size, held.summary.size)])
  }

  digests
}

pub data Refusal { path: List<u8>, cause: Cause }

pub type Cause =
  | too_long(own: FileSize, master: FileSize)
  | not_file
  | not_folder
  | unusable(io.Error)

Refusal is Shown {
  fn text(self) -> LogLine {
    name = name_of(@path)
    match @cause {
      :too_long(own, master) => "{name} has {own} bytes, and the server's file only {master}: if that's the right library, and all of it, add --shrink to cut the file"
      :not_file => "{name} isn't a regular file, and the server has one there: move it away"
      :not_folder => "{name} isn't a real folder, and the server has files in it: move it away"
      :unusable(error) => "{error}"
    }
  }
}

// Whether a file of the master's may go there: only real folders are on the way, and nothing is in
// its place but a regular file that could be read, and that's no longer or may be cut.
pub spec fn Stock.has_room_for(self, entry: Entry, may_shrink: Bool) -> Bool {
  (every end, byte in entry.path {
    byte != '/' or @items.get(entry.path[..end]) is none | some(:folder)
  })
    and match @items.get(entry.path) {
      none => true
      some(:file(held)) => may_shrink or held.summary.size <= entry.size
      some(_) => false
    }
}

// Fails with the first path, in byte order, that stands in the way of one of the master's files.
pub fn Stock.check(self, master: [Entry], may_shrink: Bool) fails Refusal {
  claim succeeds == every entry in master { @has_room_for(entry, may_shrink) }

  refusals = master.filter_map(entry => @refusal(entry, may_shrink))
  if refusals.min_by(refusal => refusal.path[..]) is some(first) { fail first }
}

fn Stock.refusal(self, entry: Entry, may_shrink: Bool) -> Refusal? {
  claim (result is none) == @has_room_for(entry, may_shrink)

  path = entry.path
  for end, byte in path {
    if byte == '/' and folder_refusal(@items.get(path[..end])) is some(cause) {
      return Refusal { path: copy path[..end], cause }
    }
  }

  Refusal { path, cause: try file_refusal(@items.get(path), entry.size, may_shrink) }
}

fn folder_refusal(item: read Item?) -> Cause? {
  match try item {
    :folder => none
    :unlisted_folder(error) => :unusable(error)
    :file(_) | :unread_file(_) | :special => :not_folder
  }
}

fn file_refusal(item: read Item?, master_size: FileSize, may_shrink: Bool) -> Cause? {
  match try item {
    :file(held) if held.summary.size > master_size and not may_shrink =>
      :too_long(held.summary.size, master_size)
    :file(_) => none
    :unread_file(error) => :unusable(error)
    :folder | :unlisted_folder(_) | :special => :not_file
  }
}
