// The server's good copy, which is a file or a folder.
import io
import /share/blocks { Summary, are_digests_of, block_size }
import /share/catalog { Catalog }
import /share/folders { Listing, Reading }
import /share/name_groups { Doubt }

// `summary` is the final check. A folder's `digests` are those of each of its files in turn.
pub type Master {
  path: Path,
  source: Source,
  pub readonly summary: Summary,
  pub readonly digests: List<u64>,
}

// It stays open, so a running server still has its blocks if a new one is put in its place.
type Source = file(io.File) | folder(io.Folder, Library)

// What a folder held at startup. There's one of `files` for each of the catalog's entries, and
// `names` is the check of their names and sizes. Each school's checks of those begin with `doubts`.
pub type Library {
  pub readonly catalog: Catalog,
  pub readonly names: Summary,
  pub readonly doubts: List<Doubt>,
  files: List<Reading>,
}
  // Any copy at all would pass the final check of no files.
  claim @catalog.entries.size > 0

pub data Changed { file: Text, block: Int }

Changed is Shown {
  fn text(self) -> LogLine {
    "block {@block} has changed since the server started, in {@file}"
  }
}

pub data FileChanged { file: Text }

FileChanged is Shown {
  fn text(self) -> LogLine { "{@file} has changed since the server started" }
}

pub data NoFiles { folder: Text }

NoFiles is Shown {
  fn text(self) -> LogLine {
    "{@folder} has no files: check that its disk is mounted, and that its books aren't symbolic links"
  }
}

pub fn open(path: Path) -> Master {
  if io.stat(path)?.kind == :folder { return open_folder(path, io.Folder.open_to_read(path)) }

  file = io.open(path)
  index = blocks.index(file)
  Master { path, source: :file(file), summary: index.summary, digests: index.digests }
}

fn open_folder(master_path: Path, take folder: io.Folder) -> Master {
  // Only the folder's own methods reach a file, and they follow no link.
  claim never uses files except [
    io.Folder.walk,
    io.Folder.open,
    io.File.stat,
    io.File.size,
    io.File.read_at,
    io.File.fail_if_changed,
  ]

  everything = list_all(folder)
  listed = regular_files(everything)
  var files = List<Reading>(), digests = List<u64>()
  for path, _ in listed {
    (file, index) = folders.read_file(folder.open(folders.name_of(path)), path)
    files.push(file)
    digests.extend(index.digests)
  }

  if regular_files(list_all(folder)) != listed { fail folder.error("", :changed) }
  if files.is_empty() { fail NoFiles { folder: folder.name } }

  summary = folders.contents_summary(files)
  entries = files.map(file => file.entry)
  library = Library {
    names: catalog.names_summary(entries),
    doubts: name_groups.doubt_all(entries),
    catalog: Catalog.new(entries),
    files,
  }

  warn_of_left_out(everything)
  Master { path: master_path, source: :folder(folder, library), summary, digests }
}

fn list_all(folder: io.Folder) -> Listing { folders.list(folder, (_, error) => fail error) }

fn regular_files(listing: Listing) -> Listing { listing.filter((_, stat) => stat.kind is :file) }

fn warn_of_left_out(listing: Listing) {
  paths = listing.filter((_, stat) => stat.kind is not :file | :folder).keys()
  first = folders.name_of(paths.first() else return)
  Log.line(
    "warning: left out {paths.size} of the folder's names, as symbolic links, pipes, sockets or devices: the first is {first}"
  )
}

// None if the master is a single file.
pub fn Master.library(self) -> read Library? {
  if @source is :folder(_, library) { library } else { none }
}

// The bytes from the start of a block to the end of its file.
pub fn Master.bytes_left(self, block: Size) -> Int {
  library = @library() else return @summary.size - block * block_size
  library.catalog.place_of(block)?.bytes_left else 0
}

// Whether the bytes are `count` whole blocks of one file from `first` on, each with its digest from
// startup.
pub spec fn Master.has_blocks(self, first: Int, count: Int, bytes: [u8]) -> Bool {
  0 <= first < first + count <= @digests.size
    and bytes.size == min(4096 * count, @bytes_left(first))
    and are_digests_of(@digests[first..first + count], bytes)
}

// Reads `count` blocks of one file, and fails unless they're still the ones that were indexed.
// Otherwise a fault in the server's own disk would be copied to every school.
pub fn Master.read_blocks(self, first: Size, count: Size) -> List<u8> {
  require count > 0, first + count <= @digests.size, (count - 1) * block_size < @bytes_left(first)
  claim if succeeds { @has_blocks(first, count, result) }
  claim never uses files except [io.Folder.open, io.File.read_at]

  digests = @digests[first..first + count]
  size = min(count * block_size, @bytes_left(first))
  match @source {
    :file(file) => read_unchanged(file, first, size, digests)
    :folder(folder, library) => {
      place = library.catalog.place_of(first) else panic("the catalog has every block")
      file = folder.open(folders.name_of(library.catalog.entries[place.file].path))
      read_unchanged(file, place.block, size, digests)
    }
  }
}

// Fails if one of a folder's files has vanished or changed. Its blocks alone wouldn't show that of
// a file that was empty, or that has grown.
pub fn Master.confirm_file(self, position: Size) {
  claim never uses files except [
    io.Folder.open,
    io.File.stat,
    io.File.size,
    io.File.read_at,
    io.File.fail_if_changed,
  ]

  :folder(folder, library) = @source else panic("only a folder has files")
  was = library.files[position]
  file = folder.open(folders.name_of(was.entry.path))
  stat = file.stat()
  if stat == was.stat { return }

  // It may only have been touched, or put back as it was.
  if stat.size != was.entry.size or blocks.index(file).summary.sha256 != was.sha256 {
    fail FileChanged { file: file.name }
  }
}

// Fails unless a single file still has its size from startup.
//
// This goes by the name, since the rest of a half-copied master may arrive as a new one in its
// place.
pub fn Master.confirm_single_size(self) {
  claim never uses files except [io.stat]
  claim if succeeds {
    any io.stat(asked) returned some(stat) { asked == @path and stat.size == @summary.size }
  }

  :file(file) = @source else panic("a folder has no one size")
  if not is_file_of_size(io.stat(@path), @summary.size) { fail FileChanged { file: file.name } }
}

// The same for one of a folder's files, which goes by the folder's name too.
pub fn Master.confirm_file_size(self, position: Size) {
  claim never uses files except [io.Folder.open_to_read, io.Folder.stat]
  claim if succeeds {
    @library() is some(library)
      and library.catalog.entries.get(position) is some(entry)
      and any io.Folder.stat(_, name) returned some(stat) {
        name == folders.name_of(entry.path) and stat.size == entry.size
      }
  }

  :folder(folder, library) = @source else panic("only a folder has files")
  entry = library.catalog.entries[position]
  name = folders.name_of(entry.path)
  if not is_file_of_size(io.Folder.open_to_read(@path).stat(name), entry.size) {
    fail FileChanged { file: folder.name_of(name) }
  }
}

fn is_file_of_size(stat: io.Stat?, size: Size) -> Bool {
  stat is some(found) and found.kind is :file and found.size == size
}

// `first` is a block's number in this file.
fn read_unchanged(file: io.File, first: Size, size: Size, digests: [u64]) -> List<u8> {
  require digests.size == size.ceil_div(block_size)
  claim if succeeds { result.size == size and are_digests_of(digests, result) }

  var bytes = List.filled(size, u8(0))
  size_read = file.read_at(first * block_size, edit bytes)
  if size_read < size {
    fail Changed { file: file.name, block: first + size_read / block_size }
  }

  for i, digest in blocks.block_digests(bytes) {
    if digest != digests[i] { fail Changed { file: file.name, block: first + i } }
  }

  bytes
}
