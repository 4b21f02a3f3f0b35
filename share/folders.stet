// Reading a folder. `io.Folder` follows no link, opens only regular files and can't be led outside.
import io
import sha256 { sha256_of }
import system
import ./blocks { Index, Summary }
import ./catalog { Entry, FilePath }

// A path as `io.Folder` takes it.
pub fn name_of(path: [u8]) -> Text { system.decode_file_name(path) }

// Everything below a folder, in the byte order of its paths.
pub type Listing = Map<FilePath, io.Stat>

// A subfolder that can't be listed is passed to `on_failure`.
pub fn list<E>(folder: io.Folder, on_failure: fn([u8], io.Error) fails E | io.Error) -> Listing {
  found = folder.walk(
    enter: _ => true,
    on_failure: (name, error) => on_failure(system.raw_name_bytes(name), error),
  )

  var pairs = found.map(one => {
    (FilePath.of(system.raw_name_bytes(one.name)) else panic("a walk stays inside"), one.stat)
  })

  pairs.sort_by(pair => pair.0[..])
  Map.of_pairs(pairs)
}

// A file as it was when it was read.
pub data Reading { entry: Entry, sha256: [u8; 32], stat: io.Stat }

pub fn read_file(file: io.File, path: FilePath, max_unreadable: Size = 0) -> (Reading, Index) {
  claim never uses files except [files.read]
  claim every contents: List<u8> {
    if succeeds and max_unreadable == 0 and io.holds(file.name, contents) {
      result.0.entry.path == path
        and result.0.entry.size == contents.size
        and result.0.sha256 == sha256_of(contents)
    }
  }

  stat = file.stat()
  index = blocks.index(file, max_unreadable)
  entry = Entry { path, size: index.summary.size }
  (Reading { entry, sha256: index.summary.sha256, stat }, index)
}

// The final check of a folder, which covers the name, size and bytes of each of these files.
pub fn contents_summary(files: [Reading]) -> Summary {
  catalog.summary_of(files.flat_map(file => concat([file.entry.encode(), file.sha256])))
}
