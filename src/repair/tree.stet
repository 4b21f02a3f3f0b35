// Repairs a copy that's a folder.
import file_details
import io
import settings
import /share/blocks { Summary }
import /share/catalog { Entry }
import /share/folders { Reading, name_of }
import /share/wire
import ./names { Names }
import ./outcome { Disturbed, FileCounts, Outcome, StillDamaged }
import ./patience { RetryCount }
import ./progress { Progress }
import ./retry
import ./session { Traffic, has_changed_nothing }
import ./stock { Stock }
import ./tree_edits { forgets_no_block, settle_sizes }
import ./tree_session { are_all_replaced }

// `entries` are the master's files, and `master` is their final check.
data Ending { entries: List<Entry>, master: Summary, traffic: Traffic }

// Whether this is one of the master's files, none of which was refused.
spec fn is_accepted(name: Str, may_shrink: Bool) -> Bool {
  any Stock.check(_, entries, shrink) returned _ {
    shrink == may_shrink and any entry in entries { name == name_of(entry.path) }
  }
}

// Whether the repair created this file, or has found that it has no other name.
spec fn has_one_name(name: Str) -> Bool {
  (any io.Folder.create_new returned created { created.name == name })
    or any file_details.metadata_of<io.File>(file) returned found {
      file.name == name and found.links <= 1
    }
}

pub fn repair(server: settings.Peer, retries: RetryCount, path: Path, may_shrink: Bool) -> Outcome {
  claim if succeeds { mend returned _ }

  // Every change goes through the one folder that the user named, whose methods can't leave it.
  // None of these removes or renames anything.
  claim before io.Folder.open_to_edit(opened) { opened == path }
  claim never uses files except [
    files.read,
    io.Folder.open_to_edit,
    io.Folder.lock,
    io.Folder.make_folders,
    io.Folder.create_new,
    io.Folder.open_to_write,
    io.File.write_at,
    io.File.resize,
    io.Folder.sync_all,
  ]

  // Nothing changes until the refusals are past, and then only the master's files do.
  claim before io.Folder.make_folders(_, _, _, _) { Stock.check returned _ }
  claim before io.Folder.create_new(_, name, _, _, _) { is_accepted(name, may_shrink) }
  claim before io.Folder.open_to_write(_, name, _, _, _) { is_accepted(name, may_shrink) }

  // No file changes under any other name.
  claim before io.File.write_at(file, _, _) { has_one_name(file.name) }
  claim before io.File.resize(file, _) { has_one_name(file.name) }

  folder = io.Folder.open_to_edit(path)
  _lock = folder.lock(wait: 0s)
  mend(server, retries, path, folder, may_shrink)
}

// Whether the folder has been synced, and then all of the master's files have been read.
spec fn is_saved_and_read() -> Bool { io.Folder.sync_all returned _ and read_back returned _ }

// It only returns if each of the master's files is good now.
fn mend(
  server: settings.Peer,
  retries: RetryCount,
  path: Path,
  folder: io.Folder,
  may_shrink: Bool,
) -> Outcome {
  claim if succeeds {
    any talk_to returned told {
      save(_, told.entries) returned _ and any confirm_unchanged(_, files) returned _ {
        files.map(file => file.entry) == told.entries
          and folders.contents_summary(files) == told.master
          and (read_back returned files
            or any stock.scan returned own { files == own.readings_of(told.entries) })
      }
    }
  }

  claim never uses io.File.resize except [settle_sizes]
  claim before settle_sizes(_, _, entries, _) {
    any talk_to returned told { entries == told.entries }
  }

  // Every change is followed by a sync, and by a new reading.
  claim if succeeds {
    after io.File.write_at(_, _, bytes) returned _ { bytes.is_empty() or is_saved_and_read() }
  }

  claim if succeeds {
    after io.File.resize returned _ { is_saved_and_read() }
  }

  claim if succeeds {
    after io.Folder.create_new returned _ { is_saved_and_read() }
  }

  claim if succeeds { io.Folder.sync_all never failed }

  // Reading a huge library takes minutes, so there's no connection open meanwhile.
  var own = stock.scan(folder)
  outcome.warn_of_unreadable(own.unreadable_blocks)

  Ending { entries, master, traffic } = talk_to(server, retries, folder, edit own, may_shrink)
  var files = own.readings_of(entries)
  if traffic.blocks == 0 and passes_final_check(files, entries, master) {
    save(folder, entries)  // An earlier repair may have been killed just before it did this.
  } else {
    settle_sizes(folder, own, entries, may_shrink)
    save(folder, entries)
    files = read_back(folder, entries)
    if not passes_final_check(files, entries, master) { fail StillDamaged {} }
  }

  confirm_unchanged(path, files)
  counts = count_files(own, files)
  Outcome {
    was_good: counts.repaired == 0 and counts.added == 0,
    traffic,
    files: counts,
    unreadable_blocks: own.unreadable_blocks,
  }
}

fn talk_to(
  server: settings.Peer,
  retries: RetryCount,
  folder: io.Folder,
  edit own: Stock,
  may_shrink: Bool,
) -> Ending {
  claim if succeeds {
    last wire.decode returned :finish(master) and result.master == master
  }

  // Each of the master's blocks that couldn't be read has been written, on one connection or
  // another.
  claim if succeeds {
    forgets_no_block(old own, own, folder) and are_all_replaced(own, result.entries)
  }

  claim if succeeds { result.traffic.blocks > 0 or has_changed_nothing() }

  var progress = Progress.new(), known = Names.unknown
  ((entries, master), traffic) = retry.until_finished(
    server,
    retries,
    link => tree_session.run(edit link, folder, edit own, edit progress, edit known, may_shrink),
  )
  Ending { entries, master, traffic }
}

fn passes_final_check(files: [Reading], entries: [Entry], master: Summary) -> Bool {
  files.map(file => file.entry) == entries and folders.contents_summary(files) == master
}

fn save(folder: io.Folder, entries: [Entry]) {
  claim if succeeds {
    io.Folder.sync_all never failed
      and any io.Folder.sync_all(_, synced) returned _ { synced == names_to_sync(entries) }
  }

  folder.sync_all(names_to_sync(entries)) catch cause { outcome.fail_to_save(cause) }
}

// Each of the files, and each folder on the way to one, since that's what saves a new name.
fn names_to_sync(entries: [Entry]) -> List<Text> {
  claim result.has("") and every entry in entries { has_whole_way(result, entry.path) }

  var names = Set<Text>.of([""])
  for i, entry in entries {
    invariant names.has("")
      and every earlier in entries[..i] { has_whole_way(names.keys(), earlier.path) }

    add_whole_way(edit names, entry.path)
  }

  names.keys()
}

spec fn has_whole_way(names: [Text], path: [u8]) -> Bool {
  names.has(name_of(path))
    and every end, byte in path { byte != '/' or names.has(name_of(path[..end])) }
}

fn add_whole_way(edit names: Set<Text>, path: [u8]) {
  claim has_whole_way(names.keys(), path) and every name in old names { names.has(name) }

  for end, byte in path {
    invariant every name in old names { names.has(name) }
    invariant every at in 0..end { path[at] != '/' or names.has(name_of(path[..at])) }

    if byte == '/' { names.add(name_of(path[..end])) }
  }

  names.add(name_of(path))
}

fn read_back(folder: io.Folder, entries: [Entry]) -> List<Reading> {
  claim before folders.read_file(_, _, max_unreadable) { max_unreadable == 0 }
  claim if succeeds {
    every file in result {
      any folders.read_file returned found { found.0 == file }
    }
  }

  var files = List<Reading>()
  for entry in entries {
    (file, _) = folders.read_file(
      folder.open(name_of(entry.path)),
      entry.path,
    ) catch io.Error(cause) {
      outcome.fail_to_read(cause)
    }

    files.push(file)
  }

  files
}

// The lock only keeps other repairs out, so a name may no longer lead to what was read. That goes
// for the folder's own name too.
fn confirm_unchanged(path: Path, files: [Reading]) {
  folder = io.Folder.open_to_read(path) catch io.Error { reason: :missing, .. } {
    fail Disturbed {}
  }

  listed = folders.list(folder, (_, _) => {})
  if files.any(file => listed.get(file.entry.path) != file.stat) { fail Disturbed {} }
}

// `files` are the master's. One with an unreadable block was hashed without it, so it differed.
fn count_files(own: Stock, files: [Reading]) -> FileCounts {
  added = files.count(file => own.reading(file.entry.path) is none)
  repaired = files.count(file => {
    own.reading(file.entry.path) is some(was)
      and (was.entry, was.sha256) != (file.entry, file.sha256)
  })

  FileCounts { repaired, added, extra: own.file_count - (files.size - added) }
}
