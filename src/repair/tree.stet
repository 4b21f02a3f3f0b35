// Repairs a copy that's a folder.
import io
import net
import settings
import server/listener
import /share/blocks { Summary }
import /share/catalog { Entry }
import /share/folders { Reading, name_of }
import ./tree_session { Ending }
import ./outcome { Disturbed, FileCounts, Outcome, StillDamaged }
import ./session
import ./stock { Stock }

// It only returns if each of the master's files is good now.
pub fn repair(server: settings.Peer, path: Path, may_shrink: Bool) -> Outcome {
  folder = io.Folder.open_to_edit(path)
  _lock = folder.lock(wait: 0s)

  // Reading a huge library takes minutes, so there's no connection open meanwhile.
  own = stock.scan(folder)
  outcome.warn_of_unreadable(own.unreadable_blocks)

  Ending { entries, master, traffic } = talk_to(server, folder, own, may_shrink)
  var files = own.readings_of(entries)
  if traffic.blocks == 0 and passes_final_check(files, entries, master) {
    save(folder, entries)  // An earlier repair may have been killed just before it did this.
  } else {
    settle_sizes(folder, own, entries, may_shrink)
    save(folder, entries)
    files = read_back(folder, entries)
    if not passes_final_check(files, entries, master) { fail StillDamaged {} }
  }

  confirm_unchanged(path, files)
  counts = count_files(own, files)
  Outcome {
    was_good: counts.repaired == 0 and counts.added == 0,
    traffic,
    files: counts,
    unreadable_blocks: own.unreadable_blocks,
  }
}

fn talk_to(server: settings.Peer, folder: io.Folder, own: Stock, may_shrink: Bool) -> Ending {
  socket = net.connect(server.host, server.port)
  connection = listener.wrap_outgoing(socket.id(), session.silence_limit)
  tree_session.run(connection, folder, own, may_shrink)
}

fn passes_final_check(files: [Reading], entries: [Entry], master: Summary) -> Bool {
  files.map(file => file.entry) == entries and folders.contents_summary(files) == master
}

// Does what no block could: cuts the files that are too long, and creates the empty ones.
fn settle_sizes(folder: io.Folder, own: Stock, entries: [Entry], may_shrink: Bool) {
  for entry in entries {
    if own.reading(entry.path) is some(file) {
      if may_shrink and file.entry.size > entry.size {
        tree_session.reopen(folder, entry.path).resize(entry.size)
      }
    } else if entry.size == 0 {
      _ = tree_session.create(folder, entry.path)
    }
  }
}

// Syncs each of the files, and each folder on the way to one, since that's what saves a new name.
fn save(folder: io.Folder, entries: [Entry]) {
  var names = Set<Text>.of([""])
  for entry in entries {
    for end, byte in entry.path {
      if byte == '/' { names.add(name_of(entry.path[..end])) }
    }

    names.add(name_of(entry.path))
  }

  folder.sync_all(names.keys()) catch cause { outcome.fail_to_save(cause) }
}

fn read_back(folder: io.Folder, entries: [Entry]) -> List<Reading> {
  var files = List<Reading>()
  for entry in entries {
    (file, _) = folders.read_file(
      folder.open(name_of(entry.path)),
      entry.path,
    ) catch io.Error(cause) {
      outcome.fail_to_read(cause)
    }

    files.push(file)
  }

  files
}

// The lock only keeps other repairs out, so a name may no longer lead to what was read. That goes
// for the folder's own name too.
fn confirm_unchanged(path: Path, files: [Reading]) {
  folder = io.Folder.open_to_read(path) catch io.Error { reason: :missing, .. } {
    fail Disturbed {}
  }

  listed = folders.list(folder, (_, _) => {})
  if files.any(file => listed.get(file.entry.path) != file.stat) { fail Disturbed {} }
}

// `files` are the master's. One with an unreadable block was hashed without it, so it differed.
fn count_files(own: Stock, files: [Reading]) -> FileCounts {
  added = files.count(file => own.reading(file.entry.path) is none)
  repaired = files.count(file => {
    own.reading(file.entry.path) is some(was)
      and (was.entry, was.sha256) != (file.entry, file.sha256)
  })

  FileCounts { repaired, added, extra: own.file_count() - (files.size - added) }
}
