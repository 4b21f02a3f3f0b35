// The school's side of one connection, for a folder.
import io
import /share/blocks { Summary }
import /share/catalog { Catalog, Entry }
import /share/wire { Malformed, SizeFixes }
import ./names { Names }
import ./outcome { NotReplaced }
import ./progress { Progress }
import ./session { Link, Unfinished }
import ./stock { Stock }
import ./transfer
import ./tree_edits { forgets_no_block, write_run }
import ./tree_names { learn_names }

// Whether none of the master's blocks is still to be replaced.
pub spec fn are_all_replaced(own: Stock, entries: [Entry]) -> Bool {
  every entry in entries {
    if own.held(entry.path) is some(held) {
      every block in held.unreplaced { 4096 * block >= entry.size }
    }
  }
}

// Returns the master's files, and their final check.
pub fn run(
  edit link: Link,
  folder: io.Folder,
  edit own: Stock,
  edit progress: Progress,
  edit known: Names,
  may_shrink: Bool,
) -> (List<Entry>, Summary) {
  claim if succeeds {
    last Link.receive returned :finish(master) and result.1 == master
  }

  claim if succeeds {
    last wire.decode returned :finish(master) and result.1 == master
  }

  claim if succeeds {
    any Stock.check(_, entries, shrink) returned _ { entries == result.0 and shrink == may_shrink }
  }

  claim link.traffic.blocks >= old link.traffic.blocks
  claim if link.traffic.blocks == 0 and (succeeds or fails Unfinished(_) or fails Malformed(_)) {
    io.File.write_at never called and io.Folder.create_new never called
  }

  // A file is only written as a message says, and `decode` only returns one whose CRC is right.
  claim never uses files except [write_run]
  claim before write_run(_, _, master_files, first, bytes) {
    last wire.decode returned :blocks(first, bytes)
      and any learn_names returned learned { learned == master_files }
  }

  claim forgets_no_block(old own, own, folder)
  claim if succeeds { are_all_replaced(own, result.0) }

  master_files = learn_names(edit link, own, bookmark(own, progress, known), edit known, may_shrink)
  master = transfer_blocks(edit link, folder, edit own, edit progress, edit known, master_files)
  confirm_replaced(own, master_files.entries)
  (master_files.entries, master)
}

fn transfer_blocks(
  edit link: Link,
  folder: io.Folder,
  edit own: Stock,
  edit progress: Progress,
  edit known: Names,
  master_files: Catalog,
) -> Summary {
  claim forgets_no_block(old own, own, folder)

  digests = own.comparable_digests(master_files.entries)
  transfer.run(
    edit link,
    edit progress,
    edit own,
    digests_of: _ => digests,
    spread: (now, _, comparable_due) => {
      known = :settled(master_files)
      spread_due(comparable_due, now, master_files)
    },
    write: (edit now, first, bytes) => write_run(folder, edit now, master_files, first, bytes),
  )
}

fn bookmark(own: Stock, progress: Progress, known: Names) -> List<u8> {
  match known {
    :unknown => []
    :arriving(list) => list.bookmark()
    :settled(master_files) => {
      due = progress.due else panic("the names are settled when a download begins")
      wire.due_bookmark(due, SizeFixes.of(master_files, own.sizes_of(master_files.entries)))
    }
  }
}

// Says of each of the master's blocks whether it's due, given the first of the comparable ones.
fn spread_due(comparable_due: [Bool], own: Stock, master_files: Catalog) -> List<Bool> {
  comparable = master_files.comparable_blocks(own.sizes_of(master_files.entries))
  catalog.spread(comparable_due, comparable[..comparable_due.size], master_files.block_count)
}

// The final check isn't enough for a block that couldn't be read, since a weak sector may read well
// next time. One in a file of the school's own is left alone.
fn confirm_replaced(own: Stock, entries: [Entry]) {
  claim if succeeds { are_all_replaced(own, entries) }

  for entry in entries {
    held = own.held(entry.path) else continue
    if held.first_unreplaced(entry.size) is some(block) {
      fail NotReplaced { path: entry.path, block }
    }
  }
}
