// Repairs a copy that's a single file.
import io
import settings
import /share/blocks { Summary }
import /share/wire
import ./held { Held, forgets_nothing, is_rewritten }
import ./outcome { Disturbed, NotReplaced, Outcome, StillDamaged, max_unreadable_blocks }
import ./patience { RetryCount }
import ./progress { Progress }
import ./retry
import ./session { Traffic, has_changed_nothing }
import ./single_session

// `master` is what the whole file should now be.
data Ending { master: Summary, traffic: Traffic }

data TooLong { copy_size: Size, master_size: Size }

TooLong is Shown {
  fn text(self) -> LogLine {
    "the copy has {@copy_size} bytes, and the server's file only {@master_size}: if that's the right file, and all of it, add --shrink to cut the copy"
  }
}

// Whether the copy's bytes in this range are all in one block, which couldn't be read.
spec fn is_unreadable(from: Int, to: Int) -> Bool {
  any blocks.index returned found {
    found.unreadable.has(from / 4096) and to <= min(4096 * (from / 4096 + 1), found.summary.size)
  }
}

pub fn repair(server: settings.Peer, retries: RetryCount, path: Path, may_shrink: Bool) -> Outcome {
  claim if succeeds { mend returned _ }

  // The copy is only changed as a message says, and `decode` only returns one whose CRC is right.
  claim never uses files except [files.read, io.open_to_write, io.File.lock, mend]
  claim before io.File.write_at(_, at, written) {
    last wire.decode returned :blocks(first, bytes)
      and at == 4096 * first
      and written.starts_with(bytes)
      and (written.size == bytes.size or is_unreadable(at + bytes.size, at + written.size))
  }

  claim before io.File.resize(_, size) {
    last wire.decode returned :finish(master) and size == master.size
  }

  file = io.open_to_write(path, create: false)
  file.lock(wait: 0s)
  mend(server, retries, path, file, may_shrink)
}

spec fn is_saved_and_read() -> Bool { io.File.sync returned _ and blocks.index returned _ }

// It only returns if the copy is good now.
fn mend(
  server: settings.Peer,
  retries: RetryCount,
  path: Path,
  file: io.File,
  may_shrink: Bool,
) -> Outcome {
  claim if succeeds {
    io.File.sync returned _ and any talk_to returned told {
      last blocks.index returned found
        and found.summary == told.master
        and found.unreadable.is_empty()
    }
  }

  // Each block that couldn't be read has been rewritten, unless it's past the master's end.
  claim if succeeds {
    any talk_to returned told {
      after blocks.index returned found {
        every block in found.unreadable {
          4096 * block >= told.master.size or is_rewritten(file.name, block, found.summary.size)
        }
      }
    }
  }

  // Every change is followed by a sync, and by a new reading of the whole copy.
  claim never uses files except [files.read, io.File.write_at, io.File.resize, io.File.sync]
  claim if succeeds {
    after io.File.write_at(_, _, bytes) returned _ { bytes.is_empty() or is_saved_and_read() }
  }

  claim if succeeds {
    after io.File.resize returned _ { is_saved_and_read() }
  }

  // A sync that follows a failed one may succeed without saving anything.
  claim if succeeds { io.File.sync never failed }

  // Reading a huge file takes minutes, so there's no connection open meanwhile.
  at_start = file.stat()
  index = read_copy(file, max_unreadable_blocks)
  found = index.summary
  unreadable_blocks = index.unreadable.size
  outcome.warn_of_unreadable(unreadable_blocks)

  var held = Held.new(index)
  Ending { master, traffic } = talk_to(server, retries, file, edit held, may_shrink)
  is_too_long = held.summary.size > master.size
  if is_too_long and not may_shrink {
    fail TooLong { copy_size: held.summary.size, master_size: master.size }
  }

  // The final check isn't enough for such a block, since a weak sector may read well next time.
  if held.first_unreplaced(master.size) is some(block) { fail NotReplaced { block } }

  if found == master and traffic.blocks == 0 {
    save(file)  // An earlier repair may have been killed just before it did this.
    confirm_unchanged(path, at_start)
    return Outcome { was_good: true, traffic, unreadable_blocks }
  }

  // A short copy has grown already, as its missing blocks were written.
  if is_too_long { file.resize(master.size) }
  save(file)
  as_saved = file.stat()
  if read_copy(file, max_unreadable: 0).summary != master { fail StillDamaged {} }
  confirm_unchanged(path, as_saved)
  Outcome { was_good: found == master, traffic, unreadable_blocks }
}

fn read_copy(file: io.File, max_unreadable: Size) -> blocks.Index {
  blocks.index(file, max_unreadable) catch io.Error(cause) { outcome.fail_to_read(cause) }
}

fn save(file: io.File) {
  file.sync() catch cause { outcome.fail_to_save(cause) }
}

// The lock only keeps other repairs out, so the copy's name may no longer lead to what was read.
fn confirm_unchanged(path: Path, as_read: io.Stat) {
  if io.stat(path) != as_read { fail Disturbed {} }
}

fn talk_to(
  server: settings.Peer,
  retries: RetryCount,
  file: io.File,
  edit held: Held,
  may_shrink: Bool,
) -> Ending {
  claim if succeeds {
    last wire.decode returned :finish(master) and result.master == master
  }

  claim if succeeds { forgets_nothing(old held, held, file.name) }
  claim if succeeds { result.traffic.blocks > 0 or has_changed_nothing() }

  var progress = Progress.new()
  (master, traffic) = retry.until_finished(
    server,
    retries,
    link => single_session.run(edit link, file, edit held, edit progress, may_shrink),
  )
  Ending { master, traffic }
}
