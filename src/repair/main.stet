// The school's program, which repairs its copy in place.
import cli
import io
import net
import settings
import server/listener
import /share/blocks { block_size }
import /share/wire
import ./session { Ending, Traffic }

// The server may have other schools' answers to work through.
const silence_limit = 10m

// A disk with more bad blocks than this isn't worth repairing a copy on.
const max_unreadable_blocks = 4096

// Repairs a damaged copy of a file, from a server that has a good one.
data Options is cli.Cli {
  server: settings.Peer,  // the server's HOST:PORT
  file: cli.File,         // the copy to repair
  shrink: Bool,           // cut the copy if it's longer than the server's file
}

data TooLong { copy_size: Size, master_size: Size }

TooLong is Shown {
  fn text(self) -> LogLine {
    "the copy has {@copy_size} bytes, and the server's file only {@master_size}: if that's the right file, and all of it, add --shrink to cut the copy"
  }
}

data StillDamaged {}

StillDamaged is Shown {
  fn text(self) -> LogLine {
    "the copy failed the whole-file check: run the repair again, and if it still fails, test the disk"
  }
}

data BadDisk {}

BadDisk is Shown {
  fn text(self) -> LogLine { "the disk can't be read and should be replaced" }
}

data NotReplaced { block: Size }

NotReplaced is Shown {
  fn text(self) -> LogLine {
    "block {@block} couldn't be read, and wasn't replaced: run the repair again"
  }
}

// Until the machine restarts, the system may show the lost bytes as if they were on the disk, and a
// second repair would find nothing wrong.
data NotSaved { cause: io.Error }

NotSaved is Shown {
  fn text(self) -> LogLine {
    "the disk didn't save the repair ({@cause}): restart this machine, and then run it again"
  }
}

data Disturbed {}

Disturbed is Shown {
  fn text(self) -> LogLine {
    "another program changed the copy during the repair: stop it, and run the repair again"
  }
}

// Whether the copy's bytes in this range are all in one block, which couldn't be read.
spec fn is_unreadable(from: Int, to: Int) -> Bool {
  any blocks.index returned found {
    found.unreadable.has(from / 4096) and to <= min(4096 * (from / 4096 + 1), found.summary.size)
  }
}

// The exit code is 2 for a bad option, and 1 for any other failure.
pub fn main() {
  claim before report(_) { mend returned _ }
  claim if succeeds { mend returned _ }

  // The copy is only changed as a message says, and `decode` only returns one whose CRC is right.
  claim never uses files except [files.read, io.open_to_write, io.File.lock, mend]
  claim before io.File.write_at(_, at, written) {
    last wire.decode returned :blocks(first, bytes)
      and at == 4096 * first
      and written.starts_with(bytes)
      and (written.size == bytes.size or is_unreadable(at + bytes.size, at + written.size))
  }

  claim before io.File.resize(_, size) {
    last wire.decode returned :finish(master) and size == master.size
  }

  // Nothing that the server sends can make the copy shorter, unless the user asked for that.
  claim before io.File.resize(_, _) {
    any cli.read<Options>(_, _, _, _, _) returned options { options.shrink }
  }

  Options { server, file: name, shrink } = cli.read<Options>("repair")
  file = io.open_to_write(name.path(), create: false)
  file.lock(wait: 0s)
  report(mend(server, name.path(), file, shrink))
}

spec fn is_saved_and_read() -> Bool { io.File.sync returned _ and blocks.index returned _ }

data Outcome { was_good: Bool, traffic: Traffic, unreadable_blocks: Size }

// It only returns if the copy is good now.
fn mend(server: settings.Peer, path: Path, file: io.File, may_shrink: Bool) -> Outcome {
  claim if succeeds {
    io.File.sync returned _ and any talk_to returned told {
      last blocks.index returned found
        and found.summary == told.master
        and found.unreadable.is_empty()
    }
  }

  // Each block that couldn't be read has been rewritten, unless it's past the master's end.
  claim if succeeds {
    any talk_to returned told {
      after blocks.index returned found {
        every block in found.unreadable {
          4096 * block >= told.master.size or session.is_rewritten(block, found)
        }
      }
    }
  }

  // Every change is followed by a sync, and by a new reading of the whole copy.
  claim never uses files except [files.read, io.File.write_at, io.File.resize, io.File.sync]
  claim if succeeds {
    after io.File.write_at(_, _, bytes) returned _ { bytes.is_empty() or is_saved_and_read() }
  }

  claim if succeeds {
    after io.File.resize returned _ { is_saved_and_read() }
  }

  // A sync that follows a failed one may succeed without saving anything.
  claim if succeeds { io.File.sync never failed }

  // Reading a huge file takes minutes, so there's no connection open meanwhile.
  at_start = file.stat()
  index = read_copy(file, max_unreadable_blocks)
  unreadable_blocks = index.unreadable.size

  // This can't wait for the report, since a repair that fails may still have rewritten them.
  if unreadable_blocks > 0 {
    Log.line("warning: some of the copy couldn't be read, so the disk may be failing")
  }

  Ending { master, traffic, unreplaced } = talk_to(server, file, index, may_shrink)
  is_too_long = index.summary.size > master.size
  if is_too_long and not may_shrink {
    fail TooLong { copy_size: index.summary.size, master_size: master.size }
  }

  // The final check isn't enough for such a block, since a weak sector may read well next time.
  if unreplaced.first_where(block => block * block_size < master.size) is some(block) {
    fail NotReplaced { block }
  }

  if index.summary == master and traffic.blocks == 0 {
    save(file)  // An earlier repair may have been killed just before it did this.
    confirm_unchanged(path, at_start)
    return Outcome { was_good: true, traffic, unreadable_blocks }
  }

  // A short copy has grown already, as its missing blocks were written.
  if is_too_long { file.resize(master.size) }
  save(file)
  as_saved = file.stat()
  if read_copy(file, max_unreadable: 0).summary != master { fail StillDamaged {} }
  confirm_unchanged(path, as_saved)
  Outcome { was_good: false, traffic, unreadable_blocks }
}

fn read_copy(file: io.File, max_unreadable: Size) -> blocks.Index {
  blocks.index(file, max_unreadable) catch io.Error(cause) {
    if blocks.is_io_error(cause) { fail BadDisk {} }
    fail cause
  }
}

fn save(file: io.File) {
  file.sync() catch cause {
    if cause.reason is :missing { fail Disturbed {} }
    fail NotSaved { cause }
  }
}

// The lock only keeps other repairs out, so the copy's name may no longer lead to what was read.
fn confirm_unchanged(path: Path, as_read: io.Stat) {
  if io.stat(path) != as_read { fail Disturbed {} }
}

fn talk_to(server: settings.Peer, file: io.File, index: blocks.Index, may_shrink: Bool) -> Ending {
  claim if succeeds {
    last wire.decode returned :finish(master) and result.master == master
  }

  socket = net.connect(server.host, server.port)
  session.run(listener.wrap_outgoing(socket.id(), silence_limit), file, index, may_shrink)
}

fn report(outcome: Outcome) {
  Outcome { was_good, traffic, unreadable_blocks } = outcome
  if was_good {
    Console.line("the copy is already good")
  } else {
    Console.line("the copy is repaired, and passed the whole-file check")
  }

  Console.line("blocks replaced: {traffic.blocks}")
  Console.line("rounds of questions: {traffic.rounds}")
  Console.line("bytes sent: {traffic.bytes_sent}")
  Console.line("bytes received: {traffic.bytes_received}")
  if unreadable_blocks > 0 { Console.line("unreadable blocks: {unreadable_blocks}") }
}
