// How a repair ends, whether the copy is a file or a folder.
import io
import /share/blocks
import /share/folders { name_of }
import ./session { Traffic }

// A disk with more bad blocks than this isn't worth repairing a copy on.
pub const max_unreadable_blocks = 4096

pub data FileCounts { repaired: Size, added: Size, extra: Size }

// Only a folder has `files`.
pub data Outcome {
  was_good: Bool,
  traffic: Traffic,
  files: FileCounts? = none,
  unreadable_blocks: Size,
}

pub data StillDamaged {}

StillDamaged is Shown {
  fn text(self) -> LogLine {
    "the copy failed the whole-file check: run the repair again, and if it still fails, test the disk"
  }
}

// `path` says which of a folder's files has the block, and `block` is its number in that file.
pub data NotReplaced { path: List<u8>? = none, block: Size }

NotReplaced is Shown {
  fn text(self) -> LogLine {
    place: LogLine = if @path is some(path) {
      "block {@block} of {name_of(path)}"
    } else {
      "block {@block}"
    }

    "{place} couldn't be read, and wasn't replaced: run the repair again"
  }
}

pub data BadDisk {}

BadDisk is Shown {
  fn text(self) -> LogLine { "the disk can't be read and should be replaced" }
}

// Until the machine restarts, the system may show the lost bytes as if they were on the disk, and a
// second repair would find nothing wrong.
pub data NotSaved { cause: io.Error }

NotSaved is Shown {
  fn text(self) -> LogLine {
    "the disk didn't save the repair ({@cause}): restart this machine, and then run it again"
  }
}

pub data Disturbed {}

Disturbed is Shown {
  fn text(self) -> LogLine {
    "another program changed the copy during the repair: stop it, and run the repair again"
  }
}

pub fn fail_to_read(cause: io.Error) -> never {
  if blocks.is_io_error(cause) { fail BadDisk {} }
  fail cause
}

pub fn fail_to_save(cause: io.Error) -> never {
  if cause.reason is :missing { fail Disturbed {} }
  fail NotSaved { cause }
}

// This can't wait for the report, since a repair that fails may still have rewritten them.
pub fn warn_of_unreadable(block_count: Size) {
  if block_count > 0 {
    Log.line("warning: some of the copy couldn't be read, so the disk may be failing")
  }
}

pub fn report(outcome: Outcome) {
  Outcome { was_good, traffic, files, unreadable_blocks } = outcome
  if was_good {
    Console.line("the copy is already good")
  } else {
    Console.line("the copy is repaired, and passed the whole-file check")
  }

  Console.line("blocks replaced: {traffic.blocks}")
  Console.line("rounds of questions: {traffic.rounds}")
  Console.line("bytes sent: {traffic.bytes_sent}")
  Console.line("bytes received: {traffic.bytes_received}")
  if files is some(counts) {
    Console.line("files repaired: {counts.repaired}")
    Console.line("files added: {counts.added}")
    Console.line("extra files: {counts.extra}")
  }

  if unreadable_blocks > 0 { Console.line("unreadable blocks: {unreadable_blocks}") }
}
