// The school's side of one connection, for a single file.
import io
import /share/blocks { Summary, block_size }
import /share/wire
import ./held { Held, forgets_nothing }
import ./progress { Progress }
import ./session { Link, has_changed_nothing }
import ./transfer

// Answers the server's questions and writes its blocks. Returns what the whole file should now be.
pub fn run(
  edit link: Link,
  file: io.File,
  edit held: Held,
  edit progress: Progress,
  may_shrink: Bool,
) -> Summary {
  claim if succeeds {
    last Link.receive returned :finish(master) and result == master
  }

  claim link.traffic.blocks >= old link.traffic.blocks
  claim link.traffic.blocks > 0 or has_changed_nothing()
  claim forgets_nothing(old held, held, file.name)

  bookmark = progress.due.map(due => wire.due_bookmark(due))
  link.send((bookmark else []) + wire.hello(held.summary, may_shrink))
  transfer.run(
    edit link,
    edit progress,
    edit held,
    digests_of: now => now.digests,
    spread: (_, master, comparable_due) => spread_due(comparable_due, master),
    write: (edit now, first, bytes) => now.write(file, first, bytes),
  )
}

// A file's comparable blocks are its first, and all of the rest are due.
fn spread_due(comparable_due: [Bool], master: Summary) -> List<Bool> {
  var blocks_due = copy comparable_due
  blocks_due.grow_to(master.size.ceil_div(block_size), true)
  blocks_due
}
