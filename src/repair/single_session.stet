// The school's side of one connection, for a single file.
import io
import /share/blocks { Summary, block_size }
import /share/wire { Due }
import ./held { Held, forgets_nothing }
import ./progress { Download, Progress }
import ./session { Link, Unfinished, has_changed_nothing }

// Answers the server's questions and writes its blocks. Returns what the whole file should now be.
pub fn run(
  edit link: Link,
  file: io.File,
  edit own: Held,
  edit progress: Progress,
  may_shrink: Bool,
) -> Summary {
  claim if succeeds {
    last Link.receive returned :finish(master) and result == master
  }

  claim link.traffic.blocks >= old link.traffic.blocks
  claim link.traffic.blocks > 0 or has_changed_nothing()
  claim forgets_nothing(old own, own, file.name)

  bookmark = progress.download.map(left => wire.due_bookmark(left.master, Due { blocks: left.due }))
  link.send((bookmark else []) + wire.hello(own.summary, may_shrink))
  loop {
    invariant link.traffic.blocks > 0 or has_changed_nothing()
    invariant link.traffic.blocks >= old link.traffic.blocks
    invariant forgets_nothing(old own, own, file.name)

    match link.receive(own.digests.size) {
      :question(question) => link.answer(question, own.digests)
      :due(master, chosen) => {
        var due = chosen
        due.grow_to(master.size.ceil_div(block_size), true)
        progress.begin(Download { master, due })
      }
      :blocks(first, bytes) => {
        count = bytes.size.ceil_div(block_size)
        if not progress.has_place_for(first, count) { fail wire.Malformed {} }
        own.write(file, first, bytes)
        link.count_blocks(edit progress, first, count)
      }
      :resumed | :name_check(_) | :names(_, _) | :names_end(_) => fail wire.Malformed {}
      :finish(master) => return master
      :stop(reason) => fail Unfinished.stopped(reason)
    }
  }
}
