// The part of a connection that's about blocks, which is the same for a file and a folder.
import io
import /share/blocks { Summary, block_size }
import /share/wire { Due, Malformed }
import ./progress { Progress }
import ./session { Link, Unfinished }

// Answers the server's questions and writes its blocks, until it sends its final check.
//
// `own` is what the school knows of its copy, and `digests_of` gives the digests that questions are
// about. `spread` goes from flags for those blocks to flags for all of the master's.
pub fn run<Own, E>(
  edit link: Link,
  edit progress: Progress,
  edit own: Own,
  digests_of: fn(Own) -> [u64],
  spread: fn(Own, Summary, [Bool]) -> List<Bool>,
  write: fn(edit Own, u32, [u8]) fails E | Unfinished | Malformed,
) -> Summary {
  loop {
    invariant link.traffic.blocks >= old link.traffic.blocks
    invariant link.traffic.blocks > 0
      or (io.File.write_at never called and io.Folder.create_new never called)

    match link.receive(digests_of(own).size) {
      :question(question) => link.answer(question, digests_of(own))
      :due(master, comparable_due) =>
        progress.begin(Due { master, blocks: spread(own, master, comparable_due) })
      :blocks(first, bytes) => {
        count = bytes.size.ceil_div(block_size)
        if not progress.has_place_for(first, count) { fail Malformed {} }
        write(edit own, first, bytes)
        link.count_blocks(edit progress, first, count)
      }
      :resumed | :name_check(_) | :names(_, _) | :names_end(_) => fail Malformed {}
      :finish(master) => return master
      :stop(reason) => fail Unfinished.stopped(reason)
    }
  }
}
