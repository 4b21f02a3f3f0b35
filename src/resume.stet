// Reads where a school's last connection ended. The server keeps nothing of that itself, so it
// makes no difference whether it has been restarted.
import server/listener { Connection }
import /share/blocks { block_size }
import /share/wire { Due, NamesSoFar, SizeFixes }
import ./master { Master }

pub type Start = afresh | names(NamesSoFar) | due(Due, SizeFixes)

// Returns none if the bookmark is garbled. With no bookmark, or one for another master, the repair
// starts afresh.
pub fn read_start(edit connection: Connection, master: Master) -> Start? {
  // The school's blocks are taken from its bookmark exactly when that has this master's final
  // check.
  claim if succeeds and result is some(start) {
    (start is :due(_, _))
      == any wire.decode_bookmark returned some(bookmark) { bookmark.check == master.summary }
  }

  claim if succeeds and result is some(:due(due, fixes)) {
    wire.decode_still_due returned some((due, fixes))
  }

  claim if succeeds and result is some(:names(so_far)) {
    wire.decode_names_so_far returned some(so_far)
  }

  claim never uses network except [Connection.peek, Connection.read_exact, Connection.read_some]

  if connection.peek(wire.bookmark_magic.size) != wire.bookmark_magic { return :afresh }

  bookmark = try wire.decode_bookmark(connection.read_exact(wire.bookmark_size))
  size = Int(bookmark.size)
  if bookmark.check == master.summary {
    (due, fixes) = try read_due(edit connection, master, size)
    return :due(due, fixes)
  }

  if bookmark.check == master.library()?.names {
    return :names(try read_names(edit connection, size))
  }

  // It may be about a much larger master, so it isn't held in memory.
  var left = size
  while left > 0 { left -= connection.read_some(min(left, block_size)).size }

  :afresh
}

fn read_due(edit connection: Connection, master: Master, size: Size) -> (Due, SizeFixes)? {
  file_count = master.library()?.catalog.entries.size else 0
  if size > wire.max_due_size(master.digests.size, file_count) { return none }
  wire.decode_still_due(
    connection.read_exact(size),
    master.summary,
    master.digests.size,
    file_count,
  )
}

fn read_names(edit connection: Connection, size: Size) -> NamesSoFar? {
  if size > wire.max_names_so_far_size { return none }
  wire.decode_names_so_far(connection.read_exact(size))
}
