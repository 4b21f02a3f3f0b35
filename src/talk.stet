// One school's repair, from its hello to the final check.
import net
import server/listener { Connection }
import /share/blocks { Summary }
import /share/wire
import ./master { Master }

pub const options: listener.Options = listener.Options {
  shutdown_timeout: 4s,
  files_per_connection: 0,
  memory_per_connection: 256 << 10,
}

pub fn repair(edit connection: Connection, master: Master) {
  connection.mark_idle()
  school = read_hello(edit connection) else return
  wanted = List.filled(master.index.digests.size, school != master.index.summary)
  if send_blocks(edit connection, master, wanted) {
    connection.send(wire.encode(:finish(master.index.summary)))
  }
}

fn read_hello(edit connection: Connection) -> Summary? {
  if connection.read_exact(wire.magic.size) != wire.magic { return none }
  wire.decode_summary(connection.read_exact(wire.summary_size))
}

// Returns false, once it has told the school why, if the master couldn't supply a block.
fn send_blocks(edit connection: Connection, master: Master, wanted: [Bool]) -> Bool {
  var next = 0
  while wanted[next..].find(true) is some(gap) {
    first = next + gap
    run = wanted[first..].first_items(wire.max_blocks_per_message)
    count = run.find(false) else run.size
    bytes = master.read_blocks(first, count) catch e {
      Log.line("can't use the master file: {e}")
      connection.send(wire.encode(:stop(:master_failed)))
      return false
    }

    connection.send(wire.encode(:blocks(u32(first), bytes)))
    next = first + count
  }

  true
}

// The listener calls this whenever a connection ends, unless `repair` returned normally.
pub fn send_goodbye(socket: net.Conn, reason: listener.EndReason) {
  match reason {
    :full | :draining => _ = Net.write(socket, wire.encode(:stop(:busy)))
    :idle | :too_long | :stopped(_) | :closed | :aborted => {}
  }
}
