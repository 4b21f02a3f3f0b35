// The listener's settings, and how a connection ends when the server is full or is shutting down.
import net
import tasks
import server/listener { Connection, EndReason }
import /share/wire
import ./master { Master }
import ./timeouts { download_timeout }

// A session's memory and work grow with the number of blocks, and are greatest when each is listed.
pub fn options(master: Master) -> listener.Options {
  // A download may stall for fifteen minutes, before or after its last block is handed over.
  claim result.write_timeout >= 15m and result.close_wait >= 15m

  block_count = master.digests.size
  var memory = (256 << 10) + 50 * block_count
  if master.library() is some(library) {
    memory += 24 * block_count + 64 * library.catalog.entries.size + 2 * library.names.size
  }

  listener.Options {
    write_timeout: download_timeout,
    // Once the socket is closed, the system soon gives up on the last blocks that it still holds.
    close_wait: download_timeout,
    shutdown_timeout: 4s,
    files_per_connection: if master.library() is none { 0 } else { 1 },
    memory_per_connection: memory,
    limits: tasks.Limits { cpu: :per_slice(10s + 2us * block_count) },
  }
}

// The listener calls this whenever a connection ends, unless `talk.repair` returned normally.
pub fn send_goodbye(socket: net.Conn, reason: EndReason) {
  // A school that's turned away is told that the server is busy, and is never blamed.
  claim (Net.write called) == (reason is :full | :draining)
  claim before Net.write(_, bytes) { bytes == wire.encode(:stop(:busy)) }

  match reason {
    :full | :draining => _ = Net.write(socket, wire.encode(:stop(:busy)))
    :idle | :too_long | :stopped(_) | :closed | :aborted => {}
  }
}

pub fn let_others_run(edit connection: Connection) {
  if not tasks.yield_now() { end_for_shutdown(edit connection) }
}

// The listener only sends its goodbye if it knows that no message is half sent.
pub fn end_for_shutdown(edit connection: Connection) -> never {
  connection.mark_idle()
  fail EndReason.draining
}
