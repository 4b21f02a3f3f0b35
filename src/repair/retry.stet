// Connects to the server, and does so again after trouble with the link.
import net
import settings
import tasks
import server/listener
import /share/wire { Malformed }
import ./patience { Patience, RetryCount }
import ./session { Link, Traffic, Unfinished }

// Holds the conversation on one connection after another, until it gets to its end. The traffic is
// that of all of them.
pub fn until_finished<T: Owned, E>(
  server: settings.Peer,
  retries: RetryCount,
  talk: fn(edit Link) -> T fails E | Unfinished | Malformed,
) -> (T, Traffic) {
  var patience = Patience.new(retries), traffic = Traffic {}
  loop {
    new_blocks = traffic.new_blocks
    ending = attempt(server, edit traffic, talk) catch Unfinished(cause) {
      trouble = cause.link_trouble() else fail cause
      wait = patience.next_wait(traffic.new_blocks > new_blocks) else fail cause
      Log.line("{trouble}: trying again in {wait.seconds()} s")
      if tasks.sleep(wait) is not :woke { fail cause }
      continue
    }

    return (ending, traffic)
  }
}

// The connection is closed by the time this ends, so a school that waits holds no place at the
// server.
fn attempt<T: Owned, E>(
  server: settings.Peer,
  edit traffic: Traffic,
  talk: fn(edit Link) -> T fails E | Unfinished | Malformed,
) -> T {
  socket = net.connect(server.host, server.port) catch cause { fail Unfinished.unreachable(cause) }
  var link = Link {
    connection: listener.wrap_outgoing(socket.id(), session.silence_limit),
    traffic,
  }

  ending = talk(edit link) catch e {
    traffic = link.traffic
    match e {
      Malformed(_) => fail Unfinished.garbled
      else => fail e
    }
  }

  traffic = link.traffic
  ending
}
