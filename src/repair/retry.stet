// Connects to the server, and does so again after trouble with the link.
import net
import settings
import tasks
import server/listener
import /share/wire { Malformed }
import ./patience { Patience, RetryCount }
import ./session { Link, Traffic, Unfinished, has_changed_nothing }

// Holds the conversation on one connection after another, until it gets to its end. The traffic is
// that of all of them.
pub fn until_finished<T: Owned, E>(
  server: settings.Peer,
  retries: RetryCount,
  talk: fn(edit Link) -> T fails E | Unfinished | Malformed,
) -> (T, Traffic) {
  // Only trouble with the link, or a busy server, is followed by another connection.
  claim never uses net.connect except [attempt]
  claim before attempt(_, _, _) {
    attempt never failed and every attempt<T> returned ended {
      ended is :unfinished(cause) and cause.is_worth_retrying()
    }
  }

  // Each retry follows a wait of its own, which the run had left.
  claim before attempt(_, _, _) { attempt.calls.size == pause.calls.size }
  claim before pause(_, wait) { last Patience.next_wait returned some(wait) }

  // There have been fewer waits than `retries`, either in all or since some new block.
  claim before pause(_, _) {
    pause.calls.size < retries
      or not after Patience.next_wait(_, has_new_block) returned _ {
        not has_new_block or pause.calls.size >= retries
      }
  }

  var patience = Patience.new(retries), traffic = Traffic {}
  loop {
    invariant traffic.blocks > 0 or has_changed_nothing()
    invariant patience.retries == retries
    invariant pause.calls.size == patience.used
      or not after Patience.next_wait(_, has_new_block) returned _ {
        not has_new_block or pause.calls.size != patience.used
      }

    new_blocks = traffic.new_blocks
    cause = match attempt(server, edit traffic, talk) {
      :finished(ending) => return (ending, traffic)
      :unfinished(why) => why
    }

    trouble = cause.link_trouble() else fail cause
    wait = patience.next_wait(traffic.new_blocks > new_blocks) else fail cause
    if not pause(trouble, wait) { fail cause }
  }
}

// Returns false if the run was canceled meanwhile.
fn pause(trouble: LogLine, wait: Duration) -> Bool {
  Log.line("{trouble}: trying again in {wait.seconds()} s")
  tasks.sleep(wait) is :woke
}

type Attempt<T> = finished(T) | unfinished(Unfinished)

// The connection is closed by the time this ends, so a school that waits holds no place at the
// server.
fn attempt<T: Owned, E>(
  server: settings.Peer,
  edit traffic: Traffic,
  talk: fn(edit Link) -> T fails E | Unfinished | Malformed,
) -> Attempt<T> {
  socket = net.connect(server.host, server.port) catch cause {
    return :unfinished(:unreachable(cause))
  }

  var link = Link {
    connection: listener.wrap_outgoing(socket.id(), session.silence_limit),
    traffic,
  }

  ended: Attempt<T> = {
    :finished(talk(edit link))
  } catch e {
    match e {
      Unfinished(cause) => :unfinished(cause)
      Malformed(_) => :unfinished(:garbled)
      else => fail e
    }
  }

  traffic = link.traffic
  ended
}
