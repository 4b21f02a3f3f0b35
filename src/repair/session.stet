// What every connection uses: the link to the server, the count of what has crossed it, and the
// ways in which it can end early.
import error
import io
import server/listener { Connection }
import /share/blocks { BlockCount }
import /share/groups { Question }
import /share/wire { Message }
import ./progress { Progress }

// The server may have other schools' answers to work through.
pub const silence_limit = 10m

// `blocks` counts each time that one came, and `new_blocks` only the first.
pub data Traffic {
  rounds: Int = 0,
  blocks: Size = 0,
  new_blocks: Size = 0,
  bytes_sent: Int = 0,
  bytes_received: Int = 0,
}

pub type Unfinished =
  | unreachable(error.Error)
  | cut_off(listener.EndReason)
  | garbled
  | stopped(wire.Reason)

Unfinished is Shown {
  fn text(self) -> LogLine {
    match self {
      :unreachable(cause) => "{cause}"
      :cut_off(reason) => "the connection ended early ({reason}): run the repair again to finish"
      :garbled => "{wire.Malformed {}}"
      :stopped(reason) => "{reason.text}"
    }
  }
}

// A connection that can't be made, ends early or times out, a garbled message, answers that the
// server calls impossible, and a busy server.
pub spec fn Unfinished.is_worth_retrying(self) -> Bool {
  self is :unreachable(_)
    | :cut_off(:closed | :aborted | :idle)
    | :garbled
    | :stopped(:impossible | :busy)
}

// The cause without any advice, or none if it's nothing to try again after.
pub fn Unfinished.link_trouble(self) -> LogLine? {
  claim (result is not none) == @is_worth_retrying()

  match self {
    :unreachable(cause) => "couldn't connect to {cause}"
    :cut_off(reason) => match reason {
      :closed | :aborted | :idle => "the connection ended early ({reason})"
      :full | :too_long | :draining | :stopped(_) => none  // These are this machine's own doing.
    }
    :garbled => "a message was garbled on the way"
    :stopped(:busy) => "the server is busy"
    :stopped(:impossible) => "{wire.Reason.impossible.text}"
    :stopped(:master_failed | :has_folder | :has_file) => none
  }
}

pub type Link { pub connection: Connection, pub traffic: Traffic = Traffic {} }

pub fn Link.send(edit self, bytes: [u8]) {
  @connection.read_timeout = @connection.idle_timeout + wire.travel_time(bytes.size)
  @connection.send(bytes) catch reason { fail Unfinished.cut_off(reason) }
  @traffic.bytes_sent += bytes.size
}

// It's read in pieces, so that the bytes of a message that's cut short are counted too.
fn Link.read(edit self, size: Size) -> List<u8> {
  claim if succeeds { @connection.consumed == old @connection.consumed + result }

  var bytes = List<u8>()
  while bytes.size < size {
    invariant @connection.consumed == old @connection.consumed + bytes

    piece = @connection.read_some(size - bytes.size) catch reason {
      fail Unfinished.cut_off(reason)
    }

    @connection.read_timeout = none  // The server only speaks once it has all that was sent.
    @traffic.bytes_received += piece.size
    bytes.append(piece)
  }

  bytes
}

pub fn Link.receive(edit self, own_blocks: BlockCount) -> Message {
  claim if succeeds {
    any wire.decode(bytes, _) returned message {
      result == message and @connection.consumed == old @connection.consumed + bytes
    }
  }

  claim if succeeds { last wire.decode returned message and result == message }

  header = @read(wire.header_size)
  wire.decode(concat([header, @read(wire.size_after(header, own_blocks))]), own_blocks)
}

pub fn Link.answer(edit self, question: Question, own_digests: [u64]) {
  digests = own_digests[..question.block_count]

  // This is one write, since a packet's headers are larger than a small layer's checksums.
  @send(wire.encode_checksums(question.layers().flat_map(layer => layer.checksums(digests))))
  @traffic.rounds += 1
}

pub fn Link.count_blocks(edit self, edit progress: Progress, first: u32, count: Size) {
  @traffic.blocks += count
  @traffic.new_blocks += progress.mark_received(first, count)
}

pub spec fn has_changed_nothing() -> Bool {
  io.File.write_at never returned _ and io.Folder.create_new never called
}
