// The school's side of the conversation.
import io
import server/listener { Connection }
import /share/blocks { BlockCount, Index, Summary, block_size }
import /share/wire { Message }

pub data Traffic { rounds: Int = 0, blocks: Int = 0, bytes_sent: Int = 0, bytes_received: Int = 0 }

pub type Unfinished = stopped(wire.Reason) | cut_off(listener.EndReason)

Unfinished is Shown {
  fn text(self) -> LogLine {
    match self {
      :stopped(reason) => "{reason.text}"
      :cut_off(reason) => "the connection ended early ({reason}): run the repair again to finish"
    }
  }
}

type Link { connection: Connection, traffic: Traffic = Traffic {} }

fn Link.send(edit self, bytes: [u8]) {
  @connection.read_timeout = @connection.idle_timeout + wire.travel_time(bytes.size)
  @connection.send(bytes) catch reason { fail Unfinished.cut_off(reason) }
  @traffic.bytes_sent += bytes.size
}

fn Link.read(edit self, size: Size) -> List<u8> {
  bytes = @connection.read_exact(size) catch reason { fail Unfinished.cut_off(reason) }
  @connection.read_timeout = none  // The server only speaks once it has all that was sent.
  @traffic.bytes_received += size
  bytes
}

fn Link.receive(edit self, own_blocks: BlockCount) -> Message {
  claim if succeeds {
    any wire.decode(bytes, _) returned message {
      result == message and @connection.consumed == old @connection.consumed + bytes
    }
  }

  header = @read(wire.header_size)
  wire.decode(concat([header, @read(wire.size_after(header, own_blocks))]), own_blocks)
}

// Answers the server's questions and writes its blocks. Returns what the whole file should now be.
pub fn run(
  take connection: Connection,
  file: io.File,
  index: Index,
  may_shrink: Bool,
) -> (Summary, Traffic) {
  claim if succeeds {
    last Link.receive returned :finish(master) and result.0 == master
  }

  claim if succeeds {
    every io.File.write_at(_, _, bytes) returned _ { bytes.is_empty() or result.1.blocks > 0 }
  }

  var link = Link { connection }
  link.send(wire.hello(index.summary, may_shrink))
  loop {
    invariant link.traffic.blocks >= 0
    invariant every io.File.write_at(_, _, bytes) returned _ {
      bytes.is_empty() or link.traffic.blocks > 0
    }

    match link.receive(index.digests.size) {
      :question(question) => {
        digests = index.digests[..question.block_count]

        // This is one write, since a packet's headers are larger than a small layer's checksums.
        link.send(
          wire.encode_checksums(question.layers().flat_map(layer => layer.checksums(digests)))
        )
        link.traffic.rounds += 1
      }
      :blocks(first, bytes) => {
        write_blocks(file, index, first, bytes)
        link.traffic.blocks += bytes.size.ceil_div(block_size)
      }
      :finish(master) => return (master, link.traffic)
      :stop(reason) => fail Unfinished.stopped(reason)
    }
  }
}

// A disk has to read a block in order to change a part of it. So if the master ends inside one
// that's unreadable, the rest of that is written too, as zeros that are cut off later.
fn write_blocks(file: io.File, index: Index, first: u32, bytes: [u8]) {
  at = Int(first) * block_size
  end = at + bytes.size
  block_end = min(end.round_up(block_size), index.summary.size)
  if end < block_end and index.unreadable.has(end / block_size) {
    file.write_at(at, concat([bytes, List.filled(block_end - end, u8(0))]))
  } else {
    file.write_at(at, bytes)
  }
}
