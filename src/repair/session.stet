// The school's side of the conversation.
import io
import server/listener { Connection }
import /share/blocks { BlockCount, Index, Summary, block_size }
import /share/groups { Question }
import /share/wire { Message }

// The server may have other schools' answers to work through.
pub const silence_limit = 10m

pub data Traffic { rounds: Int = 0, blocks: Int = 0, bytes_sent: Int = 0, bytes_received: Int = 0 }

// `master` is what the whole file should now be. `unreplaced` lists the unreadable blocks that the
// server didn't send.
pub data Ending { master: Summary, traffic: Traffic, unreplaced: List<Size> }

pub type Unfinished = stopped(wire.Reason) | cut_off(listener.EndReason)

Unfinished is Shown {
  fn text(self) -> LogLine {
    match self {
      :stopped(reason) => "{reason.text}"
      :cut_off(reason) => "the connection ended early ({reason}): run the repair again to finish"
    }
  }
}

pub type Link { pub connection: Connection, pub traffic: Traffic = Traffic {} }

pub fn Link.send(edit self, bytes: [u8]) {
  @connection.read_timeout = @connection.idle_timeout + wire.travel_time(bytes.size)
  @connection.send(bytes) catch reason { fail Unfinished.cut_off(reason) }
  @traffic.bytes_sent += bytes.size
}

fn Link.read(edit self, size: Size) -> List<u8> {
  bytes = @connection.read_exact(size) catch reason { fail Unfinished.cut_off(reason) }
  @connection.read_timeout = none  // The server only speaks once it has all that was sent.
  @traffic.bytes_received += size
  bytes
}

pub fn Link.receive(edit self, own_blocks: BlockCount) -> Message {
  claim if succeeds {
    any wire.decode(bytes, _) returned message {
      result == message and @connection.consumed == old @connection.consumed + bytes
    }
  }

  header = @read(wire.header_size)
  wire.decode(concat([header, @read(wire.size_after(header, own_blocks))]), own_blocks)
}

pub fn Link.answer(edit self, question: Question, own_digests: [u64]) {
  digests = own_digests[..question.block_count]

  // This is one write, since a packet's headers are larger than a small layer's checksums.
  @send(wire.encode_checksums(question.layers().flat_map(layer => layer.checksums(digests))))
  @traffic.rounds += 1
}

// Whether one write covered every byte that the copy had in this block.
pub spec fn is_rewritten(block: Int, index: Index) -> Bool {
  any io.File.write_at(_, at, bytes) returned _ {
    at <= 4096 * block and min(4096 * (block + 1), index.summary.size) <= at + bytes.size
  }
}

// Answers the server's questions and writes its blocks.
pub fn run(take connection: Connection, file: io.File, index: Index, may_shrink: Bool) -> Ending {
  claim if succeeds {
    last Link.receive returned :finish(master) and result.master == master
  }

  claim if succeeds {
    every io.File.write_at(_, _, bytes) returned _ { bytes.is_empty() or result.traffic.blocks > 0 }
  }

  claim if succeeds {
    every block in index.unreadable { result.unreplaced.has(block) or is_rewritten(block, index) }
  }

  var link = Link { connection }, unreplaced = copy index.unreadable
  link.send(wire.hello(index.summary, may_shrink))
  loop {
    invariant link.traffic.blocks >= 0
    invariant every io.File.write_at(_, _, bytes) returned _ {
      bytes.is_empty() or link.traffic.blocks > 0
    }

    invariant every block in index.unreadable {
      unreplaced.has(block) or is_rewritten(block, index)
    }

    match link.receive(index.digests.size) {
      :question(question) => link.answer(question, index.digests)
      :blocks(first, bytes) => {
        write_blocks(file, index, first, bytes)
        count = bytes.size.ceil_div(block_size)
        unreplaced.retain(block => not first <= block < first + count)
        link.traffic.blocks += count
      }
      :name_check(_) | :names(_) | :names_end(_) => fail wire.Malformed {}
      :finish(master) => return Ending { master, traffic: link.traffic, unreplaced }
      :stop(reason) => fail Unfinished.stopped(reason)
    }
  }
}

// A disk has to read a block in order to change a part of it. So if the master ends inside one
// that's unreadable, the rest of that is written too, as zeros that are cut off later.
pub fn write_blocks(file: io.File, index: Index, first: u32, bytes: [u8]) {
  at = Int(first) * block_size
  end = at + bytes.size
  block_end = min(end.round_up(block_size), index.summary.size)
  if end < block_end and index.unreadable.has(end / block_size) {
    file.write_at(at, concat([bytes, List.filled(block_end - end, u8(0))]))
  } else {
    file.write_at(at, bytes)
  }
}
