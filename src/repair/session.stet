// The school's side of the conversation.
import io
import server/listener { Connection }
import /share/blocks { BlockCount, Summary, block_size }
import /share/groups { Question }
import /share/wire { Message }
import ./held { Held, is_rewritten }

// The server may have other schools' answers to work through.
pub const silence_limit = 10m

pub data Traffic { rounds: Int = 0, blocks: Int = 0, bytes_sent: Int = 0, bytes_received: Int = 0 }

// `master` is what the whole file should now be.
pub data Ending { master: Summary, traffic: Traffic }

pub type Unfinished = stopped(wire.Reason) | cut_off(listener.EndReason)

Unfinished is Shown {
  fn text(self) -> LogLine {
    match self {
      :stopped(reason) => "{reason.text}"
      :cut_off(reason) => "the connection ended early ({reason}): run the repair again to finish"
    }
  }
}

pub type Link { pub connection: Connection, pub traffic: Traffic = Traffic {} }

pub fn Link.send(edit self, bytes: [u8]) {
  @connection.read_timeout = @connection.idle_timeout + wire.travel_time(bytes.size)
  @connection.send(bytes) catch reason { fail Unfinished.cut_off(reason) }
  @traffic.bytes_sent += bytes.size
}

fn Link.read(edit self, size: Size) -> List<u8> {
  bytes = @connection.read_exact(size) catch reason { fail Unfinished.cut_off(reason) }
  @connection.read_timeout = none  // The server only speaks once it has all that was sent.
  @traffic.bytes_received += size
  bytes
}

pub fn Link.receive(edit self, own_blocks: BlockCount) -> Message {
  claim if succeeds {
    any wire.decode(bytes, _) returned message {
      result == message and @connection.consumed == old @connection.consumed + bytes
    }
  }

  header = @read(wire.header_size)
  wire.decode(concat([header, @read(wire.size_after(header, own_blocks))]), own_blocks)
}

pub fn Link.answer(edit self, question: Question, own_digests: [u64]) {
  digests = own_digests[..question.block_count]

  // This is one write, since a packet's headers are larger than a small layer's checksums.
  @send(wire.encode_checksums(question.layers().flat_map(layer => layer.checksums(digests))))
  @traffic.rounds += 1
}

// Answers the server's questions and writes its blocks.
pub fn run(take connection: Connection, file: io.File, edit own: Held, may_shrink: Bool) -> Ending {
  claim if succeeds {
    last Link.receive returned :finish(master) and result.master == master
  }

  claim if succeeds {
    every io.File.write_at(_, _, bytes) returned _ { bytes.is_empty() or result.traffic.blocks > 0 }
  }

  claim if succeeds {
    every block in old own.unreplaced {
      own.unreplaced.has(block) or is_rewritten(block, own.found_size)
    }
  }

  var link = Link { connection }
  link.send(wire.hello(own.summary, may_shrink))
  loop {
    invariant link.traffic.blocks >= 0
    invariant every io.File.write_at(_, _, bytes) returned _ {
      bytes.is_empty() or link.traffic.blocks > 0
    }

    invariant every block in old own.unreplaced {
      own.unreplaced.has(block) or is_rewritten(block, own.found_size)
    }

    match link.receive(own.digests.size) {
      :question(question) => link.answer(question, own.digests)
      :blocks(first, bytes) => {
        own.write(file, first, bytes)
        link.traffic.blocks += bytes.size.ceil_div(block_size)
      }
      :name_check(_) | :names(_) | :names_end(_) => fail wire.Malformed {}
      :finish(master) => return Ending { master, traffic: link.traffic }
      :stop(reason) => fail Unfinished.stopped(reason)
    }
  }
}
