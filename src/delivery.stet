// Sends a school the blocks that are due, and the final check, unless the master has changed.
import tasks
import server/listener { Connection }
import /share/blocks { block_size }
import /share/wire { SizeFixes }
import ./listening { end_for_shutdown, let_others_run }
import ./master { Library, Master }

// The server keeps nothing from one connection to the next, so the school is told what the search
// found before it gets any block.
pub fn send_due(edit connection: Connection, master: Master, comparable_due: [Bool]) {
  connection.send(wire.encode(:due(master.summary, comparable_due)))
}

pub fn deliver_file(
  edit connection: Connection,
  master: Master,
  blocks_due: [Bool],
  is_too_long: Bool,
) {
  deliver(edit connection, master, blocks_due, if is_too_long { :single_file } else { :nothing })
}

pub fn deliver_folder(
  edit connection: Connection,
  master: Master,
  library: Library,
  blocks_due: [Bool],
  fixes: SizeFixes,
) {
  // The school creates an empty file itself, so it needs those that it lacks too.
  for file, is_missing in fixes.missing {
    first = library.catalog.first_blocks[file]
    count = library.catalog.entries[file].size.ceil_div(block_size)
    if is_missing or blocks_due[first..first + count].has(true) {
      master.confirm_file(file) catch e { return send_master_failure(edit connection, "{e}") }
      let_others_run(edit connection)
    }
  }

  deliver(edit connection, master, blocks_due, :files(fixes.too_long))
}

// What the school will cut when it gets the final check. A folder has a flag for each file.
type Cuts = nothing | single_file | files(too_long: [Bool])

// The sizes are confirmed first so that a repair that can't end changes nothing, and again because
// a download can take days.
fn deliver(edit connection: Connection, master: Master, blocks_due: [Bool], cuts: Cuts) {
  if confirm_cuts(edit connection, master, cuts)
      and send_blocks(edit connection, master, blocks_due)
      and confirm_cuts(edit connection, master, cuts) {
    send_final_check(edit connection, master)
  }
}

// Returns false, once it has told the school why, if the master's file has another size by now.
fn confirm_cuts(edit connection: Connection, master: Master, cuts: Cuts) -> Bool {
  match cuts {
    :nothing => true
    :single_file => confirm_single_size(edit connection, master)
    :files(too_long) => confirm_file_sizes(edit connection, master, too_long)
  }
}

fn confirm_single_size(edit connection: Connection, master: Master) -> Bool {
  claim if succeeds and result { Master.confirm_single_size returned _ }

  master.confirm_single_size() catch e {
    send_master_failure(edit connection, "{e}")
    return false
  }

  let_others_run(edit connection)
  true
}

fn confirm_file_sizes(edit connection: Connection, master: Master, too_long: [Bool]) -> Bool {
  claim if succeeds and result {
    every file, is_too_long in too_long {
      if is_too_long {
        any Master.confirm_file_size(_, position) returned _ { position == file }
      }
    }
  }

  for file, is_too_long in too_long {
    if not is_too_long { continue }
    master.confirm_file_size(file) catch e {
      send_master_failure(edit connection, "{e}")
      return false
    }

    let_others_run(edit connection)
  }

  true
}

// Returns false, once it has told the school why, if the master couldn't supply a block.
fn send_blocks(edit connection: Connection, master: Master, blocks_due: [Bool]) -> Bool {
  claim if succeeds and result {
    every block, is_due in blocks_due {
      if is_due {
        any send_run(_, _, from, size) returned true { from <= block < from + size }
      }
    }
  }

  // No other block is sent, and none twice.
  claim before send_run(_, _, first, count) {
    (every block in first..first + count { blocks_due.get(block) == true })
      and every send_run(_, _, from, size) returned _ { from + size <= first }
  }

  var next = 0
  while blocks_due[next..].find(true) is some(gap) {
    first = next + gap
    left_in_file = master.bytes_left(first).ceil_div(block_size)
    run = blocks_due[first..].first_items(min(wire.max_blocks_per_message, left_in_file))
    count = run.find(false) else run.size
    if not send_run(edit connection, master, first, count) { return false }
    next = first + count
  }

  true
}

fn send_run(edit connection: Connection, master: Master, first: Size, count: Size) -> Bool {
  claim if succeeds and result {
    last wire.encode(message) returned encoded
      and message is :blocks(from, bytes)
      and from == first
      and master.has_blocks(first, count, bytes)
      and Connection.send(_, encoded) returned _
  }

  bytes = master.read_blocks(first, count) catch e {
    send_master_failure(edit connection, "{e}")
    return false
  }

  connection.send(wire.encode(:blocks(u32(first), bytes)))
  true
}

pub fn send_final_check(edit connection: Connection, master: Master) {
  connection.send(wire.encode(:finish(master.summary)))
}

fn send_master_failure(edit connection: Connection, cause: LogLine) {
  // A shutdown cancels a read, which is no fault of the master's.
  if tasks.is_canceled() { end_for_shutdown(edit connection) }

  Log.line("can't use the master file: {cause}")
  connection.send(wire.encode(:stop(:master_failed)))
}
