// One school's repair, from its hello to the final check.
import tasks
import server/listener { Connection, EndReason }
import /share/blocks { BlockSize, Summary, block_size }
import /share/groups { Layer, Question, checksum }
import /share/wire { Due, FolderHello, Hello, Message, checksum_size }
import ./damage { find_file_damage, find_folder_damage }
import ./hellos { Greeting, read_hello }
import ./listening { end_for_shutdown, let_others_run }
import ./master { Library, Master }
import ./naming
import ./plan { Planner }
import ./resume { Start }
import ./search { Finding, Impossible, Search, compare, has_member }
import ./timeouts { allow_for_answer }

// Whether the school's copy is longer than the master, and mayn't be cut.
spec fn is_refused(master: Master) -> Bool {
  master.library() is none and any read_hello returned some(:file(hello)) {
    hello.summary.size > master.summary.size and not hello.may_shrink
  }
}

spec fn has_sent_all_it_needs(master: Master) -> Bool {
  (any read_hello returned some(:file(hello)) { hello.summary == master.summary })
    or (any find_file_damage returned wanted { send_blocks(_, _, wanted) returned true })
    or (any resume.read_start returned some(:due(due)) {
      send_blocks(_, _, due.blocks) returned true
    })
    or any find_folder_damage returned wanted { send_blocks(_, _, wanted) returned true }
}

// Whether a message is true, and so can't harm a copy or blame the wrong party.
spec fn is_true(message: Message, master: Master) -> Bool {
  match message {
    :question(_) => true
    :due(summary, _) => summary == master.summary
    :resumed | :name_check(_) => master.library() is not none
    :names(names, _) | :names_end(names) =>
      master.library() is some(library) and names == library.names
    :blocks(first, bytes) => master.has_blocks(first, (bytes.size + 4095) / 4096, bytes)
    :finish(summary) => summary == master.summary
    :stop(:impossible) => damage.find_damage failed Impossible(_)
    :stop(:busy) => false  // Only `send_goodbye` says that.
    :stop(:master_failed) =>
      Master.read_blocks failed _ or Master.confirm_file failed _ or Master.confirm_size failed _
    :stop(:has_folder) => master.library() is not none
    :stop(:has_file) => master.library() is none
  }
}

// Whether a file's size has been confirmed, and was again after any blocks were sent.
spec fn is_size_confirmed(file: Int) -> Bool {
  (any Master.confirm_size(_, position) returned _ { position == file })
    and after send_blocks returned _ {
      any Master.confirm_size(_, position) returned _ { position == file }
    }
}

// Whether that's so of each file that the school has said is longer than the master's.
spec fn are_cuts_confirmed(master: Master) -> Bool {
  if master.library() is some(library) {
    (every naming.compare_names returned reply {
      every file, entry in library.catalog.entries {
        if reply is some(held) and held.sizes.get(file) is some(some(size)) and size > entry.size {
          is_size_confirmed(file)
        }
      }
    })
      and every resume.read_start returned start {
        if start is some(:due(due)) {
          every file, is_too_long in due.too_long { not is_too_long or is_size_confirmed(file) }
        }
      }
  } else {
    every read_hello returned greeting {
      if greeting is some(:file(hello)) and hello.may_shrink {
        hello.summary.size <= master.summary.size or is_size_confirmed(0)
      }
    }
  }
}

pub fn repair(edit connection: Connection, master: Master) {
  claim never uses network except [
    resume.read_start,
    read_hello,
    naming.compare_names,
    damage.find_damage,
    Connection.send,
  ]
  claim never uses files except [Master.read_blocks, Master.confirm_file, Master.confirm_size]
  claim damage.find_damage.calls.size <= 1 and naming.compare_names.calls.size <= 1

  // Nothing at all is sent until a hello has been accepted.
  claim before Connection.send(_, _) { read_hello returned some(_) }
  claim before Connection.send(_, bytes) {
    last wire.encode(message) returned encoded and bytes == encoded and is_true(message, master)
  }

  // A copy that's refused is asked nothing, and is sent no block.
  claim before Connection.send(_, _) {
    if is_refused(master) {
      last wire.encode(message) returned _ and message is :finish(_)
    }
  }

  claim before wire.encode(message) {
    if message is :finish(_) { is_refused(master) or has_sent_all_it_needs(master) }
  }

  // A school only cuts its copy at the final check.
  claim before wire.encode(message) {
    if message is :finish(_) { are_cuts_confirmed(master) }
  }

  // A school that says what's still due from this master is asked nothing, and is sent just that.
  claim before damage.find_damage(_, _, _) { not resume.read_start returned some(:due(_)) }
  claim before naming.compare_names(_, _, _, _) { not resume.read_start returned some(:due(_)) }
  claim never uses Master.read_blocks except [send_run]
  claim never uses send_run except [send_blocks]
  claim send_blocks.calls.size <= 1
  claim before send_blocks(_, _, wanted) {
    every resume.read_start returned start {
      if start is some(:due(due)) { wanted == due.blocks }
    }
  }

  connection.mark_idle()
  start = resume.read_start(edit connection, master) else return
  greeting = read_hello(edit connection) else return
  repair_copy(edit connection, master, greeting, start) catch Impossible(_) {
    connection.send(wire.encode(:stop(:impossible)))
  }
}

fn repair_copy(edit connection: Connection, master: Master, greeting: Greeting, start: Start) {
  match (greeting, master.library()) {
    (:file(hello), none) => repair_file(edit connection, master, hello, start)
    (:file(_), some(_)) => connection.send(wire.encode(:stop(:has_folder)))
    (:folder(hello), some(library)) => repair_folder(edit connection, master, library, hello, start)
    (:folder(_), none) => connection.send(wire.encode(:stop(:has_file)))
  }
}

fn repair_file(edit connection: Connection, master: Master, hello: Hello, start: Start) {
  // The final check tells the school the master's size, and it then refuses the repair itself.
  if hello.summary.size > master.summary.size and not hello.may_shrink {
    return send_final_check(edit connection, master)
  }

  // If the whole-file check matches already, it clears every block.
  if hello.summary == master.summary { return send_final_check(edit connection, master) }

  too_long = [hello.summary.size > master.summary.size]
  if start is :due(due) {
    return deliver(edit connection, master, due.blocks, too_long)
  }

  wanted = find_file_damage(edit connection, master, hello.summary)
  comparable_count = blocks.comparable_count(master.summary.size, hello.summary.size)
  if wanted.has(true) {
    send_due(edit connection, master, wanted[..comparable_count])
  }

  deliver(edit connection, master, wanted, too_long)
}

// A school that refuses the repair hangs up as soon as it has the names.
fn repair_folder(
  edit connection: Connection,
  master: Master,
  library: Library,
  hello: FolderHello,
  start: Start,
) {
  if start is :due(due) {
    naming.confirm_names(edit connection, library)
    return deliver_files(edit connection, master, library, due)
  }

  held = naming.compare_names(edit connection, library, hello, start) else return
  comparable = library.catalog.comparable_blocks(held.sizes)
  wanted = find_folder_damage(edit connection, master, comparable, held.digests)
  if wanted.has(true) {
    send_due(edit connection, master, comparable.map(block => wanted[Int(block.number)]))
  }

  deliver_files(edit connection, master, library, Due.of(wanted, library.catalog, held.sizes))
}

fn deliver_files(edit connection: Connection, master: Master, library: Library, due: Due) {
  // The school creates an empty file itself, so it needs those that it lacks too.
  for file, is_missing in due.missing {
    first = library.catalog.first_blocks[file]
    count = library.catalog.entries[file].size.ceil_div(block_size)
    if is_missing or due.blocks[first..first + count].has(true) {
      master.confirm_file(file) catch e { return send_master_failure(edit connection, "{e}") }
      let_others_run(edit connection)
    }
  }

  deliver(edit connection, master, due.blocks, due.too_long)
}

// Sends the blocks and the final check, at which the school cuts each file that's `too_long`.
//
// The sizes are confirmed first so that a repair that can't end changes nothing, and again because
// a download can take days.
fn deliver(edit connection: Connection, master: Master, wanted: [Bool], too_long: [Bool]) {
  if confirm_sizes(edit connection, master, too_long)
      and send_blocks(edit connection, master, wanted)
      and confirm_sizes(edit connection, master, too_long) {
    send_final_check(edit connection, master)
  }
}

// Returns false, once it has told the school why, if the master's file has another size by now.
fn confirm_sizes(edit connection: Connection, master: Master, too_long: [Bool]) -> Bool {
  claim if succeeds and result {
    every file, is_too_long in too_long {
      if is_too_long {
        any Master.confirm_size(_, position) returned _ { position == file }
      }
    }
  }

  for file, is_too_long in too_long {
    if not is_too_long { continue }
    master.confirm_size(file) catch e {
      send_master_failure(edit connection, "{e}")
      return false
    }

    let_others_run(edit connection)
  }

  true
}

// The server keeps nothing from one connection to the next, so the school is told what the search
// found before it gets any block.
fn send_due(edit connection: Connection, master: Master, chosen: [Bool]) {
  connection.send(wire.encode(:due(master.summary, chosen)))
}

fn send_final_check(edit connection: Connection, master: Master) {
  connection.send(wire.encode(:finish(master.summary)))
}

// Returns false, once it has told the school why, if the master couldn't supply a block.
fn send_blocks(edit connection: Connection, master: Master, wanted: [Bool]) -> Bool {
  claim if succeeds and result {
    every block, is_wanted in wanted {
      if is_wanted {
        any send_run(_, _, from, size) returned true { from <= block < from + size }
      }
    }
  }

  // No other block is sent, and none twice.
  claim before send_run(_, _, first, count) {
    (every block in first..first + count { wanted.get(block) == true })
      and every send_run(_, _, from, size) returned _ { from + size <= first }
  }

  var next = 0
  while wanted[next..].find(true) is some(gap) {
    first = next + gap
    left_in_file = master.bytes_left(first).ceil_div(block_size)
    run = wanted[first..].first_items(min(wire.max_blocks_per_message, left_in_file))
    count = run.find(false) else run.size
    if not send_run(edit connection, master, first, count) { return false }
    next = first + count
  }

  true
}

fn send_run(edit connection: Connection, master: Master, first: Size, count: Size) -> Bool {
  claim if succeeds and result {
    last wire.encode(message) returned encoded
      and message is :blocks(from, bytes)
      and from == first
      and master.has_blocks(first, count, bytes)
      and Connection.send(_, encoded) returned _
  }

  bytes = master.read_blocks(first, count) catch e {
    send_master_failure(edit connection, "{e}")
    return false
  }

  connection.send(wire.encode(:blocks(u32(first), bytes)))
  true
}

fn send_master_failure(edit connection: Connection, cause: LogLine) {
  // A shutdown cancels a read, which is no fault of the master's.
  if tasks.is_canceled() { end_for_shutdown(edit connection) }

  Log.line("can't use the master file: {cause}")
  connection.send(wire.encode(:stop(:master_failed)))
}
