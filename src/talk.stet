// One school's repair, from its hello to the final check.
part talk_spec

import server/listener { Connection }
import /share/blocks
import /share/wire { FolderHello, Hello, Message, SizeFixes }
import ./damage { find_file_damage, find_folder_damage }
import ./delivery { deliver_file, deliver_folder, send_due, send_final_check }
import ./hellos { Greeting, read_hello }
import ./master { Library, Master }
import ./naming
import ./resume { Start }
import ./search { Impossible }

pub fn repair(edit connection: Connection, master: Master) {
  claim never uses network except [
    resume.read_start,
    read_hello,
    naming.compare_names,
    damage.find_damage,
    Connection.send,
  ]
  claim never uses files except [
    Master.read_blocks,
    Master.confirm_file,
    Master.confirm_single_size,
    Master.confirm_file_size,
  ]
  claim damage.find_damage.calls.size <= 1 and naming.compare_names.calls.size <= 1

  // Nothing at all is sent until a hello has been accepted.
  claim before Connection.send(_, _) { read_hello returned some(_) }
  claim before Connection.send(_, bytes) {
    last wire.encode(message) returned encoded and bytes == encoded and is_true(message, master)
  }

  // A copy that's refused is asked nothing, and is sent no block.
  claim before Connection.send(_, _) {
    if is_refused(master) {
      last wire.encode(message) returned _ and message is :finish(_)
    }
  }

  claim before wire.encode(message) {
    if message is :finish(_) { is_refused(master) or has_sent_all_it_needs(master) }
  }

  // A school only cuts its copy at the final check.
  claim before wire.encode(message) {
    if message is :finish(_) { are_cuts_confirmed(master) }
  }

  // A school that says what's still due from this master is asked nothing, and is sent just that.
  claim before damage.find_damage(_, _, _) { not resume.read_start returned some(:due(_, _)) }
  claim before naming.compare_names(_, _, _, _) { not resume.read_start returned some(:due(_, _)) }
  claim never uses Master.read_blocks except [delivery.send_run]
  claim never uses delivery.send_run except [delivery.send_blocks]
  claim delivery.send_blocks.calls.size <= 1
  claim before delivery.send_blocks(_, _, blocks_due) {
    every resume.read_start returned start {
      if start is some(:due(due, _)) { blocks_due == due.blocks }
    }
  }

  connection.mark_idle()
  start = resume.read_start(edit connection, master) else return
  greeting = read_hello(edit connection) else return
  repair_copy(edit connection, master, greeting, start) catch Impossible(_) {
    connection.send(wire.encode(:stop(:impossible)))
  }
}

fn repair_copy(edit connection: Connection, master: Master, greeting: Greeting, start: Start) {
  match (greeting, master.library()) {
    (:file(hello), none) => repair_file(edit connection, master, hello, start)
    (:file(_), some(_)) => connection.send(wire.encode(:stop(:has_folder)))
    (:folder(hello), some(library)) => repair_folder(edit connection, master, library, hello, start)
    (:folder(_), none) => connection.send(wire.encode(:stop(:has_file)))
  }
}

fn repair_file(edit connection: Connection, master: Master, hello: Hello, start: Start) {
  // The final check tells the school the master's size, and it then refuses the repair itself.
  is_too_long = hello.summary.size > master.summary.size
  if is_too_long and not hello.may_shrink { return send_final_check(edit connection, master) }

  // If the whole-file check matches already, it clears every block.
  if hello.summary == master.summary { return send_final_check(edit connection, master) }

  if start is :due(due, _) {
    return deliver_file(edit connection, master, due.blocks, is_too_long)
  }

  blocks_due = find_file_damage(edit connection, master, hello.summary)
  comparable_count = blocks.comparable_count(master.summary.size, hello.summary.size)
  if blocks_due.has(true) {
    send_due(edit connection, master, blocks_due[..comparable_count])
  }

  deliver_file(edit connection, master, blocks_due, is_too_long)
}

// A school that refuses the repair hangs up as soon as it has the names.
fn repair_folder(
  edit connection: Connection,
  master: Master,
  library: Library,
  hello: FolderHello,
  start: Start,
) {
  if start is :due(due, fixes) {
    naming.confirm_names(edit connection, library)
    return deliver_folder(edit connection, master, library, due.blocks, fixes)
  }

  holdings = naming.compare_names(edit connection, library, hello, start) else return
  comparable = library.catalog.comparable_blocks(holdings.sizes)
  blocks_due = find_folder_damage(edit connection, master, comparable, holdings.digests)
  if blocks_due.has(true) {
    send_due(edit connection, master, comparable.map(block => blocks_due[Int(block.number)]))
  }

  fixes = SizeFixes.of(library.catalog, holdings.sizes)
  deliver_folder(edit connection, master, library, blocks_due, fixes)
}
