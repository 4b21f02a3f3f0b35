// A master that changes while the server starts, or once it has.
import file_details
import io
import sim
import server/scenarios { checkpoint, host, main_host, start_command, wait, write_bytes }
import /share/blocks { block_size }
import /share/wire
import ./helpers/bad_sectors { BadSectors, Sectors }
import ./helpers/messages { all_due, contents_of, hello_for, messages, names_of, summary }
import ./helpers/programs {
  OwnServer, Shape, expect_repair, file_counts, master_error, put_copy, put_files, repair_file,
  run_repair, saved_book, saved_copy, saved_files, server_arguments, start_relayed, with_book,
  with_folder_server, with_no_server_yet, with_server,
}
import ./helpers/relay { Carried, relay, relay_by_turns }
import ./helpers/samples { Files, book, damaged, random_bytes, two_books }

with scenarios, Sectors = BadSectors {}

type MasterChange =
  | rotted
  | grown
  | last_byte_lost
  | replaced_by_longer
  | put_back
  | removed
  | linked_to_outside

const changes_that_spoil: List<MasterChange> = [:rotted, :grown, :removed, :linked_to_outside]

const changes_before_a_cut: List<MasterChange> = [
  :grown,
  :last_byte_lost,
  :replaced_by_longer,
  :put_back,
  :removed,
]

fn change_master(change: MasterChange, path: Str) {
  main_host().run_function(() => {
    top = io.Folder.open_to_edit(".")
    bytes = top.read(path)
    match change {
      :rotted => top.save(path, if bytes.is_empty() { [0] } else { damaged(bytes, [0]) })
      :grown => top.open_to_write(path).add("x")
      :last_byte_lost => top.open_to_write(path).resize(bytes.size - 1)
      :replaced_by_longer => top.save(path, concat([bytes, "x"]))
      :put_back => top.save(path, bytes)
      :removed => top.remove(path)
      :linked_to_outside => {
        io.save("outside", bytes)
        top.remove(path)
        file_details.make_symlink("../outside", Path.inside(".", path) else panic("it's inside"))
      }
    }
  })
}

fn append_to_master(path: Str, bytes: [u8]) {
  main_host().run_function(() => io.Folder.open_to_edit(".").open_to_write(path).add(bytes))
}

// Writes over the master's files, which keep their identity.
fn write_master(shape: Shape, files: Files) {
  match shape {
    :single => main_host().run_function(() => io.open_to_write("library").write_at(0, files[0].1))
    :folder => put_files(main_host(), "library", files)
  }
}

fn is_called_good(shape: Shape, files: Files, caller: Str) -> Bool {
  (hello, checks): (List<u8>, List<wire.Message>) = match shape {
    :single => (wire.hello(summary(files[0].1)), [:finish(summary(files[0].1))])
    :folder => (hello_for(files), [:names_end(names_of(files)), :finish(contents_of(files))])
  }

  messages(write_bytes(caller, hello, 1s).bytes()) == checks
}

test "a master that's rewritten during startup isn't served as half old and half new" {
  shape = each(Shape.all)
  (earlier, bad_blocks, last_operation): (Files, List<Int>, Int) = match shape {
    :single => (book(random_bytes(257 * block_size)), [0, 256], 9)  // This takes two reads.
    :folder => ([("a", random_bytes(5)), ("b", random_bytes(6))], [0], 30)
  }

  later = earlier.map(((name, bytes)) => (name, damaged(bytes, bad_blocks)))
  operation = each(1..=last_operation)
  with_no_server_yet(() => {
    write_master(shape, earlier)

    // A change is noticed by the file's time, so it has to come later than the first write.
    wait(1m)
    (server, rewrite) = sim.pause_at_file_operation(
      operation,
      1m,
      () => {
        process = start_command(server_arguments)
        wait(5s)
        process
      },
      _ => write_master(shape, later),
    )

    // So the pause works, and no operation was left out.
    if operation == 1 or operation == last_operation { expect (rewrite is none) == (operation > 1) }

    if server.stdout().starts_with("listening on") {
      expect is_called_good(shape, earlier, "first") or is_called_good(shape, later, "second")
    } else {
      expect server.wait_for_exit(1s) == 1 and server.stderr().contains("changed")
    }
  })
}

test "a master that has gone bad isn't passed on" {
  file = random_bytes(5 * block_size)
  with_server(file, () => {
    host("school").write_file("copy", damaged(file, [2]))
    main_host().run_function(() => {
      master_file = io.open_to_write("library")
      if each(true, false) {
        master_file.write_at(2 * block_size, "rot")
      } else {
        master_file.resize(9)
      }
    })

    result = run_repair(:single)
    expect result.exit_code == 1 and result.stderr.contains("the server's own file has changed")
    expect saved_copy() == damaged(file, [2])
  })
}

test "a change to the last byte of any block of a run stops that run from being sent" {
  file = random_bytes(18 * block_size - 9)
  changed = each(0..18)
  with_server(file, () => {
    at = min((changed + 1) * block_size, file.size) - 1
    main_host().run_function(() => io.open_to_write("library").write_at(at, [~file[at]]))

    since = checkpoint()
    sent = messages(write_bytes("school", wire.hello(summary([])), 1s).bytes())
    if changed < 16 {
      expect sent == [all_due(file), :stop(:master_failed)]
    } else {
      expect sent == [all_due(file), :blocks(0, file[..16 * block_size]), :stop(:master_failed)]
    }

    expect since.was_logged("block {changed} has changed")
  })
}

test "a new master that's put in the old one's place doesn't disturb a running server" {
  file = random_bytes(3 * block_size)
  with_server(file, () => {
    main_host().run_function(() => io.save("library", random_bytes(5)))
    _ = repair_file(damaged(file, [1]), file)
  })
}

test "a file that's added to the master's folder is only served after a restart" {
  files = two_books()
  with_folder_server(files[..1], () => {
    var server = OwnServer.new()
    put_files(main_host(), "library", files[1..])
    put_copy(:folder, [])
    _ = expect_repair(:folder)
    expect saved_files() == files[..1]

    server.restart()
    expect file_counts(expect_repair(:folder)) == (0, 1, 0) and saved_files() == files
  })
}

test "a master's file that changes or vanishes stops a repair that needs it, and no other" {
  files: Files = [("a", random_bytes(5)), ("empty", []), ("long", random_bytes(block_size + 1))]
  position = each(1, 2)
  (name, bytes) = files[position]
  with_folder_server(files, () => {
    change_master(each(changes_that_spoil), "library/{name}")
    put_files(host("other"), "copy", files[1..])
    expect file_counts(expect_repair(:folder, machine: "other")) == (0, 1, 0)

    // The long file only lacks its last block, which is still the same in the master.
    bad_copy: Files = if name == "long" {
      files[..2] + [(name, bytes[..block_size])]
    } else {
      [files[0], files[2]]
    }

    put_files(host("school"), "copy", bad_copy)
    since = checkpoint()
    result = run_repair(:folder)
    expect result.exit_code == 1 and result.stderr.contains("the server's own file has changed")
    expect saved_files() == bad_copy and since.was_logged("library/{name}")

    main_host().run_function(() => {
      io.remove("library/{name}")
      io.save("library/{name}", bytes)
    })

    expect run_repair(:folder).exit_code == 0 and saved_files() == files
  })
}

test "a master's file that changes during a wait stops the repair, if it's still needed" {
  files: Files = [("done", random_bytes(5)), ("empty", []), ("long", random_bytes(17 * block_size))]
  name = each("done", "empty", "long")
  with_folder_server(files, () => {
    put_files(main_host(), "copy", [])
    process = start_relayed(:folder, "--retries 1")
    var carried = Carried {}
    relay(edit carried, 66_000)
    change_master(each(changes_that_spoil), "library/{name}")
    relay(edit carried)

    if name == "done" {
      expect process.wait_for_exit(1s) == 0 and saved_files("server") == files
    } else {
      expect process.wait_for_exit(1s) == 1 and process.stderr().contains(master_error)
      expect saved_files("server") == [files[0], ("long", files[2].1[..16 * block_size])]
    }
  })
}

test "a whole copy isn't cut to the part of the master that the server started on" {
  file = random_bytes(50_000)
  shape = each(Shape.all)
  start = each(20_480, 20_000, 0)
  with_book(shape, file[..start], file, () => {
    append_to_master(shape.master, file[start..])
    since = checkpoint()
    result = run_repair(shape, "--shrink", "server")
    expect (result.exit_code, result.stdout) == (1, "") and result.stderr.contains(master_error)
    expect saved_book(shape) == file and since.was_logged(shape.master)

    scenarios.start([])
    wait(1s)
    expect run_repair(shape, "--shrink", "server").stdout.starts_with("the copy is already good")
  })
}

test "a copy isn't cut by the one byte that the master has gained since startup" {
  shape = each(Shape.all)
  file = random_bytes(9000)
  grown = concat([file, "x"])
  with_book(shape, file, grown, () => {
    change_master(:grown, shape.master)
    result = run_repair(shape, "--shrink", "server")
    expect result.exit_code == 1 and result.stderr.contains(master_error)
    expect saved_book(shape) == grown
  })
}

test "a copy isn't cut if the master grows while the school waits to try again" {
  file = random_bytes(1_000_000)
  shape = each(Shape.all)
  has_grown = each(false, true)
  with_book(shape, file, List.filled(2_000_000, u8(0)), () => {
    process = start_relayed(shape, "--shrink --retries 1")
    var carried = Carried {}
    relay(edit carried, 300_000)
    if has_grown { change_master(:grown, shape.master) }
    relay(edit carried)

    if has_grown {
      expect process.wait_for_exit(1s) == 1 and process.stderr().contains(master_error)
      expect saved_book(shape).size == 2_000_000
    } else {
      expect process.wait_for_exit(1s) == 0 and saved_book(shape) == file
    }
  })
}

test "a file isn't cut if the master's folder has been replaced by one where it's longer" {
  file = random_bytes(50_000)
  with_book(:folder, file[..20_480], file, () => {
    main_host().run_function(() => io.rename("library", "earlier"))
    put_files(main_host(), "library", [("book", file)])
    result = run_repair(:folder, "--shrink", "server")
    expect result.exit_code == 1 and result.stderr.contains(master_error)
    expect saved_book(:folder) == file
  })
}

test "however and whenever the master changes, a copy is only cut to a size that it still has" {
  file = random_bytes(100 * block_size)
  shape = each(Shape.all)
  change = each(changes_before_a_cut)

  // The last turn is the download, which is too long to be handed over at once.
  moment = each(0..if shape is :single { 2 } else { 3 })
  bad_copy = List.filled(99 * block_size, u8(0)) + file[99 * block_size..] + [1, 2, 3]
  with_book(shape, file, bad_copy, () => {
    process = start_relayed(shape, "--shrink")
    relay_by_turns(turn => if turn == moment { change_master(change, shape.master) })

    if change is :put_back {
      expect process.wait_for_exit(1s) == 0 and saved_book(shape) == file
    } else {
      expect process.wait_for_exit(1s) == 1 and process.stderr().contains(master_error)
      expect saved_book(shape).size == bad_copy.size
    }
  })
}
