// Other programs, and other repairs, that get at the copy while it's being repaired.
import io
import sim
import server/scenarios { host, main_host, wait, write_bytes, write_file }
import /share/blocks { block_size }
import /share/wire
import ./helpers/bad_sectors { BadSectors, Sectors }
import ./helpers/messages { summary }
import ./helpers/programs {
  Shape, on_school, put_copy, run_repair, saved_files, saved_library, start_relayed, waits,
  with_folder_server, with_master, with_server,
}
import ./helpers/relay { Carried, greet_school, play_server, relay }
import ./helpers/samples { Files, book, damaged, few_files, random_bytes, two_books }

with scenarios, Sectors = BadSectors {}

test "a second repair of the same copy is refused while the first runs" {
  shape = each(Shape.all)
  (files, bad_copy): (Files, Files) = match shape {
    :single => (book(random_bytes(10)), book("bad"))
    :folder => (few_files(), [])
  }

  with_master(shape, files, () => {
    put_copy(shape, bad_copy, "server")
    _first = greet_school(shape)
    expect run_repair(shape, machine: "server").exit_code == 1
    expect saved_library(shape, "server") == bad_copy
  })
}

test "a good copy that's cut short while the school waits for the server isn't called good" {
  file = random_bytes(3 * block_size)
  with_server(file, () => {
    write_file("copy", file)
    (process, hello) = greet_school(:single)
    expect hello == wire.hello(summary(file))

    main_host().run_function(() => io.open_to_write("copy").resize(5))
    _ = write_bytes("near", wire.encode(:finish(summary(file))), 1s)
    expect process.wait_for_exit(1s) == 1 and process.stdout() == ""
    expect process.stderr().contains("another program changed the copy")
  })
}

test "a copy that another program spoils during a wait isn't called good" {
  file = random_bytes(3 * block_size)
  with_server(file, () => {
    write_file("copy", each(file, damaged(file, [1])))
    process = start_relayed(:single, "--retries 5")
    play_server([])
    main_host().run_function(() => io.open_to_write("copy").write_at(0, [~file[0]]))
    var carried = Carried {}
    relay(edit carried)
    expect process.wait_for_exit(1s) == 1 and waits(process.stderr()) == [1]
  })
}

test "a missing file isn't created over one that has appeared during a wait" {
  good = two_books()[0]
  with_folder_server([good, ("b", each(two_books()[1].1, []))], () => {
    put_copy(:folder, [good], "server")
    process = start_relayed(:folder, "--shrink --retries 3")
    play_server([])
    write_file("copy/b", "mine")
    var carried = Carried {}
    relay(edit carried)

    expect process.wait_for_exit(1s) == 1 and process.stderr().count("trying again") == 1
    expect process.stderr().contains("copy/b") and process.stderr().contains("already exists")
    expect saved_files("server") == [good, ("b", copy "mine".bytes)]
  })
}

// The last two are only for a folder.
type Meddling = overwrite | cut | replace | remove | swap_folder | edit_own

// `file` is what the book should be.
fn meddle(shape: Shape, meddling: Meddling, file: [u8]) {
  wait(1s)  // A change is noticed by the file's time, so it has to come later than the last one.
  on_school(() => {
    top = io.Folder.open_to_edit(".")
    match meddling {
      :overwrite => top.open_to_write(shape.school).write_at(0, [~file[0]])
      :cut => top.open_to_write(shape.school).resize(2)
      :replace => top.save(shape.school, [~file[0]] + file[1..])
      :remove => top.remove(shape.school)
      :swap_folder => {
        io.rename("copy", "moved")
        io.make_folders("copy")
      }
      :edit_own => io.open_to_write("copy/own").add("more")
    }
  })
}

test "a copy isn't called good whenever another program spoils it, and its own files are free" {
  shape = each(Shape.all)
  meddling = each(Meddling.all)
  if shape is :single and meddling is :swap_folder | :edit_own { return }

  file = random_bytes(if shape is :single { 3 * block_size } else { 5 })
  bad_copy: Files = match shape {
    :single => book(each(file, damaged(file, [1])))
    :folder => book(each(file, damaged(file, [0]))) + [("own", random_bytes(7))]
  }

  with_master(shape, book(file), () => {
    var operation = 1, missed = List<Int>()
    loop {
      on_school(() => io.remove_tree("moved"))
      put_copy(shape, bad_copy)
      (result, meddled) = sim.pause_at_file_operation(
        operation,
        1m,
        () => run_repair(shape),
        _ => meddle(shape, meddling, file),
      )
      if meddled is none { break }

      is_good = host("school").read_file_bytes(shape.school) == file
      if result.exit_code != if is_good { 0 } else { 1 } { missed.push(operation) }
      if meddling is :edit_own { expect result.exit_code == 0 }
      expect not result.stderr.contains("restart this machine")
      operation += 1
    }

    // The last look opens the folder by its name, and then takes two operations to list it.
    expect missed == if meddling is :swap_folder { [operation - 2, operation - 1] } else { [] }
    expect operation > if shape is :single { 7 } else { 12 }  // So the pauses work.
  })
}
