// Carrying on after a drop, with no block, question or name sent again. test/drops.py and
// test/many_names.py do so at full size.
import io
import server/scenarios { close, main_host, write_bytes, write_file }
import /share/blocks { block_size }
import /share/catalog
import /share/wire
import ./helpers/bad_sectors { BadSectors, Sectors }
import ./helpers/messages { all_due, announcing, encoded, hello_for_size, messages, summary }
import ./helpers/programs {
  OwnServer, Shape, expect_repair, figure, file_counts, put_copy, put_files, saved_book, saved_copy,
  saved_files, saved_library, start_relayed, waits, with_book, with_folder_server, with_master,
  with_server,
}
import ./helpers/relay { Carried, accept_school, expect_totals, relay, repair_from_script }
import ./helpers/samples {
  BlockStates, DrawnFolder, FileStates, Files, SizeKind, book, damaged, draw_shelf, few_files,
  many_blocks, numbers_of, random_bytes, shelves, size_of, two_books,
}

with scenarios, Sectors = BadSectors {}

test "a download that's cut off keeps its whole blocks, and the next run carries on from there" {
  shape = each(Shape.all)
  file = random_bytes(5 * block_size)
  files = if shape is :single { book(file) } else { few_files() }
  (script, kept, blocks_left): (List<u8>, Files, Int) = match shape {
    :single => (
      encoded([all_due(file), :blocks(0, file[..3 * block_size])])
        + wire.encode(:blocks(3, file[3 * block_size..]))[..5000],
      book(file[..3 * block_size]),
      2,
    )
    :folder => (
      encoded(announcing(files) + [:blocks(0, files[1].1), :blocks(1, files[2].1[..block_size])]),
      [files[1], (files[2].0, files[2].1[..block_size])],
      1,
    )
  }

  with_master(shape, files, () => {
    put_copy(shape, if shape is :single { book([]) } else { [] }, "server")
    expect repair_from_script(shape, script).contains("the connection ended early")
    expect saved_library(shape, "server") == kept

    report = expect_repair(shape, machine: "server")
    expect figure(report, "blocks replaced") == blocks_left
    expect saved_library(shape, "server") == files
    if shape is :folder { expect file_counts(report) == (1, 1, 0) }
  })
}

test "a copy that's all bad gets new blocks on each connection, and is only searched once" {
  file = random_bytes(many_blocks * block_size)
  shape = each(Shape.all)
  with_book(shape, file, List.filled(file.size, u8(0)), () => {
    var server = OwnServer.new()
    process = start_relayed(shape, "--retries 1")
    var carried = Carried {}
    for drop in 0..4 {
      relay(edit carried, 300_000)
      if drop == 1 and each(false, true) { server.restart() }
    }

    relay(edit carried)
    expect process.wait_for_exit(1s) == 0 and saved_book(shape) == file
    expect figure(process.stdout(), "blocks replaced") == many_blocks
    expect figure(process.stdout(), "rounds of questions") == 2
    expect_totals(process.stdout(), carried)
  })
}

test "a server that's restarted on another master of the same size gives the school that one" {
  file = random_bytes(100 * block_size)
  other = file.map(byte => ~byte)
  shape = each(Shape.all)
  with_book(shape, file, List.filled(file.size, u8(0)), () => {
    var server = OwnServer.new()
    process = start_relayed(shape, "--retries 1")
    var carried = Carried {}
    for drop in 0..4 {
      relay(edit carried, 70_000)
      if drop == 1 {
        main_host().run_function(() => io.Folder.open_to_edit(".").save(shape.master, other))
        server.restart()
      }
    }

    relay(edit carried)
    expect process.wait_for_exit(1s) == 0 and saved_book(shape) == other
    expect figure(process.stdout(), "blocks replaced") == 32 + 100
  })
}

test "a file that the run added for an earlier master is left there, and isn't counted" {
  files = two_books()
  with_folder_server(files, () => {
    put_copy(:folder, [], "server")
    var server = OwnServer.new(), carried = Carried {}
    process = start_relayed(:folder, "--retries 1")
    relay(edit carried, 12_000)
    main_host().run_function(() => io.remove("library/a"))
    server.restart()
    relay(edit carried)

    expect process.wait_for_exit(1s) == 0 and saved_files("server") == files
    expect figure(process.stdout(), "blocks replaced") == 6
    expect file_counts(process.stdout()) == (0, 1, 0)
  })
}

// A connection is cut after `limit` bytes, or has its last message garbled if it's shorter.
data Drop { limit: DropLimit, restarts_server: Bool }
type DropLimit = Int where 1 <= it <= 40_000
type Drops = List<Drop> where it.size <= 4

// Sees a repair through these drops, and checks that it never started over.
fn expect_no_repeats(shape: Shape, drops: [Drop], flags: Str = "", scale: Size = 1) {
  var server = OwnServer.new(), carried = Carried {}
  process = start_relayed(shape, "{flags} --retries 4")
  for drop in drops {
    relay(edit carried, scale * drop.limit, garbles_end: true)
    if drop.restarts_server { server.restart() }
  }

  relay(edit carried)
  expect process.wait_for_exit(1s) == 0

  var received = Set<Int>()
  for message in carried.arrived {
    if message is :question(_) | :name_check(_) { expect received.is_empty() }
    :blocks(first, bytes) = message else continue
    for block in Int(first)..first + bytes.size.ceil_div(block_size) { expect received.add(block) }
  }

  expect figure(process.stdout(), "blocks replaced") == received.size

  name_list =
    carried.arrived.flat_map(message => if message is :names(_, bytes) { bytes } else { [] })
  listed = catalog.decode_entries(name_list) else panic("the pieces of the list don't fit together")
  expect Set.of(listed.map(entry => entry.path)).size == listed.size
}

test "wherever a file's connections drop, no question follows a block, and no block comes twice" (
  states: BlockStates,
  missing: SizeKind,
  drops: Drops,
) {
  file = random_bytes(states.size * block_size + size_of(missing))
  with_server(file, () => {
    write_file("copy", damaged(file, numbers_of(states, [:changed]))[..states.size * block_size])
    Sectors.spoil(numbers_of(states, [:unreadable]))
    Sectors.spoil_once(numbers_of(states, [:weak]))
    expect_no_repeats(:single, drops)
    expect saved_copy("server") == file
  })
}

test "wherever a folder's connections drop, no question follows a block, and no block comes twice" (
  states: FileStates,
  drops: Drops,
) {
  DrawnFolder { master_files, bad_copy, mended } = draw_shelf(states)
  with_folder_server(master_files, () => {
    put_files(main_host(), "copy", bad_copy)
    expect_no_repeats(:folder, drops, "--shrink")
    expect saved_files("server") == mended
  })
}

test "whichever byte of a bookmark is garbled, the school is neither searched nor sent a block" {
  file = random_bytes(3 * block_size)
  bookmark = wire.due_bookmark(wire.Due { master: summary(file), blocks: [false, true, false] })
  with_server(file, () => {
    opening = bookmark + hello_for_size(file.size)
    expect messages(write_bytes("first", opening, 1s).bytes())
      == [:blocks(1, file.chunk(1, block_size)), :finish(summary(file))]

    for at in 0..bookmark.size {
      var sent = copy opening
      sent[at] ^= 1
      reply = write_bytes("school", sent, 1s)
      expect reply.bytes().is_empty() and reply.is_closed()
      close("school")
    }
  })
}

test "a bookmark for a much larger master is passed over, and one that doesn't fit is refused" {
  file = random_bytes(3 * block_size)
  blocks_due = List.filled_by(each(2, 4, 1_000_000), block => block % 2 == 0)
  for_another = wire.due_bookmark(wire.Due { master: summary([]), blocks: blocks_due })
  for_this = wire.due_bookmark(wire.Due { master: summary(file), blocks: blocks_due })
  with_server(file, () => {
    hello = hello_for_size(file.size)
    expect messages(write_bytes("first", for_another + hello, 1s).bytes()) is [:question(_)]

    reply = write_bytes("second", for_this + hello, 1s)
    expect reply.bytes().is_empty() and reply.is_closed()
  })
}

// Their names take three messages and a bit.
fn long_named_files() -> Files {
  way = ("d".repeat(249) + "/").repeat(8)
  List.filled_by(100, i => ("{way}{i.zero_pad(2)}", random_bytes(1 + i)))
}

test "a list of names that no connection could carry arrives in parts, which restore no retries" {
  files = long_named_files()
  retries = each(1, 2)
  with_folder_server(files, () => {
    put_files(main_host(), "copy", [])
    process = start_relayed(:folder, "--retries {retries}")
    var carried = Carried {}
    for _ in 0..=retries { relay(edit carried, 100_000) }

    expect process.wait_for_exit(5s) == if retries == 1 { 1 } else { 0 }
    expect waits(process.stderr()) == [1, 2][..retries]
    expect saved_files("server") == if retries == 1 { [] } else { files }
  })
}

// A stretch of 20 of the master's files, which the school has, lacks or partly lacks.
type Stretch = had | lacked | one_lacked | with_own

test "whichever names the school lacks and wherever connections drop, no name comes twice" (
  stretches: [Stretch; 5],
  drops: Drops,
) {
  files = long_named_files()
  var bad_copy = Files(), own = Files()
  for i, stretch in stretches {
    lacked = match stretch {
      :had | :with_own => 0
      :one_lacked => 1
      :lacked => 20
    }

    bad_copy.extend(files[20 * i + lacked..20 * (i + 1)])
    if stretch is :with_own { own.push(("own-{i}", random_bytes(3))) }
  }

  with_folder_server(files, () => {
    put_files(main_host(), "copy", bad_copy + own)
    expect_no_repeats(:folder, drops, scale: 5)
    expect saved_files("server") == files + own
  })
}

test "names that arrived from another master are dropped, wherever the two lists differ" {
  files = long_named_files()
  gone = each(0, 20, 99)
  bad_copy = each(Files(), files[50..], files[10..60])
  with_folder_server(files, () => {
    put_files(main_host(), "copy", bad_copy)
    var server = OwnServer.new(), carried = Carried {}
    process = start_relayed(:folder, "--retries 1")
    relay(edit carried, 75_000)
    main_host().run_function(() => io.Folder.open_to_edit("library").remove(files[gone].0))
    server.restart()
    relay(edit carried)

    expect process.wait_for_exit(5s) == 0
    expect saved_files("server") == files.filter(file => file != files[gone] or bad_copy.has(file))
  })
}

test "a list that came of a garbled answer isn't carried on with" {
  files = shelves()[..40]
  answer = each(u8(0), 0xff)  // It says that no group matched, or that all did.
  with_folder_server(files, () => {
    put_files(main_host(), "copy", files[1..])
    process = start_relayed(:folder, "--retries 1")
    check = write_bytes("far", accept_school(), 1s).bytes()
    garbled_answer = write_bytes("near", check, 1s).bytes().map(_ => answer)
    _ = write_bytes("near", write_bytes("far", garbled_answer, 1s).bytes(), 100ms)
    close("far")
    close("near")

    var carried = Carried {}
    relay(edit carried)
    expect process.wait_for_exit(1s) == 0 and saved_files("server") == files
  })
}
