// When a school tries again, how long it waits, and what it then reports. test/retries.py does some
// of this at full size.
import server/scenarios { close, host, main_host, wait, write_bytes, write_file }
import /share/blocks { block_size }
import /share/wire
import ./helpers/bad_sectors { BadSectors, Sectors }
import ./helpers/messages { all_due, announcing, encoded, garbled, summary }
import ./helpers/programs {
  Shape, figure, file_counts, put_copy, put_files, run_repair, saved_copy, saved_files,
  saved_library, start_relayed, waits, with_folder_server, with_master, with_server,
}
import ./helpers/relay {
  Carried, accept_school, ended_early, expect_totals, play_server, relay, repair_from_script,
}
import ./helpers/samples { Files, book, damaged, few_files, random_bytes }

with scenarios, Sectors = BadSectors {}

test "the number of retries is from 0 to 100" {
  with_server([], () => {
    host("school").write_file("copy", [])
    for count in ["101", "-1", "x", "1.5"] {
      expect run_repair(:single, "--retries {count}").exit_code == 2
    }

    expect run_repair(:single, "--retries 100").exit_code == 0
  })
}

test "without retries, a dropped connection ends the run" {
  with_server(random_bytes(40 * block_size), () => {
    write_file("copy", [])
    process = start_relayed(:single, each("", "--retries 0"))
    var carried = Carried {}
    relay(edit carried, 100_000)
    expect process.wait_for_exit(1s) == 1 and process.stdout() == ""
    expect process.stderr() == "error: {ended_early}: run the repair again to finish\n"
  })
}

test "one retry gets a download through any number of drops, and the report has the totals" {
  file = random_bytes(100 * block_size - 7)
  drops = each(1, 2, 3)
  limit = each(70_000, 2 * 65_549 - 1)
  with_server(file, () => {
    write_file("copy", [])
    process = start_relayed(:single, "--retries 1")
    var carried = Carried {}
    for _ in 0..drops { relay(edit carried, limit) }
    relay(edit carried)

    expect process.wait_for_exit(1s) == 0 and saved_copy("server") == file
    expect process.stderr() == "{ended_early}: trying again in 1 s\n".repeat(drops)
    report = process.stdout()
    expect report.lines().size == 5 and figure(report, "blocks replaced") == 100
    expect figure(report, "rounds of questions") == 0
    expect_totals(report, carried)
  })
}

test "if nothing listens, the waits double until the retries run out, and the copy stays locked" {
  with_server([], () => {
    write_file("copy", [])
    process = start_relayed(:single, "--retries 3")
    wait(2s)
    second = start_relayed(:single, "--retries 3")
    expect second.wait_for_exit(100ms) == 1 and not second.stderr().contains("trying again")

    expect process.wait_for_exit(4800ms) is none
    expect process.wait_for_exit(500ms) == 1 and process.stdout() == ""
    expect process.stderr().lines() == [
      "couldn't connect to \"127.0.0.1:9000\": refused: trying again in 1 s",
      "couldn't connect to \"127.0.0.1:9000\": refused: trying again in 2 s",
      "couldn't connect to \"127.0.0.1:9000\": refused: trying again in 4 s",
      "error: \"127.0.0.1:9000\": refused",
    ]
  })
}

test "each wait lasts as long as its line says, and none is over a minute" {
  seconds: List<Int> = [1, 2, 4, 8, 16, 32, 60, 60]
  with_server([], () => {
    write_file("copy", [])
    process = start_relayed(:single, "--retries 8")

    // The run is looked at just after each wait begins, and again just before it ends.
    wait(250ms)
    for i, length in seconds {
      expect waits(process.stderr()) == seconds[..i + 1]
      expect process.wait_for_exit(1s * length - 500ms) is none
      expect waits(process.stderr()) == seconds[..i + 1]
      wait(500ms)
    }

    expect process.wait_for_exit(1s) == 1 and waits(process.stderr()) == seconds
  })
}

fn stop(reason: wire.Reason) -> List<u8> { wire.encode(:stop(reason)) }

test "each kind of trouble with the link is tried again, and so is a busy server" {
  file = random_bytes(3 * block_size)
  (script, cause) = each(
    (List<u8>(), ended_early),
    (copy stop(:busy)[..7], ended_early),
    (garbled(:finish(summary(file)), 1, [0xff]), "a message was garbled on the way"),
    (stop(:impossible), "the server got answers that no copy could give"),
    (stop(:busy), "the server is busy"),
  )
  with_server(file, () => {
    write_file("copy", damaged(file, [1]))
    process = start_relayed(:single, "--retries 1")
    play_server(script)
    var carried = Carried {}
    relay(edit carried)
    expect process.wait_for_exit(1s) == 0 and saved_copy("server") == file
    expect process.stderr() == "{cause}: trying again in 1 s\n"
  })
}

test "a silent server is hung up on before the wait, and the run ends with its last error" {
  with_server([], () => {
    write_file("copy", [])
    process = start_relayed(:single, "--retries 1")
    _ = accept_school()
    expect not write_bytes("near", [], 10m - 1s).is_closed() and process.stderr() == ""
    expect write_bytes("near", [], 1s).is_closed() and waits(process.stderr()) == [1]

    close("near")
    play_server(stop(:busy))
    expect process.wait_for_exit(1s) == 1 and process.stdout() == ""
    expect process.stderr().lines()[1..] == ["error: the server is busy, so try again later"]
  })
}

test "a garbled final check is tried again, and the copy is still reported as it was found" {
  shape = each(Shape.all)
  is_good = each(false, true)
  file = random_bytes(3 * block_size)
  (files, bad_copy, blocks_needed): (Files, Files, Int) = match shape {
    :single => (book(file), book(damaged(file, [1])), 1)
    :folder => (few_files()[1..], [], 3)
  }

  with_master(shape, files, () => {
    put_copy(shape, if is_good { files } else { bad_copy }, "server")
    process = start_relayed(shape, "--retries 1")
    var carried = Carried {}
    relay(edit carried, garbles_end: true)
    relay(edit carried)

    expect process.wait_for_exit(1s) == 0 and saved_library(shape, "server") == files
    expect process.stderr() == "a message was garbled on the way: trying again in 1 s\n"
    report = process.stdout()
    expect report.starts_with("the copy is already good") == is_good
    expect figure(report, "blocks replaced") == if is_good { 0 } else { blocks_needed }
    expect_totals(report, carried)
    if shape is :folder {
      expect file_counts(report) == (0, if is_good { 0 } else { 2 }, 0)
    }
  })
}

test "wherever a folder's connection drops, its files are counted as the run first found them" {
  files: Files = [
    ("a/new", random_bytes(17 * block_size + 1)),
    ("a/new and empty", []),
    ("damaged", random_bytes(2 * block_size)),
    ("good", random_bytes(block_size)),
    ("long", random_bytes(block_size + 9)),
    ("short", random_bytes(3 * block_size)),
  ]
  own: Files = [("the school's", random_bytes(7))]
  bad_copy: Files = [
    ("damaged", damaged(files[2].1, [1])),
    files[3],
    ("long", files[4].1 + [0]),
    ("short", files[5].1[..5000]),
  ]
  limit = each(1, 100, 1000, 66_500, 70_500, 75_000, 80_000)
  with_folder_server(files, () => {
    put_files(main_host(), "copy", bad_copy + own)
    process = start_relayed(:folder, "--shrink --retries 1")
    var carried = Carried {}
    relay(edit carried, limit)
    relay(edit carried)

    expect process.wait_for_exit(1s) == 0 and saved_files("server") == files + own
    expect waits(process.stderr()) == [1] and file_counts(process.stdout()) == (3, 2, 1)
    expect_totals(process.stdout(), carried)
  })
}

test "any other failure ends the run at once, as it does without retries" {
  file = random_bytes(2 * block_size)
  script = each(
    stop(:master_failed),
    stop(:has_folder),
    stop(:has_file),
    wire.encode(:finish(summary(file[1..]))),  // The copy is too long.
    wire.encode(:finish(summary(damaged(file, [0])))),
  )
  with_server([], () => {
    write_file("copy", file)
    error = repair_from_script(:single, script)
    expect repair_from_script(:single, script, "--retries 5") == error
    expect error.lines().size == 1
  })
}

test "a disk that fails during the download isn't tried again" {
  file = random_bytes(3 * block_size)
  with_server(file, () => {
    host("school").write_file("copy", [])
    host("school").set_disk_fault(each(scenarios.DiskFault.full, :error))
    result = run_repair(:single, "--retries 5")
    expect result.exit_code == 1 and not result.stderr.contains("trying again")
  })
}

test "a folder's refusal isn't tried again, and goes by what the run has added" {
  files: Files = [("a", random_bytes(5)), ("b", random_bytes(6))]
  added: Files = [each(("b", random_bytes(7)), ("b/c", random_bytes(7)))]
  with_folder_server(files, () => {
    put_files(main_host(), "copy", [])
    process = start_relayed(:folder, "--retries 5")
    play_server(encoded(announcing(added) + [:blocks(0, added[0].1)]))
    var carried = Carried {}
    relay(edit carried)

    expect process.wait_for_exit(1s) == 1 and waits(process.stderr()) == [1]
    expect process.stderr().contains("error: \"b\" ") and saved_files("server") == added
  })
}

test "only a block that the run hadn't yet received restores the retries" {
  file = random_bytes(3 * block_size)
  first = wire.encode(:blocks(0, file[..block_size]))
  both = wire.encode(:blocks(0, file[..2 * block_size]))
  nothing_new = each(first, wire.encode(:blocks(2, [])), copy both[..both.size - 1])
  with_server(file, () => {
    write_file("copy", each(List<u8>(), file))
    process = start_relayed(:single, "--retries 2")
    for script in [first, nothing_new, both, nothing_new, both] {
      play_server(wire.encode(all_due(file)) + script)
    }

    expect process.wait_for_exit(1s) == 1 and process.stdout() == ""
    expect waits(process.stderr()) == [1, 2, 1, 2]
  })
}

test "another master's block is new, but masters that take turns can't keep a run going" {
  files: Files = [("a", random_bytes(5)), ("b", random_bytes(6))]
  only_b = announcing(files[1..]) + [:blocks(0, files[1].1)]
  both = announcing(files) + [:blocks(1, files[1].1)]
  with_server([], () => {
    put_files(main_host(), "copy", each(Files(), files[1..]))
    process = start_relayed(:folder, "--retries 2")
    for script in [only_b, both, only_b] { play_server(encoded(script)) }
    play_server(encoded(announcing(files) + [:blocks(0, files[0].1)]))
    for script in [only_b, both] { play_server(encoded(script)) }

    expect process.wait_for_exit(1s) == 1 and waits(process.stderr()) == [1, 1, 2, 1, 2]
    expect saved_files("server") == files
  })
}
