// Several schools at once, a server that's full, and one that's shutting down.
import tasks
import server/listener
import server/scenarios { checkpoint, close, host, send_sigterm, set_disk_fault, wait, write_bytes }
import /share/blocks { block_size }
import /src/listening
import /src/master
import /src/talk
import ./helpers/bad_sectors { BadSectors, Sectors }
import ./helpers/messages { hello_for_size, messages }
import ./helpers/programs {
  Shape, expect_repair, figure, file_counts, put_copy, run_repair, saved_copy, saved_library,
  with_master, with_server, with_server_program,
}
import ./helpers/samples { Files, book, damaged, random_bytes, shelves }

with scenarios, Sectors = BadSectors {}

test "schools that repair at once each get their own blocks" {
  shape = each(Shape.all)
  file = random_bytes(6 * block_size)
  files: Files = if shape is :single { book(file) } else { shelves()[..4] }
  bad_blocks: List<List<Int>> = [[0], [1, 5], [2, 3, 4]]
  with_master(shape, files, () => {
    for i in 0..3 {
      bad_copy: Files = if shape is :single {
        book(damaged(file, bad_blocks[i]))
      } else {
        files[i + 1..]
      }

      put_copy(shape, bad_copy, "school-{i}")
    }

    reports =
      simulate(only: [], () => tasks.map_index(3, i => expect_repair(shape, machine: "school-{i}")))
    for i, report in reports {
      expect saved_library(shape, "school-{i}") == files
      match shape {
        :single => { expect figure(report, "blocks replaced") == i + 1 }
        :folder => { expect file_counts(report) == (0, i + 1, 0) }
      }
    }
  })
}

// The real server works out how many schools fit from its memory, which a scene doesn't limit.
fn server_for_one_school() -> u8 {
  good_copy = master.open("library") catch _ { return 1 }
  _ = listener.serve(
    "0.0.0.0",
    8090,
    listener.Options { ..listening.options(good_copy), max_connections: 1 },
    _ => {},
    connection => talk.repair(edit connection, good_copy),
    listening.send_goodbye,
  )
  0
}

test "a school that finds the server full is told to try later, and then can" {
  file = random_bytes(3 * block_size)
  with_server_program(server_for_one_school, file, () => {
    expect messages(write_bytes("first", hello_for_size(file.size), 1s).bytes()) is [:question(_)]
    host("school").write_file("copy", damaged(file, [1]))
    result = run_repair(:single)
    expect result.exit_code == 1
      and result.stderr.contains("the server is busy, so try again later")
    expect saved_copy() == damaged(file, [1])

    close("first")
    expect run_repair(:single).exit_code == 0 and saved_copy() == file
  })
}

test "schools that find the server full take their turns by themselves" {
  file = random_bytes(6 * block_size)
  with_server_program(server_for_one_school, file, () => {
    expect messages(write_bytes("first", hello_for_size(file.size), 1s).bytes()) is [:question(_)]
    for i in 0..3 { host("school-{i}").write_file("copy", damaged(file, [i])) }

    (results, _) = tasks.all(
      () => tasks.map_index(3, i => run_repair(:single, "--retries 10", "school-{i}")),
      () => {
        wait(2s)
        close("first")
      },
    )

    for i, result in results {
      expect result.exit_code == 0 and saved_copy("school-{i}") == file
      expect result.stderr.starts_with("the server is busy: trying again in 1 s\n")
    }
  })
}

test "a shutdown doesn't wait for a silent caller, and tells it that the server is busy" {
  with_server(random_bytes(10), () => {
    _ = write_bytes("school", [], 1s)
    since = checkpoint()
    send_sigterm()
    expect since.exit_codes() == [0] and checkpoint().at - since.at < 1000
    expect messages(write_bytes("school", [], 1s).bytes()) == [:stop(:busy)]
  })
}

test "a shutdown that interrupts a read of the master doesn't blame the master" {
  file = random_bytes(3 * block_size)
  with_server(file, () => {
    host("school").write_file("copy", damaged(file, [1]))
    set_disk_fault(:stalled("library"))
    since = checkpoint()
    (result, _) = tasks.all(
      () => run_repair(:single),
      () => {
        wait(1s)
        send_sigterm()
      },
    )

    expect result.exit_code == 1 and result.stderr.contains("the server is busy")
    expect not since.was_logged("can't use the master")
  })
}
