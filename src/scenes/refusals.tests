// Repairs that are refused with nothing changed, and what --shrink does about some of them.
import file_details
import io
import server/scenarios { host, write_bytes, write_file }
import /share/blocks { block_size }
import /share/wire
import ./helpers/bad_sectors { BadSectors, Sectors }
import ./helpers/messages { all_due, encoded, hello_for_size, messages, summary }
import ./helpers/programs {
  Shape, expect_refusal, expect_repair, figure, file_counts, on_school, put_copy, put_files,
  repair_file, run_repair, saved_copy, saved_files, spoil, start_relayed, with_folder_server,
  with_master, with_server,
}
import ./helpers/relay { Carried, play_server, relay, repair_from_script }
import ./helpers/samples { Files, book, damaged, few_files, full_size, random_bytes, shelves }

with scenarios, Sectors = BadSectors {}

test "a school gives either a file or a folder" {
  with_folder_server(few_files(), () => {
    expect run_repair(:folder, "--file copy").exit_code == 2
    expect host("school").run_command("--server server:8090", program: "repair").exit_code == 2
  })
}

fn sample_of(shape: Shape) -> Files {
  if shape is :single { book(random_bytes(5)) } else { few_files() }
}

test "a mistyped name doesn't start a download" {
  shape = each(Shape.all)
  with_master(shape, sample_of(shape), () => {
    expect run_repair(shape).exit_code == 1
    on_school(() => { expect not io.exists("copy") })
  })
}

test "a school is told if the server has a folder and it a file, or the other way around" {
  (served, shape, error): (Shape, Shape, Str) = each(
    (:folder, :single, "the server has a folder"),
    (:single, :folder, "the server has a single file"),
  )
  with_master(served, sample_of(served), () => {
    put_copy(shape, sample_of(shape))
    expect_refusal(shape, each("", "--shrink"), [error])
  })
}

test "a half-copied or empty master doesn't cut a copy, or change it at all" {
  file = random_bytes(full_size)
  master_size = each(full_size / 2, 0)
  with_server(file[..master_size], () => {
    host("school").write_file("copy", damaged(file, [5]))
    result = run_repair(:single)
    expect (result.exit_code, result.stdout) == (1, "")
    expect ["67108864", " {master_size}", "--shrink"].all(word => result.stderr.contains(word))
    expect saved_copy() == damaged(file, [5])
  })
}

test "a copy that's one byte too long is refused, and is cut with --shrink" {
  file = random_bytes(full_size)
  too_long = concat([file, "x"])
  with_server(file, () => {
    host("school").write_file("copy", too_long)
    expect run_repair(:single).exit_code == 1 and saved_copy() == too_long
    expect figure(repair_file(too_long, file, flags: "--shrink"), "blocks replaced") == 0
    expect run_repair(:single, "--shrink").stdout.starts_with("the copy is already good")
  })
}

test "a copy that's too long, and mayn't be cut, is sent the final check and nothing else" {
  file = random_bytes(3 * block_size)
  with_server(file, () => {
    reply = write_bytes("school", hello_for_size(file.size + 1), 1s)
    expect messages(reply.bytes()) == [:finish(summary(file))] and reply.is_closed()
  })
}

test "--shrink does nothing for a copy that isn't longer" {
  file = random_bytes(3 * block_size)
  with_server(file, () => {
    for bad_copy in [copy file, damaged(file, [1]), copy file[..block_size + 9]] {
      expect repair_file(bad_copy, file, flags: "--shrink") == repair_file(bad_copy, file)
    }
  })
}

test "a final check for a shorter file takes no byte from the copy, even if it's right" {
  file = random_bytes(2 * block_size + 3)
  size = each(0, 1, block_size, 2 * block_size, file.size - 1)
  with_server(file, () => {
    write_file("copy", file)
    expect repair_from_script(:single, wire.encode(:finish(summary(file[..size]))))
      .contains("--shrink")
    expect saved_copy("server") == file
  })
}

test "a copy that has grown past a new master is refused, and is cut with --shrink" {
  file = random_bytes(block_size + 5)
  flag = each("", "--shrink")
  with_server(file, () => {
    write_file("copy", [])
    process = start_relayed(:single, "--retries 5 {flag}")
    play_server(encoded([
      all_due(random_bytes(3 * block_size)),
      :blocks(0, random_bytes(3 * block_size)),
    ]))
    var carried = Carried {}
    relay(edit carried)

    if flag == "" {
      expect process.wait_for_exit(1s) == 1 and process.stderr().contains("has 12288 bytes")
      expect saved_copy("server") == random_bytes(3 * block_size)
    } else {
      expect process.wait_for_exit(1s) == 0 and saved_copy("server") == file
    }
  })
}

test "a file that's too long has the whole folder refused, and is cut with --shrink" {
  files = shelves()
  with_folder_server(files, () => {
    put_files(host("school"), "copy", files[1..])
    on_school(() => {
      io.open_to_write("copy/s000/f00001.bin").write_at(8192, "x")
      io.open_to_write("copy/s199/f19901.bin").write_at(8192, "x")
    })

    expect_refusal(:folder, "", ["s000/f00001.bin", "8193", "8192", "--shrink"])
    expect file_counts(expect_repair(:folder, "--shrink")) == (2, 1, 0) and saved_files() == files
  })
}

test "a link on the way to a file has the whole folder refused" {
  files = shelves()
  with_folder_server(files, () => {
    put_files(host("school"), "copy", files)
    on_school(() => {
      io.remove_tree("copy/s007")
      io.make_folders("outside")
      file_details.make_symlink("../outside", "copy/s007")
      spoil("s000/f00000.bin")
    })

    expect_refusal(:folder, each("", "--shrink"), ["s007"])
    expect saved_files(top: "outside").is_empty()
  })
}

test "a file that may not be opened is the school's own, unless the master has it" {
  files = few_files()
  with_folder_server(files, () => {
    put_files(host("school"), "copy", files + [("own", random_bytes(3))])
    on_school(() => file_details.chmod("copy/own", 0))
    expect file_counts(expect_repair(:folder)) == (0, 0, 1)

    name = each("a.txt", "é b")
    on_school(() => {
      io.remove("copy/.hidden/empty")
      file_details.chmod("copy/{name}", 0)
    })

    result = run_repair(:folder)
    expect (result.exit_code, result.stdout) == (1, "") and result.stderr.contains(name)
    on_school(() => { expect not io.exists("copy/.hidden/empty") })
  })
}
