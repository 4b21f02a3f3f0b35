// These tests run the real server on a simulated network, disk and clock. Some play the school's
// part byte by byte, and the others run its real program on another machine.
import crc
import file_details
import io
import sha256
import server/scenarios { host, write_bytes, write_file }
import /share/blocks { block_size }
import /share/catalog
import /share/wire
import ./scenes/helpers/bad_sectors { BadSectors, Sectors }
import ./scenes/helpers/messages {
  all_due, all_due_in, contents_of, digests_of, encoded, entries_of, hello_for, hello_for_size,
  messages, names_of, summary,
}
import ./scenes/helpers/programs {
  expect_refusal, expect_repair, figure, file_counts, on_school, put_files, repair_file, run_repair,
  saved_copy, saved_files, shrink_if_longer, spoil, start_relayed, with_folder_server, with_server,
}
import ./scenes/helpers/relay { Carried, play_server, relay, repair_from_script }
import ./scenes/helpers/samples {
  DrawnFolder, FileStates, Files, damaged, draw_folder, few_files, full_size, many_blocks,
  random_bytes, shelves,
}

with scenarios, Sectors = BadSectors {}

fn with_crc(parts: [[u8]]) -> List<u8> {
  bytes = concat(parts)
  concat([bytes, crc.crc32(0, bytes).be_bytes()])
}

test "a good copy gets only the final check" {
  file = random_bytes(3 * block_size)
  with_server(file, () => {
    whole_file = concat([[0, 0, 0, 0, 0, 0, 0x30, 0], sha256.sha256(file)])
    reply = write_bytes("school", with_crc(["mend/4\n", whole_file, [0]]), 1s)
    expect reply.bytes() == with_crc([['F', 0, 0, 0, 40], whole_file])
    expect reply.is_closed()
  })
}

test "an empty copy gets every block, and then the final check" {
  file = random_bytes(17 * block_size + 5)
  with_server(file, () => {
    expect write_bytes("school", wire.hello(summary([])), 1s).bytes() == concat([
      with_crc([['D', 0, 0, 0, 42, 0, 0, 0, 0, 0, 1, 0x10, 5], sha256.sha256(file), [0, 1]]),
      with_crc([['B', 0, 1, 0, 4, 0, 0, 0, 0], file[..16 * block_size]]),
      with_crc([['B', 0, 0, 0x10, 9, 0, 0, 0, 16], file[16 * block_size..]]),
      wire.encode(:finish(summary(file))),
    ])
  })
}

test "a caller with some other protocol, or an impossible size, is sent nothing" {
  with_server(random_bytes(10), () => {
    huge = with_crc([wire.magic, [u8(0xff); 40], [0]])
    unknown_flag = with_crc([wire.magic, [u8(0); 40], [2]])
    earlier_version = concat([each("mend/1\n", "mend/2\n"), [u8(0); 8], sha256.sha256([])])
    last_version = with_crc(["mend/3\n", [u8(0); 41]])
    reply = write_bytes(
      "stranger",
      each(copy "SSH-2.0-OpenSSH\r\n".bytes, earlier_version, last_version, huge, unknown_flag),
      1s,
    )
    expect reply.bytes().is_empty() and reply.is_closed()
  })
}

test "a copy of any size becomes the master" {
  sizes = [0, 1, block_size, 3 * block_size - 1, 3 * block_size + 1]
  longest = random_bytes(3 * block_size + 1)
  file = longest[..sizes[each(0..5)]]
  with_server(file, () => {
    for size in sizes {
      _ = repair_file(longest[..size], file, flags: shrink_if_longer(longest[..size], file))
    }
  })
}

test "a good copy costs about a hundred bytes" {
  file = random_bytes(5 * block_size)
  with_server(file, () => {
    expect repair_file(file, file).lines() == [
      "the copy is already good",
      "blocks replaced: 0",
      "rounds of questions: 0",
      "bytes sent: 52",
      "bytes received: 49",
    ]
  })
}

test "a mistyped name doesn't start a download" {
  with_server(random_bytes(10), () => {
    expect run_repair(:single).exit_code == 1
    expect host("school").read_file("copy") is none
  })
}

test "a few bad blocks are repaired for far less than a list of checksums" {
  file = random_bytes(many_blocks * block_size - 7)
  with_server(file, () => {
    report = repair_file(damaged(file, [0, 500, many_blocks - 1]), file)
    expect figure(report, "blocks replaced") == 3 and figure(report, "rounds of questions") == 2
    expect figure(report, "bytes sent") < 800
    expect figure(report, "bytes received") < 3 * block_size + 300
  })
}

test "a copy that's cut short or too long gets only what it lacks" {
  file = random_bytes(8 * block_size)
  with_server(file, () => {
    expect figure(repair_file(file[..5 * block_size + 9], file), "blocks replaced") == 3
    expect figure(repair_file(concat([file, "junk"]), file, flags: "--shrink"), "blocks replaced")
      == 0
    expect figure(repair_file(damaged(file, [1])[..7 * block_size], file), "blocks replaced") == 2
  })
}

test "a half-copied or empty master doesn't cut a copy, or change it at all" {
  file = random_bytes(full_size)
  master_size = each(full_size / 2, 0)
  with_server(file[..master_size], () => {
    host("school").write_file("copy", damaged(file, [5]))
    result = run_repair(:single)
    expect (result.exit_code, result.stdout) == (1, "")
    expect ["67108864", " {master_size}", "--shrink"].all(word => result.stderr.contains(word))
    expect saved_copy() == damaged(file, [5])
  })
}

test "a copy that's one byte too long is refused, and is cut with --shrink" {
  file = random_bytes(full_size)
  too_long = concat([file, "x"])
  with_server(file, () => {
    host("school").write_file("copy", too_long)
    expect run_repair(:single).exit_code == 1 and saved_copy() == too_long
    expect figure(repair_file(too_long, file, flags: "--shrink"), "blocks replaced") == 0
    expect run_repair(:single, "--shrink").stdout.starts_with("the copy is already good")
  })
}

test "a copy that's too long, and mayn't be cut, is sent the final check and nothing else" {
  file = random_bytes(3 * block_size)
  with_server(file, () => {
    reply = write_bytes("school", hello_for_size(file.size + 1), 1s)
    expect messages(reply.bytes()) == [:finish(summary(file))] and reply.is_closed()
  })
}

test "--shrink does nothing for a copy that isn't longer" {
  file = random_bytes(3 * block_size)
  with_server(file, () => {
    for bad_copy in [copy file, damaged(file, [1]), copy file[..block_size + 9]] {
      expect repair_file(bad_copy, file, flags: "--shrink") == repair_file(bad_copy, file)
    }
  })
}

test "a copy that's all bad is downloaded" {
  file = random_bytes(many_blocks * block_size)
  with_server(file, () => {
    report = repair_file(List.filled(file.size, u8(0)), file)
    expect figure(report, "blocks replaced") == many_blocks
    expect figure(report, "rounds of questions") == 2
  })
}

test "a final check for a shorter file takes no byte from the copy, even if it's right" {
  file = random_bytes(2 * block_size + 3)
  size = each(0, 1, block_size, 2 * block_size, file.size - 1)
  with_server(file, () => {
    write_file("copy", file)
    expect repair_from_script(:single, wire.encode(:finish(summary(file[..size]))))
      .contains("--shrink")
    expect saved_copy("server") == file
  })
}

test "a school with a file is told that the server has a folder" {
  with_folder_server(few_files(), () => {
    host("school").write_file("copy", random_bytes(5))
    result = run_repair(:single, each("", "--shrink"))
    expect (result.exit_code, result.stdout) == (1, "") and saved_copy() == random_bytes(5)
    expect result.stderr.contains("the server has a folder")
  })
}

test "a good folder gets only the two checks" {
  files = few_files()
  with_folder_server(files, () => {
    reply = write_bytes("school", hello_for(files), 1s)
    expect messages(reply.bytes()) == [:names_end(names_of(files)), :finish(contents_of(files))]
    expect reply.is_closed()
  })
}

test "an empty folder gets the names, and then each file's blocks by themselves" {
  files = few_files()
  with_folder_server(files, () => {
    expect messages(write_bytes("school", hello_for([]), 1s).bytes()) == [
      :names(names_of(files), catalog.encode_entries(entries_of(files))),
      :names_end(names_of(files)),
    ]

    held = wire.Holdings { digests: digests_of([]), sizes: [none, none, none] }
    expect messages(write_bytes("school", wire.encode_holdings(held), 1s).bytes()) == [
      all_due_in(files),
      :blocks(0, files[1].1),
      :blocks(1, files[2].1),
      :finish(contents_of(files)),
    ]
  })
}

test "a good folder costs no question, and under 200 bytes" {
  files = each(few_files(), few_files()[..1])
  with_folder_server(files, () => {
    put_files(host("school"), "copy", files)
    expect expect_repair(:folder).lines() == [
      "the copy is already good",
      "blocks replaced: 0",
      "rounds of questions: 0",
      "bytes sent: 91",
      "bytes received: 98",
      "files repaired: 0",
      "files added: 0",
      "extra files: 0",
    ]
  })
}

test "a school gives a file or a folder, and the folder has to exist" {
  with_folder_server(few_files(), () => {
    expect run_repair(:folder, "--file copy").exit_code == 2
    expect host("school").run_command("--server server:8090", program: "repair").exit_code == 2
    expect run_repair(:folder).exit_code == 1
    on_school(() => { expect not io.exists("copy") })
  })
}

test "a school with a folder is told that the server has a file" {
  with_server(random_bytes(5), () => {
    put_files(host("school"), "copy", few_files())
    result = run_repair(:folder, each("", "--shrink"))
    expect (result.exit_code, result.stdout) == (1, "") and saved_files() == few_files()
    expect result.stderr.contains("the server has a single file")
  })
}

fn add_other_things() {
  io.save("outside", "secret")
  io.make_folders("library/empty")
  file_details.make_pipe("library/pipe", 0o600)
  file_details.make_symlink("../outside", "library/link")
}

test "an empty folder gets just the regular files, and an empty file is added like any other" {
  with_folder_server(
    few_files(),
    () => add_other_things(),
    () => {
      put_files(host("school"), "copy", [])
      first = expect_repair(:folder)
      expect figure(first, "blocks replaced") == 3 and file_counts(first) == (0, 3, 0)
      expect saved_files() == few_files()
      on_school(() => { expect io.list_names("copy") == [".hidden", "a.txt", "é b"] })

      on_school(() => io.remove("copy/.hidden/empty"))
      second = expect_repair(:folder)
      expect second.starts_with("the copy is repaired") and saved_files() == few_files()
      expect figure(second, "blocks replaced") == 0 and file_counts(second) == (0, 1, 0)
    },
  )
}

test "missing, short and damaged files are mended, and the school's own is left alone" {
  files = shelves()
  with_folder_server(files, () => {
    own: Files = [("notes.txt", copy "mine".bytes)]
    put_files(host("school"), "copy", own + files)
    on_school(() => {
      io.remove("copy/s050/f05000.bin")
      io.open_to_write("copy/s100/f10000.bin").resize(5000)
      spoil("s150/f15000.bin")
    })

    first = expect_repair(:folder)
    expect file_counts(first) == (2, 1, 1) and figure(first, "blocks replaced") == 4
    expect saved_files() == own + files

    second = expect_repair(:folder, "--shrink")
    expect second.starts_with("the copy is already good") and file_counts(second) == (0, 0, 1)
    expect saved_files() == own + files
    expect figure(second, "bytes received") < names_of(files).size / 8
  })
}

test "a file that's too long has the whole folder refused, and is cut with --shrink" {
  files = shelves()
  with_folder_server(files, () => {
    put_files(host("school"), "copy", files[1..])
    on_school(() => {
      io.open_to_write("copy/s000/f00001.bin").write_at(8192, "x")
      io.open_to_write("copy/s199/f19901.bin").write_at(8192, "x")
    })

    expect_refusal("", ["s000/f00001.bin", "8193", "8192", "--shrink"])
    expect file_counts(expect_repair(:folder, "--shrink")) == (2, 1, 0) and saved_files() == files
  })
}

test "a link on the way to a file has the whole folder refused" {
  files = shelves()
  with_folder_server(files, () => {
    put_files(host("school"), "copy", files)
    on_school(() => {
      io.remove_tree("copy/s007")
      io.make_folders("outside")
      file_details.make_symlink("../outside", "copy/s007")
      spoil("s000/f00000.bin")
    })

    expect_refusal(each("", "--shrink"), ["s007"])
    expect saved_files(top: "outside").is_empty()
  })
}

test "a good file that can only be read isn't written to, though its blocks are sent" {
  files = few_files()
  with_folder_server(files, () => {
    put_files(host("school"), "copy", files)
    on_school(() => {
      file_details.chmod("copy/é b/c.bin", 0o444)
      spoil("a.txt")
    })

    report = expect_repair(:folder)
    expect figure(report, "blocks replaced") == 3 and file_counts(report) == (1, 0, 0)
    expect saved_files() == files
  })
}

test "whatever state each file is in, the folder ends up with the master's and its own" (
  states: FileStates,
) {
  DrawnFolder { master_files, bad_copy, mended } =
    draw_folder(states, i => ["a.b", "a/b", "a/c/d", "b"][i / 3] + "{i}")
  repaired = bad_copy.count(file => not mended.has(file))
  added = states.count(((state, _)) => state is :missing)
  extra = states.count(((state, _)) => state is :own)

  if master_files.is_empty() { return }  // The server refuses such a folder.
  with_folder_server(master_files, () => {
    put_files(host("school"), "copy", bad_copy)
    if states.any(((state, _)) => state is :longer) { expect_refusal("", ["--shrink"]) }

    report = expect_repair(:folder, "--shrink")
    expect saved_files() == mended and file_counts(report) == (repaired, added, extra)
    expect report.starts_with("the copy is already good") == (repaired + added == 0)
  })
}

test "a file that may not be opened is the school's own, unless the master has it" {
  files = few_files()
  with_folder_server(files, () => {
    put_files(host("school"), "copy", files + [("own", random_bytes(3))])
    on_school(() => file_details.chmod("copy/own", 0))
    expect file_counts(expect_repair(:folder)) == (0, 0, 1)

    name = each("a.txt", "é b")
    on_school(() => {
      io.remove("copy/.hidden/empty")
      file_details.chmod("copy/{name}", 0)
    })

    result = run_repair(:folder)
    expect (result.exit_code, result.stdout) == (1, "") and result.stderr.contains(name)
    on_school(() => { expect not io.exists("copy/.hidden/empty") })
  })
}

test "a copy that has grown past a new master is refused, and is cut with --shrink" {
  file = random_bytes(block_size + 5)
  flag = each("", "--shrink")
  with_server(file, () => {
    write_file("copy", [])
    process = start_relayed(:single, "--retries 5 {flag}")
    play_server(encoded([
      all_due(random_bytes(3 * block_size)),
      :blocks(0, random_bytes(3 * block_size)),
    ]))
    var carried = Carried {}
    relay(edit carried)

    if flag == "" {
      expect process.wait_for_exit(1s) == 1 and process.stderr().contains("has 12288 bytes")
      expect saved_copy("server") == random_bytes(3 * block_size)
    } else {
      expect process.wait_for_exit(1s) == 0 and saved_copy("server") == file
    }
  })
}

// The next tests are about carrying on after a drop. test/drops.py has the ticket's cases.
