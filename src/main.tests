// These tests run the real server on a simulated network, disk and clock. Some play the school's
// part byte by byte, and the others run its real program on another machine.
import crc
import file_details
import io
import sha256
import server/scenarios { close, host, listen_at, main_host, write_bytes, write_file }
import /share/blocks { block_size }
import /share/catalog
import /share/wire
import ./scenes/helpers/bad_sectors { BadSectors, Sectors }
import ./scenes/helpers/messages {
  all_due, all_due_in, announcing, contents_of, digests_of, encoded, entries_of, garbled, hello_for,
  hello_for_size, messages, names_of, summary,
}
import ./scenes/helpers/programs {
  expect_refusal, expect_repair, figure, file_counts, on_school, put_files, repair_file, run_repair,
  saved_copy, saved_files, shrink_if_longer, spoil, start_relayed, with_folder_server, with_server,
}
import ./scenes/helpers/relay { Carried, play_server, relay, repair_from_script }
import ./scenes/helpers/samples {
  DrawnFolder, FileStates, Files, damaged, draw_folder, few_files, full_size, many_blocks,
  random_bytes, shelves,
}

with scenarios, Sectors = BadSectors {}

fn with_crc(parts: [[u8]]) -> List<u8> {
  bytes = concat(parts)
  concat([bytes, crc.crc32(0, bytes).be_bytes()])
}

test "a good copy gets only the final check" {
  file = random_bytes(3 * block_size)
  with_server(file, () => {
    whole_file = concat([[0, 0, 0, 0, 0, 0, 0x30, 0], sha256.sha256(file)])
    reply = write_bytes("school", with_crc(["mend/4\n", whole_file, [0]]), 1s)
    expect reply.bytes() == with_crc([['F', 0, 0, 0, 40], whole_file])
    expect reply.is_closed()
  })
}

test "an empty copy gets every block, and then the final check" {
  file = random_bytes(17 * block_size + 5)
  with_server(file, () => {
    expect write_bytes("school", wire.hello(summary([])), 1s).bytes() == concat([
      with_crc([['D', 0, 0, 0, 42, 0, 0, 0, 0, 0, 1, 0x10, 5], sha256.sha256(file), [0, 1]]),
      with_crc([['B', 0, 1, 0, 4, 0, 0, 0, 0], file[..16 * block_size]]),
      with_crc([['B', 0, 0, 0x10, 9, 0, 0, 0, 16], file[16 * block_size..]]),
      wire.encode(:finish(summary(file))),
    ])
  })
}

test "a caller with some other protocol, or an impossible size, is sent nothing" {
  with_server(random_bytes(10), () => {
    huge = with_crc([wire.magic, [u8(0xff); 40], [0]])
    unknown_flag = with_crc([wire.magic, [u8(0); 40], [2]])
    earlier_version = concat([each("mend/1\n", "mend/2\n"), [u8(0); 8], sha256.sha256([])])
    last_version = with_crc(["mend/3\n", [u8(0); 41]])
    reply = write_bytes(
      "stranger",
      each(copy "SSH-2.0-OpenSSH\r\n".bytes, earlier_version, last_version, huge, unknown_flag),
      1s,
    )
    expect reply.bytes().is_empty() and reply.is_closed()
  })
}

test "a hello whose size is garbled to 0 doesn't start a download" {
  file = random_bytes(16 * block_size)
  with_server(file, () => {
    var hello = wire.hello(summary(damaged(file, [1])))
    hello[wire.magic.size + 5] ^= 1
    reply = write_bytes("school", hello, 1s)
    expect reply.bytes().size == 0 and reply.is_closed()
  })
}

test "a copy of any size becomes the master" {
  sizes = [0, 1, block_size, 3 * block_size - 1, 3 * block_size + 1]
  longest = random_bytes(3 * block_size + 1)
  file = longest[..sizes[each(0..5)]]
  with_server(file, () => {
    for size in sizes {
      _ = repair_file(longest[..size], file, flags: shrink_if_longer(longest[..size], file))
    }
  })
}

test "a good copy costs about a hundred bytes" {
  file = random_bytes(5 * block_size)
  with_server(file, () => {
    expect repair_file(file, file).lines() == [
      "the copy is already good",
      "blocks replaced: 0",
      "rounds of questions: 0",
      "bytes sent: 52",
      "bytes received: 49",
    ]
  })
}

test "a mistyped name doesn't start a download" {
  with_server(random_bytes(10), () => {
    expect run_repair(:single).exit_code == 1
    expect host("school").read_file("copy") is none
  })
}

test "a few bad blocks are repaired for far less than a list of checksums" {
  file = random_bytes(many_blocks * block_size - 7)
  with_server(file, () => {
    report = repair_file(damaged(file, [0, 500, many_blocks - 1]), file)
    expect figure(report, "blocks replaced") == 3 and figure(report, "rounds of questions") == 2
    expect figure(report, "bytes sent") < 800
    expect figure(report, "bytes received") < 3 * block_size + 300
  })
}

test "a copy that's cut short or too long gets only what it lacks" {
  file = random_bytes(8 * block_size)
  with_server(file, () => {
    expect figure(repair_file(file[..5 * block_size + 9], file), "blocks replaced") == 3
    expect figure(repair_file(concat([file, "junk"]), file, flags: "--shrink"), "blocks replaced")
      == 0
    expect figure(repair_file(damaged(file, [1])[..7 * block_size], file), "blocks replaced") == 2
  })
}

test "a half-copied or empty master doesn't cut a copy, or change it at all" {
  file = random_bytes(full_size)
  master_size = each(full_size / 2, 0)
  with_server(file[..master_size], () => {
    host("school").write_file("copy", damaged(file, [5]))
    result = run_repair(:single)
    expect (result.exit_code, result.stdout) == (1, "")
    expect ["67108864", " {master_size}", "--shrink"].all(word => result.stderr.contains(word))
    expect saved_copy() == damaged(file, [5])
  })
}

test "a copy that's one byte too long is refused, and is cut with --shrink" {
  file = random_bytes(full_size)
  too_long = concat([file, "x"])
  with_server(file, () => {
    host("school").write_file("copy", too_long)
    expect run_repair(:single).exit_code == 1 and saved_copy() == too_long
    expect figure(repair_file(too_long, file, flags: "--shrink"), "blocks replaced") == 0
    expect run_repair(:single, "--shrink").stdout.starts_with("the copy is already good")
  })
}

test "a copy that's too long, and mayn't be cut, is sent the final check and nothing else" {
  file = random_bytes(3 * block_size)
  with_server(file, () => {
    reply = write_bytes("school", hello_for_size(file.size + 1), 1s)
    expect messages(reply.bytes()) == [:finish(summary(file))] and reply.is_closed()
  })
}

test "--shrink does nothing for a copy that isn't longer" {
  file = random_bytes(3 * block_size)
  with_server(file, () => {
    for bad_copy in [copy file, damaged(file, [1]), copy file[..block_size + 9]] {
      expect repair_file(bad_copy, file, flags: "--shrink") == repair_file(bad_copy, file)
    }
  })
}

test "a copy that's all bad is downloaded" {
  file = random_bytes(many_blocks * block_size)
  with_server(file, () => {
    report = repair_file(List.filled(file.size, u8(0)), file)
    expect figure(report, "blocks replaced") == many_blocks
    expect figure(report, "rounds of questions") == 2
  })
}

test "answers that no copy could give are refused, and no block is sent" {
  file = random_bytes(many_blocks * block_size)
  with_server(file, () => {
    [:question(survey)] =
      messages(write_bytes("liar", hello_for_size(file.size), 1s).bytes()) else panic("no survey")

    // Every group matches, so all is cleared, except for the groups that have no blocks.
    digests = file.chunks(block_size).map(block => blocks.digest(block))
    honest = survey.layers().flat_map(layer => layer.checksums(digests))
    expect honest.has(0)
    lies = wire.encode_checksums(honest.map(sum => max(sum, 1)))
    expect messages(write_bytes("liar", lies, 1s).bytes()) == [:stop(:impossible)]
  })
}

test "one garbled checksum doesn't have most of a good copy sent again" {
  file = random_bytes(many_blocks * block_size)
  with_server(file, () => {
    [:question(survey)] =
      messages(write_bytes("school", hello_for_size(file.size), 1s).bytes()) else panic("no survey")

    digests = file.chunks(block_size).map(block => blocks.digest(block))
    var answers = survey.layers().flat_map(layer => layer.checksums(digests))
    answers[0] ^= 1  // This is the checksum of the whole file.
    sent = messages(write_bytes("school", wire.encode_checksums(answers), 1s).bytes())
    expect sent.sum(message => if message is :blocks(_, bytes) { bytes.size } else { 0 })
      == block_size
    expect sent.last() == :finish(summary(file))
  })
}

test "damage that was missed, or a wrong block from the server, fails the final check" {
  file = random_bytes(2 * block_size)
  wrong = encoded([all_due(file), :blocks(0, damaged(file, [0])[..block_size])])
  script = concat([each(List<u8>(), wrong), wire.encode(:finish(summary(file)))])
  with_server(file, () => {
    write_file("copy", damaged(file, [0]))
    expect repair_from_script(:single, script).contains("failed the whole-file check")
  })
}

test "a final check for a shorter file takes no byte from the copy, even if it's right" {
  file = random_bytes(2 * block_size + 3)
  size = each(0, 1, block_size, 2 * block_size, file.size - 1)
  with_server(file, () => {
    write_file("copy", file)
    expect repair_from_script(:single, wire.encode(:finish(summary(file[..size]))))
      .contains("--shrink")
    expect saved_copy("server") == file
  })
}

test "a garbled block number or size neither overwrites, grows nor cuts the copy" {
  file = random_bytes(5 * block_size)
  repair_block: wire.Message = :blocks(2, file.chunk(2, block_size))
  script = each(
    garbled(repair_block, 5, u32(3).be_bytes()),
    garbled(repair_block, 5, u32(1 << 28).be_bytes()),
    garbled(:finish(summary(file)), 5, u64(block_size).be_bytes()),
    garbled(:finish(summary(file)), 5, u64(1 << 40).be_bytes()),
  )
  with_server(file, () => {
    write_file("copy", damaged(file, [2]))
    error = repair_from_script(:single, wire.encode(all_due(file)) + script, "--shrink")
    expect saved_copy("server") == damaged(file, [2])
    expect error.contains("garbled on the way")
    expect run_repair(:single, machine: "server").exit_code == 0 and saved_copy("server") == file
  })
}

test "whichever byte from the server is garbled, only the messages before it take effect" {
  file = random_bytes(2 * block_size + 3)
  bad_copy = concat([damaged(file, [2]), "junk"])
  last_block = encoded([all_due(file), :blocks(2, file[2 * block_size..])])
  var script = concat([last_block, wire.encode(:finish(summary(file)))])
  at = each(0..script.size)
  script[at] ^= each(u8(0x01), 0x20)
  with_server(file, () => {
    write_file("copy", bad_copy)
    _ = repair_from_script(:single, script, "--shrink")
    expect saved_copy("server")
      == if at < last_block.size { bad_copy } else { concat([file, "junk"]) }
  })
}

test "whichever bit of the hello is flipped, nothing is sent, and the school is told to try again" {
  file = random_bytes(16 * block_size)
  bad_copy = damaged(file, [1])
  with_server(file, () => {
    write_file("copy", bad_copy)
    for bit in 0..8 * wire.hello(summary(bad_copy)).size {
      listen_at("near", 9000)
      process = start_relayed(:single)
      var hello = copy write_bytes("near", [], 1s).bytes()
      hello[bit / 8] ^= u8(1 << (bit % 8))
      reply = write_bytes("far", hello, 1s)
      expect reply.bytes().size == 0 and reply.is_closed()

      close("far")
      close("near")
      expect process.wait_for_exit(1s) == 1 and process.stdout() == ""
      expect process.stderr().contains("run the repair again")
      expect saved_copy("server") == bad_copy
    }

    expect run_repair(:single, machine: "server").exit_code == 0 and saved_copy("server") == file
  })
}

test "a block isn't written before the server has said what's due, or past the master's end" {
  file = random_bytes(2 * block_size)
  script = each(encoded([:blocks(0, file)]), encoded([all_due(file), :blocks(1, file)]))
  with_server(file, () => {
    write_file("copy", [])
    expect repair_from_script(:single, script).contains("isn't in this protocol")
    expect saved_copy("server").is_empty()
  })
}

test "a school with a file is told that the server has a folder" {
  with_folder_server(few_files(), () => {
    host("school").write_file("copy", random_bytes(5))
    result = run_repair(:single, each("", "--shrink"))
    expect (result.exit_code, result.stdout) == (1, "") and saved_copy() == random_bytes(5)
    expect result.stderr.contains("the server has a folder")
  })
}

test "a good folder gets only the two checks" {
  files = few_files()
  with_folder_server(files, () => {
    reply = write_bytes("school", hello_for(files), 1s)
    expect messages(reply.bytes()) == [:names_end(names_of(files)), :finish(contents_of(files))]
    expect reply.is_closed()
  })
}

test "an empty folder gets the names, and then each file's blocks by themselves" {
  files = few_files()
  with_folder_server(files, () => {
    expect messages(write_bytes("school", hello_for([]), 1s).bytes()) == [
      :names(names_of(files), catalog.encode_entries(entries_of(files))),
      :names_end(names_of(files)),
    ]

    held = wire.Holdings { digests: digests_of([]), sizes: [none, none, none] }
    expect messages(write_bytes("school", wire.encode_holdings(held), 1s).bytes()) == [
      all_due_in(files),
      :blocks(0, files[1].1),
      :blocks(1, files[2].1),
      :finish(contents_of(files)),
    ]
  })
}

test "whichever byte of a folder's hello or holdings is garbled, no block is sent" {
  files = few_files()
  hello = hello_for([])
  held = wire.encode_holdings(wire.Holdings { digests: digests_of([]), sizes: [0, 4, none] })
  with_folder_server(files, () => {
    for at in 0..hello.size + held.size {
      var sent = hello + held
      sent[at] ^= 1
      reply = write_bytes("school", sent, 6m)
      expect reply.is_closed()
        and messages(reply.bytes()).size == if at < hello.size { 0 } else { 2 }
      close("school")
    }
  })
}

test "a good folder costs no question, and under 200 bytes" {
  files = each(few_files(), few_files()[..1])
  with_folder_server(files, () => {
    put_files(host("school"), "copy", files)
    expect expect_repair(:folder).lines() == [
      "the copy is already good",
      "blocks replaced: 0",
      "rounds of questions: 0",
      "bytes sent: 91",
      "bytes received: 98",
      "files repaired: 0",
      "files added: 0",
      "extra files: 0",
    ]
  })
}

test "a school gives a file or a folder, and the folder has to exist" {
  with_folder_server(few_files(), () => {
    expect run_repair(:folder, "--file copy").exit_code == 2
    expect host("school").run_command("--server server:8090", program: "repair").exit_code == 2
    expect run_repair(:folder).exit_code == 1
    on_school(() => { expect not io.exists("copy") })
  })
}

test "a school with a folder is told that the server has a file" {
  with_server(random_bytes(5), () => {
    put_files(host("school"), "copy", few_files())
    result = run_repair(:folder, each("", "--shrink"))
    expect (result.exit_code, result.stdout) == (1, "") and saved_files() == few_files()
    expect result.stderr.contains("the server has a single file")
  })
}

fn add_other_things() {
  io.save("outside", "secret")
  io.make_folders("library/empty")
  file_details.make_pipe("library/pipe", 0o600)
  file_details.make_symlink("../outside", "library/link")
}

test "an empty folder gets just the regular files, and an empty file is added like any other" {
  with_folder_server(
    few_files(),
    () => add_other_things(),
    () => {
      put_files(host("school"), "copy", [])
      first = expect_repair(:folder)
      expect figure(first, "blocks replaced") == 3 and file_counts(first) == (0, 3, 0)
      expect saved_files() == few_files()
      on_school(() => { expect io.list_names("copy") == [".hidden", "a.txt", "é b"] })

      on_school(() => io.remove("copy/.hidden/empty"))
      second = expect_repair(:folder)
      expect second.starts_with("the copy is repaired") and saved_files() == few_files()
      expect figure(second, "blocks replaced") == 0 and file_counts(second) == (0, 1, 0)
    },
  )
}

test "missing, short and damaged files are mended, and the school's own is left alone" {
  files = shelves()
  with_folder_server(files, () => {
    own: Files = [("notes.txt", copy "mine".bytes)]
    put_files(host("school"), "copy", own + files)
    on_school(() => {
      io.remove("copy/s050/f05000.bin")
      io.open_to_write("copy/s100/f10000.bin").resize(5000)
      spoil("s150/f15000.bin")
    })

    first = expect_repair(:folder)
    expect file_counts(first) == (2, 1, 1) and figure(first, "blocks replaced") == 4
    expect saved_files() == own + files

    second = expect_repair(:folder, "--shrink")
    expect second.starts_with("the copy is already good") and file_counts(second) == (0, 0, 1)
    expect saved_files() == own + files
    expect figure(second, "bytes received") < names_of(files).size / 8
  })
}

test "a file that's too long has the whole folder refused, and is cut with --shrink" {
  files = shelves()
  with_folder_server(files, () => {
    put_files(host("school"), "copy", files[1..])
    on_school(() => {
      io.open_to_write("copy/s000/f00001.bin").write_at(8192, "x")
      io.open_to_write("copy/s199/f19901.bin").write_at(8192, "x")
    })

    expect_refusal("", ["s000/f00001.bin", "8193", "8192", "--shrink"])
    expect file_counts(expect_repair(:folder, "--shrink")) == (2, 1, 0) and saved_files() == files
  })
}

test "a link on the way to a file has the whole folder refused" {
  files = shelves()
  with_folder_server(files, () => {
    put_files(host("school"), "copy", files)
    on_school(() => {
      io.remove_tree("copy/s007")
      io.make_folders("outside")
      file_details.make_symlink("../outside", "copy/s007")
      spoil("s000/f00000.bin")
    })

    expect_refusal(each("", "--shrink"), ["s007"])
    expect saved_files(top: "outside").is_empty()
  })
}

test "no name from the server has anything written outside the folder" {
  name = each("../x", "/here/x", "s007/x", "a/../../x", "../outside/x", "link", "", ".")
  bytes = each(copy "evil".bytes, [])
  with_server([], () => {
    put_files(main_host(), "outside", [])
    put_files(main_host(), "copy", [])
    main_host().run_function(() => {
      file_details.make_symlink("../outside", "copy/s007")
      file_details.make_symlink("../x", "copy/link")
    })

    before = saved_files("server", ".")
    script = announcing([(name, bytes)]) + [:blocks(0, bytes), :finish(summary([]))]
    sent = encoded(script.filter(message => message != :blocks(0, [])))
    _ = repair_from_script(:folder, sent, "--shrink")
    expect saved_files("server", ".") == before
  })
}

test "a block has to be a whole one of a file that was announced" {
  files = few_files()
  stray: wire.Message = each(
    :blocks(3, "x"),
    :blocks(0, []),
    :blocks(0, "1234"),
    :blocks(0, "123456"),
    :blocks(1, random_bytes(2 * block_size)),
  )
  with_server([], () => {
    put_files(main_host(), "copy", files)
    script = encoded([:names_end(names_of(files)), all_due_in(files), stray])
    expect repair_from_script(:folder, script).contains("garbled")
      and saved_files("server") == files
  })
}

test "names that don't add up to the server's check of them have nothing written" {
  files = few_files()
  with_server([], () => {
    put_files(main_host(), "copy", [])
    script = encoded([
      announcing(files[2..])[0],
      :names_end(names_of(files)),
      all_due_in(files),
      :blocks(0, files[2].1),
    ])
    expect repair_from_script(:folder, script).contains("garbled")
      and saved_files("server").is_empty()
  })
}

test "a garbled answer about names either costs a few more of them, or ends the repair unharmed" {
  files = shelves()[..40]
  answer = each(u8(0), 0xff)  // It says that no group matched, or that all did.
  with_folder_server(files, () => {
    put_files(main_host(), "copy", files[1..])
    listen_at("near", 9000)
    process = start_relayed(:folder)
    check = write_bytes("far", write_bytes("near", [], 5s).bytes(), 1s).bytes()
    var sent = write_bytes("near", check, 1s).bytes().map(_ => answer)
    for _ in 0..2 {
      sent = write_bytes("near", write_bytes("far", sent, 1s).bytes(), 1s).bytes()
    }

    expect process.wait_for_exit(5s) == if answer == 0 { 0 } else { 1 }
    expect saved_files("server") == if answer == 0 { files } else { files[1..] }
  })
}

test "a file that the server leaves out, or gets wrong, fails the final check" {
  files = few_files()
  blocks_sent: List<wire.Message> = each([], [:blocks(0, "wrong")])
  with_server([], () => {
    put_files(main_host(), "copy", [files[0], files[2]])
    script = announcing(files) + blocks_sent + [:finish(contents_of(files))]
    _ = repair_from_script(:folder, encoded(script))
  })
}

test "a good file that can only be read isn't written to, though its blocks are sent" {
  files = few_files()
  with_folder_server(files, () => {
    put_files(host("school"), "copy", files)
    on_school(() => {
      file_details.chmod("copy/é b/c.bin", 0o444)
      spoil("a.txt")
    })

    report = expect_repair(:folder)
    expect figure(report, "blocks replaced") == 3 and file_counts(report) == (1, 0, 0)
    expect saved_files() == files
  })
}

test "whatever state each file is in, the folder ends up with the master's and its own" (
  states: FileStates,
) {
  DrawnFolder { master_files, bad_copy, mended } =
    draw_folder(states, i => ["a.b", "a/b", "a/c/d", "b"][i / 3] + "{i}")
  repaired = bad_copy.count(file => not mended.has(file))
  added = states.count(((state, _)) => state is :missing)
  extra = states.count(((state, _)) => state is :own)

  if master_files.is_empty() { return }  // The server refuses such a folder.
  with_folder_server(master_files, () => {
    put_files(host("school"), "copy", bad_copy)
    if states.any(((state, _)) => state is :longer) { expect_refusal("", ["--shrink"]) }

    report = expect_repair(:folder, "--shrink")
    expect saved_files() == mended and file_counts(report) == (repaired, added, extra)
    expect report.starts_with("the copy is already good") == (repaired + added == 0)
  })
}

test "a file that may not be opened is the school's own, unless the master has it" {
  files = few_files()
  with_folder_server(files, () => {
    put_files(host("school"), "copy", files + [("own", random_bytes(3))])
    on_school(() => file_details.chmod("copy/own", 0))
    expect file_counts(expect_repair(:folder)) == (0, 0, 1)

    name = each("a.txt", "é b")
    on_school(() => {
      io.remove("copy/.hidden/empty")
      file_details.chmod("copy/{name}", 0)
    })

    result = run_repair(:folder)
    expect (result.exit_code, result.stdout) == (1, "") and result.stderr.contains(name)
    on_school(() => { expect not io.exists("copy/.hidden/empty") })
  })
}

test "a copy that has grown past a new master is refused, and is cut with --shrink" {
  file = random_bytes(block_size + 5)
  flag = each("", "--shrink")
  with_server(file, () => {
    write_file("copy", [])
    process = start_relayed(:single, "--retries 5 {flag}")
    play_server(encoded([
      all_due(random_bytes(3 * block_size)),
      :blocks(0, random_bytes(3 * block_size)),
    ]))
    var carried = Carried {}
    relay(edit carried)

    if flag == "" {
      expect process.wait_for_exit(1s) == 1 and process.stderr().contains("has 12288 bytes")
      expect saved_copy("server") == random_bytes(3 * block_size)
    } else {
      expect process.wait_for_exit(1s) == 0 and saved_copy("server") == file
    }
  })
}

// The next tests are about carrying on after a drop. test/drops.py has the ticket's cases.
