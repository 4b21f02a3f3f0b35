// Bytes that are changed on the way, in either direction, or that are in some other protocol.
import sha256
import server/scenarios { close, listen_at, main_host, write_bytes, write_file }
import /share/blocks { block_size }
import /share/wire
import ./helpers/bad_sectors { BadSectors, Sectors }
import ./helpers/messages {
  all_due, digests_of, encoded, garbled, hello_for, hello_for_size, messages, summary, with_crc,
}
import ./helpers/programs {
  put_files, run_repair, saved_copy, saved_files, start_relayed, with_folder_server, with_server,
}
import ./helpers/relay { repair_from_script }
import ./helpers/samples { damaged, few_files, many_blocks, random_bytes, shelves }

with scenarios, Sectors = BadSectors {}

test "a caller with some other protocol, or an impossible size, is sent nothing" {
  with_server(random_bytes(10), () => {
    huge = with_crc([wire.magic, [u8(0xff); 40], [0]])
    unknown_flag = with_crc([wire.magic, [u8(0); 40], [2]])
    earlier_version = concat([each("mend/1\n", "mend/2\n"), [u8(0); 8], sha256.sha256([])])
    last_version = with_crc(["mend/3\n", [u8(0); 41]])
    reply = write_bytes(
      "stranger",
      each(copy "SSH-2.0-OpenSSH\r\n".bytes, earlier_version, last_version, huge, unknown_flag),
      1s,
    )
    expect reply.bytes().is_empty() and reply.is_closed()
  })
}

test "a hello whose size is garbled to 0 doesn't start a download" {
  file = random_bytes(16 * block_size)
  with_server(file, () => {
    var hello = wire.hello(summary(damaged(file, [1])))
    hello[wire.magic.size + 5] ^= 1
    reply = write_bytes("school", hello, 1s)
    expect reply.bytes().size == 0 and reply.is_closed()
  })
}

test "whichever bit of the hello is flipped, nothing is sent, and the school is told to try again" {
  file = random_bytes(16 * block_size)
  bad_copy = damaged(file, [1])
  with_server(file, () => {
    write_file("copy", bad_copy)
    for bit in 0..8 * wire.hello(summary(bad_copy)).size {
      listen_at("near", 9000)
      process = start_relayed(:single)
      var hello = copy write_bytes("near", [], 1s).bytes()
      hello[bit / 8] ^= u8(1 << (bit % 8))
      reply = write_bytes("far", hello, 1s)
      expect reply.bytes().size == 0 and reply.is_closed()

      close("far")
      close("near")
      expect process.wait_for_exit(1s) == 1 and process.stdout() == ""
      expect process.stderr().contains("run the repair again")
      expect saved_copy("server") == bad_copy
    }

    expect run_repair(:single, machine: "server").exit_code == 0 and saved_copy("server") == file
  })
}

test "whichever byte of a folder's hello or holdings is garbled, no block is sent" {
  files = few_files()
  hello = hello_for([])
  holdings = wire.encode_holdings(wire.Holdings { digests: digests_of([]), sizes: [0, 4, none] })
  with_folder_server(files, () => {
    for at in 0..hello.size + holdings.size {
      var sent = hello + holdings
      sent[at] ^= 1
      reply = write_bytes("school", sent, 6m)
      expect reply.is_closed()
        and messages(reply.bytes()).size == if at < hello.size { 0 } else { 2 }
      close("school")
    }
  })
}

test "answers that no copy could give are refused, and no block is sent" {
  file = random_bytes(many_blocks * block_size)
  with_server(file, () => {
    [:question(survey)] =
      messages(write_bytes("liar", hello_for_size(file.size), 1s).bytes()) else panic("no survey")

    // Every group matches, so all is cleared, except for the groups that have no blocks.
    digests = file.chunks(block_size).map(block => blocks.digest(block))
    honest = survey.layers().flat_map(layer => layer.checksums(digests))
    expect honest.has(0)
    lies = wire.encode_checksums(honest.map(sum => max(sum, 1)))
    expect messages(write_bytes("liar", lies, 1s).bytes()) == [:stop(:impossible)]
  })
}

test "one garbled checksum doesn't have most of a good copy sent again" {
  file = random_bytes(many_blocks * block_size)
  with_server(file, () => {
    [:question(survey)] =
      messages(write_bytes("school", hello_for_size(file.size), 1s).bytes()) else panic("no survey")

    digests = file.chunks(block_size).map(block => blocks.digest(block))
    var answers = survey.layers().flat_map(layer => layer.checksums(digests))
    answers[0] ^= 1  // This is the checksum of the whole file.
    sent = messages(write_bytes("school", wire.encode_checksums(answers), 1s).bytes())
    expect sent.sum(message => if message is :blocks(_, bytes) { bytes.size } else { 0 })
      == block_size
    expect sent.last() == :finish(summary(file))
  })
}

test "a garbled answer about names either costs a few more of them, or ends the repair unharmed" {
  files = shelves()[..40]
  answer = each(u8(0), 0xff)  // It says that no group matched, or that all did.
  with_folder_server(files, () => {
    put_files(main_host(), "copy", files[1..])
    listen_at("near", 9000)
    process = start_relayed(:folder)
    check = write_bytes("far", write_bytes("near", [], 5s).bytes(), 1s).bytes()
    var sent = write_bytes("near", check, 1s).bytes().map(_ => answer)
    for _ in 0..2 {
      sent = write_bytes("near", write_bytes("far", sent, 1s).bytes(), 1s).bytes()
    }

    expect process.wait_for_exit(5s) == if answer == 0 { 0 } else { 1 }
    expect saved_files("server") == if answer == 0 { files } else { files[1..] }
  })
}

test "a garbled block number or size neither overwrites, grows nor cuts the copy" {
  file = random_bytes(5 * block_size)
  repair_block: wire.Message = :blocks(2, file.chunk(2, block_size))
  script = each(
    garbled(repair_block, 5, u32(3).be_bytes()),
    garbled(repair_block, 5, u32(1 << 28).be_bytes()),
    garbled(:finish(summary(file)), 5, u64(block_size).be_bytes()),
    garbled(:finish(summary(file)), 5, u64(1 << 40).be_bytes()),
  )
  with_server(file, () => {
    write_file("copy", damaged(file, [2]))
    error = repair_from_script(:single, wire.encode(all_due(file)) + script, "--shrink")
    expect saved_copy("server") == damaged(file, [2])
    expect error.contains("garbled on the way")
    expect run_repair(:single, machine: "server").exit_code == 0 and saved_copy("server") == file
  })
}

test "whichever byte from the server is garbled, only the messages before it take effect" {
  file = random_bytes(2 * block_size + 3)
  bad_copy = concat([damaged(file, [2]), "junk"])
  last_block = encoded([all_due(file), :blocks(2, file[2 * block_size..])])
  var script = concat([last_block, wire.encode(:finish(summary(file)))])
  at = each(0..script.size)
  script[at] ^= each(u8(0x01), 0x20)
  with_server(file, () => {
    write_file("copy", bad_copy)
    _ = repair_from_script(:single, script, "--shrink")
    expect saved_copy("server")
      == if at < last_block.size { bad_copy } else { concat([file, "junk"]) }
  })
}
