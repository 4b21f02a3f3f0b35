// What crosses the link in a repair that goes well, byte by byte and in total.
import sha256
import server/scenarios { write_bytes }
import /share/blocks { block_size }
import /share/catalog
import /share/wire
import ./helpers/bad_sectors { BadSectors, Sectors }
import ./helpers/messages {
  all_due_in, contents_of, digests_of, entries_of, hello_for, messages, names_of, summary, with_crc,
}
import ./helpers/programs {
  Shape, expect_repair, figure, put_copy, repair_file, saved_library, with_folder_server,
  with_master, with_server,
}
import ./helpers/samples { Files, book, damaged, few_files, many_blocks, random_bytes }

with scenarios, Sectors = BadSectors {}

test "a good copy gets only the final check" {
  file = random_bytes(3 * block_size)
  with_server(file, () => {
    whole_file = concat([[0, 0, 0, 0, 0, 0, 0x30, 0], sha256.sha256(file)])
    reply = write_bytes("school", with_crc(["mend/4\n", whole_file, [0]]), 1s)
    expect reply.bytes() == with_crc([['F', 0, 0, 0, 40], whole_file])
    expect reply.is_closed()
  })
}

test "an empty copy gets every block, and then the final check" {
  file = random_bytes(17 * block_size + 5)
  with_server(file, () => {
    expect write_bytes("school", wire.hello(summary([])), 1s).bytes() == concat([
      with_crc([['D', 0, 0, 0, 42, 0, 0, 0, 0, 0, 1, 0x10, 5], sha256.sha256(file), [0, 1]]),
      with_crc([['B', 0, 1, 0, 4, 0, 0, 0, 0], file[..16 * block_size]]),
      with_crc([['B', 0, 0, 0x10, 9, 0, 0, 0, 16], file[16 * block_size..]]),
      wire.encode(:finish(summary(file))),
    ])
  })
}

test "a good folder gets only the two checks" {
  files = few_files()
  with_folder_server(files, () => {
    reply = write_bytes("school", hello_for(files), 1s)
    expect messages(reply.bytes()) == [:names_end(names_of(files)), :finish(contents_of(files))]
    expect reply.is_closed()
  })
}

test "an empty folder gets the names, and then each file's blocks by themselves" {
  files = few_files()
  with_folder_server(files, () => {
    expect messages(write_bytes("school", hello_for([]), 1s).bytes()) == [
      :names(names_of(files), catalog.encode_entries(entries_of(files))),
      :names_end(names_of(files)),
    ]

    holdings = wire.Holdings { digests: digests_of([]), sizes: [none, none, none] }
    expect messages(write_bytes("school", wire.encode_holdings(holdings), 1s).bytes()) == [
      all_due_in(files),
      :blocks(0, files[1].1),
      :blocks(1, files[2].1),
      :finish(contents_of(files)),
    ]
  })
}

test "a good copy costs no question, and under 200 bytes" {
  shape = each(Shape.all)
  (files, last_lines): (Files, List<Str>) = match shape {
    :single => (book(random_bytes(5 * block_size)), ["bytes sent: 52", "bytes received: 49"])
    :folder => (
      each(few_files(), few_files()[..1]),
      [
        "bytes sent: 91", "bytes received: 98", "files repaired: 0", "files added: 0",
        "extra files: 0",
      ],
    )
  }

  with_master(shape, files, () => {
    put_copy(shape, files)
    expect expect_repair(shape).lines()
      == ["the copy is already good", "blocks replaced: 0", "rounds of questions: 0"] + last_lines
    expect saved_library(shape) == files
  })
}

test "a few bad blocks are repaired for far less than a list of checksums" {
  file = random_bytes(many_blocks * block_size - 7)
  with_server(file, () => {
    report = repair_file(damaged(file, [0, 500, many_blocks - 1]), file)
    expect figure(report, "blocks replaced") == 3 and figure(report, "rounds of questions") == 2
    expect figure(report, "bytes sent") < 800
    expect figure(report, "bytes received") < 3 * block_size + 300
  })
}

test "a copy that's cut short or too long gets only what it lacks" {
  file = random_bytes(8 * block_size)
  with_server(file, () => {
    expect figure(repair_file(file[..5 * block_size + 9], file), "blocks replaced") == 3
    expect figure(repair_file(concat([file, "junk"]), file, flags: "--shrink"), "blocks replaced")
      == 0
    expect figure(repair_file(damaged(file, [1])[..7 * block_size], file), "blocks replaced") == 2
  })
}

test "a copy that's all bad is downloaded" {
  file = random_bytes(many_blocks * block_size)
  with_server(file, () => {
    report = repair_file(List.filled(file.size, u8(0)), file)
    expect figure(report, "blocks replaced") == many_blocks
    expect figure(report, "rounds of questions") == 2
  })
}
