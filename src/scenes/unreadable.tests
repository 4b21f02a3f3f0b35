// Blocks that a disk can't read.
import file_details
import system { FsError }
import server/scenarios { host, listen_at, run_command, write_bytes, write_file }
import /share/blocks { Summary, block_size }
import /share/wire
import /src/main as server_program
import ./helpers/bad_sectors {
  BadSectors, Sectors, WornDisk, bad_disk_error, disk_warning, sectors_of,
}
import ./helpers/messages { all_due, all_due_in, contents_of, encoded, names_of, summary }
import ./helpers/programs {
  Shape, expect_repair, figure, file_counts, on_school, put_copy, put_files, run_repair, saved_copy,
  saved_files, server_arguments, start_relayed, with_folder_server, with_master, with_server,
}
import ./helpers/relay { Carried, greet_school, relay }
import ./helpers/samples {
  BlockState, BlockStates, Files, book, damaged, few_files, full_size, numbers_of, random_bytes,
  shelves,
}

with scenarios, Sectors = BadSectors {}

test "a bad sector is mended along with other damage, and the disk is reported just that once" {
  file = random_bytes(full_size)
  with_server(file, () => {
    host("school").write_file("copy", damaged(file, [9000]))
    Sectors.spoil([1220])
    first = run_repair(:single)
    expect first.exit_code == 0 and saved_copy() == file
    expect first.stdout.ends_with("\nunreadable blocks: 1\n")
      and first.stderr.contains(disk_warning)
    expect figure(first.stdout, "bytes received") < 30_000

    second = run_repair(:single)
    expect second.stdout.starts_with("the copy is already good")
    expect not second.stdout.contains("unreadable") and second.stderr == ""
  })
}

test "whatever a bad sector holds and wherever it is, just the bad blocks are written" (
  first: BlockState,
  middle: BlockStates,
  last: BlockState,
  is_blank: Bool,
  has_short_end: Bool,
) {
  states = [first] + middle + [last]
  size = states.size * block_size - if has_short_end { 7 } else { 0 }
  file = if is_blank { List.filled(size, u8(0)) } else { random_bytes(size) }
  with_server(file, () => {
    host("school").write_file("copy", damaged(file, numbers_of(states, [:changed])))
    Sectors.spoil(numbers_of(states, [:unreadable]))
    Sectors.spoil_once(numbers_of(states, [:weak]))
    result = run_repair(:single)
    expect result.exit_code == 0 and saved_copy() == file
    expect Sectors.blocks_written() == numbers_of(states, [:changed, :unreadable, :weak])

    unread = numbers_of(states, [:unreadable, :weak]).size
    expect result.stdout.lines()[5..]
      == if unread > 0 { ["unreadable blocks: {unread}"] } else { [] }
    expect result.stderr.contains(disk_warning) == (unread > 0)
  })
}

test "a bad sector in a file of zeros is written, and fails the repair if it still can't be read" {
  file = List.filled(full_size, u8(0))
  stays_bad = each(false, true)
  with_server(file, () => {
    host("school").write_file("copy", file)
    if stays_bad { Sectors.ruin(7, :other) } else { Sectors.spoil([7]) }
    result = run_repair(:single)
    expect Sectors.blocks_written().has(7) and result.stderr.contains(disk_warning)
    if stays_bad {
      expect (result.exit_code, result.stdout) == (1, "") and result.stderr.contains(bad_disk_error)
    } else {
      expect result.exit_code == 0 and result.stdout.starts_with("the copy is repaired")
    }
  })
}

test "a folder's bad sectors are mended, and a subfolder that may not be opened is passed over" {
  files = shelves()
  with_folder_server(files, () => {
    put_files(host("school"), "copy", files + [("lost+found/x", random_bytes(3))])
    on_school(() => file_details.chmod("copy/lost+found", 0))
    bad = sectors_of("s001/f00100.bin", [0]) + sectors_of("s002/f00200.bin", [1])
    Sectors.spoil(bad)

    first = run_repair(:folder)
    expect first.exit_code == 0 and first.stderr.contains(disk_warning)
    expect first.stdout.lines()[5..]
      == ["files repaired: 2", "files added: 0", "extra files: 0", "unreadable blocks: 2"]
    expect Sectors.blocks_written() == bad and saved_files() == files
    expect figure(expect_repair(:folder), "rounds of questions") == 0
  })
}

test "a bad sector that the master ends in is mended when the copy is cut, and so is one past it" {
  longer = random_bytes(5 * block_size)
  file = longer[..2 * block_size + each(1, block_size - 1, block_size)]
  with_server(file, () => {
    host("school").write_file("copy", longer)
    Sectors.spoil([2, 3])
    expect run_repair(:single).stderr.contains("--shrink") and Sectors.blocks_written().is_empty()

    result = run_repair(:single, "--shrink")
    expect result.exit_code == 0 and result.stdout.ends_with("\nunreadable blocks: 2\n")
    expect Sectors.blocks_written() == [2] and saved_copy() == file
  })
}

test "a bad sector that one of the master's files ends in is mended, unless it stays bad" {
  longer = random_bytes(4 * block_size)
  files: Files = [("a", random_bytes(3)), ("b", longer[..block_size + 1])]
  stays_bad = each(false, true)
  with_folder_server(files, () => {
    put_files(host("school"), "copy", [files[0], ("b", longer)])
    bad = sectors_of("b", [1, 3])
    Sectors.spoil(bad)
    if stays_bad { Sectors.ruin(bad[0], :other) }

    result = run_repair(:folder, "--shrink")
    expect result.exit_code == if stays_bad { 1 } else { 0 }
    expect result.stderr.contains(bad_disk_error) == stays_bad
    expect Sectors.blocks_written() == [bad[0]] and saved_files() == files
  })
}

test "4,096 unreadable blocks are mended" {
  file = random_bytes(full_size)
  numbers = List.filled_by(4096, i => 100 + i)
  with_server(file, () => {
    host("school").write_file("copy", file)
    Sectors.spoil(numbers)
    result = run_repair(:single)
    expect result.exit_code == 0 and result.stdout.ends_with("\nunreadable blocks: 4096\n")
    expect Sectors.blocks_written() == numbers and saved_copy() == file
  })
}

test "4,097 unreadable blocks end the repair before it connects" {
  with_server([], () => {
    write_file("copy", random_bytes(full_size))
    Sectors.spoil(List.filled_by(4097, i => 100 + i))
    listen_at("near", 9000)
    result = run_command("--server 127.0.0.1:9000 --file copy --shrink", program: "repair")
    expect (result.exit_code, result.stdout) == (1, "") and result.stderr.contains(bad_disk_error)
    expect Sectors.blocks_written().is_empty() and saved_copy("server") == random_bytes(full_size)

    heard = write_bytes("near", [], 1s)
    expect heard.bytes().is_empty() and not heard.is_closed()
  })
}

test "the school's own files count toward the 4,096 unreadable blocks, and are left as they are" {
  files: Files = [("a", random_bytes(block_size)), ("z", random_bytes(block_size))]
  own_bad_blocks = each(4094, 4095)
  with_folder_server(files, () => {
    put_files(host("school"), "copy", files + [("own", random_bytes(4095 * block_size))])
    mendable = sectors_of("a", [0]) + sectors_of("z", [0])
    Sectors.spoil(mendable + sectors_of("own", List.filled_by(own_bad_blocks, block => block)))
    result = run_repair(:folder)
    if own_bad_blocks == 4095 {
      expect (result.exit_code, result.stdout) == (1, "") and result.stderr.contains(bad_disk_error)
      expect Sectors.blocks_written().is_empty()
    } else {
      expect result.exit_code == 0 and result.stdout.ends_with("\nunreadable blocks: 4096\n")
      expect file_counts(result.stdout) == (2, 0, 1) and Sectors.blocks_written() == mendable
    }
  })
}

test "a read that fails in some other way isn't taken for a bad sector" {
  file = random_bytes(3 * block_size)
  with_server(file, () => {
    host("school").write_file("copy", damaged(file, [2]))
    Sectors.ruin(1, each(FsError.denied, :busy, :invalid))
    result = run_repair(:single)
    expect (result.exit_code, result.stdout) == (1, "") and not result.stderr.contains("the disk")
    expect saved_copy() == damaged(file, [2])
  })
}

// An honest server leaves one out only if a check matches by chance.
test "a block that failed once isn't taken for good if the server leaves it out" {
  shape = each(Shape.all)
  file = random_bytes(3 * block_size)
  as_read = Summary { ..summary(file[..block_size] + file[2 * block_size..]), size: file.size }
  files = if shape is :single { book(file) } else { few_files() }
  script: List<wire.Message> = match shape {
    :single => {
      others: List<wire.Message> = each([], [:blocks(0, file[..block_size])], [:blocks(1, [])])
      [all_due(file)] + others + [:finish(each(summary(file), as_read))]
    }
    :folder => [
      :names_end(names_of(files)),
      all_due_in(files),
      :blocks(1, files[2].1[..block_size]),
      :finish(contents_of(files)),
    ]
  }

  with_server([], () => {
    put_copy(shape, files, "server")
    Sectors.spoil_once(if shape is :single { [1] } else { sectors_of("é b/c.bin", [1], "server") })
    (process, hello) = greet_school(shape)
    if shape is :single { expect hello == wire.hello(as_read) }

    _ = write_bytes("near", encoded(script), 1s)
    expect process.wait_for_exit(1s) == 1 and process.stdout() == ""
    block = if shape is :single { "block 1" } else { `block 1 of "é b/c.bin"` }
    expect process.stderr().contains("{block} couldn't be read, and wasn't replaced")
  })
}

test "a block that failed once is still replaced after a drop, and is reported once" {
  shape = each(Shape.all)
  files: Files = if shape is :single { book(random_bytes(40 * block_size)) } else { shelves()[..4] }
  with_master(shape, files, () => {
    put_copy(shape, files, "server")
    weak: List<Int> = match shape {
      :single => [1, 30]
      :folder => sectors_of(files[0].0, [1], "server") + sectors_of(files[3].0, [0], "server")
    }

    Sectors.spoil_once(weak)
    process = start_relayed(shape, "--retries 1")
    var carried = Carried {}
    relay(edit carried, each(1, 5000))
    relay(edit carried)

    expect process.wait_for_exit(1s) == 0 and Sectors.blocks_written() == weak
    expect process.stderr().count(disk_warning) == 1
    report = process.stdout()
    expect report.starts_with("the copy is repaired")
      and report.ends_with("\nunreadable blocks: 2\n")
    if shape is :folder {
      expect report.lines()[5..]
        == ["files repaired: 2", "files added: 0", "extra files: 0", "unreadable blocks: 2"]
    }
  })
}

fn server_on_bad_disk() -> u8 {
  with Disk = WornDisk {} { server_program.main() }
}

test "a master with a bad sector isn't served" {
  scenarios.run(
    server_on_bad_disk,
    autostart: false,
    files: [("library", random_bytes(9000))],
    () => {
      Sectors.spoil([1])
      result = run_command(server_arguments)
      expect (result.exit_code, result.stdout) == (1, "")
      expect result.stderr.contains("the system reported an error")
    },
  )
}
