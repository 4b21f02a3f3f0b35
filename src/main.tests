// These tests run the real server on a simulated network, disk and clock. Some play the school's
// part byte by byte, and the others run its real program on another machine.
import io
import random
import sha256
import server/scenarios { CommandResult, checkpoint, host, main_host, send_sigterm, write_bytes }
import /share/blocks { Summary, block_size }
import /share/wire
import ./repair/main as school

with scenarios

fn library(size: Size) -> List<u8> {
  var rng = random.new(size)
  rng.bytes(size)
}

fn summary(file: [u8]) -> Summary { Summary { size: file.size, sha256: sha256.sha256(file) } }

fn with_server(file: [u8], scene: fn()) {
  scenarios.run(
    main,
    settings: ["--listen", "0.0.0.0:8090", "--master", "library"],
    files: [("library", file)],
    other_programs: _ => school.main(),
    scene,
  )
}

fn damaged(file: [u8], bad_blocks: [Int]) -> List<u8> {
  var bytes = copy file
  for block in bad_blocks { bytes[block * block_size] ^= 1 }
  bytes
}

fn run_repair(machine: Str = "school") -> CommandResult {
  host(machine).run_command("--server server:8090 --file copy", program: "repair")
}

fn saved_copy(machine: Str = "school") -> List<u8> {
  host(machine).read_file_bytes("copy") else panic("the copy is gone")
}

// Repairs a copy, which has to end up the same as `file`, and returns what the program printed.
fn repair(bad_copy: [u8], file: [u8], machine: Str = "school") -> Text {
  host(machine).write_file("copy", bad_copy)
  result = run_repair(machine)
  expect (result.exit_code, result.stderr) == (0, "")
  expect saved_copy(machine) == file
  result.stdout
}

test "a good copy gets only the final check" {
  file = library(3 * block_size)
  with_server(file, () => {
    hello = concat(["mend/1\n", [0, 0, 0, 0, 0, 0, 0x30, 0], sha256.sha256(file)])
    reply = write_bytes("school", hello, 1s)
    expect reply.bytes() == concat([['F', 0, 0, 0, 40], hello[7..]])
    expect reply.is_closed()
  })
}

test "an empty copy gets every block, and then the final check" {
  file = library(17 * block_size + 5)
  with_server(file, () => {
    expect write_bytes("school", wire.hello(summary([])), 1s).bytes() == concat([
      ['B', 0, 1, 0, 4, 0, 0, 0, 0],
      file[..16 * block_size],
      ['B', 0, 0, 0x10, 9, 0, 0, 0, 16],
      file[16 * block_size..],
      wire.encode(:finish(summary(file))),
    ])
  })
}

test "a caller with some other protocol, or an impossible size, is sent nothing" {
  with_server(library(10), () => {
    huge = concat([wire.magic, List.filled(wire.summary_size, u8(0xff))])
    reply = write_bytes("stranger", each(copy "SSH-2.0-OpenSSH\r\n".bytes, huge), 1s)
    expect reply.bytes().is_empty() and reply.is_closed()
  })
}

test "a shutdown doesn't wait for a silent caller" {
  with_server(library(10), () => {
    _ = write_bytes("school", [], 1s)
    since = checkpoint()
    send_sigterm()
    expect since.exit_codes() == [0] and checkpoint().at - since.at < 1000
  })
}

test "a copy of any size becomes the master" {
  sizes = [0, 1, block_size, 3 * block_size - 1, 3 * block_size + 1]
  longest = library(3 * block_size + 1)
  file = longest[..sizes[each(0..5)]]
  with_server(file, () => {
    for size in sizes { _ = repair(longest[..size], file) }
  })
}

test "a good copy costs under a hundred bytes" {
  file = library(5 * block_size)
  with_server(file, () => {
    expect repair(file, file).lines()
      == ["the copy is already good", "blocks replaced: 0", "bytes sent: 47", "bytes received: 45"]
  })
}

test "a master that has gone bad isn't passed on" {
  file = library(5 * block_size)
  with_server(file, () => {
    host("school").write_file("copy", damaged(file, [2]))
    main_host().run_function(() => {
      master_file = io.open_to_write("library")
      if each(true, false) {
        master_file.write_at(2 * block_size, "rot")
      } else {
        master_file.resize(9)
      }
    })

    result = run_repair()
    expect result.exit_code == 1 and result.stderr.contains("the server's own file has changed")
    expect saved_copy() == damaged(file, [2])
  })
}

test "a mistyped name doesn't start a download" {
  with_server(library(10), () => {
    expect run_repair().exit_code == 1
    expect host("school").read_file("copy") is none
  })
}
