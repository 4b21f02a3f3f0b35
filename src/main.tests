// These tests run the real server on a simulated network, disk and clock, and play the school's
// part byte by byte.
import random
import sha256
import server/scenarios { checkpoint, send_sigterm, write_bytes }
import /share/blocks { Summary, block_size }
import /share/wire

with scenarios

fn library(size: Size) -> List<u8> {
  var rng = random.new(size)
  rng.bytes(size)
}

fn summary(file: [u8]) -> Summary { Summary { size: file.size, sha256: sha256.sha256(file) } }

fn with_server(file: [u8], scene: fn()) {
  scenarios.run(
    main,
    settings: ["--listen", "127.0.0.1:8090", "--master", "library"],
    files: [("library", file)],
    scene,
  )
}

test "a good copy gets only the final check" {
  file = library(3 * block_size)
  with_server(file, () => {
    hello = concat(["mend/1\n", [0, 0, 0, 0, 0, 0, 0x30, 0], sha256.sha256(file)])
    reply = write_bytes("school", hello, 1s)
    expect reply.bytes() == concat([['F', 0, 0, 0, 40], hello[7..]])
    expect reply.is_closed()
  })
}

test "an empty copy gets every block, and then the final check" {
  file = library(17 * block_size + 5)
  with_server(file, () => {
    expect write_bytes("school", wire.hello(summary([])), 1s).bytes() == concat([
      ['B', 0, 1, 0, 4, 0, 0, 0, 0],
      file[..16 * block_size],
      ['B', 0, 0, 0x10, 9, 0, 0, 0, 16],
      file[16 * block_size..],
      wire.encode(:finish(summary(file))),
    ])
  })
}

test "a caller with some other protocol, or an impossible size, is sent nothing" {
  with_server(library(10), () => {
    huge = concat([wire.magic, List.filled(wire.summary_size, u8(0xff))])
    reply = write_bytes("stranger", each(copy "SSH-2.0-OpenSSH\r\n".bytes, huge), 1s)
    expect reply.bytes().is_empty() and reply.is_closed()
  })
}

test "a shutdown doesn't wait for a silent caller" {
  with_server(library(10), () => {
    _ = write_bytes("school", [], 1s)
    since = checkpoint()
    send_sigterm()
    expect since.exit_codes() == [0] and checkpoint().at - since.at < 1000
  })
}
