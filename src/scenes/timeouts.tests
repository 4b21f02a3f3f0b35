// How long each end waits for the other. slow/links.py tries a real slow link.
import server/scenarios { listen_at, wait, write_bytes, write_file }
import /share/blocks { block_size }
import /share/groups { Grouping, Question, Scatter }
import /share/wire
import ./helpers/bad_sectors { BadSectors, Sectors }
import ./helpers/messages { hello_for_size, messages, summary }
import ./helpers/programs { repair_file, start_relayed, with_server }
import ./helpers/samples { damaged, random_bytes }

with scenarios, Sectors = BadSectors {}

test "a school that never answers is dropped, and holds up nobody" {
  file = random_bytes(6 * block_size)
  with_server(file, () => {
    expect messages(write_bytes("silent", hello_for_size(file.size), 1s).bytes()) is [:question(_)]
    _ = repair_file(damaged(file, [3]), file)

    expect not write_bytes("silent", [], 4m).is_closed()
    expect write_bytes("silent", [], 2m).is_closed()
  })
}

// Behind a tunnel, the server may only see a school's reading in steps of 360 KB. At 16 kbit/s,
// those are three minutes apart.
test "a school on a slow link isn't cut off in the middle of its download" {
  file = random_bytes(100 * block_size)
  with_server(file, () => {
    expect write_bytes("school", wire.hello(summary([])), 0s).bytes().is_empty()
    wait(3m)
    expect messages(write_bytes("school", [], 1s).bytes()).last() == :finish(summary(file))
  })
}

test "a school that stops reading has a quarter of an hour to carry on, and is then dropped" {
  file = random_bytes(100 * block_size)
  (pause, is_dropped) = each((6m, false), (14m, false), (16m, true))
  with_server(file, () => {
    expect write_bytes("school", wire.hello(summary([])), 0s).bytes().is_empty()
    wait(pause)
    received = write_bytes("school", [], 1s).bytes()
    expect received.ends_with(wire.encode(:finish(summary(file)))) == not is_dropped
  })
}

test "a school's ten minutes only start once its answer could have crossed a link of 8 kbit/s" {
  file = random_bytes(1000 * block_size)
  layer: Grouping = :scattered(Scatter { groups: 1000, asked: 1000 })
  question = Question { seed: 0, block_count: 1000, groupings: List.filled(each(1, 10, 64), layer) }
  with_server([], () => {
    write_file("copy", file)
    listen_at("near", 9000)
    process = start_relayed(:single)
    expect write_bytes("near", [], 5s).bytes() == wire.hello(summary(file))

    answer = write_bytes("near", wire.encode(:question(question)), 1s).bytes()
    expect process.wait_for_exit(10m + 1s * answer.size / 1000 - 2s) is none
    expect process.wait_for_exit(4s) == 1
  })
}
