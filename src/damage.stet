// Finds which blocks a school needs, by asking it about those that both ends have.
part damage_spec

import cores
import server/listener { Connection, EndReason }
import /share/blocks { BlockSize, Summary, block_size }
import /share/catalog { Comparable, are_in_order }
import /share/groups { Layer, Question, checksum }
import /share/wire { checksum_size }
import ./master { Master }
import ./plan { Planner }
import ./search { Finding, Search, compare, has_member }
import ./timeouts { allow_for_answer }

// Says of each of the master's blocks whether the school needs it.
pub fn find_file_damage(
  edit connection: Connection,
  master: Master,
  school: Summary,
) -> List<Bool> {
  spec ours = master.digests[..blocks.comparable_count(master.summary.size, school.size)]
  claim if succeeds { result.size == master.digests.size }
  claim if succeeds {
    every block, is_due in result { is_due or is_cleared_by_school(block, ours) }
  }

  claim if succeeds { explains_every_answer(result[..ours.size], ours) }
  claim if succeeds {
    any Search.replacements returned comparable_due { result.starts_with(comparable_due) }
  }

  digests = master.digests[..blocks.comparable_count(master.summary.size, school.size)]
  var blocks_due = find_damage(edit connection, digests, List.filled(digests.size, block_size))
  blocks_due.grow_to(master.digests.size, true)
  blocks_due
}

// The same for a folder, where the questions number the comparable blocks from 0. `school` is its
// check of all of those.
pub fn find_folder_damage(
  edit connection: Connection,
  master: Master,
  comparable: [Comparable],
  school: Summary,
) -> List<Bool> {
  proved require are_in_order(comparable)
  spec compared = comparable.map(block => master.digests.get(Int(block.number)) else 0)
  claim if succeeds { result.size == master.digests.size }
  claim if succeeds {
    every number, is_due in result {
      is_due or any i, block in comparable {
        block.number == number
          and (all_match(school, compared) returned true or is_cleared_by_school(i, compared))
      }
    }
  }

  claim if succeeds {
    every find_damage returned comparable_due {
      every i, block in comparable { result.get(Int(block.number)) == comparable_due.get(i) }
    }
  }

  claim before find_damage(_, ours, sizes) {
    ours == compared and sizes == comparable.map(block => block.size)
  }

  digests = comparable.map(block => master.digests[Int(block.number)])
  comparable_due = if all_match(school, digests) {
    List.filled(digests.size, false)
  } else {
    find_damage(edit connection, digests, comparable.map(block => block.size))
  }

  prove digests == compared
  prove every i, is_due in comparable_due {
    is_due or all_match(school, compared) returned true or is_cleared_by_school(i, compared)
  }

  catalog.spread(comparable_due, comparable, master.digests.size)
}

// Whether the school's one check of all of these blocks is the master's.
fn all_match(school: Summary, ours: [u64]) -> Bool {
  claim if succeeds { result == (school == catalog.digests_summary(ours)) }

  school == (cores.compute(() => catalog.digests_summary(ours)) else fail EndReason.full)
}

// Says whether to replace each of the blocks that both ends have, whose digests here are `ours`.
fn find_damage(edit connection: Connection, ours: [u64], sizes: [BlockSize]) -> List<Bool> {
  claim if succeeds { result.size == ours.size }
  claim if succeeds {
    every block, is_due in result { is_due or is_cleared_by_school(block, ours) }
  }

  claim if succeeds { explains_every_answer(result, ours) }
  claim if succeeds {
    any Search.replacements returned comparable_due { result == comparable_due }
  }

  claim never uses network except [ask]
  claim ask.calls.size <= 6
  claim before ask(_, question, _, search) {
    question.block_count == ours.size
      and plan.is_cheaper_than_download(wire.round_size(question), search, sizes)
  }

  var search = Search.new(ours.size), planner = Planner.new()
  while planner.next(search, sizes, u64(Random.below(Int.max_value()))) is some(question) {
    invariant ask.calls.size == planner.rounds
    invariant search.cleared.size == ours.size
    invariant are_the_answers(search.findings, ours)

    ask(edit connection, question, ours, edit search)
  }

  cores.compute(() => search.replacements()) else fail EndReason.full
}

// One round trip.
fn ask(edit connection: Connection, question: Question, digests: [u64], edit search: Search) {
  // It sends and reads just the bytes that `wire.round_size` counts.
  claim Connection.send.calls.size <= 1
  claim before Connection.send(_, bytes) {
    last wire.encode(asked) returned encoded and bytes == encoded and asked == :question(question)
  }

  claim if succeeds {
    connection.consumed.size
      == old connection.consumed.size + 4 * question.groupings.sum(grouping => grouping.checks())
  }

  // Each answer is taken for the layer that was asked in its place.
  claim before read_answers(_, layer) {
    Connection.send returned _ and question.layers().get(read_answers.calls.size) == layer
  }

  // The school's five minutes only start once the question could have crossed a link of 8 kbit/s.
  claim before read_answers(link, _) {
    link.read_timeout is some(limit)
      and limit.ms() >= 300_000 + wire.encode(:question(question)).size
  }

  claim search.cleared.size == old search.cleared.size
  claim if succeeds {
    search.findings.starts_with(old search.findings)
      and are_the_answers(search.findings[old search.findings.size..], digests)
  }

  message = wire.encode(:question(question))
  allow_for_answer(edit connection, message.size)
  connection.send(message)
  for i, layer in question.layers() {
    invariant connection.consumed.size
      == old connection.consumed.size
        + 4 * question.groupings[..i].sum(grouping => grouping.checks())
    invariant read_answers.calls.size == i
    invariant search.findings.starts_with(old search.findings)
    invariant are_the_answers(search.findings[old search.findings.size..], digests)

    answers = read_answers(edit connection, layer)
    finding = compare_aside(layer, digests, answers)
    spec earlier = search.findings[old search.findings.size..]
    prove is_finding_for(finding, layer, answers, digests)
    prove any read_answers(_, asked) returned given {
      is_finding_for(finding, asked, given, digests)
    }

    spec latest = finding
    search.record(finding)
    prove search.findings[old search.findings.size..] == earlier + [latest]
  }
}

// Compares on another thread, so that other schools aren't held up.
fn compare_aside(layer: Layer, digests: [u64], answers: [u32]) -> Finding {
  claim if succeeds { is_finding_for(result, layer, answers, digests) }

  cores.compute(() => compare(layer, digests, answers)) else fail EndReason.full
}

// The school's checksums for one layer, which are the next bytes that it sent.
fn read_answers(edit connection: Connection, layer: Layer) -> List<u32> {
  spec start = old connection.consumed.size
  claim if succeeds {
    result.size == layer.grouping.checks()
      and connection.consumed.size == start + 4 * result.size
      and every group, answer in result { connection.consumed[start..].be32(4 * group) == answer }
  }

  wire.decode_checksums(connection.read_exact(layer.grouping.checks() * checksum_size))
}
