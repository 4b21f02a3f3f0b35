import /share/blocks { block_size }
import ./helpers { Copies, burst_damage, scattered_damage }
import ./search { Impossible, compare }

data Outcome { rounds: Int, question_bytes: Int, needless_blocks: Int }

fn all_of_size(count: Size, size: BlockSize = block_size) -> List<BlockSize> {
  List.filled(count, size)
}

// Runs a whole search, which has to replace every bad block. `garbled` is a checksum's position
// among all that the school sends.
fn run(
  copies: Copies,
  seed: Int = 0,
  garbled: Size? = none,
  size: BlockSize = block_size,
) -> Outcome {
  var search = Search.new(copies.ours.size), planner = Planner.new(), rng = random.new(seed)
  var sent = 0
  while planner.next(search, all_of_size(copies.ours.size, size), rng.next()) is some(question) {
    for layer in question.layers() {
      var answers = layer.checksums(copies.theirs)
      if garbled is some(at) and sent <= at < sent + answers.size { answers[at - sent] ^= 1 }
      sent += answers.size
      search.record(compare(layer, copies.ours, answers))
    }
  }

  var needless_blocks = 0
  for block, is_replaced in search.replacements() {
    if copies.theirs[block] != copies.ours[block] {
      expect is_replaced
    } else if is_replaced {
      needless_blocks += 1
    }
  }

  Outcome { rounds: planner.rounds, question_bytes: planner.spent, needless_blocks }
}

// A list of every block's checksum would be 400,000 bytes.
test "a few bad blocks among 100,000 are found in three rounds and a few kilobytes" {
  (damaged, most_bytes) = each((1, 1000), (5, 2000), (20, 4500))
  seed = each(0..4)
  copies = each(scattered_damage(100_000, damaged, seed), burst_damage(100_000, damaged))
  outcome = run(copies, seed)
  expect outcome.rounds <= 3 and outcome.question_bytes <= most_bytes
  expect outcome.needless_blocks <= 2
}

test "moderate damage is found exactly, for less than a full list" {
  outcome = run(scattered_damage(20_000, each(200, 1000, 2000)))
  expect outcome.rounds <= 4 and outcome.question_bytes < 65_000 and outcome.needless_blocks == 0
}

test "the good blocks of a mostly bad copy still aren't downloaded" {
  damaged = each(10_000, 18_000, 19_800)
  outcome = run(each(scattered_damage(20_000, damaged), burst_damage(20_000, damaged)))
  expect outcome.rounds == 3 and outcome.needless_blocks == 0
}

test "a copy that's all bad is downloaded after two rounds, with no full list" {
  outcome = run(burst_damage(100_000, 100_000), each(0..4))
  expect outcome.rounds == 2 and outcome.question_bytes < 14_000
}

test "a small file takes one round" {
  outcome = run(scattered_damage(each(2, 1000), each(0, 1, 2)))
  expect outcome.rounds == 1 and outcome.needless_blocks == 0
}

test "nothing is asked if a round would cost more than the file" {
  expect run(burst_damage(each(0, 1), 1)).rounds == 0
}

test "tiny blocks are sent if that's cheaper than asking about them" {
  expect run(scattered_damage(1000, 1), size: each(BlockSize(1), 8)).rounds == 0
  expect run(scattered_damage(1000, 1), size: 9).rounds == 1
}

test "a few bad blocks among many tiny ones are found for far less than a download" {
  outcome = run(scattered_damage(20_000, each(1, 20, 200)), each(0..4), size: 20)
  expect outcome.question_bytes + 20 * outcome.needless_blocks < 16_000
}

test "a large block that's cleared doesn't pay for questions about tiny ones" {
  copies = burst_damage(1000, 0)
  sizes = all_of_size(10) + all_of_size(990, 1)
  var search = Search.new(1000), planner = Planner.new()
  expect planner.next(search, sizes, 0) is not none

  copies.ask(edit search, groups.Layer {
    seed: 0,
    grouping: :singles(List.filled_by(10, i => u32(i))),
  })

  expect planner.next(search, sizes, 0) is none
}

type SmallCount = Int where 0 <= it <= 3000

test "any damage is found" (block_count: SmallCount, damaged: SmallCount, seed: Int) {
  outcome = run(scattered_damage(block_count, damaged, seed), seed)
  expect outcome.rounds <= 4 and outcome.needless_blocks <= 16
}

test "whichever checksum is garbled, few good blocks are sent because of it" {
  copies = scattered_damage(2000, each(0, 1, 5))

  // The repair is refused if the checksum's group has no blocks.
  outcome = run(copies, garbled: each(0..120)) catch Impossible(_) { return }
  expect outcome.needless_blocks <= 3
}

test "made-up answers can't drag the questions out" (size: SmallCount, odds: [u8; 6], seed: Int) {
  ours = List.filled(size, u64(0))
  var search = Search.new(size), planner = Planner.new(), rng = random.new(seed)
  while planner.next(search, all_of_size(size), rng.next()) is some(question) {
    match_odds = odds[planner.rounds - 1]
    for layer in question.layers() {
      answers =
        layer.checksums(ours).map(sum => if rng.below(255) < match_odds { sum } else { ~sum })
      search.record(compare(layer, ours, answers))
    }
  }

  expect planner.spent <= size * block_size / 64
  _ = search.replacements() catch _ { return }
}

test "the questions stop at the last round, or when their allowance is spent" {
  search = Search.new(5000)
  var planner = each(Planner { rounds: max_rounds }, Planner { spent: 5000 * 64 })
  expect planner.next(search, all_of_size(5000), 0) is none
}

test "the last round leaves nothing for a later one" {
  guess = Estimate { damaged: 1000, intact: 100_000.0 }
  expect cheapest_move(guess, 101_000, 101_000 * block_size, 1_000_000, can_follow_up: true)
      is :scatter(few, _)
    and few < 8
  expect cheapest_move(guess, 101_000, 101_000 * block_size, 1_000_000, can_follow_up: false)
      is :scatter(many, _)
    and many > 12
}
