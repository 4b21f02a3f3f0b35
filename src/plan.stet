// Designs each round of questions, and decides when to stop asking.
import random
import /share/blocks { BlockCount, BlockSize }
import /share/groups { Grouping, Question, Scatter }
import /share/wire { checksum_size, round_size }
import ./estimate { Estimate, estimate }
import ./search { Search }

pub const max_rounds = 6

// What a round trip's wait is worth in bytes. It's half a second at 64 kbit/s.
pub const round_trip = 4096

// All the rounds together get at most this many bytes for each block, which is 1/64 of a full one.
const allowance_per_block = 64

// The survey checks this many groups of each size, and each size is a quarter of the last.
const survey_width = 16

// A block's checksum costs a thousandth of the block. If this many in a sample are all bad, a list
// of the rest is unlikely to pay for itself.
const sample_size = 2048

pub type Planner { pub readonly rounds: Size = 0, pub readonly spent: Size = 0 }
  claim @rounds <= max_rounds

pub fn Planner.new() -> Planner { Planner {} }

// Whether a round costs less than downloading every block that's still in doubt. A block's worth
// isn't counted, since a single file's last block is weighed as a full one, and may have just a
// byte.
pub spec fn is_cheaper_than_download(round_bytes: Int, search: Search, sizes: [BlockSize]) -> Bool {
  round_bytes + 4096 < range_list(0, sizes.size).sum(block => {
    if search.cleared.get(block) == false { Int(sizes.get(block) else 0) } else { 0 }
  })
}

fn bytes_in_doubt(search: Search, sizes: [BlockSize]) -> Int {
  require sizes.size == search.cleared.size

  var bytes = 0
  for block, size in sizes {
    if not search.cleared[block] { bytes += size }
  }

  bytes
}

// Returns the next question, or none if it's time to replace the suspects. `propose` is only a
// heuristic, and the limits here hold whatever it does. `sizes` has each block's weight in bytes.
pub fn Planner.next(edit self, search: Search, sizes: [BlockSize], seed: u64) -> Question? {
  require sizes.size == search.cleared.size
  claim if result is some(question) {
    @rounds == old @rounds + 1 and @spent == old @spent + round_size(question)
  } else {
    self == old self
  }

  claim if result is some(question) {
    is_cheaper_than_download(round_size(question), search, sizes)
  }

  // The rounds never add up to more than a plain download, or to more than 1/64 of what that would
  // be if every block were full.
  claim if result is not none { @spent <= sizes.sum(size => Int(size)) }
  claim if result is not none { 64 * @spent <= 4096 * search.cleared.size }

  if @rounds == max_rounds { return none }
  in_doubt = bytes_in_doubt(search, sizes)
  groupings = try propose(search, in_doubt, seed, can_follow_up: @rounds + 1 < max_rounds)
  question = Question { seed, block_count: search.cleared.size, groupings }
  size = round_size(question)
  if size + round_trip >= in_doubt { return none }
  if @spent + size > sizes.sum(one => Int(one)) { return none }
  if @spent + size > search.cleared.size * allowance_per_block { return none }

  @rounds += 1
  @spent += size
  question
}

fn propose(search: Search, in_doubt: Int, seed: u64, can_follow_up: Bool) -> List<Grouping>? {
  block_count = search.cleared.size
  if search.findings.is_empty() { return opening(search) }

  // Groups can't tell a copy that's mostly bad from one that's all bad.
  guess = estimate(search)
  has_sampled = search.findings.any(finding => finding.layer.grouping is :singles(_))
  if guess.damaged * 4 > block_count and not has_sampled { return [sample(block_count, seed)] }

  match cheapest_move(guess, search.suspect_count(), in_doubt, block_count, can_follow_up) {
    :replace => none
    :list => [:singles(search.suspects())]
    :scatter(layers, groups) => List.filled(layers, :scattered(Scatter { groups, asked: groups }))
  }
}

// With no idea of the damage, this surveys a few groups of every size. The size at which they start
// to match gives the damage away. A small file is listed instead, which saves a round trip.
fn opening(search: Search) -> List<Grouping> {
  var survey = List<Grouping>(), groups = 1
  while groups <= search.cleared.size {
    survey.push(:scattered(Scatter { groups, asked: min(groups, survey_width) }))
    groups *= 4
  }

  extra_checks = search.cleared.size - survey.sum(grouping => grouping.checks())
  if extra_checks * checksum_size > round_trip { survey } else { [:singles(search.suspects())] }
}

fn sample(block_count: BlockCount, seed: u64) -> Grouping {
  var rng = random.new(seed), picked = Set<u32>()
  while picked.size < min(sample_size, block_count) { picked.add(u32(rng.below(block_count))) }

  :singles(picked.keys().sorted())
}

type Move = replace | list | scatter(layers: Size, groups: BlockCount)

// Compares the moves by the bytes that they're expected to waste, counting round trips. The damaged
// blocks have to be sent whichever is chosen. `in_doubt` is the suspects' size in bytes.
fn cheapest_move(
  guess: Estimate,
  suspects: Size,
  in_doubt: Int,
  block_count: Size,
  can_follow_up: Bool,
) -> Move {
  if guess.intact == 0.0 { return :replace }
  mean_size = F64(in_doubt) / F64(suspects)
  var moves: List<(Move, F64)> = [
    (:replace, guess.intact * mean_size),
    (:list, list_cost(F64(suspects), block_count)),
  ]

  // A check tells the most when it's as likely to match as not.
  damaged = F64(guess.damaged)
  groups = (damaged / F64(2).ln()).ceil().to_int() else panic("a count is finite")
  miss_chance = 1.0 - (1.0 - 1.0 / F64(groups)).pow(damaged)
  if groups < suspects {
    var intact = guess.intact
    for layers in 1..=wire.max_layers {
      intact *= miss_chance
      var rest = intact * mean_size
      if can_follow_up { rest = min(rest, list_cost(damaged + intact, block_count)) }
      asking = round_trip + layers * (groups * checksum_size + 2)
      moves.push((:scatter(layers, groups), F64(asking) + rest))
    }
  }

  (moves.min_by(((_, cost)) => cost) else panic("there are two moves at least")).0
}

// Naming a block takes about three bytes, unless it follows another suspect.
fn list_cost(suspects: F64, block_count: Size) -> F64 {
  naming = 3.0 * (1.0 - suspects / F64(block_count))
  F64(round_trip) + suspects * (F64(checksum_size) + naming)
}
