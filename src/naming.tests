import random

const entry_size = 20

data Outcome { checks: Size, bytes: Size }

// Runs the checks between a master with `count` files and a copy that lacks the first few of those
// and has some of its own. Both ends have to clear the same files.
fn narrow(count: Size, missing: Size, extra: Size, seed: Int = 0) -> Outcome {
  var rng = random.new(seed)
  everything = List.filled_by(count + extra, file => Doubt { file, digest: rng.next() })
  var ours = copy everything[..count], theirs = copy everything[missing..], bytes = 0
  var narrowing = Narrowing.new(ours.size * entry_size, theirs.size * entry_size)
  while narrowing.next_group_count(ours.size * entry_size) is some(groups) {
    check_seed = rng.next()
    check = NameCheck { seed: check_seed, sums: name_groups.checksums(ours, check_seed, groups) }
    matched = check.compare(theirs)
    bytes += wire.encode(:name_check(check)).size + wire.pack_bits(matched).size
    name_groups.clear(edit ours, check_seed, matched)
    name_groups.clear(edit theirs, check_seed, matched)
    narrowing.record(matched)
  }

  expect ours[missing..] == theirs[..theirs.size - extra]
  Outcome { checks: narrowing.checks, bytes: bytes + ours.size * entry_size }
}

// A list of every name would be 4,000,000 bytes.
test "a few differences among 200,000 names cost a few kilobytes" {
  (missing, extra, most_bytes) =
    each((1, 0, 5000), (0, 1, 5000), (10, 10, 10_000), (900, 100, 250_000))
  expect narrow(200_000, missing, extra, each(0..3)).bytes < most_bytes
}

test "a difference in a small folder doesn't cost every name either" {
  expect narrow(100, 1, 0, each(0..3)).bytes < 100 * entry_size / 3
}

test "a copy that lacks most names is just sent the list" {
  expect narrow(20_000, each(10_001, 20_000), 0)
    == Outcome { checks: 0, bytes: 20_000 * entry_size }
}

test "a copy with quite other names costs little more than the list" {
  expect narrow(20_000, 20_000, 20_000).bytes < 20_000 * entry_size * 6 / 5
}

type SmallCount = Int where 0 <= it <= 2000

test "any differences are left in doubt" (
  same: SmallCount,
  missing: SmallCount,
  extra: SmallCount,
  seed: Int,
) {
  expect narrow(same + missing, missing, extra, seed).checks <= 3
}
