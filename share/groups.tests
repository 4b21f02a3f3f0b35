import random

fn scattered(seed: u64, groups: BlockCount, asked: BlockCount) -> Layer {
  Layer { seed, grouping: :scattered(Scatter { groups, asked }) }
}

fn mismatches(layer: Layer, ours: [u64], theirs: [u64]) -> Set<Size> {
  (left, right) = (layer.checksums(ours), layer.checksums(theirs))
  Set.of(
    List<Size>.filled_by(left.size, group => group).filter(group => left[group] != right[group])
  )
}

test "just the groups that include a damaged block mismatch" (seed: u64, bad: List<u8>) {
  var rng = random.new(seed)
  ours = List.filled_by(256, _ => rng.next())
  var theirs = copy ours
  for block in bad { theirs[Int(block)] = rng.next() }

  singles = Layer { seed, grouping: :singles([0, 1, 5, 255]) }
  for layer in [scattered(seed, 1, 1), scattered(seed, 7, 7), scattered(seed, 64, 9), singles] {
    expect mismatches(layer, ours, theirs) == Set.of(bad.filter_map(b => layer.group_of(Int(b))))
  }
}

test "swapped blocks, and the same damage to equal blocks, don't cancel out" (seed: u64) {
  everything = scattered(seed, 1, 1)
  expect mismatches(everything, [1, 2], [2, 1]).size == 1
  expect mismatches(everything, [0, 0], [9, 9]).size == 1
}

test "a layer's groups are about equal, and overlap those of the next" (seed: u64) {
  (first, second) = (scattered(seed, 4, 4), scattered(seed +% 1, 4, 4))
  var overlaps = Map<(Int?, Int?), Int>()
  for block in 0..16_000 {
    overlaps.increment((first.group_of(block), second.group_of(block)))
  }

  expect overlaps.size == 16 and overlaps.all((_, count) => 800 < count < 1200)
}

test "each listed block is alone in its group" {
  layer = Layer { seed: 0, grouping: :singles([1, 2, 4]) }
  expect List.filled_by(6, block => layer.group_of(block)) == [none, 0, 1, none, 2, none]
}

// These were worked out from PROTOCOL.md. test/protocol.py checks the rest, on a smaller file.
test "blocks far into the largest file are in the protocol's groups" {
  layer = scattered(7, max_blocks, max_blocks)
  expect layer.group_of(65_536) == 1_548_670_383
  expect layer.group_of(1 << 31) == 283_321_612
  expect layer.group_of(max_blocks - 1) == 3_409_677_324
}
