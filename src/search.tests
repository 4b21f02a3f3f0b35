import /share/groups { Scatter }

const block_count = 256

fn master() -> List<u64> { List.filled(block_count, u64(0)) }

fn copy_with(bad: [u8]) -> List<u64> {
  var digests = master()
  for block in bad { digests[Int(block)] = 1 }
  digests
}

fn layer(seed: Size, groups: BlockCount) -> Layer {
  Layer { seed: u64(seed), grouping: :scattered(Scatter { groups, asked: groups }) }
}

fn Search.ask(edit self, layer: Layer, theirs: [u64]) {
  @record(compare(layer, master(), layer.checksums(theirs)))
}

fn Search.replaced(self) -> List<Int> {
  comparable_due = @replacements()
  List.filled_by(block_count, block => block).filter(block => comparable_due[block])
}

// Asks enough to clear every good block, if there are few bad ones.
fn thorough_search(theirs: [u64]) -> Search {
  var search = Search.new(block_count)
  for seed in 0..12 { search.ask(layer(seed, 8), theirs) }
  search
}

test "with no answers, every block is replaced" {
  expect Search.new(block_count).replaced().size == block_count
}

test "overlapping groups single out the bad blocks" {
  search = thorough_search(copy_with([0, 77, 255]))
  expect search.suspects() == [0, 77, 255] and search.suspect_count() == 3
  expect search.replaced() == [0, 77, 255]
}

test "no bad block is kept, however few checks there are" (bad: List<u8>, sizes: List<u8>) {
  var search = Search.new(block_count)
  for seed, size in sizes { search.ask(layer(seed, Int(size) + 1), copy_with(bad)) }

  replaced = search.replaced()
  expect bad.all(block => replaced.has(Int(block)))
  expect replaced == search.suspects().map(block => Int(block))
}

test "a bad block that one check cleared by chance is still replaced" {
  var search = thorough_search(copy_with([77]))
  search.ask(layer(99, 8), master())
  expect search.suspect_count() == 0
  expect search.replaced() == [77]
}

test "a garbled answer is explained by a few blocks, and not by the whole group" {
  var search = thorough_search(copy_with([77]))
  halves = layer(99, 2)
  search.record(compare(halves, master(), halves.checksums(master()).map(sum => sum ^ 1)))

  replaced = search.replaced()
  expect replaced.has(77) and 2 <= replaced.size <= 8
  expect [0, 1].all(half => replaced.any(block => halves.group_of(block) == half))
}

test "a mismatch in a group with no blocks is refused" {
  var search = Search.new(1)
  search.record(compare(layer(0, 2), [0], [1, 1]))
  expect search.replacements() fails Impossible {}
}
