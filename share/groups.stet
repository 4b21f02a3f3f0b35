// Which blocks are checked together, and the checksum of such a group. Both ends use this.
//
// The groups of one layer have no block in common. Groups overlap because there are many layers,
// each of which deals out the same blocks in a different way.
import splitmix
import ./blocks { BlockCount, max_blocks }

// Deals every block at random into one of `groups` groups, of which the first `asked` are checked.
pub data Scatter { groups: BlockCount, asked: BlockCount } where 1 <= asked <= groups

// With `singles`, each listed block is a group by itself. The list is in rising order.
pub type Grouping = scattered(Scatter) | singles(List<u32>)

pub data Layer { seed: u64, grouping: Grouping }

// One round: the checksums of some layers, over the first `block_count` blocks of the file.
pub data Question { seed: u64, block_count: BlockCount, groupings: List<Grouping> }

pub fn Question.layers(self) -> List<Layer> {
  claim result.map(layer => layer.grouping) == @groupings

  List.filled_by(@groupings.size, i => {
    Layer { seed: splitmix.mix(@seed +% u64(i)), grouping: @groupings[i] }
  })
}

pub fn Grouping.checks(self) -> Size {
  match self {
    :scattered(scatter) => scatter.asked
    :singles(listed) => listed.size
  }
}

fn Layer.noise(self, block: Size) -> u64 { splitmix.mix(@seed +% u64(block) *% splitmix.increment) }

// The group that includes a block, or none if this layer doesn't check the block.
pub fn Layer.group_of(self, block: Size) -> Size? {
  claim if result is some(group) { group < @grouping.checks() }

  match @grouping {
    :scattered(scatter) => {
      group = Int(((@noise(block) >> 32) * u64(scatter.groups)) >> 32)
      if group < scatter.asked { group } else { none }
    }
    :singles(listed) => {
      group = listed.partition_point(other => other < block)
      if group < listed.size and listed[group] == block { group } else { none }
    }
  }
}

// What a block adds to its group's checksum. It depends on the block's place, so that swapped
// blocks don't cancel out, and on the layer, so that a chance match doesn't happen again.
fn Layer.share(self, block: Size, digest: u64) -> u32 {
  u32.wrap(splitmix.mix(@noise(block) ^ digest))
}

// One group's checksum, taken over the first `count` blocks.
pub spec fn checksum(layer: Layer, group: Int, digests: [u64], count: Int) -> u32 {
  if count <= 0 or count > digests.size or count > max_blocks { return 0 }
  block = count - 1
  before = checksum(layer, group, digests, block)
  if layer.group_of(block) == group { before +% layer.share(block, digests[block]) } else { before }
}

pub fn Layer.checksums(self, digests: [u64]) -> List<u32> {
  require digests.size <= max_blocks
  claim result.size == @grouping.checks()
  claim every group, sum in result { sum == checksum(self, group, digests, digests.size) }

  var sums = List.filled(@grouping.checks(), u32(0))
  for block, digest in digests {
    invariant every group, sum in sums { sum == checksum(self, group, digests, block) }

    if @group_of(block) is some(group) { sums[group] +%= @share(block, digest) }
  }

  sums
}

// Damage outside a group never makes it mismatch, so a mismatch always points to a bad block.
pub proof fn good_groups_match(layer: Layer, group: Int, ours: [u64], theirs: [u64], count: Int) {
  require 0 <= count <= ours.size <= max_blocks, theirs.size == ours.size
  require every block in 0..count {
    if layer.group_of(block) == group { ours[block] == theirs[block] }
  }

  claim checksum(layer, group, ours, count) == checksum(layer, group, theirs, count)

  if count > 0 { good_groups_match(layer, group, ours, theirs, count - 1) }
}
