// Copies that are only lists of digests, so that a test can have a great many blocks.
import random
import /share/groups { Layer }
import ./search { Search, compare }

// Every block of the master has the digest 0.
pub data Copies { ours: List<u64>, theirs: List<u64> }

pub fn scattered_damage(block_count: Size, damaged: Size, seed: Int = 0) -> Copies {
  var copies = burst_damage(block_count, damaged), rng = random.new(seed)
  rng.shuffle(edit copies.theirs)
  copies
}

pub fn burst_damage(block_count: Size, damaged: Size) -> Copies {
  Copies {
    ours: List.filled(block_count, u64(0)),
    theirs: List.filled_by(block_count, block => if block < damaged { u64(1) } else { u64(0) }),
  }
}

pub fn Copies.ask(self, edit search: Search, layer: Layer) {
  search.record(compare(layer, @ours, layer.checksums(@theirs)))
}
