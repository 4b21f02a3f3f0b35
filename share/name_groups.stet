// Checks of groups of names and sizes. Both ends clear their own files in each group that matches,
// so the files that are cleared are the same at both, and needn't be listed.
import splitmix
import ./blocks
import ./catalog { Entry }

// This many checksums fit in a message, whatever the size of the school's copy.
pub const max_groups = 16_000

// Listing the names that are still in doubt takes one more round.
pub const max_checks = 3

// The server's checksum for each group.
pub data NameCheck { seed: u64, sums: List<u32> } where 1 <= sums.size <= max_groups

// Which groups of a check matched.
pub data NameAnswer { seed: u64, matched: List<Bool> } where not matched.is_empty()

// A file whose name and size the other end may not have. `file` is its position in this end's list.
pub data Doubt { file: Size, digest: u64 }

pub fn doubt_all(entries: [Entry]) -> List<Doubt> {
  List.filled_by(entries.size, file => Doubt {
    file,
    digest: blocks.digest(entries[file].encode()),
  })
}

fn Doubt.noise(self, seed: u64) -> u64 { splitmix.mix(seed +% @digest) }

fn Doubt.group(self, seed: u64, groups: Size) -> Size {
  Int(((@noise(seed) >> 32) * u64(groups)) >> 32)
}

pub fn checksums(doubts: [Doubt], seed: u64, groups: Size) -> List<u32> {
  var sums = List.filled(groups, u32(0))
  for doubt in doubts {
    sums[doubt.group(seed, groups)] +%= u32.wrap(doubt.noise(seed))
  }

  sums
}

// Says of each group whether the school's own checksum is the same.
pub fn NameCheck.compare(self, doubts: [Doubt]) -> List<Bool> {
  own = checksums(doubts, @seed, @sums.size)
  List.filled_by(own.size, group => own[group] == @sums[group])
}

pub fn clear(edit doubts: List<Doubt>, seed: u64, matched: [Bool]) {
  doubts.retain(doubt => not matched[doubt.group(seed, matched.size)])
}

// What's still in doubt after some checks that were made earlier.
pub fn left_by(answers: [NameAnswer], take doubts: List<Doubt>) -> List<Doubt> {
  for answer in answers { clear(edit doubts, answer.seed, answer.matched) }

  doubts
}
