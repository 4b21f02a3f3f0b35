// What the answers so far say about a school's copy, and which blocks to replace because of them.
// Only the comparable blocks take part, and they're numbered from 0.
import /share/blocks { BlockCount, max_blocks }
import /share/groups { Layer, checksum }

// Which of a layer's groups matched.
pub type Finding { pub readonly layer: Layer, pub readonly matched: List<Bool> }
  claim @matched.size == @layer.grouping.checks()

// Compares a school's checksums with those of the master, whose digests are `ours`.
pub fn compare(take layer: Layer, ours: [u64], answers: [u32]) -> Finding {
  require ours.size <= max_blocks, answers.size == layer.grouping.checks()
  claim result.layer == layer
  claim every group, matched in result.matched {
    matched == (answers[group] == checksum(layer, group, ours, ours.size))
  }

  sums = layer.checksums(ours)
  Finding { layer, matched: List.filled_by(sums.size, group => sums[group] == answers[group]) }
}

fn Finding.clears(self, block: Size) -> Bool {
  @layer.group_of(block) is some(group) and @matched[group]
}

// Whether some check that includes the block matched.
pub spec fn is_vouched_for(findings: [Finding], block: Size) -> Bool {
  any finding in findings {
    finding.layer.group_of(block) is some(group) and finding.matched[group]
  }
}

// A block that isn't cleared is a suspect.
pub type Search { pub readonly cleared: List<Bool>, pub readonly findings: List<Finding> = [] }
  claim @cleared.size <= max_blocks
  // Every block in a matching group is cleared, and no other.
  claim every block, is_cleared in @cleared { is_cleared == is_vouched_for(@findings, block) }

pub fn Search.new(block_count: BlockCount) -> Search {
  claim result.cleared.size == block_count and result.findings.is_empty()

  Search { cleared: List.filled(block_count, false) }
}

pub fn Search.record(edit self, take finding: Finding) {
  claim @findings == old @findings + [finding] and @cleared.size == old @cleared.size

  for block in 0..@cleared.size {
    if not @cleared[block] and finding.clears(block) { @cleared[block] = true }
  }

  @findings.push(finding)
}

pub fn Search.suspect_count(self) -> Size { @cleared.count(is_cleared => not is_cleared) }

pub fn Search.suspects(self) -> List<u32> {
  var suspects = List<u32>()
  for block, is_cleared in @cleared {
    if not is_cleared { suspects.push(u32(block)) }
  }

  suspects
}

// A group with no blocks in it mismatched, which no copy could cause.
pub data Impossible {}

pub spec fn has_member(layer: Layer, group: Int, flags: [Bool]) -> Bool {
  any block in 0..flags.size { flags[block] and layer.group_of(block) == group }
}

spec fn is_empty_group(layer: Layer, group: Int, block_count: Size) -> Bool {
  every block in 0..block_count { layer.group_of(block) != group }
}

// Whether every group that mismatched includes a block that's due.
pub spec fn is_explained(finding: Finding, comparable_due: [Bool]) -> Bool {
  every group, matched in finding.matched {
    matched or has_member(finding.layer, group, comparable_due)
  }
}

// How many groups mismatched, though they include no suspect.
spec fn contradictions(finding: Finding, suspects: [Bool]) -> Int {
  range_list(0, finding.matched.size).count(group => {
    not (finding.matched[group] or has_member(finding.layer, group, suspects))
  })
}

spec fn count_true(flags: [Bool]) -> Int { flags.count(flag => flag) }

spec fn is_impossible(finding: Finding, block_count: Size) -> Bool {
  any group, matched in finding.matched {
    not matched and is_empty_group(finding.layer, group, block_count)
  }
}

// Says of each block whether to replace it.
//
// The suspects normally explain every mismatch. They may not if a damaged group matched by chance,
// or an answer was garbled. An unexplained group can be the whole file, so only one of its blocks
// is added, which is one that the fewest checks vouch for. The final check catches a wrong guess.
pub fn Search.replacements(self) -> List<Bool> fails Impossible {
  claim if succeeds { result.size == @cleared.size }
  claim if succeeds {
    every block, is_replaced in result { is_replaced or is_vouched_for(@findings, block) }
  }

  claim if succeeds {
    every finding in @findings { is_explained(finding, result) }
  }

  // Beyond the suspects, an answer that they don't explain costs one block at most.
  spec in_doubt = @cleared.map(is_cleared => not is_cleared)
  claim if succeeds {
    count_true(result)
      <= count_true(in_doubt) + @findings.sum(finding => contradictions(finding, in_doubt))
  }

  claim if fails {
    any finding in @findings { is_impossible(finding, @cleared.size) }
  }

  suspects = @cleared.map(is_cleared => not is_cleared)
  if @findings.all(finding => not finding.unexplained(suspects).has(true)) { return suspects }

  votes =
    List<Size>.filled_by(suspects.size, block => @findings.count(finding => finding.clears(block)))
  var comparable_due = copy suspects
  for finding in @findings { finding.explain(suspects, votes, edit comparable_due) }

  comparable_due
}

// Says of each group whether it mismatched and yet includes no block that's due.
fn Finding.unexplained(self, comparable_due: [Bool]) -> List<Bool> {
  claim result.size == @matched.size
  claim every group, is_open in result {
    is_open == not (@matched[group] or has_member(@layer, group, comparable_due))
  }

  var open = @matched.map(matched => not matched)
  for block, is_due in comparable_due {
    if is_due and @layer.group_of(block) is some(group) { open[group] = false }
  }

  open
}

// For each group, one of its blocks that has the fewest votes.
fn Finding.weakest_members(self, votes: [Size]) -> List<Size?> {
  claim result.size == @matched.size
  claim every group, member in result {
    if member is some(block) {
      block < votes.size and @layer.group_of(block) == group
    } else {
      is_empty_group(@layer, group, votes.size)
    }
  }

  var weakest = List<Size?>.filled(@matched.size, none)
  for block, count in votes {
    group = @layer.group_of(block) else continue
    if weakest[group] is some(other) and votes[other] <= count { continue }
    weakest[group] = block
  }

  weakest
}

fn Finding.explain(self, suspects: [Bool], votes: [Size], edit comparable_due: [Bool])
    fails Impossible {
  require votes.size == comparable_due.size, suspects.size == comparable_due.size
  proved require every block, is_suspect in suspects {
    if is_suspect { comparable_due[block] }
  }

  claim every block, was_due in old comparable_due {
    if was_due { comparable_due[block] }
  }

  claim if succeeds {
    is_explained(self, comparable_due)
  } else {
    is_impossible(self, comparable_due.size)
  }

  claim count_true(comparable_due)
    <= count_true(old comparable_due) + contradictions(self, suspects)

  weakest = @weakest_members(votes)
  for group, is_open in @unexplained(suspects) {
    if is_open {
      comparable_due[weakest[group] else fail Impossible {}] = true
    }
  }
}
