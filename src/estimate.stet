// How much of what's still suspect is damaged. A poor estimate costs bytes, and never a bad block.
import ./search { Finding, Search }

// `damaged` is the likeliest number of damaged blocks, and `intact` is how many of the suspects
// are expected to be good.
pub data Estimate { damaged: Size, intact: F64 }

// A finding, reduced to its counts.
type Tally { kind: TallyKind, matched: F64, mismatched: F64 }
type TallyKind = scattered(groups: F64) | sample

fn tally(finding: Finding) -> Tally {
  matched = finding.matched.count(matched => matched)
  kind: TallyKind = match finding.layer.grouping {
    :scattered(scatter) => :scattered(F64(scatter.groups))
    :singles(_) => :sample
  }

  Tally { kind, matched: F64(matched), mismatched: F64(finding.matched.size - matched) }
}

// The slope of this tally's log-likelihood. It's positive if more damage would fit it better, and
// it only falls as `damaged` grows.
fn Tally.slope(self, damaged: F64, block_count: F64) -> F64 {
  match @kind {
    // A group of everything doesn't say how much is damaged.
    :scattered(groups) if groups == 1.0 => 0.0
    :scattered(groups) => {
      // A group matches if every damaged block fell into some other.
      log_of_miss = (1.0 - 1.0 / groups).ln()
      match_chance = (damaged * log_of_miss).exp()
      log_of_miss * (@matched - @mismatched * match_chance / (1.0 - match_chance))
    }
    :sample => @mismatched / damaged - @matched / (block_count - damaged)
  }
}

// The chance that this layer left a given good block uncleared.
fn Tally.miss_chance(self, block_count: F64) -> F64 {
  match @kind {
    :scattered(groups) => 1.0 - @matched / groups
    :sample => 1.0 - (@matched + @mismatched) / block_count
  }
}

// No block is replaced until the questions end, so every round's findings are about the same
// damage, and all of them are used. Unless single blocks were checked to settle every suspect,
// they have to be a random sample of the whole file.
pub fn estimate(search: Search) -> Estimate {
  suspects = search.suspect_count()
  tallies = search.findings.map(finding => tally(finding))
  if suspects == 0 or tallies.any(one => one.kind is :sample and one.mismatched >= F64(suspects)) {
    return Estimate { damaged: suspects, intact: 0.0 }
  }

  block_count = F64(search.cleared.size)
  var low = 1, high: Int = suspects
  while low < high {
    middle = (low + high + 1) / 2
    slope = tallies.sum(one => one.slope(F64(middle) - 0.5, block_count))
    if slope >= 0.0 { low = middle } else { high = middle - 1 }
  }

  // Late in a search, `suspects - damaged` would be mostly the error in `damaged`.
  var intact = block_count - F64(low)
  for one in tallies { intact *= one.miss_chance(block_count) }

  Estimate { damaged: low, intact: min(intact, F64(suspects - 1)) }
}
