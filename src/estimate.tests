import /share/groups { Grouping, Layer, Scatter }
import ./helpers { Copies, scattered_damage }

fn search_with(copies: Copies, groupings: [Grouping]) -> Search {
  var search = Search.new(copies.ours.size)
  for i, grouping in groupings { copies.ask(edit search, Layer { seed: u64(i), grouping }) }
  search
}

fn all_of(groups: Int) -> Grouping { :scattered(Scatter { groups, asked: groups }) }

fn first_blocks(count: Size) -> Grouping { :singles(List.filled_by(count, block => u32(block))) }

fn is_near(value: F64, truth: Int, share: F64) -> Bool {
  (value - F64(truth)).abs() <= share * F64(truth)
}

test "overlapping groups tell how many blocks are bad, and how many suspects are good" {
  damaged = each(1, 10, 100, 1000)
  search = search_with(scattered_damage(20_000, damaged), List.filled(5, all_of(2 * damaged)))
  guess = estimate(search)
  expect is_near(F64(guess.damaged), damaged, 0.15)
  expect is_near(guess.intact, search.suspect_count() - damaged, 0.25)
}

test "a sample measures damage that's too heavy for groups" {
  search = search_with(scattered_damage(20_000, 18_000), [all_of(64), first_blocks(2000)])
  expect is_near(estimate(search).intact, search.suspect_count() - 18_000, 0.2)
}

test "if nothing matched, everything is taken to be bad" {
  search = search_with(scattered_damage(500, 500), [all_of(1), all_of(4), first_blocks(50)])
  expect estimate(search) == Estimate { damaged: 500, intact: 0.0 }
}

test "once each suspect has been checked alone, the count is exact" {
  damaged = each(0, 1, 30)
  search = search_with(scattered_damage(500, damaged), [all_of(4), first_blocks(500)])
  expect estimate(search) == Estimate { damaged, intact: 0.0 }
}
