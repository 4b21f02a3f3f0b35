// The waits in seconds after some failed connections, each of which did or didn't bring a new
// block.
fn waits(retries: RetryCount, connections: [Bool]) -> List<Int?> {
  var patience = Patience.new(retries)
  connections.map(has_new_block => patience.next_wait(has_new_block).map(wait => wait.seconds()))
}

test "no retries are none, even after a new block" {
  expect waits(0, [each(false, true)]) == [none]
}

test "the waits double up to a minute, until the retries run out" {
  expect waits(3, [false; 4]) == [1, 2, 4, none]
  expect waits(100, [false; 101]) == [1, 2, 4, 8, 16, 32] + List<Int?>.filled(94, 60) + [none]
}

test "a new block restores all of the retries, and the first wait" {
  expect waits(1, [true; 200]) == List<Int?>.filled(200, 1)
  expect waits(3, [false, false, false, true, false, false, false]) == [1, 2, 4, 1, 2, 4, none]
}
