// How often a run tries again, and how long it waits first.
import backoff

pub type RetryCount = Int where 0 <= it <= 100

// `used` counts the retries since the last new block.
pub type Patience { pub readonly retries: RetryCount, pub readonly used: RetryCount }

pub fn Patience.new(retries: RetryCount) -> Patience { Patience { retries, used: 0 } }

// Takes a retry for a connection that has failed, and returns the wait before it. Returns none if
// there's none left.
pub fn Patience.next_wait(edit self, has_new_block: Bool) -> Duration? {
  spec in_a_row = if has_new_block { 0 } else { old @used }
  claim @retries == old @retries and (result is none) == (in_a_row >= @retries)
  claim if result is some(wait) {
    @used == in_a_row + 1 and wait == ([1s, 2s, 4s, 8s, 16s, 32s].get(in_a_row) else 60s)
  }

  if has_new_block { @used = 0 }
  if @used >= @retries { return none }
  @used += 1
  backoff.delay_after(@used, 1s, 60s)
}
