// How long the server waits for a school.
import server/listener { Connection }
import /share/wire

// A school has to work through all of its digests for each layer before it can answer.
const answer_timeout = 5m

// The system may only report a school's reading in steps of 360 KB, which are six minutes apart on
// the slowest link.
pub const download_timeout = 15m

// Sets the time for the school's next answer, which only starts once it could have all of the
// `size` bytes that it's about to be sent.
pub fn allow_for_answer(edit connection: Connection, size: Size) {
  connection.read_timeout = answer_timeout + wire.travel_time(size)
}
