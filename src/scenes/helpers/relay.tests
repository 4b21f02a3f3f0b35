// Plays the server's part for a school that `start_relayed` has started, or stands between the two.
// The connection to the school is named "near", and the one to the server "far".
import server/scenarios { HostProcess, close, listen_at, wait, write_bytes, write_bytes_until }
import /share/wire
import ./messages { summary, whole_messages }
import ./programs { Shape, figure, saved_copy, start_relayed }

// Starts a school, and returns it along with its hello. The test then answers on "near".
pub fn greet_school(shape: Shape, flags: Str = "") -> (HostProcess, List<u8>) {
  listen_at("near", 9000)
  process = start_relayed(shape, flags)
  (process, write_bytes("near", [], 1s).bytes())
}

// Runs the school's program against a server that sends these bytes and hangs up. The repair has to
// fail, and this returns its error.
pub fn repair_from_script(shape: Shape, script: [u8], flags: Str = "") -> Text {
  (process, hello) = greet_school(shape, flags)
  if shape is :single {
    expect hello == wire.hello(summary(saved_copy("server")), flags == "--shrink")
  }

  _ = write_bytes("near", script, 1s)
  close("near")
  expect process.wait_for_exit(1s) == 1 and process.stdout() == ""
  process.stderr()
}

// Takes the school's next connection, and returns its hello.
pub fn accept_school() -> List<u8> {
  listen_at("near", 9000)
  hello = write_bytes_until("near", [], 2m, reply => not reply.bytes().is_empty()).bytes()
  expect not hello.is_empty()
  hello
}

// Answers the school's next connection with these bytes, and hangs up.
pub fn play_server(script: [u8]) {
  _ = accept_school()
  _ = write_bytes("near", script, 100ms)
  close("near")
}

// `arrived` has the whole messages that the school got.
pub data Carried { up: Size = 0, down: Size = 0, arrived: List<wire.Message> = [] }

// Carries the school's next connection, up to `limit` bytes of what the server sends.
pub fn relay(edit carried: Carried, limit: Size = 1 << 40, garbles_end: Bool = false) {
  var upward = accept_school(), left = limit, passed = List<u8>()
  loop {
    reply = write_bytes("far", upward, 1s)
    var downward = copy reply.bytes().first_items(left)
    if garbles_end and reply.is_closed() { downward[downward.size - 1] ^= 1 }
    carried.up += upward.size
    carried.down += downward.size
    left -= downward.size
    passed.extend(downward)

    is_over = reply.is_closed() or left == 0
    answer = write_bytes("near", downward, if is_over { 100ms } else { 1s })
    if is_over or answer.is_closed() { break }
    upward = answer.bytes()
  }

  carried.arrived.append(whole_messages(passed).0)
  close("far")
  close("near")
}

// Carries the school's next connection. Before each of the server's turns, it lets the server get
// as far as it can, and calls `meanwhile` with the number of that turn.
pub fn relay_by_turns(meanwhile: fn(Size)) {
  var upward = accept_school(), turn = 0
  loop {
    expect write_bytes("far", upward, 0s).bytes().is_empty()
    wait(1s)
    meanwhile(turn)
    reply = write_bytes("far", [], 1s)
    upward = write_bytes("near", reply.bytes(), 1s).bytes()
    turn += 1
    if reply.is_closed() { break }
  }

  close("far")
  close("near")
}

pub fn expect_totals(report: Str, carried: Carried) {
  expect (figure(report, "bytes sent"), figure(report, "bytes received"))
    == (carried.up, carried.down)
}

pub const ended_early = `the connection ended early ("the peer closed the session")`
