// The school's program, which repairs its copy in place.
import cli
import io
import net
import settings
import server/listener
import /share/blocks { Summary }
import ./session

// The server may have other schools' answers to work through.
const silence_limit = 10m

// Repairs a damaged copy of a file, from a server that has a good one.
data Options is cli.Cli {
  server: settings.Peer,  // the server's HOST:PORT
  file: cli.File,         // the copy to repair
}

data StillDamaged {}

StillDamaged is Shown {
  fn text(self) -> LogLine {
    "the copy failed the whole-file check: run the repair again, and if it still fails, test the disk"
  }
}

// The exit code is 2 for a bad option, and 1 for any other failure.
pub fn main() {
  Options { server, file: name } = cli.read<Options>("repair")
  file = io.open_to_write(name.path(), create: false)
  file.lock(wait: 0s)

  // Reading a huge file takes minutes, so there's no connection open meanwhile.
  index = blocks.index(file)
  (master, traffic) = talk_to(server, file, index)
  if index.summary == master and traffic.blocks == 0 {
    file.sync()  // An earlier repair may have been killed just before it did this.
    Console.line("the copy is already good")
  } else {
    save_and_check(file, master)
    Console.line("the copy is repaired, and passed the whole-file check")
  }

  Console.line("blocks replaced: {traffic.blocks}")
  Console.line("rounds of questions: {traffic.rounds}")
  Console.line("bytes sent: {traffic.bytes_sent}")
  Console.line("bytes received: {traffic.bytes_received}")
}

fn talk_to(
  server: settings.Peer,
  file: io.File,
  index: blocks.Index,
) -> (Summary, session.Traffic) {
  socket = net.connect(server.host, server.port)
  session.run(listener.wrap_outgoing(socket.id(), silence_limit), file, index)
}

fn save_and_check(file: io.File, master: Summary) {
  file.resize(master.size)
  file.sync()
  if blocks.index(file).summary != master { fail StillDamaged {} }
}
