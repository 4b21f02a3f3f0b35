// The server, which keeps a good copy of a file or a folder, and repairs the schools' copies from
// it.
import cli
import net
import tasks
import server/listener
import ./listening
import ./master
import ./talk

// Finds and replaces the damaged blocks in schools' copies of a file or a folder.
data Options is cli.Cli {
  listen: net.Address,  // where schools connect
  master: cli.File,     // the good copy of the file or folder
}

// The exit code is 2 for a bad option, and 1 for any other failure.
pub fn main() {
  Options { listen: address, master: file } = cli.read<Options>("server")
  good_copy = master.open(file.path())
  has_listened = listener.serve(
    address.host,
    address.port,
    listening.options(good_copy),
    port => Console.line("listening on {address.line_with_port(port)}"),
    connection => talk.repair(edit connection, good_copy),
    listening.send_goodbye,
  )
  if not has_listened { tasks.quit(1) }
}
