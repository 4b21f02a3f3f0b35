// The school's program, which repairs its copy in place.
import cli
import io
import settings
import ./outcome { report }
import ./single

// Repairs a damaged copy of a file, from a server that has a good one.
data Options is cli.Cli {
  server: settings.Peer,  // the server's HOST:PORT
  file: cli.File,         // the copy to repair
  shrink: Bool,           // cut the copy if it's longer than the server's file
}

// The exit code is 2 for a bad option, and 1 for any other failure.
pub fn main() {
  claim before report(_) { single.repair returned _ }
  claim if succeeds { single.repair returned _ }
  claim never uses files except [single.repair]

  // Nothing that the server sends can make the copy shorter, unless the user asked for that.
  claim before io.File.resize(_, _) {
    any cli.read<Options>(_, _, _, _, _) returned options { options.shrink }
  }

  Options { server, file, shrink } = cli.read<Options>("repair")
  report(single.repair(server, file.path(), shrink))
}
