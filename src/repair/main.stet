// The school's program, which repairs its copy in place.
import cli
import io
import net
import settings
import ./outcome { report }
import ./patience { RetryCount }
import ./retry
import ./single
import ./tree

// Repairs a damaged copy of a file or a folder, from a server that has a good one.
data Options is cli.Cli {
  server: settings.Peer,    // the server's HOST:PORT
  file: cli.File?,          // the copy to repair, if it's a file
  folder: cli.File?,        // the copy to repair, if it's a folder
  shrink: Bool,             // cut any file that's longer than the server's
  retries: RetryCount = 0,  // how often to try again without getting a new block, up to 100
} where (file is none) != (folder is none), "give either --file or --folder"

// The exit code is 2 for a bad option, and 1 for any other failure.
pub fn main() {
  claim before report(_) { single.repair returned _ or tree.repair returned _ }
  claim if succeeds { single.repair returned _ or tree.repair returned _ }
  claim never uses files except [single.repair, tree.repair]

  // Nothing that the server sends can make the copy shorter, unless the user asked for that.
  claim before io.File.resize(_, _) {
    any cli.read<Options>(_, _, _, _, _) returned options { options.shrink }
  }

  claim before retry.until_finished(_, limit, _) {
    any cli.read<Options>(_, _, _, _, _) returned options { limit == options.retries }
  }

  claim never uses net.connect except [retry.until_finished]
  claim retry.until_finished.calls.size <= 1

  Options { server, file, folder, shrink, retries } = cli.read<Options>("repair")
  report(match (file, folder) {
    (some(name), _) => single.repair(server, retries, name.path(), shrink)
    (none, some(name)) => tree.repair(server, retries, name.path(), shrink)
    (none, none) => panic("the options have one or the other")
  })
}
