// Reads a school's hello, which says whether it has a file or a folder.
import server/listener { Connection }
import /share/wire { FolderHello, Hello }

pub type Greeting = file(Hello) | folder(FolderHello)

pub fn read_hello(edit connection: Connection) -> Greeting? {
  // All that was read is under the CRC, so `wire.garbling_shows` applies to it.
  claim if succeeds and result is not none {
    wire.is_intact(connection.consumed[old connection.consumed.size..])
  }

  // A caller with some other protocol may never send as much as a hello.
  magic = connection.peek(wire.magic.size)
  if magic == wire.magic {
    :file(try wire.decode_hello(connection.read_exact(wire.hello_size)))
  } else if magic == wire.folder_magic {
    :folder(try wire.decode_folder_hello(connection.read_exact(wire.folder_hello_size)))
  } else {
    none
  }
}
