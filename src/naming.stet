// Finds which of a folder's names and sizes differ in a school's copy.
import server/listener { Connection }
import /share/blocks { FileSize }
import /share/wire { FolderHello, Holdings }
import ./master { Library }
import ./talk { answer_timeout }

// Returns what the school has of each of the master's files, or none if its reply was garbled. By
// then the school knows all of the master's names and sizes.
pub fn compare_names(
  edit connection: Connection,
  library: Library,
  hello: FolderHello,
) -> Holdings? {
  claim if succeeds and result is some(held) { held.sizes.size == library.catalog.entries.size }

  entries = library.catalog.entries
  var sizes = List<FileSize?>.filled_by(entries.size, file => entries[file].size)
  if hello.names == library.names {
    connection.send(wire.encode(:names_end(library.names)))
    return Holdings { digests: hello.digests, sizes }
  }

  in_doubt = List<Size>.filled_by(entries.size, file => file)
  send_names(edit connection, library, in_doubt)
  reply = try read_holdings(edit connection, in_doubt.size)
  for i, file in in_doubt { sizes[file] = reply.sizes[i] }

  Holdings { digests: reply.digests, sizes }
}

fn send_names(edit connection: Connection, library: Library, files: [Size]) {
  bytes = files.flat_map(file => library.catalog.entries[file].encode())
  connection.read_timeout = answer_timeout + wire.travel_time(bytes.size)
  for piece in bytes.chunks(wire.max_names_size) { connection.send(wire.encode(:names(piece))) }

  connection.send(wire.encode(:names_end(library.names)))
}

fn read_holdings(edit connection: Connection, file_count: Size) -> Holdings? {
  claim if succeeds and result is some(held) {
    held.sizes.size == file_count
      and wire.is_intact(connection.consumed[old connection.consumed.size..])
  }

  size = try wire.holdings_size(connection.peek(wire.header_size), file_count)
  wire.decode_holdings(connection.read_exact(size), file_count)
}
