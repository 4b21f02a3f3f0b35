// Finds which of a folder's names and sizes differ in a school's copy.
import server/listener { Connection }
import /share/blocks { FileSize }
import /share/catalog
import /share/name_groups { Doubt, NameCheck, max_checks }
import /share/wire { FolderHello, Holdings }
import ./master { Library }
import ./plan { round_trip }
import ./resume { Start }
import ./timeouts { allow_for_answer }

// A check has up to this many groups for each that mismatched in the one before.
const groups_per_mismatch = 32

// Returns what the school has of each of the master's files, or none if its reply was garbled. By
// then the school knows all of the master's names and sizes.
pub fn compare_names(
  edit connection: Connection,
  library: Library,
  hello: FolderHello,
  start: Start,
) -> Holdings? {
  claim if succeeds and result is some(holdings) {
    holdings.sizes.size == library.catalog.entries.size
  }

  // There are four rounds at most, whatever the school answers.
  claim never uses network except [ask, send_resumed, send_names, read_holdings]
  claim ask.calls.size <= 3 and read_holdings.calls.size <= 1

  entries = library.catalog.entries
  var sizes = List<FileSize?>.filled_by(entries.size, file => entries[file].size)
  if hello.names == library.names {
    send_names(edit connection, library, [])
    return Holdings { digests: hello.digests, sizes }
  }

  (doubts, size_sent) = if list_so_far(library, start) is some(begun) {
    send_resumed(edit connection)
    begun
  } else {
    (narrow_down(edit connection, library, hello), 0)
  }

  send_names(edit connection, library, name_list(library, doubts)[size_sent..])
  reply = try read_holdings(edit connection, doubts.size)
  for i, doubt in doubts { sizes[doubt.file] = reply.sizes[i] }

  Holdings { digests: reply.digests, sizes }
}

// Returns the files that have to be listed.
fn narrow_down(edit connection: Connection, library: Library, hello: FolderHello) -> List<Doubt> {
  var doubts = copy library.doubts, narrowing = Narrowing.new(library.names.size, hello.names.size)
  while narrowing.next_group_count(name_list(library, doubts).size) is some(groups) {
    seed = u64(Random.below(Int.max_value()))
    matched =
      ask(edit connection, NameCheck { seed, sums: name_groups.checksums(doubts, seed, groups) })
    name_groups.clear(edit doubts, seed, matched)
    narrowing.record(matched)
  }

  doubts
}

// The files of a list that an earlier connection began, and how many of its bytes the school has.
// If an answer was garbled on that connection, those may be of some other list, and are no use.
fn list_so_far(library: Library, start: Start) -> (List<Doubt>, Size)? {
  :names(so_far) = start else return none
  doubts = name_groups.left_by(so_far.answers, library.doubts)
  sent = name_list(library, doubts).first_items(so_far.listed.size)
  if catalog.summary_of(sent) == so_far.listed { (doubts, sent.size) } else { none }
}

// Tells a school that has all of the names that they're still the master's.
pub fn confirm_names(edit connection: Connection, library: Library) {
  send_resumed(edit connection)
  send_names(edit connection, library, [])
}

fn name_list(library: Library, doubts: [Doubt]) -> List<u8> {
  doubts.flat_map(doubt => library.catalog.entries[doubt.file].encode())
}

// Decides on each check. `differences` is a guess at how many there are, and is none if the copy
// lacks so many names that checks wouldn't pay.
type Narrowing { checks: Size = 0, differences: Size? }

// The sizes are those of the two ends' whole lists of names.
fn Narrowing.new(master_size: Size, copy_size: Size) -> Narrowing {
  Narrowing { differences: if 2 * copy_size < master_size { none } else { 2 } }
}

fn Narrowing.record(edit self, matched: [Bool]) {
  @checks += 1
  @differences = matched.count(is_same => not is_same)
}

// Returns none if it's time to list what's in doubt, which takes `list_size` bytes.
fn Narrowing.next_group_count(self, list_size: Size) -> Size? {
  differences = try @differences
  if @checks >= max_checks { return none }

  // Each difference keeps one group in doubt, so `cheapest` balances those against the checksums.
  cheapest = (differences * list_size / wire.checksum_size).isqrt()
  groups = min(min(cheapest, groups_per_mismatch * differences), name_groups.max_groups)
  if groups <= differences { return none }

  // The first check only has to save bytes, so that a few differences never cost every name.
  cost = groups * wire.checksum_size + if @checks == 0 { 0 } else { round_trip }
  if cost < list_size - list_size * differences / groups { groups } else { none }
}

// Says of each group whether it matched.
fn ask(edit connection: Connection, check: NameCheck) -> List<Bool> {
  message = wire.encode(:name_check(check))
  allow_for_answer(edit connection, message.size)
  connection.send(message)
  wire.unpack_bits(connection.read_exact(check.sums.size.ceil_div(8)), check.sums.size)
}

fn send_resumed(edit connection: Connection) { connection.send(wire.encode(:resumed)) }

fn send_names(edit connection: Connection, library: Library, bytes: [u8]) {
  allow_for_answer(edit connection, bytes.size)
  for piece in bytes.chunks(wire.max_names_size) {
    connection.send(wire.encode(:names(library.names, piece)))
  }

  connection.send(wire.encode(:names_end(library.names)))
}

fn read_holdings(edit connection: Connection, file_count: Size) -> Holdings? {
  claim if succeeds and result is some(holdings) {
    holdings.sizes.size == file_count
      and wire.is_intact(connection.consumed[old connection.consumed.size..])
  }

  size = try wire.holdings_size(connection.peek(wire.header_size), file_count)
  wire.decode_holdings(connection.read_exact(size), file_count)
}
