// The school's side of the conversation about a folder.
import io
import server/listener { Connection }
import /share/blocks { Summary, block_size }
import /share/catalog { Catalog, Entry }
import /share/folders { name_of }
import /share/name_groups { Doubt }
import /share/wire { FolderHello, Holdings, Malformed }
import ./session { Link, Traffic, Unfinished }
import ./stock { Stock }

// `entries` are the master's files, and `master` is their final check.
pub data Ending { entries: List<Entry>, master: Summary, traffic: Traffic }

// `block` is its number in that file.
data NotReplaced { path: List<u8>, block: Size }

NotReplaced is Shown {
  fn text(self) -> LogLine {
    "block {@block} of {name_of(@path)} couldn't be read, and wasn't replaced: run the repair again"
  }
}

spec fn is_written(number: Int) -> Bool {
  any write_run(_, _, _, _, first, bytes) returned true {
    first <= number < first + (bytes.size + 4095) / 4096
  }
}

pub fn run(take connection: Connection, folder: io.Folder, own: Stock, may_shrink: Bool) -> Ending {
  claim if succeeds {
    last Link.receive returned :finish(master) and result.master == master
  }

  claim if succeeds {
    any Stock.check(_, entries, shrink) returned _ {
      entries == result.entries and shrink == may_shrink
    }
  }

  claim if succeeds and result.traffic.blocks == 0 {
    io.File.write_at never called and io.Folder.create_new never called
  }

  // A file is only written as a message says, and `decode` only returns one whose CRC is right.
  claim never uses files except [write_run]
  claim before write_run(_, _, library, _, first, bytes) {
    last wire.decode returned :blocks(first, bytes)
      and any learn_names returned learned { learned == library }
  }

  // Each of the master's blocks that couldn't be read has been written.
  claim if succeeds {
    any unreadable_blocks returned numbers {
      every number in numbers { is_written(number) }
    }
  }

  var link = Link { connection }
  library = learn_names(edit link, own, may_shrink)
  digests = comparable_digests(own, library.entries)
  var created = Set<Size>(), unreplaced = unreadable_blocks(own, library)
  spec numbers = unreplaced
  loop {
    invariant link.traffic.blocks >= 0
      and (link.traffic.blocks > 0
        or (io.File.write_at never called and io.Folder.create_new never called))
    invariant every number in numbers { unreplaced.has(number) or is_written(number) }

    match link.receive(digests.size) {
      :question(question) => link.answer(question, digests)
      :blocks(first, bytes) => {
        count = bytes.size.ceil_div(block_size)
        if write_run(folder, own, library, edit created, first, bytes) {
          unreplaced.retain(number => not first <= number < first + count)
        }

        link.traffic.blocks += count
      }
      :name_check(_) | :names(_) | :names_end(_) => fail Malformed {}
      :finish(master) => {
        // The final check isn't enough for such a block, since a weak sector may read well next
        // time.
        if unreplaced.first() is some(number) {
          place = library.place_of(number) else panic("it's one of the master's blocks")
          fail NotReplaced { path: library.entries[place.file].path, block: place.block }
        }

        return Ending { entries: library.entries, master, traffic: link.traffic }
      }
      :stop(reason) => fail Unfinished.stopped(reason)
    }
  }
}

// Returns the master's names and sizes, unless the repair has to be refused because of them.
fn learn_names(edit link: Link, own: Stock, may_shrink: Bool) -> Catalog {
  claim link.traffic.blocks == old link.traffic.blocks
  claim if succeeds {
    any Stock.check(_, entries, shrink) returned _ {
      entries == result.entries and shrink == may_shrink
    }
  }

  claim if succeeds {
    last Link.receive returned :names_end(names) and catalog.names_summary(result.entries) == names
  }

  own_entries = own.entries()
  own_names = catalog.names_summary(own_entries)
  digests = catalog.digests_summary(comparable_digests(own, own_entries))
  link.send(wire.folder_hello(FolderHello { names: own_names, digests }))

  var doubts = name_groups.doubt_all(own_entries), listing = List<u8>()
  loop {
    match link.receive(0) {
      :name_check(check) => {
        matched = check.compare(doubts)
        name_groups.clear(edit doubts, check.seed, matched)
        link.send(wire.encode_matches(matched))
        link.traffic.rounds += 1
      }
      :names(bytes) => listing.extend(bytes)
      :names_end(names) => {
        listed = catalog.decode_entries(listing) else fail Malformed {}
        entries = if names == own_names {
          own_entries
        } else {
          cleared(own_entries, doubts) + listed
        }

        library = assemble(entries, names)
        own.check(library.entries, may_shrink)
        if names != own_names { send_holdings(edit link, own, library, listed) }
        return library
      }
      :question(_) | :blocks(_, _) | :finish(_) => fail Malformed {}
      :stop(reason) => fail Unfinished.stopped(reason)
    }
  }
}

fn cleared(entries: [Entry], doubts: [Doubt]) -> List<Entry> {
  in_doubt = Set.of(doubts.map(doubt => doubt.file))
  var kept = List<Entry>()
  for file, entry in entries {
    if not in_doubt.has(file) { kept.push(entry) }
  }

  kept
}

// Blocks are placed by these names and sizes, so they have to be exactly the server's.
fn assemble(take entries: List<Entry>, names: Summary) -> Catalog fails Malformed {
  claim if succeeds { catalog.names_summary(result.entries) == names }

  entries.sort_by(entry => entry.path[..])
  entries.dedup_by(entry => entry.path[..])
  if catalog.names_summary(entries) != names { fail Malformed {} }
  Catalog.new(entries) catch _ { fail Malformed {} }
}

fn send_holdings(edit link: Link, own: Stock, library: Catalog, listed: [Entry]) {
  digests = catalog.digests_summary(comparable_digests(own, library.entries))
  sizes = listed.map(entry => own.reading(entry.path)?.entry.size)
  link.send(wire.encode_holdings(Holdings { digests, sizes }))
  link.traffic.rounds += 1
}

// The digests of the blocks that are the same size as the master's, which the questions are about.
fn comparable_digests(own: Stock, entries: [Entry]) -> List<u64> {
  var digests = List<u64>()
  for entry in entries {
    index = own.index(entry.path) else continue
    digests.extend(index.digests[..blocks.comparable_count(entry.size, index.summary.size)])
  }

  digests
}

// The master's numbers for the blocks that couldn't be read. One that's past the end of the
// master's file is cut off, and one in a file of the school's own is left alone.
fn unreadable_blocks(own: Stock, library: Catalog) -> List<Size> {
  claim every file, entry in library.entries {
    if own.index(entry.path) is some(index) {
      every block in index.unreadable {
        4096 * block >= entry.size or result.has(library.first_blocks[file] + block)
      }
    }
  }

  var numbers = List<Size>()
  for file, entry in library.entries {
    index = own.index(entry.path) else continue
    for block in index.unreadable {
      if block * block_size < entry.size { numbers.push(library.first_blocks[file] + block) }
    }
  }

  numbers
}

// Returns false if the file had those blocks already. `created` has the files that were missing,
// and have been begun.
fn write_run(
  folder: io.Folder,
  own: Stock,
  library: Catalog,
  edit created: Set<Size>,
  first: u32,
  bytes: [u8],
) -> Bool {
  claim before io.File.write_at(file, at, written) {
    library.place_of(Int(first)) is some(place)
      and file.name == folder.name_of(name_of(library.entries[place.file].path))
      and at == 4096 * place.block
      and bytes.size <= place.bytes_left
      and written.starts_with(bytes)
      and (written.size == bytes.size
        or own.index(library.entries[place.file].path) is some(index)
          and index.unreadable.has((at + bytes.size) / 4096)
          and at + written.size <= min(4096 * ((at + bytes.size) / 4096 + 1), index.summary.size))
  }

  claim if succeeds { bytes.size > 0 and result == (io.File.write_at returned _) }

  place = library.place_of(Int(first)) else fail Malformed {}
  count = bytes.size.ceil_div(block_size)
  if count == 0 or bytes.size != min(count * block_size, place.bytes_left) { fail Malformed {} }

  path = library.entries[place.file].path
  if own.index(path) is some(index) {
    // Good blocks are sometimes sent to save a round. They mustn't need a good file to be writable.
    if index.digests.slice(place.block, place.block + count) == blocks.block_digests(bytes) {
      return false
    }

    session.write_blocks(reopen(folder, path), index, u32(place.block), bytes)
  } else {
    file = if created.has(place.file) { reopen(folder, path) } else { create(folder, path) }
    created.add(place.file)
    file.write_at(place.block * block_size, bytes)
  }

  true
}

pub fn reopen(folder: io.Folder, path: [u8]) -> io.File {
  folder.open_to_write(name_of(path), create: false)
}

// This fails if the name is taken by now, as it is by another spelling on a disk that ignores case.
// Nothing is synced until the end.
pub fn create(folder: io.Folder, path: [u8]) -> io.File {
  if path.find_last('/') is some(end) { folder.make_folders(name_of(path[..end]), durable: false) }
  folder.create_new(name_of(path), replacing: none)
}
