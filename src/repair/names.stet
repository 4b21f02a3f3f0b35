// What the school has learned of the master's names and sizes, which it keeps from one connection
// to the next.
import /share/blocks { Summary }
import /share/catalog { Catalog, Entry }
import /share/name_groups { NameAnswer }
import /share/wire { Malformed }

// The names are `settled` once a download has begun, and only then do the school's own change.
pub type Names = unknown | arriving(NameList) | settled(Catalog)

// `check` is the master's names check, and `bytes` is as much of its list as has come. That has the
// entries that the school's `answers` didn't clear.
pub data NameList { check: Summary, answers: List<NameAnswer>, bytes: List<u8> = [] }

pub fn NameList.bookmark(self) -> List<u8> {
  so_far = wire.NamesSoFar { listed: catalog.summary_of(@bytes), answers: @answers }
  wire.names_bookmark(@check, so_far)
}

// `listed` has the files that the server has to be told about, or is none if it awaits no reply.
pub data Learned { master_files: Catalog, listed: List<Entry>? = none }

// Takes in the next piece of the list.
pub fn Names.extend(edit self, bytes: [u8]) fails Malformed {
  if edit self is :arriving(list) { list.bytes.extend(bytes) } else { fail Malformed {} }
}

// Works out the master's files, once the server has ended its list with `check`. Names that don't
// add up are forgotten, since they never would, however often they were resumed.
pub fn Names.conclude(edit self, own_entries: [Entry], check: Summary) -> Learned fails Malformed {
  claim if succeeds { catalog.names_summary(result.master_files.entries) == check }

  @add_up(own_entries, check) catch e {
    self = :unknown
    fail e
  }
}

fn Names.add_up(self, own_entries: [Entry], check: Summary) -> Learned fails Malformed {
  match self {
    :unknown => fail Malformed {}
    :settled(master_files) => Learned { master_files: assemble(master_files.entries, check) }
    :arriving(_) if catalog.names_summary(own_entries) == check => Learned {
      master_files: assemble(own_entries, check),
    }
    :arriving(list) => {
      listed = catalog.decode_entries(list.bytes) else fail Malformed {}
      Learned { master_files: assemble(cleared(own_entries, list.answers) + listed, check), listed }
    }
  }
}

fn cleared(entries: [Entry], answers: [NameAnswer]) -> List<Entry> {
  doubts = name_groups.left_by(answers, name_groups.doubt_all(entries))
  in_doubt = Set.of(doubts.map(doubt => doubt.file))
  var kept = List<Entry>()
  for file, entry in entries {
    if not in_doubt.has(file) { kept.push(entry) }
  }

  kept
}

// Blocks are placed by these names and sizes, so they have to be exactly the server's.
fn assemble(take entries: List<Entry>, names: Summary) -> Catalog fails Malformed {
  claim if succeeds { catalog.names_summary(result.entries) == names }

  entries.sort_by(entry => entry.path[..])
  entries.dedup_by(entry => entry.path[..])
  if catalog.names_summary(entries) != names { fail Malformed {} }
  Catalog.new(entries) catch _ { fail Malformed {} }
}
