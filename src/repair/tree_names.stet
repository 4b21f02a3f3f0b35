// The first part of a folder's connection, in which the school learns the master's names and sizes.
import /share/catalog { Catalog, Entry }
import /share/name_groups { Doubt, NameAnswer }
import /share/wire { FolderHello, Holdings, Malformed, Message }
import ./names { Learned, NameList, Names }
import ./session { Link, Unfinished }
import ./stock { Stock }

// Returns the master's names and sizes, unless the repair has to be refused because of them.
pub fn learn_names(
  edit link: Link,
  own: Stock,
  bookmark: [u8],
  edit known: Names,
  may_shrink: Bool,
) -> Catalog {
  claim link.traffic.blocks == old link.traffic.blocks
  claim if succeeds {
    any Stock.check(_, entries, shrink) returned _ {
      entries == result.entries and shrink == may_shrink
    }
  }

  claim if succeeds {
    last Link.receive returned :names_end(names) and catalog.names_summary(result.entries) == names
  }

  own_entries = own.entries()
  hello = FolderHello {
    names: catalog.names_summary(own_entries),
    digests: catalog.digests_summary(own.comparable_digests(own_entries)),
  }

  link.send(concat([bookmark, wire.folder_hello(hello)]))

  var doubts = name_groups.doubt_all(own_entries), answers = List<NameAnswer>()
  var message = answer_checks(edit link, edit doubts, edit answers)

  // The names from earlier connections only count if the server says `:resumed` before its list.
  // A list that comes first is a new one.
  if message is :names(check, _) | :names_end(check) {
    known = :arriving(NameList { check, answers })
  }

  loop {
    invariant last Link.receive returned latest and message == latest

    match message {
      :resumed => {}
      :names(_, bytes) => known.extend(bytes)
      :names_end(check) => {
        Learned { master_files, listed } = known.conclude(own_entries, check)
        own.check(master_files.entries, may_shrink)
        if listed is some(entries) { send_holdings(edit link, own, master_files, entries) }
        return master_files
      }
      :name_check(_) | :question(_) | :due(_, _) | :blocks(_, _) | :finish(_) => fail Malformed {}
      :stop(reason) => fail Unfinished.stopped(reason)
    }

    message = answer_checks(edit link, edit doubts, edit answers)
  }
}

// Answers any checks of names that come next, and returns the first message that isn't one.
fn answer_checks(
  edit link: Link,
  edit doubts: List<Doubt>,
  edit answers: List<NameAnswer>,
) -> Message {
  claim link.traffic.blocks == old link.traffic.blocks
  claim if succeeds { last Link.receive returned message and result == message }

  loop {
    message = link.receive(0)
    :name_check(check) = message else return message
    matched = check.compare(doubts)
    name_groups.clear(edit doubts, check.seed, matched)
    link.send(wire.pack_bits(matched))
    link.traffic.rounds += 1
    answers.push(NameAnswer { seed: check.seed, matched })
  }
}

fn send_holdings(edit link: Link, own: Stock, master_files: Catalog, listed: [Entry]) {
  digests = catalog.digests_summary(own.comparable_digests(master_files.entries))
  link.send(wire.encode_holdings(Holdings { digests, sizes: own.sizes_of(listed) }))
  link.traffic.rounds += 1
}
