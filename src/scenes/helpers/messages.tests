// What the two ends send each other, for scenes that play one of them byte by byte.
import crc
import cursor
import leb128
import sha256
import /share/blocks { Summary }
import /share/catalog { Entry }
import /share/wire
import ./samples { Files, many_blocks }

pub fn summary(file: [u8]) -> Summary { Summary { size: file.size, sha256: sha256.sha256(file) } }

// What the server sends before its first block, if the school has none to compare.
pub fn all_due(file: [u8]) -> wire.Message { :due(summary(file), []) }

pub fn hello_for_size(size: Size) -> List<u8> { wire.hello(Summary { size, sha256: [0; 32] }) }

pub fn entries_of(files: Files) -> List<Entry> {
  files.map(((name, bytes)) => Entry { path: copy name.bytes, size: bytes.size })
}

pub fn names_of(files: Files) -> Summary { catalog.names_summary(entries_of(files)) }

pub fn contents_of(files: Files) -> Summary {
  entries = entries_of(files)
  summary(
    List
      .filled_by(files.size, i => concat([entries[i].encode(), sha256.sha256(files[i].1)]))
      .flatten()
  )
}

pub fn digests_of(files: Files) -> Summary {
  catalog.digests_summary(files.flat_map(((_, bytes)) => blocks.block_digests(bytes)))
}

pub fn all_due_in(files: Files) -> wire.Message { :due(contents_of(files), []) }

pub fn hello_for(files: Files) -> List<u8> {
  wire.folder_hello(wire.FolderHello { names: names_of(files), digests: digests_of(files) })
}

// The messages that announce some files and that all their blocks are due, whatever their names
// are.
pub fn announcing(files: Files) -> List<wire.Message> {
  var name_list = List<u8>()
  for (name, bytes) in files {
    cursor.put_length_prefixed(edit name_list, name)
    leb128.put(edit name_list, u64(bytes.size))
  }

  final_check = if files.all(file => catalog.FilePath.of(copy file.0.bytes) is not none) {
    contents_of(files)
  } else {
    summary([])
  }

  [:names(summary(name_list), name_list), :names_end(summary(name_list)), :due(final_check, [])]
}

pub fn encoded(script: [wire.Message]) -> List<u8> {
  script.flat_map(message => wire.encode(message))
}

// Overwrites some bytes of a message.
pub fn garbled(message: wire.Message, at: Size, bytes: [u8]) -> List<u8> {
  var sent = wire.encode(message)
  sent[at..at + bytes.size].copy_from(bytes)
  sent
}

// Splits up what the server sent, which has to be whole messages.
pub fn messages(bytes: [u8]) -> List<wire.Message> {
  (found, size) = whole_messages(bytes)
  expect size == bytes.size
  found
}

// The messages before the first that's cut short or garbled, and their size.
pub fn whole_messages(bytes: [u8]) -> (List<wire.Message>, Size) {
  var found = List<wire.Message>(), at = 0
  while bytes.slice(at, at + wire.header_size) is some(header) {
    end = at + header.size + wire.size_after(header, many_blocks)
    whole = bytes.slice(at, end) else break
    found.push(wire.decode(whole, many_blocks) catch _ { break })
    at = end
  }

  (found, at)
}

pub fn with_crc(parts: [[u8]]) -> List<u8> {
  bytes = concat(parts)
  concat([bytes, crc.crc32(0, bytes).be_bytes()])
}
