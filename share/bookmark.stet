// What a school sends before its hello, to carry on from where its last connection ended.
part of wire

pub const bookmark_magic = "back/1\n"
pub const bookmark_size = bookmark_magic.size + summary_size + 4 + crc_size

// `check` says which master this is about, and `size` is that of the message that follows. They
// have a CRC of their own, so that a garbled bookmark isn't taken for another master's.
pub data Bookmark { check: Summary, size: u32 }

// What's still to come from one master. `master` is its final check, and `blocks` has a flag for
// each of its blocks.
//
// Flags like those are always named `blocks_due`. Flags for just the comparable blocks, which are
// the ones that a search is about, are named `comparable_due`.
pub data Due { master: Summary, blocks: List<Bool> }

// What a folder needs at the end, since no block brings it. Each of the master's files has a flag
// for whether the school is to create it empty, and one for whether it's to cut it.
pub data SizeFixes { missing: List<Bool> = [], too_long: List<Bool> = [] }

// `copy_sizes` has the copy's size for each of the master's files, or none if that's missing.
pub fn SizeFixes.of(master_files: Catalog, copy_sizes: [FileSize?]) -> SizeFixes {
  require copy_sizes.size == master_files.entries.size

  SizeFixes {
    missing: List.filled_by(
      copy_sizes.size,
      file => copy_sizes[file] is none and master_files.entries[file].size == 0,
    ),
    too_long: List.filled_by(
      copy_sizes.size,
      file => copy_sizes[file] is some(size) and size > master_files.entries[file].size,
    ),
  }
}

fn bookmarked(check: Summary, message: [u8]) -> List<u8> {
  with_crc(concat([bookmark_magic, encode_summary(check), u32(message.size).be_bytes()])) + message
}

pub fn decode_bookmark(bytes: [u8]) -> Bookmark? {
  claim if result is not none { is_intact(bytes) }

  body = try (try without_crc(bytes)).strip_prefix(bookmark_magic)
  Bookmark {
    check: try decode_summary(body.first_items(summary_size)),
    size: try body.be32(summary_size),
  }
}

// Only a folder has `fixes`.
pub fn due_bookmark(due: Due, fixes: SizeFixes = SizeFixes {}) -> List<u8> {
  body =
    concat([encode_flags(due.blocks), encode_flags(fixes.missing), encode_flags(fixes.too_long)])
  bookmarked(due.master, frame(:due, body))
}

// Flags take up to 6 bytes besides a bit for each.
pub fn max_due_size(block_count: Size, file_count: Size) -> Int {
  header_size + 3 * 6 + block_count.ceil_div(8) + 2 * file_count.ceil_div(8) + crc_size
}

// `master` is the check that the bookmark began with.
pub fn decode_still_due(
  bytes: [u8],
  master: Summary,
  block_count: BlockCount,
  file_count: BlockCount,
) -> (Due, SizeFixes)? {
  claim if result is some((due, fixes)) {
    is_intact(bytes)
      and due.blocks.size == block_count
      and fixes.missing.size == file_count
      and fixes.too_long.size == file_count
  }

  var input = cursor.new((try without_crc(bytes))[header_size..])
  due = Due { master, blocks: try read_all_flags(edit input, block_count) }
  fixes = SizeFixes {
    missing: try read_all_flags(edit input, file_count),
    too_long: try read_all_flags(edit input, file_count),
  }

  if input.is_at_end() { (due, fixes) } else { none }
}

fn read_all_flags(edit input: Cursor, count: BlockCount) -> List<Bool>? {
  flags = read_flags(edit input, count) catch _ { return none }
  if flags.size == count { flags } else { none }
}

// `listed` is the summary of as much of the list of names as has arrived, and `answers` are those
// that the school gave before that list began.
pub data NamesSoFar { listed: Summary, answers: List<NameAnswer> }

pub const max_names_so_far_size = header_size
  + summary_size
  + name_groups.max_checks * (8 + 6 + name_groups.max_groups / 8)
  + crc_size

// `names` is the master's names check.
pub fn names_bookmark(names: Summary, so_far: NamesSoFar) -> List<u8> {
  answers = so_far.answers.flat_map(answer => concat([
    answer.seed.be_bytes(),
    encode_flags(answer.matched),
  ]))
  bookmarked(names, frame(:names, encode_summary(so_far.listed) + answers))
}

pub fn decode_names_so_far(bytes: [u8]) -> NamesSoFar? {
  claim if result is not none { is_intact(bytes) }

  body = (try without_crc(bytes))[header_size..]
  listed = try decode_summary(body.first_items(summary_size))
  var input = cursor.new(body[summary_size..]), answers = List<NameAnswer>()
  while not input.is_at_end() {
    seed = input.be64() catch _ { return none }
    matched = read_flags(edit input, name_groups.max_groups) catch _ { return none }
    if matched.is_empty() or answers.size == name_groups.max_checks { return none }
    answers.push(NameAnswer { seed, matched })
  }

  NamesSoFar { listed, answers }
}
