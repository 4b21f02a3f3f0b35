const own_blocks = 256

fn read_back(bytes: [u8]) -> Message {
  expect size_after(bytes[..header_size], own_blocks) == bytes.size - header_size
  decode(bytes, own_blocks)
}

test "a hello reads back as it was written" (sent: Hello) {
  bytes = hello(sent.summary, sent.may_shrink)
  expect bytes.size == hello_size and decode_hello(bytes) == sent
}

test "a folder's hello reads back as it was written" (sent: FolderHello) {
  bytes = folder_hello(sent)
  expect bytes.size == folder_hello_size and decode_folder_hello(bytes) == sent
}

test "holdings read back as they were written, for just that many files" (holdings: Holdings) {
  bytes = encode_holdings(holdings)
  expect holdings_size(bytes[..header_size], holdings.sizes.size) == bytes.size
  expect decode_holdings(bytes, holdings.sizes.size) == holdings
  expect decode_holdings(bytes, holdings.sizes.size + 1) is none
}

test "no holdings can make the server panic" (summary: Summary, sizes: List<u8>, file_count: u8) {
  bytes = frame(:holdings, concat([each(encode_summary(summary), []), sizes]))
  if decode_holdings(bytes, Int(file_count)) is some(holdings) {
    expect holdings.sizes.size == file_count
  }
}

test "a message reads back as it was written" (first: u32, bytes: List<u8>, summary: Summary) {
  message: Message = each(
    :blocks(first, bytes),
    :resumed,
    :names(summary, bytes),
    :names_end(summary),
    :finish(summary),
    :stop(each(Reason.all)),
  )
  expect read_back(encode(message)) == message
}

test "a question reads back, and its round's size is known" (seed: u64, picks: List<u8>, n: u8) {
  listed = Set.of(picks).keys().sorted().map(block => u32(block))
  scatter = Scatter { groups: own_blocks, asked: Int(n) + 1 }
  question = Question {
    seed,
    block_count: own_blocks,
    groupings: [:singles(listed), :scattered(scatter)],
  }

  bytes = encode(:question(question))
  expect read_back(bytes) == :question(question)

  digests = List.filled(own_blocks, seed)
  answers = question.layers().map(layer => encode_checksums(layer.checksums(digests)))
  expect round_size(question) == bytes.size + answers.flatten().size
}

test "a check of names reads back, up to the largest" (seed: u64, sum: u32) {
  check = NameCheck { seed, sums: List.filled(each(1, 3, name_groups.max_groups), sum) }
  bytes = encode(:name_check(check))
  expect size_after(bytes[..header_size], 0) == bytes.size - header_size
  expect decode(bytes, 0) == :name_check(check)
}

type Runs = List<(u8, u8)> where it.size <= 20

test "what's due reads back, and takes about a bit for each block at most" (
  master: Summary,
  runs: Runs,
) {
  longest = each(3, 256)
  comparable_due = runs.flat_map(((gap, length)) => {
    List.filled(Int(gap) % longest, false) + List.filled(Int(length) % longest, true)
  })

  bytes = encode(:due(master, comparable_due))
  expect decode(bytes, comparable_due.size) == :due(master, comparable_due)
  expect bytes.size <= 52 + comparable_due.size.ceil_div(8) and bytes.size <= 53 + 4 * runs.size
  if comparable_due.size > 0 {
    expect decode(bytes, comparable_due.size - 1) fails Malformed {}
  }
}

test "a bookmark reads back, for just that many blocks and files" (
  master: Summary,
  blocks_due: List<Bool>,
  files: List<(Bool, Bool)>,
) {
  due = Due { master, blocks: blocks_due }
  fixes = SizeFixes { missing: files.map(one => one.0), too_long: files.map(one => one.1) }
  bytes = due_bookmark(due, fixes)
  rest = bytes[bookmark_size..]
  expect decode_bookmark(bytes[..bookmark_size]) == Bookmark { check: master, size: u32(rest.size) }
  expect rest.size <= max_due_size(blocks_due.size, files.size)
  expect decode_still_due(rest, master, blocks_due.size, files.size) == (due, fixes)
  expect decode_still_due(rest, master, blocks_due.size + 1, files.size) is none
  expect decode_still_due(rest, master, blocks_due.size, files.size + 1) is none
}

test "a bookmark of names reads back, up to the largest" (listed: Summary, answer: NameAnswer) {
  largest = NameAnswer {
    ..answer,
    matched: List.filled_by(name_groups.max_groups, i => i % 2 == 0),
  }

  so_far = NamesSoFar { listed, answers: List.filled(each(0, 1, 3, 4), each(answer, largest)) }
  rest = names_bookmark(listed, so_far)[bookmark_size..]
  if so_far.answers.size <= 3 {
    expect decode_names_so_far(rest) == so_far and rest.size <= max_names_so_far_size
  } else {
    expect decode_names_so_far(rest) is none
  }
}

test "no bookmark of names can make the server panic" (listed: Summary, rest: List<u8>) {
  _ = decode_names_so_far(frame(:names, concat([
    each(encode_summary(listed), []),
    each([u8(0); 8][..], []),
    rest,
  ])))
}

test "no flags can make either end panic" (count: u8, rest: List<u8>) {
  var input = cursor.new(concat([[count, each(u8(0), 1)], rest]))
  expect (read_flags(edit input, own_blocks) catch _ { return }).size <= own_blocks
}

test "packed bits read back" (flags: List<Bool>) {
  expect unpack_bits(pack_bits(flags), flags.size) == flags
}

test "checksums read back" (sums: List<u32>) {
  expect decode_checksums(encode_checksums(sums)) == sums
}

test "no message can make the school panic" (kind: Kind, body: List<u8>) {
  _ = read_back(frame(kind, body)) catch Malformed(_) { return }
}

fn question_of(numbers: [u8]) -> Message {
  read_back(frame(:question, concat([[u8(0); 8], numbers])))
}

test "any question that's accepted can be answered" (numbers: List<u8>) {
  :question(question) =
    (question_of(numbers) catch Malformed(_) { return }) else panic("no question")
  digests = List.filled(own_blocks, u64(0))[..question.block_count]
  for layer in question.layers() { expect layer.checksums(digests).size <= own_blocks }
}

expect question_of([9, 4, 2, 0, 2, 1, 1, 5, 0]) == :question(Question {
  seed: 0,
  block_count: 9,
  groupings: [:scattered(Scatter { groups: 4, asked: 2 }), :singles([1, 2, 8])],
})

expect question_of([0x81, 2]) fails Malformed {}        // more blocks than the school has
expect question_of([9, 4, 5]) fails Malformed {}        // more groups asked for than there are
expect question_of([9, 0, 2, 8, 0]) fails Malformed {}  // a run past the last block
expect question_of(List.filled(1 + 2 * (max_layers + 1), u8(1))) fails Malformed {}
expect size_after(['B', 0xff, 0xff, 0xff, 0xff], own_blocks) fails Malformed {}
expect decode(with_crc(['?', 0, 0, 0, 0]), own_blocks) fails Malformed {}
expect decode(with_crc(['S', 0, 0, 0, 1, 99]), own_blocks) fails Malformed {}
expect decode(with_crc(['S', 0, 0, 0, 1, 1]), own_blocks) == :stop(:busy)
expect decode(with_crc([]), own_blocks) fails Malformed {}
