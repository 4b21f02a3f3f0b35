// The protocol's messages as bytes. PROTOCOL.md describes them.
part bookmark

import crc
import cursor { Cursor }
import leb128
import ./blocks { BlockCount, FileSize, Summary, block_size }
import ./catalog { Catalog }
import ./groups { Grouping, Question, Scatter }
import ./name_groups { NameAnswer, NameCheck }

pub const magic = "mend/4\n"
pub const folder_magic = "tree/2\n"
const summary_size = 40
pub const header_size = 5
const crc_size = 4
pub const hello_size = magic.size + summary_size + 1 + crc_size
pub const folder_hello_size = folder_magic.size + 2 * summary_size + crc_size
pub const checksum_size = 4
pub const max_blocks_per_message = 16
pub const max_names_size = max_blocks_per_message * block_size - summary_size
pub const max_layers = 64

// What the school begins with: its copy's summary, and whether the copy may be cut.
pub data Hello { summary: Summary, may_shrink: Bool }

// What a school with a folder begins with. It can't tell which files are its own yet, so both
// checks are of all that it could read.
pub data FolderHello { names: Summary, digests: Summary }

// The school's reply to a list of names. `sizes` has its own size for each, or none if it lacks the
// file. `digests` is the check of all of its blocks that can be compared with the master's.
pub data Holdings { digests: Summary, sizes: List<FileSize?> }

// What the server sends. `due` announces a `Due`, and leaves out the flags of the blocks that
// couldn't be compared, since all of those are due.
pub type Message =
  | question(Question)
  | due(master: Summary, comparable_due: List<Bool>)
  | blocks(first: u32, bytes: List<u8>)
  | resumed
  | name_check(NameCheck)
  | names(check: Summary, bytes: List<u8>)
  | names_end(Summary)
  | finish(Summary)
  | stop(Reason)

// Why the server gave up on a repair.
pub table Reason | code: u8 | text: Literal {
  busy           | 1        | "the server is busy, so try again later"
  master_failed  | 2        | "the server's own file has changed or can't be read"
  impossible     | 3        | "the server got answers that no copy could give"
  has_folder     | 4        | "the server has a folder, so use --folder"
  has_file       | 5        | "the server has a single file, so use --file"
}

table Kind   | code: u8 {
  question   | 'Q'
  due        | 'D'
  blocks     | 'B'
  resumed    | 'R'
  name_check | 'C'
  names      | 'N'
  names_end  | 'E'
  holdings   | 'H'
  finish     | 'F'
  stop       | 'S'
}

pub data Malformed {}

Malformed is Shown {
  fn text(self) -> LogLine {
    "a message was garbled on the way, or isn't in this protocol: run the repair again"
  }
}

// What the school sends first, unless it has a bookmark. It has a CRC, since everything past the
// size in it is downloaded.
pub fn hello(copy_summary: Summary, may_shrink: Bool = false) -> List<u8> {
  flag: u8 = if may_shrink { 1 } else { 0 }
  with_crc(concat([magic, encode_summary(copy_summary), [flag]]))
}

pub fn decode_hello(bytes: [u8]) -> Hello? {
  claim if result is not none { is_intact(bytes) }

  checked = try without_crc(bytes)
  body = try checked.strip_prefix(magic)
  flag = try body.last()
  if flag > 1 { return none }
  Hello { summary: try decode_summary(body[..body.size - 1]), may_shrink: flag == 1 }
}

pub fn folder_hello(sent: FolderHello) -> List<u8> {
  with_crc(concat([folder_magic, encode_summary(sent.names), encode_summary(sent.digests)]))
}

pub fn decode_folder_hello(bytes: [u8]) -> FolderHello? {
  claim if result is not none { is_intact(bytes) }

  checked = try without_crc(bytes)
  body = try checked.strip_prefix(folder_magic)
  names = try decode_summary(body.first_items(summary_size))
  FolderHello { names, digests: try decode_summary(body[summary_size..]) }
}

// These have a CRC for the same reason as the hello.
pub fn encode_holdings(holdings: Holdings) -> List<u8> {
  var body = encode_summary(holdings.digests)
  for size in holdings.sizes { put_number(edit body, size.map(bytes => bytes + 1) else 0) }

  frame(:holdings, body)
}

// The whole size of the holdings that begin with this header. A file's size takes 7 bytes at most.
pub fn holdings_size(header: [u8], file_count: Size) -> Size? {
  size = try header.be32(1)
  if header[0] != Kind.holdings.code or size > summary_size + 7 * file_count { return none }
  header_size + Int(size) + crc_size
}

pub fn decode_holdings(bytes: [u8], file_count: Size) -> Holdings? {
  claim if result is some(holdings) { is_intact(bytes) and holdings.sizes.size == file_count }

  body = (try without_crc(bytes))[header_size..]
  digests = try decode_summary(body.first_items(summary_size))
  var input = cursor.new(body[summary_size..]), sizes = List<FileSize?>()
  for _ in 0..file_count {
    number = input.varint_size() catch _ { return none }
    sizes.push(if number == 0 { none } else { try FileSize.of(number - 1) })
  }

  if input.is_at_end() { Holdings { digests, sizes } } else { none }
}

fn encode_summary(summary: Summary) -> List<u8> {
  concat([u64(summary.size).be_bytes(), summary.sha256])
}

fn decode_summary(bytes: [u8]) -> Summary? {
  if bytes.size != summary_size { return none }
  var sha256 = [u8(0); 32]
  sha256.copy_from(bytes[8..])
  Summary { size: try FileSize.of(try bytes.be64(0)), sha256 }
}

pub fn encode(message: Message) -> List<u8> {
  match message {
    :question(question) => frame(:question, encode_question(question))
    :due(master, comparable_due) =>
      frame(:due, concat([encode_summary(master), encode_flags(comparable_due)]))
    :blocks(first, bytes) => frame(:blocks, concat([first.be_bytes(), bytes]))
    :resumed => frame(:resumed, [])
    :name_check(check) =>
      frame(:name_check, concat([check.seed.be_bytes(), encode_checksums(check.sums)]))
    :names(check, bytes) => frame(:names, concat([encode_summary(check), bytes]))
    :names_end(summary) => frame(:names_end, encode_summary(summary))
    :finish(summary) => frame(:finish, encode_summary(summary))
    :stop(reason) => frame(:stop, [reason.code])
  }
}

// The school acts on a message long before the final check, and TCP's own checksum is too weak to
// trust with a block's number or the file's size. So each message ends with a CRC.
fn frame(kind: Kind, body: [u8]) -> List<u8> {
  claim result.size == 9 + body.size and is_intact(result)
  claim result[0] == kind.code and result.be32(1) == body.size and result[5..5 + body.size] == body

  var out = List<u8>()
  out.reserve(header_size + body.size + crc_size)
  out.push(kind.code)
  out.put_be32(u32(body.size))
  out.extend(body)
  with_crc(out)
}

fn with_crc(take bytes: List<u8>) -> List<u8> {
  bytes.put_be32(crc.crc32(0, bytes))
  bytes
}

// The bytes before a message's CRC, or none if that's wrong.
fn without_crc(bytes: [u8]) -> [u8]? {
  end = bytes.size - crc_size
  if end < header_size or bytes.be32(end) != crc.crc32(0, bytes[..end]) { return none }
  bytes[..end]
}

// How much of a message follows its header, for a school whose copy has `own_blocks` blocks.
// A list of single blocks takes about a byte for each block of the file, at worst.
pub fn size_after(header: [u8], own_blocks: BlockCount) -> Size fails Malformed {
  size = header.be32(1) else fail Malformed {}
  if size > 4 + max_blocks_per_message * block_size + own_blocks { fail Malformed {} }
  size + crc_size
}

// Whether a message's CRC is that of all the bytes before it.
pub spec fn is_intact(bytes: [u8]) -> Bool {
  bytes.size >= 9 and bytes.be32(bytes.size - 4) == crc.crc32_of(0, bytes[..bytes.size - 4])
}

// Reads one whole message, from its header to its CRC.
pub fn decode(bytes: [u8], own_blocks: BlockCount) -> Message fails Malformed {
  claim if succeeds { is_intact(bytes) }

  checked = without_crc(bytes) else fail Malformed {}
  body = checked[header_size..]
  kind = Kind.all.first_where(kind => kind.code == bytes[0]) else fail Malformed {}
  match kind {
    :question => :question(decode_question(body, own_blocks) catch _ { fail Malformed {} })
    :due => decode_due(body, own_blocks) catch _ { fail Malformed {} }
    :blocks => :blocks(body.be32(0) else fail Malformed {}, body[4..])
    :resumed => :resumed
    :name_check => :name_check(decode_name_check(body) else fail Malformed {})
    :names => {
      check = decode_summary(body.first_items(summary_size)) else fail Malformed {}
      :names(check, body[summary_size..])
    }
    :names_end => :names_end(decode_summary(body) else fail Malformed {})
    :holdings => fail Malformed {}
    :finish => :finish(decode_summary(body) else fail Malformed {})
    :stop => :stop(Reason.all.first_where(reason => body == [reason.code]) else fail Malformed {})
  }
}

// No message that's accepted would still be accepted with one of its bytes changed. A changed
// length has the school read some other span of bytes, whose CRC is only very likely to be wrong.
pub proof fn garbling_shows(bytes: [u8], at: Size, byte: u8) {
  require is_intact(bytes), at < bytes.size, byte != bytes[at]
  claim not is_intact(bytes.with_item_at(at, byte))

  end = bytes.size - 4
  if at < end { crc.crc32_shows_change(0, bytes[..end], at, byte) }
}

// The messages that decide how a copy changes mean the same at both ends.
pub proof fn blocks_read_back(first: u32, bytes: List<u8>, own_blocks: BlockCount) {
  claim if encode(:blocks(first, bytes)) returns sent {
    decode(sent, own_blocks) == :blocks(first, bytes)
  }
}

pub proof fn hello_reads_back(summary: Summary, may_shrink: Bool) {
  claim decode_hello(hello(summary, may_shrink)) == Hello { summary, may_shrink }
}

pub proof fn folder_hello_reads_back(sent: FolderHello) {
  claim decode_folder_hello(folder_hello(sent)) == sent
}

pub proof fn finish_reads_back(summary: Summary, own_blocks: BlockCount) {
  claim decode(encode(:finish(summary)), own_blocks) == :finish(summary)
}

fn encode_question(question: Question) -> List<u8> {
  var out = List<u8>()
  out.put_be64(question.seed)
  put_number(edit out, question.block_count)
  for grouping in question.groupings {
    match grouping {
      :scattered(scatter) => {
        put_number(edit out, scatter.groups)
        put_number(edit out, scatter.asked)
      }
      :singles(listed) => {
        put_number(edit out, 0)
        put_runs(edit out, listed)
      }
    }
  }

  out
}

fn put_number(edit out: List<u8>, number: Size) { leb128.put(edit out, u64(number)) }

// Writes each run of consecutive blocks as its length and the gap before it, and then a 0.
fn put_runs(edit out: List<u8>, listed: [u32]) {
  var at = 0, end = 0
  while at < listed.size {
    first = Int(listed[at])
    var length = 1
    while at + length < listed.size and listed[at + length] == first + length { length += 1 }

    put_number(edit out, length)
    put_number(edit out, first - end)
    at += length
    end = first + length
  }

  put_number(edit out, 0)
}

fn decode_question(body: [u8], own_blocks: BlockCount) -> Question {
  var input = cursor.new(body), groupings = List<Grouping>()
  seed = input.be64()
  block_count = read_number(edit input, own_blocks)
  while not input.is_at_end() {
    if groupings.size == max_layers { fail Malformed {} }
    groupings.push(read_grouping(edit input, block_count))
  }

  Question { seed, block_count, groupings }
}

fn read_number(edit input: Cursor, most: BlockCount) -> BlockCount {
  number = input.varint_size()
  if number > most { fail Malformed {} }
  number
}

fn read_grouping(edit input: Cursor, block_count: BlockCount) -> Grouping {
  group_count = read_number(edit input, block_count)
  if group_count == 0 { return :singles(read_runs(edit input, block_count)) }

  asked = read_number(edit input, group_count)
  if asked == 0 { fail Malformed {} }
  :scattered(Scatter { groups: group_count, asked })
}

fn read_runs(edit input: Cursor, block_count: BlockCount) -> List<u32> {
  var listed = List<u32>(), end = 0
  loop {
    length = read_number(edit input, block_count)
    if length == 0 { return listed }

    first = end + read_number(edit input, block_count)
    end = first + length
    if end > block_count { fail Malformed {} }
    for block in first..end { listed.push(u32(block)) }
  }
}

fn decode_due(body: [u8], own_blocks: BlockCount) -> Message {
  var input = cursor.new(body)
  master = decode_summary(input.bytes(summary_size)) else fail Malformed {}
  comparable_due = read_flags(edit input, own_blocks)
  if not input.is_at_end() { fail Malformed {} }
  :due(master, comparable_due)
}

// Writes their number, and then the runs that are set or a bit for each, whichever is shorter.
fn encode_flags(flags: [Bool]) -> List<u8> {
  var listed = List<u32>()
  for at, is_set in flags {
    if is_set { listed.push(u32(at)) }
  }

  var out = List<u8>(), runs = List<u8>()
  put_number(edit out, flags.size)
  put_runs(edit runs, listed)
  if runs.size <= flags.size.ceil_div(8) {
    concat([out, [0], runs])
  } else {
    concat([out, [1], pack_bits(flags)])
  }
}

fn read_flags(edit input: Cursor, most: BlockCount) -> List<Bool> {
  count = read_number(edit input, most)
  if read_number(edit input, 1) == 1 { return unpack_bits(input.bytes(count.ceil_div(8)), count) }

  var flags = List.filled(count, false)
  for at in read_runs(edit input, count) { flags[Int(at)] = true }

  flags
}

// A bit for each flag, lowest first and padded to a byte. The school answers a check of names with
// just these, for whether each group matched.
pub fn pack_bits(flags: [Bool]) -> List<u8> {
  var bytes = List.filled(flags.size.ceil_div(8), u8(0))
  for at, is_set in flags {
    if is_set { bytes[at / 8] |= u8(1 << (at % 8)) }
  }

  bytes
}

pub fn unpack_bits(bytes: [u8], count: Size) -> List<Bool> {
  List.filled_by(count, at => ((bytes[at / 8] >> (at % 8)) & 1) == 1)
}

// The school answers a question with the checksums of each layer in turn, and nothing else.
pub fn encode_checksums(sums: [u32]) -> List<u8> {
  var out = List<u8>()
  for sum in sums { out.put_be32(sum) }
  out
}

pub fn decode_checksums(bytes: [u8]) -> List<u32> {
  claim result.size == bytes.size / 4
  claim every i, sum in result { bytes.be32(4 * i) == sum }

  List.filled_by(bytes.size / checksum_size, i => {
    bytes.be32(i * checksum_size) else panic("a whole checksum is there")
  })
}

fn decode_name_check(body: [u8]) -> NameCheck? {
  seed = try body.be64(0)
  sums = decode_checksums(body[8..])
  if body.size % checksum_size != 0 or not 1 <= sums.size <= name_groups.max_groups { return none }
  NameCheck { seed, sums }
}

// How long some bytes take to cross the slowest link that's allowed for, which is 8 kbit/s. A
// tunnel takes megabytes at once, so a peer may only have them this long after they were sent.
pub fn travel_time(size: Size) -> Duration { Duration.from_ms(size) }

// The bytes that a question and its answer put on the link.
pub fn round_size(question: Question) -> Int {
  claim result
    == encode(:question(question)).size + 4 * question.groupings.sum(grouping => grouping.checks())

  checks = question.groupings.sum(grouping => grouping.checks())
  encode(:question(question)).size + checks * checksum_size
}
