// A disk with blocks that can't be read. The school's program runs on it in every scene.
import io
import system { FsError, OpenFile }
import server/scenarios { close, host }
import /share/blocks { block_size }

pub shared port Sectors = BadSectors {
  spoil,
  spoil_once,
  ruin,
  read_error,
  note_write,
  blocks_written,
  place,
  starts,
}

// The blocks of a file that can't be read. Each reads again once all of it is written.
// A weak one only fails once, and a ruined one always does, with its own error.
// In a folder, a file is first given a place of its own on the disk.
pub data BadSectors {
  bad: Set<Int> = Set(),
  weak: Set<Int> = Set(),
  ruined: Map<Int, FsError> = Map(),
  written: List<Int> = [],
  start_by_inode: Map<Int, Int> = Map(),
}

pub fn BadSectors.spoil(edit self, numbers: [Int]) { @bad.extend(numbers) }

pub fn BadSectors.spoil_once(edit self, numbers: [Int]) { @weak.extend(numbers) }

pub fn BadSectors.ruin(edit self, block: Int, reason: FsError) { @ruined[block] = reason }

pub fn BadSectors.read_error(edit self, at: Int, size: Size) -> FsError? {
  for block in at / block_size..(at + size).ceil_div(block_size) {
    if @ruined.get(block) is some(reason) { return reason }
    if @bad.has(block) or @weak.swap_remove(block) { return :other }
  }

  none
}

pub fn BadSectors.note_write(edit self, at: Int, size: Size, file_size: Int) {
  for block in at / block_size..(at + size).ceil_div(block_size) {
    @written.push(block)
    if at + size >= min((block + 1) * block_size, file_size) { @bad.swap_remove(block) }
  }
}

pub fn BadSectors.blocks_written(self) -> List<Int> { @written }

// Returns the number of the file's first block.
pub fn BadSectors.place(edit self, inode: Int) -> Int {
  next = 10_000 * (@start_by_inode.size + 1)
  @start_by_inode.get_or_insert(inode, next)
}

pub fn BadSectors.starts(self) -> Map<Int, Int> { @start_by_inode }

fn start_of(file: OpenFile) -> Int {
  starts = Sectors.starts()
  if starts.is_empty() { return 0 }
  :ok(stat) = Disk.stat_file(file) else return 0
  (starts.get(stat.inode) else 0) * block_size
}

// The simulated disk has no bad sectors, so a program reaches it through this.
pub data WornDisk {}

pub WornDisk is Disk {
  forward open, open_like, open_to_change, open_above, save_target, draft, draft_in_turn, draft_like
  forward create_to_replace, publish, copy_range, sync, sync_yielding, resize, reserve, size
  forward truncate_and_reopen, stat_file, lock, is_locked, sync_parent, unlink, keep_open
  forward free_space, close, real_path

  fn read_at(self, f: OpenFile, at: Int, edit into: [u8]) -> Disk.read_at {
    if Sectors.read_error(start_of(f) + at, into.size) is some(reason) { return :failed(reason) }
    Disk.read_at(f, at, edit into)
  }

  fn read_at_yielding(self, f: OpenFile, at: Int, edit into: [u8]) -> Disk.read_at_yielding {
    if Sectors.read_error(start_of(f) + at, into.size) is some(reason) { return :failed(reason) }
    Disk.read_at_yielding(f, at, edit into)
  }

  fn write_at(self, f: OpenFile, at: Int, data: [u8]) -> Disk.write_at {
    result = Disk.write_at(f, at, data)
    if result is :done and Disk.size(f) is :ok(size) {
      Sectors.note_write(start_of(f) + at, data.size, start_of(f) + size)
    }

    result
  }
}

// Where some blocks of a file in the copy are on the disk.
pub fn sectors_of(name: Str, numbers: [Int], machine: Str = "school") -> List<Int> {
  stat = host(machine).run_function(() => io.Folder.open_to_read("copy").stat(name))
  start = Sectors.place(stat?.inode else panic("there's no {name}"))
  numbers.map(block => start + block)
}

pub const disk_warning = "the disk may be failing"
pub const bad_disk_error = "the disk can't be read and should be replaced"
