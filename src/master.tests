import file_details
import system { FakeDisk }

with Fs, Disk, FileInfo, FileControl = disk_with_library()

fn long_file() -> List<u8> { List.filled_by(2 * block_size + 1, i => u8(i % 251)) }

fn disk_with_library() -> FakeDisk {
  var disk = FakeDisk.new()
  disk.files["top/a"] = copy "first".bytes
  disk.files["top/b/empty"] = []
  disk.files["top/b/long"] = long_file()
  disk.files["outside/long"] = long_file()
  disk
}

test "each file of a folder has its own blocks" {
  good_copy = open("top")
  expect good_copy.digests.size == 4
  expect good_copy.read_blocks(0, 1) == "first".bytes
  expect good_copy.read_blocks(1, 3) == long_file()
  expect good_copy.read_blocks(2, 1) == long_file().chunk(1, block_size)
}

test "a link that's put in a file's place, or on the way to it, isn't followed" {
  good_copy = open("top")
  if each(true, false) {
    io.remove("top/b/long")
    file_details.make_symlink("../../outside/long", "top/b/long")
  } else {
    io.remove_tree("top/b")
    file_details.make_symlink("../outside", "top/b")
  }

  expect io.read("top/b/long") == long_file()
  expect good_copy.read_blocks(1, 1) fails io.Error { reason: :link, .. }
}

test "a folder isn't served if some of it can't be read" {
  Fs.denied = [each("top/a", "top/b")]
  expect open("top") fails io.Error { reason: :denied, .. }
}
