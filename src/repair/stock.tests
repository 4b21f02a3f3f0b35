import file_details
import system { FakeDisk }

with Fs, Disk, FileInfo, FileControl = FakeDisk.new()

fn stock() -> Stock {
  io.make_folders("top/empty")
  for name in ["a.txt", "secret", "locked/x", "sub/b"] {
    Fs.files["top/{name}"] = copy "12345".bytes
  }

  file_details.make_symlink("empty", "top/a")
  file_details.make_symlink("a.txt", "top/link")
  file_details.make_pipe("top/pipe", 0o600)
  file_details.chmod("top/secret", 0)
  file_details.chmod("top/locked", 0)
  scan(io.Folder.open_to_read("top"))
}

fn refusal_of(master: [(Str, FileSize)], may_shrink: Bool) -> (Text, Cause)? {
  entries = master.map(((path, size)) => Entry { path: copy path.bytes, size })
  found = stock()
  found.check(entries, may_shrink) catch e { return (name_of(e.path), e.cause) }
  none
}

test "only regular files are read, and one that can't be is still counted" {
  found = stock()
  expect found.entries().map(entry => name_of(entry.path)) == ["a.txt", "sub/b"]
  expect found.file_count == 3
}

test "what the master doesn't have is never in the way" {
  expect refusal_of([("a.txt", 5), ("empty/new/x", 1), ("linked", 1), ("sub/b", 6)], false) is none
}

test "a longer file is refused unless it may be cut" {
  may_shrink = each(false, true)
  expect refusal_of([("sub/b", 4)], may_shrink)
    == if may_shrink { none } else { ("sub/b", :too_long(5, 4)) }
}

test "something of the wrong kind is refused, whatever the flag" {
  name = each("a", "empty", "link", "locked", "pipe")
  expect refusal_of([(name, 5)], each(false, true)) == (name, :not_file)
}

test "so is anything on the way that isn't a real folder" {
  name = each("a", "a.txt", "pipe", "secret", "sub/b")
  expect refusal_of([("{name}/x/y", 5)], each(false, true)) == (name, :not_folder)
}

test "what can't be opened is refused if the master has a file there" {
  (path, blamed) = each(("secret", "secret"), ("locked/x", "locked"), ("locked/new/x", "locked"))
  expect refusal_of([(path, 5)], true) is some((name, :unusable(error)))
    and name == blamed
    and error.reason is :denied
}

test "the first offending path is named, though the file that it blocks comes later" {
  expect refusal_of([("a.txt", 1), ("a/x", 1), ("pipe", 1)], false) == ("a", :not_folder)
}

test "a file that the repair has begun takes part from then on, but wasn't there before" {
  var found = stock(), begun = Held.empty()
  begun.write(io.open_to_write("elsewhere"), 0, "123")
  found.add(copy "new/c".bytes, begun)
  expect found.entries().map(entry => (name_of(entry.path), entry.size))
    == [("a.txt", 5), ("new/c", 3), ("sub/b", 5)]
  expect found.file_count == 3 and found.reading("new/c") is none

  (path, cause) =
    each(("new/c", Cause.too_long(3, 2)), ("new", :not_file), ("new/c/d", :not_folder))
  expect found.check([Entry { path: copy path.bytes, size: 2 }], false) fails Refusal { cause, .. }
}
