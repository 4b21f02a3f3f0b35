import file_details
import system { FakeDisk }

with Fs, Disk, FileInfo, FileControl = FakeDisk.new()

fn summary_of_folder(name: Path) -> Summary {
  folder = io.Folder.open_to_read(name)
  files = list(folder, (_, error) => fail error).filter((_, stat) => stat.kind is :file)
  contents_summary(files.keys().map(path => read_file(folder.open(name_of(path)), path).0))
}

test "paths are listed in byte order, whether or not they're UTF-8, and no link is followed" {
  io.make_folders("top")
  folder = io.Folder.open_to_edit("top")
  folder.make_folders("a")
  for name in ["a0", "a/b", "a.txt", "\u{10ffff}", name_of([0xff])] { folder.save(name, "") }
  file_details.make_symlink_below(folder, "link", "a")

  expect list(folder, (_, error) => fail error).keys().map(path => name_of(path))
    == ["a", "a.txt", "a/b", "a0", "link", "\u{10ffff}", name_of([0xff])]
}

test "the final check covers each file's name, size and bytes" {
  for top in ["good", "same"] {
    Fs.files["{top}/a"] = copy "12".bytes
    Fs.files["{top}/b"] = copy "3".bytes
  }

  others: List<(Text, Text)> = each(
    [("a", "12"), ("c", "3")],
    [("a", "1"), ("b", "23")],
    [("a", "12"), ("b", "4")],
    [("a", "12"), ("b", "3"), ("empty", "")],
  )
  for (name, text) in others { Fs.files["other/{name}"] = copy text.bytes }

  expect summary_of_folder("same") == summary_of_folder("good")
  expect summary_of_folder("other") != summary_of_folder("good")
}
