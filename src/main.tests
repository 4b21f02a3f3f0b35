// The main job, which is that a copy ends up the same as the master. Like the tests in scenes/,
// which has a file for each other topic, these run the real programs on a simulated network, disk
// and clock.
import file_details
import io
import server/scenarios { host }
import /share/blocks { block_size }
import ./scenes/helpers/bad_sectors { BadSectors, Sectors }
import ./scenes/helpers/messages { names_of }
import ./scenes/helpers/programs {
  expect_refusal, expect_repair, figure, file_counts, on_school, put_files, repair_file,
  saved_files, shrink_if_longer, spoil, with_folder_server, with_server,
}
import ./scenes/helpers/samples {
  DrawnFolder, FileStates, Files, draw_folder, few_files, random_bytes, shelves,
}

with scenarios, Sectors = BadSectors {}

test "a copy of any size becomes the master" {
  sizes = [0, 1, block_size, 3 * block_size - 1, 3 * block_size + 1]
  longest = random_bytes(3 * block_size + 1)
  file = longest[..sizes[each(0..5)]]
  with_server(file, () => {
    for size in sizes {
      _ = repair_file(longest[..size], file, flags: shrink_if_longer(longest[..size], file))
    }
  })
}

fn add_other_things() {
  io.save("outside", "secret")
  io.make_folders("library/empty")
  file_details.make_pipe("library/pipe", 0o600)
  file_details.make_symlink("../outside", "library/link")
}

test "an empty folder gets just the regular files, and an empty file is added like any other" {
  with_folder_server(
    few_files(),
    () => add_other_things(),
    () => {
      put_files(host("school"), "copy", [])
      first = expect_repair(:folder)
      expect figure(first, "blocks replaced") == 3 and file_counts(first) == (0, 3, 0)
      expect saved_files() == few_files()
      on_school(() => { expect io.list_names("copy") == [".hidden", "a.txt", "é b"] })

      on_school(() => io.remove("copy/.hidden/empty"))
      second = expect_repair(:folder)
      expect second.starts_with("the copy is repaired") and saved_files() == few_files()
      expect figure(second, "blocks replaced") == 0 and file_counts(second) == (0, 1, 0)
    },
  )
}

test "missing, short and damaged files are mended, and the school's own is left alone" {
  files = shelves()
  with_folder_server(files, () => {
    own: Files = [("notes.txt", copy "mine".bytes)]
    put_files(host("school"), "copy", own + files)
    on_school(() => {
      io.remove("copy/s050/f05000.bin")
      io.open_to_write("copy/s100/f10000.bin").resize(5000)
      spoil("s150/f15000.bin")
    })

    first = expect_repair(:folder)
    expect file_counts(first) == (2, 1, 1) and figure(first, "blocks replaced") == 4
    expect saved_files() == own + files

    second = expect_repair(:folder, "--shrink")
    expect second.starts_with("the copy is already good") and file_counts(second) == (0, 0, 1)
    expect saved_files() == own + files
    expect figure(second, "bytes received") < names_of(files).size / 8
  })
}

test "a good file that can only be read isn't written to, though its blocks are sent" {
  files = few_files()
  with_folder_server(files, () => {
    put_files(host("school"), "copy", files)
    on_school(() => {
      file_details.chmod("copy/é b/c.bin", 0o444)
      spoil("a.txt")
    })

    report = expect_repair(:folder)
    expect figure(report, "blocks replaced") == 3 and file_counts(report) == (1, 0, 0)
    expect saved_files() == files
  })
}

test "whatever state each file is in, the folder ends up with the master's and its own" (
  states: FileStates,
) {
  DrawnFolder { master_files, bad_copy, mended } =
    draw_folder(states, i => ["a.b", "a/b", "a/c/d", "b"][i / 3] + "{i}")
  repaired = bad_copy.count(file => not mended.has(file))
  added = states.count(((state, _)) => state is :missing)
  extra = states.count(((state, _)) => state is :own)

  if master_files.is_empty() { return }  // The server refuses such a folder.
  with_folder_server(master_files, () => {
    put_files(host("school"), "copy", bad_copy)
    if states.any(((state, _)) => state is :longer) { expect_refusal(:folder, "", ["--shrink"]) }

    report = expect_repair(:folder, "--shrink")
    expect saved_files() == mended and file_counts(report) == (repaired, added, extra)
    expect report.starts_with("the copy is already good") == (repaired + added == 0)
  })
}
