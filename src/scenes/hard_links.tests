// A school's files that have more than one name.
import file_details
import io
import server/scenarios { CommandResult, close, host, main_host }
import ./helpers/bad_sectors { BadSectors, Sectors }
import ./helpers/programs {
  expect_repair, figure, file_counts, on_school, put_copy, put_files, run_repair, saved_copy,
  saved_files, spoil, start_relayed, with_folder_server, with_server,
}
import ./helpers/relay { Carried, accept_school, relay }
import ./helpers/samples {
  DrawnFolder, FileState, SizeKind, draw_shelf, other_book, random_bytes, two_books,
}

with scenarios, Sectors = BadSectors {}

fn link(from: Path, at: Path) { on_school(() => file_details.make_hard_link(from, at)) }

fn expect_hard_link_error(result: CommandResult, name: Str) {
  expect (result.exit_code, result.stdout) == (1, "") and result.stderr.lines().size == 1
  expect ["\"{name}\"", "hard link", "plain copy"].all(words => result.stderr.contains(words))
}

test "a file with other names is neither written to nor cut, until it's a plain copy" {
  files = two_books()
  (mine, flags) = each((other_book(), ""), (files[0].1 + [1, 2, 3, 4], "--shrink"))
  with_folder_server(files, () => {
    put_files(host("school"), "copy", [("a", mine), files[1]])
    link("copy/a", "copy/mine")
    link("copy/a", "outside")
    expect_hard_link_error(run_repair(:folder, "--retries 3 {flags}"), "a")
    expect saved_files() == [("a", mine), files[1], ("mine", mine)]
    on_school(() => { expect io.read("outside") == mine })

    on_school(() => io.save("copy/a", mine))
    expect file_counts(expect_repair(:folder, flags)) == (1, 0, 1)
    expect saved_files() == files + [("mine", mine)]
  })
}

test "a good file isn't spoiled through another of the master's names" {
  files = two_books()
  with_folder_server(files, () => {
    put_files(host("school"), "copy", files[..1])
    link("copy/a", "copy/b")
    on_school(() => file_details.chmod("copy/b", each(0o644, 0o444)))
    expect_hard_link_error(run_repair(:folder), "b")
    expect saved_files() == [files[0], ("b", files[0].1)]
  })
}

test "a linked file that's good stops nothing" {
  files = two_books()
  with_folder_server(files, () => {
    put_files(host("school"), "copy", files)
    link("copy/a", "copy/mine")
    on_school(() => spoil("b", 8999))
    expect file_counts(expect_repair(:folder)) == (1, 0, 1)
    expect saved_files() == files + [("mine", files[0].1)]
  })
}

test "a single file is mended under all of its names" {
  file = random_bytes(9000)
  with_server(file, () => {
    host("school").write_file("copy", other_book())
    link("copy", "other")
    expect run_repair(:single).exit_code == 0
    on_school(() => { expect io.read("copy") == file and io.read("other") == file })
  })
}

test "the master's linked files are sent as two, and stop a school that has them linked and bad" {
  file = random_bytes(9000)
  with_folder_server(
    [("a", file)],
    () => file_details.make_hard_link("library/a", "library/b"),
    () => {
      put_copy(:folder, [], "empty")
      report = expect_repair(:folder, machine: "empty")
      expect figure(report, "blocks replaced") == 6 and file_counts(report) == (0, 2, 0)
      expect saved_files("empty") == [("a", file), ("b", file)]
      host("empty").run_function(() => { expect not io.is_same_file("copy/a", "copy/b") })

      put_copy(:folder, [("a", other_book())])
      link("copy/a", "copy/b")
      result = run_repair(:folder)
      expect result.exit_code == 1 and result.stderr.contains(`"a" is a hard link`)
      expect saved_files() == [("a", other_book()), ("b", other_book())]
    },
  )
}

type OtherName = no_other | inside | outside
type LinkedFiles = List<(FileState, SizeKind, OtherName)> where it.size <= 4

fn make_links(links: [(Text, Text, List<u8>)]) {
  main_host().run_function(
    () => for (name, other, _) in links {
      file_details.make_hard_link_in(io.Folder.open_to_edit("."), "copy/{name}", other)
    }
  )
}

test "whichever files have other names, those keep their bytes, and only a bad one stops a repair" (
  states: LinkedFiles,
  is_linked_late: Bool,
) {
  DrawnFolder { master_files, bad_copy, mended } = draw_shelf(states.map(one => (one.0, one.1)))
  var links = List<(Text, Text, List<u8>)>(), in_the_way = List<Text>()
  for i, (_, _, other) in states {
    if other is :no_other { continue }
    (name, bytes) = bad_copy.first_where(file => file.0 == "shelf/{i}") else continue
    links.push((name, if other is :inside { "copy/mine-{i}" } else { "outside-{i}" }, bytes))
    if not mended.has((name, bytes)) { in_the_way.push(name) }
  }

  with_folder_server(master_files, () => {
    put_files(main_host(), "copy", bad_copy)
    if not is_linked_late { make_links(links) }
    process = start_relayed(:folder, "--shrink --retries 1")
    _ = accept_school()
    if is_linked_late { make_links(links) }
    close("near")
    var carried = Carried {}
    relay(edit carried)

    expect process.wait_for_exit(1s) == if in_the_way.is_empty() { 0 } else { 1 }
    expect in_the_way.is_empty()
      or in_the_way.any(name => process.stderr().contains("\"{name}\" is a hard link"))
    saved = saved_files("server", ".")
    for (_, other, bytes) in links { expect saved.has((other, bytes)) }
  })
}
