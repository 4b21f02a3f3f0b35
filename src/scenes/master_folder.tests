// What the server makes of the things in its folder when it starts.
import file_details
import io
import server/scenarios { HostProcess, host, main_host, run_command, start_command, wait }
import ./helpers/bad_sectors { BadSectors, Sectors }
import ./helpers/programs {
  expect_repair, put_files, saved_files, server_arguments, with_no_server_yet,
}
import ./helpers/samples { book }

with scenarios, Sectors = BadSectors {}

type Thing = book | empty_book | shelf | symlink | pipe

// Starts the server on a folder that has just these.
fn with_things(things: [(Text, Thing)], scene: fn(HostProcess)) {
  with_no_server_yet(() => {
    main_host().run_function(() => make_things(things))
    server = start_command(server_arguments)
    wait(1s)
    scene(server)
  })
}

fn make_things(things: [(Text, Thing)]) {
  io.save("outside", "a book")
  top = io.Folder.open_or_create("library")
  for (name, thing) in things {
    if name.cut_last('/') is (parent, some(_)) { top.make_folders(parent) }
    path = Path.inside("library", name) else panic("it's inside")
    match thing {
      :book => top.save(name, "a book")
      :empty_book => top.save(name, "")
      :shelf => top.make_folders(name)
      :symlink => file_details.make_symlink("../outside", path)
      :pipe => file_details.make_pipe(path, 0o600)
    }
  }
}

fn lines_about_leaving_out(server: HostProcess) -> List<Text> {
  server.stderr().lines().filter(line => line.contains("left out")).map(line => "{line}")
}

test "a master folder with no regular file isn't served" {
  things: List<(Text, Thing)> = each([], [("d", :shelf)], [("link", :symlink)])
  with_things(things, server => {
    expect server.wait_for_exit(1s) == 1 and server.stdout() == ""
    expect server.stderr().contains("no files")
  })
}

test "a master folder isn't served if a file or a subfolder in it may not be opened" {
  name = each("d/b", "d")
  with_no_server_yet(() => {
    main_host().run_function(() => {
      make_things([("a", :book), ("d/b", :book)])
      file_details.chmod(Path.inside("library", name) else panic("it's inside"), 0)
    })

    result = run_command(server_arguments)
    expect (result.exit_code, result.stdout) == (1, "")
    expect result.stderr.contains("library/{name}\"") and result.stderr.contains("access is denied")
  })
}

test "one empty file is enough to serve" {
  with_things([("a", :empty_book)], server => {
    expect server.stdout().starts_with("listening on")
      and lines_about_leaving_out(server).is_empty()
  })
}

test "the server says what it leaves out of its folder" {
  with_things([("a", :book), ("d/link", :symlink), ("pipe", :pipe)], server => {
    expect lines_about_leaving_out(server) is [line]
      and line.contains(" 2 ")
      and line.contains("d/link")
    put_files(host("school"), "copy", [])
    _ = expect_repair(:folder)
    expect saved_files() == [("a", copy "a book".bytes)]
  })
}

type Things = List<Thing> where it.size <= 5

test "whatever a master folder has, some file is served and the rest is owned up to, or none is" (
  drawn: Things,
) {
  names = ["z", "d/e/deep", "d.x", "d/b", "d\nnewline"]
  things = List.filled_by(drawn.size, i => ("{names[i]}", drawn[i]))
  left_out = things.filter(one => one.1 is :symlink | :pipe).map(one => one.0).sorted()
  with_things(things, server => {
    if not drawn.any(thing => thing is :book | :empty_book) {
      expect server.wait_for_exit(1s) == 1 and server.stdout() == ""
      expect server.stderr().contains("no files")
      return
    }

    expect server.stdout().starts_with("listening on")
    lines = lines_about_leaving_out(server)
    expect lines.size == min(left_out.size, 1)
    for line in lines {
      expect line.contains(" {left_out.size} ") and line.contains(left_out[0].replace("\n", `\x0a`))
    }
  })
}
