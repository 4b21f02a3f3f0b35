// Starts the two programs, and looks at what they leave behind. The master is always named
// `library`, and the school's copy `copy`.
import io
import server/scenarios {
  CommandResult, HostProcess, host, main_host, send_sigterm, start_command, wait,
}
import /src/main as server_program
import /src/repair/main as school
import ./bad_sectors { WornDisk }
import ./samples { Files, book }

// Whether the library is a single file or a folder. `master` and `school` say where its file is, if
// it's just one `book`.
pub table Shape | flag: Str       | master: Str    | school: Str {
  single        | "--file copy"   | "library"      | "copy"
  folder        | "--folder copy" | "library/book" | "copy/book"
}

pub const server_arguments = "--listen 0.0.0.0:8090 --master library"

pub fn with_server(file: [u8], scene: fn()) {
  with_server_program(server_program.main, file, scene)
}

pub fn with_server_program(server: fn() -> u8, file: [u8], scene: fn()) {
  scenarios.run(
    server,
    settings: ["--listen", "0.0.0.0:8090", "--master", "library"],
    files: [("library", file)],
    other_programs: _ => run_school(),
    scene,
  )
}

// The scene starts the server itself, once it has made the master.
pub fn with_no_server_yet(scene: fn()) {
  scenarios.run(
    server_program.main,
    autostart: false,
    settings: ["--listen", "0.0.0.0:8090", "--master", "library"],
    other_programs: _ => run_school(),
    scene,
  )
}

fn run_school() -> u8 {
  with Disk = WornDisk {} { school.main() }
}

pub fn with_folder_server(files: Files, add_more: fn() = add_nothing, scene: fn()) {
  with_no_server_yet(() => {
    put_files(main_host(), "library", files)
    main_host().run_function(add_more)
    scenarios.start([])
    wait(1m)  // Each file takes a few simulated milliseconds to read.
    scene()
  })
}

pub fn add_nothing() {}

pub fn with_master(shape: Shape, files: Files, scene: fn()) {
  match shape {
    :single => with_server(only_file(files), scene)
    :folder => with_folder_server(files, scene)
  }
}

// Serves a file by itself or in a folder, to a school on the server's machine.
pub fn with_book(shape: Shape, file: [u8], bad_copy: [u8], scene: fn()) {
  with_master(shape, book(file), () => {
    put_copy(shape, book(bad_copy), "server")
    scene()
  })
}

fn only_file(files: Files) -> [u8] {
  expect files.size == 1 and files[0].0 == "book"
  files[0].1
}

pub fn put_files(machine: scenarios.TestHost, top: Path, files: Files) {
  machine.run_function(() => {
    folder = io.Folder.open_or_create(top)
    for (name, bytes) in files {
      if name.cut_last('/') is (parent, some(_)) { folder.make_folders(parent, durable: false) }
      folder.open_to_write(name, durable: false).write_at(0, bytes)
    }

    folder.sync_tree()
  })
}

pub fn put_copy(shape: Shape, files: Files, machine: Str = "school") {
  match shape {
    :single => host(machine).write_file("copy", only_file(files))
    :folder => put_files(host(machine), "copy", files)
  }
}

pub fn saved_copy(machine: Str = "school") -> List<u8> {
  host(machine).read_file_bytes("copy") else panic("the copy is gone")
}

// The regular files below a folder, in order.
pub fn saved_files(machine: Str = "school", top: Path = "copy") -> Files {
  host(machine).run_function(() => {
    folder = io.Folder.open_to_read(top)
    found = folder.walk(enter: _ => true, on_failure: (_, _) => {})
    found.filter(one => one.stat.kind is :file).map(one => (one.name, folder.read(one.name)))
  })
}

pub fn saved_library(shape: Shape, machine: Str = "school") -> Files {
  match shape {
    :single => book(saved_copy(machine))
    :folder => saved_files(machine)
  }
}

// What the school of `with_book` has by now.
pub fn saved_book(shape: Shape) -> List<u8> { only_file(saved_library(shape, "server")) }

pub fn on_school(work: fn()) { host("school").run_function(work) }

pub fn spoil(name: Str, at: Size = 0) {
  file = io.Folder.open_to_edit("copy").open_to_write(name, create: false)
  file.write_at(at, [~file.read_all()[at]])
}

pub fn cut_power() {
  host("school").power_loss()
  host("school").start()
}

pub fn run_repair(shape: Shape, flags: Str = "", machine: Str = "school") -> CommandResult {
  host(machine).run_command("--server server:8090 {shape.flag} {flags}", program: "repair")
}

// The repair has to succeed with no warning. Returns its report.
pub fn expect_repair(shape: Shape, flags: Str = "", machine: Str = "school") -> Text {
  result = run_repair(shape, flags, machine)
  expect (result.exit_code, result.stderr) == (0, "")
  result.stdout
}

// Repairs a copy, which has to end up the same as `file`, and returns the report.
pub fn repair_file(bad_copy: [u8], file: [u8], flags: Str = "", machine: Str = "school") -> Text {
  host(machine).write_file("copy", bad_copy)
  report = expect_repair(:single, flags, machine)
  expect saved_copy(machine) == file
  report
}

// Starts a school on the server's machine, where the test can play the server or stand in between.
pub fn start_relayed(shape: Shape, flags: Str = "") -> HostProcess {
  start_command("--server 127.0.0.1:9000 {shape.flag} {flags}", program: "repair")
}

pub fn shrink_if_longer(bad_copy: [u8], file: [u8]) -> Text {
  if bad_copy.size > file.size { "--shrink" } else { "" }
}

pub fn expect_refusal(shape: Shape, flags: Str, words: [Str]) {
  before = saved_library(shape)
  result = run_repair(shape, flags)
  expect (result.exit_code, result.stdout) == (1, "") and saved_library(shape) == before
  for word in words { expect result.stderr.contains(word) }
}

pub fn figure(report: Str, name: Str) -> Int {
  digits = report.lines().filter_map(line => line.strip_prefix("{name}: ")).first()
  (digits else panic("the report lacks {name}")).to_int() else panic("it isn't a number")
}

// How many files were repaired, added and extra.
pub fn file_counts(report: Str) -> (Int, Int, Int) {
  (figure(report, "files repaired"), figure(report, "files added"), figure(report, "extra files"))
}

// The seconds that each line about trying again gives.
pub fn waits(stderr: Str) -> List<Int> {
  stderr.lines().filter_map(
    line => (try (try line.cut_text(": trying again in ").1).strip_suffix(" s")).to_int()
  )
}

pub const master_error = "the server's own file has changed"

// Restarting the scene's own server would end the school too, so this runs in its place.
pub type OwnServer { process: HostProcess }

pub fn OwnServer.new() -> OwnServer {
  send_sigterm()
  OwnServer { process: start_server() }
}

fn start_server() -> HostProcess {
  process = start_command(server_arguments)
  while process.stdout() == "" { expect process.wait_for_exit(10ms) is none }
  process
}

pub fn OwnServer.restart(edit self) {
  @process.signal(:term)
  expect @process.wait_for_exit(1s) == 0
  @process = start_server()
}
