// Power cuts, crashes and failing disks, none of which may spoil a copy or have a bad one called
// good.
import io
import system
import server/scenarios { host, wait }
import /share/blocks { block_size }
import ./helpers/bad_sectors { BadSectors, Sectors, disk_warning }
import ./helpers/programs {
  Shape, cut_power, expect_repair, file_counts, on_school, put_copy, run_repair, saved_library,
  shrink_if_longer, with_master,
}
import ./helpers/samples { Files, book, damaged, few_files, random_bytes, shelves }

with scenarios, Sectors = BadSectors {}

test "a copy that's reported as good is still good after a power cut, new names and all" {
  shape = each(Shape.all)
  file = random_bytes(3 * block_size)
  (files, bad_copy, flags): (Files, Files, Text) = match shape {
    :single => {
      bytes = each(damaged(file, [1]), concat([file, "junk"]), copy file[..9])
      (book(file), book(bytes), shrink_if_longer(bytes, file))
    }

    // Beyond 32 names, the whole disk is synced in place of each.
    :folder => (
      few_files()[..2] + shelves()[..each(2, 40)],
      [("a.txt", random_bytes(each(3, 9))), ("s000/f00000.bin", [])],
      "--shrink",
    )
  }

  has_mount = shape is :folder and each(false, true)
  with_master(shape, files, () => {
    put_copy(shape, bad_copy)
    if has_mount { host("school").edit_disk(disk => disk.mount("copy/s000")) }

    _ = expect_repair(shape, flags)
    expect saved_library(shape) == files
    cut_power()
    expect saved_library(shape) == files
  })
}

test "a copy that's good already is saved too, in case an earlier repair was killed" {
  shape = each(Shape.all)
  file = random_bytes(3 * block_size)
  (files, bad_copy): (Files, Files) = match shape {
    :single => (book(file), book(damaged(file, [1])))
    :folder => (few_files(), few_files()[..2])
  }

  with_master(shape, files, () => {
    put_copy(shape, bad_copy)
    on_school(() => match shape {
      :single => io.open_to_write("copy").write_at(0, file)
      :folder => {
        io.make_folders("copy/é b", durable: false)
        io.create_new("copy/é b/c.bin", replacing: none).add(files[2].1)
      }
    })

    expect expect_repair(shape).starts_with("the copy is already good")
    cut_power()
    expect saved_library(shape) == files
  })
}

test "a disk that fails to save is reported, and the repair works after a restart" {
  shape = each(Shape.all)
  file = random_bytes(3 * block_size)
  (files, bad_copy): (Files, Files) = match shape {
    :single => (book(file), book(damaged(file, [1])))
    :folder => (few_files(), few_files()[each(0, 1)..])
  }

  with_master(shape, files, () => {
    machine = host("school")
    put_copy(shape, bad_copy)
    match shape {
      :single => machine.set_disk_fault(:error)
      :folder => machine.edit_disk(disk => { disk.syncs_before_failure = 0 })
    }

    result = run_repair(shape)
    expect (result.exit_code, result.stdout) == (1, "")
      and result.stderr.contains("restart this machine")

    machine.set_disk_fault(:ok)
    cut_power()
    expect run_repair(shape).exit_code == 0 and saved_library(shape) == files
  })
}

// Each file of `bad_copy` that was as it should be still is, and so is each good block of the rest.
fn expect_nothing_spoiled(saved: Files, bad_copy: Files, mended: Files) {
  for (name, was) in bad_copy {
    right = bytes_of(mended, name)
    now = bytes_of(saved, name)
    if was == right { expect now == right }
    for block in 0..min(was.size, right.size) / block_size {
      if was.chunk(block, block_size) == right.chunk(block, block_size) {
        expect now.chunk(block, block_size) == right.chunk(block, block_size)
      }
    }
  }
}

fn bytes_of(files: Files, name: Str) -> List<u8> {
  (files.first_where(file => file.0 == name) else panic("there's no {name}")).1
}

fn folder_to_fail_on() -> Files { few_files() + [("ü", random_bytes(2 * block_size))] }

test "whatever fails, nothing good is spoiled, and a second repair finishes the job" {
  shape = each(Shape.all)
  file = random_bytes(4 * block_size)
  files = if shape is :single { book(file) } else { folder_to_fail_on() }
  own: Files = if shape is :single { [] } else { [("ü.own", random_bytes(7))] }
  (bad_copy, flags): (Files, Text) = match shape {
    :single => {
      bytes = each(copy damaged(file, [1])[..3 * block_size], concat([damaged(file, [1]), "junk"]))
      (book(bytes), shrink_if_longer(bytes, file))
    }
    :folder => ([files[1], ("ü", damaged(files[3].1, [1]) + [0])] + own, "--shrink")
  }

  with_master(shape, files, () => {
    put_copy(shape, bad_copy)
    result = simulate(() => run_repair(shape, flags))
    cut_power()
    if shape is :folder { wait(1m) }  // The server may be starting again.

    saved = saved_library(shape)
    if result.exit_code == 0 { expect saved == files + own }
    expect_nothing_spoiled(saved, bad_copy, files + own)
    expect run_repair(shape, flags).exit_code == 0 and saved_library(shape) == files + own
  })
}

fn time_of(path: Path) -> system.FileTime? {
  host("school").run_function(() => io.stat(path)?.modified)
}

test "whatever fails, a run with retries spoils nothing good, and only succeeds with a good copy" {
  shape = each(Shape.all)
  file = random_bytes(4 * block_size)
  files = if shape is :single { book(file) } else { folder_to_fail_on() }
  bad_copy: Files = match shape {
    :single => book(damaged(file, [1])[..3 * block_size])
    :folder => [files[1], ("ü", damaged(files[3].1, [1]))]
  }

  with_master(shape, files, () => {
    put_copy(shape, bad_copy)
    as_found = if shape is :folder { time_of("copy/a.txt") } else { none }
    wait(1s)
    result = simulate(() => run_repair(shape, "--retries 3"))
    cut_power()

    saved = saved_library(shape)
    expect_nothing_spoiled(saved, bad_copy, files)
    if result.exit_code == 0 { expect saved == files }
    if result.exit_code == 0 and shape is :folder {
      // The good file is only written if the disk failed to read it, and then it counts.
      repaired = if time_of("copy/a.txt") == as_found { 1 } else { 2 }
      expect file_counts(result.stdout) == (repaired, 2, 0)
      expect repaired == 1 or result.stderr.contains(disk_warning)
    }
  })
}
