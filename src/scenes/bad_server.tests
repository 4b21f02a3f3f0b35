// A server whose messages are intact, and wrong.
import file_details
import server/scenarios { main_host, write_file }
import /share/blocks { block_size }
import /share/wire
import ./helpers/bad_sectors { BadSectors, Sectors }
import ./helpers/messages {
  all_due, all_due_in, announcing, contents_of, encoded, names_of, summary,
}
import ./helpers/programs { Shape, put_copy, put_files, saved_copy, saved_files, with_server }
import ./helpers/relay { repair_from_script }
import ./helpers/samples { Files, book, damaged, few_files, random_bytes }

with scenarios, Sectors = BadSectors {}

test "damage that the server leaves, or a wrong block from it, fails the final check" {
  shape = each(Shape.all)
  sends_wrong_block = each(false, true)
  file = random_bytes(2 * block_size)
  files = few_files()
  wrong: List<wire.Message> = match shape {
    :single => [all_due(file), :blocks(0, damaged(file, [0])[..block_size])]
    :folder => [:blocks(0, "wrong")]
  }

  sent = wrong.filter(_ => sends_wrong_block)
  (bad_copy, script): (Files, List<wire.Message>) = match shape {
    :single => (book(damaged(file, [0])), sent + [:finish(summary(file))])
    :folder => ([files[0], files[2]], announcing(files) + sent + [:finish(contents_of(files))])
  }

  with_server([], () => {
    put_copy(shape, bad_copy, "server")
    error = repair_from_script(shape, encoded(script))

    // A folder's file that was never sent can't be read back at all.
    is_missing = shape is :folder and not sends_wrong_block
    expect error.contains(if is_missing { "no such file" } else { "failed the whole-file check" })
  })
}

test "a block isn't written before the server has said what's due, or past the master's end" {
  file = random_bytes(2 * block_size)
  script = each(encoded([:blocks(0, file)]), encoded([all_due(file), :blocks(1, file)]))
  with_server(file, () => {
    write_file("copy", [])
    expect repair_from_script(:single, script).contains("isn't in this protocol")
    expect saved_copy("server").is_empty()
  })
}

test "a block has to be a whole one of a file that was announced" {
  files = few_files()
  stray: wire.Message = each(
    :blocks(3, "x"),
    :blocks(0, []),
    :blocks(0, "1234"),
    :blocks(0, "123456"),
    :blocks(1, random_bytes(2 * block_size)),
  )
  with_server([], () => {
    put_files(main_host(), "copy", files)
    script = encoded([:names_end(names_of(files)), all_due_in(files), stray])
    expect repair_from_script(:folder, script).contains("garbled")
      and saved_files("server") == files
  })
}

test "names that don't add up to the server's check of them have nothing written" {
  files = few_files()
  with_server([], () => {
    put_files(main_host(), "copy", [])
    script = encoded([
      announcing(files[2..])[0],
      :names_end(names_of(files)),
      all_due_in(files),
      :blocks(0, files[2].1),
    ])
    expect repair_from_script(:folder, script).contains("garbled")
      and saved_files("server").is_empty()
  })
}

test "no name from the server has anything written outside the folder" {
  name = each("../x", "/here/x", "s007/x", "a/../../x", "../outside/x", "link", "", ".")
  bytes = each(copy "evil".bytes, [])
  with_server([], () => {
    put_files(main_host(), "outside", [])
    put_files(main_host(), "copy", [])
    main_host().run_function(() => {
      file_details.make_symlink("../outside", "copy/s007")
      file_details.make_symlink("../x", "copy/link")
    })

    before = saved_files("server", ".")
    script = announcing([(name, bytes)]) + [:blocks(0, bytes), :finish(summary([]))]
    sent = encoded(script.filter(message => message != :blocks(0, [])))
    _ = repair_from_script(:folder, sent, "--shrink")
    expect saved_files("server", ".") == before
  })
}
