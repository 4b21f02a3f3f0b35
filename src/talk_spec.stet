// The terms in which the claims of `talk.repair` are stated.
part of talk

// Whether the school's copy is longer than the master, and mayn't be cut.
spec fn is_refused(master: Master) -> Bool {
  master.library() is none and any read_hello returned some(:file(hello)) {
    hello.summary.size > master.summary.size and not hello.may_shrink
  }
}

spec fn has_sent_all_it_needs(master: Master) -> Bool {
  (any read_hello returned some(:file(hello)) { hello.summary == master.summary })
    or (any find_file_damage returned blocks_due {
      delivery.send_blocks(_, _, blocks_due) returned true
    })
    or (any resume.read_start returned some(:due(due, _)) {
      delivery.send_blocks(_, _, due.blocks) returned true
    })
    or any find_folder_damage returned blocks_due {
      delivery.send_blocks(_, _, blocks_due) returned true
    }
}

// Whether a message is true, and so can't harm a copy or blame the wrong party.
spec fn is_true(message: Message, master: Master) -> Bool {
  match message {
    :question(_) => true
    :due(summary, _) => summary == master.summary
    :resumed | :name_check(_) => master.library() is not none
    :names(names, _) | :names_end(names) =>
      master.library() is some(library) and names == library.names
    :blocks(first, bytes) => master.has_blocks(first, (bytes.size + 4095) / 4096, bytes)
    :finish(summary) => summary == master.summary
    :stop(:impossible) => damage.find_damage failed Impossible(_)
    :stop(:busy) => false  // Only `listening.send_goodbye` says that.
    :stop(:master_failed) => Master.read_blocks failed _
      or Master.confirm_file failed _
      or Master.confirm_single_size failed _
      or Master.confirm_file_size failed _
    :stop(:has_folder) => master.library() is not none
    :stop(:has_file) => master.library() is none
  }
}

// Whether a single file's size has been confirmed, and was again after any blocks were sent.
spec fn is_single_size_confirmed() -> Bool {
  Master.confirm_single_size returned _
    and after delivery.send_blocks returned _ { Master.confirm_single_size returned _ }
}

// The same for one of a folder's files.
spec fn is_file_size_confirmed(file: Int) -> Bool {
  (any Master.confirm_file_size(_, position) returned _ { position == file })
    and after delivery.send_blocks returned _ {
      any Master.confirm_file_size(_, position) returned _ { position == file }
    }
}

// Whether that's so of each file that the school has said is longer than the master's.
spec fn are_cuts_confirmed(master: Master) -> Bool {
  if master.library() is some(library) {
    (every naming.compare_names returned reply {
      every file, entry in library.catalog.entries {
        if reply is some(holdings)
            and holdings.sizes.get(file) is some(some(size))
            and size > entry.size {
          is_file_size_confirmed(file)
        }
      }
    })
      and every resume.read_start returned start {
        if start is some(:due(_, fixes)) {
          every file, is_too_long in fixes.too_long {
            not is_too_long or is_file_size_confirmed(file)
          }
        }
      }
  } else {
    every read_hello returned greeting {
      if greeting is some(:file(hello)) and hello.may_shrink {
        hello.summary.size <= master.summary.size or is_single_size_confirmed()
      }
    }
  }
}
