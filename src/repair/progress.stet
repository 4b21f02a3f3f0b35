// Which of the master's blocks the run is waiting for, and which it has had.
import /share/blocks { Summary }
import /share/wire { Due }

// `received` is kept for each master that the run has met, so that the blocks of a new one are new,
// and yet two that take turns can't keep the run going for ever.
pub type Progress { pub readonly due: Due? = none, received: Map<Summary, List<Bool>> = Map() }

pub fn Progress.new() -> Progress { Progress {} }

// Takes in the result of a search, in place of any earlier one.
pub fn Progress.begin(edit self, take due: Due) {
  claim @due == due
  claim every master: Summary {
    every block: Int {
      @has_received(master, block) == (old self).has_received(master, block)
    }
  }

  @due = due
}

// Whether these are blocks of a master whose download has begun.
pub fn Progress.has_place_for(self, first: u32, count: Size) -> Bool {
  @due is some(due) and first + count <= due.blocks.size
}

spec fn Progress.has_received(self, master: Summary, block: Int) -> Bool {
  @received.get(master) is some(marks) and marks.get(block) == true
}

// Returns how many of these blocks the run hadn't yet received from this master.
pub fn Progress.mark_received(edit self, first: u32, count: Size) -> Size {
  require @has_place_for(first, count)
  claim if old @due is some(was) {
    (result > 0)
      == any block in Int(first)..first + count { not (old self).has_received(was.master, block) }
  }

  claim every master: Summary {
    every block: Int {
      @has_received(master, block)
        == ((old self).has_received(master, block)
          or (@due?.master == master and first <= block < first + count))
    }
  }

  // These are due no longer, and the rest still are.
  claim if old @due is some(was) {
    @due is some(now) and now.master == was.master and every block: Int {
      (now.blocks.get(block) == true)
        == (was.blocks.get(block) == true and not first <= block < first + count)
    }
  }

  edit due = @due else panic("a download has begun")
  due.blocks[Int(first)..first + count].fill(false)

  edit all_marks = @received.get_or_insert(due.master, [])
  all_marks.grow_to(first + count, false)
  edit marks = all_marks[Int(first)..first + count]
  new_count = marks.count(was_received => not was_received)
  marks.fill(true)
  new_count
}
