// Which save stands, when several windows write with no lock between them.
import format { Flat }
import json { Json }
import ./log { Log }

// Each override and each new season begins a revision, which the clock then carries on. A save from
// before there were revisions has 0.
pub type Revision = Int where it >= 0

pub data Save { log: Flat<Log> = Flat(Log {}), revision: Revision = 0 }
pub Save is Json

fn Save.is_behind(self, other: Save) -> Bool {
  (@revision, @log.value.minute) < (other.revision, other.log.value.minute)
}

// `saved` is what any window last wrote, and `last_move` began the latest revision. `shown` is what
// this window has, unless it's only just opening.
pub fn newest(saved: Save, last_move: Save, shown: Save?) -> Save {
  // A window that hasn't heard of her move can't undo it, however far its clock has run.
  claim if 0 < saved.revision < last_move.revision
      and (shown?.revision else 0) < last_move.revision {
    result == last_move
  }

  claim result.revision >= last_move.revision

  // What a window shows gives way only to a later move, or to the same one played at least as far.
  claim if shown is some(own) {
    result.revision > own.revision
      or (result.revision == own.revision and result.log.value.minute >= own.log.value.minute)
  }

  // What's saved stands, unless one of the others is really ahead of it.
  claim result.log == saved.log or result == last_move or result == shown
  claim if not saved.is_behind(last_move) and not (shown is some(own) and saved.is_behind(own)) {
    result.log == saved.log
  }

  // A save with no revision is an earlier version's, or the fresh start that stands in for one that
  // was cleared or spoiled. Every move writes a revision into the save before it's copied, so this
  // came after the last move, and counts as the next. Otherwise that move's copy would undo it.
  var best = saved
  if best.revision == 0 { best.revision = last_move.revision + 1 }
  if best.is_behind(last_move) { best = last_move }
  if shown is some(own) and best.is_behind(own) { best = own }
  best
}
