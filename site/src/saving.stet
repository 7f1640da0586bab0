// Saves a window's season in the browser's storage, which all windows share with no lock.
//
// A move is an override or a new season. Each move begins a revision, numbered one above the newest
// that its window knows of, and the clock then carries that revision on. rules/saves.stet says
// which of several saves stands, and only this file numbers, reads or writes them.
import format { Flat }
import storage
import ./press
import ./rules/log { Log }
import ./rules/saves { Save }

// Each function takes `shown`, the season that this window shows. `on.outside_change` means that
// another window may have saved something else, so it's time to `sync`.
pub helper saver(on.outside_change) {
  // Any window may write over `saved`, not having heard of a move in another. So the latest move
  // has a copy of its own, which no clock writes.
  live saved = storage.slot("season", Save {}, on.outside_change: hear_after_press())
  live last_move = storage.slot("last-move", Save {}, on.outside_change: hear_after_press())

  var revision = newest(none).revision

  pub fn season_on_opening() -> Log { newest(none).log.value }

  pub fn save_move(shown: Log) {
    @revision = newest(numbered(shown)).revision + 1
    @saved.set(numbered(shown))
    if not @saved.has_failed { @last_move.set(numbered(shown)) }
  }

  // Brings the save up to date, and returns the season that this window should now show.
  pub fn sync(shown: Log) -> Log {
    standing = newest(numbered(shown))
    if @saved.found?.log != standing.log { @saved.set(standing) }
    adopt(standing)
  }

  // If another window has made a move since, returns the season that this one should now show.
  // Unlike `sync`, it ignores a clock that has only run on.
  pub fn adopt_later_move(shown: Log) -> Log? {
    standing = newest(numbered(shown))
    if standing.revision > @revision { adopt(standing) } else { none }
  }

  fn adopt(save: Save) -> Log {
    @revision = save.revision
    save.log.value
  }

  fn numbered(shown: Log) -> Save { Save { log: Flat(shown), revision: @revision } }

  fn newest(own: Save?) -> Save {
    saves.newest(@saved.found else own else Save {}, @last_move.value, own)
  }

  // The window that made the last move may have closed before it could put the save right.
  task check_on_opening {
    if @saved.found is not none { on.outside_change() }
  }

  action hear_after_press() {
    skip if running

    await until not press.is_under_way

    // A move is written to `saved` first, but this window may hear of its copy first.
    @saved.read_again()

    // Once the save has been cleared or spoiled, whichever window saves next has the season.
    if @saved.found is none { @revision = 0 } else { on.outside_change() }
  }
}
