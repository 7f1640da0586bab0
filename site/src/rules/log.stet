// What's saved of a season. Its number decides everything else, so it can be played back from this.
import json { Json }
import ./overrides { Override }
import ./season { SeasonNumber }

pub data Entry { minute: Int, override: Override }

pub data Log { season: SeasonNumber = 1, entries: List<Entry> = [], minute: Int = 0 }
pub Log is Json

// Whether this has all that `earlier` has, and nothing else from before that one ends.
pub fn Log.carries_on_from(self, earlier: Log) -> Bool {
  shared = earlier.entries.size
  @season == earlier.season
    and @minute >= earlier.minute
    and @entries.size >= shared
    and @entries[..shared] == earlier.entries
    and @entries[shared..].all(entry => entry.minute >= earlier.minute)
}

// Whether this is `earlier` played on or overridden, rather than a fresh start. An override from
// another window may have taken it back a little.
pub fn Log.is_same_run_as(self, earlier: Log) -> Bool {
  has_new_override = @entries.size > earlier.entries.size
  @carries_on_from(if has_new_override { Log { ..earlier, minute: 0 } } else { earlier })
}
