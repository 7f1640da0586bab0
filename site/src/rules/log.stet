// What's saved of a season. Its number decides everything else, so it can be played back from this.
import json { Json }
import ./overrides { Override }
import ./season { SeasonNumber }

pub data Entry { minute: Int, override: Override }

pub data Log { season: SeasonNumber = 1, entries: List<Entry> = [], minute: Int = 0 }
pub Log is Json
