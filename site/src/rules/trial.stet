// Three docks that go through the same season side by side, so that they can be compared.
import ./clock
import ./dock { Dock }
import ./log { Entry, Log }
import ./overrides { Override }
import ./season { Season, SeasonNumber }

pub table Contender | title: Str {
  yours             | "Your dock"
  untouched         | "Console alone"
  oldest_first      | "Oldest first"
}

// `recovered` has each contender's recovered sales, at the start and after each hour.
pub type Trial {
  pub readonly number: SeasonNumber,
  season: Season,
  docks: List<Dock>,
  recovered: List<List<Int>>,
  entries: List<Entry> = [],
}
  // The page can change a dock only through its Trial, so nothing that it does can break this.
  claim every dock in @docks { dock.puts_overdue_first() }

pub fn Trial.new(number: SeasonNumber) -> Trial {
  season = Season(number)
  docks = Contender.all.map(
    contender => Dock(season, if contender == :oldest_first { :oldest_first } else { :console })
  )
  Trial { number, season, docks, recovered: Contender.all.map(_ => [0]) }
}

pub fn Trial.replay(log: Log) -> Trial {
  var trial = Trial(log.season)
  trial.play_rest_of(log)
  trial
}

// Makes it what `replay` would, but starts over only if the log doesn't carry on from here.
pub fn Trial.catch_up(edit self, log: Log) {
  if log.carries_on_from(@log()) { @play_rest_of(log) } else { self = Trial.replay(log) }
}

fn Trial.play_rest_of(edit self, log: Log) {
  played = @entries.size
  for entry in log.entries[played..] {
    @run_until(entry.minute)
    @apply(entry.override)
  }

  @run_until(log.minute)
}

pub fn Trial.log(self) -> Log { Log { season: @number, entries: @entries, minute: @now() } }

pub fn Trial.is_overridden(self) -> Bool { not @entries.is_empty() }

pub fn Trial.dock(self, contender: Contender) -> read Dock { @docks[Int(contender)] }

pub fn Trial.now(self) -> Int { @dock(:yours).now }

pub fn Trial.is_finished(self) -> Bool { @dock(:yours).is_finished() }

// How much more this dock had recovered than oldest-first, at the start and after each hour.
pub fn Trial.lead_by_hour(self, contender: Contender) -> List<Int> {
  own = @recovered[Int(contender)]
  oldest = @recovered[Int(Contender.oldest_first)]
  List.filled_by(own.size, hour => own[hour] - oldest[hour])
}

// Until she overrides something, the console alone is no different from her dock.
pub fn Trial.contenders(self) -> List<Contender> {
  Contender.all.filter(contender => contender != :untouched or @is_overridden())
}

pub fn Trial.apply(edit self, override: Override) {
  if @is_finished() { return }
  @docks[Int(Contender.yours)].apply(override)
  @entries.push(Entry { minute: @now(), override })
}

pub fn Trial.run_until(edit self, minute: Int) {
  while @now() < minute and not @is_finished() {
    for at in 0..@docks.size {
      edit dock = @docks[at]
      dock.step(@season)
      if dock.now % clock.hour == 0 { @recovered[at].push(dock.books.recovered_dollars()) }
    }
  }
}

// Stops early, and returns true, after a step that brings a warning where there was none.
pub fn Trial.run_until_warned(edit self, minute: Int) -> Bool {
  while @now() < minute and not @is_finished() {
    was_warned = @dock(:yours).warning() is not none
    @run_until(@now() + clock.step_minutes)
    if not was_warned and @dock(:yours).warning() is not none { return true }
  }

  false
}
