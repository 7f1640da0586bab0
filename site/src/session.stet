// The page's state: the season being played, and the clock that moves it on.
import storage
import ./rules/catalog { Sku }
import ./rules/clock
import ./rules/log { Log }
import ./rules/overrides { Override }
import ./rules/score { Score }
import ./rules/season { SeasonNumber }
import ./rules/trial { Trial }

pub table Speed | title: Str | pause: Duration | steps: Int {
  slow          | "1×"       | 500ms           | 1
  brisk         | "4×"       | 125ms           | 1
  fast          | "16×"      | 125ms           | 4
}

pub table Screen | title: Str {
  dock           | "Dock"
  compare        | "Compare"
}

pub type Dialog = cage(id: Int) | season | help

live saved = storage.slot("season", Log {}, on.outside_change: follow_other_tab())

pub var trial = Trial.replay(@saved.value)
pub var speed = Speed.slow
pub var screen = first_screen(@trial)
pub var dialog: Dialog? = none
var wants_to_play = false

// The size that she's looking for in the cages.
pub var sought: Sku? = none

// Whether she has asked for all the cages with no shortage to fill. If she hasn't, the `followed`
// cage is shown anyway, since the keyboard's focus has gone with it.
pub var is_unfolded = false
pub var followed: Int? = none

pub live is_playing = @wants_to_play and not @trial.is_finished()
pub live dock = @trial.dock(:yours)
pub live now = @trial.now()
pub live shortages = @dock.shortages()
pub live plan = @dock.plan()
pub live score = Score(@dock)
pub live oldest_first_score = Score(@trial.dock(:oldest_first))

task run_clock {
  run while @is_playing and @dialog is none
  restart on @speed

  loop {
    await sleep(@speed.pause)
    run_until(@now + @speed.steps * clock.step_minutes)
  }
}

fn save() { @saved.set(@trial.log()) }

// Every tab shows the one season that's saved, or an older tab would save over a newer one's play.
// The tab that moved has the clock.
fn follow_other_tab() {
  log = @saved.found else return
  was_finished = @trial.is_finished()
  if not log.carries_on_from(@trial.log()) { fold_queue() }
  @trial.catch_up(log)
  @wants_to_play = false
  if @trial.is_finished() != was_finished { @screen = first_screen(@trial) }
  if @dialog is some(:cage(id)) and not @dock.cages.any(cage => cage.id == id) { @dialog = none }
}

fn first_screen(shown: Trial) -> Screen {
  if shown.is_finished() { :compare } else { :dock }
}

fn run_until(minute: Int) {
  @trial.run_until(minute)
  save()
  if @trial.is_finished() { @screen = :compare }
}

pub fn start_season(number: SeasonNumber) {
  @trial = Trial(number)
  save()
  @wants_to_play = false
  @screen = :dock
  @dialog = none
  @sought = none
  fold_queue()
}

fn fold_queue() {
  @is_unfolded = false
  @followed = none
}

pub fn show(wanted: Screen) { @screen = wanted }

pub fn override(change: Override) {
  @trial.apply(change)
  save()
}

pub fn toggle_sought(sku: Sku) {
  @sought = if @sought == sku { none } else { sku }
}

pub fn toggle_fold() {
  @is_unfolded = not @is_unfolded
  @followed = none
}

pub fn follow_cage(id: Int?) {
  @followed = if @is_unfolded { none } else { id }
}

pub fn open_dialog(wanted: Dialog) { @dialog = wanted }

pub fn close_dialog() { @dialog = none }

pub fn toggle_playing() { @wants_to_play = not @is_playing }

pub fn set_speed(chosen: Speed) { @speed = chosen }

pub fn skip_to_next_day() { run_until(clock.start_of_day(clock.day_number(@now) + 1)) }

pub fn skip_to_end() { run_until(clock.season_end) }
