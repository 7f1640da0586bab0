// The page's state: the season being played, and the clock that moves it on.
import ./dialogs { Dialog }
import ./focus
import ./folding
import ./press
import ./rules/catalog { Sku }
import ./rules/clock
import ./rules/log { Log }
import ./rules/overrides { Override }
import ./rules/score { Score }
import ./rules/season { SeasonNumber }
import ./rules/trial { Trial }
import ./saving

pub table Speed | title: Str | pause: Duration | steps: Int {
  slow          | "1×"       | 500ms           | 1
  brisk         | "4×"       | 125ms           | 1
  fast          | "16×"      | 125ms           | 4
}

pub table Screen | title: Str {
  dock           | "Dock"
  compare        | "Compare"
}

live saver = saving.saver(on.outside_change: sync())

pub var trial = Trial.replay(@saver.season_on_opening())
pub var speed = Speed.slow
pub var screen = first_screen(@trial)
var wants_to_play = false

// The size that she's looking for in the cages.
pub var sought: Sku? = none

pub live is_playing = @wants_to_play and not @trial.is_finished()
pub live dock = @trial.dock(:yours)
pub live now = @trial.now()
pub live shortages = @dock.shortages()
pub live plan = @dock.plan()
pub live score = Score(@dock)
pub live oldest_first_score = Score(@trial.dock(:oldest_first))

task run_clock {
  run while @is_playing and not dialogs.is_any_open
  restart on @speed

  loop {
    await sleep(@speed.pause)
    await until not press.is_under_way
    play_until(@now + @speed.steps * clock.step_minutes)
  }
}

fn sync() { catch_up(@saver.sync(@trial.log())) }

// Every window shows the one season that's saved, and the one that moved has the clock.
fn catch_up(log: Log) {
  if log == @trial.log() { return }
  focus.keep()
  was_finished = @trial.is_finished()
  if not log.is_same_run_as(@trial.log()) { folding.reset() }
  @trial.catch_up(log)
  @wants_to_play = false
  if @trial.is_finished() != was_finished { @screen = first_screen(@trial) }
  if dialogs.shown is some(:cage(id)) and not @dock.cages.any(cage => cage.id == id) {
    dialogs.show(none)
  }
}

fn first_screen(shown: Trial) -> Screen {
  if shown.is_finished() { :compare } else { :dock }
}

fn play_until(minute: Int) {
  focus.keep()
  if @trial.run_until_warned(minute) { @wants_to_play = false }
  save_progress()
}

fn save_progress() {
  if @trial.is_finished() { @screen = :compare }
  sync()
}

pub fn start_season(number: SeasonNumber) {
  @trial = Trial(number)
  @saver.save_move(@trial.log())
  @wants_to_play = false
  @screen = :dock
  dialogs.show(none)
  @sought = none
  folding.reset()
}

pub fn show(wanted: Screen) { @screen = wanted }

// It counts from the minute that she sees, even if another window's clock has run on from there.
pub fn override(change: Override) {
  // But a move that was made there during her press comes first.
  seen = @trial.log()
  if @saver.adopt_later_move(seen) is some(later) {
    catch_up(later)
    if not later.is_same_run_as(seen) { return }
  }

  @trial.apply(change)
  @saver.save_move(@trial.log())
}

pub fn toggle_sought(sku: Sku) {
  @sought = if @sought == sku { none } else { sku }
}

pub fn open_dialog(wanted: Dialog) {
  focus.keep()
  dialogs.show(wanted)
}

pub fn close_dialog() {
  focus.keep()
  dialogs.show(none)
}

pub fn toggle_playing() { @wants_to_play = not @is_playing }

pub fn set_speed(chosen: Speed) { @speed = chosen }

pub fn skip_to_next_day() { play_until(clock.start_of_day(clock.day_number(@now) + 1)) }

pub fn skip_to_end() {
  @trial.run_until(clock.season_end)
  save_progress()
}
