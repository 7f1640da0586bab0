// The season that this window shows, and all that changes it: her moves, its own clock, and what
// another window saves.
import ./dialogs { Dialog }
import ./focus
import ./folding
import ./playback
import ./rules/catalog { Sku }
import ./rules/clock
import ./rules/log { Log }
import ./rules/overrides { Override }
import ./rules/score { Score }
import ./rules/season { SeasonNumber }
import ./rules/trial { Trial }
import ./saving

pub table Screen | title: Str {
  dock           | "Dock"
  compare        | "Compare"
}

live saver = saving.saver(on.outside_change: sync())

pub var trial = Trial.replay(@saver.season_on_opening())
pub var screen = first_screen(@trial)

// The size that she's looking for in the cages.
pub var sought: Sku? = none

pub live dock = @trial.dock(:yours)
pub live now = @trial.now()
pub live shortages = @dock.shortages()
pub live plan = @dock.plan()
pub live score = Score(@dock)
pub live oldest_first_score = Score(@trial.dock(:oldest_first))

pub live player = playback.player(@trial.is_finished(), on.tick: play_until(@now + value))

pub fn start_season(number: SeasonNumber) {
  @trial = Trial(number)
  @saver.save_move(@trial.log())
  @player.pause()
  @screen = :dock
  dialogs.show(none)
  @sought = none
  folding.reset()
}

// It counts from the minute that she sees, even if another window's clock has run on from there.
pub fn override(change: Override) {
  // But a move that was made there during her press comes first.
  seen = @trial.log()
  if @saver.adopt_later_move(seen) is some(later) {
    catch_up(later)
    if not later.is_same_run_as(seen) { return }
  }

  @trial.apply(change)
  @saver.save_move(@trial.log())
}

pub fn skip_to_next_day() { play_until(clock.start_of_day(clock.day_number(@now) + 1)) }

pub fn skip_to_end() {
  @trial.run_until(clock.season_end)
  save_progress()
}

fn play_until(minute: Int) {
  focus.keep()
  if @trial.run_until_warned(minute) { @player.pause() }
  save_progress()
}

fn save_progress() {
  if @trial.is_finished() { @screen = :compare }
  sync()
}

// Brings the save up to this window, or this window up to the save, whichever is behind.
fn sync() { catch_up(@saver.sync(@trial.log())) }

// Every window shows the one season that's saved, and the one that moved has the clock.
fn catch_up(log: Log) {
  if log == @trial.log() { return }
  focus.keep()
  was_finished = @trial.is_finished()
  if not log.is_same_run_as(@trial.log()) { folding.reset() }
  @trial.catch_up(log)
  @player.pause()
  if @trial.is_finished() != was_finished { @screen = first_screen(@trial) }
  if dialogs.shown is some(:cage(id)) and not @dock.cages.any(cage => cage.id == id) {
    dialogs.show(none)
  }
}

fn first_screen(shown: Trial) -> Screen {
  if shown.is_finished() { :compare } else { :dock }
}

pub fn show(wanted: Screen) { @screen = wanted }

pub fn toggle_sought(sku: Sku) {
  @sought = if @sought == sku { none } else { sku }
}

pub fn open_dialog(wanted: Dialog) {
  focus.keep()
  dialogs.show(wanted)
}

pub fn close_dialog() {
  focus.keep()
  dialogs.show(none)
}
