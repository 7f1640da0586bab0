// The page's clock: whether it's playing, how fast, and what it waits for.
import ./dialogs
import ./press
import ./rules/clock

pub table Speed | title: Str | pause: Duration | steps: Int {
  slow          | "1×"       | 500ms           | 1
  brisk         | "4×"       | 125ms           | 1
  fast          | "16×"      | 125ms           | 4
}

// `on.tick` is given the number of minutes to play.
pub helper player(is_finished: Bool, on.tick: Int) {
  pub var speed = Speed.slow
  var wants_to_play = false

  pub live is_playing = @wants_to_play and not is_finished

  task run_clock {
    run while @is_playing and not dialogs.is_any_open
    restart on @speed

    loop {
      await sleep(@speed.pause)
      await until not press.is_under_way

      // This isn't awaited, or the clock would also wait for the page to be drawn.
      on.tick(@speed.steps * clock.step_minutes)
    }
  }

  pub fn toggle() { @wants_to_play = not @is_playing }

  pub fn pause() { @wants_to_play = false }

  pub fn set_speed(chosen: Speed) { @speed = chosen }
}
