// The page's name, the clock and the buttons that move it.
import icons { Icon }
import ../playback { Speed }
import ../session
import ./shoe { ShoePicture }
import ./words

pub view TopBar() {
  <header class="top-bar dark">
    <h1><ShoePicture style={:sandal}/>"Shoes Waiting to Be Unpacked"</h1>
    <div class="controls">
      <time>{words.moment(session.now)}</time>
      <PlayButton/>
      <div class="segmented" role="group" aria-label="Speed">
        for speed in Speed.all {
          <button
            aria-pressed={speed == session.player.speed}
            on.click={session.player.set_speed(speed)}
          >
            {speed.title}
          </button>
        }
      </div>
      <button
        class="ghost"
        disabled={session.trial.is_finished()}
        on.click={session.skip_to_next_day()}
      >
        <Icon name={icons.step_forward}/><span class="words">"Next day"</span>
      </button>
      <button class="ghost" disabled={session.trial.is_finished()} on.click={session.skip_to_end()}>
        <Icon name={icons.skip_forward}/><span class="words">"Finish season"</span>
      </button>
    </div>
  </header>
}

view PlayButton() {
  <button
    id="play"
    class="primary play"
    disabled={session.trial.is_finished()}
    on.click={session.player.toggle()}
  >
    if session.player.is_playing {
      <Icon name={icons.pause}/><span class="words">"Pause"</span>
    } else {
      <Icon name={icons.play}/><span class="words">"Play"</span>
    }
  </button>
}
