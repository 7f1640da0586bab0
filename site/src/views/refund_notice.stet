// Warns her while a deadline is tight and refunds aren't protected.
import icons { Icon }
import ../session
import ./words

pub view RefundNotice() {
  fn protect() {
    session.override(:protect(true))

    // The button goes with the notice, and the clock is what she'll want next.
    Window.focus("play")
  }

  // This is always drawn, so that a screen reader hears the notice come.
  <div class="refund-notice" role="status">
    if session.dock.warning() is some(due) {
      <div class="notice">
        <Icon name={icons.triangle_alert}/>
        <p>"Refunds due by " <span>{words.moment(due)}</span> " need every worker now"</p>
        <button class="primary" on.click={protect()}>"Protect them"</button>
      </div>
    }
  </div>
}
