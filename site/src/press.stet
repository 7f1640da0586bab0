// Whether she's partway through pressing a button or the switch. A browser only clicks one that's
// still under her hand as she lets go, so the dock has to wait until then.
import browser

// A select or a slider isn't among these, since its value says what she chose. Nor is a dialog's
// button, which the dock never moves.
const pressable = "button:enabled:not(dialog *), label:has([role=switch])"

// A finger's click comes a moment after it lifts, and goes to whatever is there by then.
const longest_wait_for_click = 300ms

pub var is_under_way = false

task listen {
  window.on_pointerdown(event => if event.button == 0 { begin(event) }, capture: true)
  window.on_keydown(event => if event.key == " " { begin(event) }, capture: true)
  window.on_pointerup(_ => end_after(longest_wait_for_click), capture: true)
  window.on_keyup(event => if event.key == " " { end_after(longest_wait_for_click) }, capture: true)

  // A switch changes only after its click, so the press lasts until the browser has done all that
  // the click sets off. No timer fires before then.
  window.on_click(_ => end_after(0ms))

  // After these, the page may never hear her let go.
  window.on_pointercancel(_ => end(), capture: true)
  window.on_contextmenu(_ => end(), capture: true)
  window.on_blur(_ => end())
}

fn begin(event: Event) {
  if event.target?.as<Element>()?.closest(pressable) is none { return }
  end_after.stop()
  @is_under_way = true
}

action end_after(delay: Duration) {
  restart if running

  await sleep(delay)
  end()
}

fn end() { @is_under_way = false }
