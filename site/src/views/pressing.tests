// A press does what was under her hand when it began.
import test_tabs { BrowserTab, css, open_tab, wait }
import ../rules/clock
import ../rules/log { Entry }
import ../rules/overrides { Override, Worker }
import ./pages {
  finish_season, last_measure, let_clock_run, open_on_day, open_unprotected, outlook_rows,
  saved_entries, saved_overrides,
}
import ./words

with test_tabs

// Cage 17 overtakes cage 2 at 08:15.
fn press_from_ten_past_eight(button: Str) -> BrowserTab {
  tab = open_tab("/")
  tab.resize(1440, 900)
  tab.click("Play")
  let_clock_run(10)
  expect tab.texts(css("time")) == ["Day 1, 08:10"]
  tab.hover(button)
  tab.pointer_down()
  wait(1s)
  tab
}

fn clock_is_running(tab: BrowserTab) -> Bool {
  wait(500ms)
  before = tab.texts(css("time"))
  wait(500ms)
  tab.texts(css("time")) != before
}

test "a slow press picks or holds the cage that it began on, and the clock runs on" {
  set_time_limit(120s)
  (button, wanted) = each(("Pick cage 2", Override.pick(2)), ("Hold back cage 2", Override.hold(2)))
  tab = press_from_ten_past_eight(button)
  tab.pointer_up()
  expect saved_overrides(tab) == [wanted] and clock_is_running(tab)
}

test "sliding off the queue cancels a press, and the clock runs on" {
  set_time_limit(120s)
  tab = press_from_ten_past_eight("Pick cage 2")
  tab.point_at(css("#floor-title"), 5.0, 5.0)
  tab.pointer_up()
  expect saved_overrides(tab).is_empty() and clock_is_running(tab)
}

type Hand = mouse | finger | space_bar

fn Hand.press(self, tab: BrowserTab, button: Str) {
  match self {
    :mouse => {
      tab.hover(button)
      tab.pointer_down()
    }
    :finger => {
      box = tab.bounding_box(button)
      tab.finger_down(button, box.width / 2.0, box.height / 2.0)
    }
    :space_bar => {
      tab.focus(button)
      tab.key_down("space")
    }
  }
}

fn Hand.let_go(self, tab: BrowserTab) {
  match self {
    :mouse => tab.pointer_up()
    :finger => tab.finger_up()
    :space_bar => tab.key_up("space")
  }
}

fn open_with_dev_lent(browser: Str) -> BrowserTab {
  tab = open_tab("/", browser: browser)
  tab.resize(1440, 900)
  tab.click("Lend Dev for an hour")
  tab
}

fn outcome(tab: BrowserTab) -> (List<Override>, List<Text>) {
  (saved_overrides(tab), tab.texts(css("dialog h2")))
}

test "a slow press does what a click on the paused dock does, whichever window has the clock" {
  set_time_limit(120s)
  (hand, is_own_clock) = (each(Hand.all), each(true, false))

  // In 80 minutes, these cages change place or heading, and Dev comes back.
  button = each("Pick cage 13", "Hold back cage 2", "Cage 2", "Call Dev back")
  (paused, tab) = (open_with_dev_lent("another"), open_with_dev_lent("hers"))
  paused.click(button)

  playing = if is_own_clock { tab } else { open_tab("/", browser: "hers") }
  playing.click("16×")
  playing.click("Play")
  hand.press(tab, button)
  wait(510ms)
  hand.let_go(tab)
  wait(100ms)
  expect outcome(tab) == outcome(paused)
}

type Ending = slide_off | finger_interrupted | space_bar_left

test "the clock runs on after a press that ends with no click, whichever window has it" {
  set_time_limit(120s)
  (ending, is_own_clock) = (each(Ending.all), each(true, false))
  tab = open_tab("/")
  (if is_own_clock { tab } else { open_tab("/") }).click("Play")
  match ending {
    :slide_off => {
      Hand.mouse.press(tab, "Pick cage 2")
      tab.point_at("Pick cage 17", 5.0, 5.0)
      tab.pointer_up()
    }
    :finger_interrupted => {
      Hand.finger.press(tab, "Pick cage 2")
      tab.cancel_touch()
    }
    :space_bar_left => {
      Hand.space_bar.press(tab, "Pick cage 2")
      tab.press("tab")
      tab.key_up("space")
    }
  }

  expect clock_is_running(tab) and saved_overrides(tab).is_empty()
}

const switch = "Protect refunds"

// The middle of the switch's label is on its words.
const switch_words = css("label:has([role=switch])")

// The switch is off, and the first deadline has ten minutes to spare.
fn open_unprotected_on_day_two() -> BrowserTab {
  tab = open_unprotected()
  tab.resize(1440, 900)
  for _ in 0..2 { tab.click("Next day") }

  expect outlook_rows(tab)[0] == "Day 2, 09:00 | 10 | 10m to spare"
  tab
}

fn protected_on_day_two(minutes_past_eight: Int) -> Entry {
  Entry { minute: clock.start_of_day(2) + minutes_past_eight, override: :protect(true) }
}

fn press_switch_and_play_fast(tab: BrowserTab) {
  tab.click("16×")
  Hand.mouse.press(tab, switch)
  tab.press("p")
  wait(1s)
  tab.pointer_up()
}

test "at 16×, the switch goes on at the minute that she sees, and the clock runs on" {
  set_time_limit(120s)
  tab = open_unprotected_on_day_two()
  press_switch_and_play_fast(tab)
  expect tab.is_checked(switch) and clock_is_running(tab)
  expect saved_entries(tab)[3..] == [protected_on_day_two(0)]
  expect finish_season(tab) == ("$22,899", "0")
}

test "with no minutes to spare, the switch is still in time, however she presses it" {
  set_time_limit(120s)
  (hand, target) = each((Hand.mouse, switch_words), (Hand.finger, switch), (Hand.space_bar, switch))
  tab = open_unprotected_on_day_two()
  tab.click("Play")
  let_clock_run(15)
  hand.press(tab, target)
  wait(1s)
  expect tab.texts(css("time")) == ["Day 2, 08:15"]
    and outlook_rows(tab)[0].ends_with("| 0m to spare")
  hand.let_go(tab)
  expect saved_entries(tab)[3..] == [protected_on_day_two(15)]
  expect finish_season(tab) == ("$23,019", "0")
}

test "with a parcel at risk, the switch counts no earlier than she pressed it" {
  set_time_limit(120s)
  tab = open_unprotected_on_day_two()
  tab.click("Play")
  let_clock_run(20)
  Hand.mouse.press(tab, switch)
  wait(1s)
  expect tab.texts(css("time")) == ["Day 2, 08:20"]
    and outlook_rows(tab)[0].ends_with("| 1 at risk")
  tab.pointer_up()
  expect saved_entries(tab)[3..] == [protected_on_day_two(20)]
  expect finish_season(tab) == ("$23,019", "1")
}

test "the switch goes off at the minute that she sees, so the workers that she lent can leave" {
  set_time_limit(120s)
  tab = open_on_day(9)
  tab.resize(1440, 900)
  tab.click("Hold back cage 81")
  for worker in Worker.all { tab.click("Lend {worker.title} for an hour") }

  press_switch_and_play_fast(tab)
  expect not tab.is_checked(switch)
  expect saved_entries(tab)[5..]
    == [Entry { minute: clock.start_of_day(9), override: :protect(false) }]
  expect finish_season(tab) == ("$24,581", "12")
  expect last_measure(tab) == ["Time lent", "4h", "0m", "0m"]
}

test "the switch takes a window that's playing back to the minute that hers showed" {
  set_time_limit(120s)
  (playing, hers) = (open_tab("/"), open_tab("/"))
  for tab in [playing, hers] { tab.resize(1440, 900) }

  Hand.mouse.press(hers, switch)
  playing.click("16×")
  playing.click("Play")
  wait(1s)
  hers.pointer_up()
  wait(1s)
  expect saved_entries(hers) == [Entry { minute: 0, override: :protect(false) }]
  for is_reloaded in [false, true] {
    for tab in [playing, hers] {
      if is_reloaded { tab.reload() }
      expect tab.texts(css("time, #play")) == ["Day 1, 08:00", "Play"]
        and not tab.is_checked(switch)
    }
  }
}

test "sliding off the switch and its words cancels a press, and the clock runs on" {
  set_time_limit(120s)
  tab = open_tab("/")
  tab.resize(1440, 900)
  tab.click("Play")
  Hand.mouse.press(tab, switch)
  wait(1s)
  tab.point_at(css("#outlook-title"), 5.0, 5.0)
  tab.pointer_up()
  expect clock_is_running(tab) and tab.is_checked(switch) and saved_overrides(tab).is_empty()
}

// Each override since the first `skipped`, with the time that it counts from.
fn saved_since(tab: BrowserTab, skipped: Int) -> List<(Text, Override)> {
  saved_entries(tab)[skipped..].map(entry => (words.moment(entry.minute), entry.override))
}

// Her window, once it has shown a few steps at 16×, and the one that has the clock.
fn play_fast_beside(hers: BrowserTab, is_own_clock: Bool) -> BrowserTab {
  playing = if is_own_clock { hers } else { open_tab("/") }
  playing.click("16×")
  playing.click("Play")
  wait(130ms)
  playing
}

test "any press counts once, from the minute that her window showed all through it" {
  set_time_limit(120s)
  (hand, is_own_clock) = (each(Hand.all), each(true, false))
  (control, wanted) = each<(Text, Override)>(
    ("Pick cage 2", :pick(2)),
    ("Lend Dev for an hour", :lend(:dev)),
    ("Protect them", :protect(true)),
    (switch, :protect(true)),
    (if hand == :space_bar { switch } else { switch_words }, :protect(true)),
  )

  // This brings up the notice.
  tab = open_tab("/")
  tab.resize(1440, 900)
  tab.click(switch)
  tab.type("Refund margin in hours", "8")

  playing = play_fast_beside(tab, is_own_clock)
  seen = tab.texts(css("time"))
  hand.press(tab, control)
  wait(260ms)
  expect tab.texts(css("time")) == seen
  hand.let_go(tab)
  wait(130ms)
  expect saved_since(tab, 2) == [(seen[0], wanted)]
  for window in [tab, playing] {
    expect window.is_visible(if is_own_clock { "Pause" } else { "Play" })
    expect (window.texts(css("time")) == seen) == not is_own_clock
  }
}

test "a drag counts once, from the minute that her window shows as the pick or the margin moves" {
  set_time_limit(120s)
  is_own_clock = each(true, false)
  (slider, heading) = ("Refund margin in hours", css(".section-picked h3"))
  (grip, (target, x), wanted) = each<(Text, (Text, F64), Override)>(
    ("Move Cage 10", (heading, 10.0), :move_pick(10, 9)),
    (css("[data-cage='10'] .wire-cage"), (heading, 10.0), :move_pick(10, 9)),
    (slider, (slider, 184.0), :margin(8)),
  )

  tab = open_tab("/")
  tab.resize(1440, 900)
  for cage in [9, 10] { tab.click("Pick cage {cage}") }

  (if is_own_clock { tab } else { open_tab("/") }).click("Play")
  tab.point_at(grip, 8.0, 12.0)
  tab.pointer_down()
  let_clock_run(10)
  seen = tab.texts(css("time"))
  tab.point_at(target, x, 5.0)
  tab.pointer_up()
  wait(1s)
  expect saved_since(tab, 2) == [(seen[0], wanted)]
}

test "a press on the switch's words counts, though the pointer slips across a letter" {
  set_time_limit(120s)
  tab = open_tab("/")
  tab.resize(1440, 900)
  tab.point_at(switch_words, 68.0, 10.0)
  tab.pointer_down()
  tab.point_at(switch_words, 76.0, 10.0)
  tab.pointer_up()
  expect saved_overrides(tab) == [:protect(false)]
}

test "a press does what a click does, so long as it stays on its control" {
  set_time_limit(120s)
  control = each<Text>(switch_words, "Lend Dev for an hour", "Pick cage 2", "Cage 2")
  (from, to) = each((0.1, 0.9), (0.9, 0.1))
  (clicked, tab) = (open_tab("/", browser: "another"), open_tab("/"))
  clicked.click(control)
  tab.resize(1440, 900)
  box = tab.bounding_box(control)
  tab.point_at(control, from * box.width, box.height / 2.0)
  tab.pointer_down()
  tab.point_at(control, to * box.width, box.height / 2.0)
  tab.pointer_up()
  expect outcome(tab) == outcome(clicked)
}
