// A press does what was under her hand when it began.
import test_tabs { BrowserTab, css, open_tab, wait }
import ../rules/overrides { Override }
import ./pages { saved_overrides }

with test_tabs

// Cage 17 overtakes cage 2 at 08:15.
fn press_from_ten_past_eight(button: Str) -> BrowserTab {
  tab = open_tab("/")
  tab.resize(1440, 900)
  tab.click("Play")
  wait(1100ms)
  expect tab.texts(css("time")) == ["Day 1, 08:10"]
  tab.hover(button)
  tab.pointer_down()
  wait(1s)
  tab
}

fn clock_is_running(tab: BrowserTab) -> Bool {
  wait(500ms)
  before = tab.texts(css("time"))
  wait(500ms)
  tab.texts(css("time")) != before
}

test "a slow press picks or holds the cage that it began on, and the clock runs on" {
  set_time_limit(120s)
  (button, wanted) = each(("Pick cage 2", Override.pick(2)), ("Hold back cage 2", Override.hold(2)))
  tab = press_from_ten_past_eight(button)
  tab.pointer_up()
  expect saved_overrides(tab) == [wanted] and clock_is_running(tab)
}

test "sliding off the queue cancels a press, and the clock runs on" {
  set_time_limit(120s)
  tab = press_from_ten_past_eight("Pick cage 2")
  tab.point_at(css("#floor-title"), 5.0, 5.0)
  tab.pointer_up()
  expect saved_overrides(tab).is_empty() and clock_is_running(tab)
}

type Hand = mouse | finger | space_bar

fn Hand.press(self, tab: BrowserTab, button: Str) {
  match self {
    :mouse => {
      tab.hover(button)
      tab.pointer_down()
    }
    :finger => tab.finger_down(button, 5.0, 5.0)
    :space_bar => {
      tab.focus(button)
      tab.key_down("space")
    }
  }
}

fn Hand.let_go(self, tab: BrowserTab) {
  match self {
    :mouse => tab.pointer_up()
    :finger => tab.finger_up()
    :space_bar => tab.key_up("space")
  }
}

fn open_with_dev_lent(browser: Str) -> BrowserTab {
  tab = open_tab("/", browser: browser)
  tab.resize(1440, 900)
  tab.click("Lend Dev for an hour")
  tab
}

fn outcome(tab: BrowserTab) -> (List<Override>, List<Text>) {
  (saved_overrides(tab), tab.texts(css("dialog h2")))
}

test "a slow press does what a click on the paused dock does, whichever window has the clock" {
  set_time_limit(120s)
  (hand, is_own_clock) = (each(Hand.all), each(true, false))

  // In 80 minutes, these cages change place or heading, and Dev comes back.
  button = each("Pick cage 13", "Hold back cage 2", "Cage 2", "Call Dev back")
  (paused, tab) = (open_with_dev_lent("another"), open_with_dev_lent("hers"))
  paused.click(button)

  playing = if is_own_clock { tab } else { open_tab("/", browser: "hers") }
  playing.click("16×")
  playing.click("Play")
  hand.press(tab, button)
  wait(510ms)
  hand.let_go(tab)
  wait(100ms)
  expect outcome(tab) == outcome(paused)
}

type Ending = slide_off | finger_interrupted | space_bar_left

test "the clock runs on after a press that ends with no click, whichever window has it" {
  set_time_limit(120s)
  (ending, is_own_clock) = (each(Ending.all), each(true, false))
  tab = open_tab("/")
  (if is_own_clock { tab } else { open_tab("/") }).click("Play")
  match ending {
    :slide_off => {
      Hand.mouse.press(tab, "Pick cage 2")
      tab.point_at("Pick cage 17", 5.0, 5.0)
      tab.pointer_up()
    }
    :finger_interrupted => {
      Hand.finger.press(tab, "Pick cage 2")
      tab.cancel_touch()
    }
    :space_bar_left => {
      Hand.space_bar.press(tab, "Pick cage 2")
      tab.press("tab")
      tab.key_up("space")
    }
  }

  expect clock_is_running(tab) and saved_overrides(tab).is_empty()
}
