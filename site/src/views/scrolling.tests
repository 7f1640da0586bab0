// The page stays where she has scrolled it.
import test_tabs { BrowserTab, css, open_tab, wait }
import ./pages { click_here, let_clock_run, saved_overrides, scroll_down, top_of }

with test_tabs

fn open_scrolled(pixels: F64) -> BrowserTab {
  tab = open_tab("/")
  tab.resize(1440, 900)
  scroll_down(tab, pixels)
  tab
}

test "a click lends the worker that the pointer was resting on" {
  set_time_limit(120s)
  tab = open_scrolled(400.0)
  tab.hover("Lend Chi for an hour")
  tab.press("p")
  let_clock_run(15)
  expect tab.texts(css("time")) == ["Day 1, 08:15"]
  click_here(tab)
  expect saved_overrides(tab) == [:lend(:chi)]
}

fn expect_still_until_half_past_eleven(tab: BrowserTab, target: Str) {
  top = top_of(tab, target)
  tab.press("p")
  wait(100ms)
  for _ in 0..42 {
    wait(500ms)
    expect (top_of(tab, target) - top).abs() < 1.0
  }

  expect tab.texts(css("time")) == ["Day 1, 11:30"]
}

test "the shelf stays still while the clock runs" {
  set_time_limit(120s)
  expect_still_until_half_past_eleven(open_scrolled(900.0), css(".shelf"))
}

test "on a phone, the workers stay still while the clock runs" {
  set_time_limit(120s)
  tab = open_tab("/")
  tab.resize(360, 740)
  scroll_down(tab, top_of(tab, css("#floor-title")) - 120.0)
  expect_still_until_half_past_eleven(tab, css("#floor-title"))
}

test "a second press on the same spot of the shelf stops finding that size" {
  set_time_limit(120s)
  tab = open_scrolled(900.0)
  tab.hover(css("[data-sku=sandal-40]"))
  click_here(tab)
  expect tab.has_text(css(".search"), "labeled Sandal 40")
  wait(1s)
  click_here(tab)
  expect tab.count(css(".search")) == 0
}

type QueueChange = clock | next_day | other_window | finding | unfolding | keyboard

// None of these goes to a control, since that would scroll the page.
fn make_change(change: QueueChange, tab: BrowserTab, other: BrowserTab) {
  match change {
    :clock => {
      tab.press("p")
      let_clock_run(30)
      tab.press("p")
    }
    :next_day => tab.press("n")
    :other_window => other.press_in(css(".section-no_shortage li:first-child [id^=pick]"), "enter")
    :finding => tab.fire_event(css("[data-sku=sandal-40]"), "click")
    :unfolding => tab.fire_event(css(".fold"), "click")
    :keyboard => tab.press("enter")
  }

  wait(100ms)
}

// The top bar covers this much of the window.
const top_bar_height = 72.0

test "no change in the queue moves the other panels, in any layout and wherever she has scrolled" {
  set_time_limit(120s)
  ((width, height), heading_top) = (each((1440, 900), (1000, 1400), (360, 740)), each(360, -450))
  (other, tab) = (open_tab("/"), open_tab("/"))
  tab.resize(width, height)
  tab.focus("Hold back cage 2")
  scroll_down(tab, top_of(tab, css("#floor-title")) - F64(heading_top))

  // The last two panels grow, so those below the first that's in view may be pushed down.
  panels = css(".beside > .panel")
  before = tab.bounding_boxes(panels)
  watched = before.find_where(box => box.y + box.height > top_bar_height) else panic("one shows")
  changes: List<QueueChange> = [
    :keyboard, :finding, :finding, :clock, :other_window, :next_day, :unfolding,
  ]
  for change in changes {
    queue = tab.texts(css(".queue"))
    make_change(change, tab, other)
    expect tab.texts(css(".queue")) != queue
    moved = tab.bounding_boxes(panels)[watched].y - before[watched].y
    expect (change, moved.abs() < 1.0) == (change, true)
  }
}
