import test_tabs { BrowserTab, css, open_tab, wait }
import ./rules/clock
import ./rules/overrides { Override }
import ./rules/trial { Trial }
import ./views/pages { let_clock_run, open_at, play_for, saved_overrides, scroll_down, top_of }
import ./views/words

with test_tabs

test "the focus stays on a cage that the clock moves to another heading" {
  set_time_limit(120s)
  tab = open_tab("/")
  tab.press_in("Pick cage 13", "p")
  let_clock_run(15)
  expect tab.texts(css("time")) == ["Day 1, 08:15"]
  expect tab.is_visible(css(".section-by_value [data-cage='13']"))
    and tab.is_focused("Pick cage 13")
  tab.press("enter")
  expect saved_overrides(tab) == [:pick(13)]
}

// Cage 17 then has no shortage to fill, and isn't among the first five of those.
fn follow_cage_17_into_the_fold() -> BrowserTab {
  tab = open_tab("/")
  play_for(tab, 165)
  tab.press_in("Pick cage 17", "p")
  let_clock_run(5)
  tab.press("p")
  expect tab.texts(css("time")) == ["Day 1, 10:50"]
  tab
}

test "a folded list shows the cage that has the focus" {
  set_time_limit(120s)
  tab = follow_cage_17_into_the_fold()
  expect tab.texts(css(".section-no_shortage .name b"))[5..] == ["Cage 17"]
  expect tab.is_focused("Pick cage 17")
}

fn place_on_page(tab: BrowserTab) -> F64 { top_of(tab, css("#floor-title")) }

test "a cage's button has the focus for as long as it lasts, and no other gets it afterward" {
  set_time_limit(120s)
  is_own_clock = each(true, false)

  // Cage 1 is held until it's overdue, and cage 9 is the first of two picks.
  (cage, button) = each(
    (17, "Cage 17"),
    (2, "Hold back cage 2"),
    (1, "Cage 1"),
    (1, "Pick cage 1"),
    (9, "Pick cage 9"),
    (9, css(".section-picked li:has([data-cage='9']) button:not(.cage-row *)")),
  )
  var trial = Trial(1)
  overrides: List<Override> = [:protect(false), :hold(1), :pick(9), :pick(10)]
  for override in overrides { trial.apply(override) }

  tab = open_at(trial.log())
  tab.resize(1440, 900)
  playing = if is_own_clock { tab } else { open_tab("/") }
  playing.click("16×")
  tab.focus(button)
  scroll_down(tab, place_on_page(tab) + 200.0)
  place = place_on_page(tab)

  var has_button = true
  while has_button and trial.now() < clock.day + 2 * clock.hour {
    playing.press("p")
    wait(126ms)
    if playing.is_visible("Pause") { playing.press("p") }
    _ = trial.run_until_warned(trial.now() + 20)
    expect tab.texts(css("time")) == [words.moment(trial.now())]

    line = trial.dock(:yours).plan().queue.first_where(line => line.cage.id == cage)
    has_button = line is some(found) and (found.lane != :overdue or button == "Cage {cage}")
    expect if has_button { tab.is_focused(button) } else { tab.count(css(".sections :focus")) == 0 }
    expect (place_on_page(tab) - place).abs() < 1.0
  }
}

test "a cage that's shown for its focus stays through its sheet and a press, and then folds away" {
  set_time_limit(120s)
  tab = follow_cage_17_into_the_fold()
  tab.press("shift+tab")
  tab.press("enter")
  tab.press("escape")
  wait(100ms)
  expect tab.is_focused("Cage 17")

  // This takes the focus, and is just below the cage.
  tab.hover(css(".fold"))
  tab.pointer_down()
  wait(100ms)
  tab.pointer_up()
  tab.press_in("Show fewer", "enter")
  wait(100ms)
  expect not tab.is_visible("Cage 17")
}

test "the focus comes back from a cage's sheet, though another window has moved that cage" {
  set_time_limit(120s)
  (tab, other) = (open_tab("/"), open_tab("/"))
  tab.press_in("Cage 17", "enter")
  play_for(other, 170)
  tab.press("escape")
  wait(100ms)
  expect tab.is_focused("Cage 17")
}
