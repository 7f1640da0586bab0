// Two windows that save at nearly the same moment. A test's tabs hear each other at once, so the
// window that hasn't heard yet is one in another browser, and what it saves is copied over.
import test_tabs { BrowserTab, css, open_blank_tab, open_tab, wait }
import ./rules/overrides { Override }
import ./views/pages { let_clock_run, play_for, saved_overrides, start_season }

with test_tabs

// What a window saves in these many minutes of play.
fn saves_in(tab: BrowserTab, minutes: Int) -> List<(Text, Text?)> {
  before = Map.of(tab.stored_keys(:local), key => (key, tab.stored(:local, key) else ""))
  play_for(tab, minutes)
  tab.stored_keys(:local)
    .map(key => (key, tab.stored(:local, key)))
    .filter(((key, text)) => before.get(key) != text)
}

test "a loan survives the save of a window that was playing, and hadn't heard of it" {
  set_time_limit(120s)
  late_saves = saves_in(open_tab("/", browser: "unaware"), 20)
  (first, second) = (open_tab("/"), open_tab("/"))
  first.click("Play")
  second.click("Lend Dev for an hour")
  for (key, text) in late_saves { second.store(:local, key, text) }

  wait(1s)
  expect saved_overrides(second) == [:lend(:dev)]
  for is_reloaded in [false, true] {
    for tab in [first, second] {
      if is_reloaded { tab.reload() }
      expect tab.is_visible("Call Dev back") and tab.is_visible("Play")
      expect tab.texts(css("time")) == ["Day 1, 08:00"]
    }
  }
}

type Move = pick | two_overrides | start_again | start_another | next_day

fn Move.make(self, tab: BrowserTab) {
  match self {
    :pick => tab.click("Pick cage 2")
    :two_overrides => {
      tab.type("Post Ana", "Pairing")
      tab.click("Protect refunds")
    }
    :start_again => start_season(tab, 1)
    :start_another => start_season(tab, 2)
    :next_day => tab.click("Next day")
  }
}

fn dock_in(tab: BrowserTab) -> (List<Text>, List<Override>) {
  (tab.texts(css("time, #play, .name b, .in-hand")), saved_overrides(tab))
}

test "whatever she does is as she left it, after a late save by another window's clock" {
  set_time_limit(120s)
  move = each(Move.all)

  // An override or a new season doesn't need its window to stay open and put the save right.
  closes_at_once = move != :next_day and each(false, true)
  (unaware, hers) = (open_tab("/", browser: "unaware"), open_tab("/"))
  for tab in [unaware, hers] { play_for(tab, 5) }

  late_saves = saves_in(unaware, 10)
  move.make(hers)
  wanted = dock_in(hers)
  if closes_at_once { hers.close() }
  later = open_blank_tab()
  for (key, text) in late_saves { later.store(:local, key, text) }

  later.visit("/")
  expect dock_in(later) == wanted
  if not closes_at_once { expect dock_in(hers) == wanted }
}

test "an override in another window during her press is kept along with hers" {
  set_time_limit(120s)
  (hers, other) = (open_tab("/"), open_tab("/"))
  hers.hover("Pick cage 2")
  hers.pointer_down()
  other.press_in("Hold back cage 17", "enter")
  hers.pointer_up()
  expect saved_overrides(hers) == [:hold(17), :pick(2)] and dock_in(hers) == dock_in(other)
}

test "a press on a cage doesn't reach a season that another window has started meanwhile" {
  set_time_limit(120s)
  (hers, other) = (open_tab("/"), open_tab("/"))
  hers.hover("Pick cage 2")
  hers.pointer_down()
  Move.start_another.make(other)
  hers.pointer_up()
  expect saved_overrides(hers).is_empty() and hers.is_visible("Season 2")
}

test "a window that's taken back to the minute of her override keeps its list unfolded" {
  set_time_limit(120s)
  (hers, playing) = (open_tab("/"), open_tab("/"))
  playing.click("Show 1 more")
  playing.click("Play")
  hers.hover("Lend Dev for an hour")
  hers.pointer_down()
  let_clock_run(10)
  expect playing.texts(css("time")) == ["Day 1, 08:10"]
  hers.pointer_up()
  expect playing.texts(css("time")) == ["Day 1, 08:00"] and playing.is_visible("Show fewer")
}

test "once the browser's data is cleared, a window that was left open doesn't undo a new override" {
  set_time_limit(120s)
  left_open = open_tab("/")
  Move.two_overrides.make(left_open)
  for key in left_open.stored_keys(:local) { left_open.store(:local, key, none) }

  fresh = open_tab("/")
  fresh.click("Lend Dev for an hour")
  expect saved_overrides(fresh) == [:lend(:dev)] and dock_in(left_open) == dock_in(fresh)
}

test "her overrides stay in her window while nothing more can be saved" {
  tab = open_tab("/")
  tab.click("Pick cage 2")
  tab.set_storage_full(true)
  tab.click("Lend Dev for an hour")
  play_for(tab, 10)
  expect tab.is_visible("Call Dev back") and tab.texts(css("time")) == ["Day 1, 08:10"]
  tab.set_storage_full(false)
  play_for(tab, 5)
  expect saved_overrides(tab) == [:pick(2), :lend(:dev)]
}
