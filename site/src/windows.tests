// Two windows that play the same season. A test's tabs hear each other at once, so a window that
// hasn't heard yet is one in another browser, and what it saves is copied over.
import test_tabs { BrowserTab, css, open_blank_tab, open_tab, wait }
import ./rules/overrides { Override, Station }
import ./rules/season { SeasonNumber }
import ./rules/trial { Trial }
import ./views/pages { let_clock_run, play_for, saved_log, saved_overrides, start_season }
import ./views/words

with test_tabs

type Move =
  | next_day
  | play_ten_minutes
  | pick
  | post_ana_elsewhere
  | two_overrides
  | start(SeasonNumber)
  | reload

// Makes the move on the page, and in `alone`, which is the season as one window would have it.
fn make_move(move: Move, tab: BrowserTab, edit alone: Trial) {
  match move {
    :next_day => {
      tab.click("Next day")
      alone.run_until((alone.now() / 480 + 1) * 480)
    }
    :play_ten_minutes => {
      play_for(tab, 10)
      alone.run_until(alone.now() + 10)
    }
    :pick => {
      tab.click("Pick cage 2")
      alone.apply(:pick(2))
    }
    :post_ana_elsewhere => {
      is_cleaning = alone.dock(:yours).overrides.posts.get(:ana) == Station.cleaning
      station = if is_cleaning { Station.pairing } else { Station.cleaning }
      tab.type("Post Ana", station.title)
      alone.apply(:post(:ana, station))
    }
    :two_overrides => {
      tab.type("Post Ana", "Pairing")
      tab.click("Protect refunds")
      alone.apply(:post(:ana, :pairing))
      alone.apply(:protect(false))
    }
    :start(number) => {
      start_season(tab, number)
      alone = Trial(number)
    }
    :reload => tab.reload()
  }
}

test "any move in one tab, and then any in another, add up to one season" {
  set_time_limit(120s)
  moves: List<Move> = [:next_day, :play_ten_minutes, :post_ana_elsewhere, :reload, :start(2)]
  (opener, tabs) = (each(moves), [open_tab("/"), open_tab("/")])
  var alone = Trial(1)
  for answer in moves {
    for at, move in [opener, answer] {
      make_move(move, tabs[at], edit alone)
      expect saved_log(tabs[0]) == alone.log()
      cages = alone.dock(:yours).plan().queue.map(line => "Cage {line.cage.id}")
      for tab in tabs {
        if tab.count(css(".fold[aria-expanded=false]")) > 0 { tab.press_in(css(".fold"), "enter") }
        expect tab.is_visible("Season {alone.number}")
        expect tab.texts(css("time")) == [words.moment(alone.now())]
        expect tab.texts(css(".name b")) == cages
      }
    }
  }
}

// What a window saves in these many minutes of play.
fn saves_in(tab: BrowserTab, minutes: Int) -> List<(Text, Text?)> {
  before = Map.of(tab.stored_keys(:local), key => (key, tab.stored(:local, key) else ""))
  play_for(tab, minutes)
  tab.stored_keys(:local)
    .map(key => (key, tab.stored(:local, key)))
    .filter(((key, text)) => before.get(key) != text)
}

test "a loan survives the save of a window that was playing, and hadn't heard of it" {
  set_time_limit(120s)
  late_saves = saves_in(open_tab("/", browser: "unaware"), 20)
  (first, second) = (open_tab("/"), open_tab("/"))
  first.click("Play")
  second.click("Lend Dev for an hour")
  for (key, text) in late_saves { second.store(:local, key, text) }

  wait(1s)
  expect saved_overrides(second) == [:lend(:dev)]
  for is_reloaded in [false, true] {
    for tab in [first, second] {
      if is_reloaded { tab.reload() }
      expect tab.is_visible("Call Dev back") and tab.is_visible("Play")
      expect tab.texts(css("time")) == ["Day 1, 08:00"]
    }
  }
}

fn dock_in(tab: BrowserTab) -> (List<Text>, List<Override>) {
  (tab.texts(css("time, #play, .name b, .in-hand")), saved_overrides(tab))
}

test "whatever she does is as she left it, after a late save by another window's clock" {
  set_time_limit(120s)
  move = each<Move>(:pick, :two_overrides, :start(1), :start(2), :next_day)

  // An override or a new season doesn't need its window to stay open and put the save right.
  closes_at_once = move != :next_day and each(false, true)
  (unaware, hers) = (open_tab("/", browser: "unaware"), open_tab("/"))
  for tab in [unaware, hers] { play_for(tab, 5) }

  var alone = Trial.replay(saved_log(hers))
  late_saves = saves_in(unaware, 10)
  make_move(move, hers, edit alone)
  wanted = dock_in(hers)
  if closes_at_once { hers.close() }
  later = open_blank_tab()
  for (key, text) in late_saves { later.store(:local, key, text) }

  later.visit("/")
  expect dock_in(later) == wanted and saved_log(later) == alone.log()
  if not closes_at_once { expect dock_in(hers) == wanted }
}

test "an override in another window during her press is kept along with hers" {
  set_time_limit(120s)
  (hers, other) = (open_tab("/"), open_tab("/"))
  hers.hover("Pick cage 2")
  hers.pointer_down()
  other.press_in("Hold back cage 17", "enter")
  hers.pointer_up()
  expect saved_overrides(hers) == [:hold(17), :pick(2)] and dock_in(hers) == dock_in(other)
}

test "a press on a cage doesn't reach a season that another window has started meanwhile" {
  set_time_limit(120s)
  (hers, other) = (open_tab("/"), open_tab("/"))
  hers.hover("Pick cage 2")
  hers.pointer_down()
  start_season(other, 2)
  hers.pointer_up()
  expect saved_overrides(hers).is_empty() and hers.is_visible("Season 2")
}

test "a window that's taken back to the minute of her override keeps its list unfolded" {
  set_time_limit(120s)
  (hers, playing) = (open_tab("/"), open_tab("/"))
  playing.click("Show 1 more")
  playing.click("Play")
  hers.hover("Lend Dev for an hour")
  hers.pointer_down()
  let_clock_run(10)
  expect playing.texts(css("time")) == ["Day 1, 08:10"]
  hers.pointer_up()
  expect playing.texts(css("time")) == ["Day 1, 08:00"] and playing.is_visible("Show fewer")
}

test "once the browser's data is cleared, a window that was left open doesn't undo a new override" {
  set_time_limit(120s)
  left_open = open_tab("/")
  left_open.type("Post Ana", "Pairing")
  left_open.click("Protect refunds")
  for key in left_open.stored_keys(:local) { left_open.store(:local, key, none) }

  fresh = open_tab("/")
  fresh.click("Lend Dev for an hour")
  expect saved_overrides(fresh) == [:lend(:dev)] and dock_in(left_open) == dock_in(fresh)
}

test "her overrides stay in her window while nothing more can be saved" {
  tab = open_tab("/")
  tab.click("Pick cage 2")
  tab.set_storage_full(true)
  tab.click("Lend Dev for an hour")
  play_for(tab, 10)
  expect tab.is_visible("Call Dev back") and tab.texts(css("time")) == ["Day 1, 08:10"]
  tab.set_storage_full(false)
  play_for(tab, 5)
  expect saved_overrides(tab) == [:pick(2), :lend(:dev)]
}
