import json
import test_tabs { BrowserTab, css, open_blank_tab, open_tab, wait }
import ./rules/overrides { Station, Worker }
import ./views/words

with test_tabs

test "a reload comes back to the same moment, paused, with her overrides" {
  tab = open_tab("/")
  tab.click("Hold back cage 17")
  tab.click("Next day")
  tab.click("Play")
  wait(1100ms)
  tab.type("Post Dev", "Cleaning")
  (figures, queue) = (tab.texts(css(".figure")), tab.texts(css(".cage-row")))
  tab.reload()
  wait(5s)
  expect tab.texts(css("time")) == ["Day 2, 08:10"] and tab.value("Post Dev") == "cleaning"
  expect tab.texts(css(".figure")) == figures and tab.texts(css(".cage-row")) == queue
}

test "a finished season reloads to its result, and a new one replaces it" {
  set_time_limit(120s)
  tab = open_tab("/")
  tab.click("Finish season")
  tab.reload()
  tab.click("Next season")
  tab.reload()
  expect tab.is_visible("Season 2") and tab.texts(css("time")) == ["Day 1, 08:00"]
}

test "a saved season that can't be read gives way to the first" {
  tab = open_tab("/")
  tab.store(:local, "season", each("nonsense", `{"season": 0, "minute": 60}`))
  tab.reload()
  expect tab.is_visible("Season 1") and tab.texts(css("time")) == ["Day 1, 08:00"]
}

test "two tabs play apart, and a reload takes up the one that moved last" {
  (first, second) = (open_tab("/"), open_tab("/"))
  first.click("Pick cage 13")
  second.click("Next day")
  expect first.texts(css("time")) == ["Day 1, 08:00"] and first.count(css(".lane-picked")) == 1
  first.reload()
  expect first.texts(css(".cage-row")) == second.texts(css(".cage-row"))
}

test "a press in a tab that was left open doesn't wipe out what she has done in another" {
  (playing, left_open) = (open_tab("/"), open_tab("/"))
  playing.type("Post Dev", "Cleaning")
  playing.click("Next day")
  left_open.type("Post Ana", "Pairing")
  playing.reload()
  expect playing.texts(css("time")) == ["Day 2, 08:00"]
  expect playing.value("Post Dev") == "cleaning" and playing.value("Post Ana") == "pairing"
}

type Move = next_day | play_ten_minutes | post(Worker, Station) | start(SeasonNumber) | reload

// Makes the same move on the page and in `alone`.
fn make_move(move: Move, tab: BrowserTab, edit alone: Trial) {
  match move {
    :next_day => {
      tab.click("Next day")
      alone.run_until((alone.now() / 480 + 1) * 480)
    }
    :play_ten_minutes => {
      tab.click("Play")
      wait(1100ms)
      tab.click("Pause")
      alone.run_until(alone.now() + 10)
    }
    :post(worker, station) => {
      tab.type("Post {worker.title}", station.title)
      if alone.dock(:yours).overrides.posts.get(worker) != station {
        alone.apply(:post(worker, station))
      }
    }
    :start(number) => {
      tab.click("Season {alone.number}")
      tab.type(css("dialog input"), "{number}")
      tab.click("Start")
      alone = Trial(number)
    }
    :reload => tab.reload()
  }
}

test "moves in either of two tabs add up to one season" (moves: [(Bool, Move); 5]) {
  set_time_limit(120s)
  (first, second) = (open_tab("/"), open_tab("/"))
  var alone = Trial(1)
  for (is_in_first, move) in moves {
    make_move(move, if is_in_first { first } else { second }, edit alone)
    expect json.decode<Log>(first.stored(:local, "season") else "\{}") == alone.log()
    for tab in [first, second] {
      expect tab.texts(css("time")) == [words.moment(alone.now())]
      expect tab.texts(css(".name b"))
        == alone.dock(:yours).plan().queue.map(line => "Cage {line.cage.id}")
    }
  }
}
