import test_tabs { css, open_tab, wait }
import ./pages { let_clock_run }

with test_tabs

test "the keys that the help lists do what it says" {
  tab = open_tab("/")
  tab.press("n")
  tab.press("p")
  let_clock_run(5)
  tab.press("p")
  wait(5s)
  expect tab.texts(css("time")) == ["Day 2, 08:05"]
  tab.press("?")
  expect tab.is_visible("Three rules that you can't override")
  tab.press("n")
  tab.click("Close")
  expect tab.count(css("dialog")) == 0 and tab.texts(css("time")) == ["Day 2, 08:05"]
}

test "the help says how oldest-first is run" {
  tab = open_tab("/")
  tab.click("How it works")
  expect tab.texts(css(".oldest-first li")) == [
    "Open a parcel from the oldest cage, if any of its own deadlines is tight at a margin of 0.",
    "Clean, if 16 or more pairs wait for cleaning.",
    "Pair, if 4 or more wait for pairing.",
    "Open a parcel from the oldest cage.",
    "Clean.",
    "Pair.",
  ]
}

test "the help says when cages are rushed, and what the switch does" {
  tab = open_tab("/")
  tab.click("How it works")
  for words in [
    "your margin plus 20 minutes",
    "arrive already at risk",
    "“Protect refunds” is on",
  ] {
    expect tab.has_text(css("dialog"), words)
  }
}

test "the help says what lending does, and that refunds come first" {
  tab = open_tab("/")
  tab.click("How it works")
  for words in ["“Lend 1h” sends a worker to packing", "Nobody is away while a cage is overdue"] {
    expect tab.has_text(css("dialog"), words)
  }
}

test "a letter typed in a worker's menu isn't a shortcut" {
  tab = open_tab("/")
  tab.press_in("Post Ana", "p")
  expect tab.is_visible("Play")
}

test "holding N down skips one day" {
  tab = open_tab("/")
  tab.key_down("n")
  for _ in 0..2 { tab.key_repeat("n") }

  tab.key_up("n")
  expect tab.texts(css("time")) == ["Day 2, 08:00"]
}

test "holding any shortcut down does just what pressing it does" {
  (key, tab) = (each(commands).keys, open_tab("/"))
  tab.key_down(key)
  pressed = tab.screen()
  tab.key_repeat(key)
  expect tab.screen() == pressed
}
