import test_tabs { BrowserTab, css, open_tab }
import ../rules/catalog { skus }
import ../rules/clock
import ../rules/trial { Trial }
import ./pages { finish_season, let_clock_run, open_on_day }

with test_tabs

test "the queue lists every cage, by value" {
  tab = open_tab("/")
  tab.click("Show 1 more")
  expect tab.is_visible("149 parcels in 18 cages") and tab.count(css(".wire-cage .parcel")) == 149
  expect tab.texts(css(".section-by_value .name b"))[..4]
    == ["Cage 2", "Cage 17", "Cage 10", "Cage 9"]
  expect tab.texts(css(".place")) == List.filled_by(18, at => "{at + 1}")
}

fn cages_under(tab: BrowserTab, section: Section) -> List<Int> {
  names = tab.texts(css(".section-{section.name} .name b"))
  names.map(name => name.replace("Cage ", "").to_int() else panic("it's a number"))
}

test "cages with no shortage to fill come after those by value, and before those held back" {
  tab = open_tab("/")
  expect cages_under(tab, :by_value).size == 12
  expect cages_under(tab, :no_shortage) == [1, 3, 8, 13, 15]
  tab.click("Hold back cage 3")
  expect tab.texts(css(".section h3 small")) == [
    "Most dollars for each parcel first.",
    "Opened oldest first, for their refunds.",
    "Opened last, unless they're rushed for their refunds.",
  ]

  for cage in [1, 8, 13, 15, 16] {
    expect tab.has_text(css(".sections"), "No shortage to fill")
    tab.press_in("Hold back cage {cage}", "enter")
  }

  expect not tab.has_text(css(".sections"), "No shortage to fill")
}

test "on day 7, nothing is short, and a wider margin rushes more cages" {
  set_time_limit(120s)
  tab = open_on_day(7)
  expect tab.is_visible("228 parcels in 38 cages")
  expect cages_under(tab, :rushed).is_empty() and cages_under(tab, :by_value).is_empty()
  expect cages_under(tab, :no_shortage) == [58, 59, 60, 61, 62] and tab.is_visible("Show 33 more")
  tab.type("Refund margin in hours", "2")
  expect cages_under(tab, :rushed).is_empty()
  tab.type("Refund margin in hours", "3")
  expect cages_under(tab, :rushed) == [58, 59]
    and tab.has_text(css(".sections"), "Rushed for refunds")
  expect tab.texts(css(".section-rushed .value")) == ["$0", "$0"]
  tab.type("Refund margin in hours", "8")
  expect cages_under(tab, :rushed) == [58, 59, 60, 61, 62]
  expect cages_under(tab, :no_shortage).is_empty()
  tab.click("Show 33 more")
  expect cages_under(tab, :rushed) == List.filled_by(38, at => 58 + at)
}

test "a rushed pick returns to its place among her picks once the rush ends" {
  set_time_limit(120s)
  tab = open_on_day(7)
  for cage in [61, 58, 60] { tab.press_in("Pick cage {cage}", "enter") }

  tab.type("Refund margin in hours", "3")
  expect cages_under(tab, :rushed) == [58, 59] and cages_under(tab, :picked) == [61, 60]
  tab.type("Refund margin in hours", "0")
  expect cages_under(tab, :rushed).is_empty() and cages_under(tab, :picked) == [61, 58, 60]
}

test "the rushed cages fold separately from those with no shortage to fill" {
  set_time_limit(120s)
  tab = open_on_day(9)
  expect tab.texts(css(".fold")) == ["Show 10 more", "Show 16 more"]
  tab.press_in("Show 10 more", "enter")
  expect cages_under(tab, :rushed) == List.filled_by(15, at => 81 + at)
  expect tab.texts(css(".fold")) == ["Show fewer", "Show 16 more"]
  tab.press_in("Show 16 more", "enter")
  tab.press_in(css(".section-rushed .fold"), "enter")
  expect tab.texts(css(".fold")) == ["Show 10 more", "Show fewer"]

  // The cage that has the keyboard's focus stays, until its own list's button is pressed.
  tab.press_in("Hold back cage 110", "enter")
  tab.press_in("Show fewer", "enter")
  tab.press_in("Hold back cage 110", "enter")
  tab.press_in("Show 10 more", "enter")
  expect cages_under(tab, :no_shortage) == [96, 97, 98, 99, 100, 110]
}

test "each cage gives its source, and the trust that her dock has learned for it" {
  set_time_limit(120s)
  tab = open_on_day(7)
  expect tab.texts(css("[data-cage='58'] .source")) == ["Mail, 61% trusted"]
  expect tab.texts(css("[data-cage='59'] .source")) == ["Stores, 92% trusted"]
  expect tab.count(css(".source")) == tab.count(css(".cage-row"))
}

test "folding hides all but five cages, and changes no number and nothing that's saved" {
  tab = open_tab("/")
  saved = tab.stored(:local, "season")
  expect tab.is_visible("149 parcels in 18 cages") and not tab.is_visible("Cage 16")
  tab.press_in("Show 1 more", "enter")
  expect cages_under(tab, :no_shortage) == [1, 3, 8, 13, 15, 16] and tab.is_focused("Show fewer")
  expect tab.texts(css("[data-cage='16'] .place")) == ["18"]
  tab.press("enter")
  expect cages_under(tab, :no_shortage) == [1, 3, 8, 13, 15] and tab.is_focused("Show 1 more")
  expect tab.stored(:local, "season") == saved
}

test "a cage that comes after the fold keeps its number" {
  tab = open_tab("/")
  tab.click("Next day")
  tab.click("Hold back cage 8")
  expect tab.texts(css(".place"))[3..] == ["4", "5", "26"]
}

test "five cages with no shortage to fill need no button" {
  tab = open_tab("/")
  tab.press_in("Hold back cage 3", "enter")
  expect cages_under(tab, :no_shortage) == [1, 8, 13, 15, 16] and tab.count(css(".fold")) == 0
}

test "the list stays unfolded while the season plays, and until another starts" {
  tab = open_tab("/")
  tab.click("Show 1 more")
  tab.press_in("Hold back cage 3", "enter")
  expect tab.count(css(".fold")) == 0
  tab.click("Compare")
  tab.click("Next day")
  tab.click("Dock")
  expect tab.is_visible("Show fewer") and cages_under(tab, :no_shortage).size > 5
  tab.click("Season 1")
  tab.click("Start")
  expect tab.is_visible("Show 1 more")
}

test "a folded cage can be found by its size, and keeps the focus when the keyboard releases it" {
  set_time_limit(120s)
  (button, tab) = (each("Hold back cage 90", "Pick cage 90"), open_on_day(7))
  place = css("[data-cage='90'] .place")
  expect tab.count(place) == 0
  tab.click(css("[data-sku=loafer-42]"))
  expect tab.texts(place) == ["33"]
  tab.click(button)
  tab.click("Stop finding")
  tab.press_in(button, "enter")
  expect tab.texts(place) == ["33"] and tab.is_focused(button)
  expect cages_under(tab, :no_shortage) == [58, 59, 60, 61, 62, 90]

  // It stays as the clock runs and while she reads its sheet, until she folds the list again.
  tab.press("p")
  let_clock_run(5)
  tab.press("p")
  expect tab.is_focused(button)
  tab.press_in("Cage 90", "enter")
  tab.press("escape")
  expect tab.is_focused("Cage 90")
  for _ in 0..2 { tab.press_in(css(".fold"), "enter") }

  expect tab.count(place) == 0
}

test "a cage that the keyboard releases is scrolled into view on a phone" {
  set_time_limit(120s)
  tab = open_on_day(7)
  tab.resize(360, 740)
  tab.click("Show 33 more")
  tab.press_in("Pick cage 90", "enter")
  tab.click("Show fewer")
  tab.press_in("Pick cage 90", "enter")
  (button, list) = (tab.bounding_box("Pick cage 90"), tab.bounding_box(css(".sections")))
  expect max(0.0, list.y) <= button.y
  expect button.y + button.height <= min(740.0, list.y + list.height)
}

test "finding a size shows every parcel with that label, however the list is folded" {
  set_time_limit(120s)
  tab = open_on_day(7)
  var trial = Trial(1)
  trial.run_until(clock.start_of_day(7))
  lines = trial.dock(:yours).plan().queue
  for sku in skus.filter(sku => sku.size == 42) {
    tab.click(css("[data-sku={sku.style.name}-{sku.size}]"))
    labeled = lines.sum(line => line.cage.labels.count(label => label == sku))
    expect tab.count(css(".wire-cage .parcel:not(.faded)")) == labeled
    expect tab.texts(css(".fold")) == ["Show {lines.size - tab.count(css(".cage-row"))} more"]
  }
}

test "a cage shows what its credited parcels add up to, and when its refunds are due" {
  tab = open_tab("/")

  // Two sandals at $120 + $36, a loafer at $110 and two espadrilles at $90 make $602. That's
  // trusted 80%, and spread over eight parcels.
  expect tab.texts(css("[data-cage='17'] .credited")) == ["40", "40", "40", "40", "39"]
  expect tab.texts(css("[data-cage='17'] .worth > *")) == ["$481", "$60 a parcel"]
  expect tab.texts(css("[data-cage='17'] .deadline")) == ["Due in 2d 6h"]
}

test "a cage whose short sizes are all filled ahead of it is worth nothing" {
  tab = open_tab("/")
  expect tab.texts(css("[data-cage='13'] .covered")) == ["41", "39", "38", "40"]
  expect tab.texts(css("[data-cage='13'] .value")) == ["$0"]
}

test "the parcels in the queue agree with the shelf about what's short" {
  tab = open_tab("/")
  tab.click("Show 1 more")
  for sku in skus {
    notes = tab.texts(css("[data-sku={sku.style.name}-{sku.size}] small"))
    short = (notes.first() else "0 short").cut(' ').0.to_int() else panic("it's a number")
    parcels = ".wire-cage [aria-label='{sku.title()}']"
    labeled = tab.count(css(parcels))
    expect tab.count(css("{parcels}.credited")) == min(short, labeled)
    expect tab.count(css("{parcels}.not-short")) == if short == 0 { labeled } else { 0 }
  }
}

test "a picked cage moves to the front and takes its shortages with it, until it's released" {
  tab = open_tab("/")
  tab.press_in("Pick cage 13", "enter")
  expect tab.texts(css(".name b"))[..2] == ["Cage 13", "Cage 2"]
  expect tab.is_focused("Pick cage 13")

  // A sandal at $156, a runner at $140, an espadrille at $90 and a sneaker at $70, trusted 80%.
  expect tab.texts(css("[data-cage='13'] .value")) == ["$364"]
  expect tab.texts(css("[data-cage='12'] .value")) == ["$0"]

  tab.click("Pick cage 13")
  expect tab.count(css(".section-picked")) == 0
  expect tab.texts(css("[data-cage='12'] .value")) == ["$56"]
}

test "her picks can be dragged into another order" {
  tab = open_tab("/")
  tab.click("Pick cage 9")
  tab.click("Pick cage 10")
  expect tab.texts(css(".section-picked .name b")) == ["Cage 9", "Cage 10"]
  tab.drag(css("[data-cage='10'] .wire-cage"), css(".section-picked h3"))
  expect tab.texts(css(".section-picked .name b")) == ["Cage 10", "Cage 9"]
}

test "unprotected, a held cage waits at the back until it's overdue, and then beats her pick" {
  tab = open_tab("/")
  tab.click("Protect refunds")
  tab.click("Hold back cage 1")
  tab.click("Next day")
  expect tab.texts(css(".name b")).last() == "Cage 1"
  tab.click("Play")
  let_clock_run(60)
  expect tab.texts(css(".section-held .deadline")) == ["Due now"]
  tab.click("Pause")
  tab.click(css(".fold"))
  tab.click("Pick cage 28")
  tab.click("Play")
  let_clock_run(5)
  expect tab.texts(css(".section-overdue .name > :not(.source)")) == ["Cage 1", "5m overdue"]
  expect tab.texts(css(".section-picked .name b")) == ["Cage 28"]
  expect tab.texts(css(".name b"))[..2] == ["Cage 1", "Cage 28"]
    and tab.is_disabled("Hold back cage 1")
}

test "the margin starts at nothing, and a wider one takes the workers off their best parcels" {
  tab = open_tab("/")
  expect tab.has_text(css(".margin"), "Keep 0h to spare") and tab.count(css(".section-rushed")) == 0
  tab.type("Refund margin in hours", "8")
  expect tab.has_text(css(".margin"), "Keep 8h to spare")
  expect cages_under(tab, :rushed)[..3] == [1, 2, 3]
  tab.click("Play")
  let_clock_run(15)
  expect tab.texts(css(".in-hand small")) == List.filled(4, "Rushed")
}

fn pick_116_and_hold_81() -> BrowserTab {
  tab = open_on_day(9)
  tab.click("Show 16 more")
  tab.press_in("Pick cage 116", "enter")
  tab.press_in("Hold back cage 81", "enter")
  tab
}

test "while refunds are protected, rushed cages come before her pick, even one that she holds" {
  set_time_limit(120s)
  tab = pick_116_and_hold_81()
  expect tab.texts(css(".name b"))[..6] == [81, 82, 83, 84, 85, 116].map(id => "Cage {id}")
  expect tab.texts(css(".place"))[..6] == ["1", "2", "3", "4", "5", "16"]
  expect tab.attribute("Hold back cage 81", "aria-pressed") == "true"
  expect tab.is_focused("Hold back cage 81")
  expect finish_season(tab) == ("$24,626", "0")
}

test "with the switch off, her pick and her hold beat the rush, and that's saved" {
  set_time_limit(120s)
  tab = pick_116_and_hold_81()
  tab.click("Protect refunds")
  tab.reload()
  expect not tab.is_checked("Protect refunds")
  names = tab.texts(css(".name b"))
  expect names[..2] == ["Cage 116", "Cage 82"] and names.last() == "Cage 81"
  expect tab.texts(css(".place"))[..2] == ["1", "2"] and tab.texts(css(".place")).last() == "36"
  expect tab.is_visible("Opened last, unless their refunds become overdue.")
  expect finish_season(tab) == ("$24,626", "3")
}

test "a rushed cage that the keyboard releases keeps the focus, though its list is folded" {
  set_time_limit(120s)
  tab = open_on_day(9)
  tab.click("Protect refunds")
  for button in ["Show 10 more", "Hold back cage 90", "Show fewer", "Hold back cage 90"] {
    tab.press_in(button, "enter")
  }

  expect cages_under(tab, :rushed) == [81, 82, 83, 84, 85, 90]
  expect tab.is_focused("Hold back cage 90")
}

test "a double click holds back one cage, and the page stays where it is" {
  tab = open_tab("/")
  tab.resize(1400, 900)
  top = tab.bounding_box(css(".timeline")).y
  tab.double_click("Hold back cage 17")
  expect tab.texts(css(".section-held .name b")) == ["Cage 17"]
  expect tab.bounding_box(css(".timeline")).y == top
}

test "once the season is over, nothing offers to override it" {
  set_time_limit(120s)
  tab = open_tab("/")
  for _ in 0..9 { tab.click("Next day") }

  for name in ["Ana", "Ben", "Chi", "Dev"] { tab.type("Post {name}", "Pairing") }

  tab.click("Pick cage 125")

  // A cage's name, a size on the shelf and the fold only show things. Any other control overrides.
  overriders = css(".console :is(button, input, select):enabled:not(.name *, [data-sku], .fold)")
  expect tab.count(overriders) > 0
  tab.click("Finish season")
  tab.click("Dock")
  expect tab.texts(css(".section-picked .name b")) == ["Cage 125"]
  expect tab.count(overriders) == 0

  // She can still read every cage that's left.
  tab.click(css(".fold"))
  expect tab.has_text(css(".queue > header p"), " in {tab.count(css(".cage-row"))} cages")
}
