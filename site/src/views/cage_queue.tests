import test_tabs { BrowserTab, css, open_tab, wait }
import ../rules/catalog { skus }

with test_tabs

test "the queue lists every cage, by value" {
  tab = open_tab("/")
  expect tab.is_visible("149 parcels in 18 cages") and tab.count(css(".wire-cage .parcel")) == 149
  expect tab.texts(css(".lane-by_value .name b"))[..4] == ["Cage 2", "Cage 17", "Cage 10", "Cage 9"]
  expect tab.texts(css(".place")) == List.filled_by(18, at => "{at + 1}")
}

fn open_on_day_7() -> BrowserTab {
  tab = open_tab("/")
  for _ in 1..7 { tab.click("Next day") }

  tab
}

fn cages_under(tab: BrowserTab, section: Section) -> List<Int> {
  names = tab.texts(css(".lane-{section.name} .name b"))
  names.map(name => name.replace("Cage ", "").to_int() else panic("it's a number"))
}

test "cages with no shortage to fill come after those by value, and before those held back" {
  tab = open_tab("/")
  expect cages_under(tab, :by_value).size == 12
  expect cages_under(tab, :no_shortage) == [1, 3, 8, 13, 15, 16]
  tab.click("Hold back cage 3")
  expect tab.texts(css(".lane h3 small")) == [
    "Most dollars for each parcel first.",
    "Opened oldest first, for their refunds.",
    "Opened last, unless their refunds become overdue.",
  ]

  for cage in [1, 8, 13, 15, 16] {
    expect tab.has_text(css(".lanes"), "No shortage to fill")
    tab.press_in("Hold back cage {cage}", "enter")
  }

  expect not tab.has_text(css(".lanes"), "No shortage to fill")
}

test "on day 7, four cages are left by value, and one that's due soon stays there at $0" {
  set_time_limit(120s)
  tab = open_on_day_7()
  expect tab.texts(css(".queue > header p"))[0].ends_with(" in 37 cages")
  expect cages_under(tab, :due_soon) == [59]
  expect tab.texts(css(".lane-due_soon .value")) == ["$0"]
  expect cages_under(tab, :by_value) == [93, 94, 92, 95]
  expect tab.texts(css(".lane-by_value .value")) == ["$70", "$70", "$56", "$37"]
  expect cages_under(tab, :no_shortage)[..5] == [60, 61, 62, 63, 64]
}

test "a cage shows what its credited parcels add up to, and when its refunds are due" {
  tab = open_tab("/")

  // Two sandals at $120 + $36, a loafer at $110 and two espadrilles at $90 make $602. That's
  // trusted 80%, and spread over eight parcels.
  expect tab.texts(css("[data-cage='17'] .credited")) == ["40", "40", "40", "40", "39"]
  expect tab.texts(css("[data-cage='17'] .worth > *")) == ["$481", "$60 a parcel"]
  expect tab.texts(css("[data-cage='17'] .deadline")) == ["Due in 2d 6h"]
}

test "a cage whose short sizes are all filled ahead of it is worth nothing" {
  tab = open_tab("/")
  expect tab.texts(css("[data-cage='13'] .covered")) == ["41", "39", "38", "40"]
  expect tab.texts(css("[data-cage='13'] .value")) == ["$0"]
}

test "the parcels in the queue agree with the shelf about what's short" {
  tab = open_tab("/")
  for sku in skus {
    notes = tab.texts(css("[data-sku={sku.style.name}-{sku.size}] small"))
    short = (notes.first() else "0 short").cut(' ').0.to_int() else panic("it's a number")
    parcels = ".wire-cage [aria-label='{sku.title()}']"
    labeled = tab.count(css(parcels))
    expect tab.count(css("{parcels}.credited")) == min(short, labeled)
    expect tab.count(css("{parcels}.not-short")) == if short == 0 { labeled } else { 0 }
  }
}

test "a picked cage moves to the front and takes its shortages with it, until it's released" {
  tab = open_tab("/")
  tab.press_in("Pick cage 13", "enter")
  expect tab.texts(css(".name b"))[..2] == ["Cage 13", "Cage 2"]
  expect tab.is_focused("Pick cage 13")

  // A sandal at $156, a runner at $140, an espadrille at $90 and a sneaker at $70, trusted 80%.
  expect tab.texts(css("[data-cage='13'] .value")) == ["$364"]
  expect tab.texts(css("[data-cage='12'] .value")) == ["$0"]

  tab.click("Pick cage 13")
  expect tab.count(css(".lane-picked")) == 0
  expect tab.texts(css("[data-cage='12'] .value")) == ["$56"]
}

test "her picks can be dragged into another order" {
  tab = open_tab("/")
  tab.click("Pick cage 9")
  tab.click("Pick cage 10")
  expect tab.texts(css(".lane-picked .name b")) == ["Cage 9", "Cage 10"]
  tab.drag(css("[data-cage='10'] .wire-cage"), css(".lane-picked h3"))
  expect tab.texts(css(".lane-picked .name b")) == ["Cage 10", "Cage 9"]
}

test "a held cage waits at the back until it's overdue, and then beats her pick" {
  tab = open_tab("/")
  tab.click("Hold back cage 1")
  tab.click("Next day")
  expect tab.texts(css(".name b")).last() == "Cage 1"
  tab.click("Play")
  wait(6100ms)
  expect tab.texts(css(".lane-held .deadline")) == ["Due now"]
  tab.click("Pause")
  tab.click("Pick cage 28")
  tab.click("Play")
  wait(600ms)
  expect tab.texts(css(".lane-overdue .name > *")) == ["Cage 1", "5m overdue"]
  expect tab.texts(css(".lane-picked .name b")) == ["Cage 28"]
  expect tab.texts(css(".name b"))[..2] == ["Cage 1", "Cage 28"]
    and tab.is_disabled("Hold back cage 1")
}

test "the margin starts at five hours, and a wider one rushes cages sooner" {
  tab = open_tab("/")
  expect tab.has_text(css(".margin"), "Rush a cage 5h before it's due")
  tab.click("Play")
  wait(6100ms)
  tab.click("Pause")
  expect tab.count(css(".lane-due_soon")) == 0
  tab.type("Refund margin in hours", "8")
  expect tab.texts(css(".lane-due_soon .name b")) == ["Cage 1", "Cage 2", "Cage 3"]
  expect tab.has_text(css(".margin"), "Rush a cage 8h before it's due")
}

test "a double click holds back one cage, and the page stays where it is" {
  tab = open_tab("/")
  tab.resize(1400, 900)
  top = tab.bounding_box(css(".timeline")).y
  tab.double_click("Hold back cage 17")
  expect tab.texts(css(".lane-held .name b")) == ["Cage 17"]
  expect tab.bounding_box(css(".timeline")).y == top
}

test "once the season is over, nothing offers to override it" {
  set_time_limit(120s)
  tab = open_tab("/")
  for _ in 0..9 { tab.click("Next day") }

  for name in ["Ana", "Ben", "Chi", "Dev"] { tab.type("Post {name}", "Pairing") }

  tab.click("Pick cage 125")

  // A cage's name and a size on the shelf only show things. Any other control overrides.
  overriders = css(".console :is(button, input, select):enabled:not(.name *, [data-sku])")
  expect tab.count(overriders) > 0
  tab.click("Finish season")
  tab.click("Dock")
  expect tab.texts(css(".lane-picked .name b")) == ["Cage 125"]
  expect tab.count(overriders) == 0
}
