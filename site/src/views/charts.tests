import test_tabs { css, open_tab }

with test_tabs

test "the lead chart ends at the difference in recovered sales" {
  set_time_limit(120s)
  tab = open_tab("/")
  tab.click("Finish season")
  expect tab.texts(css(".lead-chart .grid-line")) == ["$0", "+$2,000", "+$4,000", "+$6,000"]

  // A lead of $3,315 is 55.25% of the way up.
  line = tab.attribute(css("polyline.yours"), "points") else ""
  expect line.starts_with("0,100.00 1,") and line.ends_with(" 80,44.75")
  expect (tab.attribute(css("polyline.oldest_first"), "points") else "").ends_with(" 80,100.00")
  expect tab.count(css("polyline.untouched")) == 0
}

test "the bars count every refund, and the last has the late ones" {
  set_time_limit(120s)
  tab = open_tab("/")
  tab.click("Protect refunds")
  tab.click("Hold back cage 1")
  tab.type("Post Dev", "Cleaning")
  tab.click("Compare")

  // The season starts with 149 parcels in cages and four in hand.
  expect tab.texts(css(".bar.yours")).sum(count => count.to_int() else panic("a count")) == 153
  tab.click("Finish season")
  expect tab.texts(css(".late .bar")) == ["114", "0", "0"]

  // The axis runs to 600.
  expect tab.texts(css(".wait-chart .grid-line")).last() == "600"
  expect (tab.attribute(css(".late .yours"), "style") else "").contains("height: 19%")
}
