import test_tabs { css, open_tab }

with test_tabs

test "the queue lists every cage, the started one first and then by value" {
  tab = open_tab("/")
  expect tab.is_visible("149 parcels in 18 cages") and tab.count(css(".wire-cage .parcel")) == 149
  expect tab.texts(css(".lane-started .name b")) == ["Cage 2"]
  expect tab.texts(css(".lane-by_value .name b"))[..3] == ["Cage 17", "Cage 10", "Cage 9"]
  expect tab.texts(css(".place")) == List.filled_by(18, at => "{at + 1}")
}

test "a cage shows what its credited parcels add up to, and when its refunds are due" {
  tab = open_tab("/")

  // Two sandals at $120 + $36, a loafer at $110 and two espadrilles at $90 make $602. That's
  // trusted 80%, and spread over eight parcels.
  expect tab.texts(css("[data-cage='17'] .credited")) == ["40", "40", "40", "40", "39"]
  expect tab.texts(css("[data-cage='17'] .worth > *")) == ["$481", "$60 a parcel"]
  expect tab.texts(css("[data-cage='17'] .deadline")) == ["Due in 2d 6h"]
}

test "a cage whose short sizes are all filled ahead of it is worth nothing" {
  tab = open_tab("/")
  expect tab.texts(css("[data-cage='13'] .covered")) == ["41", "39", "38", "40"]
  expect tab.texts(css("[data-cage='13'] .value")) == ["$0"]
}
