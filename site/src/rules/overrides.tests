fn after(given: [Override]) -> Overrides {
  var overrides = Overrides()
  for override in given { overrides.apply(override) }

  overrides
}

test "a cage is picked or held, and never both or twice" {
  overrides =
    after([:pick(1), :pick(2), :pick(2), :hold(1), :hold(3), :pick(3), :hold(4), :release(4)])
  expect overrides.picked == [2, 3] and overrides.held == [1]
}

test "a pick can be moved, but moving another cage doesn't pick it" {
  picks: List<Override> = [:pick(1), :pick(2), :pick(3)]
  expect after(picks + [:move_pick(3, 1)]).picked == [3, 1, 2]
  expect after(picks + [:move_pick(1, none)]).picked == [2, 3, 1]
  expect after(picks + [:move_pick(9, 1)]).picked == [1, 2, 3]
}

test "a worker can be posted and freed" {
  expect after([:post(:ben, :pairing)]).posts.get(:ben) == Station.pairing
  expect after([:post(:ben, :pairing), :post(:ben, none)]).posts.is_empty()
}
