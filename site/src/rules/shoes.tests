const left_39 = Shoe { sku: Sku { style: :boot, size: 39 }, side: :left }
const right_39 = Shoe { ..left_39, side: :right }

test "a left and its right are a pair, whichever comes out first" {
  expect inspect(left_39, right_39)?.left == left_39
  expect inspect(right_39, left_39)?.left == left_39
}

test "two lefts, two sizes, two styles or a ruined shoe are no pair" {
  expect inspect(left_39, left_39) is none
  expect inspect(left_39, Shoe { ..right_39, sku: Sku { style: :boot, size: 40 } }) is none
  expect inspect(left_39, Shoe { ..right_39, sku: Sku { style: :loafer, size: 39 } }) is none
  expect inspect(left_39, Shoe { ..right_39, condition: :ruined }) is none
}

test "one dirty shoe makes the pair need cleaning" {
  pair = inspect(left_39, Shoe { ..right_39, condition: :dirty }) else panic("they match")
  expect not pair.is_clean() and pair.cleaned().is_clean()
}
