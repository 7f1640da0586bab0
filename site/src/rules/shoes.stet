// Single shoes, and the inspection that is the only way to make a pair of them.
import ./catalog { Sku }

pub type Side = left | right
pub type Condition = clean | dirty | ruined
pub data Shoe { sku: Sku, side: Side, condition: Condition = :clean }

// Other files can't build or change a Pair, so every one has come through `inspect`.
pub type Pair { pub readonly left: Shoe, pub readonly right: Shoe }
  claim @left.side == :left and @right.side == :right
  claim @left.sku == @right.sku
  claim @left.condition != :ruined and @right.condition != :ruined

pub fn inspect(one: Shoe, other: Shoe) -> Pair? {
  spec is_sound = one.condition != :ruined and other.condition != :ruined
  claim (result is not none) == (one.sku == other.sku and one.side != other.side and is_sound)
  claim if result is some(pair) {
    (pair.left, pair.right) == (one, other) or (pair.left, pair.right) == (other, one)
  }

  if one.sku != other.sku or one.condition == :ruined or other.condition == :ruined { return none }
  match (one.side, other.side) {
    (:left, :right) => Pair { left: one, right: other }
    (:right, :left) => Pair { left: other, right: one }
    else => none
  }
}

pub fn Pair.sku(self) -> Sku { @left.sku }

pub fn Pair.is_clean(self) -> Bool { @left.condition == :clean and @right.condition == :clean }

pub fn Pair.cleaned(self) -> Pair {
  claim result.is_clean() and result.sku() == @sku()

  Pair { left: Shoe { ..@left, condition: :clean }, right: Shoe { ..@right, condition: :clean } }
}
