import ./cages { Manifest }
import ./catalog { Sku }
import ./queue { Lane }
import ./shortages { Credit }

const boot = Sku { style: :boot, size: 39 }

fn uncredited(id: Int, lane: Lane = :by_value) -> Line {
  cage = Manifest { id, source: :post, arrived: 0, labels: [boot] }
  Line { cage, lane, credits: [], trust_percent: 80 }
}

test "a cage has no shortage to fill if it's in the lane by value, and is credited with nothing" {
  credits: List<Credit> = [Credit { sku: boot, sale: 160, markdown: 0 }]
  lines = [
    uncredited(11, lane: :overdue),
    uncredited(12, lane: :picked),
    uncredited(13, lane: :rushed),
    Line { ..uncredited(14), credits },
    Line { ..uncredited(15), credits, trust_percent: 0 },
    uncredited(16),
    uncredited(17, lane: :held),
  ]
  expect in_order(false).map(section => cages_in(section, lines).map(cage => (cage.place, cage.id)))
    == [[(0, 11)], [(1, 12)], [(2, 13)], [(3, 14), (4, 15)], [(5, 16)], [(6, 17)]]
}

fn folded(section: Section, size: Size, sought: Sku? = none, kept: [Int] = []) -> List<Int> {
  lines = List.filled_by(size, at => uncredited(at + 1))
  fold(section, cages_in(:no_shortage, lines), sought, kept).map(cage => cage.id)
}

test "only rushed cages and those with no shortage to fill are folded, to their first five" {
  expect [0, 5, 6].map(size => folded(:no_shortage, size).size) == [0, 5, 5]
  expect Section.all.map(section => folded(section, 7).size) == [7, 5, 7, 7, 5, 7]
}

test "a cage that she wants is shown once, and as well as the first five" {
  expect folded(:no_shortage, 8, kept: [7]) == [1, 2, 3, 4, 5, 7]
  expect folded(:no_shortage, 9, kept: [9, 7]) == [1, 2, 3, 4, 5, 7, 9]
  expect folded(:no_shortage, 8, kept: [7, 7]) == [1, 2, 3, 4, 5, 7]
  expect folded(:no_shortage, 8, kept: [2]) == [1, 2, 3, 4, 5]
  expect folded(:no_shortage, 7, sought: boot, kept: [7]) == [1, 2, 3, 4, 5, 6, 7]
  expect folded(:no_shortage, 7, sought: Sku { ..boot, size: 40 }) == [1, 2, 3, 4, 5]
}
