import ./cages { Manifest }
import ./catalog { Sku }
import ./queue { Lane }
import ./shortages { Credit }

const boot = Sku { style: :boot, size: 39 }

fn uncredited(id: Int, lane: Lane = :by_value) -> Line {
  cage = Manifest { id, source: :post, arrived: 0, labels: [boot] }
  Line { cage, lane, credits: [], trust_percent: 80 }
}

test "a cage has no shortage to fill if it's in the lane by value, and is credited with nothing" {
  credits: List<Credit> = [Credit { sku: boot, sale: 160, markdown: 0 }]
  lines = [
    uncredited(11, lane: :overdue),
    uncredited(12, lane: :picked),
    uncredited(13, lane: :due_soon),
    Line { ..uncredited(14), credits },
    Line { ..uncredited(15), credits, trust_percent: 0 },
    uncredited(16),
    uncredited(17, lane: :held),
  ]
  expect Section.all.map(section => cages_in(section, lines).map(cage => (cage.place, cage.id)))
    == [[(0, 11)], [(1, 12)], [(2, 13)], [(3, 14), (4, 15)], [(5, 16)], [(6, 17)]]
}
