import ./plain
import ./samples { cage_of_strays }

fn due_at(due: Int, parcels: Size) -> Cage { cage_of_strays(due - 1440, parcels) }

test "only a deadline with parcels waiting is listed" {
  expect project([], [0; 4]).is_empty() and project([due_at(60, 0)], [0; 4]).is_empty()
}

test "cages from one truck share a deadline, which waits for the older ones" {
  // Parcels are finished at 15, 20, 25 and 35, then at 30, 35, 40 and 50, and then at 45.
  expect project([due_at(200, 3), due_at(60, 2), due_at(200, 4)], [0, 20, 5, 10]) == [
    Deadline { due: 60, parcels: 2, spare: 40, at_risk: 0 },
    Deadline { due: 200, parcels: 7, spare: 150, at_risk: 0 },
  ]
}

test "a parcel that's finished exactly on time isn't at risk" {
  expect [8, 9].flat_map(parcels => project([due_at(30, parcels)], [0; 4])) == [
    Deadline { due: 30, parcels: 8, spare: 0, at_risk: 0 },
    Deadline { due: 30, parcels: 9, spare: -15, at_risk: 1 },
  ]
}

test "overdue parcels can put a later deadline's at risk, which counts only its own" {
  found = project([due_at(-5, 10), due_at(30, 3), due_at(60, 5)], [0; 4])
  expect found.map(deadline => deadline.at_risk) == [10, 3, 2]
}

test "a deadline is tight with less than her margin and the longest job to spare" {
  expect Station.all.all(station => station.minutes <= longest_job)
  found = [(100, 15), (200, 140), (300, 20), (400, 135), (500, 500)].map(
    ((due, spare)) => Deadline { due, parcels: 1, spare, at_risk: 0 }
  )
  expect [last_tight(found, 0), last_tight(found, 1), last_tight(found, 2), last_tight(found, 8)]
    == [100, 300, 400, 400]
  expect last_tight(found[1..], 0) is none
}

type Truck = Int where -3 <= it <= 12
type Parcels = Int where 0 <= it <= 12
type Delay = Int where 0 <= it <= 60

test "the deadlines are what handing out each parcel in turn would give" (
  loads: List<(Truck, Parcels)>,
  delays: [Delay; 4],
) {
  cages = loads.map(((truck, parcels)) => due_at(25 * truck, parcels))
  free_at: FreeTimes = [delays[0], delays[1], delays[2], delays[3]]
  expect project(cages, free_at) == plain.open_in_turn(cages, free_at)
}
