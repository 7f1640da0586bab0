// Counts the shoes on a dock, so that its claims can say that none is lost, made up or sold dirty.
// A Shoe stands for all that are like it: of its style, size, side and condition.
import ./cages { Cage, Contents }
import ./catalog { Sku }
import ./dock { Dock }
import ./jobs { Job, Work }
import ./shoes { Pair, Shoe }

// Every shoe like this one that the dock has, or has sold. Those that went on sale count as clean.
pub spec fn on_dock(dock: Dock, shoe: Shoe) -> Int {
  in_cages(dock.cages, shoe) + in_hands(dock.jobs, shoe) + set_down(dock, shoe)
}

pub spec fn set_down(dock: Dock, shoe: Shoe) -> Int {
  dock.dirty.sum(pair => in_pair(pair, shoe))
    + among(dock.rack.shoes, shoe)
    + (if shoe.condition == :clean { gone_on_sale(dock, shoe.sku) } else { 0 })
}

// The returned pairs that are on the shelf, or have been sold from it.
pub spec fn gone_on_sale(dock: Dock, sku: Sku) -> Int {
  dock.shelf.returned.of(sku) + dock.books.resold.of(sku)
}

// Whether this work ends with a clean left and a clean right of this style and size.
pub spec fn readies(work: Work, sku: Sku) -> Bool {
  after_work(work, Shoe { sku, side: :left }) == 1
    and after_work(work, Shoe { sku, side: :right }) == 1
}

pub spec fn in_cages(cages: [Cage], shoe: Shoe) -> Int { cages.sum(cage => in_cage(cage, shoe)) }

pub spec fn in_cage(cage: Cage, shoe: Shoe) -> Int {
  cage.parcels.sum(parcel => in_contents(parcel.contents, shoe))
}

pub spec fn in_hands(jobs: [Job], shoe: Shoe) -> Int { jobs.sum(job => in_work(job.work, shoe)) }

pub spec fn in_work(work: Work, shoe: Shoe) -> Int {
  match work {
    :opening(opening) => in_contents(opening.parcel.contents, shoe)
    :cleaning(pair) => in_pair(pair, shoe)
    :pairing(left, right) => alike(left, shoe) + alike(right, shoe)
  }
}

// What's there once the work is done. Only cleaning changes a shoe, and it changes only the dirt.
pub spec fn after_work(work: Work, shoe: Shoe) -> Int {
  match work {
    :cleaning(pair) => if shoe.sku == pair.left.sku and shoe.condition == :clean { 1 } else { 0 }
    else => in_work(work, shoe)
  }
}

// What's in these workers' hands at `now`, or has just left them.
pub spec fn worked_on(jobs: [Job], now: Int, shoe: Shoe) -> Int {
  jobs.sum(job => if job.done_at <= now {
    after_work(job.work, shoe)
  } else {
    in_work(job.work, shoe)
  })
}

pub spec fn in_contents(contents: Contents, shoe: Shoe) -> Int {
  match contents {
    :one(only) => alike(only, shoe)
    :two(one, other) => alike(one, shoe) + alike(other, shoe)
  }
}

pub spec fn among(shoes: [Shoe], shoe: Shoe) -> Int { shoes.sum(other => alike(other, shoe)) }

spec fn in_pair(pair: Pair, shoe: Shoe) -> Int { alike(pair.left, shoe) + alike(pair.right, shoe) }

// Ruined shoes are thrown out, so they're never counted.
spec fn alike(one: Shoe, other: Shoe) -> Int {
  if one == other and one.condition != :ruined { 1 } else { 0 }
}
