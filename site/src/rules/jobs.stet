// The work that a worker has in hand.
import ./cages { Cage, Manifest, Parcel, Source, is_overdue }
import ./catalog { Sku }
import ./overrides { Station, Worker }
import ./shoes { Pair, Shoe }
import ./steering { Reason, Task }

pub data Opening { cage: Int, source: Source, arrived: Int, parcel: Parcel }

pub spec fn Opening.is_from(self, cage: Manifest) -> Bool {
  (@cage, @source, @arrived) == (cage.id, cage.source, cage.arrived)
}

pub type Work = opening(Opening) | cleaning(Pair) | pairing(left: Shoe, right: Shoe)

pub fn Work.station(self) -> Station {
  match self {
    :opening(_) => :opening
    :cleaning(_) => :cleaning
    :pairing(_, _) => :pairing
  }
}

// A parcel that's being opened is still known only by its label.
pub fn Work.sku(self) -> Sku {
  match self {
    :opening(opening) => opening.parcel.label
    :cleaning(pair) => pair.sku()
    :pairing(left, _) => left.sku
  }
}

pub spec fn Work.does(self, task: Task) -> Bool {
  match task {
    :open(cage, label) =>
      self is :opening(opening) and opening.is_from(cage) and opening.parcel.label == label
    :clean(sku) => self is :cleaning(pair) and pair.left.sku == sku
    :pair(sku) => self is :pairing(left, right)
      and left.sku == sku
      and right.sku == sku
      and left.side != right.side
  }
}

pub data Job { worker: Worker, work: Work, reason: Reason, done_at: Int }

pub spec fn Job.began(self) -> Int { @done_at - @work.station().minutes }

pub spec fn Job.opens_overdue(self, now: Int) -> Bool {
  @work is :opening(opening) and is_overdue(opening.arrived, now)
}

pub spec fn Job.opens_oldest(self, cages: [Cage]) -> Bool {
  @work is :opening(opening) and every cage in cages { opening.arrived <= cage.arrived }
}
