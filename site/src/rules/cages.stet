// Parcels, the cages that they come in, and the refunds that wait on them.
import ./catalog { Sku }
import ./clock
import ./shoes { Shoe }

// A refund is paid when its parcel has been opened, and is promised within this long of arriving.
pub const refund_promise = 3 * clock.day

pub table Source | title: Str {
  store          | "Stores"
  locker         | "Lockers"
  post           | "Mail"
}

pub type Contents = one(Shoe) | two(Shoe, Shoe)

// The label is what the customer declared, which isn't always what's inside.
pub data Parcel { label: Sku, contents: Contents }

// `parcels` are those that are still unopened.
pub data Cage { id: Int, source: Source, arrived: Int, parcels: List<Parcel> }

// Whether it's one of these cages, and has waited as long as that one.
pub spec fn Cage.came_with(self, cages: [Cage]) -> Bool {
  cages.any(cage => (cage.id, cage.arrived) == (@id, @arrived))
}

// All that can be known of a cage without opening anything. The console ranks these, so it can't
// cheat by looking inside a parcel.
pub data Manifest { id: Int, source: Source, arrived: Int, labels: List<Sku> }

pub spec fn Manifest.describes(self, cage: Cage) -> Bool {
  (@id, @source, @arrived) == (cage.id, cage.source, cage.arrived)
    and @labels == cage.parcels.map(parcel => parcel.label)
}

pub fn Cage.manifest(self) -> Manifest {
  claim result.describes(self)

  labels = @parcels.map(parcel => parcel.label)
  Manifest { id: @id, source: @source, arrived: @arrived, labels }
}

pub fn is_overdue(arrived: Int, now: Int) -> Bool {
  claim result == (now - arrived > 3 * 8 * 60)  // That's three working days.

  now > arrived + refund_promise
}

pub fn Manifest.refunds_due(self) -> Int { @arrived + refund_promise }

pub fn Contents.shoes(self) -> List<Shoe> {
  match self {
    :one(shoe) => [shoe]
    :two(one, other) => [one, other]
  }
}
