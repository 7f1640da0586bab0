// How far each source's labels can be believed, going by the parcels opened so far.
import ./cages { Source }

// Every source starts as if eight of ten labels had been right, so one bad parcel can't damn it.
const assumed = Record { right: 8, opened: 10 }

data Record { right: Int, opened: Int }

pub type Trust { records: List<Record> }

pub fn Trust.new() -> Trust { Trust { records: Source.all.map(_ => assumed) } }

pub fn Trust.percent(self, source: Source) -> Int {
  record = @records[Int(source)]
  100 * record.right / record.opened
}

pub fn Trust.learn(edit self, source: Source, was_right: Bool) {
  edit record = @records[Int(source)]
  record.opened += 1
  if was_right { record.right += 1 }
}

test "each source is judged by its own parcels" {
  var trust = Trust()
  for _ in 0..10 {
    trust.learn(:store, true)
    trust.learn(:post, false)
  }

  expect Source.all.map(source => trust.percent(source)) == [90, 80, 40]
}
