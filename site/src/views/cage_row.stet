// One cage in the queue.
import ../rules/cages { Manifest, is_overdue }
import ../rules/clock
import ../rules/queue { Line }
import ../rules/verdicts
import ../session
import ./parcel { ParcelBox }
import ./words

pub data Placed { key id: Int, place: Int, line: Line }

pub view CageRow(placed: Placed) {
  live line = placed.line

  <div class="cage-row" data-cage={placed.id}>
    <span class="place">"{placed.place + 1}"</span>
    <div class="name">
      <b>"Cage {placed.id}"</b>
      <small class="deadline" class.danger={@line.lane == :overdue}>
        {deadline(@line.cage, session.now)}
      </small>
    </div>
    <div class="wire-cage">
      for at, parcel in verdicts.judge_parcels(session.plan, placed.place) key at {
        <ParcelBox label={parcel.label} verdict={parcel.verdict}/>
      }
    </div>
    <div class="worth" class.muted={@line.value() == 0}>
      <b class="value">{words.dollars(@line.value())}</b>
      <small>"{words.dollars(@line.cents_per_parcel() / 100)} a parcel"</small>
    </div>
  </div>
}

pub fn deadline(cage: Manifest, now: Int) -> Text {
  left = cage.refunds_due() - now
  if is_overdue(cage.arrived, now) { return "{clock.span(-left)} overdue" }
  if left == 0 { "Due now" } else { "Due in {clock.span(left)}" }
}
