// How one cage's value was worked out, parcel by parcel.
import fields
import extra/data_table
import widgets/dialog
import ../rules/queue { Line }
import ../rules/verdicts { Judged, Verdict }
import ../session
import ./cage_row { deadline }
import ./parcel { ParcelBox }
import ./words

data ParcelRow { position: Int, parcel: Text, reason: Text, worth: Text }
ParcelRow is fields.Fields

const columns = [
  data_table.column("parcel", "Label", sortable: false),
  data_table.column("reason", "Why", sortable: false, cell_class: "wrap"),
  data_table.column("worth", "Worth", sortable: false, numeric: true),
]

pub view CageSheet(cage: Int) {
  place = session.plan.queue.find_where(line => line.cage.id == cage) else return
  line = session.plan.queue[place]

  <dialog.Sheet
    side={:right}
    class="cage-sheet"
    aria-label="Cage {cage}"
    on.close={session.close_dialog()}
  >
    <header>
      <hgroup>
        <h2>"Cage {cage}"</h2>
        <p>"Number {place + 1} in the queue · {deadline(line.cage, session.now)}"</p>
      </hgroup>
      <button on.click={session.close_dialog()}>"Close"</button>
    </header>
    <Parcels cage={cage} parcels={verdicts.judge_parcels(session.plan, place)}/>
    <Sum line={line}/>
  </dialog.Sheet>
}

view Parcels(cage: Int, parcels: List<Judged>) {
  live rows = List.filled_by(parcels.size, position => row_for(position, parcels[position], cage))
  live table = data_table.table(@rows, row => "{row.position}", columns)

  <data_table.Table table={@table} label="Unopened parcels" cards={false}>
    view cell(row, field) {
      if field == "parcel" and parcels.get(row.position) is some(parcel) {
        <span class="label">
          <ParcelBox label={parcel.label} verdict={parcel.verdict}/>{row.parcel}
        </span>
      } else {
        "{@table.cell_text(row, field)}"
      }
    }
  </data_table.Table>
}

view Sum(line: Line) {
  <dl class="sum">
    <dt>"If every label is right"</dt>
    <dd>{words.dollars(line.credits.sum(credit => credit.worth()))}</dd>
    <dt>"Trust in labels from {line.cage.source.title}"</dt>
    <dd>"× {line.trust_percent}%"</dd>
    <dt class="total">"Value of the cage"</dt>
    <dd class="total">{words.dollars(line.value())}</dd>
  </dl>
}

fn row_for(position: Int, parcel: Judged, cage: Int) -> ParcelRow {
  worth = if parcel.verdict is :credited(credit) { words.dollars(credit.worth()) } else { "–" }
  ParcelRow { position, parcel: parcel.label.title(), reason: reason(parcel.verdict, cage), worth }
}

fn reason(verdict: Verdict, cage: Int) -> Text {
  match verdict {
    :credited(credit) if credit.markdown > 0 => "Rescues a sale of {words.dollars(credit.sale)}, ahead of a markdown of {words.dollars(credit.markdown)}"
    :credited(credit) => "Rescues a sale of {words.dollars(credit.sale)}"
    :covered(at_benches, cages) => {
      var fillers: List<Text> =
        cages.map(id => if id == cage { "this cage's other parcels" } else { "cage {id}" })
      if at_benches { fillers.insert(0, "pairs at the benches") }
      "Short, but already filled by {words.listed(fillers)}"
    }
    :not_short => "Enough on the shelf or in hand"
  }
}
