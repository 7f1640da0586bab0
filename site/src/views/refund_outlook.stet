// The time that each refund deadline has to spare, and her say in how that's kept.
import fields
import extra/data_table
import ../rules/clock
import ../rules/deadlines { Deadline }
import ../rules/overrides { MarginHours }
import ../session
import ./words

// `percent` is the length of the row's bar.
data DeadlineRow { due: Text, parcels: Int, spare: Text, percent: Int, is_tight: Bool }
DeadlineRow is fields.Fields

const columns = [
  data_table.column("due", "Deadline", sortable: false),
  data_table.column("parcels", "Parcels", sortable: false, numeric: true),
  data_table.column("spare", "Spare time", sortable: false),
]

pub view RefundOutlook() {
  <section class="panel outlook" aria-labelledby="outlook-title">
    <header>
      <h2 id="outlook-title">"Refund outlook"</h2>
      <p>"If every worker only opened parcels, oldest cage first."</p>
    </header>
    <div class="settings"><Protection/><Margin/></div>
    if session.trial.is_finished() {
      <p class="muted">"There's nothing more to plan for this season."</p>
    } else {
      <Deadlines found={session.dock.deadlines()}/>
    }
  </section>
}

view Protection() {
  <label class="protection">
    <input
      type="checkbox"
      role="switch"
      data-tip="While it's on, rushed cages beat your picks, holds and posts."
      disabled={session.trial.is_finished()}
      checked={session.dock.overrides.protects_refunds}
      on.change={session.override(:protect(checked))}
    />
    "Protect refunds"
  </label>
}

view Margin() {
  live hours: MarginHours = session.dock.overrides.margin_hours

  <label class="margin">
    <span>"Keep " <b>"{@hours}h"</b> " to spare"</span>
    <input
      type="range"
      min="0"
      max="8"
      aria-label="Refund margin in hours"
      data-tip="A wider margin rushes cages sooner, which can cost sales."
      disabled={session.trial.is_finished()}
      value={@hours}
      on.input={session.override(:margin(value))}
    />
  </label>
}

view Deadlines(found: List<Deadline>) {
  // A full bar is a day, unless some deadline has longer.
  live full_bar = max(clock.day, found.map(deadline => deadline.spare).max() else 0)
  live rows = found.map(deadline => DeadlineRow {
    due: words.moment(deadline.due),
    parcels: deadline.parcels,
    spare: standing(deadline, session.now),
    percent: 100 * max(0, deadline.spare) / @full_bar,
    is_tight: deadline.is_tight(session.dock.overrides.margin_hours),
  })

  live table = data_table.table(@rows, row => row.due, columns)

  <div class="deadlines">
    <data_table.Table
      table={@table}
      label="Refund deadlines"
      empty="No parcels are waiting."
      cards={false}
    >
      view cell(row, field) {
        if field == "spare" { <Spare row={row}/> } else { "{@table.cell_text(row, field)}" }
      }
    </data_table.Table>
  </div>
}

view Spare(row: DeadlineRow) {
  <div class="spare" class.tight={row.is_tight}>
    <span class="standing">{row.spare}</span>
    if row.is_tight { <span class="badge warning">"Tight"</span> }
    <div class="gauge"><div style.width="{row.percent}%"></div></div>
  </div>
}

fn standing(deadline: Deadline, now: Int) -> Text {
  if now > deadline.due { return "Overdue" }
  if deadline.at_risk > 0 {
    "{deadline.at_risk} at risk"
  } else {
    "{clock.span(deadline.spare)} to spare"
  }
}
