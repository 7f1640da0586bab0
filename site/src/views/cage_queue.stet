// The cages that are waiting, lane by lane, in the order that they'll be opened.
import extra/sortable { Sortable }
import ../rules/catalog { Sku }
import ../rules/overrides { MarginHours }
import ../rules/queue { Lane }
import ../rules/shortages { Credit }
import ../session
import ./cage_row { CageRow, Placed }
import ./parcel { ParcelBox }

table heading(lane: Lane) -> (Str, Str) {
  :overdue  => ("Refunds overdue", "Every free worker opens these, whatever else would pay.")
  :picked   => ("Your picks", "Drag to change their order.")
  :due_soon => ("Refunds due soon", "Rushed, so that their refunds aren't late.")
  :by_value => ("By value", "Most dollars for each parcel first.")
  :held     => ("Held back", "Opened last, unless their refunds become overdue.")
}

pub view CageQueue() {
  live lines = session.plan.queue
  live placed = List.filled_by(@lines.size, place => Placed {
    id: @lines[place].cage.id,
    place,
    line: @lines[place],
  })

  live parcels = @lines.sum(line => line.cage.labels.size)

  <section class="panel queue" aria-labelledby="queue-title">
    <header>
      <h2 id="queue-title">"Waiting to be unpacked"</h2>
      <p>"{@parcels.with_noun("parcel", "parcels")} in {@lines.size.with_noun("cage", "cages")}"</p>
      <Margin/>
    </header>
    <Legend/>
    if session.sought is some(sku) { <Search sku={sku}/> }
    if @lines.is_empty() { <p class="empty">"Every cage has been opened."</p> }
    <div class="lanes">
      for lane in Lane.all {
        <LaneOfCages lane={lane} cages={@placed.filter(cage => cage.line.lane == lane)}/>
      }
    </div>
  </section>
}

view LaneOfCages(lane: Lane, cages: List<Placed>) {
  live is_over = session.trial.is_finished()

  if not cages.is_empty() {
    <div class="lane lane-{lane.name}">
      <h3>
        {heading(lane).0}
        if not @is_over { <small>{heading(lane).1}</small> }
      </h3>
      if lane == :picked and not @is_over {
        <Sortable
          items={cages}
          id={cage => cage.id}
          name={cage => "Cage {cage.id}"}
          label="Your picks"
          on.move={session.override(:move_pick(value.id, value.before))}
        >
          view row(cage) { <CageRow placed={cage}/> }
        </Sortable>
      } else {
        <ol>
          for cage in cages { <li><CageRow placed={cage}/></li> }
        </ol>
      }
    </div>
  }
}

view Search(sku: Sku) {
  live found = session.plan.queue.sum(line => line.cage.labels.count(label => label == sku))

  <p class="search">
    <span>"{@found.with_noun("parcel", "parcels")} labeled {sku.title()}"</span>
    <button class="small" on.click={session.toggle_sought(sku)}>"Show all"</button>
  </p>
}

view Margin() {
  live hours: MarginHours = session.dock.overrides.margin_hours

  <label class="margin">
    <span>"Rush a cage " <b>"{@hours}h"</b> " before it's due"</span>
    <input
      type="range"
      min="0"
      max="8"
      aria-label="Refund margin in hours"
      data-tip="A shorter margin recovers more sales, but more refunds end up late."
      disabled={session.trial.is_finished()}
      value={@hours}
      on.input={session.override(:margin(value))}
    />
  </label>
}

view Legend() {
  sku = Sku { style: :sandal, size: 39 }

  <ul class="legend" aria-hidden="true">
    <li>
      <ParcelBox label={sku} verdict={:credited(Credit { sku, sale: 0, markdown: 0 })}/>
      "Would fill a shortage"
    </li>
    <li><ParcelBox label={sku} verdict={:covered(false, [])}/>"Filled by pairs ahead of it"</li>
    <li><ParcelBox label={sku} verdict={:not_short}/>"Not short"</li>
  </ul>
}
