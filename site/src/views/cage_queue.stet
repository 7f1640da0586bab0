// The cages that are waiting, section by section, in the order that they'll be opened.
import extra/sortable { Sortable }
import ../folding
import ../rules/catalog { Sku }
import ../rules/sections { Placed, Section }
import ../rules/shortages { Credit }
import ../session
import ./cage_row { CageRow }
import ./parcel { ParcelBox }

table heading(section: Section, protects_refunds: Bool) -> (Str, Str) {
  :overdue     | _     => ("Refunds overdue", "Every free worker opens these, whatever else would pay.")
  :picked      | _     => ("Your picks", "Drag to change their order.")
  :rushed      | _     => ("Rushed for refunds", "Opened oldest first, while a deadline is tight.")
  :by_value    | _     => ("By value", "Most dollars for each parcel first.")
  :no_shortage | _     => ("No shortage to fill", "Opened oldest first, for their refunds.")
  :held        | true  => ("Held back", "Opened last, unless they're rushed for their refunds.")
  :held        | false => ("Held back", "Opened last, unless their refunds become overdue.")
}

pub view CageQueue() {
  live lines = session.plan.queue
  live parcels = @lines.sum(line => line.cage.labels.size)

  <section class="panel queue" aria-labelledby="queue-title">
    <header>
      <h2 id="queue-title">"Waiting to be unpacked"</h2>
      <p>"{@parcels.with_noun("parcel", "parcels")} in {@lines.size.with_noun("cage", "cages")}"</p>
    </header>
    <Legend/>
    if session.sought is some(sku) { <Search sku={sku}/> }
    if @lines.is_empty() { <p class="empty">"Every cage has been opened."</p> }
    <div class="sections">
      for section in sections.in_order(session.plan.protects_refunds) {
        <QueueSection section={section} cages={sections.cages_in(section, @lines)}/>
      }
    </div>
  </section>
}

view QueueSection(section: Section, cages: List<Placed>) {
  live is_over = session.trial.is_finished()
  live words = heading(section, session.plan.protects_refunds)
  live is_unfolded = folding.is_unfolded(section)
  live folded = sections.fold(section, cages, session.sought, folding.kept_in(section))
  live shown = if @is_unfolded { cages } else { @folded }
  live more = cages.size - @folded.size

  if not cages.is_empty() {
    <div class="section section-{section.name}">
      <h3>
        {@words.0}
        if not @is_over { <small>{@words.1}</small> }
      </h3>
      if section == :picked and not @is_over {
        <Sortable
          items={cages}
          id={cage => cage.id}
          name={cage => "Cage {cage.id}"}
          label="Your picks"
          on.move={session.override(:move_pick(value.id, value.before))}
        >
          view row(cage) { <CageRow placed={cage}/> }
        </Sortable>
      } else {
        <ol>
          for cage in @shown { <li><CageRow placed={cage}/></li> }
        </ol>
      }
      if @more > 0 {
        <button class="small fold" aria-expanded={@is_unfolded} on.click={folding.toggle(section)}>
          if @is_unfolded { "Show fewer" } else { "Show {@more} more" }
        </button>
      }
    </div>
  }
}

view Search(sku: Sku) {
  live found = session.plan.queue.sum(line => line.cage.labels.count(label => label == sku))

  <p class="search">
    <span>"{@found.with_noun("parcel", "parcels")} labeled {sku.title()}"</span>
    <button class="small" on.click={session.toggle_sought(sku)}>"Stop finding"</button>
  </p>
}

view Legend() {
  sku = Sku { style: :sandal, size: 39 }

  <ul class="legend" aria-hidden="true">
    <li>
      <ParcelBox label={sku} verdict={:credited(Credit { sku, sale: 0, markdown: 0 })}/>
      "Would fill a shortage"
    </li>
    <li><ParcelBox label={sku} verdict={:covered(false, [])}/>"Filled by pairs ahead of it"</li>
    <li><ParcelBox label={sku} verdict={:not_short}/>"Not short"</li>
  </ul>
}
