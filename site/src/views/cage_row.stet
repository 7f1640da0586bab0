// One cage in the queue.
import icons { Icon }
import ../focus
import ../folding
import ../rules/cages { Manifest, is_overdue }
import ../rules/clock
import ../rules/overrides { Override }
import ../rules/sections { Placed }
import ../rules/verdicts
import ../session
import ./parcel { ParcelBox }
import ./words

pub view CageRow(placed: Placed) {
  live line = placed.line

  <div class="cage-row" data-cage={placed.id}>
    <span class="place">"{placed.place + 1}"</span>
    <div class="name">
      <button id="name-{placed.id}" class="link" on.click={session.open_dialog(:cage(placed.id))}>
        <b>"Cage {placed.id}"</b>
      </button>
      <small class="deadline" class.danger={@line.lane == :overdue}>
        {deadline(@line.cage, session.now)}
      </small>
      <small class="source">"{@line.cage.source.title}, {@line.trust_percent}% trusted"</small>
    </div>
    <div class="wire-cage">
      for at, parcel in verdicts.judge_parcels(session.plan, placed.place) key at {
        <ParcelBox
          label={parcel.label}
          verdict={parcel.verdict}
          is_faded={session.sought is some(sku) and sku != parcel.label}
        />
      }
    </div>
    <div class="worth" class.muted={@line.value() == 0}>
      <b class="value">{words.dollars(@line.value())}</b>
      <small>"{words.dollars(@line.cents_per_parcel() / 100)} a parcel"</small>
    </div>
    <OverrideButtons
      cage={placed.id}
      is_fixed={@line.lane == :overdue or session.trial.is_finished()}
    />
  </div>
}

// Pressing a button that's on hands the cage back to the console.
view OverrideButtons(cage: Int, is_fixed: Bool) {
  live is_picked = session.dock.overrides.picked.has(cage)
  live is_held = session.dock.overrides.held.has(cage)

  fn give(change: Override, button: HtmlName, click: PointerEvent) {
    session.override(change)

    // The keyboard's focus follows the row to its new heading. A pointer has no use for that.
    is_by_keyboard = click.click_count == 0
    folding.keep_moved(if is_by_keyboard { cage } else { none })
    if is_by_keyboard { focus.move_to(button) }
  }

  <div class="buttons">
    <button
      id="pick-{cage}"
      class="ghost icon small"
      aria-label="Pick cage {cage}"
      aria-pressed={@is_picked}
      data-tip={if @is_picked { "Let the console place it" } else { "Pick: open it early" }}
      disabled={is_fixed}
      on.click={give(if @is_picked { :release(cage) } else { :pick(cage) }, "pick-{cage}", event)}
    >
      <Icon name={icons.arrow_up_to_line}/>
    </button>
    <button
      id="hold-{cage}"
      class="ghost icon small"
      aria-label="Hold back cage {cage}"
      aria-pressed={@is_held}
      data-tip={if @is_held { "Let the console place it" } else { "Hold back: open it last" }}
      disabled={is_fixed}
      on.click={give(if @is_held { :release(cage) } else { :hold(cage) }, "hold-{cage}", event)}
    >
      <Icon name={icons.arrow_down_to_line}/>
    </button>
  </div>
}

pub fn deadline(cage: Manifest, now: Int) -> Text {
  left = cage.refunds_due() - now
  if is_overdue(cage.arrived, now) { return "{clock.rough_span(-left)} overdue" }
  if left == 0 { "Due now" } else { "Due in {clock.rough_span(left)}" }
}
