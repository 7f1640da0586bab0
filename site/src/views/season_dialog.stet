// Starts a season again, or another one.
import widgets/dialog
import ../rules/season { SeasonNumber }
import ../session

pub view SeasonDialog() {
  var number: SeasonNumber? = session.trial.number

  <dialog.Dialog aria-label="Start a season" on.close={session.close_dialog()}>
    <form on.submit={if @number is some(number) { session.start_season(number) }}>
      <h2>"Start a season"</h2>
      <label>
        "Season number"
        <input inputmode="numeric" autofocus required value={edit @number}/>
        <small>"From 1 to 9999. The same number always brings the same parcels and orders."</small>
      </label>
      if session.now > 0 or session.trial.is_overridden() {
        <p>"This clears your progress and your overrides."</p>
      }
      <footer>
        <button type="button" on.click={session.close_dialog()}>"Cancel"</button>
        <button class="primary" disabled={@number is none}>"Start"</button>
      </footer>
    </form>
  </dialog.Dialog>
}
