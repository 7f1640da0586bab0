import icons { Icon }
import site
import widgets/shortcuts
import widgets/tabs
import widgets/tooltips
import ./dialogs
import ./session { Screen }
import ./views/cage_queue { CageQueue }
import ./views/cage_sheet { CageSheet }
import ./views/comparison { Comparison }
import ./views/figures { Figures }
import ./views/floor { Floor }
import ./views/help { Help }
import ./views/inspection { StrayRack, WrongLabels }
import ./views/refund_notice { RefundNotice }
import ./views/refund_outlook { RefundOutlook }
import ./views/season_dialog { SeasonDialog }
import ./views/shelf_grid { ShelfGrid }
import ./views/timeline { Timeline }
import ./views/top_bar { TopBar }

const config = site.Config { base: "./" }

view Page() {
  var keys = shortcuts.Listener()

  // A key that's held down counts once, since a day that's been skipped can't be taken back.
  fn run_shortcut(key: KeyEvent) {
    if @keys.press(key, help.commands) is some(command) and not key.repeat { help.run(command) }
  }

  <div on.keydown={run_shortcut(event)}>
    <TopBar/>
    <RefundNotice/>
    <main>
      <Timeline/>
      <Figures/>
      <TabRow/>
      <tabs.Panel id="screens" class="screen">
        match session.screen {
          :dock => <DockScreen/>
          :compare => <Comparison/>
        }
      </tabs.Panel>
    </main>
    match dialogs.shown {
      some(:cage(id)) => <CageSheet cage={id}/>
      some(:season) => <SeasonDialog/>
      some(:help) => <Help/>
      none => {}
    }
    <tooltips.Tooltips/>
  </div>
}

view TabRow() {
  <div class="tab-row">
    <tabs.Tabs
      id="screens"
      aria-label="Screens"
      items={Screen.all}
      selected={session.screen}
      on.select={session.show(value)}
    >
      view label(screen) { {screen.title} }
    </tabs.Tabs>
    if session.now == 0 {
      <p class="hint">
        "Customers want sizes that sit unopened in these cages. "
        <b>"Press Play"</b> " to watch the console dig them out, then try to beat it."
      </p>
    }
    <button class="ghost small end" on.click={session.open_dialog(:help)}>
      <Icon name={icons.info}/>"How it works"
    </button>
    <button class="ghost small" on.click={session.open_dialog(:season)}>
      <Icon name={icons.rotate_ccw}/>"Season {session.trial.number}"
    </button>
  </div>
}

view DockScreen() {
  <div class="console">
    <CageQueue/>
    <div class="beside">
      <Floor/>
      <RefundOutlook/>
      <ShelfGrid/>
      <WrongLabels/>
      <StrayRack/>
    </div>
  </div>
}
