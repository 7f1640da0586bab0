import site
import widgets/tooltips
import ./session
import ./views/cage_queue { CageQueue }
import ./views/cage_sheet { CageSheet }
import ./views/figures { Figures }
import ./views/floor { Floor }
import ./views/inspection { StrayRack, WrongLabels }
import ./views/shelf_grid { ShelfGrid }
import ./views/timeline { Timeline }
import ./views/top_bar { TopBar }

const config = site.Config { base: "./" }

view Page() {
  <div>
    <TopBar/>
    <main>
      <Timeline/>
      <Figures/>
      <div class="console">
        <CageQueue/>
        <div class="beside">
          <Floor/>
          <ShelfGrid/>
          <WrongLabels/>
          <StrayRack/>
        </div>
      </div>
    </main>
    if session.dialog is some(:cage(id)) { <CageSheet cage={id}/> }
    <tooltips.Tooltips/>
  </div>
}
