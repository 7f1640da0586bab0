import site
import widgets/tooltips
import ./views/figures { Figures }
import ./views/timeline { Timeline }
import ./views/top_bar { TopBar }

const config = site.Config { base: "./" }

view Page() {
  <div>
    <TopBar/>
    <main>
      <Timeline/>
      <Figures/>
    </main>
    <tooltips.Tooltips/>
  </div>
}
