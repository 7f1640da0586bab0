// The comparison's two charts. Their labels are HTML, so that they stay readable at any width.
import ../rules/catalog { markdowns }
import ../rules/clock
import ../rules/score { wait_bands }
import ../rules/trial { Contender }
import ../session
import ./axis { Axis }
import ./shoe { ShoePicture }
import ./words

const season_hours = clock.season_end / clock.hour
const band_titles: List<Text> = ["0–½", "½–1", "1–1½", "1½–2", "2–2½", "2½–3", "Late"]

data Series { key contender: Contender, values: List<Int> }

pub view LeadChart() {
  live leads = session.trial.contenders()
    .map(contender => Series { contender, values: session.trial.lead_by_hour(contender) })
  live axis = Axis(@leads.flat_map(lead => lead.values))

  <section class="panel lead-chart">
    <header>
      <h2>"Lead in recovered sales"</h2><p>"How far ahead of oldest-first, hour by hour."</p>
    </header>
    <Legend/>
    <div class="plot">
      for tick in @axis.ticks() {
        <GridLine percent_up={@axis.percent_up(tick)} label={words.signed_dollars(tick)}/>
      }
      for markdown in markdowns key markdown.day {
        <div class="markdown" style.left="{100 * markdown.starts() / clock.season_end}%">
          <ShoePicture style={markdown.style}/>"−{markdown.percent_off}%"
        </div>
      }
      <svg
        viewBox="0 0 {season_hours} 100"
        preserveAspectRatio="none"
        role="img"
        aria-label="Each dock's lead over oldest-first"
      >
        // Her line is drawn last, so that it's on top.
        for lead in @leads.reversed() {
          <polyline class={lead.contender.name} points={points(lead.values, @axis)}/>
        }
      </svg>
    </div>
    <div class="labels">
      for day in 1..=clock.season_days {
        <span>
          if day == 1 { "Day 1" } else { "{day}" }
        </span>
      }
    </div>
  </section>
}

fn points(by_hour: [Int], axis: Axis) -> Text {
  List
    .filled_by(
      by_hour.size,
      hour => "{hour},{(100.0 - axis.percent_up(by_hour[hour])).to_fixed(2)}",
    )
    .join(" ")
}

pub view WaitChart() {
  live counts = session.trial.contenders()
    .map(contender => Series { contender, values: wait_bands(session.trial.dock(contender)) })
  live axis = Axis(@counts.flat_map(series => series.values))

  <section class="panel wait-chart">
    <header>
      <h2>"Refund delays"</h2><p>"Refunds by the working days that they waited."</p>
    </header>
    <Legend/>
    <div class="plot">
      for tick in @axis.ticks() {
        <GridLine percent_up={@axis.percent_up(tick)} label="{tick}"/>
      }
      for band, title in band_titles key band {
        <div class="band" class.late={band == band_titles.size - 1}>
          for series in @counts {
            count = series.values[band]
            <div
              class="bar {series.contender.name}"
              style.height="{@axis.percent_up(count)}%"
              role="img"
              aria-label="{series.contender.title}, {title}: {count}"
            >
              <span>"{count}"</span>
            </div>
          }
        </div>
      }
    </div>
    <div class="labels">
      for title in band_titles { <span>{title}</span> }
    </div>
  </section>
}

view GridLine(percent_up: F64, label: Str) {
  <div class="grid-line" style.bottom="{percent_up}%"><span>{label}</span></div>
}

view Legend() {
  <ul class="legend">
    for contender in session.trial.contenders() {
      <li class={contender.name}>{contender.title}</li>
    }
  </ul>
}
