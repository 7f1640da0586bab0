// Her dock against the others: the verdict, and the figures behind it.
import fields
import extra/data_table
import ../rules/catalog { Style }
import ../rules/clock
import ../rules/dock { Dock }
import ../rules/score { Score }
import ../rules/season { SeasonNumber }
import ../rules/trial { Contender }
import ../session
import ./charts { LeadChart, WaitChart }
import ./words

data Measure { title: Text, yours: Text, untouched: Text, oldest_first: Text }
Measure is fields.Fields

pub view Comparison() {
  <div class="comparison">
    <Verdict/>
    <LeadChart/>
    <WaitChart/>
    <MeasureTable title="Sales and refunds" heading="Measure" measures={totals()}>
      "An unpaid refund counts for as long as it has waited."
    </MeasureTable>
    <MeasureTable title="Sales recovered, by style" heading="Style" measures={by_style()}>
      "Orders that only a returned pair could fill."
    </MeasureTable>
  </div>
}

view Verdict() {
  live yours = session.score.recovered_dollars
  live oldest = session.oldest_first_score.recovered_dollars
  live untouched = Score(session.trial.dock(:untouched))

  <section class="panel verdict">
    <small>
      if session.trial.is_finished() { "The season is over" } else { "So far" }
    </small>
    <h2>
      "Your dock recovered {against(@yours, @oldest)} oldest-first{percent_change(@yours, @oldest)}."
    </h2>
    <p>
      if session.trial.is_overridden() {
        "With your overrides, that's {against(@yours, @untouched.recovered_dollars)} the console alone. "
        "Late refunds: {session.score.late_refunds}, against its {@untouched.late_refunds}."
      } else {
        "Both docks get the same parcels, orders and workers. Override something, and a third shows what the console would have done alone."
      }
    </p>
    if session.trial.is_finished() {
      <div class="row">
        <button on.click={session.start_season(session.trial.number)}>"Play it again"</button>
        <button
          class="primary"
          on.click={session.start_season(SeasonNumber.of(session.trial.number + 1) else 1)}
        >
          "Next season"
        </button>
      </div>
    }
  </section>
}

fn against(amount: Int, other: Int) -> Text {
  if amount == other { return "the same as" }
  "{words.dollars((amount - other).abs())} {if amount > other { "more" } else { "less" }} than"
}

fn percent_change(amount: Int, base: Int) -> Text {
  if base == 0 or amount == base { return "" }
  percent = 100.0 * F64((amount - base).abs()) / F64(base)
  " ({if amount > base { "+" } else { "−" }}{percent.to_fixed(1)}%)"
}

view MeasureTable(title: Str, heading: Str, measures: List<Measure>, children: view()) {
  live columns = [data_table.column("title", heading, sortable: false, cell_class: "wrap")]
    + session.trial.contenders().map(
      contender => data_table.column(
        contender.name,
        contender.title,
        sortable: false,
        numeric: true,
      )
    )
  live table = data_table.table(measures, measure => measure.title, @columns)

  <section class="panel measures">
    <header><h2>{title}</h2><p>children()</p></header>
    <data_table.Table table={@table} label={title} cards={false}/>
  </section>
}

fn totals() -> List<Measure> {
  var rows: List<Measure> = [
    measure("Sales recovered", dock => words.dollars(Score(dock).recovered_dollars)),
    measure("Returned pairs sold", dock => "{Score(dock).pairs_resold}"),
    measure("Orders missed", dock => "{Score(dock).orders_missed}"),
    measure("Refunds paid", dock => "{Score(dock).refunds_paid}"),
    measure("Average refund wait", dock => clock.span(Score(dock).average_wait)),
    measure("Longest refund wait", dock => clock.span(Score(dock).longest_wait)),
    measure("Late refunds", dock => "{Score(dock).late_refunds}"),
  ]

  if session.trial.is_overridden() {
    rows.push(measure("Time lent", dock => clock.span(dock.loans.minutes)))
  }

  rows
}

fn by_style() -> List<Measure> {
  Style.all.map(
    style => measure(style.title, dock => words.dollars(dock.books.recovered_in(style)))
  )
}

fn measure(title: Str, figure: fn(Dock) -> Text) -> Measure {
  Measure {
    title,
    yours: figure(session.trial.dock(:yours)),
    untouched: figure(session.trial.dock(:untouched)),
    oldest_first: figure(session.trial.dock(:oldest_first)),
  }
}
