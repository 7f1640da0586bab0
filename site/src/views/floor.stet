// The three stations, the workers who move among them, and the work that's waiting at each.
import avatar { Avatar }
import ../rules/clock
import ../rules/jobs { Job }
import ../rules/loans { Loan }
import ../rules/overrides { Station, Worker }
import ../rules/steering { Waiting }
import ../session
import ./shoe { ShoePicture }
import ./words

pub view Floor() {
  <section class="panel floor" aria-labelledby="floor-title">
    <header>
      <h2 id="floor-title">"Workers"</h2>
      <p>"Urgent refunds first, and then whatever pays most."</p>
    </header>
    <div class="stations">
      for station in Station.all {
        <div class="station" data-station={station.name}>
          <h3>{station.title}</h3>
          <small
            tabindex="0"
            data-tip="What an hour here is worth to the console. It's a priority, and can be more than the shoes will sell for."
          >
            "{words.dollars(session.plan.dollars_an_hour(station))} an hour"
          </small>
        </div>
      }
    </div>
    for worker in Worker.all { <WorkerRow worker={worker}/> }
    <div class="benches">
      <NextCage/>
      <Bench station={:cleaning} pairs={session.plan.cleaning}/>
      <Bench station={:pairing} pairs={session.plan.pairing}/>
    </div>
    <PutOff/>
  </section>
}

view WorkerRow(worker: Worker) {
  live job = session.dock.job_of(worker)
  live post: Station? = session.dock.overrides.posts.get(worker)
  live station = @job?.work.station() else @post else Station.opening
  live is_lent = session.dock.loans.of(worker) is not none

  <div class="worker" data-worker={worker.name}>
    <div class="controls">
      <label>
        <b>{worker.title}</b>
        <select
          aria-label="Post {worker.title}"
          disabled={session.trial.is_finished()}
          value={@post}
          on.change={session.override(:post(worker, value))}
        >
          <option value="">"Auto"</option>
          for choice in Station.all { <option value={choice.name}>{choice.title}</option> }
        </select>
      </label>
      // It's one button for both, so that it keeps the focus.
      <button
        class="small"
        aria-label={
          if @is_lent { "Call {worker.title} back" } else { "Lend {worker.title} for an hour" }
        }
        disabled={session.trial.is_finished()}
        on.click={session.override(if @is_lent { :call_back(worker) } else { :lend(worker) })}
      >
        if @is_lent { "Call back" } else { "Lend 1h" }
      </button>
    </div>
    if session.dock.loans.back_at(worker) is some(minute) {
      <div class="away">
        <small>"At packing, back in {clock.span(minute - session.now)}"</small>
      </div>
    } else {
      <div class="track">
        <div
          class="token"
          class.idle={@job is none}
          style.left="{F64(Int(@station)) * 100.0 / 3.0}%"
        >
          <Avatar name={worker.title} aria-hidden="true"/>
          if @job is some(job) {
            <InHand job={job} is_lent={@is_lent}/>
          } else if @is_lent {
            <PackingNext/>
          } else {
            <small>"Nothing to do"</small>
          }
        </div>
      </div>
    }
  </div>
}

view PackingNext() { <small class="leaving">"Packing next"</small> }

// This is always drawn, so that a screen reader hears why a worker hasn't left.
view PutOff() {
  live names = Worker.all
    .filter(worker => session.dock.loans.of(worker) == Loan.put_off)
    .map(worker => "{worker.title}")

  <div class="put-off" role="status">
    if not @names.is_empty() and not session.trial.is_finished() {
      <p>"{words.listed(@names)} will go to packing once refunds can spare them."</p>
    }
  </div>
}

view InHand(job: Job, is_lent: Bool) {
  live sku = job.work.sku()
  live minutes = job.work.station().minutes

  <div class="in-hand">
    <span class="sr-only">"{job.work.station().title} "</span>
    <b><ShoePicture style={@sku.style}/>{@sku.title()}</b>
    if is_lent {
      <PackingNext/>
    } else {
      <small class.danger={job.reason == :overdue}>{job.reason.title}</small>
    }
  </div>
  <div class="progress" style.width="{100 - 100 * (job.done_at - session.now) / @minutes}%"></div>
}

view NextCage() {
  <div class="bench" data-bench="opening">
    <small>
      if session.plan.queue.first() is some(line) {
        "Cage {line.cage.id} is next"
      } else {
        "No cages waiting"
      }
    </small>
  </div>
}

// The pairs that would fill a shortage come first, in color. Only three rows show, so that the
// page doesn't jump about, but the tooltip has them all.
view Bench(station: Station, pairs: List<Waiting>) {
  live in_order = pairs.sorted_by(pair => -pair.worth)

  <div class="bench" data-bench={station.name} tabindex="0" data-tip={contents(@in_order)}>
    <small>"{pairs.size.with_noun("pair", "pairs")} waiting"</small>
    <div class="pairs">
      for at, pair in @in_order key at {
        <span class.not-short={pair.worth == 0}>
          <ShoePicture style={pair.sku.style}/>
        </span>
      }
    </div>
  </div>
}

fn contents(pairs: [Waiting]) -> Text {
  if pairs.is_empty() { return "Nothing is waiting" }
  var counts = Map<Text, Int>()
  for pair in pairs { counts.get_or_insert(pair.sku.title(), 0) += 1 }

  words.listed(counts.map((title, count) => if count == 1 { title } else { "{title} ×{count}" }))
}
