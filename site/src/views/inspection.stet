// What opening has turned up: how good the labels are, the latest wrong ones, and the strays.
import ../rules/cages { Contents, Source }
import ../rules/catalog { Style }
import ../rules/dock { Surprise }
import ../rules/shoes { inspect }
import ../rules/strays { Stray }
import ../session
import ./shoe { ShoePicture }
import ./words

const surprises_shown = 4

pub view WrongLabels() {
  live all = session.dock.surprises
  live latest = @all[max(0, @all.size - surprises_shown)..].reversed()

  <section class="panel" aria-labelledby="labels-title">
    <header>
      <h2 id="labels-title">"Not what the label said"</h2>
      <p>"{@all.size.with_noun("parcel", "parcels")} so far"</p>
    </header>
    <dl class="trust">
      for source in Source.all {
        percent = session.dock.trust.percent(source)
        <div>
          <dt>{source.title}</dt>
          <dd>"{percent}% trusted"</dd>
          <dd class="meter"><div style.width="{percent}%"></div></dd>
        </div>
      }
    </dl>
    if @latest.is_empty() {
      <p class="muted">
        "None yet. The console learns how far to trust each source as it opens their parcels."
      </p>
    }
    <ul class="surprises">
      for at, surprise in @latest key @all.size - at { <SurpriseRow surprise={surprise}/> }
    </ul>
  </section>
}

view SurpriseRow(surprise: Surprise) {
  <li>
    <span class="found">
      for at, shoe in surprise.parcel.contents.shoes() key at {
        <ShoePicture style={shoe.sku.style} side={shoe.side}/>
      }
    </span>
    <span class="story">
      "Said " <b>{surprise.parcel.label.title()}</b> ", held {describe(surprise.parcel.contents)}"
    </span>
    <small>"Cage {surprise.cage} · {words.moment(surprise.minute)}"</small>
  </li>
}

fn describe(contents: Contents) -> Text {
  match contents {
    :one(shoe) => "only a {shoe.side.name} shoe"
    :two(one, other) => {
      if inspect(one, other) is some(pair) { return "a pair of {pair.sku().title()}" }
      if one.condition == :ruined { return "a ruined {one.side.name} shoe and its mate" }
      if one.side == other.side { return "two {one.side.name} shoes" }
      "a {one.side.name} {one.sku.size} and a {other.side.name} {other.sku.size}"
    }
  }
}

pub view StrayRack() {
  live strays = session.dock.rack.marked()

  <section class="panel rack" aria-labelledby="rack-title">
    <header>
      <h2 id="rack-title">"Stray rack"</h2>
      <p>
        "{@strays.size.with_noun("single shoe", "single shoes")}. None goes on sale without its mate. "
        "Those in a box can be paired now."
      </p>
    </header>
    for style in Style.all {
      <RackShelf
        style={style}
        strays={@strays
          .filter(stray => stray.shoe.sku.style == style)
          .sorted_by(stray => (stray.shoe.sku.size, Int(stray.shoe.side)))}
      />
    }
  </section>
}

view RackShelf(style: Style, strays: List<Stray>) {
  <div class="rack-shelf" data-rack={style.name}>
    <h3>{style.title}</h3>
    if strays.is_empty() {
      <p class="muted">"None"</p>
    } else {
      <ul>
        for at, stray in strays key at { <li><StrayShoe stray={stray}/></li> }
      </ul>
    }
  </div>
}

view StrayShoe(stray: Stray) {
  live shoe = stray.shoe
  live note = if stray.can_be_paired { ", can be paired now" } else { "" }

  <span
    class="stray"
    class.marked={stray.can_be_paired}
    role="img"
    aria-label="{@shoe.sku.title()}, {@shoe.side.name}{@note}"
  >
    <ShoePicture style={@shoe.sku.style} side={@shoe.side}/>
    "{@shoe.sku.size}{if @shoe.side == :left { "L" } else { "R" }}"
  </span>
}
