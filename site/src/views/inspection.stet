// What opening has turned up: how good the labels are, the latest wrong ones, and the strays.
import ../rules/cages { Contents, Source }
import ../rules/catalog { Style }
import ../rules/dock { Surprise }
import ../rules/shoes { Shoe, inspect }
import ../session
import ./shoe { ShoePicture }
import ./words

const surprises_shown = 4

pub view WrongLabels() {
  live all = session.dock.surprises
  live latest = @all[max(0, @all.size - surprises_shown)..].reversed()

  <section class="panel" aria-labelledby="labels-title">
    <header>
      <h2 id="labels-title">"Not what the label said"</h2>
      <p>"{@all.size.with_noun("parcel", "parcels")} so far"</p>
    </header>
    <dl class="trust">
      for source in Source.all {
        percent = session.dock.trust.percent(source)
        <div>
          <dt>{source.title}</dt>
          <dd>"{percent}% trusted"</dd>
          <dd class="meter"><div style.width="{percent}%"></div></dd>
        </div>
      }
    </dl>
    if @latest.is_empty() {
      <p class="muted">
        "None yet. The console learns how far to trust each source as it opens their parcels."
      </p>
    }
    <ul class="surprises">
      for at, surprise in @latest key @all.size - at { <SurpriseRow surprise={surprise}/> }
    </ul>
  </section>
}

view SurpriseRow(surprise: Surprise) {
  <li>
    <span class="found">
      for at, shoe in surprise.parcel.contents.shoes() key at {
        <ShoePicture style={shoe.sku.style} side={shoe.side}/>
      }
    </span>
    <span class="story">
      "Said " <b>{surprise.parcel.label.title()}</b> ", held {describe(surprise.parcel.contents)}"
    </span>
    <small>"Cage {surprise.cage} · {words.moment(surprise.minute)}"</small>
  </li>
}

fn describe(contents: Contents) -> Text {
  match contents {
    :one(shoe) => "only a {shoe.side.name} shoe"
    :two(one, other) => {
      if inspect(one, other) is some(pair) { return "a pair of {pair.sku().title()}" }
      if one.condition == :ruined { return "a ruined {one.side.name} shoe and its mate" }
      if one.side == other.side { return "two {one.side.name} shoes" }
      "a {one.side.name} {one.sku.size} and a {other.side.name} {other.sku.size}"
    }
  }
}

pub view StrayRack() {
  live strays = session.dock.rack.shoes

  <section class="panel rack" aria-labelledby="rack-title">
    <header>
      <h2 id="rack-title">"Stray rack"</h2>
      <p>
        "{@strays.size.with_noun("single shoe", "single shoes")}. None goes on sale without its mate."
      </p>
    </header>
    for style in Style.all {
      <RackShelf
        strays={@strays
          .filter(shoe => shoe.sku.style == style)
          .sorted_by(shoe => (shoe.sku.size, Int(shoe.side)))}
      />
    }
  </section>
}

view RackShelf(strays: List<Shoe>) {
  <ul class="rack-shelf">
    for at, shoe in strays key at {
      <li aria-label="{shoe.sku.title()}, {shoe.side.name}">
        <ShoePicture style={shoe.sku.style} side={shoe.side}/>
        "{shoe.sku.size}{if shoe.side == :left { "L" } else { "R" }}"
      </li>
    }
  </ul>
}
