// The season's ten days, with what's coming on each.
import icons { Icon }
import ../rules/catalog { markdowns }
import ../rules/clock
import ../rules/season { flood_day }
import ../session
import ./shoe { ShoePicture }

pub view Timeline() {
  <ol class="timeline" aria-label="The season">
    for day in 1..=clock.season_days { <Day day={day}/> }
  </ol>
}

view Day(day: Int) {
  live percent_gone = (100 * (session.now - clock.start_of_day(day)) / clock.day).clamp(0, 100)

  <li class.today={day == clock.day_number(session.now)}>
    <div class="track"><div style.width="{@percent_gone}%"></div></div>
    <b><span class="word">"Day "</span>"{day}"</b>
    for markdown in markdowns if markdown.day == day key markdown.style {
      <span
        class="event"
        tabindex="0"
        data-tip="{markdown.style.title}s go to {markdown.percent_off}% off"
      >
        <ShoePicture style={markdown.style}/>
        <span class="sr-only">"{markdown.style.title}s "</span>
        "−{markdown.percent_off}%"
      </span>
    }
    if day == flood_day {
      <span class="event" tabindex="0" data-tip="The weekend's returns: twice as many cages">
        <Icon name={icons.truck}/><span class="sr-only">"Returns "</span>"×2"
      </span>
    }
  </li>
}
