// How the console thinks, and the keys that work it.
import widgets/dialog
import widgets/shortcuts
import ../rules/deadlines { longest_job }
import ../rules/steering { cleaning_limit, pairing_limit }
import ../session

pub type Command = play | next_day | help

pub const commands = [
  shortcuts.Command { id: Command.play, label: "Play or pause", keys: "p" },
  shortcuts.Command { id: Command.next_day, label: "Go to the next day", keys: "n" },
  shortcuts.Command { id: Command.help, label: "Show this help", keys: "?" },
]

pub fn run(command: Command) {
  match command {
    :play => session.player.toggle()
    :next_day => session.skip_to_next_day()
    :help => session.open_dialog(:help)
  }
}

pub view Help() {
  <dialog.Dialog class="help" aria-label="How it works" on.close={session.close_dialog()}>
    <header>
      <h2>"How it works"</h2><button on.click={session.close_dialog()}>"Close"</button>
    </header>
    <p>
      "The supplier sends nothing more this season, so a size that sells out can only come back "
      "through returns. Four workers open parcels, clean pairs and match up strays, eight hours a day."
    </p>
    <h3>"What a cage is worth"</h3>
    <p>
      "A size is short if two days of orders would empty its shelf. A parcel labeled with that size "
      "is worth the sale it would rescue, plus any markdown that it would beat. The total is cut by "
      "how often labels from that source have been wrong. Press a cage's name to see its sum."
    </p>
    <h3>"Three rules that you can't override"</h3>
    <ol>
      <li>"A pair goes on sale only after inspection finds a matching left and right."</li>
      <li>
        "A refund is paid at opening, and is overdue after three days. Those cages come first."
      </li>
      <li>
        "A shortage is credited once. If a cage ahead would fill it, the next gets nothing for it."
      </li>
    </ol>
    <h3>"When cages are rushed"</h3>
    <p>
      "Cages from one truck share a deadline. Its spare time is how early its last parcel would be "
      "finished, if every worker ended the job in hand and then only opened parcels, oldest cage "
      "first. A parcel that would be finished late is at risk. Only cages on the dock count, so a "
      "flood can arrive already at risk. A worker who's at packing counts from when they're due back."
    </p>
    <p>
      "A deadline is tight if it has less to spare than your margin plus {longest_job} minutes, the "
      "longest job. Every cage that's due by then is rushed, oldest first."
    </p>
    <h3>"What you can override"</h3>
    <p>
      "Pick cages or hold them back, post workers to a station, and choose how much time to keep "
      "spare. The console only looks two days ahead for shortages. You can see the whole season."
    </p>
    <p>
      "While “Protect refunds” is on, the rush beats your picks, holds and posts, so a deadline with "
      "time to spare is always met. While it's off, they beat the rush. You're then warned when a "
      "deadline turns tight, and Play and Next day pause."
    </p>
    <p>
      "“Lend 1h” sends a worker to packing for an hour, after the job in hand, and earns your dock "
      "nothing. Refunds come first. Nobody is away while a cage is overdue. While refunds are "
      "protected, nobody leaves during a rush, or is away while a parcel is at risk."
    </p>
    <h3>"How oldest-first is run"</h3>
    <p>
      "It shares out its workers as the console does, but never looks at shortages or prices. Your "
      "overrides don't reach it, not even your margin. A free worker takes the first that applies:"
    </p>
    <ol class="oldest-first">
      <li>
        "Open a parcel from the oldest cage, if any of its own deadlines is tight at a margin of 0."
      </li>
      <li>"Clean, if {cleaning_limit} or more pairs wait for cleaning."</li>
      <li>"Pair, if {pairing_limit} or more wait for pairing."</li>
      <li>"Open a parcel from the oldest cage."</li>
      <li>"Clean."</li>
      <li>"Pair."</li>
    </ol>
    <shortcuts.Sheet commands={commands}/>
  </dialog.Dialog>
}
