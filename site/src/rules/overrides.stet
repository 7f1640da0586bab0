// What the supervisor has told the console to do differently.
import ./clock

pub table Station | title: Str | minutes: Int {
  opening         | "Opening"  | 15
  cleaning        | "Cleaning" | 20
  pairing         | "Pairing"  | 10
}

pub table Worker | title: Str {
  ana            | "Ana"
  ben            | "Ben"
  chi            | "Chi"
  dev            | "Dev"
}

// How long before a cage's refunds fall due it's rushed, whatever it's worth.
pub type MarginHours = Int where 0 <= it <= 8

pub type Override =
  | pick(cage: Int)
  | move_pick(cage: Int, before: Int?)
  | hold(cage: Int)
  | release(cage: Int)
  | post(worker: Worker, station: Station?)
  | margin(hours: MarginHours)

// `picked` is in the order that she wants those cages opened.
pub type Overrides {
  pub readonly picked: List<Int> = [],
  pub readonly held: List<Int> = [],
  pub readonly posts: Map<Worker, Station> = Map(),
  pub readonly margin_hours: MarginHours = 3,
}

pub fn Overrides.new() -> Overrides { Overrides {} }

pub fn Overrides.margin(self) -> Int { @margin_hours * clock.hour }

pub fn Overrides.apply(edit self, override: Override) {
  match override {
    :pick(cage) => {
      @release(cage)
      @picked.push(cage)
    }
    :move_pick(cage, before) => {
      if not @picked.has(cage) { return }
      @release(cage)
      @picked.insert(@picked.find_where(other => other == before) else @picked.size, cage)
    }
    :hold(cage) => {
      @release(cage)
      @held.push(cage)
    }
    :release(cage) => @release(cage)
    :post(worker, some(station)) => @posts[worker] = station
    :post(worker, none) => _ = @posts.swap_remove(worker)
    :margin(hours) => @margin_hours = hours
  }
}

fn Overrides.release(edit self, cage: Int) {
  @picked.retain(other => other != cage)
  @held.retain(other => other != cage)
}
