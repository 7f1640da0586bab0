// What the supervisor has told the console to do differently.

part proofs/overrides

pub table Station | title: Str | minutes: Int {
  opening         | "Opening"  | 15
  cleaning        | "Cleaning" | 20
  pairing         | "Pairing"  | 10
}

pub table Worker | title: Str {
  ana            | "Ana"
  ben            | "Ben"
  chi            | "Chi"
  dev            | "Dev"
}

// How much time she wants each refund deadline to keep spare.
pub type MarginHours = Int where 0 <= it <= 8

pub type Override =
  | pick(cage: Int)
  | move_pick(cage: Int, before: Int?)
  | hold(cage: Int)
  | release(cage: Int)
  | post(worker: Worker, station: Station?)
  | margin(hours: MarginHours)
  | protect(is_on: Bool)
  | lend(worker: Worker)
  | call_back(worker: Worker)

// `picked` is in the order that she wants those cages opened. While `protects_refunds` is on, the
// rush beats her picks, holds and posts.
pub type Overrides {
  pub readonly picked: List<Int> = [],
  pub readonly held: List<Int> = [],
  pub readonly posts: Map<Worker, Station> = Map(),
  pub readonly margin_hours: MarginHours = 0,
  pub readonly protects_refunds: Bool = true,
}
  // A cage is picked or held, and never both or twice.
  claim every cage: Int {
    @picked.count(id => id == cage) + @held.count(id => id == cage) <= 1
  }

pub fn Overrides.new() -> Overrides { Overrides {} }

// Every other cage is picked or held as it was, and the other picks are in the same order.
pub spec fn Overrides.differ_only_in(self, cage: Int, before: Overrides) -> Bool {
  @picked.filter(id => id != cage) == before.picked.filter(id => id != cage)
    and @held.filter(id => id != cage) == before.held.filter(id => id != cage)
}

pub fn Overrides.apply(edit self, override: Override) {
  claim match override {
    :pick(cage) => @picked.last() == cage and @differ_only_in(cage, old self)
    :move_pick(cage, before) => @picked.has(cage) == (old @picked).has(cage)
      and @held == old @held
      and @differ_only_in(cage, old self)
      and if @picked.find(cage) is some(at) {
        @picked.get(at + 1)
          == (if before is some(next) and next != cage and (old @picked).has(next) {
            before
          } else {
            none
          })
      }
    :hold(cage) => @held.has(cage) and @differ_only_in(cage, old self)
    :release(cage) =>
      not @picked.has(cage) and not @held.has(cage) and @differ_only_in(cage, old self)
    else => @picked == old @picked and @held == old @held
  }

  // Only she moves the switch, and it leaves her posts and her margin as they were.
  claim if override is :protect(is_on) {
    identical(self, Overrides { ..old self, protects_refunds: is_on })
  } else {
    @protects_refunds == old @protects_refunds
  }

  match override {
    :pick(cage) => {
      @release(cage)
      @picked.push(cage)
    }
    :move_pick(cage, before) => {
      if not @picked.has(cage) { return }
      prove @picked.count(id => id == cage) > 0
      prove every id in @held { id != cage }
      @release(cage)
      prove @held == old @held
      at = @picked.find_where(other => other == before) else @picked.size
      proof inserting_keeps_the_rest(@picked, at, cage)
      @picked.insert(at, cage)
    }
    :hold(cage) => {
      @release(cage)
      @held.push(cage)
    }
    :release(cage) => @release(cage)
    :post(worker, some(station)) => @posts[worker] = station
    :post(worker, none) => _ = @posts.swap_remove(worker)
    :margin(hours) => @margin_hours = hours
    :protect(is_on) => @protects_refunds = is_on
    :lend(_) | :call_back(_) => {}  // A loan runs with the clock, so Loans keeps those.
  }
}

fn Overrides.release(edit self, cage: Int) {
  @picked.retain(other => other != cage)
  @held.retain(other => other != cage)
}
