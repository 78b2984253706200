// What the line has made.
import ./glass { Name, Window }
import ./line { PairId }
import ./tally { Tally }

// A pair that `sealer` has confirmed.
pub data Unit { window: Window, sealer: Name, is_scrapped: Bool = false }

// A count belongs to its window, and not to a row, so the orders play no part here.
pub type Ledger {
  pub readonly max_units: Size,
  pub readonly sealed: Tally = Tally(),            // Every unit that isn't scrapped, however old.
  pub readonly units: Map<PairId, Unit> = Map(),   // The latest, which can be scrapped.
  pub readonly sequence: Deque<PairId> = Deque(),  // The same units, in the order they were sealed.
}

pub fn Ledger.new(max_units: Size = 100_000) -> Ledger { Ledger { max_units } }

pub fn Ledger.record(edit self, id: PairId, window: Window, sealer: Name) {
  @sealed.increment(window)
  @units[id] = Unit { window, sealer }
  @sequence.push_back(id)
  if @sequence.size > @max_units and @sequence.pop_front() is some(oldest) {
    @units.swap_remove(oldest)
  }
}

// Stops counting a unit. Returns false if it was scrapped already.
pub fn Ledger.scrap(edit self, id: PairId) -> Bool {
  require @units.has(id)

  if @units[id].is_scrapped { return false }
  @sealed.decrement(@units[id].window)
  @units[id].is_scrapped = true
  true
}
