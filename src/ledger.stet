// What the line has made, and the entries that bring it back after a restart.
import bytes { Bytes }
import ./glass { Name, Window }
import ./line { PairId }
import ./tally { Tally }

// A pair that `sealer` has confirmed.
pub data Unit { window: Window, sealer: Name, is_scrapped: Bool = false }

pub type Entry =
  | sealed(pair: PairId, window: Window, sealer: Name)
  | scrapped(pair: PairId)
  | numbered(up_to: PairId)             // Stations may have heard of pairs up to this one.
  | total(window: Window, sealed: Int)  // A whole count, with the units that are too old to list.

pub Entry is Bytes { is_saved = true }

// A count belongs to its window, and not to a row, so the orders play no part here.
pub type Ledger {
  pub readonly max_units: Size,
  pub readonly sealed: Tally = Tally(),  // Every unit that isn't scrapped, however old.
  pub readonly units: Map<PairId, Unit> = Map(),  // The latest, which can be scrapped.
  pub readonly sequence: Deque<PairId> = Deque(),  // The same units, in the order they were sealed.
  pub readonly highest_pair: PairId = 0,  // After a restart, pairs are numbered on from this.
}

pub fn Ledger.new(max_units: Size = 100_000) -> Ledger { Ledger { max_units } }

pub fn Ledger.record(edit self, id: PairId, window: Window, sealer: Name) {
  @sealed.increment(window)
  @units[id] = Unit { window, sealer }
  @sequence.push_back(id)
  @highest_pair = max(@highest_pair, id)
  if @sequence.size > @max_units and @sequence.pop_front() is some(oldest) {
    @units.swap_remove(oldest)
  }
}

// Stops counting a unit. Returns false if it was scrapped already.
pub fn Ledger.scrap(edit self, id: PairId) -> Bool {
  require @units.has(id)

  if @units[id].is_scrapped { return false }
  @sealed.decrement(@units[id].window)
  @units[id].is_scrapped = true
  true
}

// ## Restarts

// Returns false, and changes nothing, if the entry can't follow those before it.
pub fn Ledger.replay(edit self, entry: Entry) -> Bool {
  match entry {
    :sealed(id, window, sealer) if not @units.has(id) => @record(id, window, sealer)
    :scrapped(id) if @units.has(id) => _ = @scrap(id)
    :numbered(up_to) => @highest_pair = max(@highest_pair, up_to)
    :total(window, sealed) if sealed >= @sealed.count(window) => @sealed.raise_to(window, sealed)
    else => return false
  }

  true
}

// Passes on the entries that would rebuild this ledger in a new one.
pub fn Ledger.each_entry(self, put: fn(Entry)) {
  for id in @sequence {
    put(:sealed(id, @units[id].window, @units[id].sealer))
    if @units[id].is_scrapped { put(:scrapped(id)) }
  }

  for window, sealed in @sealed.counts { put(:total(window, sealed)) }
  put(:numbered(@highest_pair))
}
