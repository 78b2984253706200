// What the line has made, and the entries that bring it back after a restart.
import bytes { Bytes }
import ./glass { Name, PairId, Window }
import ./tally { Tally }

// A pair that `sealer` has confirmed.
pub data Unit { window: Window, sealer: Name, is_scrapped: Bool = false }

pub type Entry =
  | sealed(pair: PairId, window: Window, sealer: Name)
  | scrapped(pair: PairId)
  | numbered(up_to: PairId)             // Stations may have heard of pairs up to this one.
  | total(window: Window, sealed: Int)  // A whole count, with the units that are too old to list.

pub Entry is Bytes { is_saved = true }

// A count belongs to its window, and not to a row, so the orders play no part here.
pub type Ledger {
  pub readonly max_units: Size,
  pub readonly sealed: Tally = Tally(),  // Every unit that isn't scrapped, however old.
  pub readonly units: Map<PairId, Unit> = Map(),  // The latest, which can be scrapped.
  pub readonly sequence: Deque<PairId> = Deque(),  // The same units, in the order they were sealed.
  pub readonly highest_pair: PairId = 0,  // After a restart, pairs are numbered on from this.
}
  claim every id: PairId { @units.has(id) == @sequence.items().has(id) }
  claim every i, id in @sequence.items() {
    every j, other in @sequence.items() { i == j or id != other }
  }
  claim @sequence.size <= @max_units
  claim every id, _ in @units { id <= @highest_pair }
  claim every method {
    @highest_pair >= old @highest_pair and @max_units == old @max_units
  }

  // So scrapping never takes a count below 0.
  claim every window: Window {
    @sealed.count(window)
      >= @units.values().count(unit => unit.window == window and not unit.is_scrapped)
  }

pub fn Ledger.new(max_units: Size = 100_000) -> Ledger { Ledger { max_units } }

pub fn Ledger.record(edit self, id: PairId, window: Window, sealer: Name) {
  proved require not @units.has(id)
  claim @has_recorded(old self, id, window, sealer)

  @sealed.increment(window)
  @units[id] = Unit { window, sealer }
  @sequence.push_back(id)
  @highest_pair = max(@highest_pair, id)
  if @sequence.size > @max_units and @sequence.pop_front() is some(oldest) {
    @units.swap_remove(oldest)
  }
}

// Whether this is `before` with one more unit, which displaces only the oldest of a full list.
pub spec fn Ledger.has_recorded(
  self,
  before: Ledger,
  id: PairId,
  window: Window,
  sealer: Name,
) -> Bool {
  (every each: Window {
    @sealed.count(each) == before.sealed.count(each) + Int(each == window)
  })
    and @sequence.items()
      == (before.sequence.items() + [id])[Int(before.sequence.size == @max_units)..]
    and (every each, unit in @units {
      if each == id { unit == Unit { window, sealer } } else { before.units.get(each) == unit }
    })
    and @highest_pair == max(before.highest_pair, id)
}

// Stops counting a unit. Returns false if it was scrapped already.
pub fn Ledger.scrap(edit self, id: PairId) -> Bool {
  require @units.has(id)
  claim result == not (old @units)[id].is_scrapped
  claim @has_scrapped(old self, id)
  claim result or identical(self, old self)

  if @units[id].is_scrapped { return false }
  @sealed.decrement(@units[id].window)
  @units[id].is_scrapped = true
  true
}

// Whether this is `before` with that unit scrapped, and one less in its count unless it was
// already.
pub spec fn Ledger.has_scrapped(self, before: Ledger, id: PairId) -> Bool {
  before.units.get(id) is some(unit)
    and @units.get(id) == Unit { ..unit, is_scrapped: true }
    and (every each: PairId { each == id or @units.get(each) == before.units.get(each) })
    and (every each: Window {
      @sealed.count(each)
        == before.sealed.count(each) - Int(each == unit.window and not unit.is_scrapped)
    })
    and @sequence == before.sequence
    and @highest_pair == before.highest_pair
}

// ## Restarts

// Returns false, and changes nothing, if the entry can't follow those before it.
pub fn Ledger.replay(edit self, entry: Entry) -> Bool {
  // An entry does again what was done when it was saved.
  claim if entry is :sealed(id, window, sealer) and not (old @units).has(id) {
    result and @has_recorded(old self, id, window, sealer)
  }

  claim if entry is :scrapped(id) and (old @units).has(id) {
    result and @has_scrapped(old self, id)
  }

  claim if entry is :numbered(up_to) { result and @highest_pair >= up_to }
  claim result or identical(self, old self)

  match entry {
    :sealed(id, window, sealer) if not @units.has(id) => @record(id, window, sealer)
    :scrapped(id) if @units.has(id) => _ = @scrap(id)
    :numbered(up_to) => @highest_pair = max(@highest_pair, up_to)
    :total(window, sealed) if sealed >= @sealed.count(window) => @sealed.raise_to(window, sealed)
    else => return false
  }

  true
}

// Passes on the entries that would rebuild this ledger in a new one.
pub fn Ledger.each_entry(self, put: fn(Entry)) {
  for id in @sequence {
    put(:sealed(id, @units[id].window, @units[id].sealer))
    if @units[id].is_scrapped { put(:scrapped(id)) }
  }

  for window, sealed in @sealed.counts { put(:total(window, sealed)) }
  put(:numbered(@highest_pair))
}
