// The panes and pairs on the line, and what holds of them after every change. The changes are in
// the parts. None of them waits or reads a clock, and other modules can't write a Line's fields.
import ./answers { Cancellation, Notice, Reason, Refusal }
import ./dirty { DirtyPanes }
import ./glass { Coating, Glass, Name, PairId, Side, Window }
import ./ledger { Entry, Ledger }
import ./orders { Orders, Quantity }
import ./panes { Age, Finding, Holder, OffLinePane, Pair, Pane }
import ./tally { Tally }

part line/reporting, line/pairing, line/moving, line/sealing, line/removing, line/timing
part line/progress

pub data Settings {
  dwell: Duration,           // How long washed glass stays clean.
  seal_time: Duration = 0s,  // Glass needs more than this left to be paired or handed out.
  max_panes: Size = 20_000,
  max_off_line: Size = 20_000,  // With this many off the line, a new refusal isn't remembered.
  max_dirty: Size = 20_000,
  max_endings: Size = 10_000,
} where seal_time >= 0s

pub type Line {
  pub readonly settings: Settings,
  pub readonly orders: Orders,
  pub readonly now: MonotonicTime,  // Only `advance` moves this.
  pub readonly panes: Map<Name, Pane> = Map(),
  pub readonly pairs: Map<PairId, Pair> = Map(),
  pub readonly off_line: Map<Name, OffLinePane> = Map(),
  pub readonly dirty: DirtyPanes,  // Those that were pulled, or that expired with a sealer.
  pub readonly ledger: Ledger,
  paired: Tally = Tally(),  // How many of `pairs` are for each window.
  pub readonly last_pair_id: PairId = 0,
  endings: Deque<Ending> = Deque(),
}
  // **Coatings.** Every unsealed pane is one that its order calls for.
  claim every _, pane in @panes { pane.place is :sealed(_, _) or @orders.calls_for(pane.glass) }

  // Only `report` makes or changes a finding. Otherwise it lasts while the pane is remembered.
  claim every pub method except [report] {
    every label, pane in @off_line { pane.finding == (old @off_line).get(label)?.finding }
  }

  // **Dwell.** Every pane on the line is still clean, and none gains time while it's there.
  claim every _, pane in @panes { @now < pane.clean_until }
  claim every method {
    every label, before in old @panes {
      if @panes.get(label) is some(after) { after.clean_until <= before.clean_until }
    }
  }

  // Nor does one gain time by leaving and coming back. Only `report` and `pull` can change when a
  // dwell ends, or forget that early, and they say how.
  claim every label, pane in @off_line { @now < pane.clean_until and not @panes.has(label) }
  claim @panes.size + @off_line.size <= @settings.max_panes + @settings.max_off_line
  claim every pub method except [report, pull] {
    every label: Name {
      if (old self).dwell_end(label) is some(end) and @now < end {
        @dwell_end(label) == end
      } else {
        @dwell_end(label) is none
      }
    }
  }

  // **Dirty glass.** It's off the line, with no dwell. Only `report` can say that it's been washed.
  claim every label, since in @dirty.since {
    since <= @now and not @panes.has(label) and not @off_line.has(label)
  }
  claim @dirty.max_size == @settings.max_dirty
  claim every pub method except [report] { @dirty.keeps_all(old @dirty) }
  claim every method except [report, end_dwell, pull, advance] { identical(@dirty, old @dirty) }

  // **No waste.** Only `report` adds a pane, and only it and `move` change a pane's details. Those
  // that are listed here say which panes and pairs they take off, and nothing else takes off any.
  claim every pub method except [report, move] {
    every label, pane in @panes {
      (old @panes).get(label) is some(earlier) and pane.continues(earlier)
    }
  }
  claim every pub method except [report, pull, advance, set_orders] {
    every label, _ in old @panes { @panes.has(label) }
  }
  claim every pub method except [report, pull, advance, set_orders, seal, release, move] {
    every id, _ in old @pairs { @pairs.has(id) }
  }
  claim @panes.size <= @settings.max_panes

  // What the other claims are measured against doesn't shift under them.
  claim every method { @settings == old @settings }
  claim every method except [advance, set_time] { @now == old @now }
  claim every method except [set_orders] { identical(@orders, old @orders) }

  // **Pairs.** A pair is an outer and an inner pane for the same window, and both are in that pair.
  claim every id, pair in @pairs {
    @panes.get(pair.outer) is some(outer)
      and @panes.get(pair.inner) is some(inner)
      and outer.glass.side is :outer
      and inner.glass.side is :inner
      and outer.glass.window == pair.window
      and inner.glass.window == pair.window
      and outer.place == :paired(id)
      and inner.place == :paired(id)
  }
  claim every label, pane in @panes {
    if pane.place is :paired(id) { @pairs.get(id) is some(pair) and pair.has(label) }
  }
  claim every window: Window { @paired.count(window) == @pair_count(window) }
  claim every id, _ in @pairs { id <= @last_pair_id }
  claim every _, pane in @panes {
    if pane.place is :set_aside(held) { @has_ended(held.pair) }
  }
  claim every _, pane in @off_line {
    if pane.holder is some(held) { @has_ended(held.pair) }
  }

  // A pair keeps its panes, and its id is never used again, so one that has ended can't come back.
  claim every method { @last_pair_id >= old @last_pair_id }
  claim every method {
    every id, pair in @pairs {
      if (old @pairs).get(id) is some(before) {
        pair.outer == before.outer and pair.inner == before.inner
      } else {
        id > old @last_pair_id
      }
    }
  }

  // A pair is made only of panes that there's time to seal.
  claim every method {
    every id, pair in @pairs { (old @pairs).has(id) or @has_time_to_seal(pair) }
  }

  // **Quantities.** A pair is made only if its row is then within its quantity.
  claim every method {
    every id, pair in @pairs { (old @pairs).has(id) or @is_within_quantity(pair.window) }
  }

  // An unclaimed pair is undone as soon as it's late, or its row is over its quantity.
  claim every method {
    if (old self).is_settled() { @is_settled() }
  }

  // **Counts.** Only `seal` and `scrap` change the ledger, and a unit's number is no other pair's.
  claim every method except [seal, scrap] { identical(@ledger, old @ledger) }
  claim @ledger.highest_pair <= @last_pair_id
  claim every id, _ in @pairs { not @ledger.units.has(id) }

  // **Claims.** Only `claim_pair` gives a pair to a sealer, and only `release` takes one back.
  claim every method except [claim_pair] {
    every id, pair in @pairs { pair.sealer is none or (old @pairs).get(id) == pair }
  }
  claim every method except [release, release_pair] {
    every id, pair in old @pairs {
      pair.sealer is none or not @pairs.has(id) or @pairs.get(id) == pair
    }
  }

  // So no change moves a pair from one sealer to another.
  claim every method {
    every id, pair in @pairs {
      if (old @pairs).get(id)?.sealer is some(holder) {
        pair.sealer is none or pair.sealer == holder
      }
    }
  }

  // The same goes for each pane, in a pair or set aside. While it's on the line, it stays with its
  // sealer until it's released or sealed.
  claim every method except [claim_pair] {
    every label, _ in @panes {
      @holder(label) is none or @holder(label) == (old self).holder(label)
    }
  }
  claim every method except [release, release_pair, release_canceled, seal] {
    every label, _ in @panes {
      (old self).holder(label) is none or @holder(label) == (old self).holder(label)
    }
  }

  // Leaving the line doesn't free it, or give it to anyone. Until its dwell is forgotten, nothing
  // says that it has been through a washer.
  claim every pub method {
    every label, pane in @off_line {
      pane.holder is none or pane.holder == (old self).holder(label)
    }
  }
  claim every pub method except [release, seal] {
    every label: Name {
      if (old self).holder(label) is some(held) and @dwell_end(label) is not none {
        @holder(label) == held
      }
    }
  }

  // A sealer holds one pair at a time.
  claim every id, pair in @pairs {
    every other_id, other in @pairs {
      id == other_id or pair.sealer is none or pair.sealer != other.sealer
    }
  }

  // **Sealing.** Only `seal` seals a pane, or records a pair as sealed.
  claim every method except [seal] {
    every label, pane in @panes {
      if pane.place is :sealed(_, _) { (old @panes).get(label) == pane }
    }
  }
  claim every method except [seal, record_ending] { @records_no_seal(old self) }

  // A sealed pane stays as it is until its dwell ends, so it's never put back or paired again.
  claim every pub method {
    every label, pane in old @panes {
      if pane.place is :sealed(_, _) and @now < pane.clean_until { @panes.get(label) == pane }
    }
  }

// A line starts with no glass. The ledger has what earlier runs made.
pub fn Line.new(
  settings: Settings,
  take orders: Orders,
  now: MonotonicTime,
  take ledger: Ledger = Ledger(),
) -> Line {
  claim result.pairs.is_empty() and identical(result.ledger, old ledger)

  var endings = Deque<Ending>()
  for at in max(ledger.sequence.size - settings.max_endings, 0)..ledger.sequence.size {
    id = ledger.sequence[at]
    endings.push_back(Ending { pair: id, sealer: ledger.units[id].sealer, outcome: :sealed })
  }

  dirty = DirtyPanes(settings.max_dirty)
  Line { settings, orders, now, dirty, last_pair_id: ledger.highest_pair, ledger, endings }
}

// The harms that the claims above are there to rule out, in the plant's terms.
pub proof fn every_pair_makes_a_good_unit(line: Line) {
  // No pane is in two pairs.
  claim every id, pair in line.pairs {
    every other_id, other in line.pairs {
      id == other_id or not (other.has(pair.outer) or other.has(pair.inner))
    }
  }

  // No pair has a coating the wrong way round, or glass that needs washing.
  claim every _, pair in line.pairs {
    line.panes.get(pair.outer) is some(outer)
      and line.panes.get(pair.inner) is some(inner)
      and line.orders.windows.get(outer.glass.window) is some(wanted)
      and outer.glass.coating == wanted.outer
      and inner.glass.coating == wanted.inner
      and line.now < outer.clean_until
      and line.now < inner.clean_until
  }
}

// If every pair that a sealer could be given were sealed, along with those that sealers have, no
// row would have more than was ordered.
pub proof fn no_unclaimed_pair_is_surplus(line: Line) {
  require line.is_settled()
  claim every _, pair in line.pairs {
    if pair.sealer is none and line.orders.quantities.get(pair.window) is some(quantity) {
      line.ledger.sealed.count(pair.window) + line.pair_count(pair.window) <= quantity
    }
  }
}

// ## Lookups that the parts share

// When a pane's dwell ends, if that's known, whether or not it's on the line.
pub fn Line.dwell_end(self, label: Name) -> MonotonicTime? {
  claim if @panes.get(label) is some(pane) {
    result == pane.clean_until
  } else {
    result == @off_line.get(label)?.clean_until
  }

  @panes.get(label)?.clean_until else @off_line.get(label)?.clean_until
}

// Who has an unsealed pane, whether it's in a pair, set aside or off the line.
pub fn Line.holder(self, label: Name) -> Holder? {
  claim every id, pair in @pairs {
    if pair.has(label) {
      result?.sealer == pair.sealer and (result is none or result?.pair == id)
    }
  }

  claim if @panes.get(label)?.place is some(:set_aside(held)) { result == held }

  claim if @panes.get(label) is some(pane) {
    result is none or pane.place is :paired(_) | :set_aside(_)
  } else {
    result == @off_line.get(label)?.holder
  }

  pane = @panes.get(label) else return @off_line.get(label)?.holder
  match pane.place {
    :paired(id) => Holder { pair: id, sealer: try @pairs[id].sealer }
    :set_aside(held) => held
    :waiting | :sealed(_, _) => none
  }
}

// When the first of a pair's panes stops being clean.
pub fn Line.deadline(self, pair: Pair) -> MonotonicTime {
  require @panes.has(pair.outer) and @panes.has(pair.inner)
  claim result <= @panes[pair.outer].clean_until and result <= @panes[pair.inner].clean_until
  claim result == @panes[pair.outer].clean_until or result == @panes[pair.inner].clean_until

  min(@panes[pair.outer].clean_until, @panes[pair.inner].clean_until)
}

fn Line.leaves_time_to_seal(self, deadline: MonotonicTime) -> Bool {
  deadline - @now > @settings.seal_time
}

// How many dwells are known, on the line and off it.
fn Line.known_count(self) -> Int { @panes.size + @off_line.size }

fn Settings.max_known(self) -> Int { @max_panes + @max_off_line }

// Returns the labels of the panes that match.
fn Line.oldest_first(self, matches: fn(Pane) -> Bool) -> List<Name> {
  claim every label in result { @panes.get(label) is some(pane) and matches(pane) }
  claim every label, pane in @panes {
    if matches(pane) { result.has(label) }
  }

  var found = List<(MonotonicTime, Name)>()
  for label, pane in @panes {
    invariant every each in found { @panes.get(each.1) is some(earlier) and matches(earlier) }

    invariant every done, earlier in @panes {
      _rest.has(done) or not matches(earlier) or found.has((earlier.clean_until, done))
    }

    if matches(pane) { found.push((pane.clean_until, label)) }
  }

  found.sorted().map(each => each.1)
}

// ## Terms for the claims

// Whether each of a pair's panes has more time left than a sealer needs. The code works this out
// another way, so that a slip there can't hide in the claims.
spec fn Line.has_time_to_seal(self, pair: Pair) -> Bool {
  @panes.get(pair.outer) is some(outer)
    and @panes.get(pair.inner) is some(inner)
    and outer.clean_until - @now > @settings.seal_time
    and inner.clean_until - @now > @settings.seal_time
}

// Whether all the other panes are still here with their deadlines, and all the other pairs stand.
spec fn Line.keeps_others(self, before: Line, label: Name) -> Bool {
  (every other, pane in before.panes {
    other == label or (@panes.get(other) is some(after) and after.continues(pane))
  })
    and (every other, _ in @panes { other == label or before.panes.has(other) })
    and (every other: Name {
      other == label or @off_line.get(other) == before.off_line.get(other)
    })
    and (every id, pair in before.pairs { pair.has(label) or @pairs.get(id) == pair })
}

// Whether this number has been used up, and isn't that of a present pair.
spec fn Line.has_ended(self, id: PairId) -> Bool { id <= @last_pair_id and not @pairs.has(id) }

spec fn Line.records_no_seal(self, before: Line) -> Bool {
  every ending in @endings {
    ending.outcome is not :sealed or before.endings.items().has(ending)
  }
}

spec fn Line.pair_count(self, window: Window) -> Int {
  @pairs.values().count(pair => pair.window == window)
}

spec fn Line.is_within_quantity(self, window: Window) -> Bool {
  if @orders.quantities.get(window) is some(quantity) {
    @ledger.sealed.count(window) + @paired.count(window) <= quantity
  }
}

// Whether there's no pair to undo.
pub spec fn Line.is_settled(self) -> Bool {
  every _, pair in @pairs {
    pair.sealer is not none or (@has_time_to_seal(pair) and @is_within_quantity(pair.window))
  }
}
