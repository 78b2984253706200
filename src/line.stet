// The panes and pairs on the line, and the rules for changing them. Nothing here waits or reads a
// clock, and other modules can't write a Line's fields.
import ./answers { Cancellation, Notice, Reason, Refusal }
import ./dirty { DirtyPanes }
import ./glass { Glass, Name, PairId, Side, Window }
import ./ledger { Entry, Ledger }
import ./orders { Orders, Quantity }
import ./panes { Age, Finding, Holder, OffLinePane, Pair, Pane }
import ./tally { Tally }

part line/pairing, line/sealing, line/removing, line/timing, line/progress

pub data Settings {
  dwell: Duration,           // How long washed glass stays clean.
  seal_time: Duration = 0s,  // Glass needs more than this left to be paired or handed out.
  max_panes: Size = 20_000,
  max_off_line: Size = 20_000,  // With this many off the line, a new refusal isn't remembered.
  max_dirty: Size = 20_000,
  max_endings: Size = 10_000,
} where seal_time >= 0s

pub type Line {
  pub readonly settings: Settings,
  pub readonly orders: Orders,
  pub readonly now: MonotonicTime,  // Only `advance` moves this.
  pub readonly panes: Map<Name, Pane> = Map(),
  pub readonly pairs: Map<PairId, Pair> = Map(),
  pub readonly off_line: Map<Name, OffLinePane> = Map(),
  pub readonly dirty: DirtyPanes,  // Those that were pulled, or that expired with a sealer.
  pub readonly ledger: Ledger,
  paired: Tally = Tally(),  // How many of `pairs` are for each window.
  pub readonly last_pair_id: PairId = 0,
  endings: Deque<Ending> = Deque(),
}
  // **Coatings.** Every unsealed pane is one that its order calls for.
  claim every _, pane in @panes { pane.place is :sealed(_, _) or @orders.calls_for(pane.glass) }

  // Only `report` makes or changes a finding. Otherwise it lasts while the pane is remembered.
  claim every pub method except [report] {
    every label, pane in @off_line { pane.finding == (old @off_line).get(label)?.finding }
  }

  // **Dwell.** Every pane on the line is still clean, and none gains time while it's there.
  claim every _, pane in @panes { @now < pane.clean_until }
  claim every method {
    every label, before in old @panes {
      if @panes.get(label) is some(after) { after.clean_until <= before.clean_until }
    }
  }

  // Nor does one gain time by leaving and coming back. Only `report` and `pull` can change when a
  // dwell ends, or forget that early, and they say how.
  claim every label, pane in @off_line { @now < pane.clean_until and not @panes.has(label) }
  claim @panes.size + @off_line.size <= @settings.max_panes + @settings.max_off_line
  claim every pub method except [report, pull] {
    every label: Name { @keeps_dwell(old self, label) }
  }

  // **Dirty glass.** It's off the line, with no dwell. Only `report` can say that it's been washed.
  claim every label, since in @dirty.since {
    since <= @now and not @panes.has(label) and not @off_line.has(label)
  }
  claim @dirty.max_size == @settings.max_dirty
  claim every pub method except [report] { @dirty.keeps_all(old @dirty) }
  claim every method except [report, admit, pull, advance] { identical(@dirty, old @dirty) }

  // **No waste.** Only `report` adds a pane, and only it and `move` change a pane's details. Those
  // that are listed here say which panes and pairs they take off, and nothing else takes off any.
  claim every pub method except [report, move] {
    every label, pane in @panes {
      (old @panes).get(label) is some(earlier) and pane.continues(earlier)
    }
  }
  claim every pub method except [report, pull, advance, set_orders] {
    every label, _ in old @panes { @panes.has(label) }
  }
  claim every pub method except [report, pull, advance, set_orders, seal, release, move] {
    every id, _ in old @pairs { @pairs.has(id) }
  }
  claim @panes.size <= @settings.max_panes

  // What the other claims are measured against doesn't shift under them.
  claim every method { @settings == old @settings }
  claim every method except [advance] { @now == old @now }
  claim every method except [set_orders] { identical(@orders, old @orders) }

  // **Pairs.** A pair is an outer and an inner pane for the same window, and both are in that pair.
  claim every id, pair in @pairs {
    @panes.get(pair.outer) is some(outer)
      and @panes.get(pair.inner) is some(inner)
      and outer.glass.side is :outer
      and inner.glass.side is :inner
      and outer.glass.window == pair.window
      and inner.glass.window == pair.window
      and outer.place == :paired(id)
      and inner.place == :paired(id)
  }
  claim every label, pane in @panes {
    if pane.place is :paired(id) { @pairs.get(id) is some(pair) and pair.has(label) }
  }
  claim every window: Window { @paired.count(window) == @pair_count(window) }
  claim every id, _ in @pairs { id <= @last_pair_id }
  claim every _, pane in @panes {
    if pane.place is :set_aside(id, _) { id <= @last_pair_id and not @pairs.has(id) }
  }
  claim every _, pane in @off_line {
    if pane.holder is some(held) { held.pair <= @last_pair_id and not @pairs.has(held.pair) }
  }

  // A pair keeps its panes, and its id is never used again, so one that has ended can't come back.
  claim every method { @last_pair_id >= old @last_pair_id }
  claim every method {
    every id, pair in @pairs {
      if (old @pairs).get(id) is some(before) {
        pair.outer == before.outer and pair.inner == before.inner
      } else {
        id > old @last_pair_id
      }
    }
  }

  // A pair is made only of panes that there's time to seal.
  claim every method {
    every id, pair in @pairs { (old @pairs).has(id) or @has_time_to_seal(pair) }
  }

  // **Quantities.** A pair is made only if its row is then within its quantity.
  claim every method {
    every id, pair in @pairs { (old @pairs).has(id) or @is_within_quantity(pair.window) }
  }

  // An unclaimed pair is undone as soon as it's late, or its row is over its quantity.
  claim every method {
    if (old self).is_settled() { @is_settled() }
  }

  // **Counts.** Only `seal` and `scrap` change the ledger, and a unit's number is no other pair's.
  claim every method except [seal, scrap] { identical(@ledger, old @ledger) }
  claim @ledger.highest_pair <= @last_pair_id
  claim every id, _ in @pairs { not @ledger.units.has(id) }

  // **Claims.** Only `claim_pair` gives a pair to a sealer, and only `release` takes one back.
  claim every method except [claim_pair] {
    every id, pair in @pairs { pair.sealer is none or (old @pairs).get(id) == pair }
  }
  claim every method except [release] {
    every id, pair in old @pairs {
      pair.sealer is none or not @pairs.has(id) or @pairs.get(id) == pair
    }
  }

  // So no change moves a pair from one sealer to another.
  claim every method {
    every id, pair in @pairs {
      if (old @pairs).get(id)?.sealer is some(holder) {
        pair.sealer is none or pair.sealer == holder
      }
    }
  }

  // The same goes for each pane, in a pair or set aside. While it's on the line, it stays with its
  // sealer until it's released or sealed.
  claim every method except [claim_pair, admit] {
    every label, _ in @panes {
      @holder(label) is none or @holder(label) == (old self).holder(label)
    }
  }
  claim every method except [release, seal] {
    every label, _ in @panes {
      (old self).holder(label) is none or @holder(label) == (old self).holder(label)
    }
  }

  // Leaving the line doesn't free it, or give it to anyone. Until its dwell is forgotten, nothing
  // says that it has been through a washer.
  claim every pub method {
    every label, pane in @off_line {
      pane.holder is none or pane.holder == (old self).holder(label)
    }
  }
  claim every pub method except [release, seal] {
    every label: Name {
      if (old self).holder(label) is some(held) and @dwell_end(label) is not none {
        @holder(label) == held
      }
    }
  }

  // A sealer holds one pair at a time.
  claim every id, pair in @pairs {
    every other_id, other in @pairs {
      id == other_id or pair.sealer is none or pair.sealer != other.sealer
    }
  }

  // **Sealing.** Only `seal` seals a pane, or records a pair as sealed.
  claim every method except [seal] {
    every label, pane in @panes {
      if pane.place is :sealed(_, _) { (old @panes).get(label) == pane }
    }
  }
  claim every method except [seal, record_ending] { @records_no_seal(old self) }

  // A sealed pane stays as it is until its dwell ends, so it's never put back or paired again.
  claim every pub method {
    every label, pane in old @panes {
      if pane.place is :sealed(_, _) and @now < pane.clean_until { @panes.get(label) == pane }
    }
  }

// A line starts with no glass. The ledger has what earlier runs made.
pub fn Line.new(
  settings: Settings,
  take orders: Orders,
  now: MonotonicTime,
  take ledger: Ledger = Ledger(),
) -> Line {
  claim result.pairs.is_empty() and identical(result.ledger, old ledger)

  var endings = Deque<Ending>()
  for at in max(ledger.sequence.size - settings.max_endings, 0)..ledger.sequence.size {
    id = ledger.sequence[at]
    endings.push_back(Ending { pair: id, sealer: ledger.units[id].sealer, outcome: :sealed })
  }

  dirty = DirtyPanes(settings.max_dirty)
  Line { settings, orders, now, dirty, last_pair_id: ledger.highest_pair, ledger, endings }
}

// The harms that the claims above are there to rule out, in the plant's terms.
pub proof fn every_pair_makes_a_good_unit(line: Line) {
  // No pane is in two pairs.
  claim every id, pair in line.pairs {
    every other_id, other in line.pairs {
      id == other_id or not (other.has(pair.outer) or other.has(pair.inner))
    }
  }

  // No pair has a coating the wrong way round, or glass that needs washing.
  claim every _, pair in line.pairs {
    line.panes.get(pair.outer) is some(outer)
      and line.panes.get(pair.inner) is some(inner)
      and line.orders.windows.get(outer.glass.window) is some(wanted)
      and outer.glass.coating == wanted.outer
      and inner.glass.coating == wanted.inner
      and line.now < outer.clean_until
      and line.now < inner.clean_until
  }
}

// If every pair that a sealer could be given were sealed, along with those that sealers have, no
// row would have more than was ordered.
pub proof fn no_unclaimed_pair_is_surplus(line: Line) {
  require line.is_settled()
  claim every _, pair in line.pairs {
    if pair.sealer is none and line.orders.quantities.get(pair.window) is some(quantity) {
      line.ledger.sealed.count(pair.window) + line.pair_count(pair.window) <= quantity
    }
  }
}

// When a pane's dwell ends, if that's known, whether or not it's on the line.
pub fn Line.dwell_end(self, label: Name) -> MonotonicTime? {
  claim if @panes.get(label) is some(pane) {
    result == pane.clean_until
  } else {
    result == @off_line.get(label)?.clean_until
  }

  @panes.get(label)?.clean_until else @off_line.get(label)?.clean_until
}

// A pane that leaves the line takes its room with it, so there's always room for its dwell.
fn Line.known_count(self) -> Int { @panes.size + @off_line.size }

fn Settings.max_known(self) -> Int { @max_panes + @max_off_line }

// Whether a dwell is still known, if it was before and isn't over.
spec fn Line.keeps_dwell(self, before: Line, label: Name) -> Bool {
  if before.dwell_end(label) is some(end) and @now < end {
    @dwell_end(label) == end
  } else {
    @dwell_end(label) is none
  }
}

// Whether each of a pair's panes has more time left than a sealer needs. The code works this out
// another way, so that a slip there can't hide in the claims.
spec fn Line.has_time_to_seal(self, pair: Pair) -> Bool {
  @panes.get(pair.outer) is some(outer)
    and @panes.get(pair.inner) is some(inner)
    and outer.clean_until - @now > @settings.seal_time
    and inner.clean_until - @now > @settings.seal_time
}

// Whether all the other panes are still here with their deadlines, and all the other pairs stand.
spec fn Line.keeps_others(self, before: Line, label: Name) -> Bool {
  (every other, pane in before.panes {
    other == label or (@panes.get(other) is some(after) and after.continues(pane))
  })
    and (every other, _ in @panes { other == label or before.panes.has(other) })
    and (every other: Name {
      other == label or @off_line.get(other) == before.off_line.get(other)
    })
    and (every id, pair in before.pairs { pair.has(label) or @pairs.get(id) == pair })
}

spec fn Line.records_no_seal(self, before: Line) -> Bool {
  every ending in @endings {
    ending.outcome is not :sealed or before.endings.items().has(ending)
  }
}

spec fn Line.pair_count(self, window: Window) -> Int {
  @pairs.values().count(pair => pair.window == window)
}

spec fn Line.is_within_quantity(self, window: Window) -> Bool {
  if @orders.quantities.get(window) is some(quantity) {
    @ledger.sealed.count(window) + @paired.count(window) <= quantity
  }
}

// Whether there's no pair to undo.
pub spec fn Line.is_settled(self) -> Bool {
  every _, pair in @pairs {
    pair.sealer is not none or (@has_time_to_seal(pair) and @is_within_quantity(pair.window))
  }
}

fn Line.leaves_time_to_seal(self, deadline: MonotonicTime) -> Bool {
  deadline - @now > @settings.seal_time
}

// Returns the labels of the panes that match.
fn Line.oldest_first(self, matches: fn(Pane) -> Bool) -> List<Name> {
  claim every label in result { @panes.get(label) is some(pane) and matches(pane) }
  claim every label, pane in @panes {
    if matches(pane) { result.has(label) }
  }

  var found = List<(MonotonicTime, Name)>()
  for label, pane in @panes {
    invariant every each in found { @panes.get(each.1) is some(earlier) and matches(earlier) }

    invariant every done, earlier in @panes {
      _rest.has(done) or not matches(earlier) or found.has((earlier.clean_until, done))
    }

    if matches(pane) { found.push((pane.clean_until, label)) }
  }

  found.sorted().map(each => each.1)
}

// When the first of a pair's panes stops being clean.
pub fn Line.deadline(self, pair: Pair) -> MonotonicTime {
  require @panes.has(pair.outer) and @panes.has(pair.inner)
  claim result <= @panes[pair.outer].clean_until and result <= @panes[pair.inner].clean_until
  claim result == @panes[pair.outer].clean_until or result == @panes[pair.inner].clean_until

  min(@panes[pair.outer].clean_until, @panes[pair.inner].clean_until)
}

// Who has an unsealed pane, whether it's in a pair, set aside or off the line.
pub fn Line.holder(self, label: Name) -> Holder? {
  claim every id, pair in @pairs {
    if pair.has(label) {
      result?.sealer == pair.sealer and (result is none or result?.pair == id)
    }
  }

  claim if @panes.get(label)?.place is some(:set_aside(id, sealer)) {
    result == Holder { pair: id, sealer }
  }

  claim if @panes.get(label) is some(pane) {
    result is none or pane.place is :paired(_) | :set_aside(_, _)
  } else {
    result == @off_line.get(label)?.holder
  }

  pane = @panes.get(label) else return @off_line.get(label)?.holder
  match pane.place {
    :paired(id) => Holder { pair: id, sealer: try @pairs[id].sealer }
    :set_aside(id, sealer) => Holder { pair: id, sealer }
    :waiting | :sealed(_, _) => none
  }
}

// ## Washing

// Takes in a pane that has been washed, and pairs it if a partner is waiting.
//
// A second report of a pane may be a resent or a corrected one, so it can shorten the dwell but
// never restart it, even if the first was refused. If it describes the pane differently, the first
// can't be trusted, even if this one is refused. But it's the same glass, so if a sealer has it,
// it's set aside. If it's already sealed, all that can be done is to warn the unit's sealer.
pub fn Line.report(
  edit self,
  label: Name,
  reported: Glass,
  age: Age,
  washer: Name,
  edit notices: List<Notice>,
) fails Refusal {
  spec is_sealed = (old @panes).get(label)?.place is some(:sealed(_, _))
  spec meant = if (old @panes).get(label) is some(known) and known.agrees_with(reported) {
    known.glass
  } else {
    reported
  }

  spec is_new = (old self).dwell_end(label) is none
  spec reported_end = (old @now) + ((old @settings).dwell - age)
  spec end = min(reported_end, (old self).dwell_end(label) else reported_end)

  // For one dwell after a pane is dirtied, a report of an earlier wash is refused before all else.
  spec is_stale = (old @dirty).since.get(label) is some(since)
    and (old @now) - since < (old @settings).dwell
    and (old @now) - since < age
  claim (fails Refusal.needs_wash) == is_stale
  claim if is_stale { identical(self, old self) and notices == old notices }

  // Any other report leaves the pane dirty just if it ends its dwell while a sealer has it.
  claim if (old self).holder(label) is not none and age >= @settings.dwell {
    @dirty.keeps(label, @now)
  } else {
    is_stale or not @dirty.since.has(label)
  }

  claim @dirty.keeps_others(old @dirty, label)

  // A pane that doesn't fit its order is refused with the reason, and isn't left on the line.
  claim if not is_sealed and not is_stale and @orders.misfit(meant) is some(misfit) {
    fails Refusal.misfit(misfit) and not @panes.has(label)
  }

  // A pane that's taken in is recorded as described, but a repeat leaves it in its present order.
  // Its dwell ends when this report says, or when an earlier one did, if that's sooner.
  claim if succeeds {
    @panes.get(label) is some(pane) and pane.glass == meant and pane.clean_until == end
  }

  // Its first order is this report's, unless this is a repeat.
  claim if succeeds and @panes.get(label) is some(pane) {
    if (old @panes).get(label) is some(known) and known.agrees_with(reported) {
      pane.first_order == known.first_order
    } else {
      pane.first_order == reported.window.order
    }
  }

  // So it never has more time than the washer's own figure leaves it, whatever was known before.
  claim if not is_sealed and @panes.get(label) is some(pane) {
    pane.clean_until - @now <= @settings.dwell - age
  }

  // The latest finding of a wrong facing is kept, and no other washer can overrule it.
  spec finding = (old @off_line).get(label)?.finding
  spec is_disputed =
    finding is some(found) and found.washer != washer and found.coating != reported.coating
  claim if is_disputed { not @panes.has(label) }
  claim if @off_line.get(label) is some(pane) {
    if @orders.wants_turned(meant) {
      pane.finding == Finding { washer, coating: reported.coating }
    } else {
      pane.finding == finding
    }
  }

  // Short of that, a pane that fits and is clean is taken in if there's room, or if it was here
  // already.
  spec free_places = (old @settings).max_panes - (old @panes).size
  spec overflow = (old @off_line).size - (old @settings).max_off_line
  spec has_room = free_places > 0 and (not is_new or free_places > overflow)
  claim if not is_sealed
      and not is_stale
      and @orders.calls_for(meant)
      and @now < end
      and ((old @panes).has(label) or has_room) {
    if is_disputed and finding is some(found) {
      fails Refusal.disputed(found.washer)
    } else {
      succeeds
    }
  }

  // A report that agrees with the last leaves the pane where it is, unless it makes an unclaimed
  // pair late. One that doesn't agree ends its pair.
  spec undoes_pair = (old @panes).get(label)?.place is some(:paired(_))
    and (old self).holder(label) is none
    and end - (old @now) <= (old @settings).seal_time
  claim if (old @panes).get(label) is some(known) {
    if is_sealed {
      fails and identical(self, old self)
    } else if known.agrees_with(reported) and @now < end and not undoes_pair {
      @panes.get(label) == Pane { ..known, clean_until: end } and identical(@pairs, old @pairs)
    } else {
      known.place is not :paired(id) or not @pairs.has(id)
    }
  }

  // A report of a sealed pane casts doubt on its unit just if it describes the pane differently.
  claim if (old @panes).get(label) is some(known) and known.place is :sealed(id, sealer) {
    if known.agrees_with(reported) {
      fails Refusal.sealed and notices == old notices
    } else {
      fails Refusal.suspect(id) and notices == old notices + [Notice.suspect(sealer, id, label)]
    }
  }

  // A refusal never loses a dwell that was known. A new one is remembered if there's room.
  claim if not is_sealed and @dwell_end(label) is some(known_end) { known_end == end }
  claim if fails and not is_sealed and not is_stale and @now < end {
    @dwell_end(label) == end or (is_new and (old @off_line).size >= @settings.max_off_line)
  }

  claim @keeps_others(old self, label)

  if @dirty.since.get(label) is some(since) and @now - since < min(age, @settings.dwell) {
    fail Refusal.needs_wash
  }

  var clean_until = @now + (@settings.dwell - age)
  known_end = @dwell_end(label)
  if known_end is some(earlier) { clean_until = min(clean_until, earlier) }
  may_keep_dwell = known_end is not none or @off_line.size < @settings.max_off_line
  holder = @holder(label)
  glass = @allow_for_move(label, reported)

  if @panes.get(label) is some(known) {
    if known.place is :sealed(id, sealer) {
      if known.glass == glass { fail Refusal.sealed }
      notices.push(:suspect(sealer, id, label))
      fail Refusal.suspect(id)
    }

    if known.glass == glass and clean_until > @now { return @shorten_dwell(label, clean_until) }

    @withdraw(label, if known.glass == glass { :expired } else { :contradicted }, edit notices)
  }

  pane = Pane { glass, first_order: glass.window.order, washer, clean_until }
  @admit(label, pane, holder, may_keep_dwell)
  @pair_up(glass.window)
}

// Returns the glass that a report stands for. A washer isn't told of a move, so it may still name
// the pane's first order.
fn Line.allow_for_move(self, label: Name, reported: Glass) -> Glass {
  claim if @panes.get(label) is some(pane) and pane.agrees_with(reported) {
    result == pane.glass
  } else {
    result == reported
  }

  known = @panes.get(label) else return reported
  first = Glass { ..known.glass, window: Window { ..known.glass.window, order: known.first_order } }
  if reported == first { known.glass } else { reported }
}

fn Line.shorten_dwell(edit self, label: Name, clean_until: MonotonicTime) {
  require @panes.has(label)
  proved require @panes[label].place is not :sealed(_, _)
  proved require @now < clean_until <= @panes[label].clean_until

  spec known = (old @panes)[label]
  spec shortened = Pane { ..known, clean_until }
  claim @panes.get(label) is some(pane) and pane.continues(shortened)
  claim @keeps_others(old self, label) and identical(@off_line, old @off_line)
  spec undoes_pair = known.place is :paired(_)
    and (old self).holder(label) is none
    and not (old self).leaves_time_to_seal(clean_until)
  claim if undoes_pair {
    known.place is :paired(id) and not @pairs.has(id)
  } else {
    @panes.get(label) == shortened and identical(@pairs, old @pairs)
  }

  spec was_settled = @is_settled()
  @panes[label].clean_until = clean_until
  prove @keeps_others(old self, label)
  freed = @undo_if_late(label)
  prove every id, pair in old @pairs { pair.has(label) or @pairs.get(id) == pair }
  prove if was_settled { @is_settled() }
  prove @keeps_others(old self, label)
  prove (freed is not none) == undoes_pair
  if freed is some(window) { @pair_up(window) }
}

// Puts a pane on the line, or refuses it and remembers it if it may. Either way, it stays with its
// holder, or is dirty from now if its dwell has ended there.
fn Line.admit(edit self, label: Name, take pane: Pane, holder: Holder?, may_keep_dwell: Bool)
    fails Refusal {
  proved require if may_keep_dwell {
    @off_line.has(label) or @known_count() < @settings.max_known()
  }

  proved require not @panes.has(label) and pane.place is :waiting
  proved require @holder(label) is none or @holder(label) == holder
  proved require if holder is some(held) {
    held.pair <= @last_pair_id and not @pairs.has(held.pair)
  }

  claim if succeeds {
    @panes.get(label) is some(admitted) and admitted.continues(old pane)
  } else {
    not @panes.has(label)
  }

  claim @dwell_end(label) is none or @holder(label) == holder
  claim every other: Name {
    other == label or @panes.get(other) == (old @panes).get(other)
  }

  claim every other: Name {
    other == label or @off_line.get(other) == (old @off_line).get(other)
  }

  claim @dirty.keeps_others(old @dirty, label)
  claim if holder is not none and (old pane).clean_until <= @now {
    @dirty.keeps(label, @now)
  } else {
    not @dirty.since.has(label)
  }

  var finding = @off_line.swap_remove(label)?.finding
  @dirty.remove(label)
  if holder is not none and pane.clean_until <= @now { @dirty.add(label, @now) }
  if @reason_to_refuse(pane, finding) is some(refusal) {
    if refusal is :misfit(misfit) and misfit.is_wrong_facing() {
      finding = Finding { washer: pane.washer, coating: pane.glass.coating }
    }

    if may_keep_dwell {
      @keep_off_line(label, OffLinePane { clean_until: pane.clean_until, holder, finding })
    }

    fail refusal
  }

  if holder is some(held) { pane.place = :set_aside(held.pair, held.sealer) }
  @panes[label] = pane
}

fn Line.reason_to_refuse(self, pane: Pane, finding: Finding?) -> Refusal? {
  if @orders.misfit(pane.glass) is some(misfit) { return :misfit(misfit) }
  if pane.clean_until <= @now { return :expired }
  if @panes.size >= @settings.max_panes or @known_count() >= @settings.max_known() { return :full }
  found = try finding
  if found.washer == pane.washer or found.coating == pane.glass.coating { return none }
  :disputed(found.washer)
}

fn Line.keep_off_line(edit self, label: Name, take pane: OffLinePane) {
  proved require not @panes.has(label) and @known_count() < @settings.max_known()
  proved require pane.clean_until <= @now or not @dirty.since.has(label)
  proved require if pane.holder is some(held) {
    held.pair <= @last_pair_id and not @pairs.has(held.pair)
  }

  if @now < pane.clean_until { @off_line[label] = pane }
}

// ## Moving

// Gives a pane to another order, and undoes its pair. It's safe to move a pane twice.
//
// A sealer may be pressing the glass that it has. So a claimed pair is left to be sealed, and a
// pane that's set aside stays so in its new order.
pub fn Line.move(edit self, label: Name, order: Name) fails Refusal {
  // Every pane stays on the line with its deadline, and no claimed pair ends.
  claim every each, earlier in old @panes { @panes.get(each)?.clean_until == earlier.clean_until }
  claim every id, pair in old @pairs { pair.sealer is none or @pairs.get(id) == pair }

  // A refusal changes nothing, and nor does a repeat.
  claim if fails or (old @panes).get(label)?.glass.window.order == order {
    identical(self, old self)
  }

  // A move is refused for the first of these reasons that applies, and for no other.
  claim if (old @panes).get(label) is some(known) {
    if known.place is :sealed(_, _) {
      fails Refusal.sealed
    } else if known.glass.window.order == order {
      succeeds
    } else if @orders.misfit(known.glass.with_order(order)) is some(misfit) {
      fails Refusal.misfit(misfit)
    } else if known.place is :paired(id) and (old self).holder(label) is not none {
      fails Refusal.claimed(id)
    } else {
      succeeds
    }
  } else {
    fails Refusal.unknown_pane
  }

  // Of the pane's details, only its order changes. If that's a new one, its pair ends.
  claim if succeeds and (old @panes).get(label) is some(known) {
    @panes.get(label) is some(moved)
      and moved.continues(Pane { ..known, glass: known.glass.with_order(order) })
      and (known.glass.window.order == order
        or known.place is not :paired(id)
        or not @pairs.has(id))
  }

  // If it makes two pairs, the new order's is numbered last.
  claim every id, pair in @pairs {
    (old @pairs).has(id) or pair.window.order != order or id == @last_pair_id
  }

  claim @keeps_others(old self, label)

  pane = copy @panes.get(label) else fail Refusal.unknown_pane
  if pane.place is :sealed(_, _) { fail Refusal.sealed }
  if pane.glass.window.order == order { return }
  window = Window { ..pane.glass.window, order }
  if @orders.misfit(Glass { ..pane.glass, window }) is some(misfit) { fail Refusal.misfit(misfit) }
  if pane.place is :paired(id) and @pairs[id].sealer is not none { fail Refusal.claimed(id) }
  @transfer(label, window)
}

// Carries out a move that's allowed.
fn Line.transfer(edit self, label: Name, window: Window) {
  require @panes.has(label)
  proved require @may_move(label, window)
  claim @has_moved(old self, label, window)
  claim every id, pair in @pairs {
    (old @pairs).has(id) or pair.window == (old @panes)[label].glass.window or id == @last_pair_id
  }

  if @change_window(label, window) is some(freed) { @pair_up(freed) }
  prove @has_moved(old self, label, window)
  prove every id, pair in @pairs {
    (old @pairs).has(id) or pair.window == (old @panes)[label].glass.window
  }

  @pair_up(window)
}

// Gives a pane another window, and undoes its pair. Returns the old window if so, since it has room
// for another.
fn Line.change_window(edit self, label: Name, window: Window) -> Window? {
  require @panes.has(label)
  proved require @may_move(label, window)
  claim @has_moved(old self, label, window)
  claim every id, pair in @pairs { (old @pairs).get(id) == pair }
  claim result is none or result == (old @panes)[label].glass.window

  freed: Window? = if @panes[label].place is :paired(id) { @undo(id) } else { none }
  @panes[label].glass.window = window
  freed
}

spec fn Line.may_move(self, label: Name, window: Window) -> Bool {
  @panes.get(label) is some(pane)
    and pane.glass.window != window
    and @orders.calls_for(Glass { ..pane.glass, window })
    and pane.place is not :sealed(_, _)
    and (pane.place is not :paired(id) or @pairs.get(id)?.sealer is none)
}

// Whether this is `before` with one pane in a new window, and out of any pair that it was in.
spec fn Line.has_moved(self, before: Line, label: Name, window: Window) -> Bool {
  before.panes.get(label) is some(known)
    and @panes.get(label) is some(moved)
    and moved.continues(Pane { ..known, glass: Glass { ..known.glass, window } })
    and (known.place is not :paired(id) or not @pairs.has(id))
    and @keeps_others(before, label)
    and identical(@off_line, before.off_line)
}
