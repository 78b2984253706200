// The panes and pairs on the line, and the rules for changing them. Nothing here waits or reads a
// clock, and other modules can't write a Line's fields.
import ./glass { Glass, Name }
import ./orders { Misfit, Orders }

pub data Settings {
  dwell: Duration,  // How long washed glass stays clean.
  max_panes: Size = 20_000,
  max_endings: Size = 10_000,
}

pub type PairId = Int  // These count from 1.

pub type Place = waiting | paired(PairId) | sealed(PairId)

pub data Pane { glass: Glass, clean_until: MonotonicTime, place: Place = :waiting }

// `outer` and `inner` are the panes' labels, and `sealer` is the station that has claimed the pair.
pub data Pair { outer: Name, inner: Name, sealer: Name? = none }

// A pair that was sealed. The latest ones are remembered, for a sealer that missed the news.
data Ending { pair: PairId, sealer: Name }

pub type Refusal =
  | misfit(Misfit)
  | duplicate  // A pane with that label is on the line.
  | full
  | not_held  // The sealer doesn't hold that pair.

pub type Line {
  pub readonly settings: Settings,
  pub readonly orders: Orders,
  pub readonly panes: Map<Name, Pane> = Map(),
  pub readonly pairs: Map<PairId, Pair> = Map(),
  last_pair_id: PairId = 0,
  endings: Deque<Ending> = Deque(),
}
  // **Coatings.** Every unsealed pane is one that its order calls for.
  claim every _, pane in @panes { pane.place is :sealed(_) or @orders.calls_for(pane.glass) }

  // **Pairs.** A pair is an outer and an inner pane for the same window, and both are in that pair.
  claim every id, pair in @pairs {
    @panes.get(pair.outer) is some(outer)
      and @panes.get(pair.inner) is some(inner)
      and outer.glass.side is :outer
      and inner.glass.side is :inner
      and outer.glass.window == inner.glass.window
      and outer.place == :paired(id)
      and inner.place == :paired(id)
  }
  claim every label, pane in @panes {
    if pane.place is :paired(id) { @pairs.get(id) is some(pair) and pair.has(label) }
  }
  claim every id, _ in @pairs { id <= @last_pair_id }

  // A sealer holds one pair at a time.
  claim every id, pair in @pairs {
    every other_id, other in @pairs {
      id == other_id or pair.sealer is none or pair.sealer != other.sealer
    }
  }

pub fn Line.new(settings: Settings, take orders: Orders) -> Line { Line { settings, orders } }

fn Pair.has(self, label: Name) -> Bool { @outer == label or @inner == label }

// ## Washing and pairing

// Takes in a pane that has just been washed, and pairs it if a partner is waiting.
pub fn Line.report(edit self, label: Name, glass: Glass, now: MonotonicTime) fails Refusal {
  if @panes.has(label) { fail Refusal.duplicate }
  if @orders.misfit(glass) is some(misfit) { fail Refusal.misfit(misfit) }
  if @panes.size >= @settings.max_panes { fail Refusal.full }
  @panes[label] = Pane { glass, clean_until: now + @settings.dwell }
  @pair_up(label)
}

// Pairs a pane if it's waiting and has a partner.
fn Line.pair_up(edit self, label: Name) {
  pane = @panes.get(label) else return
  if pane.place is not :waiting { return }
  partner = @oldest_partner(pane.glass) else return
  pair = match pane.glass.side {
    :outer => Pair { outer: label, inner: partner }
    :inner => Pair { outer: partner, inner: label }
  }

  @last_pair_id += 1
  @panes[pair.outer].place = :paired(@last_pair_id)
  @panes[pair.inner].place = :paired(@last_pair_id)
  @pairs[@last_pair_id] = pair
}

fn Pane.is_partner_for(self, glass: Glass) -> Bool {
  @place is :waiting and @glass.side != glass.side and @glass.window == glass.window
}

// The oldest goes first, since it would be the first to need washing again. Labels break ties.
fn Line.oldest_partner(self, glass: Glass) -> Name? {
  claim if result is some(label) {
    @panes.get(label) is some(pane) and pane.is_partner_for(glass)
  }

  var oldest: (MonotonicTime, Name)? = none
  for label, pane in @panes {
    if not pane.is_partner_for(glass) { continue }
    if oldest is some(best) and best < (pane.clean_until, label) { continue }
    oldest = (pane.clean_until, label)
  }

  oldest.map(best => best.1)
}

// ## Sealing

// When the first of a pair's panes stops being clean.
pub fn Line.deadline(self, pair: Pair) -> MonotonicTime {
  require @panes.has(pair.outer) and @panes.has(pair.inner)

  min(@panes[pair.outer].clean_until, @panes[pair.inner].clean_until)
}

pub fn Line.held_by(self, sealer: Name) -> PairId? {
  claim if result is some(id) { @pairs.get(id) is some(pair) and pair.sealer == sealer }
  claim if result is none {
    every _, pair in @pairs { pair.sealer != sealer }
  }

  for id, pair in @pairs {
    if pair.sealer == sealer { return id }
  }

  none
}

// The unclaimed pair that's closest to its deadline. Ids break ties.
pub fn Line.most_urgent_pair(self) -> PairId? {
  claim if result is some(id) { @pairs.get(id) is some(pair) and pair.sealer is none }

  var most_urgent: (MonotonicTime, PairId)? = none
  for id, pair in @pairs {
    if pair.sealer is not none { continue }
    rank = (@deadline(pair), id)
    if most_urgent is some(best) and best < rank { continue }
    most_urgent = rank
  }

  most_urgent.map(best => best.1)
}

// Gives the sealer a pair. One that already holds a pair gets that again, so it's safe to ask
// twice.
pub fn Line.claim_pair(edit self, sealer: Name) -> PairId? {
  claim if result is some(id) { @pairs.get(id) is some(pair) and pair.sealer == sealer }

  // A pair is never taken from the sealer that holds it.
  claim every id, pair in old @pairs { pair.sealer is none or @pairs.get(id) == pair }

  if @held_by(sealer) is some(held) { return held }
  id = try @most_urgent_pair()
  @pairs[id].sealer = sealer
  id
}

// Records that the sealer has sealed its pair. It's safe to confirm twice.
pub fn Line.seal(edit self, id: PairId, sealer: Name) fails Refusal {
  pair = copy @pairs.get(id) else {
    if @endings.any(ending => ending.pair == id and ending.sealer == sealer) { return }
    fail Refusal.not_held
  }

  if pair.sealer != sealer { fail Refusal.not_held }
  @pairs.swap_remove(id)
  @panes[pair.outer].place = :sealed(id)
  @panes[pair.inner].place = :sealed(id)
  @remember(Ending { pair: id, sealer })
}

// Takes back an unsealed pair, for any sealer to claim.
pub fn Line.release(edit self, id: PairId, sealer: Name) fails Refusal {
  edit pair = @pairs.get(id) else fail Refusal.not_held
  if pair.sealer != sealer { fail Refusal.not_held }
  pair.sealer = none
}

fn Line.remember(edit self, ending: Ending) {
  @endings.push_back(ending)
  if @endings.size > @settings.max_endings { _ = @endings.pop_front() }
}
