// The panes and pairs on the line, and the rules for changing them. Nothing here waits or reads a
// clock, and other modules can't write a Line's fields.
import ./glass { Glass, Name }
import ./orders { Misfit, Orders }

pub data Settings {
  dwell: Duration,  // How long washed glass stays clean.
  max_panes: Size = 20_000,
}

pub type PairId = Int  // These count from 1.

pub type Place = waiting | paired(PairId)

pub data Pane { glass: Glass, clean_until: MonotonicTime, place: Place = :waiting }

// `outer` and `inner` are the panes' labels.
pub data Pair { outer: Name, inner: Name }

pub type Refusal =
  | misfit(Misfit)
  | duplicate  // A pane with that label is on the line.
  | full

pub type Line {
  pub readonly settings: Settings,
  pub readonly orders: Orders,
  pub readonly panes: Map<Name, Pane> = Map(),
  pub readonly pairs: Map<PairId, Pair> = Map(),
  last_pair_id: PairId = 0,
}
  // **Coatings.** Every pane on the line is one that its order calls for.
  claim every _, pane in @panes { @orders.calls_for(pane.glass) }

  // **Pairs.** A pair is an outer and an inner pane for the same window, and both are in that pair.
  claim every id, pair in @pairs {
    @panes.get(pair.outer) is some(outer)
      and @panes.get(pair.inner) is some(inner)
      and outer.glass.side is :outer
      and inner.glass.side is :inner
      and outer.glass.window == inner.glass.window
      and outer.place == :paired(id)
      and inner.place == :paired(id)
  }
  claim every label, pane in @panes {
    if pane.place is :paired(id) { @pairs.get(id) is some(pair) and pair.has(label) }
  }
  claim every id, _ in @pairs { id <= @last_pair_id }

pub fn Line.new(settings: Settings, take orders: Orders) -> Line { Line { settings, orders } }

fn Pair.has(self, label: Name) -> Bool { @outer == label or @inner == label }

// ## Washing and pairing

// Takes in a pane that has just been washed, and pairs it if a partner is waiting.
pub fn Line.report(edit self, label: Name, glass: Glass, now: MonotonicTime) fails Refusal {
  if @panes.has(label) { fail Refusal.duplicate }
  if @orders.misfit(glass) is some(misfit) { fail Refusal.misfit(misfit) }
  if @panes.size >= @settings.max_panes { fail Refusal.full }
  @panes[label] = Pane { glass, clean_until: now + @settings.dwell }
  @pair_up(label)
}

// Pairs a pane if it's waiting and has a partner.
fn Line.pair_up(edit self, label: Name) {
  pane = @panes.get(label) else return
  if pane.place is not :waiting { return }
  partner = @oldest_partner(pane.glass) else return
  pair = match pane.glass.side {
    :outer => Pair { outer: label, inner: partner }
    :inner => Pair { outer: partner, inner: label }
  }

  @last_pair_id += 1
  @panes[pair.outer].place = :paired(@last_pair_id)
  @panes[pair.inner].place = :paired(@last_pair_id)
  @pairs[@last_pair_id] = pair
}

fn Pane.is_partner_for(self, glass: Glass) -> Bool {
  @place is :waiting and @glass.side != glass.side and @glass.window == glass.window
}

// The oldest goes first, since it would be the first to need washing again. Labels break ties.
fn Line.oldest_partner(self, glass: Glass) -> Name? {
  claim if result is some(label) {
    @panes.get(label) is some(pane) and pane.is_partner_for(glass)
  }

  var oldest: (MonotonicTime, Name)? = none
  for label, pane in @panes {
    if not pane.is_partner_for(glass) { continue }
    if oldest is some(best) and best < (pane.clean_until, label) { continue }
    oldest = (pane.clean_until, label)
  }

  oldest.map(best => best.1)
}
