// What sealers do with pairs: claim them, and then seal or release them. A unit can be scrapped.
part of line

// ## Claiming

// Gives the sealer a pair. One that already holds a pair gets that again, so it's safe to ask
// twice.
pub fn Line.claim_pair(edit self, sealer: Name) -> PairId? {
  claim if result is some(id) { @pairs.get(id) is some(pair) and pair.sealer == sealer }

  // A pair that's newly handed out leaves time to seal it.
  claim if result is some(id) {
    (old @pairs).get(id)?.sealer == sealer or @has_time_to_seal(@pairs[id])
  }

  // And its row is within its quantity.
  claim if (old self).is_settled() and result is some(id) {
    (old @pairs).get(id)?.sealer == sealer or @is_within_quantity(@pairs[id].window)
  }

  // A sealer is turned away only if it holds no pair, and no unclaimed one leaves that time.
  claim if result is none {
    every _, pair in @pairs {
      pair.sealer != sealer and (pair.sealer is not none or not @has_time_to_seal(pair))
    }
  }

  // No other pair changes hands, and no pane moves.
  claim every id: PairId { result == id or @pairs.get(id) == (old @pairs).get(id) }
  claim identical(@panes, old @panes)

  if @held_by(sealer) is some(held) { return held }
  id = try @most_urgent_pair()
  @pairs[id].sealer = sealer
  id
}

pub fn Line.held_by(self, sealer: Name) -> PairId? {
  claim if result is some(id) { @pairs.get(id) is some(pair) and pair.sealer == sealer }
  claim if result is none {
    every _, pair in @pairs { pair.sealer != sealer }
  }

  for id, pair in @pairs {
    if pair.sealer == sealer { return id }
  }

  none
}

// The unclaimed pair that's closest to its deadline, of those that there's time to seal. Ids break
// ties.
pub fn Line.most_urgent_pair(self) -> PairId? {
  claim if result is some(id) {
    @pairs.get(id) is some(pair) and pair.sealer is none and @has_time_to_seal(pair)
  }

  claim if result is none {
    every _, pair in @pairs { pair.sealer is not none or not @has_time_to_seal(pair) }
  }

  var most_urgent: (MonotonicTime, PairId)? = none
  for id, pair in @pairs {
    if pair.sealer is not none or not @leaves_time_to_seal(@deadline(pair)) { continue }
    rank = (@deadline(pair), id)
    if most_urgent is some(best) and best < rank { continue }
    most_urgent = rank
  }

  most_urgent.map(best => best.1)
}

// ## Sealing and scrapping

// Records that the sealer has sealed its pair. It's safe to confirm twice. Returns what to save,
// unless it's a repeat.
pub fn Line.seal(edit self, id: PairId, sealer: Name) -> ignorable Entry? fails Refusal {
  spec holds_pair = (old @pairs).get(id)?.sealer == sealer
  spec record = Ending { pair: id, sealer, outcome: :sealed }

  // Panes become sealed only as a pair that this sealer holds, while both are clean.
  claim every label, pane in @panes {
    if pane.place is :sealed(_, _) and (old @panes).get(label) != pane {
      (old @pairs).get(id) is some(pair)
        and pair.has(label)
        and pair.sealer == sealer
        and @now < (old self).deadline(pair)
    }
  }

  // Only a repeat is confirmed without that, and only such a confirmation leaves a record to
  // repeat.
  claim if succeeds { holds_pair or (old @endings).items().has(record) }
  claim every ending in @endings {
    (old @endings).items().has(ending) or (holds_pair and ending == record)
  }

  claim if not holds_pair { identical(self, old self) }

  // No other pane or pair is touched.
  claim every label, pane in old @panes { pane.place == :paired(id) or @panes.get(label) == pane }
  claim every other: PairId { other == id or @pairs.get(other) == (old @pairs).get(other) }
  claim identical(@off_line, old @off_line)

  // A pair that the sealer holds is always accepted. It then counts once, as it's no longer a pair,
  // and there's an entry to save that says so.
  claim if (old @pairs).get(id) is some(pair) and pair.sealer == sealer {
    succeeds
      and @panes[pair.outer].place == :sealed(id, sealer)
      and @panes[pair.inner].place == :sealed(id, sealer)
      and result == Entry.sealed(id, pair.window, sealer)
      and @ledger.has_recorded(old @ledger, id, pair.window, sealer)
      and not @pairs.has(id)
  }

  claim if succeeds and not holds_pair { result is none }

  pair = copy @pairs.get(id) else {
    outcome = @outcome(id, sealer) else fail Refusal.not_held
    match outcome {
      :sealed => return none
      :canceled(cancellation) => fail Refusal.canceled(cancellation)
    }
  }

  if pair.sealer != sealer { fail Refusal.not_held }
  @pairs.swap_remove(id)
  @paired.decrement(pair.window)
  @ledger.record(id, pair.window, sealer)
  @panes[pair.outer].place = :sealed(id, sealer)
  @panes[pair.inner].place = :sealed(id, sealer)
  @record_ending(Ending { pair: id, sealer, outcome: :sealed })
  :sealed(id, pair.window, sealer)
}

// Stops counting a sealed unit, which makes room for another. Its panes stay sealed. It's safe to
// scrap a unit twice. Returns what to save, unless it's a repeat.
pub fn Line.scrap(edit self, id: PairId) -> ignorable Entry? fails Refusal {
  claim if (old @ledger).units.get(id) is some(unit) {
    succeeds
      and @ledger.has_scrapped(old @ledger, id)
      and if unit.is_scrapped {
        result is none and identical(self, old self)
      } else {
        result == Entry.scrapped(id)
      }
  } else {
    fails Refusal.not_sealed and identical(self, old self)
  }

  if not @ledger.units.has(id) { fail Refusal.not_sealed }
  if not @ledger.scrap(id) { return none }
  @pair_up(@ledger.units[id].window)
  :scrapped(id)
}

// ## Releasing

// Takes back what the sealer has of an unsealed pair, whether that's live or canceled.
pub fn Line.release(edit self, id: PairId, sealer: Name) fails Refusal {
  spec asker = Holder { pair: id, sealer }

  // Only a sealer that has glass from the pair can give it back, and it always can.
  claim succeeds == any label: Name { (old self).holder(label) == asker }
  claim if fails { fails Refusal.not_held and identical(self, old self) }

  // It gives back all of that glass, and no other.
  claim @has_released(old self, asker)

  // No other pair ends, and this one does only if it's late or its row is over its quantity.
  claim @keeps_pairs_unless_undone(old self, id)

  if @pairs.has(id) {
    prove (@holder(@pairs[id].outer) == asker) == (@pairs[id].sealer == sealer)
    @release_pair(id, sealer)
  } else {
    @release_canceled(Holder { pair: id, sealer })
  }
}

// Frees a live pair for any sealer to claim, or undoes it if it's late or its row is over its
// quantity.
fn Line.release_pair(edit self, id: PairId, sealer: Name) fails Refusal {
  require @pairs.has(id)
  claim succeeds == ((old @pairs)[id].sealer == sealer)
  claim if fails { fails Refusal.not_held and identical(self, old self) }
  claim @has_released(old self, Holder { pair: id, sealer }) and @keeps_panes(old self)
  claim @keeps_pairs_unless_undone(old self, id)

  if @pairs[id].sealer != sealer { fail Refusal.not_held }
  @pairs[id].sealer = none
  prove @has_released(old self, Holder { pair: id, sealer })
  if not @leaves_time_to_seal(@deadline(@pairs[id])) or @is_over(@pairs[id].window) {
    window = @undo(id)
    prove if (old self).is_settled() { @is_settled() }
    prove @has_released(old self, Holder { pair: id, sealer })
    prove @keeps_pairs_unless_undone(old self, id)
    @pair_up(window)
  }
}

// Frees what's left of a canceled pair, on the line or off it. What's on it waits to be paired.
fn Line.release_canceled(edit self, held: Holder) fails Refusal {
  proved require not @pairs.has(held.pair)
  claim succeeds == any label: Name { (old self).holder(label) == held }
  claim if fails { fails Refusal.not_held and identical(self, old self) }
  claim @has_released(old self, held) and @keeps_panes(old self)
  claim every id, _ in old @pairs { @pairs.has(id) }

  labels = @oldest_first(pane => pane.place is :set_aside(holder) and holder == held)
  if labels.is_empty() and not @off_line.any((_, pane) => pane.holder == held) {
    fail Refusal.not_held
  }

  freed = labels.map(label => @panes[label].glass.window)
  for label in labels { @panes[label].place = :waiting }

  prove @only_freed(old self, labels)
  @pair_again(freed)
  for _, edit pane in @off_line {
    if pane.holder == held { pane.holder = none }
  }
}

// The canceled pairs whose glass the sealer still has to release.
pub fn Line.set_aside_with(self, sealer: Name) -> Set<PairId> {
  claim every label: Name {
    if @holder(label) is some(held) and held.sealer == sealer {
      @pairs.has(held.pair) or result.has(held.pair)
    }
  }

  on_line = @panes.filter_map((_, pane) => {
    if pane.place is :set_aside(held) { held.pair_with(sealer) } else { none }
  })

  Set.of(on_line + @off_line.filter_map((_, pane) => pane.holder?.pair_with(sealer)))
}

// ## How claimed pairs ended

// How a claimed pair ended. The latest are remembered, for a sealer that missed the news.
data Ending { pair: PairId, sealer: Name, outcome: Outcome }
type Outcome = sealed | canceled(Cancellation)

fn Line.outcome(self, id: PairId, sealer: Name) -> Outcome? {
  claim if result is some(outcome) { @endings.items().has(Ending { pair: id, sealer, outcome }) }

  for ending in @endings {
    if ending.pair == id and ending.sealer == sealer { return ending.outcome }
  }

  none
}

fn Line.record_ending(edit self, ending: Ending) {
  @endings.push_back(ending)
  if @endings.size > @settings.max_endings { _ = @endings.pop_front() }
}

// ## Terms for the claims

// Whether the panes that this holder had now have none, and every other pane has the same one.
spec fn Line.has_released(self, before: Line, held: Holder) -> Bool {
  every label: Name {
    if before.holder(label) == held {
      @holder(label) is none
    } else {
      @holder(label) == before.holder(label)
    }
  }
}

// Whether every pair stands, except perhaps this one if it was late or over its row's quantity.
spec fn Line.keeps_pairs_unless_undone(self, before: Line, id: PairId) -> Bool {
  every each, pair in before.pairs {
    @pairs.has(each)
      or (each == id
        and not (before.has_time_to_seal(pair) and before.is_within_quantity(pair.window)))
  }
}

// Whether the same panes are on the line and off it, and only their places and holders differ.
spec fn Line.keeps_panes(self, before: Line) -> Bool {
  (every label, pane in @panes {
    before.panes.get(label) is some(earlier) and pane.continues(earlier)
  })
    and (every label, _ in before.panes { @panes.has(label) })
    and (every label: Name {
      @off_line.get(label)?.clean_until == before.off_line.get(label)?.clean_until
        and @off_line.get(label)?.finding == before.off_line.get(label)?.finding
    })
}

// Whether this is `before` with the panes in `freed` waiting.
spec fn Line.only_freed(self, before: Line, freed: [Name]) -> Bool {
  identical(self, Line { ..before, panes: @panes })
    and (every label, _ in @panes { before.panes.has(label) })
    and (every label, pane in before.panes {
      @panes.get(label) == if freed.has(label) { Pane { ..pane, place: :waiting } } else { pane }
    })
}
