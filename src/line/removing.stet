// Taking panes off the line, when they're pulled or the orders change. Reports and expiries take
// them off by the same helpers.
part of line

// Takes off a pane that can't be used, and forgets its dwell. It then has to be washed again.
pub fn Line.pull(edit self, label: Name, edit notices: List<Notice>) fails Refusal {
  claim succeeds
    == if (old @panes).get(label) is some(pane) {
      pane.place is not :sealed(_, _)
    } else {
      (old @off_line).has(label)
    }

  claim if succeeds { not @panes.has(label) and not @off_line.has(label) }
  claim if succeeds {
    @dirty.keeps(label, @now) and @dirty.keeps_others(old @dirty, label)
  }

  claim if fails { identical(self, old self) }
  claim @keeps_others(old self, label)

  if @off_line.swap_remove(label) is none {
    pane = @panes.get(label) else fail Refusal.unknown_pane
    if pane.place is :sealed(_, _) { fail Refusal.sealed }
    freed = @take_off(label, :pulled, edit notices)
    prove @keeps_others(old self, label)
    if freed is some(window) { @pair_up(window) }
    prove @keeps_others(old self, label)
  }

  @dirty.add(label, @now)
}

// Takes up the plant's new orders. It takes off the unsealed panes that no longer fit, and undoes
// or makes pairs to suit the new quantities.
pub fn Line.set_orders(edit self, take orders: Orders, edit notices: List<Notice>) {
  claim identical(@orders, old orders)
  claim every label, pane in old @panes {
    if @orders.calls_for(pane.glass) { @panes.has(label) }
  }

  claim every id, pair in old @pairs {
    if @panes.has(pair.outer) and @panes.has(pair.inner) {
      @pairs.get(id) == pair or (pair.sealer is none and @was_surplus(id, pair.window))
    }
  }

  misfits =
    @oldest_first(pane => pane.place is not :sealed(_, _) and orders.misfit(pane.glass) is not none)
  for index, label in misfits {
    invariant @only_lost(old self, misfits[..index])
    invariant @remembers_all(old self)

    _ = @take_off_and_remember(label, :respecified, edit notices)
  }

  prove @only_lost(old self, misfits)
  prove every label, pane in old @panes {
    if orders.calls_for(pane.glass) { @panes.has(label) }
  }

  prove every id, pair in old @pairs {
    if @panes.has(pair.outer) and @panes.has(pair.inner) { @pairs.get(id) == pair }
  }

  spec was_settled = (old self).is_settled()
  prove if was_settled {
    every _, pair in @pairs { pair.sealer is not none or @has_time_to_seal(pair) }
  }

  @orders = orders
  @undo_excess()
  prove if was_settled { @is_settled() }
  prove every id, pair in old @pairs {
    if @panes.has(pair.outer) and @panes.has(pair.inner) {
      @pairs.get(id) == pair or (pair.sealer is none and @was_surplus(id, pair.window))
    }
  }

  spec trimmed = self
  @pair_all()
  prove every id, pair in old @pairs {
    if trimmed.was_surplus(id, pair.window) { @was_surplus(id, pair.window) }
  }
}

// ## Taking off one pane

// Removes a pane and cancels its pair. Returns the window if so, since it has room for another.
fn Line.take_off(edit self, label: Name, reason: Reason, edit notices: List<Notice>) -> Window? {
  claim @only_lost(old self, [label])
  claim identical(@off_line, old @off_line)
  claim @panes.size == (old @panes).size - if (old @panes).has(label) { 1 } else { 0 }

  pane = try @panes.swap_remove(label)
  if pane.place is :sealed(_, _) { return none }
  notices.push(:taken_off(pane.washer, label, reason))
  :paired(id) = pane.place else return none
  pair = copy @pairs[id]
  @pairs.swap_remove(id)
  @paired.decrement(pair.window)
  partner = if pair.outer == label { pair.inner } else { pair.outer }
  sealer = pair.sealer else {
    @panes[partner].place = :waiting
    return pane.glass.window
  }

  // The sealer may be pressing the partner right now, so no one else can have it yet.
  @panes[partner].place = :set_aside(Holder { pair: id, sealer })
  cancellation = Cancellation { pair: id, pane: label, reason }
  @record_ending(Ending { pair: id, sealer, outcome: :canceled(cancellation) })
  notices.push(:canceled(sealer, cancellation))
  pane.glass.window
}

// Does what `take_off` does, but keeps the pane's dwell and its holder off the line.
fn Line.take_off_and_remember(
  edit self,
  label: Name,
  reason: Reason,
  edit notices: List<Notice>,
) -> Window? {
  claim @only_lost(old self, [label]) and @remembers_all(old self)
  claim @keeps_others(old self, label)

  pane = OffLinePane { clean_until: try @panes.get(label)?.clean_until, holder: @holder(label) }
  freed = @take_off(label, reason, edit notices)
  @off_line[label] = pane
  freed
}

// ## Terms for the claims

// Whether this is what's left of `before` once the panes in `gone` and their pairs are taken off.
spec fn Line.only_lost(self, before: Line, gone: [Name]) -> Bool {
  @now == before.now
    and (every label, pane in @panes {
      not gone.has(label)
        and before.panes.get(label) is some(earlier)
        and pane.continues(earlier)
        and @holder(label) == before.holder(label)
    })
    and (every label, _ in before.panes { gone.has(label) or @panes.has(label) })
    and (every id, pair in before.pairs {
      if gone.has(pair.outer) or gone.has(pair.inner) {
        not @pairs.has(id)
      } else {
        @pairs.get(id) == pair
      }
    })
    and (every id, _ in @pairs { before.pairs.has(id) })
    and @last_pair_id == before.last_pair_id
    and @records_no_seal(before)
    and (every window: Window { @paired.count(window) <= before.paired.count(window) })
}

// Whether every pane has the dwell, holder and finding that it had, on the line or off it.
spec fn Line.remembers_all(self, before: Line) -> Bool {
  every label: Name {
    @dwell_end(label) == before.dwell_end(label)
      and @holder(label) == before.holder(label)
      and @off_line.get(label)?.finding == before.off_line.get(label)?.finding
  }
}
