// Making pairs, and undoing those that no sealer has claimed.
part of line

// ## Making pairs

// Makes one pair for a window, if there's room and panes are waiting for both sides. Call it
// whenever a pane starts to wait, or there's room for one more pair.
fn Line.pair_up(edit self, window: Window) {
  claim @only_paired(old self) and @made_at_most_one_pair(old self, window)

  if not @has_room(window) { return }
  outer = @oldest_waiting(window, :outer) else return
  inner = @oldest_waiting(window, :inner) else return
  @pair_if_allowed(window, outer, inner)
}

// For more pairs than this, sorting the waiting panes once is quicker than searching them each
// time.
const max_searches = 50

// Does what `pair_up` would for each of these windows.
fn Line.pair_again(edit self, windows: [Window]) {
  claim @only_paired(old self)

  if windows.size > max_searches { return @pair_all() }
  for window in windows {
    invariant @only_paired(old self)

    @pair_up(window)
  }
}

// Makes every pair that there's room for, oldest first. New orders can make room for thousands,
// which would take seconds by `pair_up`.
fn Line.pair_all(edit self) {
  claim @only_paired(old self)

  ready = @oldest_first(pane => pane.place is :waiting and @leaves_time_to_seal(pane.clean_until))
  var outers = List<(Window, Name)>(), inners = Map<Window, Deque<Name>>()
  for label in ready {
    glass = @panes[label].glass
    match glass.side {
      :outer => outers.push((glass.window, label))
      :inner => inners.get_or_insert(glass.window, Deque()).push_back(label)
    }
  }

  for (window, outer) in outers {
    invariant @only_paired(old self)

    edit partners = inners.get(window) else continue
    @pair_if_allowed(window, outer, partners.pop_front() else continue)
  }
}

// Every pair is made here, so the searches for panes decide only which go first.
fn Line.pair_if_allowed(edit self, window: Window, outer: Name, inner: Name) {
  claim @only_paired(old self) and @made_at_most_one_pair(old self, window)

  if not @has_room(window) { return }
  if @panes.get(outer) is not some(outer_pane) or not @is_ready(outer_pane, window, :outer) {
    return
  }

  if @panes.get(inner) is not some(inner_pane) or not @is_ready(inner_pane, window, :inner) {
    return
  }

  @last_pair_id += 1
  @panes[outer].place = :paired(@last_pair_id)
  @panes[inner].place = :paired(@last_pair_id)
  @pairs[@last_pair_id] = Pair { window, outer, inner }
  @paired.increment(window)
}

// The oldest goes first, since it would be the first to need washing again. Labels break ties.
fn Line.oldest_waiting(self, window: Window, side: Side) -> Name? {
  claim if result is some(label) {
    @panes.get(label) is some(pane) and @is_ready(pane, window, side)
  }

  var oldest: (MonotonicTime, Name)? = none
  for label, pane in @panes {
    if not @is_ready(pane, window, side) { continue }
    if oldest is some(best) and best < (pane.clean_until, label) { continue }
    oldest = (pane.clean_until, label)
  }

  oldest.map(best => best.1)
}

fn Line.is_ready(self, pane: Pane, window: Window, side: Side) -> Bool {
  pane.place is :waiting
    and pane.glass.side == side
    and pane.glass.window == window
    and @leaves_time_to_seal(pane.clean_until)
}

// ## Undoing pairs

// Has an unclaimed pair's panes wait again, and returns their window. No station is told.
fn Line.undo(edit self, id: PairId) -> Window {
  require @pairs.has(id)
  proved require @pairs[id].sealer is none
  claim @only_undid(old self) and not @pairs.has(id)
  claim every other: PairId { other == id or @pairs.get(other) == (old @pairs).get(other) }
  claim every window: Window {
    @paired.count(window) == (old @paired).count(window) - Int(window == (old @pairs)[id].window)
  }

  pair = copy @pairs[id]
  @pairs.swap_remove(id)
  @paired.decrement(pair.window)
  @panes[pair.outer].place = :waiting
  @panes[pair.inner].place = :waiting
  pair.window
}

// Undoes the pane's pair if it's unclaimed and there's no time left to seal this pane. Such a pair
// would waste its other pane. Returns the window if it was undone.
fn Line.undo_if_late(edit self, label: Name) -> Window? {
  claim @only_undid(old self)
  claim result is not none or identical(self, old self)
  claim (result is not none)
    == ((old @panes).get(label) is some(pane)
      and pane.place is :paired(_)
      and (old self).holder(label) is none
      and not @leaves_time_to_seal(pane.clean_until))
  claim every id, pair in old @pairs {
    @pairs.has(id)
      == (pair.sealer is not none
        or not pair.has(label)
        or @leaves_time_to_seal((old @panes)[label].clean_until))
  }

  pane = try @panes.get(label)
  :paired(id) = pane.place else return none
  if @leaves_time_to_seal(pane.clean_until) or @pairs[id].sealer is not none { return none }
  @undo(id)
}

// Calls `undo_if_late` for each of these panes, and returns the windows.
fn Line.undo_late(edit self, labels: [Name]) -> List<Window> {
  claim @only_undid(old self)
  claim every id, pair in old @pairs { @pairs.has(id) or not (old self).has_time_to_seal(pair) }
  claim every _, pair in @pairs { pair.sealer is not none or @is_in_time(pair, labels) }

  var freed = List<Window>()
  for index, label in labels {
    invariant @only_undid(old self)
    invariant every id, pair in old @pairs {
      @pairs.has(id) or not (old self).has_time_to_seal(pair)
    }

    invariant every _, pair in @pairs {
      pair.sealer is not none or @is_in_time(pair, labels[..index])
    }

    if @undo_if_late(label) is some(window) { freed.push(window) }
  }

  freed
}

// Undoes unclaimed pairs, highest number first, in each row that's over its quantity.
fn Line.undo_excess(edit self) {
  claim @only_undid(old self)
  claim every _, pair in @pairs { pair.sealer is not none or @is_within_quantity(pair.window) }
  claim every id, pair in old @pairs { @pairs.has(id) or @was_surplus(id, pair.window) }

  ids = @pairs.keys().sorted()
  for at, id in reverse ids {
    invariant @only_undid(old self)
    invariant every each, pair in @pairs {
      pair.sealer is not none or @is_within_quantity(pair.window) or ids[..at].has(each)
    }

    invariant every each, pair in old @pairs { @pairs.has(each) or @was_surplus(each, pair.window) }

    if @pairs.get(id) is some(pair) and pair.sealer is none and @is_over(pair.window) {
      prove every each, other in @pairs {
        other.window != pair.window or other.sealer is not none or each <= id
      }

      spec window = pair.window
      _ = @undo(id)
      prove @was_surplus(id, window)
    }
  }
}

// ## Room within a quantity

fn Line.has_room(self, window: Window) -> Bool {
  @orders.quantities.get(window) is not some(quantity)
    or @paired.count(window) < @left_to_seal(window, quantity)
}

// Only a lowered quantity can make this true.
fn Line.is_over(self, window: Window) -> Bool {
  @orders.quantities.get(window) is some(quantity)
    and @paired.count(window) > @left_to_seal(window, quantity)
}

// This is below 0 if more have been sealed than the quantity.
fn Line.left_to_seal(self, window: Window, quantity: Quantity) -> Int {
  quantity - @ledger.sealed.count(window)
}

// ## Terms for the claims

// Whether this is `before` with some of its waiting panes put in new pairs.
spec fn Line.only_paired(self, before: Line) -> Bool {
  @last_pair_id >= before.last_pair_id
    and (every label, pane in @panes {
      before.panes.get(label) is some(earlier)
        and pane.continues(earlier)
        and (pane == earlier or (earlier.place is :waiting and pane.place is :paired(_)))
        and @holder(label) == before.holder(label)
    })
    and (every label, _ in before.panes { @panes.has(label) })
    and (every id, pair in before.pairs { @pairs.get(id) == pair })
    and (every id, pair in @pairs {
      before.pairs.has(id)
        or (id > before.last_pair_id
          and pair.sealer is none
          and @has_time_to_seal(pair)
          and @is_within_quantity(pair.window)
          and @paired.count(pair.window) > before.paired.count(pair.window))
    })
    and (every window: Window {
      @paired.count(window) == before.paired.count(window)
        or (@paired.count(window) > before.paired.count(window) and @is_within_quantity(window))
    })
}

spec fn Line.made_at_most_one_pair(self, before: Line, window: Window) -> Bool {
  every id, pair in @pairs {
    before.pairs.has(id) or (id == @last_pair_id and pair.window == window)
  }
}

// Whether this is `before` with some of its unclaimed pairs undone.
spec fn Line.only_undid(self, before: Line) -> Bool {
  identical(self, Line { ..before, panes: @panes, pairs: @pairs, paired: @paired })
    and (every label, pane in @panes {
      before.panes.get(label) is some(earlier)
        and pane.continues(earlier)
        and (pane == earlier or (earlier.place is :paired(_) and pane.place is :waiting))
        and @holder(label) == before.holder(label)
    })
    and (every label, _ in before.panes { @panes.has(label) })
    and (every id, pair in @pairs { before.pairs.get(id) == pair })
    and (every id, pair in before.pairs { pair.sealer is none or @pairs.has(id) })
    and (every window: Window { @paired.count(window) <= before.paired.count(window) })
}

// Whether there's time to seal each of the pair's panes that's among `labels`.
spec fn Line.is_in_time(self, pair: Pair, labels: [Name]) -> Bool {
  every label in labels {
    if pair.has(label) {
      @panes.get(label) is some(pane) and @leaves_time_to_seal(pane.clean_until)
    }
  }
}

// Whether a row has no room for this pair, and has no unclaimed pair with a higher number.
spec fn Line.was_surplus(self, id: PairId, window: Window) -> Bool {
  @orders.quantities.get(window) is some(quantity)
    and @ledger.sealed.count(window) + @paired.count(window) >= quantity
    and every other, pair in @pairs {
      pair.window != window or pair.sealer is not none or other < id
    }
}
