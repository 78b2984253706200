// Giving a clean pane to another order, as `MOVE` asks.
part of line

// Gives a pane to another order, and undoes its pair. It's safe to move a pane twice.
//
// A sealer may be pressing the glass that it has. So a claimed pair is left to be sealed, and a
// pane that's set aside stays so in its new order.
pub fn Line.move(edit self, label: Name, order: Name) fails Refusal {
  // Every pane stays on the line with its deadline, and no claimed pair ends.
  claim every each, earlier in old @panes { @panes.get(each)?.clean_until == earlier.clean_until }
  claim every id, pair in old @pairs { pair.sealer is none or @pairs.get(id) == pair }

  // A refusal changes nothing, and nor does a repeat.
  claim if fails or (old @panes).get(label)?.glass.window.order == order {
    identical(self, old self)
  }

  // A move is refused for the first of these reasons that applies, and for no other.
  claim if (old @panes).get(label) is some(known) {
    if known.place is :sealed(_, _) {
      fails Refusal.sealed
    } else if known.glass.window.order == order {
      succeeds
    } else if @orders.misfit(known.glass.with_order(order)) is some(misfit) {
      fails Refusal.misfit(misfit)
    } else if known.place is :paired(id) and (old self).holder(label) is not none {
      fails Refusal.claimed(id)
    } else {
      succeeds
    }
  } else {
    fails Refusal.unknown_pane
  }

  // Of the pane's details, only its order changes. If that's a new one, its pair ends.
  claim if succeeds and (old @panes).get(label) is some(known) {
    @panes.get(label) is some(moved)
      and moved.continues(Pane { ..known, glass: known.glass.with_order(order) })
      and (known.glass.window.order == order
        or known.place is not :paired(id)
        or not @pairs.has(id))
  }

  // If it makes two pairs, the new order's is numbered last.
  claim every id, pair in @pairs {
    (old @pairs).has(id) or pair.window.order != order or id == @last_pair_id
  }

  claim @keeps_others(old self, label)

  pane = copy @panes.get(label) else fail Refusal.unknown_pane
  if pane.place is :sealed(_, _) { fail Refusal.sealed }
  if pane.glass.window.order == order { return }
  window = Window { ..pane.glass.window, order }
  if @orders.misfit(Glass { ..pane.glass, window }) is some(misfit) { fail Refusal.misfit(misfit) }
  if pane.place is :paired(id) and @pairs[id].sealer is not none { fail Refusal.claimed(id) }
  @transfer(label, window)
}

// Carries out a move that's allowed.
fn Line.transfer(edit self, label: Name, window: Window) {
  require @panes.has(label)
  proved require @may_move(label, window)
  claim @has_moved(old self, label, window)
  claim every id, pair in @pairs {
    (old @pairs).has(id) or pair.window == (old @panes)[label].glass.window or id == @last_pair_id
  }

  if @change_window(label, window) is some(freed) { @pair_up(freed) }
  prove @has_moved(old self, label, window)
  prove every id, pair in @pairs {
    (old @pairs).has(id) or pair.window == (old @panes)[label].glass.window
  }

  @pair_up(window)
}

// Gives a pane another window, and undoes its pair. Returns the old window if so, since it has room
// for another.
fn Line.change_window(edit self, label: Name, window: Window) -> Window? {
  require @panes.has(label)
  proved require @may_move(label, window)
  claim @has_moved(old self, label, window)
  claim every id, pair in @pairs { (old @pairs).get(id) == pair }
  claim result is none or result == (old @panes)[label].glass.window

  freed: Window? = if @panes[label].place is :paired(id) { @undo(id) } else { none }
  @panes[label].glass.window = window
  freed
}

// ## Terms for the claims

spec fn Line.may_move(self, label: Name, window: Window) -> Bool {
  @panes.get(label) is some(pane)
    and pane.glass.window != window
    and @orders.calls_for(Glass { ..pane.glass, window })
    and pane.place is not :sealed(_, _)
    and (pane.place is not :paired(id) or @pairs.get(id)?.sealer is none)
}

// Whether this is `before` with one pane in a new window, and out of any pair that it was in.
spec fn Line.has_moved(self, before: Line, label: Name, window: Window) -> Bool {
  before.panes.get(label) is some(known)
    and @panes.get(label) is some(moved)
    and moved.continues(Pane { ..known, glass: Glass { ..known.glass, window } })
    and (known.place is not :paired(id) or not @pairs.has(id))
    and @keeps_others(before, label)
    and identical(@off_line, before.off_line)
}
