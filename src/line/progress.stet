// The sums that answer `ORDER` and `NEXT`. Nothing here changes the line.
part of line

// How far a row of the orders has got.
pub data Progress { window: Window, sealed: Int, paired: Int, target: Target? }

// A row's quantity, and how many more panes have to be washed to reach it.
pub data Target { quantity: Quantity, wash_outer: Int, wash_inner: Int }

// The panes that could yet be paired.
data Spares { outer: Tally = Tally(), inner: Tally = Tally() }

pub fn Line.progress(self, window: Window) -> Progress fails Refusal {
  claim succeeds == @orders.windows.has(window)
  claim if succeeds and result.target is some(target) {
    target.wash_outer == @to_wash(window, target.quantity, :outer)
      and target.wash_inner == @to_wash(window, target.quantity, :inner)
  }

  claim if succeeds {
    result.window == window
      and result.sealed == @ledger.sealed.count(window)
      and result.paired == @pair_count(window)
      and result.target?.quantity == @orders.quantities.get(window)
  }

  if not @orders.windows.has(window) { fail Refusal.misfit(@orders.why_unlisted(window)) }
  Progress {
    window,
    sealed: @ledger.sealed.count(window),
    paired: @paired.count(window),
    target: @orders.quantities.get(window).map(quantity => @target(window, quantity, @spares())),
  }
}

// The first row in the orders file that needs a pane washed.
pub fn Line.next_to_wash(self) -> Window? {
  claim if result is some(window) {
    @orders.quantities.get(window) is some(quantity) and @is_short_of_panes(window, quantity)
  }

  claim if result is none {
    every window, quantity in @orders.quantities { not @is_short_of_panes(window, quantity) }
  }

  spares = @spares()
  for window, quantity in @orders.quantities {
    target = @target(window, quantity, spares)
    if target.wash_outer > 0 or target.wash_inner > 0 { return window }
  }

  none
}

fn Line.target(self, window: Window, quantity: Quantity, spares: Spares) -> Target {
  (left, paired) = (@left_to_seal(window, quantity), @paired.count(window))
  room = if paired < left { left - paired } else { 0 }
  Target {
    quantity,
    wash_outer: max(room - spares.outer.count(window), 0),
    wash_inner: max(room - spares.inner.count(window), 0),
  }
}

fn Line.spares(self) -> Spares {
  claim every window: Window {
    result.outer.count(window) == @panes.values().count(pane => @is_spare(pane, window, :outer))
      and result.inner.count(window)
        == @panes.values().count(pane => @is_spare(pane, window, :inner))
  }

  var spares = Spares {}
  for at in 0..@panes.size {
    invariant every window: Window {
      spares.outer.count(window)
          == @panes.values()[..at].count(each => @is_spare(each, window, :outer))
        and spares.inner.count(window)
          == @panes.values()[..at].count(each => @is_spare(each, window, :inner))
    }

    pane = @panes.value_at(at)
    if pane.place is :waiting | :set_aside(_) and @leaves_time_to_seal(pane.clean_until) {
      match pane.glass.side {
        :outer => spares.outer.increment(pane.glass.window)
        :inner => spares.inner.increment(pane.glass.window)
      }
    }
  }

  spares
}

// ## Terms for the claims

spec fn Line.is_short_of_panes(self, window: Window, quantity: Int) -> Bool {
  @to_wash(window, quantity, :outer) > 0 or @to_wash(window, quantity, :inner) > 0
}

spec fn Line.to_wash(self, window: Window, quantity: Int, side: Side) -> Int {
  spare = @panes.values().count(pane => @is_spare(pane, window, side))
  max(quantity - @ledger.sealed.count(window) - @pair_count(window) - spare, 0)
}

spec fn Line.is_spare(self, pane: Pane, window: Window, side: Side) -> Bool {
  pane.glass.window == window
    and pane.glass.side == side
    and pane.place is :waiting | :set_aside(_)
    and pane.clean_until - @now > @settings.seal_time
}
