// What the line records about each pane and pair.
import ./glass { Coating, Glass, Name, PairId, Window }

pub type Age = Duration where it >= 0s  // How long ago a pane was washed.

pub data Pane {
  glass: Glass,
  first_order: Name,  // The order in the report that put it on the line, before any move.
  washer: Name,
  clean_until: MonotonicTime,
  place: Place = :waiting,
}

pub type Place =
  | waiting
  | paired(PairId)
  | set_aside(Holder)                   // Its pair was canceled, and that sealer still has it.
  | sealed(pair: PairId, sealer: Name)  // That sealer confirmed its unit.

pub spec fn Pane.agrees_with(self, reported: Glass) -> Bool {
  reported.window.size == @glass.window.size
    and reported.side == @glass.side
    and reported.coating == @glass.coating
    and (reported.window.order == @glass.window.order or reported.window.order == @first_order)
}

// Whether this is `earlier` with the same order, deadline and other details. Only its place may
// differ, and not if it was sealed.
pub spec fn Pane.continues(self, earlier: Pane) -> Bool {
  self == Pane { ..earlier, place: @place }
    and (earlier.place is not :sealed(_, _) or self == earlier)
}

// `outer` and `inner` are the panes' labels, and `sealer` is the station that has claimed the pair.
pub data Pair { window: Window, outer: Name, inner: Name, sealer: Name? = none }

pub fn Pair.has(self, label: Name) -> Bool { @outer == label or @inner == label }

// The sealer that has a pane, and the pair that it was given it in.
pub data Holder { pair: PairId, sealer: Name }

// Returns the pair, if the holder is that sealer.
pub fn Holder.pair_with(self, sealer: Name) -> PairId? {
  if @sealer == sealer { @pair } else { none }
}

// What's remembered of a pane that was refused, contradicted or respecified. Nothing says that such
// a pane is washed again, or taken from its sealer, before its next report.
pub data OffLinePane { clean_until: MonotonicTime, holder: Holder?, finding: Finding? = none }

// A washer's report that a coating faces the wrong way. Only that washer can take it back.
pub data Finding { washer: Name, coating: Coating }
