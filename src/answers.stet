// What the line has to tell the stations. The protocol puts it into words.
import ./glass { Name, PairId }
import ./orders { Misfit }

pub type Refusal =
  | misfit(Misfit)
  | unknown_pane
  | sealed           // The pane is part of a sealed unit.
  | suspect(PairId)  // It is, and was sealed as something other than what's now reported.
  | claimed(PairId)  // The pane is in a pair that a sealer holds.
  | expired          // The dwell ran out before the pane was reported.
  | needs_wash       // The pane has been dirtied since the wash that's reported.
  | full
  | disputed(washer: Name)  // That washer found the pane's coating to be different.
  | not_held                // The sealer doesn't hold that pair.
  | not_sealed              // That isn't one of the latest units.
  | canceled(Cancellation)

// What a station has to hear without asking.
pub type Notice =
  | taken_off(washer: Name, pane: Name, reason: Reason)
  | canceled(sealer: Name, cancellation: Cancellation)
  | suspect(sealer: Name, pair: PairId, pane: Name)

// Why a pair was canceled: one of its panes left the line.
pub data Cancellation { pair: PairId, pane: Name, reason: Reason }

// Why a pane left the line unsealed.
pub type Reason =
  | expired
  | pulled        // A station took it off, perhaps because it broke or was touched.
  | contradicted  // It was reported again, as a different pane.
  | respecified   // The plant changed or dropped its order.
