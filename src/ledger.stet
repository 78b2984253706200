// What the line has made.
import ./glass { Window }
import ./tally { Tally }

// A count belongs to its window, and not to a row, so the orders play no part here.
pub type Ledger { pub readonly sealed: Tally = Tally() }

pub fn Ledger.new() -> Ledger { Ledger {} }

pub fn Ledger.record(edit self, window: Window) { @sealed.increment(window) }
