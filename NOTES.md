# Notes

## Open questions about the spec
- **Does an order have a quantity?** The spec names none, so the server pairs an order's panes for
  as long as the plant lists the order.
- **Is a pair sealed when the press closes, or when the sealer says so?** The server can only know
  the second, so a confirmation that arrives after the dwell is refused, however early the press
  closed.
- **Must anything outlast a restart?** The spec doesn't say so. The server forgets its panes and
  pairs, which errs toward washing again, and reads the orders afresh.
- **Must stations prove who they are?** The spec doesn't say so. Whoever can reach the port is
  trusted.

## Rules that must always hold
1. A pane whose coating faces the wrong way for its order is never paired, and its washer is told
   why.
2. A pair is one outer and one inner pane, of the same order and of a size that the order lists.
3. No pane is in two pairs at once, and no pair is with two sealers at once.
4. No pair is handed out or accepted as sealed once either pane's dwell has run out, claimed or not.
5. Only a wash gives a pane more time. Being paired again, put back or reported twice never does.
6. Clean glass isn't wasted: a pane stays on the line until its dwell ends unless someone takes it
   off, and a pair that's confirmed in time counts as sealed.
