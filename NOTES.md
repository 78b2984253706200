# Notes

## Rules that must always hold
1. A pane whose coating faces the wrong way for its order is never paired, and its washer is told
   why, unless it's told first that the pane needs washing.
2. A pair is one outer and one inner pane, of the same order and of a size that the order lists.
3. No pane is in two pairs at once, and no pair is with two sealers at once. No one else gets a pane
   that a sealer has until that sealer releases it, or rule 5 counts a report as a wash.
4. No pair is handed out or accepted as sealed once either pane's dwell has run out, claimed or not.
5. Only a wash gives a pane more time. Being paired again, put back or reported twice never does,
   even if it was refused or removed in between.
   - A report counts as a wash only if the pane is new, was pulled or has run out its dwell, or if a
     restart or README.md's limit has lost that dwell.
   - While a pull, or an expiry in a sealer's hands, is remembered, only a wash since then puts that
     pane back on the line.
   - No pane gets on the line without an age, or ever has more time than the dwell less the age in
     the report that put it there.
6. Clean glass isn't wasted: a pane stays on the line until its dwell ends unless someone takes it
   off, and a pair that's confirmed in time counts as sealed.
7. A pane is known to be sealed until its dwell ends. No report unseals its unit, or frees its glass
   for another pair. One that contradicts it is always answered with the unit's number, and that
   unit's sealer is always warned if it's connected.
8. No pair is made or newly handed out that takes a row's sealed and paired counts together past its
   quantity.
9. Each confirmed unit counts exactly once, until it's scrapped. With `--data`, no `SEALED` or
   `SCRAP` that got `OK` is lost, however the server stops.
10. With `--data`, no two pairs that stations hear of ever share a number.
11. A move never changes any pane's deadline, or takes a pane off the line. A refused move changes
    nothing.
12. While a washer's finding of a wrong facing counts, no other washer's report puts that pane on
    the line with a different coating.
13. Repeating the report that put a pane on the line never undoes its move, or makes its unit
    suspect.

## Other rules
- A dwell is over at the very instant that it ends. It's measured on the steady clock, so setting
  the date doesn't affect it.
- A pair is sealed when the sealer's confirmation arrives, so one that arrives after the dwell is
  refused, however early the press closed.
- Sizes have to match exactly, so 800x1200 isn't 1200x800. Names and words are case-sensitive.
- A pane that's off the line gets `unknown-pane` from `PANE` and `MOVE`, and no notice when its
  dwell ends, even while that dwell is remembered.
- A report that contradicts an unsealed pane removes it and cancels its pair, even if the new report
  is itself refused. One that agrees leaves the notices going to the first washer.
- A pane that's washed again after a pull or an expiry waits like any other, even if the sealer that
  had it hasn't sent `RELEASE`.
- A sealer that has fallen behind still gets every `SUSPECT`, but repeats of one may come out of
  order with its other messages.
- The last 10,000 claimed pairs to end are remembered. `SEALED` for an older one gets `not-held`.
  Canceled pairs aren't saved, so a restart forgets those, and remembers the last 10,000 sealed.
- A scrapped unit keeps its place among the last 100,000 sealed. After that, a repeated `SCRAP` gets
  `not-sealed`. A unit can be scrapped while its row is out of the orders.
- A quantity is written in digits alone, so `+5`, `5.0` and `1,000` are malformed.
- Panes of the same age go in order of name, and pairs with the same deadline in order of number.
  Pulls and expiries at the same instant are forgotten in order of name.
- Pairs are numbered from 1 in a new `--data` folder, and at each start without one.
- A second connection with the same kind and name takes over, and the first gets `BYE replaced`.
- A request may end in LF or CR LF. The server's lines end in LF alone.
- The other reasons for `BYE` are `say-hello`, `unknown-command` (a blank line too), `line-too-long`
  (over 512 bytes), `idle` (a minute of silence before `HELLO`, or within a line), `full` (1,000
  connections) and `shutdown`.
- A first line that looks like an HTTP request is hung up on with no `BYE`, so a station can't be
  named `HTTP/1.1`.
- The orders file has to be UTF-8.
- The exit code is 2 for a bad option or a malformed orders file, and 1 for any other failure.
