# Reviews

## 2027-01-06, at 7b1e301
**No bug found.** I read all the modules in src/, and tried these on the built server:
- **Rules that meet.** 30,000 random reports, moves, pulls, claims, confirmations, releases,
  scrappings and changes of quantity. After each, I checked the pairs, `ORDER`, `NEXT` and `READY`
  against README.md, and after a move, its refusal and every deadline too.
- **Races and restarts.** Four stations moved 3,000 panes while four sealed them. The server was
  killed or stopped 25 times during 27,831 confirmations. No pane or number was used twice, and no
  unit was lost or counted twice.
- **The limits.** 20,000 panes were moved (0.5 ms each) and left to expire, with 100,000 rows of
  orders. 230,000 units with the longest names were saved, and after a kill, tried at the edges of
  the last 10,000 and 100,000. Also 40,000 dwells, and 1,001 connections.
- **Odd input.** Ages at the dwell's edge and at 64 bits, a cut-off request, another protocol, a
  station's name used twice, and orders with a BOM, quotes, short rows or repeated rows. Two columns
  with one heading are refused even if the server doesn't know it, which seems fair.
- **The files.** Orders and `--data` through links, a second server, the folder removed or swapped
  in use, and the log emptied, damaged or cut short. The server exits or logs a warning wherever
  data is lost. With a log that's cut short, it starts with the lower counts.

### For the owner to decide
README.md or NOTES.md allows each of these, but each could hurt. I saw them all. Worst first:

1. **A resent report undoes a move.** A washer reports o1 for order A, and another station sends
   `MOVE o1 R`. The washer isn't told. If its reply was lost, it resends the report, as README.md
   advises, and o1 goes back to A. If a sealer has claimed o1's pair, its `SEALED` gets
   `ERR canceled … reason=contradicted`. If it's sealed already, a good unit is called suspect.
   Should the washer hear of a move, or a report that names the old order count as a repeat?
2. **A resent report brings back a pulled pane.** s1 claims o1's pair, and sends `PULL o1` because it
   touched the glass. The washer resends its report with the true age, from before the pull. o1 is
   paired again, and s2 claims and seals it, though it was never washed again. Should a report
   whose age puts the wash before the pull be refused?
3. **A heading of `Quantity` silently lifts every limit,** since it's a column that the server
   doesn't know. After such a file replaced a good one, a row that wanted 1 unit had 3 sealed and
   the log said only `reload: done`. Should a heading that differs only in case be accepted or refused?
4. **A sealer that's gone can stall a row.** For a quantity of 1, s1 claims the pair and drops off.
   Its outer pane is pulled, and another is washed. The inner is set aside, and counts as washed, so
   both `NEXT` and another sealer's `CLAIM` get `OK none`, as if the work were done. Nothing tells
   the others to pull that pane. Should it count while its sealer is away?
5. **Without `--data`, an old number can scrap a new unit.** Seal pair 1, restart, and seal another
   pair 1. `SCRAP 1`, meant for the first, takes the second off the count. Should `--data` be required?

Earlier tickets accepted these, which I saw too:
- After a restart, even with `--data`, resent reports of a sealed unit's panes are paired and handed
  out again, and a unit that was in the press gets `not-held` and isn't counted.
- A sealer isn't warned of a suspect unit if it's away, if the pane's dwell has ended, or after a
  restart. A report whose age shows that a sealed pane was dirty gets only `ERR sealed`.
- With 20,000 refused panes remembered, the next one's correction is believed if it says `age=0`.
- An order that reuses a name starts with the old count.
- There's no sign-in, so anyone who can connect can move, pull or scrap, or take a sealer's name.

## 2027-01-06, at 246f5be
**No bug found,** though the first gap below comes close. I read all the modules in src/, and tried
what the review above didn't, on the built server:
- **Notices in real time.** 22,525 panes with a 600 ms dwell were moved, claimed and sealed at random,
  with and without a sealing time. Each `REMOVED` came once, to the right washer, within 8 ms, and
  each `CANCELED` to the right sealer. Two washers contradicted one pane 200,000 times, and their
  notices and replies stayed in order. 900 sealers all got `READY`, and just one got the pair.
- **A long life.** The same two connections sealed 600,000 units, each for its own order, over 30
  reloads. The server used 117 MB. After a kill it started in 0.6 s, and 5,000 sampled counts were right.
- **The wire.** A notice during half a request, lines of 511 to 514 bytes, CRLF, bytes that aren't
  UTF-8, a burst followed by a half-close, and two minutes of silence before `HELLO`, within a line
  and between lines. Also dwells from 1ns to 1000000d, and ones with no unit.
- **Orders.** Bare CRs, semicolons, UTF-16, blank rows, inch marks and a note of two lines. The file
  was emptied, removed, replaced by a pipe or a folder, swapped by its link or its folder, and changed
  during the start. A SIGHUP before the server listens ends it.
- **Saving.** A log that can't grow (exit 1, and every unit that got `OK` came back), each of the two
  log files removed, and odd names for `--data`.

### For the owner to decide
I saw each of these. They're in addition to the five above. Worst first:

1. **Time that a request spends waiting for the server isn't allowed for.** A washer sent 19,000
   reports at once, and then one for a pane with 1 s left, and its partner. That pane got `ms=1000`
   over 4 s later, and `SEALED` got `OK` 3.3 s after the true end of its dwell. Behind 1,000 reports
   the delay was only 10 ms. With the server paused for 3 s, panes gained 3 s, and a `SEALED` that was
   sent in time got `ERR canceled`. So rules 4 to 6 hold only by when the server reads a request, and
   no document says so. I don't count it as a bug, since `age=` can't show any delay on the way.
   Should README.md tell the plant to leave a margin in `--dwell`?
2. **A resent report overrules a finding that the coating faces the wrong way.** w1 reports o1 as
   `gap`. w2 reports it as `away`, and gets `ERR wrong-facing`, which takes it off. w1 resends its
   report, and o1 is paired and sealed. Neither w2 nor the sealer is told. Should a pane that's been
   described both ways need a `PULL` first?
3. **A mistyped age frees glass that a sealer has.** With a 10m dwell, s1 claims o1's pair. The washer
   repeats o1 with `age=5000000` for `age=500000`, gets `ERR expired`, and corrects it. s1 gets
   `CANCELED`, but s2 can claim o1 in a new pair before s1 sends `RELEASE`. A pane with a mistyped
   order stays set aside. Should this one too?
4. **Correcting an order's facing casts no doubt on its sealed units.** Seal a unit as `gap`, and change
   its row to `away`, with a quantity of 1. No station hears, the unit still counts, and `NEXT` gets
   `OK none`. Should someone be told which units to scrap?
5. **An orders file that's written in place can be loaded half-written.** README.md says to rename,
   but not why. I paused a write for 3 s just before a row's quantity. That row lost its limit of 1
   and had 2 sealed. A later row's claimed pair was canceled, and its panes stayed off the line once
   the file was whole. The log said `reload: done`. Should a file have to end in a line ending?
6. **Ditto marks can hide a row.** With a lone `"` in the `note` column of two rows, the second row is
   read as part of the first's note, as CSV requires. Its order gets `unknown-order`. Should a cell
   of several lines be logged or refused?
