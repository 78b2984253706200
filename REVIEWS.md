# Reviews

## 2027-01-06, at 7b1e301
**No bug found.** I read all the modules in src/, and tried these on the built server:
- **Rules that meet.** 30,000 random reports, moves, pulls, claims, confirmations, releases,
  scrappings and changes of quantity. After each, I checked the pairs, `ORDER`, `NEXT` and `READY`
  against README.md, and after a move, its refusal and every deadline too.
- **Races and restarts.** Four stations moved 3,000 panes while four sealed them. The server was
  killed or stopped 25 times during 27,831 confirmations. No pane or number was used twice, and no
  unit was lost or counted twice.
- **The limits.** 20,000 panes were moved (0.5 ms each) and left to expire, with 100,000 rows of
  orders. 230,000 units with the longest names were saved, and after a kill, tried at the edges of
  the last 10,000 and 100,000. Also 40,000 dwells, and 1,001 connections.
- **Odd input.** Ages at the dwell's edge and at 64 bits, a cut-off request, another protocol, a
  station's name used twice, and orders with a BOM, quotes, short rows or repeated rows. Two columns
  with one heading are refused even if the server doesn't know it, which seems fair.
- **The files.** Orders and `--data` through links, a second server, the folder removed or swapped
  in use, and the log emptied, damaged or cut short. The server exits or logs a warning wherever
  data is lost. With a log that's cut short, it starts with the lower counts.

### For the owner to decide
README.md or NOTES.md allows each of these, but each could hurt. I saw them all. Worst first:

1. **A resent report undoes a move.** A washer reports o1 for order A, and another station sends
   `MOVE o1 R`. The washer isn't told. If its reply was lost, it resends the report, as README.md
   advises, and o1 goes back to A. If a sealer has claimed o1's pair, its `SEALED` gets
   `ERR canceled … reason=contradicted`. If it's sealed already, a good unit is called suspect.
   Should the washer hear of a move, or a report that names the old order count as a repeat?
2. **A resent report brings back a pulled pane.** s1 claims o1's pair, and sends `PULL o1` because it
   touched the glass. The washer resends its report with the true age, from before the pull. o1 is
   paired again, and s2 claims and seals it, though it was never washed again. Should a report
   whose age puts the wash before the pull be refused?
3. **A heading of `Quantity` silently lifts every limit,** since it's a column that the server
   doesn't know. After such a file replaced a good one, a row that wanted 1 unit had 3 sealed and
   the log said only `reload: done`. Should a heading that differs only in case be accepted or refused?
4. **A sealer that's gone can stall a row.** For a quantity of 1, s1 claims the pair and drops off.
   Its outer pane is pulled, and another is washed. The inner is set aside, and counts as washed, so
   both `NEXT` and another sealer's `CLAIM` get `OK none`, as if the work were done. Nothing tells
   the others to pull that pane. Should it count while its sealer is away?
5. **Without `--data`, an old number can scrap a new unit.** Seal pair 1, restart, and seal another
   pair 1. `SCRAP 1`, meant for the first, takes the second off the count. Should `--data` be required?

Earlier tickets accepted these, which I saw too:
- After a restart, even with `--data`, resent reports of a sealed unit's panes are paired and handed
  out again, and a unit that was in the press gets `not-held` and isn't counted.
- A sealer isn't warned of a suspect unit if it's away, if the pane's dwell has ended, or after a
  restart. A report whose age shows that a sealed pane was dirty gets only `ERR sealed`.
- With 20,000 refused panes remembered, the next one's correction is believed if it says `age=0`.
- An order that reuses a name starts with the old count.
- There's no sign-in, so anyone who can connect can move, pull or scrap, or take a sealer's name.
