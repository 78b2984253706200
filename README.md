# Insulated pane pairing line

An insulated window unit is an outer and an inner pane of glass, sealed together around a gap. This
program is a TCP server for the factory line that makes them. Washer stations report each pane that
they've cleaned, and the server pairs the panes to suit the plant's orders. Sealer stations then
claim a pair, seal it and confirm it.

Washed glass stays clean only for a set time, which is called its *dwell*. The server cancels a pair
as soon as either pane's dwell runs out, and refuses a pane whose coating faces the wrong way. It
makes only as many units as were ordered, says what's left to wash, and lets a clean pane be moved
to another order.

## Running it
These commands build the server, and start it with the example orders:

    stet build
    tmp/main --listen 127.0.0.1:7000 --orders orders.example.csv --dwell 10m --seal-time 30s

`--dwell` is how long washed glass stays clean. `--seal-time` is how long a sealer needs, which is
0s by default. Glass with no more than that left is neither paired nor handed out. To keep the
counts across restarts, add `--data` and the name of a folder.

To make one unit, connect a washer and then a sealer, each with `nc 127.0.0.1 7000`. Type the lines
that are marked `>`, without the mark. `age=` is the milliseconds since the wash, so it's 20000 when
the washer corrects p1 20 seconds on. `ms=` is the time that's left, so yours will differ.

    > HELLO washer w1
    OK hello
    > WASHED p1 A17 1200x800 outer away age=0
    ERR wrong-facing wanted=gap found=away
    > WASHED p1 A17 1200x800 outer gap age=20000
    OK p1 waiting ms=580000
    > WASHED p2 A17 1200x800 inner uncoated age=0
    OK p2 paired pair=1 ms=600000

    > HELLO sealer s1
    OK hello
    > CLAIM
    OK claimed pair=1 order=A17 size=1200x800 outer=p1 inner=p2 ms=580000
    > SEALED 1
    OK sealed pair=1

Read [Limits](#limits) before you use it on a real line.

## What you can rely on
Stet's compiler proves these things of the server's record of panes and pairs, whatever the stations
send and in whatever order:
- No pair has a coating that faces the wrong way for its order.
- No pane is in two pairs, and no pair is taken from one sealer and given to another.
- No pair is handed out or sealed once either pane's dwell has run out. Until then, a sealer that
  still holds a pair can always confirm it.
- No pane gains time while the server knows its dwell.
- No pair is made that would exceed the quantity ordered, and a unit counts once until it's
  scrapped.

The proofs take the stations' word for each pane's name, description and age. Reading the input,
wording and delivering the replies, pairing the oldest panes first, and bringing the counts back
after a restart are mostly only tested. [The proofs in detail](#the-proofs-in-detail) says just
where the proofs stop.

## Orders
The orders file is CSV, with a row for each size in each order, as in orders.example.csv. A size is
`WIDTHxHEIGHT` in millimeters. `outer` and `inner` say which way that pane's coating has to face:
toward the `gap`, `away` from it, or `uncoated` if it has none. `quantity` is the units wanted,
from 0 to 1,000,000. If it's blank, or there's no such column, there's no limit.

A heading that differs from a known one only in case, such as `Quantity`, makes the file
malformed, and the message names it. Other columns are ignored, so one that's headed `qty` sets no
limit.

**An order's name mustn't be reused.** The count of sealed units belongs to the order and size, and
is kept when the row changes, or leaves the file and returns. A new order under an old name would
start with the old one's count.

To change the orders, rename a new file over the old one. The server notices within seconds, or at
once on SIGHUP, and removes the panes that no longer fit. A bad file is logged and ignored.

## The protocol
A message is one line of words. Names of stations, orders and panes have 1 to 64 letters, digits or
`-_./`, and a pane's name has to be its own across all orders. `ms=` is the time that's left.

| Request | From | Reply |
|-|-|-|
| `HELLO washer\|sealer name` | the first line | `OK hello`, with `pair=N` if the sealer holds one, and `set-aside=N,N…` if it has canceled pairs to release |
| `WASHED pane order size outer\|inner gap\|away\|uncoated age=MS` | washers | as for `PANE` |
| `PANE pane` | anyone | `OK pane waiting ms=…`, or in place of `waiting`, `paired`, `set-aside` or `sealed` with `pair=N` |
| `PULL pane`, for one that broke, was touched or is to be washed early | anyone | `OK pane pulled` |
| `MOVE pane order`, to give a clean pane to another order | anyone | as for `PANE` |
| `CLAIM` | sealers | `OK claimed pair=N order=… size=… outer=… inner=… ms=…`, or `OK none` |
| `SEALED N` | sealers | `OK sealed pair=N` |
| `RELEASE N`, once its glass is back on the rack unsealed | sealers | `OK released pair=N` |
| `ORDER order size` | anyone | `OK order=… size=… sealed=S paired=P`, with `quantity=Q wash-outer=X wash-inner=Y` if the row has a quantity |
| `NEXT` | anyone | as for `ORDER`, for the first row in the file that needs a pane washed, or `OK none`. It reserves nothing |
| `SCRAP N`, for a sealed unit that broke or is suspect | anyone | `OK scrapped pair=N` |

The oldest panes are paired first, and the pair with the least time left is handed out first. A
sealer holds one pair at a time.

| `ERR` … | Why |
|-|-|
| `needs-wash` | The pane was pulled, or expired while a sealer had it, after the wash that's reported. |
| `wrong-facing wanted=… found=…` | The coating faces the wrong way for the order. |
| `wrong-coating wanted=… found=…` | The pane is coated and shouldn't be, or the reverse. |
| `unknown-order`, `wrong-size` | The plant doesn't list that order, or that size for it. |
| `expired` | The pane's dwell was over when it was reported. |
| `disputed washer=NAME` | That washer found the coating facing the wrong way, and only it may say otherwise. |
| `sealed` | The pane is already in a sealed unit. |
| `sealed suspect=N` | It's in sealed unit N, and this report contradicts what it was sealed as. |
| `claimed pair=N` | The pane can't be moved while a sealer holds its pair. |
| `unknown-pane` | The pane isn't on the line. Unless it was sealed, it needs washing. |
| `canceled pair=N pane=… reason=…` | The pair was canceled first, so the unit isn't good. |
| `not-held` | This sealer doesn't hold that pair. |
| `not-sealed` | That isn't one of the last 100,000 units sealed. |
| `full` | The line has 20,000 panes, counting sealed ones until their dwell ends. Or the server knows 40,000 dwells, on the line and off it. |
| `not-allowed`, `bad-request USAGE` | The request is for the other kind of station, or is malformed. |

Each request gets one `OK` or `ERR`, in order, and a malformed one, such as a `WASHED` without
`age=`, changes nothing. These can arrive before or between replies:

| Notice | To |
|-|-|
| `REMOVED pane reason=…` | the washer that reported the pane, when it leaves the line unsealed |
| `CANCELED pair=N pane=… reason=…` | the sealer that holds the pair, when that pane leaves |
| `SUSPECT pair=N pane=…` | the sealer that confirmed unit N, for each report that contradicts that pane |
| `READY` | each sealer whose last `CLAIM` on this connection found none, once there's a pair to ask for |
| `BYE why` | a station whose connection is about to be closed |

A reason is `expired` (wash it again), `pulled`, `contradicted` (it was reported again with another
description) or `respecified` (its order changed).

**The clean partner** from a canceled pair keeps its own deadline, and waits for another pane. If a
sealer had claimed the pair, the partner is first set aside until that sealer sends `RELEASE`. So is
a pane that the sealer has, if it's contradicted or respecified and a report of it is then accepted.

**A dropped connection** changes nothing on the line, and a claim stays with the sealer's name.
Notices aren't kept for a station that's away, so it should go by the reply to `HELLO`, and by
`PANE`. If a reply was lost, send `CLAIM`, `SEALED`, `SCRAP` or `MOVE` again, or `WASHED` with the
pane's age by then. A sealer should `RELEASE` each pair in `set-aside=`, even one that it never
heard of, and `CLAIM` again if it was waiting for `READY`.

**Reporting a pane again** can shorten its dwell but not restart it, even if the pane was refused,
contradicted or respecified in between. To wash it again before its dwell ends, `PULL` it first,
which works for those panes too. Short of `needs-wash`, the server believes a report's age wherever
it doesn't know the pane's dwell:
- The pane was never reported, it was pulled, or its dwell is over.
- The server has restarted.
- Its only reports were refused while the dwells of 20,000 panes off the line were still running.

So **a washer must work out the age afresh each time that it sends a report,** even a repeat or a
correction. `age=0` is only for a pane that's just been washed.

**A pane needs a new wash** once it's pulled, or if its dwell ends while a sealer has it unsealed,
whether in a pair, set aside or off the line. An expiry by the clock dates from the dwell's end, and
one by a report from that report. A report whose age puts the wash before the pull or expiry gets
`ERR needs-wash`. That precedes every other refusal of a washer's well-formed report, and changes
nothing.
- A wash at that very instant or later is a new one, so `age=0` always is. The pull or expiry is
  then forgotten, even if the report is refused for another reason.
- Otherwise it's remembered for the length of `--dwell`, or until a restart. Beyond 20,000 such
  panes the oldest is forgotten. They never cause `ERR full`, or affect other kinds of request.
- The age counts back from when the server reads the report. So a report that's held up on its way
  for longer than the time from the wash to the pull or expiry passes for a new wash.

**A finding of a wrong facing** can be taken back only by the washer that made it. After a `WASHED`
gets `wrong-facing`, another washer's report with a different coating gets `ERR disputed`, if it
would otherwise be accepted. Like other refused reports, it can shorten the dwell. The latest
`wrong-facing` report is the one that counts, and neither `wrong-coating` nor a refused `MOVE`
starts a dispute. A finding stops counting once a report of the pane is accepted, the pane is
pulled, or the server doesn't know its dwell, as listed above.

**A sealed unit is suspect** if a report of one of its panes differs from what the pane was sealed
as, in order, size, side or coating. If the pane was moved, the order in the report that put it on
the line agrees too. The age plays no part, and nor do the orders as they now stand. The unit stays
sealed, and its panes keep their descriptions and dwells. The server knows a pane as sealed **only
until that pane's dwell ends,** so a later report warns no one, and counts as a new pane. Only the
reply and the notice tell of the doubt, so if the sealer is away, only the washer hears.

## Quantities
A row's `sealed` is its confirmed units that aren't scrapped, and `paired` is its present pairs,
claimed or not. A pair is made only while their sum is below the quantity. Spare panes are accepted,
and wait until there's room or they expire. `wash-outer` is the quantity less that sum, less the
row's waiting or set-aside outer panes that have more than the sealing time left, and never below 0.
`wash-inner` is likewise.

**An unclaimed pair is undone** as soon as it has no more than the sealing time left, and while its
row is over a lowered quantity, highest number first. Its panes wait again with their own deadlines,
and there's no notice. A claimed pair isn't undone unless it's released, so it can be sealed and
counted beyond a lowered quantity.

**A scrapped unit** stops counting, so it's made again from other glass. Its panes, and a repeated
`SEALED`, answer as before.

## Moving a pane
`MOVE pane order` gives an unsealed pane to another order. It keeps its name, size, side, coating
and deadline, its notices still go to its washer, and no one gets `REMOVED`. It waits in its new
order, and is paired at once if there's a partner, room and time to seal. The reply says where it is
then. This goes on from the first example, with a second washer:

    > HELLO washer w2
    OK hello
    > WASHED p3 A17 1200x800 outer gap age=100000
    OK p3 waiting ms=500000
    > WASHED p4 R5 1200x800 inner uncoated age=0
    OK p4 waiting ms=600000
    > MOVE p3 R5
    OK p3 paired pair=2 ms=500000

If the pane was in an unclaimed pair, that pair is undone, and its partner waits again in the old
order with its own deadline. If both orders can then make a pair, the old order's is numbered first.

`ORDER` and `NEXT` count the pane under its new order. Moving an unsealed pane to the order that
it's already in changes nothing, and is answered as for `PANE`.

**A resent report doesn't undo a move.** A report agrees with a pane if its size, side and coating
match, and it names either the pane's present order or the one in the report that put it on the
line, which needn't still be listed. It's then an ordinary repeat, and the pane keeps its present
order. Any other order contradicts it, even one that it was in between. Moves are forgotten when the
pane leaves the line.

**A refused move changes nothing.** It gets the first of these that applies: `unknown-pane`,
`sealed`, `unknown-order`, `wrong-size`, `wrong-facing` or `wrong-coating`, and `claimed`.

**A move takes no glass from a sealer.** A pane in a claimed pair can be moved only once that pair
is released or canceled. One that's set aside can be moved, but stays set aside until its sealer
sends `RELEASE`.

## Saving
With `--data DIR`, the counts and the last 100,000 units outlast a restart, a kill or a power cut.
The folder is made if it's missing. After a restart:
- `SCRAP` still works, and a sealer can repeat its `SEALED` for any of the last 10,000 units.
- Pair numbers go on above any that a station was told, and may skip.
- Panes, pairs and claims are forgotten, so `SEALED` for a pair that was only claimed gets
  `not-held`.

Each new `SEALED` or `SCRAP` is synced to the disk before it's answered, and all the stations wait
meanwhile, so keep the folder on a local disk. If the folder can't be used, or another server is
using it, the server exits with 1 before listening. If saving fails later, it exits with 1 rather
than answer. The request may still have been saved, so send it again after the restart.

## Limits
- There's no sign-in, so listen only on the line's own network.
- `NEXT` doesn't know of panes that are still in a washer, so a washer has to subtract its own.
- Time counts from when the server reads a request, so leave a margin in `--dwell`.
- A pane that's set aside with a sealer that's gone can stall its row until it's pulled or expires.
- Without `--data`, pairs are numbered from 1 at each start, so a number from before a restart can
  scrap a new unit.
- Correcting an order's facing leaves its sealed units counted, and warns no one.
- An orders file that's written in place can be loaded half-written, so rename a new one over it.
- A lone `"` in the orders file opens a quoted cell, so ditto marks can hide a row.
- A mistyped age that ends a pane's dwell also ends a finding that it faces the wrong way. Any
  washer's correction is then accepted, though if a sealer had the pane, it needs a new wash first.
- A `PULL` of a pane that the server doesn't know gets `ERR unknown-pane`, and isn't remembered. So
  a first report that arrives after it is accepted, even if the wash was before the pull.

## The proofs in detail
These hold for the line, which is the server's record of panes, pairs and counts (src/line.stet and
src/line/), after any sequence of changes. What stations are told of it is mostly only tested.
The numbers are those of the rules in NOTES.md. A pair is *late* once either pane has no more than
the sealing time left. A pane is *dirty* while its pull, or its expiry with a sealer, is remembered.

| Rule | What's proved |
|-|-|
| 1, 2 | Each pair is one outer and one inner pane of the same order and size, whose coatings face as the loaded orders say. If an unsealed pane is reported and doesn't fit, it's refused with the reason unless it needs a wash, and isn't left on the line. A repeat is judged by the pane's present order. |
| 3 | No pane is in two pairs. A pair keeps its panes, and its number is never used again. |
| 3 | A sealer gets a pair only by claiming it, and no change moves it from there to another sealer. |
| 3 | No one else gets a pane that a sealer has, in a pair, set aside or off the line, until it's released, pulled or expired. Only that sealer can release it, it always can, and that frees no other glass. |
| 3, 7 | Only a confirmation seals a pane. It then stays sealed, and in no other pair, until its dwell ends. |
| 4 | When time moves on, exactly the panes whose dwell is over leave, and their pairs are canceled, claimed or not. The only other pairs to end are unclaimed ones that are late. |
| 4 | A pair is made or newly handed out only if both panes have more than the sealing time left. |
| 4, 6 | A confirmation from the sealer that holds a pair is always accepted, and both panes are then still clean. No other is accepted, except a repeat of one. |
| 5 | A pane never gains time while the server knows its dwell, on the line or off it. The dwell is forgotten only when it's over or the pane is pulled. A new pane that's refused is remembered if there's room. |
| 5 | A report leaves an unsealed pane no more time than the dwell less the age that it gives. Only a report puts a pane on the line. |
| 5 | A pane becomes dirty just when it's pulled or its dwell ends while a sealer has it, and is then off the line. A report is refused as needing a wash just if it puts the wash before that, and it changes nothing. The pane stays dirty for one dwell, unless a wash since then is reported, or all the room is taken by panes that were dirtied no earlier. |
| 6 | A clean, unsealed pane that fits is taken in if there's room, unless it's disputed or needs a wash. Reporting it the same way again leaves it where it is, unless that makes its unclaimed pair late. `CLAIM` finds none only if no unclaimed pair leaves time to seal. |
| 6 | A report or a pull leaves every other pane on the line with its deadline, and cancels no other pair. New orders do the same for all the panes that still fit, but undo a row's highest unclaimed pairs if it has no room for them. Claiming, sealing, releasing and scrapping take no pane off, and change no deadline. |
| 7 | A report of a sealed pane is refused, and changes nothing on the line. If it doesn't agree with what was sealed, the refusal names the unit, and there's one notice, for the sealer that confirmed it. If it agrees, there's none. |
| 8 | A pair is made or newly handed out only if its row's sealed and paired counts are together within its quantity. No unclaimed pair is left standing that's late, or whose row is over its quantity. |
| 9 | A first confirmation adds one to its own row's count, and the first scrapping of that unit takes one off. Nothing else changes a count, and none goes below 0. Just the latest units can be scrapped. |
| 11 | A move leaves every pane on the line with its deadline. It gives the pane the order that was asked for, and changes no other detail of any pane. If that's a different order, the pane's pair ends. No other pair does, and never a claimed one. If a move makes two pairs, the new order's is numbered last. |
| 11 | A move is refused just for the reasons under "Moving a pane", in that order. A refused move changes nothing, and nor does one to the order that the pane is already in. |
| 12 | A pane that's remembered off the line keeps the latest report that was refused for its facing, and nothing else makes such a finding. Another washer's report with a different coating doesn't put it on the line, and is refused with the finder's name if it would otherwise be taken in. |
| 13 | A pane keeps the order of the report that put it on the line, beside its present one. A report that agrees under either leaves it in its present order, unless it ends the dwell, and casts no doubt on its unit. |
| | A row's counts, and what's left to wash, are as "Quantities" defines them. The row found for `NEXT` needs a pane washed, and none is found only if no row does. |

These hold for the code that runs requests (src/hub.stet):
- Once new orders are read and passed to it, they become the line's orders.
- The line is brought up to the clock's time before each request is carried out.
- A report, pull, move, claim, confirmation, release or scrapping is made only for a request that
  asks for just that, and in the name of the station that sent it. So a connection that comes or
  goes makes none.
- Only washers report, and only sealers claim, confirm and release. A request counts as done only if
  the line accepted it.
- If a washer contradicts a sealed pane before its dwell ends, `ERR sealed suspect=N` is queued for
  it, and `SUSPECT pair=N pane=P` for the unit's sealer, if that's connected.

These hold for saving, once the `--data` folder is open (src/saving.stet and src/ledger.stet too):
- A new confirmation or scrapping counts as done only once it's saved. What's saved reads back the
  same, and replaying it changes the counts as it first did.
- No queued message is sent until the pair numbers so far are saved as used.

A `WASHED` is read only if it ends in `age=` and a number, which is then its age
(src/protocol.stet). A request is run only as it was read (src/talk.stet).

No index or sum in src/ can crash the server, short of a 64-bit counter running out.

**Where the proofs stop.** They're about panes as the stations name and describe them, with the
ages that they give, and about one run of the server. Once a pane's dwell is forgotten, as listed
under "Reporting a pane again", a report of that name is a new pane unless it gets `needs-wash`,
even if the old one was sealed or a sealer had it.

## What's only tested
- **Input.** Reading the options, the orders and the rest of a request is only tested, and so is
  noticing new orders.
- **Requests.** Tests show that each one that a station may send reaches the line. So where the
  table says that something is always accepted, or refused just for some reasons, that's proved from
  there on.
- **Replies.** Tests show that each request gets one, and that it says what the line decided, with
  the right `OK` or `ERR`, reason, panes, counts and `ms=`. Only `ERR sealed suspect=N` is proved.
- **Notices.** All but `SUSPECT` are only tested, and so is their timing. Tests show that no other
  station gets a `SUSPECT`, and that each queued message reaches its station, as often as it was
  queued.
- **Pairing.** Tests show that panes which can be paired are, after a move too. They also check
  which panes and pairs go first, and that `NEXT` takes the first row.
- **Reconnecting.** Tests check what `HELLO` says, and that a repeated confirmation is accepted.
- **Limits.** The values of those on panes, units and connections are only tested.
- **Restarts** (rules 9 and 10). Tests kill the server, cut the power and fail the disk. They show
  that the counts and pair numbers come back, and cover opening and locking the folder, and
  rewriting its log as it grows.

`stet prove` checks the proofs, and `stet test --scripts` runs the tests.

The line is also compared with a plain model. The scripts in test/ run the built server with a full
line, with a flood of warnings for a sealer that isn't reading, with 20,001 pulled panes, and with
10,000 pairs made at once and then a kill. One more saves 100,001 units, and takes about a minute,
so run it by hand:

    stet build && PROGRAM=tmp/main PORT=7001 stet run slow/units.stet

## The code
In src/, **main** starts the server, **talk** handles a connection, and **hub** runs requests
against the line. **protocol** reads and words messages, and **sessions** has each station's outbox.

**line** has the line's state, and the claims that hold after every change. Its parts are in
src/line/, and each ends with the terms for its claims:
- **reporting** takes in or refuses a washer's report.
- **pairing** makes pairs, and undoes unclaimed ones.
- **moving** gives a pane to another order.
- **sealing** claims, seals, releases and scraps.
- **removing** takes panes off when they're pulled or the orders change.
- **timing** expires panes as time passes.
- **progress** works out the answers to `ORDER` and `NEXT`, and changes nothing.

**glass** has the basic vocabulary, **panes** has what the line records, and **answers** has its
refusals and notices. **orders** reads the plant's specifications, and **dirty** remembers the panes
that need a new wash. **ledger** has what's been made, **tally** counts by order and size, and
**saving** keeps the ledger on disk.

src/main.tests runs the real server on a simulated network, and src/floor.tests lets other tests
drive a hub with none. src/fixtures.tests has the stations and requests that they share.
