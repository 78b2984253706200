import sim { one_of }
import ./fixtures { sealers, unlimited_a17, washed, washers }
import ./floor { Floor }
import ./glass { Name }

// A hub can't be copied, since it may hold a lock on a folder.
fn fork(floor: Floor) -> Floor {
  hub = Hub { line: floor.hub.line, saver: Saver(), sessions: floor.hub.sessions }
  Floor { hub, connected: floor.connected }
}

// ## Requests

test "a request from a connection that has just been replaced does nothing" {
  var floor = Floor()
  first = copy floor.connected["w1"]
  second = floor.hub.join(first.station)
  floor.hub.respond(first, protocol.parse(washed("o")))
  floor.hub.leave(first)
  expect floor.hub.line.panes.is_empty()
  expect floor.hub.take_output(first) is none
  expect floor.hub.take_output(second) == "OK hello\n"
}

test "README.md's first example" {
  var floor = Floor(line.Settings { dwell: 10m, seal_time: 30s })
  expect floor.ask("w1", "WASHED p1 A17 1200x800 outer away age=0")
    == "ERR wrong-facing wanted=gap found=away"
  _ = tasks.sleep(20s)
  expect floor.ask("w1", "WASHED p1 A17 1200x800 outer gap age=20000") == "OK p1 waiting ms=580000"
  expect floor.ask("w1", "WASHED p2 A17 1200x800 inner uncoated age=0")
    == "OK p2 paired pair=1 ms=600000"

  expect floor.ask("s1", "CLAIM")
    == "OK claimed pair=1 order=A17 size=1200x800 outer=p1 inner=p2 ms=580000"
  expect floor.ask("s1", "SEALED 1") == "OK sealed pair=1"
}

test "a pane that's reported one way, the other way and the first way again gains no time" {
  var floor = Floor(line.Settings { dwell: 2s })
  expect floor.ask("w1", "WASHED p A17 1200x800 outer gap age=0") == "OK p waiting ms=2000"
  _ = tasks.sleep(1.5s)
  expect floor.ask("w1", "WASHED p A17 1200x800 outer away age=0")
    == "REMOVED p reason=contradicted\nERR wrong-facing wanted=gap found=away"
  expect floor.ask("w1", "WASHED p A17 1200x800 outer gap age=0") == "OK p waiting ms=500"
}

test "a pane that found the line full gains no time by trying again" {
  var floor = Floor(line.Settings { dwell: 60s, max_panes: 1 })
  expect floor.ask("w1", "WASHED a A17 1200x800 outer gap age=0") == "OK a waiting ms=60000"
  _ = tasks.sleep(20s)
  expect floor.ask("w1", "WASHED b A17 1200x800 outer gap age=0") == "ERR full"
  _ = tasks.sleep(40s)
  expect floor.ask("w1", "WASHED b A17 1200x800 outer gap age=0")
    == "REMOVED a reason=expired\nOK b waiting ms=20000"
}

test "a sealer is told the time that the older pane has left" {
  var floor = Floor(line.Settings { dwell: 60s })
  (outer_age, inner_age) = each((45_000, 0), (0, 45_000))
  _ = floor.ask("w1", "WASHED o A17 1200x800 outer gap age={outer_age}")
  _ = floor.ask("w1", "WASHED i A17 1200x800 inner uncoated age={inner_age}")
  expect floor.ask("s1", "CLAIM")
    == "OK claimed pair=1 order=A17 size=1200x800 outer=o inner=i ms=15000"
}

test "each way into the hub notices an expiry by itself" {
  var floor = Floor(line.Settings { dwell: 60s })
  _ = floor.report("o")
  _ = floor.report("i")
  expect floor.ask("s1", "CLAIM").starts_with("OK claimed pair=1 ")
  _ = tasks.sleep(60s)

  var confirming = fork(floor)
  expect confirming.ask("s1", "SEALED 1")
    == "CANCELED pair=1 pane=i reason=expired\nERR canceled pair=1 pane=i reason=expired"

  var reconnecting = fork(floor)
  expect reconnecting.connect("s1") == "OK hello"

  floor.change_orders("")
  expect floor.receive("s1") == "CANCELED pair=1 pane=i reason=expired"
}

test "HELLO lists a sealer's canceled pairs after the one that it holds" {
  var floor = Floor(line.Settings { dwell: 60s })
  for id in 1..=3 {
    _ = floor.report("o{id}")
    _ = floor.report("i{id}")
    expect floor.ask("s1", "CLAIM").starts_with("OK claimed pair={id} ")
    if id < 3 {
      expect floor.ask("w1", "PULL o{id}").ends_with("OK o{id} pulled")
    }
  }

  expect floor.connect("s1") == "OK hello pair=3 set-aside=1,2"
  namesake = floor.hub.join(Station { role: :washer, name: "s1" })
  expect floor.hub.take_output(namesake) == "OK hello\n"
}

test "a shift in which spare and paired panes are moved to a rush order and back" {
  rows = "A17,1200x800,gap,uncoated,1\nR5,1200x800,gap,uncoated,2\nB22,900x600,gap,uncoated,1"
  var floor = Floor(line.Settings { dwell: 10m, seal_time: 30s }, rows)

  // A spare keeps its deadline, and counts under its new order.
  expect floor.report("o1") == "OK o1 waiting ms=600000"
  expect floor.report("i1") == "OK i1 paired pair=1 ms=600000"
  expect floor.report("o2", age: 100s) == "OK o2 waiting ms=500000"
  expect floor.ask("w1", "MOVE o2 R5") == "OK o2 waiting ms=500000"
  for name in washers + sealers { expect floor.receive(name) == "" }
  expect floor.counts("R5") == "sealed=0 paired=0 quantity=2 wash-outer=1 wash-inner=2"

  // A move that makes a pair can be sent again.
  expect floor.ask("s1", "CLAIM").starts_with("OK claimed pair=1 ")
  expect floor.ask("s1", "SEALED 1") == "OK sealed pair=1"
  expect floor.ask("s2", "CLAIM") == "OK none"
  expect floor.report("i2") == "OK i2 waiting ms=600000"
  expect floor.ask("s1", "MOVE i2 R5") == "OK i2 paired pair=2 ms=600000"
  expect floor.receive("s2") == "READY"
  expect floor.ask("s1", "MOVE i2 R5") == "OK i2 paired pair=2 ms=600000"
  expect floor.counts("R5") == "sealed=0 paired=1 quantity=2 wash-outer=1 wash-inner=1"

  // Refused moves leave the pair standing.
  expect floor.ask("w1", "MOVE zz Z9") == "ERR unknown-pane"
  expect floor.ask("w1", "MOVE o1 R5") == "ERR sealed"
  expect floor.ask("w1", "MOVE o2 Z9") == "ERR unknown-order"
  expect floor.ask("w1", "MOVE o2 B22") == "ERR wrong-size"
  expect protocol.parse("MOVE o2") fails :bad_request("MOVE pane order")
  expect floor.ask("w1", "PANE o2") == "OK o2 paired pair=2 ms=500000"

  // The partner is paired again, and the moved pane finds no room.
  expect floor.report("o3", order: "R5") == "OK o3 waiting ms=600000"
  expect floor.report("i3") == "OK i3 waiting ms=600000"
  expect floor.ask("w1", "MOVE o2 A17") == "OK o2 waiting ms=500000"
  expect floor.ask("w1", "PANE i2") == "OK i2 paired pair=3 ms=600000"
  expect floor.ask("w1", "PANE o3") == "OK o3 paired pair=3 ms=600000"
  expect floor.counts("A17") == "sealed=1 paired=0 quantity=1 wash-outer=0 wash-inner=0"

  // Both orders make a pair, and the old order's is numbered first.
  expect floor.ask("w1", "SCRAP 1") == "OK scrapped pair=1"
  expect floor.ask("w1", "PANE o2") == "OK o2 paired pair=4 ms=500000"
  expect floor.ask("w1", "PANE i3") == "OK i3 paired pair=4 ms=600000"
  expect floor.report("o4") == "OK o4 waiting ms=600000"
  expect floor.report("i4", order: "R5") == "OK i4 waiting ms=600000"
  expect floor.ask("w1", "MOVE o2 R5") == "OK o2 paired pair=6 ms=500000"
  expect floor.ask("w1", "PANE i3") == "OK i3 paired pair=5 ms=600000"
  expect floor.ask("w1", "PANE o4") == "OK o4 paired pair=5 ms=600000"
  expect floor.counts("R5") == "sealed=0 paired=2 quantity=2 wash-outer=0 wash-inner=0"

  // A later report agrees if it names either order, so it takes a move to put the pane back.
  for order in ["R5", "A17"] {
    expect floor.report("o2", order: order, age: 100s) == "OK o2 paired pair=6 ms=500000"
  }

  expect floor.ask("w1", "MOVE o2 A17") == "OK o2 waiting ms=500000"
  expect floor.ask("w1", "PANE i4") == "OK i4 waiting ms=600000"

  // A late pane isn't paired, and its notice goes to its washer, whoever moved it.
  expect floor.report("o5", age: 598s) == "OK o5 waiting ms=2000"
  expect floor.ask("s1", "MOVE o5 R5") == "OK o5 waiting ms=2000"
  _ = tasks.sleep(2s)
  floor.hub.catch_up()
  expect floor.receive("w1") == "REMOVED o5 reason=expired"
  expect floor.receive("s1") == ""

  // A moved pane's unit counts for its new order.
  expect floor.ask("s2", "CLAIM")
    == "OK claimed pair=3 order=R5 size=1200x800 outer=o3 inner=i2 ms=598000"
  expect floor.ask("s2", "SEALED 3") == "OK sealed pair=3"
  expect floor.counts("R5") == "sealed=1 paired=0 quantity=2 wash-outer=1 wash-inner=0"
  expect floor.counts("A17") == "sealed=0 paired=1 quantity=1 wash-outer=0 wash-inner=0"
}

// ## New orders

const one_a17 = "A17,1200x800,gap,uncoated,1"
const unlimited_r5 = "R5,1200x800,gap,uncoated,"
const both_orders = "{one_a17}\n{unlimited_r5}"
const a17_unstarted = "OK order=A17 size=1200x800 sealed=0 paired=0 quantity=1"

test "a moved pane leaves with its new order, and can be reported for its first one again" {
  var floor = Floor(rows: both_orders)
  _ = floor.report("o1", age: 60s)
  expect floor.ask("s1", "MOVE o1 R5") == "OK o1 waiting ms=540000"
  floor.change_orders(one_a17)
  expect floor.receive("w1") == "REMOVED o1 reason=respecified"
  expect floor.report("o1") == "OK o1 waiting ms=540000"
  expect floor.ask("w1", "NEXT") == "{a17_unstarted} wash-outer=0 wash-inner=1"
}

// Has s1 claim o1 and i1 as pair 1.
fn floor_with_claim() -> Floor {
  var floor = Floor(rows: both_orders)
  for label in ["o1", "i1"] { _ = floor.report(label) }
  expect floor.ask("s1", "CLAIM").starts_with("OK claimed pair=1 ")
  floor
}

test "a unit can be scrapped while its row is out of the orders" {
  var floor = floor_with_claim()
  expect floor.ask("s1", "SEALED 1") == "OK sealed pair=1"
  floor.change_orders(unlimited_r5)
  expect floor.ask("w1", "SCRAP 1") == "OK scrapped pair=1"
  floor.change_orders(both_orders)
  expect floor.ask("w1", "NEXT") == "{a17_unstarted} wash-outer=1 wash-inner=1"
}

// ## Stations that are away

test "a finding outlasts its washer's connection, and a correction leaves the pane set aside" {
  var floor = floor_with_claim()
  expect floor.report("o1", "w2", coating: "away") == "ERR wrong-facing wanted=gap found=away"
  floor.disconnect("w2")
  expect floor.report("o1") == "ERR disputed washer=w2"
  floor.connect("w2")
  expect floor.report("o1", "w2") == "OK o1 set-aside pair=1 ms=600000"
  expect floor.ask("s2", "CLAIM") == "OK none"
}

// ## Limits that README.md gives

test "a pane that's set aside with a sealer that's gone stalls its row until it's pulled" {
  var floor = floor_with_claim()
  floor.disconnect("s1")
  expect floor.ask("w1", "PULL o1") == "REMOVED o1 reason=pulled\nOK o1 pulled"
  expect floor.report("o2") == "OK o2 waiting ms=600000"
  expect floor.ask("w1", "NEXT") == "OK none"
  expect floor.ask("s2", "CLAIM") == "OK none"
  expect floor.ask("w1", "PULL i1") == "REMOVED i1 reason=pulled\nOK i1 pulled"
  expect floor.ask("w1", "NEXT") == "{a17_unstarted} wash-outer=0 wash-inner=1"
}

test "a pull of an unknown pane isn't remembered" {
  var floor = Floor(rows: both_orders)
  expect floor.ask("s1", "PULL o1") == "ERR unknown-pane"
  expect floor.report("o1", age: 60s) == "OK o1 waiting ms=540000"
}

test "a mistyped age ends a finding, but a pane that a sealer had needs a new wash" {
  var floor = floor_with_claim()
  expect floor.report("o1", "w2", coating: "away") == "ERR wrong-facing wanted=gap found=away"
  expect floor.report("o1", age: 5000s) == "ERR expired"
  for washer in washers {
    expect floor.report("o1", washer, age: 60s) == "ERR needs-wash"
  }

  expect floor.report("o1") == "OK o1 waiting ms=600000"
}

// ## Random shifts

// The numbers in a line such as "OK hello pair=3 set-aside=1,2".
fn numbers_in(line: Str) -> List<Int> {
  line.split_in(ascii_set(" =,\n")).filter_map(word => word.to_int())
}

fn random_request() -> Text {
  label = "p{Sim.below(6)}"
  match Sim.below(12) {
    0..=2 => "WASHED {label} A17 1200x800 outer gap age=0"
    3..=5 => "WASHED {label} A17 1200x800 inner uncoated age=0"
    6 => "WASHED {label} A17 1200x800 outer away age=0"
    7 => "PULL {label}"
    8..=9 => "CLAIM"
    10 => "RELEASE {Sim.below(8)}"
    else => "SEALED {Sim.below(8)}"
  }
}

test "whatever a sealer has missed, HELLO names just the pairs that it could release" {
  simulate(only: [], () => {
    var floor = Floor(line.Settings { dwell: 60s }), last_pair = 0
    for _ in 0..60 {
      _ = tasks.sleep(1s * Sim.below(5))
      request = random_request()
      station = one_of(sealers)
      sender: Name = if request.starts_with("WASHED") { "w1" } else { station }
      if sender == station { floor.connect(station) }
      floor.hub.respond(floor.connected[sender], protocol.parse(request))
      last_pair = max(last_pair, floor.hub.line.pairs.keys().max() else 0)

      // The sealer comes back without having read anything.
      named = numbers_in(floor.connect(station))
      var trial = fork(floor), released = List<Int>()
      for id in 1..=last_pair {
        if trial.ask(station, "RELEASE {id}").ends_with("OK released pair={id}") {
          released.push(id)
        }
      }

      expect named.sorted() == released
    }
  })
}

// The test knows when each pane was really washed. Its washer never lies, but may leave the age
// out.
test "however late a report is resent or corrected, no pane has more time than its wash left it" {
  simulate(only: [], () => {
    var floor = Floor(line.Settings { dwell: 10s, max_panes: 3, max_off_line: 1 })
    var washed_at = Map<Text, MonotonicTime>()
    for _ in 0..100 {
      _ = tasks.sleep(1s * Sim.below(4))
      (label, now) = ("p{Sim.below(4)}", Clock.monotonic())
      if Sim.below(8) == 0 { _ = floor.ask("w1", "PULL {label}") }
      if not washed_at.has(label) or Sim.below(4) == 0 { washed_at[label] = now }
      description = ["outer gap", "inner uncoated", "outer away"][Sim.below(3)]
      age = if Sim.below(3) == 0 { "" } else { " age={(now - washed_at[label]).ms()}" }
      request = protocol.parse("WASHED {label} A17 1200x800 {description}{age}") catch _ {
        continue
      }

      floor.hub.respond(floor.connected["w1"], request)
      for name, pane in floor.hub.line.panes { expect pane.clean_until <= washed_at[name] + 10s }
    }
  })
}

// What the stations know of a sealed pane. `words` are its order, size, side and coating.
data SealedPane { label: Text, words: List<Text>, pair: Int, sealer: Name, ends: MonotonicTime }

// Has the sealer seal two new panes, which have to make that pair.
fn seal_unit(edit floor: Floor, sealer: Name, pair: Int) -> List<SealedPane> {
  floor.change_orders(unlimited_a17)
  var panes = List<SealedPane>()
  for (side, coating) in [("outer", "gap"), ("inner", "uncoated")] {
    (label, age) = ("{side}{pair}", 1s * Sim.below(5))
    _ = floor.report(label, age: age)
    ends = Clock.monotonic() + (floor.hub.line.settings.dwell - age)
    panes.push(SealedPane { label, words: ["A17", "1200x800", side, coating], pair, sealer, ends })
  }

  floor.connect(sealer)
  _ = floor.ask(sealer, "CLAIM")
  expect floor.ask(sealer, "SEALED {pair}") == "OK sealed pair={pair}"
  panes
}

// Reports a sealed pane with any of its words changed, or none, and checks what everyone is sent.
fn report_again(edit floor: Floor, pane: SealedPane) {
  var words = copy pane.words
  for at, other in ["Z9", "800x1200", one_of(["outer", "inner"]), "away"] {
    if Sim.below(4) == 0 { words[at] = other }
  }

  for name in floor.connected.keys() { _ = floor.receive(name) }
  washer = one_of(washers)
  request = "WASHED {pane.label} {words.join(" ")} age={1000 * Sim.below(20)}"
  agrees = words == pane.words
  expect floor.ask(washer, request)
    == if agrees { "ERR sealed" } else { "ERR sealed suspect={pane.pair}" }
  for name in floor.connected.keys() {
    is_warned = name == pane.sealer and not agrees
    expect floor.receive(name)
      == if is_warned { "SUSPECT pair={pane.pair} pane={pane.label}" } else { "" }
  }

  expect floor.ask(washer, "PANE {pane.label}")
    == "OK {pane.label} sealed pair={pane.pair} ms={(pane.ends - Clock.monotonic()).ms()}"
}

// Only one ended pair is remembered here, so a warning can't depend on those.
test "until its dwell ends, any contradiction of a sealed pane warns just its washer and its sealer" {
  simulate(only: [], () => {
    var floor = Floor(line.Settings { dwell: 10s, max_endings: 1 }), sealed = List<SealedPane>()
    for _ in 0..60 {
      sealer = one_of(sealers)
      match Sim.below(8) {
        0..=1 => sealed.append(seal_unit(edit floor, sealer, sealed.size / 2 + 1))
        2 => floor.change_orders("")
        3 => floor.disconnect(sealer)
        4 => floor.connect(sealer)
        else => _ = tasks.sleep(1s)
      }

      known = sealed.filter(pane => Clock.monotonic() < pane.ends)
      if not known.is_empty() { report_again(edit floor, one_of(known)) }
    }
  })
}
