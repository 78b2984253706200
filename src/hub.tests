import sim

test "a request from a connection that has just been replaced does nothing" {
  plant_orders = orders.parse("order,size,outer,inner\nA,900x600,gap,gap\n")
  var hub = Hub(Line(line.Settings { dwell: 60s }, plant_orders, Clock.monotonic()))
  washer = Station { role: :washer, name: "w" }
  (first, second) = (hub.join(washer), hub.join(washer))
  hub.respond(first, protocol.parse("WASHED p A 900x600 outer gap age=0"))
  hub.leave(first)
  expect hub.line.panes.is_empty()
  expect hub.take_output(first) is none
  expect hub.take_output(second) == "OK hello\n"
}

// Sends a request, and returns all that the station is then sent.
fn Hub.ask(edit self, id: SessionId, request: Str) -> Text {
  _ = @take_output(id)
  @respond(id, protocol.parse(request))
  (@take_output(id) else panic("the session was replaced")).trim_end()
}

// A hub can't be copied, since it may hold a lock on a folder.
fn Hub.fork(self) -> Hub { Hub { line: @line, saver: Saver(), sessions: @sessions } }

fn example_hub(settings: line.Settings) -> Hub {
  plant_orders = orders.parse("order,size,outer,inner\nA17,1200x800,gap,uncoated\n")
  Hub(Line(settings, plant_orders, Clock.monotonic()))
}

test "README.md's first example" {
  var hub = example_hub(line.Settings { dwell: 10m, seal_time: 30s })
  washer = hub.join(Station { role: :washer, name: "w1" })
  expect hub.ask(washer, "WASHED p1 A17 1200x800 outer away age=0")
    == "ERR wrong-facing wanted=gap found=away"
  _ = tasks.sleep(20s)
  expect hub.ask(washer, "WASHED p1 A17 1200x800 outer gap age=20000") == "OK p1 waiting ms=580000"
  expect hub.ask(washer, "WASHED p2 A17 1200x800 inner uncoated age=0")
    == "OK p2 paired pair=1 ms=600000"

  sealer = hub.join(Station { role: :sealer, name: "s1" })
  expect hub.ask(sealer, "CLAIM")
    == "OK claimed pair=1 order=A17 size=1200x800 outer=p1 inner=p2 ms=580000"
  expect hub.ask(sealer, "SEALED 1") == "OK sealed pair=1"
}

test "a pane that's reported one way, the other way and the first way again gains no time" {
  var hub = example_hub(line.Settings { dwell: 2s })
  washer = hub.join(Station { role: :washer, name: "w" })
  expect hub.ask(washer, "WASHED p A17 1200x800 outer gap age=0") == "OK p waiting ms=2000"
  _ = tasks.sleep(1.5s)
  expect hub.ask(washer, "WASHED p A17 1200x800 outer away age=0")
    == "REMOVED p reason=contradicted\nERR wrong-facing wanted=gap found=away"
  expect hub.ask(washer, "WASHED p A17 1200x800 outer gap age=0") == "OK p waiting ms=500"
}

test "a pane that found the line full gains no time by trying again" {
  var hub = example_hub(line.Settings { dwell: 60s, max_panes: 1 })
  washer = hub.join(Station { role: :washer, name: "w" })
  expect hub.ask(washer, "WASHED a A17 1200x800 outer gap age=0") == "OK a waiting ms=60000"
  _ = tasks.sleep(20s)
  expect hub.ask(washer, "WASHED b A17 1200x800 outer gap age=0") == "ERR full"
  _ = tasks.sleep(40s)
  expect hub.ask(washer, "WASHED b A17 1200x800 outer gap age=0")
    == "REMOVED a reason=expired\nOK b waiting ms=20000"
}

test "a sealer is told the time that the older pane has left" {
  var hub = example_hub(line.Settings { dwell: 60s })
  washer = hub.join(Station { role: :washer, name: "w" })
  (outer_age, inner_age) = each((45_000, 0), (0, 45_000))
  _ = hub.ask(washer, "WASHED o A17 1200x800 outer gap age={outer_age}")
  _ = hub.ask(washer, "WASHED i A17 1200x800 inner uncoated age={inner_age}")
  sealer = hub.join(Station { role: :sealer, name: "s" })
  expect hub.ask(sealer, "CLAIM")
    == "OK claimed pair=1 order=A17 size=1200x800 outer=o inner=i ms=15000"
}

// No watcher runs here, as if it were late.
test "each way into the hub notices an expiry by itself" {
  var hub = example_hub(line.Settings { dwell: 60s })
  washer = hub.join(Station { role: :washer, name: "w" })
  station = Station { role: :sealer, name: "s" }
  sealer = hub.join(station)
  _ = hub.ask(washer, "WASHED o A17 1200x800 outer gap age=0")
  _ = hub.ask(washer, "WASHED i A17 1200x800 inner uncoated age=0")
  expect hub.ask(sealer, "CLAIM").starts_with("OK claimed pair=1 ")
  _ = tasks.sleep(60s)

  var confirming = hub.fork()
  expect confirming.ask(sealer, "SEALED 1")
    == "CANCELED pair=1 pane=i reason=expired\nERR canceled pair=1 pane=i reason=expired"

  var reconnecting = hub.fork()
  expect reconnecting.take_output(reconnecting.join(station)) == "OK hello\n"

  hub.set_orders(Orders())
  expect hub.take_output(sealer) == "CANCELED pair=1 pane=i reason=expired\n"
}

test "HELLO lists a sealer's canceled pairs after the one that it holds" {
  var hub = example_hub(line.Settings { dwell: 60s })
  washer = hub.join(Station { role: :washer, name: "w" })
  station = Station { role: :sealer, name: "s" }
  sealer = hub.join(station)
  for id in 1..=3 {
    _ = hub.ask(washer, "WASHED o{id} A17 1200x800 outer gap age=0")
    _ = hub.ask(washer, "WASHED i{id} A17 1200x800 inner uncoated age=0")
    expect hub.ask(sealer, "CLAIM").starts_with("OK claimed pair={id} ")
    if id < 3 {
      expect hub.ask(washer, "PULL o{id}").ends_with("OK o{id} pulled")
    }
  }

  expect hub.take_output(hub.join(station)) == "OK hello pair=3 set-aside=1,2\n"
  expect hub.take_output(hub.join(Station { ..station, role: :washer })) == "OK hello\n"
}

// No time passes between these requests, so each `ms=` is exact.
test "a shift in which spare and paired panes are moved to a rush order and back" {
  rows = "A17,1200x800,gap,uncoated,1\nR5,1200x800,gap,uncoated,2\nB22,900x600,gap,uncoated,1\n"
  plant_orders = orders.parse("order,size,outer,inner,quantity\n{rows}")
  var hub = Hub(Line(line.Settings { dwell: 10m, seal_time: 30s }, plant_orders, Clock.monotonic()))
  w1 = hub.join(Station { role: :washer, name: "w1" })
  s1 = hub.join(Station { role: :sealer, name: "s1" })
  s2 = hub.join(Station { role: :sealer, name: "s2" })
  for id in [w1, s1, s2] { expect hub.take_output(id) == "OK hello\n" }

  // A spare keeps its deadline, and counts under its new order.
  expect hub.wash(w1, "o1", "A17") == "OK o1 waiting ms=600000"
  expect hub.wash(w1, "i1", "A17") == "OK i1 paired pair=1 ms=600000"
  expect hub.wash(w1, "o2", "A17", age: 100s) == "OK o2 waiting ms=500000"
  expect hub.ask(w1, "MOVE o2 R5") == "OK o2 waiting ms=500000"
  for id in [w1, s1, s2] { expect hub.take_output(id) == "" }
  expect hub.counts(w1, "R5") == "sealed=0 paired=0 quantity=2 wash-outer=1 wash-inner=2"

  // A move that makes a pair can be sent again.
  expect hub.ask(s1, "CLAIM").starts_with("OK claimed pair=1 ")
  expect hub.ask(s1, "SEALED 1") == "OK sealed pair=1"
  expect hub.ask(s2, "CLAIM") == "OK none"
  expect hub.wash(w1, "i2", "A17") == "OK i2 waiting ms=600000"
  expect hub.ask(s1, "MOVE i2 R5") == "OK i2 paired pair=2 ms=600000"
  expect hub.take_output(s2) == "READY\n"
  expect hub.ask(s1, "MOVE i2 R5") == "OK i2 paired pair=2 ms=600000"
  expect hub.counts(w1, "R5") == "sealed=0 paired=1 quantity=2 wash-outer=1 wash-inner=1"

  // Refused moves leave the pair standing.
  expect hub.ask(w1, "MOVE zz Z9") == "ERR unknown-pane"
  expect hub.ask(w1, "MOVE o1 R5") == "ERR sealed"
  expect hub.ask(w1, "MOVE o2 Z9") == "ERR unknown-order"
  expect hub.ask(w1, "MOVE o2 B22") == "ERR wrong-size"
  expect protocol.parse("MOVE o2") fails :bad_request("MOVE pane order")
  expect hub.ask(w1, "PANE o2") == "OK o2 paired pair=2 ms=500000"

  // The partner is paired again, and the moved pane finds no room.
  expect hub.wash(w1, "o3", "R5") == "OK o3 waiting ms=600000"
  expect hub.wash(w1, "i3", "A17") == "OK i3 waiting ms=600000"
  expect hub.ask(w1, "MOVE o2 A17") == "OK o2 waiting ms=500000"
  expect hub.ask(w1, "PANE i2") == "OK i2 paired pair=3 ms=600000"
  expect hub.ask(w1, "PANE o3") == "OK o3 paired pair=3 ms=600000"
  expect hub.counts(w1, "A17") == "sealed=1 paired=0 quantity=1 wash-outer=0 wash-inner=0"

  // Both orders make a pair, and the old order's is numbered first.
  expect hub.ask(w1, "SCRAP 1") == "OK scrapped pair=1"
  expect hub.ask(w1, "PANE o2") == "OK o2 paired pair=4 ms=500000"
  expect hub.ask(w1, "PANE i3") == "OK i3 paired pair=4 ms=600000"
  expect hub.wash(w1, "o4", "A17") == "OK o4 waiting ms=600000"
  expect hub.wash(w1, "i4", "R5") == "OK i4 waiting ms=600000"
  expect hub.ask(w1, "MOVE o2 R5") == "OK o2 paired pair=6 ms=500000"
  expect hub.ask(w1, "PANE i3") == "OK i3 paired pair=5 ms=600000"
  expect hub.ask(w1, "PANE o4") == "OK o4 paired pair=5 ms=600000"
  expect hub.counts(w1, "R5") == "sealed=0 paired=2 quantity=2 wash-outer=0 wash-inner=0"

  // A later report agrees if it names either order, so it takes a move to put the pane back.
  for order in ["R5", "A17"] {
    expect hub.wash(w1, "o2", order, age: 100s) == "OK o2 paired pair=6 ms=500000"
  }

  expect hub.ask(w1, "MOVE o2 A17") == "OK o2 waiting ms=500000"
  expect hub.ask(w1, "PANE i4") == "OK i4 waiting ms=600000"

  // A late pane isn't paired, and its notice goes to its washer, whoever moved it.
  expect hub.wash(w1, "o5", "A17", age: 598s) == "OK o5 waiting ms=2000"
  expect hub.ask(s1, "MOVE o5 R5") == "OK o5 waiting ms=2000"
  _ = tasks.sleep(2s)
  hub.catch_up()
  expect hub.take_output(w1) == "REMOVED o5 reason=expired\n"
  expect hub.take_output(s1) == ""

  // A moved pane's unit counts for its new order.
  expect hub.ask(s2, "CLAIM")
    == "OK claimed pair=3 order=R5 size=1200x800 outer=o3 inner=i2 ms=598000"
  expect hub.ask(s2, "SEALED 3") == "OK sealed pair=3"
  expect hub.counts(w1, "R5") == "sealed=1 paired=0 quantity=2 wash-outer=1 wash-inner=0"
  expect hub.counts(w1, "A17") == "sealed=0 paired=1 quantity=1 wash-outer=0 wash-inner=0"
}

// Reports a pane, which is an outer one if its name begins with "o".
fn Hub.wash(edit self, washer: SessionId, label: Str, order: Str, age: Duration = 0s) -> Text {
  description = if label.starts_with("o") { "outer gap" } else { "inner uncoated" }
  @ask(washer, "WASHED {label} {order} 1200x800 {description} age={age.ms()}")
}

fn Hub.counts(edit self, id: SessionId, order: Str) -> Text {
  @ask(id, "ORDER {order} 1200x800").trim_prefix("OK order={order} size=1200x800 ")
}

// The numbers in a line such as "OK hello pair=3 set-aside=1,2".
fn numbers_in(line: Str) -> List<Int> {
  line.split_in(ascii_set(" =,\n")).filter_map(word => word.to_int())
}

fn random_request() -> Text {
  label = "p{Sim.below(6)}"
  match Sim.below(12) {
    0..=2 => "WASHED {label} A17 1200x800 outer gap age=0"
    3..=5 => "WASHED {label} A17 1200x800 inner uncoated age=0"
    6 => "WASHED {label} A17 1200x800 outer away age=0"
    7 => "PULL {label}"
    8..=9 => "CLAIM"
    10 => "RELEASE {Sim.below(8)}"
    else => "SEALED {Sim.below(8)}"
  }
}

test "whatever a sealer has missed, HELLO names just the pairs that it could release" {
  simulate(only: [], () => {
    var hub = example_hub(line.Settings { dwell: 60s }), last_pair = 0
    washer = hub.join(Station { role: :washer, name: "w" })
    sealers = [Station { role: :sealer, name: "s" }, Station { role: :sealer, name: "t" }]
    for _ in 0..60 {
      _ = tasks.sleep(1s * Sim.below(5))
      request = random_request()
      station = sealers[Sim.below(2)]
      sender = if request.starts_with("WASHED") { copy washer } else { hub.join(station) }
      hub.respond(sender, protocol.parse(request))
      last_pair = max(last_pair, hub.line.pairs.keys().max() else 0)

      // The sealer comes back without having read anything.
      sealer = hub.join(station)
      named = numbers_in(hub.take_output(sealer) else panic("the session was replaced"))
      var trial = hub.fork(), released = List<Int>()
      for id in 1..=last_pair {
        if trial.ask(sealer, "RELEASE {id}").ends_with("OK released pair={id}") {
          released.push(id)
        }
      }

      expect named.sorted() == released
    }
  })
}

// The test knows when each pane was really washed. Its washer never lies, but may leave the age
// out.
test "however late a report is resent or corrected, no pane has more time than its wash left it" {
  simulate(only: [], () => {
    var hub = example_hub(line.Settings { dwell: 10s, max_panes: 3, max_off_line: 1 })
    washer = hub.join(Station { role: :washer, name: "w" })
    var washed_at = Map<Text, MonotonicTime>()
    for _ in 0..100 {
      _ = tasks.sleep(1s * Sim.below(4))
      (label, now) = ("p{Sim.below(4)}", Clock.monotonic())
      if Sim.below(8) == 0 { _ = hub.ask(washer, "PULL {label}") }
      if not washed_at.has(label) or Sim.below(4) == 0 { washed_at[label] = now }
      description = ["outer gap", "inner uncoated", "outer away"][Sim.below(3)]
      age = if Sim.below(3) == 0 { "" } else { " age={(now - washed_at[label]).ms()}" }
      request = protocol.parse("WASHED {label} A17 1200x800 {description}{age}") catch _ {
        continue
      }

      hub.respond(washer, request)
      for name, pane in hub.line.panes { expect pane.clean_until <= washed_at[name] + 10s }
    }
  })
}

// What the stations know of a sealed pane. `words` are its order, size, side and coating.
data SealedPane { label: Text, words: List<Text>, pair: Int, sealer: Text, ends: MonotonicTime }

// A hub with washers w and v and sealers s and t, and what they've sealed.
type Plant { hub: Hub, connected: Map<Text, SessionId> = Map(), sealed: List<SealedPane> = [] }

fn Plant.connect(edit self, name: Str) {
  role: protocol.Role = if name is "w" | "v" { :washer } else { :sealer }
  @connected[name] = @hub.join(Station { role, name: copy name })
}

fn Plant.seal_unit(edit self, sealer: Str) {
  @hub.set_orders(example_hub(@hub.line.settings).line.orders)
  pair = @sealed.size / 2 + 1
  for (side, coating) in [("outer", "gap"), ("inner", "uncoated")] {
    (label, age) = ("{side}{pair}", 1s * Sim.below(5))
    words: List<Text> = ["A17", "1200x800", side, coating]
    _ = @hub.ask(@connected["w"], "WASHED {label} {words.join(" ")} age={age.ms()}")
    ends = Clock.monotonic() + (@hub.line.settings.dwell - age)
    @sealed.push(SealedPane { label, words, pair, sealer, ends })
  }

  @connect(sealer)
  _ = @hub.ask(@connected[sealer], "CLAIM")
  expect @hub.ask(@connected[sealer], "SEALED {pair}") == "OK sealed pair={pair}"
}

// Reports a sealed pane with any of its words changed, or none, and checks what everyone is sent.
fn Plant.report_again(edit self, pane: SealedPane) {
  var words = copy pane.words
  for at, other in ["Z9", "800x1200", ["outer", "inner"][Sim.below(2)], "away"] {
    if Sim.below(4) == 0 { words[at] = other }
  }

  for _, id in @connected { _ = @hub.take_output(id) }
  washer = ["w", "v"][Sim.below(2)]
  request = "WASHED {pane.label} {words.join(" ")} age={1000 * Sim.below(20)}"
  agrees = words == pane.words
  expect @hub.ask(@connected[washer], request)
    == if agrees { "ERR sealed" } else { "ERR sealed suspect={pane.pair}" }
  for name, id in @connected {
    is_warned = name == pane.sealer and not agrees
    expect @hub.take_output(id)
      == if is_warned { "SUSPECT pair={pane.pair} pane={pane.label}\n" } else { "" }
  }

  expect @hub.ask(@connected[washer], "PANE {pane.label}")
    == "OK {pane.label} sealed pair={pane.pair} ms={(pane.ends - Clock.monotonic()).ms()}"
}

// Only one ended pair is remembered here, so a warning can't depend on those.
test "until its dwell ends, any contradiction of a sealed pane warns just its washer and its sealer" {
  simulate(only: [], () => {
    var plant = Plant { hub: example_hub(line.Settings { dwell: 10s, max_endings: 1 }) }
    for name in ["w", "v", "s", "t"] { plant.connect(name) }
    for _ in 0..60 {
      sealer = ["s", "t"][Sim.below(2)]
      match Sim.below(8) {
        0..=1 => plant.seal_unit(sealer)
        2 => plant.hub.set_orders(Orders())
        3 => if plant.connected.swap_remove(sealer) is some(id) { plant.hub.leave(id) }
        4 => plant.connect(sealer)
        else => _ = tasks.sleep(1s)
      }

      known = plant.sealed.filter(pane => Clock.monotonic() < pane.ends)
      if not known.is_empty() { plant.report_again(known[Sim.below(known.size)]) }
    }
  })
}
