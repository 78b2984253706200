// Reports that arrive after something newer is known of their pane, as the stations see them.
import sim { one_of }
import tasks
import ./fixtures { sealers, washers }
import ./floor { Floor }
import ./glass { Name }
import ./line { Settings }

// These orders all want the same glass.
const a17 = "A17,1200x800,gap,uncoated,5"
const r5 = "R5,1200x800,gap,uncoated,5"
const s9 = "S9,1200x800,gap,uncoated,5"
const three_orders = "{a17}\n{r5}\n{s9}"

// ## Disputes

const wrong_facing = "ERR wrong-facing wanted=gap found=away"

test "a resent report doesn't overrule another washer's finding, but can shorten the dwell" {
  var floor = Floor(rows: three_orders)
  expect floor.report("o1") == "OK o1 waiting ms=600000"
  expect floor.report("i1") == "OK i1 paired pair=1 ms=600000"
  expect floor.report("o1", "w2", coating: "away") == wrong_facing
  expect floor.report("o1", age: 20s) == "ERR disputed washer=w2"
  expect floor.ask("s1", "CLAIM") == "OK none"
  expect floor.report("o1", "w2", age: 10s) == "OK o1 paired pair=2 ms=580000"
}

test "the latest finding counts, through other refusals, until the pane is pulled" {
  var floor = Floor(rows: three_orders)
  for washer in ["w2", "w1"] {
    expect floor.report("o1", washer, coating: "away") == wrong_facing
  }

  expect floor.report("o1", "w2", order: "Z9") == "ERR unknown-order"
  expect floor.report("o1", "w2") == "ERR disputed washer=w1"
  expect floor.ask("w1", "PULL o1") == "OK o1 pulled"
  expect floor.report("o1", "w2") == "OK o1 waiting ms=600000"
}

test "any washer may give a pane to an order that wants it as it was found, which ends the dispute" {
  var floor = Floor(rows: "{three_orders}\nC3,1200x800,away,uncoated,5")
  expect floor.report("o1", "w2", coating: "away") == wrong_facing
  expect floor.report("o1", order: "C3", coating: "away") == "OK o1 waiting ms=600000"
  expect floor.report("o1") == "REMOVED o1 reason=contradicted\nOK o1 waiting ms=600000"
}

test "a finding counts until the pane's dwell ends, by the clock or by a report" {
  var floor = Floor(rows: three_orders)
  expect floor.report("o1", "w2", coating: "away") == wrong_facing
  _ = tasks.sleep(10m - 1ms)
  expect floor.report("o1") == "ERR disputed washer=w2"
  if each(true, false) {
    _ = tasks.sleep(1ms)
  } else {
    expect floor.report("o1", age: 10m) == "ERR expired"
  }

  expect floor.report("o1") == "OK o1 waiting ms=600000"
}

test "neither a wrong coating nor a refused move starts a dispute" {
  var floor = Floor(rows: "{three_orders}\nC3,1200x800,away,uncoated,5")
  expect floor.report("o1", "w2", coating: "uncoated")
    == "ERR wrong-coating wanted=gap found=uncoated"
  expect floor.report("o1") == "OK o1 waiting ms=600000"
  expect floor.ask("w2", "MOVE o1 C3") == "ERR wrong-facing wanted=away found=gap"
  expect floor.report("o1", order: "C3", coating: "away")
    == "REMOVED o1 reason=contradicted\nOK o1 waiting ms=600000"
}

// ## Glass that needs washing

test "a pulled pane comes back only with a new wash" {
  var floor = Floor(rows: three_orders)
  expect floor.report("o1", age: 60s) == "OK o1 waiting ms=540000"
  expect floor.report("i1") == "OK i1 paired pair=1 ms=600000"
  expect floor.ask("s1", "CLAIM").starts_with("OK claimed pair=1 ")
  expect floor.ask("s1", "PULL o1") == "CANCELED pair=1 pane=o1 reason=pulled\nOK o1 pulled"
  expect floor.ask("s1", "RELEASE 1") == "OK released pair=1"
  for coating in ["gap", "away"] {
    expect floor.report("o1", coating: coating, age: 61s) == "ERR needs-wash"
  }

  for request in ["PANE o1", "PULL o1"] { expect floor.ask("w1", request) == "ERR unknown-pane" }
  expect floor.report("o1") == "OK o1 paired pair=2 ms=600000"
}

test "a wash at the instant of a pull is a new one, and ends the matter even if it's refused" {
  var floor = Floor(rows: three_orders)
  _ = floor.report("o1", order: each("A17", "Z9"))
  expect floor.ask("s1", "PULL o1") == "OK o1 pulled"
  _ = tasks.sleep(5s)
  expect floor.report("o1", order: "Z9", age: 5001ms) == "ERR needs-wash"
  expect floor.report("o1", order: "Z9", age: 5s) == "ERR unknown-order"
  expect floor.report("o1", age: 6s) == "OK o1 waiting ms=594000"
}

test "a pull is remembered for just the length of the dwell, and takes no room on the line" {
  var floor = Floor(Settings { dwell: 10m, max_panes: 1, max_off_line: 0 }, three_orders)
  expect floor.report("o1", age: 9m) == "OK o1 waiting ms=60000"
  expect floor.ask("s1", "PULL o1") == "OK o1 pulled"
  expect floor.report("o2") == "OK o2 waiting ms=600000"
  _ = tasks.sleep(10m - 1ms)
  expect floor.report("o1", age: 19m) == "ERR needs-wash"
  _ = tasks.sleep(1ms)
  expect floor.report("o1", age: 19m) == "REMOVED o2 reason=expired\nERR expired"
}

test "a mistyped age doesn't free a pane that a sealer has" {
  var floor = Floor(rows: three_orders)
  expect floor.report("o1", age: 500s) == "OK o1 waiting ms=100000"
  expect floor.report("i1") == "OK i1 paired pair=1 ms=600000"
  expect floor.report("i2") == "OK i2 waiting ms=600000"
  expect floor.ask("s1", "CLAIM").starts_with("OK claimed pair=1 ")
  expect floor.report("o1", age: 5000s) == "REMOVED o1 reason=expired\nERR expired"
  expect floor.receive("s1") == "CANCELED pair=1 pane=o1 reason=expired"
  expect floor.report("o1", age: 500s) == "ERR needs-wash"
  expect floor.ask("s2", "CLAIM") == "OK none"
  expect floor.report("o1") == "OK o1 paired pair=2 ms=600000"
}

test "a pane that expires needs a new wash only if a sealer had it" {
  var floor = Floor(rows: three_orders)
  expect floor.report("o1", age: 599s) == "OK o1 waiting ms=1000"
  expect floor.report("i1") == "OK i1 paired pair=1 ms=600000"
  expect floor.report("o2", age: 599s) == "OK o2 waiting ms=1000"
  expect floor.ask("s1", "CLAIM").starts_with("OK claimed pair=1 ")
  _ = tasks.sleep(2s)
  floor.hub.catch_up()
  expect floor.report("o1", age: 60s) == "ERR needs-wash"
  expect floor.report("o2", age: 60s) == "OK o2 waiting ms=540000"
}

test "a held pane is dirty from when its dwell ends, however late that's noticed or it's released" {
  var floor = Floor(rows: three_orders)
  _ = floor.report("o1", age: 599s)
  _ = floor.report("i1")
  expect floor.ask("s1", "CLAIM").starts_with("OK claimed pair=1 ")
  match each("paired", "set aside", "off the line") {
    "set aside" => expect floor.ask("s2", "PULL i1") == "OK i1 pulled"
    "off the line" => expect floor.report("o1", "w2", order: "Z9") == "ERR unknown-order"
    else => {}
  }

  _ = tasks.sleep(6s)
  _ = floor.ask("s1", "RELEASE 1")
  expect floor.report("o1", order: "R5", age: 5001ms) == "ERR needs-wash"
  expect floor.report("o1", order: "R5", age: 5s) == "OK o1 waiting ms=595000"
}

// When a pane was really last washed, and what has happened to it since.
data History { washed: MonotonicTime, is_pulled: Bool = false, given_to: Name? = none }

// Stations that act at random. Washers resend reports at any time, and never say that glass is
// fresher than it is, but may mistype the rest.
type Shift { floor: Floor, panes: Map<Text, History> = Map() }

fn Shift.report(edit self, label: Str) {
  now = Clock.monotonic()
  if not @panes.has(label) or Sim.below(3) == 0 { @panes[label] = History { washed: now } }
  age = (now - @panes[label].washed) * one_of([1, 1, 1, 10])
  _ = @floor.report(label, one_of(washers), one_of(["A17", "A17", "A17", "Z9"]), age: age)
}

fn Shift.pull(edit self, label: Str) {
  if @floor.ask(one_of(washers + sealers), "PULL {label}").ends_with("OK {label} pulled") {
    @panes[label].is_pulled = true
  }
}

test "whatever is resent, no pane is on the line that hasn't been washed since it was pulled" {
  simulate(only: [], () => {
    var shift = Shift { floor: Floor(Settings { dwell: 10s }, three_orders) }
    for _ in 0..100 {
      _ = tasks.sleep(one_of([1ms, 1s]))
      label = one_of(["o1", "o2", "i1", "i2"])
      if Sim.below(4) == 0 { shift.pull(label) } else { shift.report(label) }
      for name, pane in shift.panes {
        if pane.is_pulled {
          expect shift.floor.ask("w1", "PANE {name}") == "ERR unknown-pane"
        }
      }
    }
  })
}

// The sealer keeps its glass until it's washed again.
fn Shift.claim_pair(edit self, sealer: Name) {
  for word in @floor.ask(sealer, "CLAIM").words() {
    label = (word.strip_prefix("outer=") else word.strip_prefix("inner=")) else continue
    expect (@panes[label].given_to else sealer) == sealer
    @panes[label].given_to = sealer
  }
}

test "whatever is resent or mistyped, no sealer gets glass that another has had since its wash" {
  simulate(only: [], () => {
    var shift = Shift { floor: Floor(Settings { dwell: 10s }, three_orders) }
    for _ in 0..100 {
      _ = tasks.sleep(one_of([1ms, 1s]))
      shift.report(one_of(["o1", "o2", "i1", "i2"]))
      shift.claim_pair(one_of(sealers))
    }
  })
}

// ## Moved panes

test "a resent report leaves a moved pane in its pair, and casts no doubt on its unit" {
  var floor = Floor(rows: three_orders)
  expect floor.report("o1") == "OK o1 waiting ms=600000"
  expect floor.report("i1", order: "R5") == "OK i1 waiting ms=600000"
  expect floor.ask("s1", "MOVE o1 R5") == "OK o1 paired pair=1 ms=600000"
  expect floor.ask("s1", "CLAIM").starts_with("OK claimed pair=1 ")
  expect floor.report("o1", age: 30s) == "OK o1 paired pair=1 ms=570000"
  expect floor.receive("s1") == ""
  expect floor.ask("s1", "SEALED 1") == "OK sealed pair=1"
  expect floor.ask("s1", "ORDER R5 1200x800").contains(" sealed=1 ")
  for order in ["A17", "R5"] { expect floor.report("o1", order: order) == "ERR sealed" }
  for name in washers + sealers { expect floor.receive(name) == "" }
  expect floor.report("o1", order: "S9") == "ERR sealed suspect=1"
  expect floor.receive("s1") == "SUSPECT pair=1 pane=o1"
}

test "a pane's first order needn't be listed, and is forgotten when it leaves the line" {
  var floor = Floor(rows: three_orders)
  expect floor.report("o1") == "OK o1 waiting ms=600000"
  expect floor.report("i1", order: "S9") == "OK i1 waiting ms=600000"
  expect floor.ask("w1", "MOVE o1 R5") == "OK o1 waiting ms=600000"
  expect floor.ask("w1", "MOVE o1 S9") == "OK o1 paired pair=1 ms=600000"
  floor.change_orders("{r5}\n{s9}")
  expect floor.report("o1") == "OK o1 paired pair=1 ms=600000"
  removed = "REMOVED o1 reason=contradicted"
  expect floor.report("o1", order: "R5") == "{removed}\nOK o1 waiting ms=600000"
  expect floor.report("o1") == "{removed}\nERR unknown-order"
}

test "a resent report that ends a moved pane's dwell isn't judged by its first order's row" {
  var floor = Floor(rows: three_orders)
  _ = floor.report("o1")
  expect floor.ask("s1", "MOVE o1 R5") == "OK o1 waiting ms=600000"
  floor.change_orders(r5 + each("", "\nA17,1200x800,away,uncoated,5"))
  expect floor.report("o1", age: 10m) == "REMOVED o1 reason=expired\nERR expired"
}

test "however a pane is moved, claimed or sealed, its first report is only ever a repeat" {
  simulate(only: [], () => {
    var floor = Floor(rows: three_orders)
    names = ["A17", "R5", "S9"]
    reports = ["o1", "o2", "o3", "i1", "i2", "i3"].map(label => (label, one_of(names)))
    for (label, order) in reports { _ = floor.report(label, order: order) }
    for _ in 0..40 {
      (label, order) = one_of(reports)
      _ = floor.ask("s1", one_of([
        "MOVE {label} {one_of(names)}",
        "CLAIM",
        "SEALED {Sim.below(5)}",
      ]))
      place = floor.ask("w1", "PANE {label}")
      counts = names.map(name => floor.ask("w1", "ORDER {name} 1200x800"))

      expect floor.report(label, one_of(washers), order)
        == if place.contains(" sealed ") { "ERR sealed" } else { place }
      for name in washers + sealers { expect floor.receive(name) == "" }
      expect names.map(name => floor.ask("w1", "ORDER {name} 1200x800")) == counts
    }
  })
}
