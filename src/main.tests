// These tests run the real main on a simulated network and clock.
import tasks
import server/scenarios {
  checkpoint, close, kill, move_clock, power_loss, send_sigterm, set_disk_fault, start, wait,
  write_bytes,
}
import ./fixtures { orders_csv, sealers, station_named, unlimited_a17, washed, washers }

with scenarios

// ## Helpers that run the server

// C3 wants the same size as A17, but other coatings.
const usual_orders = "{unlimited_a17}\nC3,1200x800,away,gap,"

const saving_flags = "--dwell 10m --seal-time 30s --data plant/counts"

// Starts the server, and connects washers w1 and w2, and sealers s1 and s2.
fn with_server(
  flags: Str = "--dwell 60s --seal-time 5s",
  rows: Str = usual_orders,
  scenario: fn(),
) {
  scenarios.run(
    main,
    settings: "--listen 127.0.0.1:8090 --orders orders.csv {flags}".words().list(),
    files: [("orders.csv", orders_csv(rows))],
    () => {
      connect_stations()
      scenario()
    },
  )
}

fn connect_stations() {
  for name in washers + sealers {
    expect send(name, "HELLO {station_named(name).role.name} {name}") == "OK hello"
  }
}

fn restart() {
  for name in washers + sealers { close(name) }
  start([])
  connect_stations()
}

fn change_orders(rows: Str) { scenarios.reload_config([("orders.csv", orders_csv(rows))]) }

// ## Helpers that act as stations

// Sends a line on the named connection, which stays open, and returns the lines that come back.
fn send(connection: Str, line: Str) -> Text {
  write_bytes(connection, "{line}\n", 1s).bytes().utf8_lossy().trim_end()
}

// Leaves out the time that's left, for tests that aren't about it.
fn ask(connection: Str, line: Str) -> Text { send(connection, line).cut_text(" ms=").0 }

// Returns the lines that have arrived unasked, or that do within a second.
fn receive(connection: Str) -> Text {
  write_bytes(connection, "", 1s).bytes().utf8_lossy().trim_end()
}

// Has w1 report a pane for A17, and returns where it is.
fn wash(label: Str) -> Text { ask("w1", washed(label)).trim_prefix("OK {label} ") }

fn wash_pair(outer: Str, inner: Str) {
  expect ask("w1", washed(outer)) == "OK {outer} waiting"
  expect ask("w2", washed(inner)).starts_with("OK {inner} paired")
}

// Washes two panes, has s1 claim their pair, and returns its number.
fn claim_new_pair(name: Str) -> Int {
  expect wash("o{name}") == "waiting"
  id = wash("i{name}").trim_prefix("paired pair=").to_int() else panic("they weren't paired")
  expect ask("s1", "CLAIM").starts_with("OK claimed pair={id} ")
  id
}

// Has s1 seal p1 and p2 as pair 1.
fn seal_unit() {
  expect ask("w1", "WASHED p1 A17 1200x800 outer gap age=240000") == "OK p1 waiting"
  expect ask("w1", "WASHED p2 A17 1200x800 inner uncoated age=0") == "OK p2 paired pair=1"
  expect ask("s1", "CLAIM").starts_with("OK claimed pair=1 ")
  expect send("s1", "SEALED 1") == "OK sealed pair=1"
}

fn a17_counts() -> Text {
  send("w1", "ORDER A17 1200x800").trim_prefix("OK order=A17 size=1200x800 ")
}

fn expect_places(labels: [Str], place: Str) {
  for label in labels { expect ask("w1", "PANE {label}") == "OK {label} {place}" }
}

fn expect_no_notices() {
  for name in washers + sealers { expect receive(name) == "" }
}

// ## The examples in README.md

const readme: Str = embed "../README.md"
const example_orders: Str = embed "../orders.example.csv"

test "each example gets the replies that are shown, apart from the time that's left" {
  rows = example_orders.cut('\n').1 else panic("the example orders have no rows")
  with_server("--dwell 10m --seal-time 30s", rows.trim_end(), () => {
    lines = readme.lines()
    var connection = ""
    for at, line in lines {
      request = line.strip_prefix("    > ") else continue
      if request.starts_with("HELLO ") { connection = "reader{at}" }
      expect ask(connection, request) == lines[at + 1].trim().cut_text(" ms=").0
    }

    // The last example was reached.
    expect ask(connection, "PANE p3") == "OK p3 paired pair=2"
  })
}

// ## Reporting and pairing

test "a washer is told why a pane doesn't fit its order" {
  with_server(() => {
    for (pane, reason) in [
      ("A17 1200x800 outer away", "wrong-facing wanted=gap found=away"),
      ("C3 1200x800 outer gap", "wrong-facing wanted=away found=gap"),
      ("C3 1200x800 inner away", "wrong-facing wanted=gap found=away"),
      ("A17 1200x800 outer uncoated", "wrong-coating wanted=gap found=uncoated"),
      ("A17 1200x800 inner gap", "wrong-coating wanted=uncoated found=gap"),
      ("A17 800x1200 outer gap", "wrong-size"),
      ("Z9 1200x800 outer gap", "unknown-order"),
    ] {
      expect send("w1", "WASHED p {pane} age=0") == "ERR {reason}"
    }

    expect send("w1", "PULL p") == "OK p pulled"
    expect send("w1", "WASHED p A17 1200x800 outer gap age=0") == "OK p waiting ms=60000"
  })
}

test "a pane is paired with the oldest that waits for the other side of its window" {
  with_server(() => {
    expect ask("w1", "WASHED b1 C3 1200x800 outer away age=0") == "OK b1 waiting"
    expect ask("w1", "WASHED o2 A17 1200x800 outer gap age=0") == "OK o2 waiting"
    expect ask("w1", "WASHED o1 A17 1200x800 outer gap age=0") == "OK o1 waiting"
    expect ask("w2", "WASHED i1 A17 1200x800 inner uncoated age=0") == "OK i1 paired pair=1"
    expect ask("w1", "PANE o2") == "OK o2 paired pair=1"
    expect ask("w1", "PANE o1") == "OK o1 waiting"
    expect ask("w1", "PANE b1") == "OK b1 waiting"
    expect ask("w1", "PANE x") == "ERR unknown-pane"
    expect ask("w2", "WASHED i1 A17 1200x800 inner uncoated age=0") == "OK i1 paired pair=1"
  })
}

test "a pane with the wrong facing is no one's partner" {
  with_server(() => {
    expect ask("w1", "WASHED o A17 1200x800 outer away age=0").starts_with("ERR wrong-facing")
    expect ask("w1", "WASHED i A17 1200x800 inner uncoated age=0") == "OK i waiting"
  })
}

test "of the washers that report a partner at once, only one gets the waiting pane" {
  with_server(() => {
    expect ask("w1", "WASHED o A17 1200x800 outer gap age=0") == "OK o waiting"
    for i in 0..3 {
      expect send("racer{i}", "HELLO washer racer{i}") == "OK hello"
    }

    replies = simulate(only: [], () => {
      tasks.map_index(3, i => ask("racer{i}", "WASHED i{i} A17 1200x800 inner uncoated age=0"))
    })

    expect replies.count(reply => reply.ends_with(" paired pair=1")) == 1
    expect replies.count(reply => reply.ends_with(" waiting")) == 2
  })
}

// ## Claiming and sealing

test "a sealer claims the most urgent pair and confirms it, and may repeat either request" {
  with_server(() => {
    expect send("s1", "CLAIM") == "OK none"
    wash_pair("o1", "i1")
    expect receive("s1") == "READY"
    wash_pair("o2", "i2")
    for _ in 0..2 {
      expect ask("s1", "CLAIM") == "OK claimed pair=1 order=A17 size=1200x800 outer=o1 inner=i1"
    }

    for _ in 0..2 { expect send("s1", "SEALED 1") == "OK sealed pair=1" }
    expect ask("w1", "PANE o1") == "OK o1 sealed pair=1"
    expect send("s1", "RELEASE 1") == "ERR not-held"
    expect ask("s1", "CLAIM").starts_with("OK claimed pair=2 ")
  })
}

test "only the sealer that holds a pair can confirm or release it" {
  with_server(() => {
    wash_pair("o", "i")
    expect send("s1", "SEALED 1") == "ERR not-held"
    expect ask("s1", "CLAIM").starts_with("OK claimed pair=1 ")
    for request in ["SEALED 1", "RELEASE 1", "SEALED 2"] {
      expect send("s2", request) == "ERR not-held"
    }

    expect send("s1", "RELEASE 1") == "OK released pair=1"
    expect send("s1", "SEALED 1") == "ERR not-held"
    expect ask("s2", "CLAIM").starts_with("OK claimed pair=1 ")
    expect send("s2", "SEALED 1") == "OK sealed pair=1"
    expect send("s1", "SEALED 1") == "ERR not-held"
  })
}

test "of the sealers that ask at once, only one gets the pair" {
  with_server(() => {
    wash_pair("o", "i")
    replies = simulate(only: [], () => tasks.map(["s1", "s2"], sealer => ask(sealer, "CLAIM")))
    expect replies.sorted()
      == ["OK claimed pair=1 order=A17 size=1200x800 outer=o inner=i", "OK none"]
  })
}

test "a sealer that found no pair is told once when there is one" {
  with_server(() => {
    wash_pair("o1", "i1")
    expect ask("s1", "CLAIM").starts_with("OK claimed pair=1 ")
    expect send("s2", "CLAIM") == "OK none"
    expect send("s1", "RELEASE 1") == "OK released pair=1"
    wash_pair("o2", "i2")
    expect receive("s2") == "READY"
  })
}

// ## The dwell and the sealing time

test "a claimed pair can't be sealed after its dwell, and the partner waits to be released" {
  with_server(() => {
    expect ask("w1", "WASHED o A17 1200x800 outer gap age=0") == "OK o waiting"
    wait(40s)
    expect ask("w2", "WASHED i A17 1200x800 inner uncoated age=0") == "OK i paired pair=1"
    expect ask("s1", "CLAIM").starts_with("OK claimed pair=1 ")
    wait(20s)
    expect receive("s1") == "CANCELED pair=1 pane=o reason=expired"
    expect send("s1", "SEALED 1") == "ERR canceled pair=1 pane=o reason=expired"
    expect ask("w2", "PANE o") == "ERR unknown-pane"
    expect ask("w2", "PANE i") == "OK i set-aside pair=1"

    expect send("w2", "WASHED o A17 1200x800 outer gap age=0") == "OK o waiting ms=60000"
    expect send("s2", "RELEASE 1") == "ERR not-held"
    expect send("s1", "RELEASE 1") == "OK released pair=1"
    expect ask("w2", "PANE i") == "OK i paired pair=2"
  })
}

test "stations hear the moment that a dwell runs out, without anyone asking" {
  with_server(() => {
    expect ask("w2", "WASHED i A17 1200x800 inner uncoated age=0") == "OK i waiting"
    reported = checkpoint()
    expect ask("w1", "WASHED o A17 1200x800 outer gap age=50000") == "OK o paired pair=1"
    expect ask("s1", "CLAIM").starts_with("OK claimed pair=1 ")

    // A long read notices bytes late, so this looks briefly on each side of the deadline.
    wait(Duration.from_ms(reported.at + 9_980 - checkpoint().at))
    expect write_bytes("s1", "", 1ms).bytes() == ""
    wait(Duration.from_ms(reported.at + 10_020 - checkpoint().at))
    expect write_bytes("s1", "", 1ms).bytes() == "CANCELED pair=1 pane=o reason=expired\n"
    expect receive("w1") == "REMOVED o reason=expired"
    expect receive("w2") == ""
    wait(50s)
    expect receive("w2") == "REMOVED i reason=expired"
  })
}

test "a sealed pane needs no washing, and a quiet station stays connected" {
  with_server(() => {
    wash_pair("o", "i")
    expect ask("s1", "CLAIM").starts_with("OK claimed pair=1 ")
    expect send("s1", "SEALED 1") == "OK sealed pair=1"
    wait(5m)
    expect send("w1", "PANE o") == "ERR unknown-pane"
    expect send("s1", "SEALED 1") == "OK sealed pair=1"
  })
}

test "--seal-time is just the time that glass needs more than" {
  with_server(() => {
    expect ask("w2", "WASHED i A17 1200x800 inner uncoated age=0") == "OK i waiting"
    expect send("w1", "WASHED o1 A17 1200x800 outer gap age=55000") == "OK o1 waiting ms=5000"
    expect send("w1", "WASHED o2 A17 1200x800 outer gap age=54999") == "OK o2 paired pair=1 ms=5001"
    expect send("s1", "CLAIM") == "OK none"
  })
}

// Pair 2 lasts for two seconds, in which nothing is sent and nothing expires.
test "a late pair is undone without anyone asking" {
  with_server(() => {
    expect ask("w1", "WASHED o1 A17 1200x800 outer gap age=50000") == "OK o1 waiting"
    expect ask("w2", "WASHED i A17 1200x800 inner uncoated age=0") == "OK i paired pair=1"
    expect ask("w1", "WASHED o2 A17 1200x800 outer gap age=48000") == "OK o2 waiting"
    expect ask("w1", "WASHED o3 A17 1200x800 outer gap age=0") == "OK o3 waiting"
    wait(8s)
    expect ask("s1", "CLAIM") == "OK claimed pair=3 order=A17 size=1200x800 outer=o3 inner=i"
  })
}

test "setting the date back or forward doesn't change a dwell" {
  with_server(() => {
    wash_pair("o", "i")
    move_clock(each(-1h, 1h))
    wait(50s)
    expect ask("s1", "PANE o") == "OK o paired pair=1"
    wait(10s)
    expect ask("s1", "PANE o") == "ERR unknown-pane"
  })
}

// ## A report's age

const washed_usage =
  "ERR bad-request WASHED pane order WIDTHxHEIGHT outer|inner gap|away|uncoated age=MS"

test "a pane that's reported late has only the rest of its dwell" {
  with_server(() => {
    for (age, reply) in [
      ("age=60000", "ERR expired"),
      ("age=9223372036854775807", "ERR expired"),
      ("age=-1", "ERR bad-request"),
      ("age=1 age=2", "ERR bad-request"),
      ("45000", "ERR bad-request"),
      ("age=45000", "OK p waiting ms=15000"),
    ] {
      expect send("w1", "WASHED p A17 1200x800 outer gap {age}").cut_text(" WASHED").0 == reply
    }
  })
}

test "a refused pane that's corrected after its dwell has to be washed again" {
  with_server(flags: "--dwell 2s", () => {
    expect send("w1", "WASHED p1 A17 1200x800 outer away age=0")
      == "ERR wrong-facing wanted=gap found=away"
    wait(3s)
    expect send("w1", "WASHED p1 A17 1200x800 outer gap") == washed_usage
    expect send("w1", "WASHED p1 A17 1200x800 outer gap age=3000") == "ERR expired"
    expect send("w1", "WASHED p1 A17 1200x800 outer gap age=0") == "OK p1 waiting ms=2000"
  })
}

test "a report without an age doesn't put a pane on the line, or start its dwell" {
  with_server(flags: "--dwell 2s", () => {
    expect send("w1", "WASHED p1 A17 1200x800 outer gap") == washed_usage
    expect send("w1", "PANE p1") == "ERR unknown-pane"
    expect send("w1", "PULL p1") == "ERR unknown-pane"
  })
}

test "a report without an age changes nothing for a pane that's paired or sealed" {
  with_server(flags: "--dwell 10m", () => {
    expect send("w1", "WASHED p1 A17 1200x800 outer gap age=240000") == "OK p1 waiting ms=360000"
    expect send("w1", "WASHED p2 A17 1200x800 inner uncoated age=0")
      == "OK p2 paired pair=1 ms=600000"
    expect send("w1", "WASHED p1 A17 1200x800 outer away") == washed_usage
    expect_no_notices()
    expect ask("w1", "PANE p1") == "OK p1 paired pair=1"

    expect ask("s1", "CLAIM").starts_with("OK claimed pair=1 ")
    expect send("s1", "SEALED 1") == "OK sealed pair=1"
    expect send("w1", "WASHED p1 A17 1200x800 outer away") == washed_usage
    expect_no_notices()
    expect ask("w1", "PANE p1") == "OK p1 sealed pair=1"
  })
}

test "a resent report that leaves no time to seal undoes its pair" {
  with_server(() => {
    wash_pair("o", "i")
    expect ask("w1", "WASHED o2 A17 1200x800 outer gap age=0") == "OK o2 waiting"
    expect send("w1", "WASHED o A17 1200x800 outer gap age=55000") == "OK o waiting ms=5000"
    expect ask("w2", "PANE i") == "OK i paired pair=2"
  })
}

test "a resent report can shorten a dwell, but not restart it or make a second pane" {
  with_server(() => {
    wash_pair("o", "i")
    expect send("w1", "WASHED o A17 1200x800 outer gap age=30000") == "OK o paired pair=1 ms=30000"
    wait(20s)
    expect ask("w1", "WASHED o A17 1200x800 outer gap age=0") == "OK o paired pair=1"
    wait(10s)
    expect receive("w1") == "REMOVED o reason=expired"
    expect send("w2", "WASHED i A17 1200x800 inner uncoated age=60000")
      == "REMOVED i reason=expired\nERR expired"

    wash_pair("o", "i")
    expect ask("s1", "CLAIM").starts_with("OK claimed pair=2 ")
    expect send("s1", "SEALED 2") == "OK sealed pair=2"
    expect send("w1", "WASHED o A17 1200x800 outer gap age=0") == "ERR sealed"
    expect send("w1", "PULL o") == "ERR sealed"
  })
}

// ## Corrected and pulled panes

test "a paired pane that turns out to face the wrong way loses its pair" {
  with_server(() => {
    wash_pair("o", "i")
    expect ask("s1", "CLAIM").starts_with("OK claimed pair=1 ")
    expect send("w1", "WASHED o A17 1200x800 outer away age=0")
      == "REMOVED o reason=contradicted\nERR wrong-facing wanted=gap found=away"
    expect receive("s1") == "CANCELED pair=1 pane=o reason=contradicted"
    expect send("s1", "SEALED 1") == "ERR canceled pair=1 pane=o reason=contradicted"
  })
}

test "a pane that a sealer has stays with it, even if it's corrected to another order" {
  with_server(() => {
    wash_pair("o", "i")
    expect ask("s1", "CLAIM").starts_with("OK claimed pair=1 ")
    expect ask("w1", "WASHED o C3 1200x800 outer away age=0")
      == "REMOVED o reason=contradicted\nOK o set-aside pair=1"
    expect ask("w2", "WASHED i C3 1200x800 inner gap age=0")
      == "REMOVED i reason=contradicted\nOK i set-aside pair=1"
    expect send("s2", "CLAIM") == "OK none"

    expect send("s1", "RELEASE 1")
      == "CANCELED pair=1 pane=o reason=contradicted\nOK released pair=1"
    expect ask("s2", "CLAIM") == "READY\nOK claimed pair=2 order=C3 size=1200x800 outer=o inner=i"
    expect send("s1", "RELEASE 1") == "ERR not-held"
  })
}

test "a pane that a sealer has stays with it, even if a correction is refused in between" {
  with_server(() => {
    wash_pair("o", "i")
    expect ask("s1", "CLAIM").starts_with("OK claimed pair=1 ")
    expect ask("w2", "WASHED i2 A17 1200x800 inner uncoated age=0") == "OK i2 waiting"
    expect send("w1", "WASHED o A17 1200x800 outer away age=0")
      == "REMOVED o reason=contradicted\nERR wrong-facing wanted=gap found=away"
    expect ask("w1", "WASHED o A17 1200x800 outer gap age=0") == "OK o set-aside pair=1"
    expect send("s2", "CLAIM") == "OK none"

    expect send("s1", "RELEASE 1")
      == "CANCELED pair=1 pane=o reason=contradicted\nOK released pair=1"
    expect ask("s2", "CLAIM") == "READY\nOK claimed pair=2 order=A17 size=1200x800 outer=o inner=i"
  })
}

test "if a pane is corrected as its pair is released and claimed, no two sealers have it" {
  with_server(() => {
    wash_pair("o", "i")
    expect ask("w2", "WASHED b C3 1200x800 inner gap age=0") == "OK b waiting"
    expect ask("s1", "CLAIM").starts_with("OK claimed pair=1 ")
    (corrected, released, claimed) = simulate(only: [], () => {
      tasks.all(
        () => ask("w1", "WASHED o C3 1200x800 outer away age=0"),
        () => ask("s1", "RELEASE 1"),
        () => ask("s2", "CLAIM"),
      )
    })

    // If s2 got the first pair before the correction, the pane is now set aside with s2.
    expect released.ends_with("OK released pair=1")
    if claimed.starts_with("OK claimed pair=1 ") {
      expect corrected == "REMOVED o reason=contradicted\nOK o set-aside pair=1"
      expect send("s1", "CLAIM") == "OK none"
      expect send("s1", "RELEASE 1") == "ERR not-held"
    } else {
      expect ask("s2", "CLAIM") == "OK claimed pair=2 order=C3 size=1200x800 outer=o inner=b"
      expect send("s1", "CLAIM") == "OK none"
    }
  })
}

test "a broken pane is pulled, and its partner gets another" {
  with_server(() => {
    wash_pair("o1", "i")
    expect ask("w1", "WASHED o2 A17 1200x800 outer gap age=0") == "OK o2 waiting"
    expect send("s1", "PULL o1") == "OK o1 pulled"
    expect receive("w1") == "REMOVED o1 reason=pulled"
    expect send("s1", "PULL o1") == "ERR unknown-pane"
    expect ask("s1", "CLAIM") == "OK claimed pair=2 order=A17 size=1200x800 outer=o2 inner=i"
  })
}

test "if a pane is pulled as its pair is confirmed, exactly one of the two takes effect" {
  with_server(() => {
    wash_pair("o", "i")
    expect ask("s1", "CLAIM").starts_with("OK claimed pair=1 ")
    (pulled, sealed) =
      simulate(only: [], () => tasks.all(() => send("s2", "PULL o"), () => send("s1", "SEALED 1")))
    if pulled == "OK o pulled" {
      expect sealed
        == "CANCELED pair=1 pane=o reason=pulled\nERR canceled pair=1 pane=o reason=pulled"
    } else {
      expect pulled == "ERR sealed" and sealed == "OK sealed pair=1"
    }
  })
}

// ## Suspect units

test "each report that contradicts a sealed pane warns the washer and the unit's sealer" {
  with_server(flags: "--dwell 10m", () => {
    seal_unit()
    expect send("w1", "WASHED p1 A17 1200x800 outer gap age=700000") == "ERR sealed"
    expect_no_notices()

    for _ in 0..2 {
      expect send("w1", "WASHED p1 A17 1200x800 outer away age=0") == "ERR sealed suspect=1"
      expect receive("s1") == "SUSPECT pair=1 pane=p1"
      expect_no_notices()
    }

    expect ask("w1", "PANE p1") == "OK p1 sealed pair=1"
    expect send("w1", "PULL p1") == "ERR sealed"
    expect send("s1", "SEALED 1") == "OK sealed pair=1"

    expect send("w2", "WASHED p2 Z9 1200x800 inner uncoated age=0") == "ERR sealed suspect=1"
    expect receive("s1") == "SUSPECT pair=1 pane=p2"
    expect_no_notices()
  })
}

test "a sealed pane is compared with what it was sealed as, whatever the orders now say" {
  with_server(flags: "--dwell 10m", () => {
    seal_unit()
    change_orders("A17,1200x800,away,uncoated,")
    expect ask("w1", "WASHED p3 A17 1200x800 outer away age=0") == "OK p3 waiting"
    expect send("w1", "WASHED p1 A17 1200x800 outer gap age=0") == "ERR sealed"
    expect_no_notices()
    expect send("w1", "WASHED p1 A17 1200x800 outer away age=0") == "ERR sealed suspect=1"
    expect receive("s1") == "SUSPECT pair=1 pane=p1"
  })
}

test "a warning isn't kept for a sealer that's away, but it gets those that come once it's back" {
  with_server(flags: "--dwell 10m", () => {
    seal_unit()
    close("s1")
    expect send("w1", "WASHED p1 A17 1200x800 outer away age=0") == "ERR sealed suspect=1"
    expect send("s1", "HELLO sealer s1") == "OK hello"
    expect_no_notices()
    expect send("w1", "WASHED p1 A17 1200x800 outer away age=0") == "ERR sealed suspect=1"
    expect receive("s1") == "SUSPECT pair=1 pane=p1"
  })
}

test "if a pane is contradicted as its pair is confirmed, the sealer hears of it either way" {
  with_server(flags: "--dwell 10m", () => {
    expect ask("w1", "WASHED p1 A17 1200x800 outer gap age=0") == "OK p1 waiting"
    expect ask("w1", "WASHED p2 A17 1200x800 inner uncoated age=0") == "OK p2 paired pair=1"
    expect ask("s1", "CLAIM").starts_with("OK claimed pair=1 ")
    (reported, sealed) = simulate(only: [], () => {
      tasks.all(
        () => send("w2", "WASHED p1 A17 1200x800 outer away age=0"),
        () => send("s1", "SEALED 1"),
      )
    })

    heard = "{sealed}\n{receive("s1")}".trim_end()
    if reported == "ERR sealed suspect=1" {
      expect heard == "OK sealed pair=1\nSUSPECT pair=1 pane=p1"
    } else {
      expect reported == "ERR wrong-facing wanted=gap found=away"
      cancellation = "pair=1 pane=p1 reason=contradicted"
      expect heard == "CANCELED {cancellation}\nERR canceled {cancellation}"
    }
  })
}

// ## New orders

test "when the plant changes an order, the panes that no longer fit come off the line" {
  with_server(() => {
    wash_pair("o", "i")
    expect ask("s1", "CLAIM").starts_with("OK claimed pair=1 ")
    change_orders("A17,1200x800,away,uncoated,")
    expect receive("s1") == "CANCELED pair=1 pane=o reason=respecified"
    expect receive("w1") == "REMOVED o reason=respecified"
    expect send("w1", "WASHED b C3 1200x800 outer away age=0") == "ERR unknown-order"
    expect ask("w1", "WASHED o A17 1200x800 outer away age=0") == "OK o set-aside pair=1"
    expect send("s1", "RELEASE 1") == "OK released pair=1"
    expect ask("s1", "CLAIM") == "OK claimed pair=2 order=A17 size=1200x800 outer=o inner=i"
  })
}

test "a sealer keeps the glass of an order that's dropped and restored, unless it releases it" {
  with_server(() => {
    wash_pair("o", "i")
    expect ask("s1", "CLAIM").starts_with("OK claimed pair=1 ")
    change_orders("")
    expect receive("s1") == "CANCELED pair=1 pane=o reason=respecified"
    expect receive("w1") == "REMOVED o reason=respecified"
    expect receive("w2") == "REMOVED i reason=respecified"
    change_orders(usual_orders)
    if each(true, false) {
      expect ask("w1", "WASHED o A17 1200x800 outer gap age=0") == "OK o set-aside pair=1"
      expect ask("w2", "WASHED i A17 1200x800 inner uncoated age=0") == "OK i set-aside pair=1"
      expect send("s1", "RELEASE 1") == "OK released pair=1"
    } else {
      expect send("s1", "RELEASE 1") == "OK released pair=1"
      wash_pair("o", "i")
    }

    expect ask("s2", "CLAIM").starts_with("OK claimed pair=2 ")
  })
}

test "a new order is noticed without a signal, and a bad file changes nothing" {
  with_server(() => {
    wash_pair("o", "i")
    since = checkpoint()
    change_orders("A17,900,gap,gap,")
    wait(3s)
    expect since.was_logged("isn't a size")
    expect ask("w1", "PANE o") == "OK o paired pair=1"

    scenarios.write_file("orders.csv", "{orders_csv(usual_orders)}D4,500x500,gap,gap,\n")
    wait(3s)
    expect ask("w1", "WASHED c D4 500x500 outer gap age=0") == "OK c waiting"
    expect ask("w1", "PANE o") == "OK o paired pair=1"
  })
}

// ## Reconnecting

test "a claim outlasts its connection, since the sealer still has the glass" {
  with_server(() => {
    wash_pair("o", "i")
    expect ask("s1", "CLAIM").starts_with("OK claimed pair=1 ")
    close("s1")
    expect send("s2", "CLAIM") == "OK none"
    expect send("s1", "HELLO sealer s1") == "OK hello pair=1"
    expect send("s1", "SEALED 1") == "OK sealed pair=1"
  })
}

test "a sealer that was away when its pair was canceled finds out" {
  with_server(() => {
    wash_pair("o", "i")
    expect ask("s1", "CLAIM").starts_with("OK claimed pair=1 ")
    close("s1")
    wait(60s)
    expect send("s1", "HELLO sealer s1") == "OK hello"
    expect send("s1", "SEALED 1") == "ERR canceled pair=1 pane=o reason=expired"
  })
}

test "a sealer that missed both its claim's reply and the cancellation learns what to release" {
  with_server(() => {
    wash_pair("o", "i")
    _ = send("s1", "CLAIM")
    close("s1")
    expect send("s2", "PULL o") == "OK o pulled"
    expect ask("w1", "WASHED o2 A17 1200x800 outer gap age=0")
      == "REMOVED o reason=pulled\nOK o2 waiting"
    expect send("s1", "HELLO sealer s1") == "OK hello set-aside=1"
    expect send("s1", "RELEASE 1") == "OK released pair=1"
    expect ask("s1", "CLAIM") == "OK claimed pair=2 order=A17 size=1200x800 outer=o2 inner=i"
  })
}

test "a station's new connection takes over from its old one" {
  with_server(() => {
    wash_pair("o", "i")
    expect ask("s1", "CLAIM").starts_with("OK claimed pair=1 ")
    expect send("again", "HELLO sealer s1") == "OK hello pair=1"
    old_connection = write_bytes("s1", "RELEASE 1\n", 1s)
    expect old_connection.bytes() == "BYE replaced\n"
    expect old_connection.is_closed()
    wait(60s)
    expect receive("again") == "CANCELED pair=1 pane=o reason=expired"
  })
}

// ## Connections and bad requests

test "a station has to say what it is, and keep to that job" {
  with_server(() => {
    for line in ["CLAIM", "HELLO cutter c", "HELLO washer", "HELLO washer a=b"] {
      expect send(line, line) == "BYE say-hello"
    }

    expect send("s1", "WASHED p A17 1200x800 outer gap age=0") == "ERR not-allowed"
    for line in ["CLAIM", "SEALED 1", "RELEASE 1"] { expect send("w1", line) == "ERR not-allowed" }
  })
}

test "a washer with a sealer's name can't use its claim, and doesn't hear its notices" {
  with_server(() => {
    wash_pair("o", "i")
    expect ask("s1", "CLAIM").starts_with("OK claimed pair=1 ")
    expect send("namesake", "HELLO washer s1") == "OK hello"
    expect send("namesake", "RELEASE 1") == "ERR not-allowed"
    expect send("namesake", "PULL o") == "OK o pulled"
    expect receive("s1") == "CANCELED pair=1 pane=o reason=pulled"
  })
}

test "bad arguments get the usage, and a line that isn't a command ends the connection" {
  with_server(() => {
    expect send("s1", "CLAIM 1") == "ERR bad-request CLAIM"
    expect send("s1", "") == "BYE unknown-command"
    expect send("w1", "WASHED p A17 1200x800 outer")
      .starts_with("ERR bad-request WASHED pane order")

    reply = write_bytes("w1", "EHLO\nWASHED p A17 1200x800 outer gap age=0\n", 1s)
    expect reply.bytes() == "BYE unknown-command\n"
    expect reply.is_closed()
    expect send("long", "x".repeat(600)) == "BYE line-too-long"
  })
}

test "a request may end in CR LF, and a browser is hung up on" {
  with_server(() => {
    expect write_bytes("w9", "HELLO washer w9\r\n", 1s).bytes() == "OK hello\n"
    expect write_bytes("w9", "PANE o1\r\n", 1s).bytes() == "ERR unknown-pane\n"
    reply = write_bytes("browser", "GET / HTTP/1.1\r\n", 1s)
    expect reply.bytes() == "" and reply.is_closed()
  })
}

test "a request that's cut off by a dropped connection isn't carried out" {
  with_server(() => {
    _ = write_bytes("w1", "WASHED p A17 1200x800 outer gap age=0", 1s)
    close("w1")
    wait(1s)
    expect send("w2", "PANE p") == "ERR unknown-pane"
    expect send("silent", "") == "BYE say-hello"
    expect write_bytes("mute", "", 2m).bytes() == "BYE idle\n"
  })
}

test "a thousand stations can connect, and the next is told that the server is full" {
  set_time_limit(120s)
  with_server(() => {
    for n in 4..1_000 {
      expect send("other{n}", "HELLO washer other{n}") == "OK hello"
    }

    expect send("extra", "HELLO washer extra") == "BYE full"
    expect send("s1", "CLAIM") == "OK none"
  })
}

// ## Starting and stopping

test "a shutdown tells the stations, and doesn't wait for them" {
  with_server(() => {
    expect send("w1", "WASHED p A17 1200x800 outer gap age=0") == "OK p waiting ms=60000"
    since = checkpoint()
    send_sigterm()
    expect since.exit_codes() == [0]
    expect checkpoint().at - since.at < 1000
    expect receive("w1") == "BYE shutdown"
  })
}

test "the server doesn't start with bad times or bad orders" {
  scenarios.run(
    main,
    autostart: false,
    files: [("good.csv", orders_csv(usual_orders)), ("bad.csv", "order\nA\n")],
    () => {
      for flags in [
        "good.csv --dwell 0s",
        "good.csv --dwell 5s --seal-time 5s",
        "bad.csv --dwell 5s",
      ] {
        expect scenarios.run_command("--listen 127.0.0.1:8090 --orders {flags}").exit_code == 2
      }
    },
  )
}

test "an orders file that isn't UTF-8 is malformed, and one that's missing isn't" {
  scenarios.run(main, autostart: false, () => {
    command = "--listen 127.0.0.1:8090 --orders orders.csv --dwell 5s"
    expect scenarios.run_command(command).exit_code == 1
    scenarios.write_file("orders.csv", concat([
      orders_csv(usual_orders),
      [0xc9],
      "1,900x600,gap,gap,\n",
    ]))
    expect scenarios.run_command(command).exit_code == 2
  })
}

// ## Quantities

test "any station can ask what a row has sealed and paired" {
  with_server(() => {
    for n in 1..=3 { wash_pair("o{n}", "i{n}") }
    expect ask("s1", "CLAIM").starts_with("OK claimed pair=1 ")
    expect send("w1", "ORDER A17 1200x800") == "OK order=A17 size=1200x800 sealed=0 paired=3"
    for _ in 0..2 { expect send("s1", "SEALED 1") == "OK sealed pair=1" }
    expect send("s1", "ORDER A17 1200x800") == "OK order=A17 size=1200x800 sealed=1 paired=2"
    expect send("s1", "ORDER C3 1200x800") == "OK order=C3 size=1200x800 sealed=0 paired=0"
    expect send("s1", "ORDER Z9 1200x800") == "ERR unknown-order"
    expect send("s1", "ORDER A17 800x1200") == "ERR wrong-size"
    expect send("s1", "ORDER A17") == "ERR bad-request ORDER order WIDTHxHEIGHT"
  })
}

test "a sealed count outlasts its panes, and its row changing or leaving the file" {
  with_server(() => {
    wash_pair("o", "i")
    expect ask("s1", "CLAIM").starts_with("OK claimed pair=1 ")
    expect send("s1", "SEALED 1") == "OK sealed pair=1"
    wait(2m)
    change_orders("")
    expect send("w1", "ORDER A17 1200x800") == "ERR unknown-order"
    change_orders("A17,1200x800,away,gap,\nA17,500x500,gap,uncoated,")
    expect send("w1", "ORDER A17 1200x800") == "OK order=A17 size=1200x800 sealed=1 paired=0"
    expect send("w1", "ORDER A17 500x500") == "OK order=A17 size=500x500 sealed=0 paired=0"
  })
}

test "what's left to wash allows for waiting and set-aside panes that there's time to seal" {
  with_server(() => {
    change_orders("A17,1200x800,gap,uncoated,3")
    row = "OK order=A17 size=1200x800 sealed=0"
    wash_pair("o", "i")
    expect ask("w1", "WASHED late A17 1200x800 outer gap age=55000") == "OK late waiting"
    expect send("s1", "NEXT") == "{row} paired=1 quantity=3 wash-outer=2 wash-inner=2"

    expect ask("s1", "CLAIM").starts_with("OK claimed pair=1 ")
    expect send("w2", "PULL i") == "REMOVED i reason=pulled\nOK i pulled"
    expect send("w2", "ORDER A17 1200x800") == "{row} paired=0 quantity=3 wash-outer=2 wash-inner=3"

    for n in 0..4 {
      expect ask("w2", "WASHED i{n} A17 1200x800 inner uncoated age=0") == "OK i{n} waiting"
    }

    expect send("w2", "NEXT") == "{row} paired=0 quantity=3 wash-outer=2 wash-inner=0"
  })
}

test "NEXT goes by the file's order, and skips rows that need nothing or have no quantity" {
  with_server(() => {
    expect send("w1", "NEXT") == "OK none"
    change_orders("A,1x1,gap,gap,\nA,2x2,gap,gap,0\nC,3x3,gap,gap,1\nB,4x4,gap,gap,1")
    for _ in 0..2 {
      expect send("w1", "NEXT").starts_with("OK order=C size=3x3 ")
    }

    change_orders("A,1x1,gap,gap,\nA,2x2,gap,gap,0\nB,4x4,gap,gap,1\nC,3x3,gap,gap,1")
    expect send("w1", "NEXT").starts_with("OK order=B size=4x4 ")
    change_orders("A,1x1,gap,gap,\nA,2x2,gap,gap,0")
    expect send("w1", "NEXT") == "OK none"
  })
}

test "a heading of Quantity makes the orders malformed, and one of qty is ignored" {
  with_server(() => {
    row = "A17,1200x800,gap,uncoated,5"
    counts = "OK order=A17 size=1200x800 sealed=0 paired=0"
    change_orders(row)
    since = checkpoint()
    scenarios.reload_config([("orders.csv", "order,size,outer,inner,Quantity\n{row}\n")])
    expect send("w1", "ORDER A17 1200x800") == "{counts} quantity=5 wash-outer=5 wash-inner=5"
    expect since.was_logged("Quantity")
    second = scenarios.run_command("--listen 127.0.0.1:8091 --orders orders.csv --dwell 10m")
    expect second.exit_code == 2 and second.stderr.contains("Quantity")

    scenarios.write_file("orders.csv", "order,size,outer,inner,qty\n{row}\n")
    restart()
    expect send("w1", "ORDER A17 1200x800") == counts
  })
}

test "a scrapped unit is made again from other glass, and otherwise answers as before" {
  with_server(() => {
    change_orders("A17,1200x800,gap,uncoated,1")
    wash_pair("o", "i")
    expect ask("s1", "CLAIM").starts_with("OK claimed pair=1 ")
    for id in [0, 1, 2] { expect send("s1", "SCRAP {id}") == "ERR not-sealed" }
    expect send("s1", "SEALED 1") == "OK sealed pair=1"
    expect send("s2", "SCRAP 1") == "OK scrapped pair=1"
    expect send("s1", "SEALED 1") == "OK sealed pair=1"
    expect send("w1", "WASHED o A17 1200x800 outer gap age=0") == "ERR sealed"
    expect send("w1", "WASHED o A17 1200x800 outer away age=0") == "ERR sealed suspect=1"
    expect send("w1", "NEXT")
      == "OK order=A17 size=1200x800 sealed=0 paired=0 quantity=1 wash-outer=1 wash-inner=1"
    expect send("w1", "SCRAP one") == "ERR bad-request SCRAP pair"
  })
}

test "if several stations scrap a unit as its sealer confirms it again, just one more is made" {
  with_server(() => {
    change_orders("A17,1200x800,gap,uncoated,1")
    wash_pair("o", "i")
    expect ask("s1", "CLAIM").starts_with("OK claimed pair=1 ")
    expect send("s1", "SEALED 1") == "OK sealed pair=1"
    for n in 0..2 {
      expect ask("w1", "WASHED o{n} A17 1200x800 outer gap age=0") == "OK o{n} waiting"
      expect ask("w2", "WASHED i{n} A17 1200x800 inner uncoated age=0") == "OK i{n} waiting"
    }

    replies = simulate(only: [], () => {
      tasks.all(
        () => send("w1", "SCRAP 1"),
        () => send("s2", "SCRAP 1"),
        () => send("s1", "SEALED 1"),
      )
    })

    expect replies == ("OK scrapped pair=1", "OK scrapped pair=1", "OK sealed pair=1")
    expect send("w1", "ORDER A17 1200x800")
      == "OK order=A17 size=1200x800 sealed=0 paired=1 quantity=1 wash-outer=0 wash-inner=0"
  })
}

// ## Saving

test "units outlast a stop of any kind, and panes, pairs and claims don't" {
  with_server(flags: saving_flags, () => {
    for id in 1..=2 {
      expect claim_new_pair("{id}") == id
      expect send("s1", "SEALED {id}") == "OK sealed pair={id}"
    }

    expect send("s2", "SCRAP 1") == "OK scrapped pair=1"
    var last_told = claim_new_pair("3")
    for _ in 0..2 {
      match each(0..3) {
        0 => kill()
        1 => power_loss()
        else => send_sigterm()
      }

      restart()
      expect send("s1", "SEALED {last_told}") == "ERR not-held"
      expect send("s2", "SEALED 2") == "ERR not-held"
      for id in 1..=2 { expect send("s1", "SEALED {id}") == "OK sealed pair={id}" }
      expect send("s2", "SCRAP 1") == "OK scrapped pair=1"
      expect send("w1", "PANE o2") == "ERR unknown-pane"
      expect a17_counts() == "sealed=1 paired=0"
      id = claim_new_pair("3")
      expect id > last_told
      last_told = id
    }
  })
}

test "without --data, a restart forgets the counts and the numbers" {
  with_server(flags: "--dwell 10m", () => {
    seal_unit()
    restart()
    expect a17_counts() == "sealed=0 paired=0"
    expect send("s1", "SCRAP 1") == "ERR not-sealed"
    expect claim_new_pair("1") == 1
  })
}

test "if a confirmation or a scrapping can't be saved, the server exits rather than answer" {
  with_server(flags: saving_flags, () => {
    expect claim_new_pair("1") == 1
    expect send("s1", "SEALED 1") == "OK sealed pair=1"
    expect claim_new_pair("2") == 2
    since = checkpoint()
    set_disk_fault(each(:full, :error))
    expect send("s1", each("SEALED 2", "SCRAP 1")) == ""
    expect since.exit_codes() == [1]
    set_disk_fault(:ok)
  })
}

test "the server doesn't listen if its folder can't be used" {
  scenarios.run(main, autostart: false, files: [("orders.csv", orders_csv(usual_orders))], () => {
    match each(0..4) {
      0 => scenarios.write_file("plant/counts", "This is a file.")
      1 => scenarios.write_file("plant/counts/ledger.0", "This isn't a log. ".repeat(100))
      2 => set_disk_fault(:full)
      else => set_disk_fault(:error)
    }

    result = scenarios.run_command("--listen 127.0.0.1:8090 --orders orders.csv {saving_flags}")
    expect result.exit_code == 1 and result.stdout == ""
  })
}

test "whatever fails as stations confirm and scrap at once, what got OK stands and counts once" {
  with_server(flags: saving_flags, () => {
    expect claim_new_pair("1") == 1
    expect send("s1", "SEALED 1") == "OK sealed pair=1"
    expect claim_new_pair("2") == 2
    expect wash("o3") == "waiting" and wash("i3") == "paired pair=3"
    expect ask("s2", "CLAIM").starts_with("OK claimed pair=3 ")
    (scrapped, second, third) = simulate(() => {
      tasks.all(
        () => send("w1", "SCRAP 1"),
        () => send("s1", "SEALED 2"),
        () => send("s2", "SEALED 3"),
      )
    })

    power_loss()
    restart()
    var sealed = 0
    for (sealer, id, reply) in [("s1", 2, second), ("s2", 3, third)] {
      repeat = send(sealer, "SEALED {id}")
      if repeat == "OK sealed pair={id}" {
        sealed += 1
      } else {
        expect repeat == "ERR not-held" and not reply.starts_with("OK")
      }
    }

    // A request that got no answer may have been saved, so the station sends it again.
    if not scrapped.starts_with("OK") { expect send("w1", "SCRAP 1") == "OK scrapped pair=1" }
    expect a17_counts() == "sealed={sealed} paired=0"
    expect claim_new_pair("4") > 3
  })
}

// The new quantity makes more pairs at once than have numbers saved for them.
test "a pair's number is saved before any station hears it" {
  with_server(flags: saving_flags, rows: "A17,1200x800,gap,uncoated,0", () => {
    for first in 0..1_100 by 100 {
      reports = List.filled_by(100, n => {
        "WASHED o{(first + n).zero_pad(4)} A17 1200x800 outer gap age=0\n"
          + "WASHED i{(first + n).zero_pad(4)} A17 1200x800 inner uncoated age=0"
      })

      expect send("w1", reports.join("\n")).count(" waiting ") == 200
    }

    change_orders(unlimited_a17)
    if each(true, false) {
      expect ask("w1", "PANE o1099") == "OK o1099 paired pair=1100"
      power_loss()
      restart()
      expect claim_new_pair("1") > 1_100
    } else {
      since = checkpoint()
      set_disk_fault(:full)
      expect ask("w1", "PANE o1099") == ""
      expect since.exit_codes() == [1]
      set_disk_fault(:ok)
    }
  })
}

test "a second server can't use the folder, and one with a bad quantity doesn't start" {
  with_server(flags: saving_flags, rows: shift_orders(2), () => {
    second = scenarios.run_command("--listen 127.0.0.1:8091 --orders orders.csv {saving_flags}")
    expect second.exit_code == 1 and second.stdout == ""
    expect claim_new_pair("1") == 1
    expect send("s1", "SEALED 1") == "OK sealed pair=1"

    for quantity in ["-1", "2.5", "1000001"] {
      scenarios.write_file("bad.csv", orders_csv("{unlimited_a17}{quantity}"))
      command = "--listen 127.0.0.1:8091 --orders bad.csv --dwell 10m --data own"
      expect scenarios.run_command(command).exit_code == 2
    }
  })
}

// ## Moving

// R5 wants the same glass as A17.
const rush_orders = "{usual_orders}\nR5,1200x800,gap,uncoated,1"

test "a pane isn't moved to an order that wants another coating, and its pair stands" {
  with_server(rows: rush_orders, () => {
    expect [wash("o"), wash("i")] == ["waiting", "paired pair=1"]
    expect ask("w1", "WASHED c C3 1200x800 inner gap age=0") == "OK c waiting"
    expect send("w1", "MOVE o C3") == "ERR wrong-facing wanted=away found=gap"
    expect send("s1", "MOVE i C3") == "ERR wrong-coating wanted=gap found=uncoated"
    expect send("w1", "MOVE o") == "ERR bad-request MOVE pane order"
    expect_places(["o", "i"], "paired pair=1")
    expect_places(["c"], "waiting")
  })
}

test "a pane that's off the line can't be moved onto it, even to an order that it fits" {
  with_server(rows: rush_orders, () => {
    expect send("w1", "WASHED o A17 1200x800 outer away age=0").starts_with("ERR wrong-facing")
    expect send("w1", "MOVE o C3") == "ERR unknown-pane"
  })
}

test "a claimed pair's pane isn't moved, unless the sealer releases it" {
  with_server(rows: rush_orders, () => {
    expect claim_new_pair("1") == 1
    for name in ["w1", "s1", "s2"] { expect send(name, "MOVE o1 R5") == "ERR claimed pair=1" }
    expect send("w1", "MOVE o1 Z9") == "ERR unknown-order"
    expect ask("w1", "MOVE o1 A17") == "OK o1 paired pair=1"
    if each(true, false) {
      expect send("s1", "SEALED 1") == "OK sealed pair=1"
      for order in ["A17", "R5", "Z9"] { expect send("w1", "MOVE o1 {order}") == "ERR sealed" }
      expect a17_counts() == "sealed=1 paired=0"
    } else {
      expect send("s1", "RELEASE 1") == "OK released pair=1"
      expect ask("w1", "MOVE o1 R5") == "OK o1 waiting"
      expect a17_counts() == "sealed=0 paired=0"
    }

    expect receive("s1") == ""
  })
}

test "a set-aside pane that's moved stays with its sealer until it's released" {
  with_server(rows: rush_orders, () => {
    expect claim_new_pair("1") == 1
    expect send("w1", "PULL i1") == "REMOVED i1 reason=pulled\nOK i1 pulled"
    expect receive("s1") == "CANCELED pair=1 pane=i1 reason=pulled"
    expect ask("w1", "WASHED i2 R5 1200x800 inner uncoated age=0") == "OK i2 waiting"
    expect ask("w1", "MOVE o1 R5") == "OK o1 set-aside pair=1"
    expect send("w1", "NEXT") == "OK none"
    expect send("s2", "CLAIM") == "OK none"
    expect send("s1", "RELEASE 1") == "OK released pair=1"
    expect receive("s2") == "READY"
    expect ask("s2", "CLAIM") == "OK claimed pair=2 order=R5 size=1200x800 outer=o1 inner=i2"
  })
}

test "a moved pane expires on time, and its washer hears without asking" {
  with_server(rows: rush_orders, () => {
    expect ask("w1", "WASHED o A17 1200x800 outer gap age=58000") == "OK o waiting"
    expect ask("s1", "MOVE o R5") == "OK o waiting"
    wait(2s)
    expect receive("w1") == "REMOVED o reason=expired"
    expect receive("s1") == ""
    expect send("s1", "MOVE o R5") == "ERR unknown-pane"
  })
}

test "a moved pane is sealed under its new order, and only a report with a third one casts doubt" {
  with_server(rows: rush_orders, () => {
    expect [wash("o"), wash("i")] == ["waiting", "paired pair=1"]
    expect ask("w1", "MOVE o R5") == "OK o waiting"
    expect ask("w1", "MOVE i R5") == "OK i paired pair=2"
    expect ask("s1", "CLAIM").starts_with("OK claimed pair=2 order=R5 ")
    expect send("s1", "SEALED 2") == "OK sealed pair=2"
    expect send("w1", "WASHED o R5 1200x800 outer gap age=0") == "ERR sealed"
    expect wash("o") == "ERR sealed"
    expect send("w1", "WASHED o C3 1200x800 outer gap age=0") == "ERR sealed suspect=2"
    expect receive("s1") == "SUSPECT pair=2 pane=o"
  })
}

test "if a pane is moved as two sealers claim, just one of them gets it, and can seal it" {
  with_server(rows: rush_orders, () => {
    expect [wash("o"), wash("i")] == ["waiting", "paired pair=1"]
    expect ask("w1", "WASHED r R5 1200x800 inner uncoated age=0") == "OK r waiting"
    (moved, first, second) = simulate(only: [], () => {
      tasks.all(() => ask("w1", "MOVE o R5"), () => ask("s1", "CLAIM"), () => ask("s2", "CLAIM"))
    })

    expect (first == "OK none") != (second == "OK none")
    (sealer, claimed) = if first == "OK none" { ("s2", second) } else { ("s1", first) }
    if moved == "OK o paired pair=2" {
      expect claimed == "OK claimed pair=2 order=R5 size=1200x800 outer=o inner=r"
      expect send(sealer, "SEALED 2") == "OK sealed pair=2"
    } else {
      expect moved == "ERR claimed pair=1"
      expect claimed == "OK claimed pair=1 order=A17 size=1200x800 outer=o inner=i"
      expect send(sealer, "SEALED 1") == "OK sealed pair=1"
    }
  })
}

// ## Resent reports

test "if a report is resent as another washer finds the pane facing the wrong way, it stays off" {
  with_server(flags: "--dwell 10m", () => {
    expect [wash("o"), wash("i")] == ["waiting", "paired pair=1"]
    (_, found) = simulate(only: [], () => {
      tasks.all(() => wash("o"), () => send("w2", "WASHED o A17 1200x800 outer away age=0"))
    })

    expect found == "ERR wrong-facing wanted=gap found=away"
    expect ask("s1", "PANE o") == "ERR unknown-pane"
    _ = receive("w1")
    expect wash("o") == "ERR disputed washer=w2"
    expect send("s1", "CLAIM") == "OK none"
  })
}

test "if a report is resent as its pane is pulled, it stays off, until a restart forgets that" {
  with_server(flags: saving_flags, () => {
    report = "WASHED o A17 1200x800 outer gap age=60000"
    expect ask("w1", report) == "OK o waiting"
    (_, pulled) =
      simulate(only: [], () => tasks.all(() => ask("w1", report), () => ask("s1", "PULL o")))
    expect pulled == "OK o pulled"
    expect ask("s1", "PANE o") == "ERR unknown-pane"

    close("w1")
    expect send("w1", "HELLO washer w1") == "OK hello"
    expect ask("w1", report) == "ERR needs-wash"
    restart()
    expect ask("w1", report) == "OK o waiting"
  })
}

// ## A whole shift

fn shift_orders(a17_quantity: Int) -> Text {
  "A17,1200x800,gap,uncoated,{a17_quantity}\nB22,900x600,gap,uncoated,1\nC3,500x500,gap,uncoated,"
}

test "a shift with spare, pulled, scrapped and late glass, new quantities and a crash" {
  with_server(flags: saving_flags, rows: shift_orders(2), () => {
    next_a17 = "OK order=A17 size=1200x800"
    expect send("w1", "NEXT") == "{next_a17} sealed=0 paired=0 quantity=2 wash-outer=2 wash-inner=2"
    expect send("w1", "ORDER C3 500x500") == "OK order=C3 size=500x500 sealed=0 paired=0"
    expect send("w1", "ORDER Z9 500x500") == "ERR unknown-order"
    expect send("w1", "ORDER A17 500x500") == "ERR wrong-size"
    expect send("w1", "ORDER A17") == "ERR bad-request ORDER order WIDTHxHEIGHT"

    // Panes beyond the quantity wait.
    expect ["o1", "i1", "o2", "i2", "o3", "i3"].map(label => wash(label))
      == ["waiting", "paired pair=1", "waiting", "paired pair=2", "waiting", "waiting"]
    expect a17_counts() == "sealed=0 paired=2 quantity=2 wash-outer=0 wash-inner=0"
    expect send("w1", "NEXT")
      == "OK order=B22 size=900x600 sealed=0 paired=0 quantity=1 wash-outer=1 wash-inner=1"

    // A spare takes a pulled pane's place.
    expect ask("s1", "CLAIM").starts_with("OK claimed pair=1 ")
    for _ in 0..2 { expect send("s1", "SEALED 1") == "OK sealed pair=1" }
    expect send("w1", "PULL i2") == "REMOVED i2 reason=pulled\nOK i2 pulled"
    expect_places(["o2", "i3"], "paired pair=3")
    expect a17_counts() == "sealed=1 paired=1 quantity=2 wash-outer=0 wash-inner=0"

    // A scrapped unit is made again.
    expect ask("s1", "CLAIM").starts_with("OK claimed pair=3 ")
    expect wash("i4") == "waiting"
    expect send("s2", "CLAIM") == "OK none"
    expect send("w1", "SCRAP 3") == "ERR not-sealed"
    expect send("w1", "SCRAP 1") == "OK scrapped pair=1"
    expect_places(["o3", "i4"], "paired pair=4")
    expect receive("s2") == "READY"
    expect send("w1", "SCRAP 1") == "OK scrapped pair=1"
    expect send("s1", "SEALED 1") == "OK sealed pair=1"
    expect_places(["o1"], "sealed pair=1")
    expect a17_counts() == "sealed=0 paired=2 quantity=2 wash-outer=0 wash-inner=0"

    // The quantity is lowered, and then raised.
    change_orders(shift_orders(0))
    for name in ["w1", "s1", "s2"] { expect receive(name) == "" }
    expect_places(["o3"], "waiting")
    expect send("s2", "CLAIM") == "OK none"
    expect send("s1", "SEALED 3") == "OK sealed pair=3"
    expect a17_counts() == "sealed=1 paired=0 quantity=0 wash-outer=0 wash-inner=0"
    change_orders(shift_orders(3))
    expect_places(["o3", "i4"], "paired pair=5")
    expect receive("s2") == "READY"
    expect a17_counts() == "sealed=1 paired=1 quantity=3 wash-outer=1 wash-inner=1"

    // A late pair gives way to its replacement.
    expect ask("w1", "WASHED o5 B22 900x600 outer gap age=568000") == "OK o5 waiting"
    expect ask("w1", "WASHED i5 B22 900x600 inner uncoated age=0") == "OK i5 paired pair=6"
    expect ask("w1", "WASHED o6 B22 900x600 outer gap age=0") == "OK o6 waiting"
    wait(3s)
    expect_places(["o5"], "waiting")
    expect_places(["i5", "o6"], "paired pair=7")
    expect send("w1", "NEXT") == "{next_a17} sealed=1 paired=1 quantity=3 wash-outer=1 wash-inner=1"

    // The server is killed.
    expect ask("s2", "CLAIM").starts_with("OK claimed pair=5 ")
    kill()
    restart()
    expect send("s2", "SEALED 5") == "ERR not-held"
    expect send("s1", "SEALED 3") == "OK sealed pair=3"
    expect send("w1", "SCRAP 1") == "OK scrapped pair=1"
    expect a17_counts() == "sealed=1 paired=0 quantity=3 wash-outer=2 wash-inner=2"
    expect send("w1", "SCRAP 3") == "OK scrapped pair=3"
    expect a17_counts() == "sealed=0 paired=0 quantity=3 wash-outer=3 wash-inner=3"
    expect claim_new_pair("7") > 7
  })
}
