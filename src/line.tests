const window = glass.Window { order: "A", size: glass.Dimensions { width: 900, height: 600 } }
const outer = Glass { window, side: :outer, coating: :gap }
const inner = Glass { window, side: :inner, coating: :uncoated }

fn at(time: Duration) -> MonotonicTime { MonotonicTime.distant_past() + time }

fn new_line(settings: Settings = Settings { dwell: 60s }) -> Line {
  Line(settings, orders.parse("order,size,outer,inner\nA,900x600,gap,uncoated\n"), at(0s))
}

fn Line.advance_to(edit self, time: Duration) {
  var notices = List<Notice>()
  @advance(at(time), edit notices)
}

fn Line.wash_at(edit self, time: Duration, label: Name, glass: Glass) {
  @advance_to(time)
  var notices = List<Notice>()
  @report(label, glass, 0s, "w", edit notices)
}

test "a pair can be sealed until the instant that either pane's dwell ends" {
  (first, second) = each((outer, inner), (inner, outer))
  var line = new_line()
  line.wash_at(0s, "a", first)
  line.wash_at(30s, "b", second)
  expect line.claim_pair("s") == 1

  var in_time = copy line
  in_time.advance_to(60s - 1us)
  in_time.seal(1, "s")

  line.advance_to(60s)
  expect line.seal(1, "s") fails :canceled(Cancellation { pair: 1, pane: "a", reason: :expired })
}

test "the partner from an unclaimed pair is paired again at once, and keeps its own deadline" {
  var line = new_line()
  line.wash_at(0s, "o1", outer)
  line.wash_at(10s, "i", inner)
  line.wash_at(20s, "o2", outer)
  line.advance_to(60s)
  expect line.pairs.entry_list().map(entry => entry.key) == [2]
  expect line.pairs[2] == Pair { window, outer: "o2", inner: "i" }
  expect line.deadline(line.pairs[2]) == at(70s)
}

test "when several pairs are canceled at once, the oldest panes are paired first" {
  var line = new_line(), notices = List<Notice>()
  for (label, glass, age) in [
    ("o1", outer, 20s),
    ("i1", inner, 50s),
    ("o2", outer, 50s),
    ("i2", inner, 0s),
    ("oldest", outer, 30s),
  ] {
    line.report(label, glass, age, "w", edit notices)
  }

  line.advance_to(10s)
  expect line.pairs.values() == [Pair { window, outer: "oldest", inner: "i2" }]
}

test "glass that there's no time to seal is neither paired nor handed out" {
  var line = new_line(Settings { dwell: 60s, seal_time: 10s })
  line.wash_at(0s, "o1", outer)
  line.wash_at(0s, "i1", inner)
  line.wash_at(0s, "o2", outer)
  line.wash_at(50s, "i2", inner)
  expect line.panes["i2"].place is :waiting
  expect line.claim_pair("s") is none
}

test "a full line takes panes again once some have left" {
  var line = new_line(Settings { dwell: 60s, max_panes: 1 })
  line.wash_at(0s, "a", outer)
  expect line.wash_at(59s, "b", outer) fails :full
  line.wash_at(60s, "b", outer)
}

test "a repeated confirmation is recognized after its panes are forgotten, until newer ones displace it" {
  var line = new_line(Settings { dwell: 60s, max_endings: 2 })
  for id in 1..=3 {
    line.wash_at(60s * id, "o", outer)
    line.wash_at(60s * id, "i", inner)
    expect line.claim_pair("s") == id
    line.seal(id, "s")
  }

  line.seal(2, "s")
  expect line.seal(1, "s") fails :not_held
}

test "a pane that's off the line keeps its dwell, until that ends or the pane is pulled" {
  var line = new_line(), notices = List<Notice>()
  if each(true, false) {
    expect line.wash_at(0s, "p", Glass { ..outer, coating: :away }) fails :misfit(_)
  } else {
    line.wash_at(0s, "p", outer)
    plant_orders = copy line.orders
    line.set_orders(Orders(), edit notices)
    line.set_orders(plant_orders, edit notices)
  }

  var soon = copy line
  soon.wash_at(60s - 1us, "p", outer)
  expect soon.panes["p"].clean_until == at(60s)

  var pulled = copy line
  pulled.pull("p", edit notices)
  pulled.wash_at(10s, "p", outer)
  expect pulled.panes["p"].clean_until == at(70s)

  line.wash_at(60s, "p", outer)
  expect line.panes["p"].clean_until == at(120s)
}

test "refused panes take no room on the line, and only so many are remembered" {
  var line = new_line(Settings { dwell: 60s, max_panes: 2, max_off_line: 1 })
  wrong_way = Glass { ..outer, coating: :away }
  for label in ["a", "b"] { expect line.wash_at(0s, label, wrong_way) fails :misfit(_) }
  for label in ["b", "a"] { line.wash_at(10s, label, outer) }
  expect line.panes["a"].clean_until == at(60s)
  expect line.panes["b"].clean_until == at(70s)
}

test "other panes' refusals don't let a pane that was on the line restart its dwell" {
  var line = new_line(Settings { dwell: 60s, max_off_line: 1 }), notices = List<Notice>()
  wrong_way = Glass { ..outer, coating: :away }
  line.wash_at(0s, "p", outer)
  expect line.wash_at(0s, "other", wrong_way) fails :misfit(_)
  if each(true, false) {
    expect line.wash_at(50s, "p", wrong_way) fails :misfit(_)
  } else {
    plant_orders = copy line.orders
    line.set_orders(Orders(), edit notices)
    line.set_orders(plant_orders, edit notices)
  }

  line.wash_at(59s, "p", outer)
  expect line.panes["p"].clean_until == at(60s)
}

test "dwells beyond the room for refused panes take room on the line, until they end" {
  var line = new_line(Settings { dwell: 60s, max_panes: 1, max_off_line: 1 })
  wrong_way = Glass { ..outer, coating: :away }
  line.wash_at(0s, "a", outer)
  for label in ["b", "a"] { expect line.wash_at(10s, label, wrong_way) fails :misfit(_) }
  expect line.wash_at(59s, "c", outer) fails :full
  line.wash_at(60s, "c", outer)
}

test "a pair is handed out until the instant that only the sealing time is left" {
  var line = new_line(Settings { dwell: 60s, seal_time: 10s })
  (first, second) = each((outer, inner), (inner, outer))
  line.wash_at(0s, "a", first)
  line.wash_at(30s, "b", second)
  line.advance_to(50s - 1us)
  expect line.claim_pair("s") == 1

  // Its holder may still ask for it again, but once it's released no one gets it.
  line.advance_to(50s)
  expect line.claim_pair("s") == 1
  line.release(1, "s")
  expect line.claim_pair("s") is none
}

test "a partner that's set aside isn't freed by being reported as another pane" {
  var line = new_line(), notices = List<Notice>()
  line.set_orders(orders.parse("order,size,outer,inner\nA,900x600,gap,gap\n"), edit notices)
  coated_inner = Glass { ..inner, coating: :gap }
  line.wash_at(0s, "broken", outer)
  line.wash_at(0s, "partner", coated_inner)
  expect line.claim_pair("s") == 1
  line.pull("broken", edit notices)

  line.wash_at(1s, "other", coated_inner)
  line.wash_at(1s, "partner", outer)
  expect line.claim_pair("t") is none
  line.release(1, "s")
  expect line.claim_pair("t") == 2
}

test "an unclaimed pair is undone at the instant that only the sealing time is left" {
  var line = new_line(Settings { dwell: 60s, seal_time: 10s }), notices = List<Notice>()
  (first, second) = each((outer, inner), (inner, outer))
  line.wash_at(0s, "old", first)
  line.wash_at(20s, "partner", second)
  line.wash_at(30s, "spare", first)
  expect line.next_due() == at(50s)
  line.advance_to(50s - 1us)
  expect line.pairs.keys() == [1]

  line.advance(at(50s), edit notices)
  expect notices.is_empty()
  expect line.pairs.keys() == [2]
  expect line.panes["old"].place is :waiting and line.panes["old"].clean_until == at(60s)
  expect line.deadline(line.pairs[2]) == at(80s)
  expect line.next_due() == at(60s)
}

test "a claimed pair that's late stands until it's released, and is then undone" {
  var line = new_line(Settings { dwell: 60s, seal_time: 10s })
  line.wash_at(0s, "old", outer)
  line.wash_at(20s, "partner", inner)
  line.wash_at(30s, "spare", outer)
  expect line.claim_pair("s") == 1
  line.advance_to(55s)
  expect line.pairs.keys() == [1]
  line.release(1, "s")
  expect line.pairs.values() == [Pair { window, outer: "spare", inner: "partner" }]
}

fn Line.set_quantity(edit self, quantity: Str) {
  var notices = List<Notice>()
  text = "order,size,outer,inner,quantity\nA,900x600,gap,uncoated,{quantity}\n"
  @set_orders(orders.parse(text), edit notices)
  expect notices.is_empty()
}

// Washes o1 and i1, o2 and i2 and so on, a second apart.
fn line_with_panes(quantity: Str, count: Int) -> Line {
  var line = new_line(Settings { dwell: 60s, seal_time: 10s })
  line.set_quantity(quantity)
  for n in 1..=count {
    line.wash_at(1s * n, "o{n}", outer)
    line.wash_at(1s * n, "i{n}", inner)
  }

  line
}

fn Line.describe_pairs(self) -> Text {
  @pairs.map((id, pair) => "{id}={pair.outer}+{pair.inner}").sorted().join(" ")
}

test "spare panes wait until the quantity is raised, and then the oldest are paired" {
  var line = line_with_panes("1", 4)
  expect line.describe_pairs() == "1=o1+i1"
  line.set_quantity("3")
  expect line.describe_pairs() == "1=o1+i1 2=o2+i2 3=o3+i3"
  line.set_quantity("")
  expect line.describe_pairs() == "1=o1+i1 2=o2+i2 3=o3+i3 4=o4+i4"
}

test "a claimed pair that's canceled makes room for spare panes" {
  var line = line_with_panes("1", 1), notices = List<Notice>()
  expect line.claim_pair("s") == 1
  line.wash_at(30s, "o2", outer)
  line.wash_at(30s, "i2", inner)
  if each(true, false) { line.pull("o1", edit notices) } else { line.advance_to(61s) }
  expect line.describe_pairs() == "2=o2+i2"
}

test "a lowered quantity undoes the highest unclaimed pairs, and a claimed one if it's released" {
  var line = line_with_panes("4", 4)
  expect line.claim_pair("s") == 1 and line.claim_pair("t") == 2
  line.release(1, "s")
  line.set_quantity("2")
  expect line.describe_pairs() == "1=o1+i1 2=o2+i2"
  line.set_quantity("0")
  expect line.describe_pairs() == "2=o2+i2"
  expect line.claim_pair("s") is none

  var released = copy line
  released.release(2, "t")
  expect released.pairs.is_empty() and released.panes["o2"].place is :waiting

  line.seal(2, "t")
  expect line.progress(window).sealed == 1
}

test "only the units that were sealed last can be scrapped, whatever their numbers" {
  var line = Line(Settings { dwell: 60s }, new_line().orders, at(0s), Ledger(2))
  for id, sealer in ["s", "t", "u"] {
    line.wash_at(0s, Name("o{id}"), outer)
    line.wash_at(0s, Name("i{id}"), inner)
    expect line.claim_pair(Name(sealer)) == id + 1
  }

  line.seal(3, "u")
  line.seal(2, "t")
  line.seal(1, "s")
  expect line.scrap(3) fails :not_sealed
  for id in [1, 2, 1] { line.scrap(id) }
  expect line.progress(window).sealed == 1
}

test "a line that's given a ledger goes on from it" {
  var ledger = Ledger()
  for id in [3, 1, 2] { expect ledger.replay(:sealed(id, window, "s")) }
  expect ledger.replay(:numbered(7))
  var line = Line(Settings { dwell: 60s, max_endings: 2 }, new_line().orders, at(0s), ledger)
  expect line.seal(1, "s") is none and line.seal(2, "s") is none
  expect line.seal(3, "s") fails :not_held
  expect line.seal(2, "t") fails :not_held
  expect line.scrap(3) == :scrapped(3) and line.scrap(3) is none
  expect line.progress(window).sealed == 2

  line.wash_at(0s, "o", outer)
  line.wash_at(0s, "i", inner)
  expect line.claim_pair("s") == 8
  expect line.seal(8, "s") == :sealed(8, window, "s")
}

test "however many pairs are late at once, each fresh partner gets the oldest spare" {
  count = each(max_searches, max_searches + 1)
  var line = new_line(Settings { dwell: 60s, seal_time: 10s })
  for n in 0..count { line.wash_at(0s, Name("late{n}"), outer) }
  for n in 0..count { line.wash_at(10s + 1ms * n, Name("i{n}"), inner) }
  for n in 0..=count { line.wash_at(20s + 1ms * n, Name("o{n}"), outer) }
  line.advance_to(50s)
  expect line.pairs.size == count
  for n in 0..count {
    expect line.pairs[count + 1 + n] == Pair { window, outer: Name("o{n}"), inner: Name("i{n}") }
  }
}
