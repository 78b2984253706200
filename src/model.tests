// Compares the Line with a slow, plain model of README.md's rules, which shares none of its code.
import sim { one_of }
import ./answers { Cancellation, Notice, Refusal }
import ./glass { Coating, Dimensions, Glass, Name, Side, Window }
import ./ledger { Ledger }
import ./line { Line, Settings }
import ./orders { Coatings, Orders, Quantity }

// Times here are whole seconds, and small, so that ties and exact deadlines are common.
const dwell = 12
const seal_time = 1
const max_panes = 7
const max_off_line = 2
const max_dirty = 2
const max_units = 2
const labels: List<Name> = ["a", "b", "c", "d", "e", "f", "g", "h"]
const washers: List<Name> = ["w", "v"]
const sealers: List<Name> = ["s", "t"]
const order_names: List<Name> = ["A", "B"]

data ModelPane {
  label: Name,
  washer: Name,
  order: Name,
  first_order: Name,
  side: Side,
  coating: Coating,
  ends: Int,
  partner: Name? = none,
  rank: Int = 0,                // An outer pane's is higher if its pair was made later.
  holder: (Name, Int)? = none,  // The sealer that has it, and the id that it was given.
  is_sealed: Bool = false,
  finding: (Name, Coating)? = none,  // Who last found it facing the wrong way, and which way.
}

data ModelUnit { id: Int, sealer: Name, order: Name, is_scrapped: Bool = false }

type Model {
  now: Int = 0,
  outer_coating_of_a: Coating = :gap,  // Every other pane has to face the gap.
  quantities: Map<Name, Quantity> = Map(),
  panes: List<ModelPane> = [],
  off_line: List<ModelPane> = [],            // The panes that aren't here, but are remembered.
  units: List<ModelUnit> = [],               // Every unit that was ever sealed, oldest first.
  canceled: Map<(Name, Int), Text> = Map(),  // Which pane ended each canceled claim, and why.
  dirty: List<(Int, Name)> = [],             // When each pane came to need a wash, oldest first.
  notices: List<Text> = [],
  pairs_made: Int = 0,
}

fn Model.wanted(self, order: Name, side: Side) -> Coating {
  if order == "A" and side is :outer { @outer_coating_of_a } else { :gap }
}

fn Model.find(self, label: Name) -> ModelPane? { @panes.first_where(pane => pane.label == label) }

fn Model.sealed_count(self, order: Name) -> Int {
  @units.count(unit => unit.order == order and not unit.is_scrapped)
}

fn Model.paired_count(self, order: Name) -> Int {
  @panes.count(pane => pane.order == order and pane.partner is not none and not pane.is_sealed) / 2
}

// How many more pairs an order may have, which is below 0 if it has too many.
fn Model.room(self, order: Name) -> Int {
  (@quantities.get(order) else return max_panes) - @sealed_count(order) - @paired_count(order)
}

fn Model.to_wash(self, order: Name, side: Side) -> Int {
  if not @quantities.has(order) { return 0 }
  spare = @panes.count(pane => {
    pane.order == order
      and pane.side == side
      and pane.partner is none
      and pane.ends - @now > seal_time
  })

  max(@room(order) - spare, 0)
}

fn Model.remove_where(edit self, reason: Str, is_leaving: fn(ModelPane) -> Bool) {
  leaving = @panes.filter(is_leaving).sorted_by(pane => (pane.ends, pane.label))
  for gone in leaving {
    if not gone.is_sealed { @notices.push("{gone.washer}: {gone.label} {reason}") }
    for edit pane in @panes {
      if pane.is_sealed or pane.partner != gone.label { continue }
      pane.partner = none
      (sealer, id) = pane.holder else continue
      @canceled[(sealer, id)] = "canceled {id} {gone.label} {reason}"
      @notices.push("{sealer}: {@canceled[(sealer, id)]}")
    }

    @panes.retain(pane => pane.label != gone.label)
  }

  @pair_all()
}

fn Model.undo(edit self, outer: ModelPane) {
  for edit pane in @panes {
    if pane.label == outer.label or pane.label == outer.partner { pane.partner = none }
  }
}

// The outer pane of each pair that no sealer has.
fn Model.unclaimed(self) -> List<ModelPane> {
  @panes.filter(pane => pane.side is :outer and pane.partner is not none and pane.holder is none)
}

fn Model.pair_all(edit self) {
  for outer in @unclaimed() {
    if @pair_ends(outer) is some(ends) and ends - @now <= seal_time { @undo(outer) }
  }

  for outer in @unclaimed().sorted_by(pane => -pane.rank) {
    if @room(outer.order) < 0 { @undo(outer) }
  }

  @panes.sort_by(pane => (pane.ends, pane.label))
  for order in order_names {
    free = @panes.filter(pane => {
      pane.order == order
        and pane.partner is none
        and pane.holder is none
        and pane.ends - @now > seal_time
    })

    outers = free.filter(pane => pane.side is :outer)
    inners = free.filter(pane => pane.side is :inner)
    for i in 0..min(outers.size, inners.size) {
      if @room(order) <= 0 { break }
      @pairs_made += 1
      for edit pane in @panes {
        if pane.label == outers[i].label {
          (pane.partner, pane.rank) = (inners[i].label, @pairs_made)
        }

        if pane.label == inners[i].label { pane.partner = outers[i].label }
      }
    }
  }
}

fn Model.remember_dwell(edit self, pane: ModelPane) {
  if pane.ends > @now { @off_line.push(pane) }
}

fn Model.forget_dwell(edit self, label: Name) -> ModelPane? {
  @off_line.remove(try @off_line.find_where(pane => pane.label == label))
}

fn Model.make_dirty(edit self, label: Name, time: Int) {
  @dirty = (@dirty + [(time, label)]).sorted().last_items(max_dirty)
}

fn Model.report(edit self, take reported: ModelPane) -> Text {
  washed = reported.ends - dwell
  if @dirty.any(((time, label)) => label == reported.label and washed < time) {
    return "needs_wash"
  }

  @dirty.retain(((_, label)) => label != reported.label)
  is_new = not (@panes + @off_line).any(pane => pane.label == reported.label)
  if @find(reported.label) is some(known) {
    is_same = (known.side, known.coating) == (reported.side, reported.coating)
      and [known.order, known.first_order].has(reported.order)
    if is_same { reported.order = known.order }
    if known.is_sealed {
      if is_same { return "sealed" }
      (sealer, id) = known.holder else panic("a sealed pane has no sealer")
      @notices.push("{sealer}: suspect {id} {known.label}")
      return "suspect {id}"
    }

    reported.ends = min(reported.ends, known.ends)
    if is_same and reported.ends > @now {
      for edit pane in @panes {
        if pane.label == known.label { pane.ends = reported.ends }
      }

      @pair_all()
      return "ok"
    }

    reported.holder = known.holder
    @remove_where(
      if is_same { "expired" } else { "contradicted" },
      pane => pane.label == known.label,
    )
  }

  if @forget_dwell(reported.label) is some(known) {
    reported.ends = min(reported.ends, known.ends)
    reported.holder = known.holder
    reported.finding = known.finding
  }

  if (@wanted(reported.order, reported.side), reported.coating) is (:gap, :away) | (:away, :gap) {
    reported.finding = (reported.washer, reported.coating)
  }

  if reported.holder is not none and reported.ends <= @now { @make_dirty(reported.label, @now) }
  if @refusal(reported) is some(refusal) {
    if not is_new or @off_line.size < max_off_line { @remember_dwell(reported) }
    return refusal
  }

  @panes.push(ModelPane { ..reported, finding: none })
  @pair_all()
  "ok"
}

fn Model.refusal(self, pane: ModelPane) -> Text? {
  wanted = @wanted(pane.order, pane.side)
  if pane.coating != wanted { return "{pane.coating.name} for {wanted.name}" }
  if pane.ends <= @now { return "expired" }
  if @panes.size + max(@off_line.size - max_off_line, 0) >= max_panes { return "full" }
  (finder, found) = try pane.finding
  if finder != pane.washer and found != pane.coating { return "disputed {finder}" }
  none
}

fn Model.move(edit self, label: Name, order: Name) -> Text {
  moved = @find(label) else return "unknown_pane"
  if moved.is_sealed { return "sealed" }
  if moved.order == order { return "ok" }
  wanted = @wanted(order, moved.side)
  if moved.coating != wanted { return "{moved.coating.name} for {wanted.name}" }
  if moved.partner is not none and moved.holder is some((_, id)) { return "claimed {id}" }
  for edit pane in @panes {
    if pane.label == label { pane.order = order }
    if pane.label == label or pane.label == moved.partner { pane.partner = none }
  }

  @pair_all()
  "ok"
}

fn Model.pair_ends(self, pane: ModelPane) -> Int? {
  min(pane.ends, (try @find(try pane.partner)).ends)
}

// The Line and the model, taking the same steps.
type Both {
  line: Line,
  model: Model = Model {},
  notices: List<Notice> = [],
  claims: List<(Name, Int)> = [],
}

fn at(seconds: Int) -> MonotonicTime { MonotonicTime.distant_past() + 1s * seconds }

fn window_of(order: Name) -> Window { Window { order, size: Dimensions { width: 9, height: 6 } } }

fn Model.orders(self) -> Orders {
  var orders = Orders()
  orders.add(
    window_of("A"),
    Coatings { outer: @outer_coating_of_a, inner: :gap },
    @quantities.get("A"),
  )
  orders.add(window_of("B"), Coatings { outer: :gap, inner: :gap }, @quantities.get("B"))
  orders
}

// The line's answer, in the model's words.
fn answer(request: fn() fails Refusal) -> Text {
  request() catch refusal {
    return match refusal {
      :misfit(:wrong_coating(wanted, found)) => "{found.name} for {wanted.name}"
      :canceled(cancellation) => describe(cancellation)
      :suspect(id) => "suspect {id}"
      :claimed(id) => "claimed {id}"
      :disputed(washer) => "disputed {washer}"
      else => "{refusal}"
    }
  }

  "ok"
}

fn describe(cancellation: Cancellation) -> Text {
  "canceled {cancellation.pair} {cancellation.pane} {cancellation.reason.name}"
}

fn Both.wash(edit self) {
  (label, side, washer) = (one_of(labels), one_of(Side.all), one_of(washers))
  order = order_names[if Sim.below(4) == 0 { 1 } else { 0 }]
  coating = if Sim.below(8) == 0 { one_of(Coating.all) } else { @model.wanted(order, side) }
  age = if Sim.below(3) == 0 { Sim.below(dwell + 2) } else { 0 }
  glass = Glass { window: window_of(order), side, coating }
  expect answer(() => @line.report(label, glass, 1s * age, washer, edit @notices))
    == @model.report(ModelPane {
      label,
      washer,
      order,
      first_order: order,
      side,
      coating,
      ends: @model.now + dwell - age,
    })
}

fn Both.claim_pair(edit self) {
  sealer = one_of(sealers)
  claimed = @line.claim_pair(sealer)
  live = @model.panes.filter(pane => pane.partner is not none and not pane.is_sealed)
  if live.first_where(pane => pane.holder?.0 == sealer) is some(held) {
    expect claimed == held.holder?.1
    return
  }

  deadlines = live.filter(pane => pane.holder is none).filter_map(pane => @model.pair_ends(pane))
  earliest = deadlines.filter(ends => ends - @model.now > seal_time).min()
  expect (claimed is none) == (earliest is none)
  id = claimed else return
  pair = @line.pairs[id]
  for label in [pair.outer, pair.inner] {
    pane = @model.find(label) else panic("the model has no such pane")
    expect pane.holder is none and @model.pair_ends(pane) == earliest
  }

  for edit pane in @model.panes {
    if pane.label == pair.outer or pane.label == pair.inner { pane.holder = (sealer, id) }
  }

  @claims.push((sealer, id))
}

// A recent claim, which may have ended, and is sometimes sent by the wrong sealer.
fn Both.pick_claim(self) -> (Name, Int) {
  if @claims.is_empty() { return ("s", 1) }
  (sealer, id) = one_of(@claims.last_items(2))
  (if Sim.below(5) == 0 { one_of(sealers) } else { sealer }, id)
}

fn Both.seal(edit self) {
  (sealer, id) = @pick_claim()
  for edit pane in @model.panes {
    if pane.holder == (sealer, id) and pane.partner is not none and not pane.is_sealed {
      pane.is_sealed = true
      if pane.side is :outer {
        @model.units.push(ModelUnit { id, sealer, order: pane.order })
      }
    }
  }

  refusal = @model.canceled.get((sealer, id)) else "not_held"
  is_confirmed = @model.units.any(unit => unit.id == id and unit.sealer == sealer)
  expect answer(() => @line.seal(id, sealer)) == if is_confirmed { "ok" } else { refusal }
}

// The number is a unit's, which may be too old, or else that of a recent claim.
fn Both.scrap(edit self) {
  id = one_of(@model.units.last_items(max_units + 1).map(unit => unit.id) + [@pick_claim().1])
  is_recent = @model.units.last_items(max_units).any(unit => unit.id == id)
  expect answer(() => @line.scrap(id)) == if is_recent { "ok" } else { "not_sealed" }
  for edit unit in @model.units {
    if is_recent and unit.id == id { unit.is_scrapped = true }
  }

  @model.pair_all()
}

fn Both.release(edit self) {
  (sealer, id) = @pick_claim()
  var has_glass = false
  for edit pane in @model.panes {
    if pane.holder == (sealer, id) and not pane.is_sealed {
      pane.holder = none
      has_glass = true
    }
  }

  for edit pane in @model.off_line {
    if pane.holder == (sealer, id) {
      pane.holder = none
      has_glass = true
    }
  }

  @model.pair_all()
  expect answer(() => @line.release(id, sealer)) == if has_glass { "ok" } else { "not_held" }
}

fn Both.pull(edit self) {
  label = one_of(labels)
  was_off_line = @model.forget_dwell(label) is not none
  expected = match @model.find(label) {
    some(pane) => if pane.is_sealed { "sealed" } else { "ok" }
    none => if was_off_line { "ok" } else { "unknown_pane" }
  }

  expect answer(() => @line.pull(label, edit @notices)) == expected
  if expected == "ok" { @model.make_dirty(label, @model.now) }
  @model.remove_where("pulled", pane => pane.label == label and not pane.is_sealed)
}

fn Both.move(edit self) {
  (label, order) = (one_of(labels), one_of(order_names))
  expect answer(() => @line.move(label, order)) == @model.move(label, order)
}

fn Both.pass_time(edit self) {
  now = @model.now + Sim.below(5)
  @line.advance(at(now), edit @notices)
  @model.now = now
  for pane in @model.panes + @model.off_line {
    if pane.ends <= now and pane.holder is not none and not pane.is_sealed {
      @model.make_dirty(pane.label, pane.ends)
    }
  }

  @model.dirty.retain(((time, _)) => time + dwell > now)
  @model.off_line.retain(pane => pane.ends > now)
  @model.remove_where("expired", pane => pane.ends <= now)
}

fn Both.change_orders(edit self) {
  coating = one_of(Coating.all)
  @model.outer_coating_of_a = coating
  @line.set_orders(@model.orders(), edit @notices)
  misfits = @model.panes.filter(pane => {
    not pane.is_sealed and pane.order == "A" and pane.side is :outer and pane.coating != coating
  })

  for pane in misfits.sorted_by(pane => (pane.ends, pane.label)) { @model.remember_dwell(pane) }
  @model.remove_where("respecified", pane => misfits.any(misfit => misfit.label == pane.label))
}

// The new quantity is near what's been sealed, so that it matters.
fn Both.change_quantity(edit self) {
  order = one_of(order_names)
  if Quantity.of(@model.sealed_count(order) + 2 - Sim.below(5)) is some(quantity) {
    @model.quantities[order] = quantity
  } else {
    @model.quantities.swap_remove(order)
  }

  if Sim.below(4) == 0 { @model.quantities.clear() }
  @line.set_orders(@model.orders(), edit @notices)
  @model.pair_all()
}

fn Both.compare(edit self) {
  expect @line.off_line.size == @model.off_line.size
  for expected in @model.off_line {
    pane = @line.off_line[expected.label]
    expect pane.clean_until == at(expected.ends)
    expect pane.holder.map(held => (held.sealer, held.pair)) == expected.holder
    expect pane.finding.map(found => (found.washer, found.coating)) == expected.finding
  }

  expect @line.panes.size == @model.panes.size
  for expected in @model.panes {
    pane = @line.panes[expected.label]
    expect pane.clean_until == at(expected.ends)
    expect pane.glass.window.order == expected.order
    expect (pane.place is :sealed(_, _)) == expected.is_sealed
    match pane.place {
      :waiting => expect expected.partner is none and expected.holder is none
      :set_aside(held) =>
        expect expected.partner is none and expected.holder == (held.sealer, held.pair)
      :sealed(id, sealer) => expect expected.holder == (sealer, id)
      :paired(id) => {
        pair = @line.pairs[id]
        expect expected.partner == if expected.side is :outer { pair.inner } else { pair.outer }
        expect pair.sealer == expected.holder?.0
      }
    }
  }

  for order in order_names {
    progress = @line.progress(window_of(order))
    expect progress.sealed == @model.sealed_count(order)
    expect progress.paired == @model.paired_count(order)
    expect progress.target == @model.quantities.get(order).map(quantity => line.Target {
      quantity,
      wash_outer: @model.to_wash(order, :outer),
      wash_inner: @model.to_wash(order, :inner),
    })
  }

  expect @line.next_to_wash()?.order
    == order_names.first_where(order => Side.all.any(side => @model.to_wash(order, side) > 0))
  expect @line.last_pair_id == @model.pairs_made
  told = replace(edit @notices, []).map(notice => match notice {
    :taken_off(washer, label, reason) => "{washer}: {label} {reason.name}"
    :canceled(sealer, cancellation) => "{sealer}: {describe(cancellation)}"
    :suspect(sealer, id, label) => "{sealer}: suspect {id} {label}"
  })

  expect told == replace(edit @model.notices, [])
}

test "the line agrees with a plain model" {
  simulate(() => {
    settings = Settings {
      dwell: 1s * dwell,
      seal_time: 1s * seal_time,
      max_panes,
      max_off_line,
      max_dirty,
    }

    var both = Both { line: Line(settings, Model {}.orders(), at(0), Ledger(max_units)) }
    for _ in 0..240 {
      match Sim.below(34) {
        0..=9 => both.wash()
        10..=13 => both.claim_pair()
        14..=15 => both.seal()
        16..=17 => both.release()
        18..=21 => both.pass_time()
        22 => both.pull()
        23 => both.change_orders()
        24..=26 => both.change_quantity()
        27..=31 => both.move()
        else => both.scrap()
      }

      both.compare()
    }
  })
}
