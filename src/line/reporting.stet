// Taking in or refusing the panes that washers report.
part of line

// Takes in a pane that has been washed, and pairs it if a partner is waiting.
//
// A second report of a pane may be a resent or a corrected one, so it can shorten the dwell but
// never restart it, even if the first was refused. If it describes the pane differently, the first
// can't be trusted, even if this one is refused. But it's the same glass, so if a sealer has it,
// it's set aside. If it's already sealed, all that can be done is to warn the unit's sealer.
pub fn Line.report(
  edit self,
  label: Name,
  reported: Glass,
  age: Age,
  washer: Name,
  edit notices: List<Notice>,
) fails Refusal {
  spec is_stale = (old self).is_stale(label, age)
  spec is_sealed = (old @panes).get(label)?.place is some(:sealed(_, _))
  spec meant = (old self).meant_glass(label, reported)
  spec end = (old self).end_if_reported(label, age)
  spec disputer = (old self).disputer(label, washer, reported.coating)

  // **The answer.** A report of a wash before the pane was dirtied is refused before all else.
  claim (fails Refusal.needs_wash) == is_stale
  claim if is_stale { notices == old notices }

  // A report of a sealed pane casts doubt on its unit just if it describes the pane differently.
  claim if (old @panes).get(label) is some(known) and known.place is :sealed(id, sealer) {
    if known.agrees_with(reported) {
      fails Refusal.sealed and notices == old notices
    } else {
      fails Refusal.suspect(id) and notices == old notices + [Notice.suspect(sealer, id, label)]
    }
  }

  // Otherwise a pane that doesn't fit its order is refused with the reason, and isn't left on the
  // line. One that fits and is clean is taken in if there's room, unless it's disputed.
  claim if not is_stale and not is_sealed {
    if @orders.misfit(meant) is some(misfit) {
      fails Refusal.misfit(misfit) and not @panes.has(label)
    } else if @now < end and (old self).can_take(label) {
      if disputer is some(finder) { fails Refusal.disputed(finder) } else { succeeds }
    }
  }

  // **What's recorded.** The terms at the end of this file give each of these rules in full.
  claim if is_stale or is_sealed { identical(self, old self) }
  claim if succeeds { @has_taken_in(old self, label, reported, end) }
  claim if not is_sealed { @keeps_place_or_ends_pair(old self, label, reported, end) }
  claim if not is_sealed and @dwell_end(label) is some(known_end) { known_end == end }
  claim if fails and not is_stale and not is_sealed { @keeps_refused_dwell(old self, label, end) }
  claim @keeps_latest_finding(old self, label, reported, washer)
  claim @marks_dirt(old self, label, age)
  claim @keeps_others(old self, label) and @dirty.keeps_others(old @dirty, label)

  // **Harms.** Whatever was known before, no washer overrules another's finding, and no pane has
  // more time than the washer's own figure leaves it.
  claim if disputer is not none { not @panes.has(label) }
  claim if not is_sealed and @panes.get(label) is some(pane) {
    pane.clean_until - @now <= @settings.dwell - age
  }

  if @needs_wash(label, age) { fail Refusal.needs_wash }
  glass = @allow_for_move(label, reported)
  clean_until = @shortest_dwell(label, age)
  if @panes.get(label) is some(known) {
    if known.place is :sealed(id, sealer) {
      if known.glass == glass { fail Refusal.sealed }
      notices.push(:suspect(sealer, id, label))
      fail Refusal.suspect(id)
    }

    if known.glass == glass and clean_until > @now { return @shorten_dwell(label, clean_until) }

    @withdraw(label, if known.glass == glass { :expired } else { :contradicted }, edit notices)
  }

  // The pane is now off the line, or unknown. It's been washed since any dirt that still counts.
  @dirty.remove(label)
  pane = Pane { glass, first_order: glass.window.order, washer, clean_until }
  if @reason_to_refuse(label, pane) is some(refusal) {
    if @now < clean_until { @remember_refused(label, pane, refusal) } else { @end_dwell(label) }
    fail refusal
  }

  prove @keeps_others(old self, label)
  @admit(label, pane)
  prove if (old self).is_settled() { @is_settled() }
  prove every id, pair in @pairs {
    (old @pairs).has(id) or (@has_time_to_seal(pair) and @is_within_quantity(pair.window))
  }

  prove @keeps_others(old self, label)
  @pair_up(glass.window)
}

// ## Judging a report

// Whether a pane has been dirtied since a wash of this age. That's remembered for one dwell, after
// which any earlier wash has run out anyway. `dirty` keeps its entry for longer, so it's this that
// forgets it.
fn Line.needs_wash(self, label: Name, age: Age) -> Bool {
  dirty_for = @now - (@dirty.since.get(label) else return false)
  is_remembered = dirty_for < @settings.dwell
  is_remembered and dirty_for < age
}

// Returns the glass that a report stands for. A washer isn't told of a move, so it may still name
// the pane's first order.
fn Line.allow_for_move(self, label: Name, reported: Glass) -> Glass {
  claim if @panes.get(label) is some(pane) and pane.agrees_with(reported) {
    result == pane.glass
  } else {
    result == reported
  }

  known = @panes.get(label) else return reported
  first = Glass { ..known.glass, window: Window { ..known.glass.window, order: known.first_order } }
  if reported == first { known.glass } else { reported }
}

// When the dwell ends by this age, or by an earlier report if that's sooner.
fn Line.shortest_dwell(self, label: Name, age: Age) -> MonotonicTime {
  reported = @now + (@settings.dwell - age)
  min(reported, @dwell_end(label) else reported)
}

// The first reason that a pane which isn't on the line can't be put there.
fn Line.reason_to_refuse(self, label: Name, pane: Pane) -> Refusal? {
  if @orders.misfit(pane.glass) is some(misfit) { return :misfit(misfit) }
  if pane.clean_until <= @now { return :expired }
  if not @has_place_for(label) { return :full }
  found = try @off_line.get(label)?.finding
  if found.washer == pane.washer or found.coating == pane.glass.coating { return none }
  :disputed(found.washer)
}

// A pane that leaves the line takes its room with it, so there's always room for its dwell. That
// can put more than `max_off_line` panes off the line, which leaves less room for new ones.
fn Line.has_place_for(self, label: Name) -> Bool {
  @panes.size < @settings.max_panes
    and (@off_line.has(label) or @known_count() < @settings.max_known())
}

// ## Acting on a report

// Takes a repeat's dwell, which may make the pane's pair late.
fn Line.shorten_dwell(edit self, label: Name, clean_until: MonotonicTime) {
  require @panes.has(label)
  proved require @panes[label].place is not :sealed(_, _)
  proved require @now < clean_until <= @panes[label].clean_until

  spec known = (old @panes)[label]
  spec shortened = Pane { ..known, clean_until }
  claim @panes.get(label) is some(pane) and pane.continues(shortened)
  claim @keeps_others(old self, label) and identical(@off_line, old @off_line)
  spec undoes_pair = known.place is :paired(_)
    and (old self).holder(label) is none
    and not (old self).leaves_time_to_seal(clean_until)
  claim if undoes_pair {
    known.place is :paired(id) and not @pairs.has(id)
  } else {
    @panes.get(label) == shortened and identical(@pairs, old @pairs)
  }

  spec was_settled = @is_settled()
  @panes[label].clean_until = clean_until
  prove @keeps_others(old self, label)
  freed = @undo_if_late(label)
  prove every id, pair in old @pairs { pair.has(label) or @pairs.get(id) == pair }
  prove if was_settled { @is_settled() }
  prove @keeps_others(old self, label)
  prove (freed is not none) == undoes_pair
  if freed is some(window) { @pair_up(window) }
}

// Takes off a pane that a report contradicts or expires, and pairs its partner again if it can.
fn Line.withdraw(edit self, label: Name, reason: Reason, edit notices: List<Notice>) {
  claim not @panes.has(label) and @remembers_all(old self) and @keeps_others(old self, label)
  claim if (old @panes).has(label) { @panes.size < (old @panes).size }

  if @take_off_and_remember(label, reason, edit notices) is some(window) { @pair_up(window) }
}

// Puts a pane on the line. If a sealer has it, it's set aside until that sealer releases it.
fn Line.admit(edit self, label: Name, take pane: Pane) {
  proved require not @panes.has(label) and not @dirty.since.has(label) and @has_place_for(label)
  proved require pane.place is :waiting and @orders.calls_for(pane.glass)
  proved require @now < pane.clean_until
  claim @panes.get(label) is some(admitted) and admitted.continues(old pane)
  claim @holder(label) == (old self).holder(label)
  claim identical(self, Line { ..old self, panes: @panes, off_line: @off_line })
  claim @keeps_others(old self, label)

  if @off_line.swap_remove(label)?.holder is some(held) { pane.place = :set_aside(held) }
  @panes[label] = pane
}

// Keeps a refused pane's dwell, and any finding that it faces the wrong way. A new pane is
// remembered only if there's room.
fn Line.remember_refused(edit self, label: Name, pane: Pane, refusal: Refusal) {
  proved require not @panes.has(label) and not @dirty.since.has(label)
  proved require @now < pane.clean_until

  if not @off_line.has(label) and @off_line.size >= @settings.max_off_line { return }
  edit kept =
    @off_line.get_or_insert(label, OffLinePane { clean_until: pane.clean_until, holder: none })
  kept.clean_until = pane.clean_until
  if refusal is :misfit(misfit) and misfit.is_wrong_facing() {
    kept.finding = Finding { washer: pane.washer, coating: pane.glass.coating }
  }
}

// Forgets a pane whose report says that its dwell is over. If a sealer has it, it's dirty from now.
fn Line.end_dwell(edit self, label: Name) {
  proved require not @panes.has(label) and not @dirty.since.has(label)

  if @off_line.swap_remove(label)?.holder is not none { @dirty.add(label, @now) }
}

// ## Terms for the claims, about the line before a report
//
// The code above works these out for itself, so that a slip there can't hide in the claims.

// For one dwell after a pane is dirtied, a report of an earlier wash is stale.
spec fn Line.is_stale(self, label: Name, age: Age) -> Bool {
  @dirty.since.get(label) is some(since) and @now - since < @settings.dwell and @now - since < age
}

// A repeat stands for the pane in its present order.
spec fn Line.meant_glass(self, label: Name, reported: Glass) -> Glass {
  if @panes.get(label) is some(known) and known.agrees_with(reported) {
    known.glass
  } else {
    reported
  }
}

// A dwell ends when the report says, or when an earlier one did, if that's sooner.
spec fn Line.end_if_reported(self, label: Name, age: Age) -> MonotonicTime {
  end = @now + (@settings.dwell - age)
  min(end, @dwell_end(label) else end)
}

// The other washer whose finding this report would overrule.
spec fn Line.disputer(self, label: Name, washer: Name, coating: Coating) -> Name? {
  found = try @off_line.get(label)?.finding
  if found.washer != washer and found.coating != coating { found.washer } else { none }
}

// Whether the pane is on the line already, or there's room for it.
spec fn Line.can_take(self, label: Name) -> Bool {
  free_places = @settings.max_panes - @panes.size
  overflow = @off_line.size - @settings.max_off_line
  @panes.has(label)
    or (free_places > 0 and (@dwell_end(label) is not none or free_places > overflow))
}

// ## Terms for the claims, about the line after a report

// The pane is recorded as it was meant. Its first order is this report's, unless this is a repeat.
spec fn Line.has_taken_in(
  self,
  before: Line,
  label: Name,
  reported: Glass,
  end: MonotonicTime,
) -> Bool {
  @panes.get(label) is some(pane)
    and pane.glass == before.meant_glass(label, reported)
    and pane.clean_until == end
    and if before.panes.get(label) is some(known) and known.agrees_with(reported) {
      pane.first_order == known.first_order
    } else {
      pane.first_order == reported.window.order
    }
}

// A report that agrees with the last leaves the pane where it is, unless it ends the dwell or makes
// an unclaimed pair late. Any other ends its pair.
spec fn Line.keeps_place_or_ends_pair(
  self,
  before: Line,
  label: Name,
  reported: Glass,
  end: MonotonicTime,
) -> Bool {
  known = before.panes.get(label) else return true
  undoes_pair = known.place is :paired(_)
    and before.holder(label) is none
    and end - before.now <= before.settings.seal_time
  if known.agrees_with(reported) and @now < end and not undoes_pair {
    @panes.get(label) == Pane { ..known, clean_until: end } and identical(@pairs, before.pairs)
  } else {
    known.place is not :paired(id) or not @pairs.has(id)
  }
}

// A refusal never loses a dwell that was known. A new one is remembered if there's room.
spec fn Line.keeps_refused_dwell(self, before: Line, label: Name, end: MonotonicTime) -> Bool {
  if @now < end {
    @dwell_end(label) == end
      or (before.dwell_end(label) is none and before.off_line.size >= @settings.max_off_line)
  }
}

// A pane that's remembered off the line keeps the latest finding of a wrong facing.
spec fn Line.keeps_latest_finding(
  self,
  before: Line,
  label: Name,
  reported: Glass,
  washer: Name,
) -> Bool {
  pane = @off_line.get(label) else return true
  if @orders.wants_turned(before.meant_glass(label, reported)) {
    pane.finding == Finding { washer, coating: reported.coating }
  } else {
    pane.finding == before.off_line.get(label)?.finding
  }
}

// A report that isn't stale leaves the pane dirty just if it ends its dwell while a sealer has it.
spec fn Line.marks_dirt(self, before: Line, label: Name, age: Age) -> Bool {
  if before.holder(label) is not none and age >= @settings.dwell {
    @dirty.keeps(label, @now)
  } else {
    before.is_stale(label, age) or not @dirty.since.has(label)
  }
}
