// Taking in or refusing the panes that washers report.
part of line

// Takes in a pane that has been washed, and pairs it if a partner is waiting.
//
// A second report of a pane may be a resent or a corrected one, so it can shorten the dwell but
// never restart it, even if the first was refused. If it describes the pane differently, the first
// can't be trusted, even if this one is refused. But it's the same glass, so if a sealer has it,
// it's set aside. If it's already sealed, all that can be done is to warn the unit's sealer.
pub fn Line.report(
  edit self,
  label: Name,
  reported: Glass,
  age: Age,
  washer: Name,
  edit notices: List<Notice>,
) fails Refusal {
  spec is_sealed = (old @panes).get(label)?.place is some(:sealed(_, _))
  spec meant = if (old @panes).get(label) is some(known) and known.agrees_with(reported) {
    known.glass
  } else {
    reported
  }

  spec is_new = (old self).dwell_end(label) is none
  spec reported_end = (old @now) + ((old @settings).dwell - age)
  spec end = min(reported_end, (old self).dwell_end(label) else reported_end)

  // For one dwell after a pane is dirtied, a report of an earlier wash is refused before all else.
  spec is_stale = (old @dirty).since.get(label) is some(since)
    and (old @now) - since < (old @settings).dwell
    and (old @now) - since < age
  claim (fails Refusal.needs_wash) == is_stale
  claim if is_stale { identical(self, old self) and notices == old notices }

  // Any other report leaves the pane dirty just if it ends its dwell while a sealer has it.
  claim if (old self).holder(label) is not none and age >= @settings.dwell {
    @dirty.keeps(label, @now)
  } else {
    is_stale or not @dirty.since.has(label)
  }

  claim @dirty.keeps_others(old @dirty, label)

  // A pane that doesn't fit its order is refused with the reason, and isn't left on the line.
  claim if not is_sealed and not is_stale and @orders.misfit(meant) is some(misfit) {
    fails Refusal.misfit(misfit) and not @panes.has(label)
  }

  // A pane that's taken in is recorded as described, but a repeat leaves it in its present order.
  // Its dwell ends when this report says, or when an earlier one did, if that's sooner.
  claim if succeeds {
    @panes.get(label) is some(pane) and pane.glass == meant and pane.clean_until == end
  }

  // Its first order is this report's, unless this is a repeat.
  claim if succeeds and @panes.get(label) is some(pane) {
    if (old @panes).get(label) is some(known) and known.agrees_with(reported) {
      pane.first_order == known.first_order
    } else {
      pane.first_order == reported.window.order
    }
  }

  // So it never has more time than the washer's own figure leaves it, whatever was known before.
  claim if not is_sealed and @panes.get(label) is some(pane) {
    pane.clean_until - @now <= @settings.dwell - age
  }

  // The latest finding of a wrong facing is kept, and no other washer can overrule it.
  spec finding = (old @off_line).get(label)?.finding
  spec is_disputed =
    finding is some(found) and found.washer != washer and found.coating != reported.coating
  claim if is_disputed { not @panes.has(label) }
  claim if @off_line.get(label) is some(pane) {
    if @orders.wants_turned(meant) {
      pane.finding == Finding { washer, coating: reported.coating }
    } else {
      pane.finding == finding
    }
  }

  // Short of that, a pane that fits and is clean is taken in if there's room, or if it was here
  // already.
  spec free_places = (old @settings).max_panes - (old @panes).size
  spec overflow = (old @off_line).size - (old @settings).max_off_line
  spec has_room = free_places > 0 and (not is_new or free_places > overflow)
  claim if not is_sealed
      and not is_stale
      and @orders.calls_for(meant)
      and @now < end
      and ((old @panes).has(label) or has_room) {
    if is_disputed and finding is some(found) {
      fails Refusal.disputed(found.washer)
    } else {
      succeeds
    }
  }

  // A report that agrees with the last leaves the pane where it is, unless it makes an unclaimed
  // pair late. One that doesn't agree ends its pair.
  spec undoes_pair = (old @panes).get(label)?.place is some(:paired(_))
    and (old self).holder(label) is none
    and end - (old @now) <= (old @settings).seal_time
  claim if (old @panes).get(label) is some(known) {
    if is_sealed {
      fails and identical(self, old self)
    } else if known.agrees_with(reported) and @now < end and not undoes_pair {
      @panes.get(label) == Pane { ..known, clean_until: end } and identical(@pairs, old @pairs)
    } else {
      known.place is not :paired(id) or not @pairs.has(id)
    }
  }

  // A report of a sealed pane casts doubt on its unit just if it describes the pane differently.
  claim if (old @panes).get(label) is some(known) and known.place is :sealed(id, sealer) {
    if known.agrees_with(reported) {
      fails Refusal.sealed and notices == old notices
    } else {
      fails Refusal.suspect(id) and notices == old notices + [Notice.suspect(sealer, id, label)]
    }
  }

  // A refusal never loses a dwell that was known. A new one is remembered if there's room.
  claim if not is_sealed and @dwell_end(label) is some(known_end) { known_end == end }
  claim if fails and not is_sealed and not is_stale and @now < end {
    @dwell_end(label) == end or (is_new and (old @off_line).size >= @settings.max_off_line)
  }

  claim @keeps_others(old self, label)

  if @needs_wash(label, age) { fail Refusal.needs_wash }
  glass = @allow_for_move(label, reported)
  clean_until = @shortest_dwell(label, age)
  if @panes.get(label) is some(known) {
    if known.place is :sealed(id, sealer) {
      if known.glass == glass { fail Refusal.sealed }
      notices.push(:suspect(sealer, id, label))
      fail Refusal.suspect(id)
    }

    if known.glass == glass and clean_until > @now { return @shorten_dwell(label, clean_until) }

    reason: Reason = if known.glass == glass { :expired } else { :contradicted }
    if @take_off_and_remember(label, reason, edit notices) is some(window) { @pair_up(window) }
  }

  // The pane is now off the line, or unknown. It's been washed since any dirt that still counts.
  @dirty.remove(label)
  pane = Pane { glass, first_order: glass.window.order, washer, clean_until }
  if @reason_to_refuse(label, pane) is some(refusal) {
    if @now < clean_until { @remember_refused(label, pane, refusal) } else { @end_dwell(label) }
    fail refusal
  }

  @admit(label, pane)
  @pair_up(glass.window)
}

// ## Judging a report

// Whether a pane has been dirtied since a wash of this age. That's remembered for one dwell, after
// which any earlier wash has run out anyway. `dirty` keeps its entry for longer, so it's this that
// forgets it.
fn Line.needs_wash(self, label: Name, age: Age) -> Bool {
  dirty_for = @now - (@dirty.since.get(label) else return false)
  is_remembered = dirty_for < @settings.dwell
  is_remembered and dirty_for < age
}

// Returns the glass that a report stands for. A washer isn't told of a move, so it may still name
// the pane's first order.
fn Line.allow_for_move(self, label: Name, reported: Glass) -> Glass {
  claim if @panes.get(label) is some(pane) and pane.agrees_with(reported) {
    result == pane.glass
  } else {
    result == reported
  }

  known = @panes.get(label) else return reported
  first = Glass { ..known.glass, window: Window { ..known.glass.window, order: known.first_order } }
  if reported == first { known.glass } else { reported }
}

// When the dwell ends by this age, or by an earlier report if that's sooner.
fn Line.shortest_dwell(self, label: Name, age: Age) -> MonotonicTime {
  reported = @now + (@settings.dwell - age)
  min(reported, @dwell_end(label) else reported)
}

// The first reason that a pane which isn't on the line can't be put there.
fn Line.reason_to_refuse(self, label: Name, pane: Pane) -> Refusal? {
  if @orders.misfit(pane.glass) is some(misfit) { return :misfit(misfit) }
  if pane.clean_until <= @now { return :expired }
  if not @has_place_for(label) { return :full }
  found = try @off_line.get(label)?.finding
  if found.washer == pane.washer or found.coating == pane.glass.coating { return none }
  :disputed(found.washer)
}

// A pane that leaves the line takes its room with it, so there's always room for its dwell. So
// panes can be off the line beyond `max_off_line`, and they then leave less room for new ones.
fn Line.has_place_for(self, label: Name) -> Bool {
  @panes.size < @settings.max_panes
    and (@off_line.has(label) or @known_count() < @settings.max_known())
}

// ## Acting on a report

// Takes a repeat's dwell, which may make the pane's pair late.
fn Line.shorten_dwell(edit self, label: Name, clean_until: MonotonicTime) {
  require @panes.has(label)
  proved require @panes[label].place is not :sealed(_, _)
  proved require @now < clean_until <= @panes[label].clean_until

  spec known = (old @panes)[label]
  spec shortened = Pane { ..known, clean_until }
  claim @panes.get(label) is some(pane) and pane.continues(shortened)
  claim @keeps_others(old self, label) and identical(@off_line, old @off_line)
  spec undoes_pair = known.place is :paired(_)
    and (old self).holder(label) is none
    and not (old self).leaves_time_to_seal(clean_until)
  claim if undoes_pair {
    known.place is :paired(id) and not @pairs.has(id)
  } else {
    @panes.get(label) == shortened and identical(@pairs, old @pairs)
  }

  spec was_settled = @is_settled()
  @panes[label].clean_until = clean_until
  prove @keeps_others(old self, label)
  freed = @undo_if_late(label)
  prove every id, pair in old @pairs { pair.has(label) or @pairs.get(id) == pair }
  prove if was_settled { @is_settled() }
  prove @keeps_others(old self, label)
  prove (freed is not none) == undoes_pair
  if freed is some(window) { @pair_up(window) }
}

// Puts a pane on the line. If a sealer has it, it's set aside until that sealer releases it.
fn Line.admit(edit self, label: Name, take pane: Pane) {
  proved require not @panes.has(label) and not @dirty.since.has(label) and @has_place_for(label)
  proved require pane.place is :waiting and @orders.calls_for(pane.glass)
  proved require @now < pane.clean_until
  claim @panes.get(label) is some(admitted) and admitted.continues(old pane)
  claim @holder(label) == (old self).holder(label)
  claim @keeps_others(old self, label)

  if @off_line.swap_remove(label)?.holder is some(held) { pane.place = :set_aside(held) }
  @panes[label] = pane
}

// Keeps a refused pane's dwell, and any finding that it faces the wrong way. A new pane is
// remembered only if there's room.
fn Line.remember_refused(edit self, label: Name, pane: Pane, refusal: Refusal) {
  proved require not @panes.has(label) and not @dirty.since.has(label)
  proved require @now < pane.clean_until

  if not @off_line.has(label) and @off_line.size >= @settings.max_off_line { return }
  edit kept =
    @off_line.get_or_insert(label, OffLinePane { clean_until: pane.clean_until, holder: none })
  kept.clean_until = pane.clean_until
  if refusal is :misfit(misfit) and misfit.is_wrong_facing() {
    kept.finding = Finding { washer: pane.washer, coating: pane.glass.coating }
  }
}

// Forgets a pane whose report says that its dwell is over. If a sealer has it, it's dirty from now.
fn Line.end_dwell(edit self, label: Name) {
  proved require not @panes.has(label) and not @dirty.since.has(label)

  if @off_line.swap_remove(label)?.holder is not none { @dirty.add(label, @now) }
}
