// What the passing of time does to the line.
part of line

// Moves time forward, takes off the panes whose dwell has run out, and undoes the pairs that are
// now late. Sealed panes are remembered for as long as the others, and then forgotten.
pub fn Line.advance(edit self, now: MonotonicTime, edit notices: List<Notice>) {
  claim @now == max(old @now, now)

  // Exactly the panes that are still clean remain.
  claim every label: Name {
    @panes.has(label) == ((old @panes).get(label) is some(pane) and now < pane.clean_until)
  }

  // A pair is canceled if either pane has run out, claimed or not. Otherwise it's untouched, unless
  // it's unclaimed and late.
  claim every id, pair in old @pairs { now < (old self).deadline(pair) or not @pairs.has(id) }
  claim every id, pair in old @pairs {
    if @may_stand(pair, (old self).deadline(pair)) { @pairs.get(id) == pair }
  }

  // A pane that runs out while a sealer has it is dirty from then, on the line or off it.
  claim every label: Name {
    if (old self).holder(label) is not none and (old self).dwell_end(label) is some(end) {
      now < end or @dirty.keeps(label, end)
    }
  }

  // No other pane becomes dirty.
  claim every label, since in @dirty.since {
    (old @dirty).since.get(label) == since
      or ((old self).holder(label) is not none and (old self).dwell_end(label) == since)
  }

  // Who has a pane is lost as it leaves, and it can't be dirty from a time that hasn't come. So the
  // dirty panes are found first, and marked last.
  due = @due_by(now)
  on_line = @expired_on_line(now, due)
  off_line = @expired_off_line(now)
  dirtied = @held_dwell_ends(on_line + off_line)

  var freed = @take_off_expired(on_line, edit notices)
  if not off_line.is_empty() { @off_line.retain((_, pane) => now < pane.clean_until) }
  freed.append(@set_time(now, due))

  // Without these steps, the proofs about standing pairs and the dates of dirt take a long search.
  prove every id, pair in old @pairs {
    if @may_stand(pair, (old self).deadline(pair)) { @pairs.get(id) == pair }
  }

  prove every _, end in dirtied { end <= @now }
  @pair_again(freed)
  @dirty.add_all(dirtied)
}

// When `advance` may next have a pane to take off, or a pair to undo. It allows for any waiting
// pane being paired by then, so only a report can bring it forward.
pub fn Line.next_due(self) -> MonotonicTime {
  claim every _, pane in @panes { result <= pane.clean_until }
  claim result == MonotonicTime.distant_future() or any _, pane in @panes { result == @due(pane) }

  var next = MonotonicTime.distant_future()
  for _, pane in @panes { next = min(next, @due(pane)) }
  next
}

fn Line.due(self, pane: Pane) -> MonotonicTime {
  if pane.place is :sealed(_, _) or not @leaves_time_to_seal(pane.clean_until) {
    pane.clean_until
  } else {
    pane.clean_until - @settings.seal_time
  }
}

// ## The steps of `advance`

// The panes on the line that have run out by `now`, or that make their pair late. This runs for
// every request, so one pass finds both.
fn Line.due_by(self, now: MonotonicTime) -> List<Name> {
  claim @lists_all_due(result, now)

  @oldest_first(pane => {
    pane.clean_until <= now
      or (pane.clean_until - now <= @settings.seal_time and pane.place is :paired(_))
  })
}

// Those of the due panes that have run out, oldest first.
fn Line.expired_on_line(self, now: MonotonicTime, due: [Name]) -> List<Name> {
  proved require @lists_all_due(due, now)
  claim every label: Name {
    result.has(label) == (@panes.get(label) is some(pane) and pane.clean_until <= now)
  }

  due.filter(label => @panes.get(label) is some(pane) and pane.clean_until <= now)
}

fn Line.expired_off_line(self, now: MonotonicTime) -> List<Name> {
  claim every label: Name {
    result.has(label) == (@off_line.get(label) is some(pane) and pane.clean_until <= now)
  }

  var labels = List<Name>()
  for label, pane in @off_line {
    if pane.clean_until <= now { labels.push(label) }
  }

  labels
}

// When the dwell ends, for each of these panes that a sealer has.
fn Line.held_dwell_ends(self, labels: [Name]) -> Map<Name, MonotonicTime> {
  claim every label, end in result {
    labels.has(label) and @holder(label) is not none and @dwell_end(label) == end
  }

  claim every label in labels {
    @holder(label) is none or result.get(label) == @dwell_end(label)
  }

  var ends = Map<Name, MonotonicTime>()
  for label in labels {
    if @holder(label) is not none and @dwell_end(label) is some(end) { ends[label] = end }
  }

  ends
}

// Takes these panes off the line, and returns the window of each pair that this cancels.
fn Line.take_off_expired(edit self, labels: [Name], edit notices: List<Notice>) -> List<Window> {
  claim @only_lost(old self, labels) and identical(@off_line, old @off_line)

  var freed = List<Window>()
  for index, label in labels {
    invariant @only_lost(old self, labels[..index])

    if @take_off(label, :expired, edit notices) is some(window) { freed.push(window) }
  }

  freed
}

// Moves the time on, once the expired panes are gone, and undoes the pairs that this makes late.
// Returns their windows.
fn Line.set_time(edit self, now: MonotonicTime, due: [Name]) -> List<Window> {
  proved require every _, pane in @panes { now < pane.clean_until }
  proved require every _, pane in @off_line { now < pane.clean_until }
  proved require @lists_all_due(due, now)
  claim @now == max(old @now, now) and @only_undid(Line { ..old self, now: @now })
  claim every id, pair in old @pairs {
    if @may_stand(pair, (old self).deadline(pair)) { @pairs.get(id) == pair }
  }

  @now = max(@now, now)
  @undo_late(due)
}

// ## Terms for the claims

// Whether `due` has each pane that has run out by `now`, and each paired one that's late by then.
spec fn Line.lists_all_due(self, due: [Name], now: MonotonicTime) -> Bool {
  every label, pane in @panes {
    due.has(label)
      or (now < pane.clean_until
        and (pane.place is not :paired(_) or pane.clean_until - now > @settings.seal_time))
  }
}

// Whether a pair with this deadline is still clean, and isn't late unless it's claimed.
spec fn Line.may_stand(self, pair: Pair, deadline: MonotonicTime) -> Bool {
  if pair.sealer is none { deadline - @now > @settings.seal_time } else { @now < deadline }
}
