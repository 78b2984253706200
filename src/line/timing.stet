// What the passing of time does to the line.
part of line

// When `advance` may next have a pane to take off, or a pair to undo. It allows for any waiting
// pane being paired by then, so only a report can bring it forward.
pub fn Line.next_due(self) -> MonotonicTime {
  claim every _, pane in @panes { result <= pane.clean_until }
  claim result == MonotonicTime.distant_future() or any _, pane in @panes { result == @due(pane) }

  var next = MonotonicTime.distant_future()
  for _, pane in @panes { next = min(next, @due(pane)) }
  next
}

fn Line.due(self, pane: Pane) -> MonotonicTime {
  if pane.place is :sealed(_, _) or not @leaves_time_to_seal(pane.clean_until) {
    pane.clean_until
  } else {
    pane.clean_until - @settings.seal_time
  }
}

// Moves time forward, takes off the panes whose dwell has run out, and undoes the pairs that are
// now late. Sealed panes are remembered for as long as the others, and then forgotten.
pub fn Line.advance(edit self, now: MonotonicTime, edit notices: List<Notice>) {
  claim @now == max(old @now, now)

  // Exactly the panes that are still clean remain.
  claim every label: Name {
    @panes.has(label) == ((old @panes).get(label) is some(pane) and now < pane.clean_until)
  }

  // A pair is canceled if either pane has run out, claimed or not. Otherwise it's untouched, unless
  // it's unclaimed and late.
  claim every id, pair in old @pairs { now < (old self).deadline(pair) or not @pairs.has(id) }
  claim every id, pair in old @pairs {
    if @may_stand(pair, (old self).deadline(pair)) { @pairs.get(id) == pair }
  }

  // A pane that runs out while a sealer has it is dirty from then, on the line or off it.
  claim every label: Name {
    if (old self).holder(label) is not none and (old self).dwell_end(label) is some(end) {
      now < end or @dirty.keeps(label, end)
    }
  }

  // No other pane becomes dirty.
  claim every label, since in @dirty.since {
    (old @dirty).since.get(label) == since
      or ((old self).holder(label) is not none and (old self).dwell_end(label) == since)
  }

  spec was_settled = @is_settled()

  // This runs for every request, so one pass finds both the expired panes and the late ones.
  due = @oldest_first(pane => {
    pane.clean_until <= now
      or (pane.clean_until - now <= @settings.seal_time and pane.place is :paired(_))
  })

  var freed = List<Window>()
  expired = due.filter(label => @panes.get(label) is some(pane) and pane.clean_until <= now)
  expired_off_line = @expired_off_line(now)
  dirtied = @held_dwell_ends(expired + expired_off_line)
  prove every label, end in dirtied {
    @dwell_end(label) == end and end <= now and @holder(label) is not none
  }

  prove every label: Name {
    if @holder(label) is not none and @dwell_end(label) is some(end) {
      now < end or dirtied.get(label) == end
    }
  }

  for index, label in expired {
    invariant @only_lost(old self, expired[..index])

    if @take_off(label, :expired, edit notices) is some(window) { freed.push(window) }
  }

  prove @only_lost(old self, expired)
  prove every label: Name {
    @panes.has(label) == ((old @panes).get(label) is some(pane) and now < pane.clean_until)
  }

  prove every id, pair in old @pairs {
    if now < (old self).deadline(pair) { @pairs.get(id) == pair } else { not @pairs.has(id) }
  }

  if not expired_off_line.is_empty() { @off_line.retain((_, pane) => now < pane.clean_until) }
  @now = max(@now, now)
  prove if was_settled {
    every _, pair in @pairs {
      pair.sealer is not none
        or (@is_within_quantity(pair.window)
          and (due.has(pair.outer) or @leaves_time_to_seal(@panes[pair.outer].clean_until))
          and (due.has(pair.inner) or @leaves_time_to_seal(@panes[pair.inner].clean_until)))
    }
  }

  prove every id, pair in old @pairs {
    if @may_stand(pair, (old self).deadline(pair)) {
      @pairs.get(id) == pair and (pair.sealer is not none or @has_time_to_seal(pair))
    }
  }

  freed.append(@undo_late(due))
  prove every id, pair in old @pairs { now < (old self).deadline(pair) or not @pairs.has(id) }
  prove every id, pair in old @pairs {
    if @may_stand(pair, (old self).deadline(pair)) { @pairs.get(id) == pair }
  }

  prove if was_settled { @is_settled() }
  prove every label: Name {
    @panes.has(label) == ((old @panes).get(label) is some(pane) and now < pane.clean_until)
  }

  @pair_again(freed)
  @dirty.add_all(dirtied)
}

fn Line.expired_off_line(self, now: MonotonicTime) -> List<Name> {
  claim every label: Name {
    result.has(label) == (@off_line.get(label) is some(pane) and pane.clean_until <= now)
  }

  var labels = List<Name>()
  for label, pane in @off_line {
    if pane.clean_until <= now { labels.push(label) }
  }

  labels
}

// When the dwell ends, for each of these panes that a sealer has.
fn Line.held_dwell_ends(self, labels: [Name]) -> Map<Name, MonotonicTime> {
  claim every label, end in result {
    labels.has(label) and @holder(label) is not none and @dwell_end(label) == end
  }

  claim every label in labels {
    @holder(label) is none or result.get(label) == @dwell_end(label)
  }

  var ends = Map<Name, MonotonicTime>()
  for label in labels {
    if @holder(label) is not none and @dwell_end(label) is some(end) { ends[label] = end }
  }

  ends
}

// ## Terms for the claims

spec fn Line.may_stand(self, pair: Pair, deadline: MonotonicTime) -> Bool {
  if pair.sealer is none { deadline - @now > @settings.seal_time } else { @now < deadline }
}
