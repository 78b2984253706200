// The latest panes to need washing again, and since when.
//
// No entry leaves because of its age. It stays until it's removed or its room is needed, though the
// line ignores it after one dwell (see `Line.needs_wash`). The oldest go first, so an entry that's
// ignored never keeps out one that counts.
import sorted { SortedMap }
import ./glass { Name }

pub type DirtyPanes {
  pub readonly max_size: Size,
  pub readonly since: Map<Name, MonotonicTime> = Map(),
  oldest_first: SortedMap<(MonotonicTime, Name), ()> = SortedMap.new(),
}
  claim @since.size <= @max_size
  claim every method { @max_size == old @max_size }

  claim @oldest_first.is_valid()
  claim every label, time in @since { @oldest_first.has((time, label)) }
  claim every entry in @oldest_first.entries() { @since.get(entry.key.1) == entry.key.0 }

pub fn DirtyPanes.new(max_size: Size) -> DirtyPanes { DirtyPanes { max_size } }

// If that makes too many, the oldest is forgotten. Labels break ties.
pub fn DirtyPanes.add(edit self, label: Name, time: MonotonicTime) {
  proved require not @since.has(label)
  claim @keeps(label, time) and @keeps_all(old self)
  claim every each, since in @since {
    if each == label { since == time } else { (old @since).get(each) == since }
  }

  @since[label] = time
  _ = @oldest_first.put((time, label), ())
  if @since.size > @max_size and @oldest_first.pop_first() is some(oldest) {
    @since.swap_remove(oldest.key.1)
  }
}

pub fn DirtyPanes.add_all(edit self, panes: Map<Name, MonotonicTime>) {
  proved require every label, _ in panes { not @since.has(label) }
  claim @keeps_all(old self) and every label, time in panes { @keeps(label, time) }
  claim every label, time in @since { panes.get(label) == time or (old @since).get(label) == time }

  for label, time in panes {
    invariant @keeps_all(old self)
    invariant every done, since in panes { _rest.has(done) or @keeps(done, since) }
    invariant every each, since in @since {
      (old @since).get(each) == since or (panes.get(each) == since and not _rest.has(each))
    }

    @add(label, time)
  }
}

pub fn DirtyPanes.remove(edit self, label: Name) {
  claim not @since.has(label)
  claim every other: Name {
    other == label or @since.get(other) == (old @since).get(other)
  }

  time = @since.swap_remove(label) else return
  _ = @oldest_first.remove((time, label))
}

// Whether a pane is here with this time, unless all the room is taken by panes that are no older.
pub spec fn DirtyPanes.keeps(self, label: Name, time: MonotonicTime) -> Bool {
  @since.get(label) == time
    or (@since.size == @max_size and every _, other in @since { time <= other })
}

pub spec fn DirtyPanes.keeps_all(self, before: DirtyPanes) -> Bool {
  every label, time in before.since { @keeps(label, time) }
}

// Whether no other pane has been added, or forgotten except to make room.
pub spec fn DirtyPanes.keeps_others(self, before: DirtyPanes, label: Name) -> Bool {
  (every other, time in before.since { other == label or @keeps(other, time) })
    and (every other, time in @since { other == label or before.since.get(other) == time })
}
