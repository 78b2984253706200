// A count for each window.
import ./glass { Window }

// A window whose count is 0 takes no room.
pub type Tally { pub readonly counts: Map<Window, Int> = Map() }
  claim every _, count in @counts { count > 0 }

pub fn Tally.new() -> Tally { Tally {} }

pub fn Tally.count(self, window: Window) -> Int {
  claim result >= 0

  @counts.get(window) else 0
}

pub fn Tally.increment(edit self, window: Window) {
  claim every each: Window { @count(each) == (old self).count(each) + Int(each == window) }

  @counts.get_or_insert(window, 0) += 1
}

pub fn Tally.decrement(edit self, window: Window) {
  require @count(window) > 0
  claim every each: Window { @count(each) == (old self).count(each) - Int(each == window) }

  if @counts[window] == 1 { @counts.swap_remove(window) } else { @counts[window] -= 1 }
}

pub fn Tally.raise_to(edit self, window: Window, count: Int) {
  claim every each: Window {
    @count(each)
      == if each == window { max((old self).count(each), count) } else { (old self).count(each) }
  }

  if count > @count(window) { @counts[window] = count }
}
