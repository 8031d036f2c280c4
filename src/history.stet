// What a tally has to say of a test's history, which has an item for each tick from 0. Nothing here
// runs.
part of tally

// A test is off before tick 0.
pub spec fn is_on_at(history: [Bool], tick: Int) -> Bool { history.get(tick) == true }

// The ticks from `start` up to `end` at which it isn't as it was at the tick before.
pub spec fn changes_in(history: [Bool], start: Int, end: Int) -> [Int] {
  decreases max(end - start, 0)

  if end <= start { return [] }
  earlier = changes_in(history, start, end - 1)
  if is_on_at(history, end - 1) == is_on_at(history, end - 2) {
    earlier
  } else {
    earlier + [end - 1]
  }
}

pub spec fn times_on_in(history: [Bool], start: Int, end: Int) -> Int {
  changes_in(history, start, end).count(tick => is_on_at(history, tick))
}

pub spec fn stays(history: [Bool], start: Int, end: Int, is_on: Bool) -> Bool {
  every tick in start..end { is_on_at(history, tick) == is_on }
}

// Whether `found` is the first of some ticks at which the test is on, or is off.
pub spec fn is_first(found: Size?, history: [Bool], start: Int, end: Int, is_on: Bool) -> Bool {
  tick = found else return stays(history, start, end, not is_on)
  start <= tick < end
    and is_on_at(history, tick) == is_on
    and stays(history, start, tick, not is_on)
}

pub spec fn Tally.is_of(self, history: [Bool]) -> Bool {
  changed = changes_in(history, @start, @end)
  @start <= @end
    and @was_on == is_on_at(history, @start - 1)
    and @is_on == is_on_at(history, @end - 1)
    and is_first(@first_on, history, @start, @end, true)
    and is_first(@first_off, history, @start, @end, false)
    and @times_on == times_on_in(history, @start, @end)
    and @changes == changed.size
    and @listed.size == min(changed.size, 100)
    and every at, change in @listed {
      change.tick == changed[at] and change.is_on == is_on_at(history, change.tick)
    }
}

// No change is missed or made up, and they're in order.
pub proof fn changes_are_true(history: [Bool], start: Int, end: Int) {
  spec changed = changes_in(history, start, end)

  decreases max(end - start, 0)

  claim every tick in changed { start <= tick < end }
  claim every tick in start..end {
    changed.has(tick) == (is_on_at(history, tick) != is_on_at(history, tick - 1))
  }

  claim every at in 1..changed.size { changed[at - 1] < changed[at] }

  if end > start { changes_are_true(history, start, end - 1) }
}

proof fn changes_join(history: [Bool], start: Int, middle: Int, end: Int) {
  require start <= middle <= end
  decreases end - middle
  claim changes_in(history, start, end)
    == changes_in(history, start, middle) + changes_in(history, middle, end)

  if end > middle { changes_join(history, start, middle, end - 1) }
}

// While a test stays the same, only the first tick can be a change.
proof fn spell_changes_once(history: [Bool], start: Int, middle: Int, end: Int, is_on: Bool) {
  require start <= middle < end, stays(history, middle, end, is_on)
  decreases end - middle
  claim changes_in(history, start, end) == changes_in(history, start, middle + 1)

  if end > middle + 1 { spell_changes_once(history, start, middle, end - 1, is_on) }
}
