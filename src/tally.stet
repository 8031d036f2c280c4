// What a test did during some ticks in a row.
part history

const most_listed = 100

// The test came on or went off at this tick.
pub data Change { tick: Size, is_on: Bool }

// It has seen the ticks from `start` up to `end`.
pub type Tally {
  pub readonly start: Size,
  pub readonly end: Size,
  pub readonly was_on: Bool,  // at the tick before `start`
  pub readonly is_on: Bool,   // at the tick before `end`
  pub readonly first_on: Size? = none,
  pub readonly first_off: Size? = none,
  pub readonly times_on: Size = 0,  // how often it came on
  pub readonly changes: Size = 0,
  pub readonly listed: List<Change> = [],  // the first of those
}

pub fn Tally.new(start: Size, was_on: Bool) -> Tally {
  claim every history: [Bool] {
    if was_on == is_on_at(history, start - 1) { result.is_of(history) }
  }

  Tally { start, end: start, was_on, is_on: was_on }
}

// Sees some more ticks, at all of which the test is on, or at all of which it's off.
pub fn Tally.see(edit self, is_on: Bool, ticks: Size) {
  require ticks > 0
  claim @start == old @start and @end == old @end + ticks
  claim every history: [Bool] {
    if (old self).is_of(history) and stays(history, old @end, @end, is_on) { @is_of(history) }
  } by {
    spell_changes_once(history, @start, old @end, @end, is_on)
  }

  if is_on { @first_on = @first_on else @end } else { @first_off = @first_off else @end }
  if is_on != @is_on {
    if is_on { @times_on += 1 }
    if @changes < most_listed { @listed.push(Change { tick: @end, is_on }) }
    @changes += 1
  }

  (@is_on, @end) = (is_on, @end + ticks)
}

// Goes on through the ticks of a tally that begins just where this one ends.
pub fn Tally.join(edit self, later: Tally) {
  require later.start == @end, later.was_on == @is_on
  claim @start == old @start and @end == later.end
  claim every history: [Bool] {
    if (old self).is_of(history) and later.is_of(history) { @is_of(history) }
  } by {
    changes_join(history, @start, later.start, @end)
  }

  (@end, @is_on) = (later.end, later.is_on)
  @first_on = @first_on else later.first_on
  @first_off = @first_off else later.first_off
  @times_on += later.times_on
  @changes += later.changes
  @listed.extend(later.listed.first_items(most_listed - @listed.size))
}

pub fn Tally.is_all_listed(self) -> Bool { @listed.size == @changes }
