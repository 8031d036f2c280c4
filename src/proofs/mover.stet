part of mover

pub proof fn legs_join(
  frame: Frame,
  start: Trio,
  first: Int,
  middle: Trio,
  second: Int,
  end: Trio,
) {
  require start.reaches(frame, first, middle), middle.reaches(frame, second, end)
  claim start.reaches(frame, first + second, end)
  claim if start.can_set_out(frame) { end.can_set_out(frame) }

  prove every tick in 0..=second {
    middle.after(frame, tick) == start.after(frame, first + tick)
  }

  if start.can_set_out(frame) {
    prove every tick in 0..=first + second { start.after(frame, tick).can_set_out(frame) }
  }
}

pub proof fn goes_on(frame: Frame, start: Trio, ticks: Int) {
  spec now = start.after(frame, ticks)

  require start.reaches(frame, ticks, now), now.next(frame).is_in_windows(frame)

  claim start.reaches(frame, ticks + 1, now.next(frame))
  claim if now.can_set_out(frame) { now.next(frame).can_set_out(frame) }
}

pub proof fn ramps_straight(start: Exact, mover: Mover, ticks: Int) {
  require start.can_charge(mover), ticks >= 0
  decreases ticks

  spec end = start.ramped(mover, ticks)
  claim end.charge == start.charge + mover.bias * ticks and end.volts == whole(end.charge)
  claim end.peak == max(start.peak, end.volts.abs())

  if ticks > 0 { ramps_straight(start, mover, ticks - 1) }
}

pub proof fn sets_out(movers: Movers) {
  require movers.can_set_out()
  claim every slot, level in movers.levels { movers.after(0)[slot] == exact(level) }
}

pub proof fn all_take_a_tick(movers: Movers, tick: Int) {
  require movers.can_set_out(), tick >= 0

  spec now = movers.after(tick)
  spec next = movers.after(tick + 1)
  claim every slot, mover in movers.all {
    next[slot] == next_level(mover, movers.feeds, now[slot], now, next)
  }

  prove every slot, mover in movers.all {
    next[slot] == next_level(mover, movers.feeds, now[slot], now, next)
  } by {
    earlier_levels_stay(movers, now, slot + 1, movers.all.size)
    earlier = next_levels(movers, now, slot)
    prove next[slot] == next_level(mover, movers.feeds, now[slot], now, earlier)
    earlier_levels_stay(movers, now, slot, movers.all.size)
  }
}

proof fn earlier_levels_stay(movers: Movers, now: [Exact], early: Int, late: Int) {
  require 0 <= early <= late <= movers.all.size, late <= now.size
  decreases late
  claim every slot in 0..early {
    next_levels(movers, now, late)[slot] == next_levels(movers, now, early)[slot]
  }

  if early < late { earlier_levels_stay(movers, now, early, late - 1) }
}

pub proof fn spare_stays(movers: Movers, tick: Int) {
  require movers.can_set_out(), tick >= 0
  decreases tick
  claim movers.after(tick)[0] == exact(Level {})

  if tick > 0 {
    spare_stays(movers, tick - 1)
    all_take_a_tick(movers, tick - 1)
  }
}

// A mover that's in its window could set out again.
pub proof fn levels_stay_true(movers: Movers, tick: Int) {
  require movers.can_set_out(), tick >= 0
  decreases tick
  claim every slot, mover in movers.all {
    level = movers.after(tick)[slot]
    level.volts.abs() <= level.peak
      and if mover.is_instant {
        level.charge == 0
      } else {
        level.volts == whole(level.charge) and level.charge % (1 << 17) == 0
      }
  }

  if tick > 0 {
    levels_stay_true(movers, tick - 1)
    all_take_a_tick(movers, tick - 1)
  }
}

pub proof fn lone_charge_is_straight(movers: Movers, slot: Int, ticks: Int) {
  require movers.can_set_out(), 0 <= slot < movers.all.size, ticks >= 0

  spec lone = movers.all[slot]

  require not lone.is_instant, lone.feeds.start == lone.feeds.end
  decreases ticks

  claim movers.after(ticks)[slot].charge == movers.levels[slot].charge + ticks * lone.bias

  if ticks > 0 {
    lone_charge_is_straight(movers, slot, ticks - 1)
    all_take_a_tick(movers, ticks - 1)
  }
}

pub proof fn can_set_out_again(movers: Movers, ticks: Int, again: Movers) {
  require movers.can_set_out(), ticks >= 0, movers.reach(ticks, again.levels)
  require again.all == movers.all, again.feeds == movers.feeds
  claim again.can_set_out()

  spare_stays(movers, ticks)
  levels_stay_true(movers, ticks)
}

pub proof fn strides_join(movers: Movers, first: Int, again: Movers, second: Int, end: [Level]) {
  require again.can_set_out(), first >= 0, second >= 0, movers.reach(first, again.levels)
  require again.all == movers.all, again.feeds == movers.feeds, again.reach(second, end)
  claim movers.reach(first + second, end) and end[0] == Level {}

  spare_stays(again, second)
  prove every tick in first..=first + second { movers.after(tick) == again.after(tick - first) }
}
