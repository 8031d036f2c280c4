// What movers have to do, a tick at a time and with exact arithmetic. Nothing here runs. The loops
// that move them are proved to do this, and a course is proved to make it what the machine does.
part of mover

// A level, with no limit on its numbers.
pub spec data Exact { charge: Int, volts: Int, peak: Int }

pub spec fn exact(level: Level) -> Exact {
  Exact { charge: level.charge, volts: level.volts, peak: level.peak }
}

// A sum has 64 bits of fraction.
pub spec fn whole(sum: Int) -> Int { sum >> 64 }

// These two take the total of each feed's gain times its voltage.
pub spec fn Exact.charged(self, mover: Mover, fed: Int) -> Exact {
  charge = @charge + mover.bias + fed * (1 << 17)
  Exact { charge, volts: whole(charge), peak: max(@peak, whole(charge).abs()) }
}

pub spec fn Exact.summed(self, mover: Mover, fed: Int) -> Exact {
  volts = whole(mover.bias + fed * (1 << 22))
  Exact { charge: 0, volts, peak: max(@peak, volts.abs()) }
}

pub spec fn Exact.is_in_window(self, mover: Mover) -> Bool { mover.low <= @volts <= mover.high }

// What's true of a mover that integrates, whenever it sets out. Its charge has only the bits that
// the machine's would.
pub spec fn Exact.can_charge(self, mover: Mover) -> Bool {
  @can_set_out(mover)
    and @volts == whole(@charge)
    and @charge % (1 << 17) == 0
    and mover.bias % (1 << 17) == 0
}

pub spec fn Exact.can_sum(self, mover: Mover) -> Bool { @can_set_out(mover) and @charge == 0 }

spec fn Exact.can_set_out(self, mover: Mover) -> Bool {
  @is_in_window(mover) and @volts.abs() <= @peak
}

pub spec fn feeds_of(mover: Mover, feeds: [Feed]) -> [Feed] {
  (start, end) = (mover.feeds.start, mover.feeds.end)
  if start <= end <= feeds.size { feeds[start..end] } else { [] }
}

pub spec fn fed(feeds: [Feed], levels: [Exact]) -> Int {
  feeds.sum(feed => feed.gain * (levels.get(feed.source)?.volts else 0))
}

// Every mover that integrates advances from the same instant, and the others follow them at once.
pub spec fn next_level(
  mover: Mover,
  feeds: [Feed],
  level: Exact,
  now: [Exact],
  next: [Exact],
) -> Exact {
  if mover.is_instant {
    level.summed(mover, fed(feeds_of(mover, feeds), next))
  } else {
    level.charged(mover, fed(feeds_of(mover, feeds), now))
  }
}

// The next levels of the first `count` movers.
spec fn next_levels(movers: Movers, now: [Exact], count: Int) -> [Exact] {
  require 0 <= count <= movers.all.size, count <= now.size
  claim result.size == count

  if count == 0 { return [] }
  earlier = next_levels(movers, now, count - 1)
  earlier + [next_level(movers.all[count - 1], movers.feeds, now[count - 1], now, earlier)]
}

pub spec fn Movers.after(self, ticks: Int) -> [Exact] {
  opaque

  claim result.size == @all.size

  if ticks > 0 { return next_levels(self, @after(ticks - 1), @all.size) }
  range_list(0, @all.size).map(slot => exact(@levels.get(slot) else Level {}))
}

// The first mover is a spare that stays at zero. Those that follow their inputs at once come last,
// and each comes after its sources.
pub spec fn are_wired(movers: [Mover], feeds: [Feed]) -> Bool {
  movers.size > 0
    and movers[0] == Mover {}
    and (every slot, mover in movers {
      mover.feeds.start <= mover.feeds.end <= feeds.size and every feed in feeds_of(mover, feeds) {
        0 < feed.source < if mover.is_instant { slot } else { movers.size }
      }
    })
    and instants_come_last(movers)
}

pub spec fn instants_come_last(movers: [Mover]) -> Bool {
  every late in 0..movers.size {
    every early in 0..late {
      if movers[early].is_instant { movers[late].is_instant }
    }
  }
}

pub spec fn Exact.can_move(self, mover: Mover) -> Bool {
  if mover.is_instant { @can_sum(mover) } else { @can_charge(mover) }
}

pub spec fn Movers.can_set_out(self) -> Bool {
  are_wired(@all, @feeds)
    and @levels.size == @all.size
    and @levels[0] == Level {}
    and every slot, mover in @all { exact(@levels[slot]).can_move(mover) }
}

// Whether every mover is at its level in `end` after some ticks, and was in its window at each.
pub spec fn Movers.reach(self, ticks: Int, end: [Level]) -> Bool {
  end.size == @all.size and every slot, mover in @all {
    exact(end[slot]) == @after(ticks)[slot]
      and every tick in 1..=ticks { @after(tick)[slot].is_in_window(mover) }
  }
}

// Whether some movers feed only one another, and are in the order of their slots.
pub spec fn Movers.is_tangle(self, charged: [u32], instant: [u32]) -> Bool {
  is_tangle(@all, @feeds, charged + instant, charged.size)
}

pub spec fn is_tangle(movers: [Mover], feeds: [Feed], members: [u32], charged: Int) -> Bool {
  0 <= charged <= members.size and every at, slot in members {
    0 < slot < movers.size
      and movers[slot].is_instant == (at >= charged)
      and (every earlier in 0..at { members[earlier] < slot })
      and every feed in feeds_of(movers[slot], feeds) { members.has(feed.source) }
  }
}

// Whether `levels` has some movers as they are at a tick.
pub spec fn Movers.are_at(self, slots: [u32], tick: Int, levels: [Level]) -> Bool {
  every slot in slots {
    slot < @all.size and slot < levels.size and exact(levels[slot]) == @after(tick)[slot]
  }
}

pub spec fn Movers.are_in_windows(self, slots: [u32], tick: Int) -> Bool {
  every slot in slots {
    slot < @all.size and @after(tick)[slot].is_in_window(@all[slot])
  }
}

// Whether they stay in their windows for just so many ticks, of those that were wanted.
pub spec fn Movers.keep_in_windows(self, slots: [u32], wanted: Int, ticks: Int) -> Bool {
  (every tick in 1..=ticks { @are_in_windows(slots, tick) })
    and (ticks == wanted or (ticks < wanted and not @are_in_windows(slots, ticks + 1)))
}

pub spec fn differ_only_at(slots: [u32], before: [Level], after: [Level]) -> Bool {
  after.size == before.size
    and every slot, level in after { level == before[slot] or slots.any(moved => moved == slot) }
}

// A lone mover, some ticks later.
pub spec fn Exact.ramped(self, mover: Mover, ticks: Int) -> Exact {
  if ticks <= 0 { self } else { @ramped(mover, ticks - 1).charged(mover, 0) }
}

pub spec data Trio { lead: Exact, trail: Exact, contact: Exact }

pub spec fn trio(body: Body) -> Trio {
  Trio { lead: exact(body.lead), trail: exact(body.trail), contact: exact(body.contact) }
}

// The lead and the trail advance from the same instant, and then the contact follows them.
pub spec fn Trio.next(self, frame: Frame) -> Trio {
  lead = @lead.charged(frame.lead, @fed(frame.lead))
  trail = @trail.charged(frame.trail, @fed(frame.trail))
  fed = frame.contact.gains.lead * lead.volts + frame.contact.gains.trail * trail.volts
  Trio { lead, trail, contact: @contact.summed(frame.contact, fed) }
}

pub spec fn Trio.fed(self, mover: Mover) -> Int {
  gains = mover.gains
  gains.lead * @lead.volts + gains.trail * @trail.volts + gains.contact * @contact.volts
}

pub spec fn Trio.after(self, frame: Frame, ticks: Int) -> Trio {
  if ticks <= 0 { self } else { @after(frame, ticks - 1).next(frame) }
}

pub spec fn Trio.is_in_windows(self, frame: Frame) -> Bool {
  @lead.is_in_window(frame.lead)
    and @trail.is_in_window(frame.trail)
    and @contact.is_in_window(frame.contact)
}

pub spec fn Trio.can_set_out(self, frame: Frame) -> Bool {
  @lead.can_charge(frame.lead)
    and @trail.can_charge(frame.trail)
    and @contact.can_sum(frame.contact)
}

// Whether a body is at `end` after some ticks, and was in its windows at every one.
pub spec fn Trio.reaches(self, frame: Frame, ticks: Int, end: Trio) -> Bool {
  ticks >= 0
    and end == @after(frame, ticks)
    and every tick in 1..=ticks { @after(frame, tick).is_in_windows(frame) }
}

// Whether it also stopped only at `most` ticks, or where it was about to leave a window.
pub spec fn Trio.goes_as_far(self, frame: Frame, most: Int, ticks: Int, end: Trio) -> Bool {
  @reaches(frame, ticks, end)
    and (ticks == most or (ticks < most and not end.next(frame).is_in_windows(frame)))
}
