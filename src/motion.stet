// What movers have to do, a tick at a time and with exact arithmetic. Nothing here runs. The loops
// that move them are proved to do this, and a course is proved to make it what the machine does.
import ./mover { Body, Frame, Level, Mover }

// A level, with no limit on its numbers.
pub spec data Exact { charge: Int, volts: Int, peak: Int }

pub spec fn exact(level: Level) -> Exact {
  Exact { charge: level.charge, volts: level.volts, peak: level.peak }
}

// A sum has 64 bits of fraction.
pub spec fn whole(sum: Int) -> Int { sum >> 64 }

// These two take the total of each feed's gain times its voltage.
pub spec fn Exact.charged(self, mover: Mover, fed: Int) -> Exact {
  charge = @charge + mover.bias + fed * (1 << 17)
  Exact { charge, volts: whole(charge), peak: max(@peak, whole(charge).abs()) }
}

pub spec fn Exact.summed(self, mover: Mover, fed: Int) -> Exact {
  volts = whole(mover.bias + fed * (1 << 22))
  Exact { charge: 0, volts, peak: max(@peak, volts.abs()) }
}

pub spec fn Exact.is_in_window(self, mover: Mover) -> Bool { mover.low <= @volts <= mover.high }

// What's true of a mover that integrates, whenever it sets out. Its charge has only the bits that
// the machine's would.
pub spec fn Exact.can_charge(self, mover: Mover) -> Bool {
  @can_set_out(mover)
    and @volts == whole(@charge)
    and @charge % (1 << 17) == 0
    and mover.bias % (1 << 17) == 0
}

pub spec fn Exact.can_sum(self, mover: Mover) -> Bool { @can_set_out(mover) and @charge == 0 }

spec fn Exact.can_set_out(self, mover: Mover) -> Bool {
  @is_in_window(mover) and @volts.abs() <= @peak
}

// A lone mover, some ticks later.
pub spec fn Exact.ramped(self, mover: Mover, ticks: Int) -> Exact {
  if ticks <= 0 { self } else { @ramped(mover, ticks - 1).charged(mover, 0) }
}

pub spec data Trio { lead: Exact, trail: Exact, contact: Exact }

pub spec fn trio(body: Body) -> Trio {
  Trio { lead: exact(body.lead), trail: exact(body.trail), contact: exact(body.contact) }
}

// The lead and the trail advance from the same instant, and then the contact follows them.
pub spec fn Trio.next(self, frame: Frame) -> Trio {
  lead = @lead.charged(frame.lead, @fed(frame.lead))
  trail = @trail.charged(frame.trail, @fed(frame.trail))
  fed = frame.contact.gains.lead * lead.volts + frame.contact.gains.trail * trail.volts
  Trio { lead, trail, contact: @contact.summed(frame.contact, fed) }
}

pub spec fn Trio.fed(self, mover: Mover) -> Int {
  gains = mover.gains
  gains.lead * @lead.volts + gains.trail * @trail.volts + gains.contact * @contact.volts
}

pub spec fn Trio.after(self, frame: Frame, ticks: Int) -> Trio {
  if ticks <= 0 { self } else { @after(frame, ticks - 1).next(frame) }
}

pub spec fn Trio.is_in_windows(self, frame: Frame) -> Bool {
  @lead.is_in_window(frame.lead)
    and @trail.is_in_window(frame.trail)
    and @contact.is_in_window(frame.contact)
}

pub spec fn Trio.can_set_out(self, frame: Frame) -> Bool {
  @lead.can_charge(frame.lead)
    and @trail.can_charge(frame.trail)
    and @contact.can_sum(frame.contact)
}

// Whether a body is at `end` after some ticks, and was in its windows at every one.
pub spec fn Trio.reaches(self, frame: Frame, ticks: Int, end: Trio) -> Bool {
  ticks >= 0
    and end == @after(frame, ticks)
    and every tick in 1..=ticks { @after(frame, tick).is_in_windows(frame) }
}

// Whether it also stopped only at `most` ticks, or where it was about to leave a window.
pub spec fn Trio.goes_as_far(self, frame: Frame, most: Int, ticks: Int, end: Trio) -> Bool {
  @reaches(frame, ticks, end)
    and (ticks == most or (ticks < most and not end.next(frame).is_in_windows(frame)))
}

pub proof fn legs_join(
  frame: Frame,
  start: Trio,
  first: Int,
  middle: Trio,
  second: Int,
  end: Trio,
) {
  require start.reaches(frame, first, middle), middle.reaches(frame, second, end)
  claim start.reaches(frame, first + second, end)
  claim if start.can_set_out(frame) { end.can_set_out(frame) }

  prove every tick in 0..=second {
    middle.after(frame, tick) == start.after(frame, first + tick)
  }

  prove every tick in first + 1..=first + second {
    start.after(frame, tick) == middle.after(frame, tick - first)
  }

  if start.can_set_out(frame) {
    prove every tick in 0..=first + second { start.after(frame, tick).can_set_out(frame) }
  }
}

pub proof fn goes_on(frame: Frame, start: Trio, ticks: Int) {
  spec now = start.after(frame, ticks)

  require start.reaches(frame, ticks, now), now.next(frame).is_in_windows(frame)

  claim start.reaches(frame, ticks + 1, now.next(frame))
  claim if now.can_set_out(frame) { now.next(frame).can_set_out(frame) }
}

pub proof fn ramps_straight(start: Exact, mover: Mover, ticks: Int) {
  require start.can_charge(mover), ticks >= 0
  decreases ticks

  spec end = start.ramped(mover, ticks)
  claim end.charge == start.charge + mover.bias * ticks and end.volts == whole(end.charge)
  claim end.peak == max(start.peak, end.volts.abs())

  if ticks > 0 { ramps_straight(start, mover, ticks - 1) }
}
