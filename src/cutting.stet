// Cuts an island's wiring out of a whole patch's. It's a part of wiring.stet because only that
// module can build a Wiring.
part of wiring

// The whole patch's position for one of a piece's sources, given those of the piece's parts.
pub spec fn whole_part(parts: [u32], whole: Wiring, source: Int) -> Int {
  if 0 <= source < parts.size { Int(parts[source]) } else { whole.steps.size }
}

pub spec fn Wiring.copies_cords(
  self,
  mine: Junction,
  whole: Wiring,
  theirs: Junction,
  parts: [u32],
) -> Bool {
  (cords, originals) = (@cords_in(mine), whole.cords_in(theirs))
  mine.start <= mine.end <= @cords.size
    and cords.size == originals.size
    and every at, cord in cords {
      cord.gain == originals[at].gain
        and cord.source <= parts.size
        and whole_part(parts, whole, cord.source) == originals[at].source
    }
}

pub spec fn Wiring.copies_start(
  self,
  mine: Start,
  whole: Wiring,
  theirs: Start,
  parts: [u32],
) -> Bool {
  match mine {
    :preset(_) => theirs == mine
    :sum(junction) => theirs is :sum(its) and @copies_cords(junction, whole, its, parts)
  }
}

// Whether an action of a piece does what one of the whole patch's does.
pub spec fn Wiring.copies(self, mine: Action, whole: Wiring, theirs: Action, parts: [u32]) -> Bool {
  match mine {
    :knob(index, scale) => theirs is :knob(its, its_scale)
      and scale == its_scale
      and @dials.get(index) is some(dial)
      and whole.dials.get(its) == dial
    :summer(input) => theirs is :summer(its) and @copies_cords(input, whole, its, parts)
    :integrator(index) => theirs is :integrator(its)
      and @integrators.get(index) is some(copied)
      and whole.integrators.get(its) is some(original)
      and @copies_cords(copied.input, whole, original.input, parts)
      and @copies_start(copied.start, whole, original.start, parts)
      and @copies_cords(copied.reset, whole, original.reset, parts)
    :comparator(difference, high) => theirs is :comparator(its, its_high)
      and high == its_high
      and @copies_cords(difference, whole, its, parts)
    :relay(index, pulled, released) => theirs is :relay(its, its_pulled, its_released)
      and @relays.get(index) is some(copied)
      and whole.relays.get(its) is some(original)
      and copied.delay == original.delay
      and @copies_cords(copied.coil, whole, original.coil, parts)
      and @copies_cords(pulled, whole, its_pulled, parts)
      and @copies_cords(released, whole, its_released, parts)
  }
}

// `parts` gives the whole patch's position for each of a piece's parts, and `places` the reverse.
data Cutting { whole: read Wiring, parts: [u32], places: [u32] }

// Returns the wiring of just some steps, with no objects. They have to include all that they read,
// and be in a working order, which this checks.
pub fn Wiring.cut(self, steps: [Step], parts: [u32], places: [u32]) -> Wiring {
  proved require parts.size == steps.size
  claim result.is_sound() and result.steps.size == steps.size
  claim every at, part in parts { result.scales.get(at) == @scales.get(part) }
  claim every at, step in result.steps {
    step.part == at and result.copies(step.action, self, steps[at].action, parts)
  }

  cutting = Cutting { whole: self, parts, places }
  var piece = Wiring { scales: parts.map(part => @scales[part]) }
  for at, step in steps {
    invariant piece.steps.size == at and piece.has_numbered_stores()
    invariant every done, its in piece.steps {
      its.part == done
        and piece.copies(its.action, self, steps[done].action, parts)
        and piece.reads_only_before(its.action, done, parts.size)
    }

    spec before = piece
    action = piece.copy_action(cutting, step.action, at)
    piece.steps.push(Step { part: u32(at), action })
    proof stores_one_more(before, Step { part: u32(at), action }, piece)
    prove every done, its in before.steps {
      piece.copies(its.action, self, steps[done].action, parts)
        and piece.reads_only_before(its.action, done, parts.size)
    } by {
      copy_stays(before, piece, its.action, self, steps[done].action, parts)
      inputs_stay(before, piece, its.action)
    }
  }

  prove every at in 0..steps.size { piece.steps.map(step => step.part)[at] == at }
  piece
}

fn Wiring.copy_action(edit self, from: Cutting, action: Action, at: Size) -> Action {
  claim (old self).grows_to(self) and (old self).stores(result, self)
  claim @copies(result, from.whole, action, from.parts)
    and @reads_only_before(result, at, from.parts.size)

  (whole, all) = (from.whole, from.parts.size)
  match action {
    :knob(index, scale) => {
      @dials.push(whole.dials[index])
      :knob(u32(@dials.size - 1), scale)
    }
    :summer(input) => :summer(@copy_cords(from, input, at))
    :integrator(index) => {
      had = whole.integrators[index]
      (input, reset) = (@copy_cords(from, had.input, all), @copy_cords(from, had.reset, all))
      start: Start = match had.start {
        :preset(charge) => :preset(charge)
        :sum(junction) => :sum(@copy_cords(from, junction, at))
      }

      @integrators.push(Integrator { input, start, reset })
      :integrator(u32(@integrators.size - 1))
    }
    :comparator(difference, high) => :comparator(@copy_cords(from, difference, at), high)
    :relay(index, pulled, released) => {
      coil = @copy_cords(from, whole.relays[index].coil, all)
      @relays.push(Relay { ..whole.relays[index], coil })
      last = u32(@relays.size - 1)
      :relay(last, @copy_cords(from, pulled, at), @copy_cords(from, released, at))
    }
  }
}

// Each cord has to come from the reference, or from one of the piece's first `count` parts.
fn Wiring.copy_cords(edit self, from: Cutting, junction: Junction, count: Size) -> Junction {
  claim (old self).grows_to(self) and (old self).has_same_stores(self)
  claim @copies_cords(result, from.whole, junction, from.parts)
  claim every cord in @cords_in(result) { cord.source < count or cord.source == from.parts.size }

  start = u32(@cords.size)
  for cord in from.whole.cords[junction.start..junction.end] {
    @cords.push(Cord { ..cord, source: from.place(cord.source, count) })
  }

  Junction { start, end: u32(@cords.size) }
}

fn Cutting.place(self, source: u32, count: Size) -> u32 {
  claim result <= @parts.size and whole_part(@parts, @whole, result) == source
  claim result < count or result == @parts.size

  if source == @whole.steps.size { return u32(@parts.size) }
  place = @places[source]
  if place >= count or @parts[place] != source {
    panic("an island has all that it reads, in order")
  }

  place
}
