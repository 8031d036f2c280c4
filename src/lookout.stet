// Replays a run, and tallies each check's test at every tick of its window. The stretches between
// the run's marks are replayed on separate cores, a turn of the beam at a time.
import parallel
import ./beam { turn_ticks }
import ./checks { Check, Test }
import ./coaster { Coaster }
import ./fixed
import ./mover { Wave }
import ./survey { Survey }
import ./tally { Tally }
import ./trial { Trial }

// The stretches are shared out in this many batches at most.
const most_batches = 16

// Returns a tally for each check. It's none if the run ends before that check's window begins.
pub fn tallies(shown: Survey, all: [Check]) -> List<Tally?> {
  if all.is_empty() { return [] }
  stretches = shown.run.last_tick / survey.mark_spacing(shown.run) + 1
  parallel.fold(
    stretches,
    most_batches,
    List<Tally?>.filled(all.size, none),
    (edit so_far, stretch) => {
      for done in replay(shown, all, stretch) { add(edit so_far[done.check], done.counted) }
    },
    (edit so_far, take later) => {
      for at, entry in later {
        if entry is some(counted) { add(edit so_far[at], counted) }
      }
    },
  )
}

fn add(edit so_far: Tally?, later: Tally) {
  if edit so_far is some(earlier) { earlier.join(later) } else { so_far = later }
}

// A term of a test: a gain in the game's units for each volt, and where its part's wave is.
data Lead { gain: Int, island: u32, wave: Size }

// Follows one check through one stretch, up to the tick `end`. The test is on while its leads and
// its constant add up to more than zero.
data Lookout { check: Size, leads: List<Lead>, constant: i128, end: Size, counted: Tally }

// An island that's being replayed, with the latest turn's wave from each of the parts that are
// read.
data Probe { running: Coaster?, parts: List<u32>, waves: List<Wave>, extremes: List<Extremes> }

// A wave's lowest and highest voltages.
data Extremes { low: i32 = 0, high: i32 = 0 }

// A stretch has the ticks after its mark, through the next mark's. So it can always look at the
// tick before, to tell whether a test has changed. The first has tick 0 too.
fn replay(shown: Survey, all: [Check], stretch: Size) -> List<Lookout> {
  (run, spacing) = (shown.run, survey.mark_spacing(shown.run))
  mark = stretch * spacing
  (first, last) = (if mark == 0 { 0 } else { mark + 1 }, min(mark + spacing, run.last_tick))
  var taps = List.filled(run.split.all.size, Map<u32, Size>()), waiting = List<Lookout>()
  for at, check in all {
    (start, end) = (max(check.window.first, first), min(check.window.last else last, last) + 1)
    if start >= end { continue }
    (leads, constant) = connect(run, check.test, edit taps)
    waiting.push(Lookout { check: at, leads, constant, end, counted: Tally(start, false) })
  }

  from = shown.bookmark(mark)
  var probes = List.filled_by(taps.size, island => Probe {
    running: if taps[island].is_empty() { none } else { shown.resume(from, island) },
    parts: taps[island].keys(),
    waves: List.filled(taps[island].size, [i32(0); turn_ticks]),
    extremes: List.filled(taps[island].size, Extremes {}),
  })

  sweep(waiting, edit probes, last)
}

// `taps` has each island's parts that are read, with the positions of their waves.
fn connect(run: Trial, test: Test, edit taps: [Map<u32, Size>]) -> (List<Lead>, i128) {
  var leads = List<Lead>(), constant: i128 = 0
  for term in test.greater.terms + test.lesser.terms.map(term => term.negated()) {
    if term.part is some(part) {
      home = run.split.homes[part]
      next = taps[home.island].size
      wave = taps[home.island].get_or_insert(home.part, next)
      gain = term.gain * (1 << run.written.parts[part].scale)
      leads.push(Lead { gain, island: home.island, wave })
    } else {
      constant += i128(term.gain) * fixed.one
    }
  }

  (leads, constant)
}

// Shows each lookout the turns that it needs, and coasts past those that none of them does.
fn sweep(take lookouts: List<Lookout>, edit probes: [Probe], last_tick: Size) -> List<Lookout> {
  lookouts.sort_by(lookout => lookout.first_turn())
  var open = List<Size>(), next: Size = 0, turn: Size = 0
  while not open.is_empty() or next < lookouts.size {
    turn = if open.is_empty() { lookouts[next].first_turn() } else { turn + turn_ticks }
    while next < lookouts.size and lookouts[next].first_turn() == turn {
      open.push(next)
      next += 1
    }

    for edit probe in probes { probe.record(turn, min(turn + turn_ticks - 1, last_tick)) }
    for at in open { lookouts[at].look(probes, turn) }
    open.retain(at => lookouts[at].counted.end < lookouts[at].end)
  }

  lookouts
}

// The start of the turn that has the tick before its first, if there is such a tick.
fn Lookout.first_turn(self) -> Size { max(@counted.start - 1, 0).round_down(turn_ticks) }

fn Probe.record(edit self, turn: Size, last_tick: Size) {
  claim never allocates

  if edit @running is some(replayed) {
    replayed.go_to(turn)
    for at, part in @parts { @waves[at].fill(i32(replayed.volts(part))) }
    replayed.watch_to(last_tick, @parts, edit @waves)
    for at, wave in @waves { @extremes[at] = extremes_of(wave) }
  }
}

fn extremes_of(wave: Wave) -> Extremes {
  var low = wave[0], high = wave[0]
  for volts in wave { (low, high) = (min(low, volts), max(high, volts)) }

  Extremes { low, high }
}

fn Lookout.look(edit self, probes: [Probe], turn: Size) {
  states = @states(probes)
  start = @counted.start
  if start > turn {
    @counted = Tally(start, (states >> (start - 1 - turn)) & 1 == 1)
  }

  end = min(turn + turn_ticks, @end)
  while @counted.end < end {
    rest = states >> (@counted.end - turn)
    is_on = rest & 1 == 1
    unchanged = (if is_on { ~rest } else { rest }).trailing_zeros()
    @counted.see(is_on, min(unchanged, end - @counted.end))
  }
}

// A bit for each tick of the turn, from the lowest up, which is set if the test is on.
fn Lookout.states(self, probes: [Probe]) -> u32 {
  claim never allocates

  // In most turns, the sum can't get near zero.
  var least = @constant, most = @constant
  for lead in @leads {
    its = probes[lead.island].extremes[lead.wave]
    (one, other) = (i128(lead.gain) * its.low, i128(lead.gain) * its.high)
    (least, most) = (least + min(one, other), most + max(one, other))
  }

  if least > 0 { return u32.max_value() }
  if most <= 0 { return 0 }

  var sums = [@constant; turn_ticks], bits: u32 = 0
  for lead in @leads {
    wave = probes[lead.island].waves[lead.wave]
    for tick in 0..turn_ticks { sums[tick] += i128(lead.gain) * wave[tick] }
  }

  for tick in 0..turn_ticks { bits |= u32(Int(sums[tick] > 0)) << tick }

  bits
}
