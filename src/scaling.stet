// The search for scalings, which keep every voltage of a trial run in range. `advise` is the whole
// of it, and the rest of this file is its steps, in order.
import parallel
import ./fixed { Scale, max_scale, rail }
import ./output { Swing }
import ./survey { Survey }
import ./trial { Overload, Trial }

// A part that needs a new scale gets some room to spare, since the next game won't be just the
// same.
const comfortable_peak = 90 * fixed.one

// In one search, these parts outgrew even the smallest scale.
pub data Runaway { overloads: List<Overload> }

pub type Advice = cured(Survey) | hopeless(Runaway)

// Searches by the peaks, and failing that by halving, and then gives the new scales some room.
pub fn advise(written: Survey, take head_start: HeadStart? = none) -> Advice {
  proved require written.rail == fixed.rail
  proved require if head_start is some(early) { early.is_for(written.run) }

  // A cure has no overload, and differs in nothing but its scales.
  claim if result is :cured(cured) { cured.cures(written.run) }

  // There's always one if halving what overloads would do.
  claim if result is :hopeless(_) { written.run.defies_halving() }

  first = if take head_start is some(early) { take early.advice } else { by_peaks(written.run) }
  match take or_by_halving(first, written) {
    :cured(cured) => :cured(with_room(cured, written.run))
    :hopeless(runaway) => :hopeless(runaway)
  }
}

// The first search doesn't need the run as it's written, so another core can make it meanwhile.
pub type HeadStart { advice: Advice? }

pub fn HeadStart.new(run: Trial) -> HeadStart {
  claim result.is_for(run)

  HeadStart { advice: by_peaks(run) }
}

pub spec fn HeadStart.is_for(self, run: Trial) -> Bool {
  if @advice is some(:cured(cured)) { cured.cures(run) } else { true }
}

// The first search goes by the peaks of the game with no rails. It returns none if every part fits
// its scale there.
fn by_peaks(run: Trial) -> Advice? {
  claim if result is some(:cured(cured)) { cured.cures(run) }

  first = first_try(run) catch runaway { return :hopeless(runaway) }
  Advice.cured(cure(try first) catch runaway { return :hopeless(runaway) })
}

// Runs the trial with the scales that its peaks seem to need. Returns none if it has those already.
fn first_try(run: Trial) -> Survey? {
  claim if succeeds and result is some(tried) { tried.is_try_of(run) }

  (lifted, ahead) = parallel.both_complete(() => lift(run), () => try_ahead(run))
  too_large = lifted.overloads()
  if not too_large.is_empty() { fail Runaway { overloads: too_large } }

  scales = try new_scales(run, lifted)
  (ahead else lifted).rescaled(scales)
}

// Once one voltage is cut short, the rest of the run is some other game. So the peaks are measured
// with the rails lifted. The patch keeps its own scales, since other rounding could tip a
// comparator and make it another game too.
fn lift(take run: Trial) -> Survey { Survey(run, fixed.max_value) }

fn new_scales(run: Trial, lifted: Survey) -> List<Scale>? {
  parts = run.written.parts
  scales = List.filled_by(parts.size, at => {
    scale_for(lifted.outputs[at].peak << parts[at].scale, parts[at].scale)
  })

  if scales == parts.map(part => part.scale) { none } else { scales }
}

// The scale for a part whose value reaches `peak`, in the game's units.
fn scale_for(peak: Swing, current: Scale) -> Scale {
  // The peak fits, and a scale that already worked is left alone.
  claim peak <= rail * (1 << result)
  claim if peak <= rail * (1 << current) { result == current }

  // A new scale doesn't waste the range: the peak is still above 45 V.
  claim if result != current { peak > 45 * fixed.one * (1 << result) }

  if peak <= rail << current { return current }
  var scale = current
  while scale < max_scale and peak > comfortable_peak << scale { scale += 1 }

  scale
}

// A patch with so few islands leaves a core idle.
const few_islands = 2

// A long game has usually shown how far its parts go by an eighth of the way through. So an idle
// core can try those scales early. Its survey is only used for the islands that it guessed right.
fn try_ahead(run: Trial) -> Survey? {
  claim if result is some(tried) { tried.is_try_of(run) }

  if run.split.all.size > few_islands or run.last_tick < 8 * survey.stretch_ticks { return none }
  scales = try new_scales(run, lift(run.cut_short(run.last_tick / 8)))
  Survey(run.with_scales(scales))
}

// The game with no rails may run away where one with other scales doesn't. So unless the first
// search found a cure, the second starts again from the patch as it's written. If both fail, the
// first says why.
fn or_by_halving(take first: Advice?, written: Survey) -> Advice {
  proved require written.rail == fixed.rail
  proved require if first is some(:cured(cured)) { cured.cures(written.run) }
  claim if result is :cured(cured) { cured.cures(written.run) }
  claim if result is :hopeless(_) { written.run.defies_halving() }

  if first is some(:cured(cured)) { return :cured(cured) }
  Advice.cured(cure(written) catch runaway { return first else :hopeless(runaway) })
}

// Halves the scale of every part that overloads, and runs again, until none does. Even a first try
// can need this, since a scaled part rounds differently, which can tip another over its rail.
fn cure(take first: Survey) -> Survey {
  proved require first.rail == fixed.rail

  // With these scales, and no other change, a run that takes every tick has no overload.
  claim if succeeds { result.cures(first.run) }

  // It only gives up if no number of rounds would do.
  claim if fails { first.run.defies_halving() }

  spec start = first.run
  var tried = first
  loop {
    invariant if tried.run.defies_halving() { start.defies_halving() }

    remaining = tried.overloads()
    if remaining.is_empty() { return tried }

    var scales = tried.run.written.parts.map(part => part.scale)
    stuck = remaining.filter(overload => scales[overload.part] == max_scale)
    if not stuck.is_empty() {
      prove tried.run.halved_scales() is none
      proof halving_goes_on(tried.run)
      fail Runaway { overloads: stuck }
    }

    for at, output in tried.outputs {
      invariant scales.size == tried.outputs.size and every part, scale in scales {
        scale
          == tried.run.written.parts[part].scale + Int(part < at and tried.run.overloads_part(part))
      }

      if output.first_overload is not none { scales[at] += 1 }
    }

    prove tried.run.halved_scales() == scales
    proof halving_goes_on(tried.run)
    tried = tried.rescaled(scales)
  }
}

// A run that overloads defies halving if it has no next round, or if that round does.
proof fn halving_goes_on(run: Trial) {
  require not run.has_overloads([])
  claim if run.halved_scales() is some(scales) {
    if run.with_scales(scales).defies_halving() { run.defies_halving() }
  } else {
    run.defies_halving()
  }
}

// Halving stops as soon as a part fits. So this halves again the parts that have new scales and
// peak above 90 V, for as long as that brings back no overload. It halves them all together, so
// that the order of the patch's lines makes no difference.
fn with_room(take cured: Survey, run: Trial) -> Survey {
  proved require cured.cures(run)
  claim result.cures(run)

  var best = cured
  loop {
    had = best.run.written.parts.map(part => part.scale)
    scales = List.filled_by(had.size, at => {
      is_crowded =
        had[at] != run.written.parts[at].scale and best.outputs[at].peak > comfortable_peak
      Scale(if is_crowded and had[at] < max_scale { had[at] + 1 } else { had[at] })
    })

    if scales == had { return best }
    tried = best.rescaled(scales)
    if not tried.overloads().is_empty() { return best }
    best = tried
  }
}
