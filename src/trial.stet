// A trial run: a patch, its players' controls and a length. Running one always gives the same
// result.
import ./controls { Controls }
import ./fixed { Scale }
import ./islands { Islands }
import ./machine { Machine, state_at }
import ./output { Output, Swing }
import ./patch { Part, Patch }
import ./wiring { Wiring }

pub type Trial {
  pub readonly written: Patch,
  pub readonly last_tick: Size,
  pub readonly wired: Wiring,
  pub readonly split: Islands,
  pub readonly script: Controls,
}
  claim @wired.has_equations_of(@written.parts)
  claim @wired.is_sound() and @wired.steps.size == @written.parts.size and @split.make_up(@wired)

// Each part's output at the end, if every tick of the whole patch is taken.
pub spec fn Trial.true_outputs(self, rail: Swing) -> [Output] {
  state_at(@wired, @script, rail, @last_tick).outputs
}

// Fails if the patch has a loop with no delay in it.
pub fn Trial.new(take written: Patch, take script: Controls, last_tick: Size) -> Trial {
  wired = Wiring(written)
  split = islands.split(wired)
  Trial { written, last_tick, wired, split, script }
}

// Whether two trials differ in nothing but their parts' scales.
pub spec fn Trial.is_rescaling_of(self, other: Trial) -> Bool {
  @last_tick == other.last_tick
    and identical(@script, other.script)
    and @written.objects == other.written.objects
    and @written.parts.size == other.written.parts.size
    and every at, part in @written.parts {
      part == Part { ..other.written.parts[at], scale: part.scale }
    }
}

pub fn Trial.with_scales(self, scales: [Scale]) -> Trial {
  require scales.size == @written.parts.size
  claim result.is_rescaling_of(self)
  claim every at, scale in scales { result.written.parts[at].scale == scale }

  var written = copy @written
  for at, scale in scales { written.parts[at].scale = scale }

  Trial(written, copy @script, @last_tick) catch _ { panic("scales can't add a loop") }
}

pub fn Trial.cut_short(self, last_tick: Size) -> Trial { Trial { ..self, last_tick } }

// Shows `watch` each tick as it settles, and returns each part's output as the last tick left it.
// This takes every tick whole, so it's slow. It defines what a survey and a recording have to give.
pub fn Trial.run<E>(
  self,
  rail: Swing = fixed.rail,
  watch: fn(Machine, Size) fails E,
) -> List<Output> {
  var running = Machine(@wired, @script, rail)
  running.run(@last_tick, watch)
  copy running.outputs[..@written.parts.size]
}

pub data Overload { part: Size, first_tick: Size }

// Whether these are just the parts that overload between the real rails, with their first ticks.
pub spec fn Trial.has_overloads(self, listed: [Overload]) -> Bool {
  lamps = @true_outputs(fixed.rail)
  (every overload in listed {
    overload.part < @written.parts.size
      and lamps.get(overload.part)?.first_overload == overload.first_tick
  })
    and every part in 0..@written.parts.size {
      if lamps.get(part)?.first_overload is some(first_tick) {
        listed.has(Overload { part, first_tick })
      }
    }
}

pub spec fn Trial.overloads_part(self, part: Int) -> Bool {
  @true_outputs(fixed.rail).get(part)?.first_overload is not none
}

// The scales once each part that overloads has had its own halved. There are none if such a part is
// already at 1/1024.
pub spec fn Trial.halved_scales(self) -> List<Scale>? {
  parts = @written.parts
  if any at, part in parts { @overloads_part(at) and part.scale == fixed.max_scale } { return none }
  List.filled_by(parts.size, at => Scale(parts[at].scale + Int(@overloads_part(at))))
}

// Whether there's no overload once what overloads has been halved, in this many rounds or fewer.
pub spec fn Trial.is_cured_by_halving(self, rounds: Size) -> Bool {
  decreases rounds

  if @has_overloads([]) { return true }
  scales = @halved_scales() else return false
  rounds > 0 and @with_scales(scales).is_cured_by_halving(rounds - 1)
}

// Whether no number of rounds would do.
pub spec fn Trial.defies_halving(self) -> Bool {
  every rounds: Size { not @is_cured_by_halving(rounds) }
}

// Returns the overloads, earliest first, since an early one is often the cause of the rest.
pub fn overloads(outputs: [Output]) -> List<Overload> {
  // Every lamp that's lit is listed with its tick, and nothing else is.
  claim every part, lamp in outputs {
    if lamp.first_overload is some(first_tick) { result.has(Overload { part, first_tick }) }
  }

  claim every listed in result {
    listed.part < outputs.size and outputs[listed.part].first_overload == listed.first_tick
  }

  claim every at in 1..result.size { result[at - 1].first_tick <= result[at].first_tick }

  var found = List<Overload>()
  for part, lamp in outputs {
    if lamp.first_overload is some(first_tick) { found.push(Overload { part, first_tick }) }
  }

  found.sort_by(overload => overload.first_tick)
  found
}
