// A trial run: a patch, its players' controls and a length. Running one always gives the same
// result.
import parallel
import ./coaster { Coaster }
import ./controls { Controls }
import ./fixed { Scale }
import ./islands { Island, Islands }
import ./machine { Machine }
import ./output { Output, Swing }
import ./patch { Patch }
import ./wiring { Wiring }

pub type Trial {
  pub readonly written: Patch,
  pub readonly last_tick: Size,
  pub readonly wired: Wiring,
  pub readonly split: Islands,
  pub readonly script: Controls,
}

// Fails if the patch has a loop with no delay in it.
pub fn Trial.new(take written: Patch, take script: Controls, last_tick: Size) -> Trial {
  wired = Wiring(written)
  split = islands.split(wired)
  Trial { written, last_tick, wired, split, script }
}

pub fn Trial.with_scales(self, scales: [Scale]) -> Trial {
  require scales.size == @written.parts.size

  var written = @written
  for at, scale in scales { written.parts[at].scale = scale }

  Trial(written, @script, @last_tick) catch _ { panic("scales can't add a loop") }
}

// Shows `watch` each tick as it settles, and returns each part's output as the last tick left it.
pub fn Trial.run<E>(
  self,
  rail: Swing = fixed.rail,
  watch: fn(Machine, Size) fails E,
) -> List<Output> {
  var running = Machine(@wired, @script, rail)
  running.run(@last_tick, watch)
  copy running.outputs[..@written.parts.size]
}

pub fn Trial.start(self, island: Island, rail: Swing = fixed.rail) -> Coaster {
  Coaster(Machine(island.wired, @script, rail), @last_tick)
}

pub fn Trial.final_outputs(self, rail: Swing = fixed.rail) -> List<Output> {
  @gather(parallel.map(@split.all, island => @island_outputs(island, rail)))
}

fn Trial.island_outputs(self, island: Island, rail: Swing) -> List<Output> {
  var running = @start(island, rail)
  running.go_to(@last_tick)
  running.outputs()
}

// Puts each island's outputs back in the patch's order.
pub fn Trial.gather(self, by_island: [List<Output>]) -> List<Output> {
  @split.homes.map(home => by_island[home.island][home.part])
}

pub data Overload { part: Size, first_tick: Size }

pub fn Trial.overloads(self) -> List<Overload> { overloads(@final_outputs()) }

// The overloads of just those islands that have a changed part. The rest aren't run.
pub fn Trial.overloads_of_changed(self, is_changed: pure fn(u32) -> Bool) -> List<Overload> {
  overloads(@gather(parallel.map(@split.all, island => {
    if island.parts.any(is_changed) { return @island_outputs(island, fixed.rail) }
    List.filled(island.parts.size, Output(fixed.rail))
  })))
}

// Returns the overloads, earliest first, since an early one is often the cause of the rest.
pub fn overloads(outputs: [Output]) -> List<Overload> {
  // Every lamp that's lit is listed with its tick, and nothing else is.
  claim every part, lamp in outputs {
    if lamp.first_overload is some(first_tick) { result.has(Overload { part, first_tick }) }
  }

  claim every listed in result {
    listed.part < outputs.size and outputs[listed.part].first_overload == listed.first_tick
  }

  var found = List<Overload>()
  for part, lamp in outputs {
    if lamp.first_overload is some(first_tick) { found.push(Overload { part, first_tick }) }
  }

  found.sort_by(overload => overload.first_tick)
  found
}
