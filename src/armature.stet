// The moving part of a slow relay.
import ./patch { Delay }

pub data Armature {
  is_pulled: Bool = false,
  travel: Size = 0,  // for how many ticks in a row the coil has asked for the other position
}

// Returns the armature one tick later. If the coil changes back too soon, it springs back.
pub fn Armature.after_tick(self, is_coil_on: Bool, delay: Delay) -> Armature {
  if is_coil_on == @is_pulled or @travel + 1 >= delay { return Armature { is_pulled: is_coil_on } }
  Armature { is_pulled: @is_pulled, travel: @travel + 1 }
}

// Returns the armature some ticks later, if its coil stays as it is and it doesn't get to move.
pub fn Armature.after_waiting(self, is_coil_on: Bool, ticks: Size) -> Armature {
  travel = if is_coil_on == @is_pulled { 0 } else { @travel + ticks }
  Armature { is_pulled: @is_pulled, travel }
}

// The armature after a whole history of its coil, which has an item for each tick.
pub spec fn after_history(coil: [Bool], delay: Delay) -> Armature {
  claim result.travel < delay and result.travel <= coil.size
  claim every tick in coil.size - result.travel..coil.size { coil[tick] != result.is_pulled }
  claim result.travel == coil.size or coil[coil.size - result.travel - 1] == result.is_pulled

  last = coil.last() else return Armature {}
  after_history(coil[..coil.size - 1], delay).after_tick(last, delay)
}

// A relay moves when, and only when, its coil has asked for that throughout its delay.
pub proof fn moves_after_its_whole_delay(coil: [Bool], delay: Delay) {
  require coil.size > 0

  spec was_pulled = after_history(coil[..coil.size - 1], delay).is_pulled
  claim (after_history(coil, delay).is_pulled != was_pulled)
    == (coil.size >= delay
      and every tick in coil.size - delay..coil.size { coil[tick] != was_pulled })
}
