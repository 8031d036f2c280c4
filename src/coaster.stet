// Runs a machine quickly. It takes a whole tick only where something may switch, and coasts along a
// course in between.
import ./beam { turn_ticks }
import ./course { Course }
import ./machine { Machine }
import ./mover { Wave }
import ./output { Volts }

// A plan costs about as much as this many whole ticks.
const shortest_useful_course = 3
const longest_pause = 64

pub type Coaster {
  pub readonly tick: Size,  // the last that has settled
  last_tick: Size,
  pub readonly machine: Machine,  // as it was when the course began
  course: Course,

  // While a patch keeps switching, plans are made less and less often.
  pause: Size = 0,
  next_plan: Size,
}

// Takes a machine that's ready for a tick, and settles it.
pub fn Coaster.new(take machine: Machine, tick: Size, last_tick: Size) -> Coaster {
  var settled = machine
  settled.settle(tick)
  course = Course(settled.wiring)
  Coaster { tick, last_tick, machine: settled, course, next_plan: tick }
}

pub fn Coaster.go_to(edit self, tick: Size) {
  require tick <= @last_tick
  claim never allocates

  while @tick < tick {
    if @course.travelled == @course.length {
      @step()
    } else {
      @tick += @course.follow(min(tick - @tick, @course.stride()))
    }
  }
}

// Goes to a later tick of the same turn of the beam, and records some parts on the way. Their waves
// have to hold their present voltages for the rest of the turn.
pub fn Coaster.watch_to(edit self, tick: Size, parts: [u32], edit waves: [Wave]) {
  require tick <= @last_tick, parts.size == waves.size
  claim never allocates

  while @tick < tick {
    phase = (@tick + 1) % turn_ticks
    if @course.travelled == @course.length {
      @step()
      for at, part in parts { waves[at][phase..].fill(i32(@volts(part))) }
    } else {
      @tick += @course.follow_watched(tick - @tick, parts, edit waves, phase)
    }
  }
}

// Takes one whole tick, and plans what follows.
fn Coaster.step(edit self) {
  if @tick == @next_plan + @course.travelled {
    was_useful = @course.travelled >= shortest_useful_course
    @pause = if was_useful { 0 } else { min(2 * @pause + 1, longest_pause) }
    @next_plan = @tick + 1 + @pause / 2
    @course.land(edit @machine, @tick)
  }

  @machine.advance()
  @tick += 1
  @machine.settle(@tick)
  if @tick == @next_plan { @course.plan(@machine, @tick, @last_tick - @tick) }
}

pub inline fn Coaster.volts(self, part: Size) -> Volts {
  @course.volts(part) else @machine.outputs[part].volts
}

// Ends the course, and brings `machine` up to date.
pub fn Coaster.land(edit self) {
  @course.land(edit @machine, @tick)
  @next_plan = @tick
}
