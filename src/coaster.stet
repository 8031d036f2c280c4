// Runs a machine quickly. It takes a whole tick only where something may switch, and coasts along a
// course in between.
import ./beam { turn_ticks }
import ./course { Course }
import ./machine { Machine, State, later_is_settled, runs_join, volts_at }
import ./mover { Wave }
import ./output { Volts }

// A plan costs about as much as this many whole ticks.
const shortest_useful_course = 3
const longest_pause = 64

pub type Coaster {
  pub readonly tick: Size,  // the last that has settled
  last_tick: Size,
  pub readonly machine: Machine,  // as it was when the course began
  course: Course,

  // While a patch keeps switching, plans are made less and less often.
  pause: Size = 0,
  next_plan: Size,
}
  claim @course.leads(@machine, @tick) and @machine.is_settled(@tick - @course.travelled)
  claim @course.is_idle(@machine.wiring) or @tick == @next_plan + @course.travelled

// Where its machine would be if it had taken the course's ticks whole.
pub spec fn Coaster.state(self) -> State {
  @machine.state().later(@machine.wiring, @tick - @course.travelled, @tick)
}

// Whether it's just where taking every tick whole would have brought it from `earlier`.
pub spec fn Coaster.has_run_from(self, earlier: Coaster) -> Bool {
  @machine.wiring == earlier.machine.wiring
    and earlier.tick <= @tick
    and @state() == earlier.state().later(@machine.wiring, earlier.tick, @tick)
}

pub proof fn stretches_join(first: Coaster, middle: Coaster, last: Coaster) {
  require middle.has_run_from(first), last.has_run_from(middle)
  claim last.has_run_from(first)

  runs_join(first.state(), first.machine.wiring, first.tick, middle.tick, last.tick)
}

// Takes a machine that's ready for a tick, and settles it.
pub fn Coaster.new(take ready: Machine, tick: Size, last_tick: Size) -> Coaster {
  proved require ready.wiring.is_sound()
  claim result.tick == tick and result.machine.wiring == ready.wiring
  claim result.state() == ready.state().settled(ready.wiring, tick)

  proof machine.settling_lasts(ready.state(), ready.wiring, tick)
  var settled = ready
  settled.settle(tick)
  course = Course(settled.wiring)
  Coaster { tick, last_tick, machine: settled, course, next_plan: tick }
}

pub fn Coaster.go_to(edit self, tick: Size) {
  require tick <= @last_tick
  claim @tick == max(tick, old @tick) and @has_run_from(old self)
  claim never allocates

  while @tick < tick {
    spec before = self
    if @course.travelled == @course.length {
      @step()
    } else {
      @tick += @course.follow(min(tick - @tick, @course.stride()))
      proof runs_join(@machine.state(), @machine.wiring, @next_plan, before.tick, @tick)
    }

    proof stretches_join(old self, before, self)
  }
}

// Goes to a later tick of the same turn of the beam, and records some parts on the way. Their waves
// have to hold their present voltages for the rest of the turn.
pub fn Coaster.watch_to(edit self, tick: Size, parts: [u32], edit waves: [Wave]) {
  require tick <= @last_tick, parts.size == waves.size
  claim @tick == max(tick, old @tick) and @has_run_from(old self)
  claim never allocates

  while @tick < tick {
    spec before = self
    phase = (@tick + 1) % turn_ticks
    if @course.travelled == @course.length {
      @step()
      for at, part in parts { waves[at][phase..].fill(i32(@volts(part))) }
    } else {
      @tick += @course.follow_watched(tick - @tick, parts, edit waves, phase)
      proof runs_join(@machine.state(), @machine.wiring, @next_plan, before.tick, @tick)
    }

    proof stretches_join(old self, before, self)
  }
}

// Takes one whole tick, and plans what follows.
fn Coaster.step(edit self) {
  claim @tick == old @tick + 1 and @has_run_from(old self)

  if @tick == @next_plan + @course.travelled {
    was_useful = @course.travelled >= shortest_useful_course
    @pause = if was_useful { 0 } else { min(2 * @pause + 1, longest_pause) }
    @next_plan = @tick + 1 + @pause / 2
    @course.land(edit @machine, @tick)
  }

  @machine.advance()
  @tick += 1
  proof machine.settling_lasts(@machine.state(), @machine.wiring, @tick)
  @machine.settle(@tick)
  if @tick == @next_plan { @course.plan(@machine, @tick, @last_tick - @tick) }
}

pub inline fn Coaster.volts(self, part: Size) -> Volts {
  claim result == volts_at(@state().outputs, part)

  proof if part < @machine.outputs.size { course.volts_are_true(@course, @machine, @tick, part) }
  @course.volts(part) else @machine.outputs[part].volts
}

// Goes to a tick, ends the course there, and brings `machine` up to date.
pub fn Coaster.land_at(edit self, tick: Size) {
  claim @tick == max(tick, old @tick) and @has_run_from(old self) and @machine.state() == @state()

  @go_to(tick)
  proof later_is_settled(@machine.state(), @machine.wiring, @tick - @course.travelled, @tick)
  @course.land(edit @machine, @tick)
  @next_plan = @tick
}
