// A trial that has been run once, with nobody watching. Besides its meters it keeps some marks,
// from which the run can be taken up again. So its pictures and trace can be made in separate
// stretches, each on any core.
import parallel
import ./beam { turn_ticks }
import ./coaster { Coaster }
import ./fixed { Scale }
import ./islands { Island }
import ./machine { Machine, Mark, state_at }
import ./output { Output, Swing, are_clear }
import ./trial { Overload, Trial }

// Marks are a multiple of this far apart, which is a little over three seconds.
pub const stretch_ticks = 820 * turn_ticks

// A long run or a huge patch has its marks further apart, so that they take little memory.
const most_marks = 256
const most_marked_parts = 1 << 20

// How one island's run went, between some rails.
data Log { rail: Swing, outputs: List<Output>, marks: List<Mark> }

// Whether a log will do for an island's run between these rails.
spec fn Log.is_of(self, run: Trial, island: Island, rail: Swing) -> Bool {
  @outputs == state_at(island.wired, run.script, @rail, run.last_tick).outputs
    and (@rail == rail or are_clear(@outputs, rail))
}

spec fn are_logs_of(logs: [Log], run: Trial, rail: Swing) -> Bool {
  logs.size == run.split.all.size
    and every at, log in logs { log.is_of(run, run.split.all[at], rail) }
}

pub type Survey {
  pub readonly run: Trial,
  pub readonly rail: Swing,
  pub readonly outputs: List<Output>,  // each part's, as the last tick left it
  logs: List<Log>,
}
  // Every voltage, peak and lamp is what taking every tick of the whole patch gives.
  claim @outputs.size == @run.written.parts.size
  claim every part, output in @outputs {
    @run.true_outputs(@rail).get(part) is some(its) and output.reads_as(its)
  }
  claim are_logs_of(@logs, @run, @rail)

// The state of each island at one tick.
pub data Bookmark { tick: Size, marks: List<Mark> }

pub fn Survey.new(take run: Trial, rail: Swing = fixed.rail) -> Survey {
  claim identical(result.run, run) and result.rail == rail

  logs = parallel.map(run.split.all, island => log_of(run, island, rail))
  of_logs(run, rail, logs)
}

// Surveys the same trial with other scales, between the real rails. An island isn't run again if
// its wiring is the same and it has already kept within those.
pub fn Survey.rescaled(self, scales: [Scale]) -> Survey {
  claim result.rail == fixed.rail and result.run.is_rescaling_of(@run)
  claim identical(result.run, @run.with_scales(scales))

  run = @run.with_scales(scales)
  logs = parallel.filled_by(run.split.all.size, at => {
    (island, had) = (run.split.all[at], @logs[at])
    is_same = island.wired == @run.split.all[at].wired
    is_clear = had.outputs.all(lamp => lamp.first_overload is none and lamp.peak <= fixed.rail)
    if is_same and is_clear { had } else { log_of(run, island, fixed.rail) }
  })

  of_logs(run, fixed.rail, logs)
}

fn of_logs(take run: Trial, rail: Swing, take logs: List<Log>) -> Survey {
  proved require are_logs_of(logs, run, rail)
  claim identical(result.run, run) and result.rail == rail

  outputs = run.split.homes.map(home => logs[home.island].outputs[home.part])
  prove every part, output in outputs {
    run.true_outputs(rail).get(part) is some(its) and output.reads_as(its)
  } by {
    at = run.split.homes[part].island
    islands.island_runs_alike(
      run.split.all[at],
      run.wired,
      run.script,
      logs[at].rail,
      rail,
      run.last_tick,
    )
  }

  Survey { run, rail, outputs, logs }
}

fn log_of(run: Trial, island: Island, rail: Swing) -> Log {
  proved require island.wired.is_sound()
  claim result.is_of(run, island, rail)

  var running = Coaster(Machine(island.wired, run.script, rail), 0, run.last_tick)
  spec first = running
  var marks = List<Mark>()
  spacing = mark_spacing(run)
  for index in 0..=run.last_tick / spacing {
    invariant running.has_run_from(first) and running.tick <= run.last_tick

    running.land_at(index * spacing)
    marks.push(running.machine.mark())
  }

  spec before = running
  running.land_at(run.last_tick)
  proof coaster.stretches_join(first, before, running)
  Log { rail, outputs: running.machine.outputs, marks }
}

pub fn mark_spacing(run: Trial) -> Size {
  count = (most_marked_parts / (run.written.parts.size + 1)).clamp(1, most_marks)
  (run.last_tick + 1).ceil_div(count).round_up(stretch_ticks)
}

pub fn Survey.overloads(self) -> List<Overload> {
  claim if @rail == fixed.rail { @run.has_overloads(result) }

  trial.overloads(@outputs)
}

// Whether it's of this trial, perhaps with other scales, between the real rails.
pub spec fn Survey.is_try_of(self, run: Trial) -> Bool {
  @rail == fixed.rail and @run.is_rescaling_of(run)
}

pub spec fn Survey.cures(self, run: Trial) -> Bool { @is_try_of(run) and @run.has_overloads([]) }

// The last bookmark that was kept at or before a tick.
pub fn Survey.bookmark(self, tick: Size) -> Bookmark {
  spacing = mark_spacing(@run)
  Bookmark { tick: tick.round_down(spacing), marks: @logs.map(log => log.marks[tick / spacing]) }
}

// A bookmark for any tick, given one that's no later.
pub fn Survey.bookmark_after(self, earlier: Bookmark, tick: Size) -> Bookmark {
  if tick % mark_spacing(@run) == 0 { return @bookmark(tick) }
  marks = List.filled_by(@logs.size, island => {
    var running = @resume(earlier, island)
    running.land_at(tick)
    running.machine.mark()
  })

  Bookmark { tick, marks }
}

// Takes up one island's run. Its voltages are as they were, but not its peaks and lamps.
pub fn Survey.resume(self, from: Bookmark, island: Size) -> Coaster {
  var resumed = Machine(@run.split.all[island].wired, @run.script)
  resumed.restore(from.marks[island], from.tick)
  Coaster(resumed, from.tick, @run.last_tick)
}
