// A trial that has been run once, with nobody watching. Besides its meters it keeps some marks,
// from which the run can be taken up again. So its pictures and trace can be made in separate
// stretches, each on any core.
import parallel
import ./beam { turn_ticks }
import ./coaster { Coaster }
import ./fixed { Scale }
import ./islands { Island }
import ./machine { Machine, Mark }
import ./output { Output, Swing }
import ./trial { Overload, Trial }

// Marks are a multiple of this far apart, which is a little over three seconds.
pub const stretch_ticks = 820 * turn_ticks

// A long run or a huge patch has its marks further apart, so that they take little memory.
const most_marks = 256
const most_marked_parts = 1 << 20

// How one island's run went.
data Log { outputs: List<Output>, marks: List<Mark> }

pub type Survey {
  pub readonly run: Trial,
  pub readonly outputs: List<Output>,  // each part's, as the last tick left it
  logs: List<Log>,
}

// The state of each island at one tick.
pub data Bookmark { tick: Size, marks: List<Mark> }

pub fn Survey.new(take run: Trial, rail: Swing = fixed.rail) -> Survey {
  logs = parallel.map(run.split.all, island => log_of(run, island, rail))
  of_logs(run, logs)
}

// Surveys the same trial with other scales, between the real rails. An island isn't run again if
// its scales are the same and it has already kept within those.
pub fn Survey.rescaled(self, scales: [Scale]) -> Survey {
  run = @run.with_scales(scales)
  logs = parallel.filled_by(@logs.size, at => {
    (island, had) = (run.split.all[at], @logs[at])
    is_same = island.parts.all(part => scales[part] == @run.written.parts[part].scale)
    is_clear = had.outputs.all(lamp => lamp.first_overload is none and lamp.peak <= fixed.rail)
    if is_same and is_clear { had } else { log_of(run, island, fixed.rail) }
  })

  of_logs(run, logs)
}

fn of_logs(take run: Trial, take logs: List<Log>) -> Survey {
  outputs = run.split.homes.map(home => logs[home.island].outputs[home.part])
  Survey { run, outputs, logs }
}

fn log_of(run: Trial, island: Island, rail: Swing) -> Log {
  var running = Coaster(Machine(island.wired, run.script, rail), 0, run.last_tick)
  var marks = List<Mark>()
  spacing = mark_spacing(run)
  for index in 0..=run.last_tick / spacing {
    running.go_to(index * spacing)
    running.land()
    marks.push(running.machine.mark())
  }

  running.go_to(run.last_tick)
  running.land()
  Log { outputs: running.machine.outputs, marks }
}

pub fn mark_spacing(run: Trial) -> Size {
  count = (most_marked_parts / (run.written.parts.size + 1)).clamp(1, most_marks)
  (run.last_tick + 1).ceil_div(count).round_up(stretch_ticks)
}

pub fn Survey.overloads(self) -> List<Overload> { trial.overloads(@outputs) }

// The last bookmark that was kept at or before a tick.
pub fn Survey.bookmark(self, tick: Size) -> Bookmark {
  spacing = mark_spacing(@run)
  Bookmark { tick: tick.round_down(spacing), marks: @logs.map(log => log.marks[tick / spacing]) }
}

// A bookmark for any tick, given one that's no later.
pub fn Survey.bookmark_after(self, earlier: Bookmark, tick: Size) -> Bookmark {
  if tick % mark_spacing(@run) == 0 { return @bookmark(tick) }
  marks = List.filled_by(@logs.size, island => {
    var running = @resume(earlier, island)
    running.go_to(tick)
    running.land()
    running.machine.mark()
  })

  Bookmark { tick, marks }
}

// Takes up one island's run. Its voltages are as they were, but not its peaks and lamps.
pub fn Survey.resume(self, from: Bookmark, island: Size) -> Coaster {
  var resumed = Machine(@run.split.all[island].wired, @run.script)
  resumed.restore(from.marks[island], from.tick)
  Coaster(resumed, from.tick, @run.last_tick)
}
