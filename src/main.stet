// The patchboard command. Only this module touches files or the terminal.
import cli
import io
import system
import ./braille
import ./camera
import ./controls { Controls }
import ./findings
import ./fixed { ticks_per_second }
import ./lines { Mistake }
import ./order
import ./parser
import ./patch { Patch }
import ./phosphor { Phosphor }
import ./report
import ./trial { Trial }

// Runs games on a simulated analog computer.
type Command =
  | check(patch: cli.File)  // print a patch's evaluation list
  | run(Options)            // make a trial run, and report its overloads

data Options {
  patch: cli.File,
  controls: cli.File?,
  length: Length?,          // run this long (default: 10s, or until 1s after the controls end)
  auto_scale: Bool,         // apply the suggested scalings, and show that run
  photo: cli.File?,         // save a long exposure of the screen as a GIF
  film: cli.File?,          // save the game as an animated GIF
  trace: cli.File?,         // save every part's values as CSV
  interval: Interval = 64,  // ticks between the rows of --trace
}

type Length = Duration where 0s <= it <= 100_000s, "must be from 0s to 100000s"
type Interval = Int where it >= 1

Command is cli.Cli

Options is cli.Cli {
  patch as "PATCH", controls as "CONTROLS", length as "--for TIME", interval as "--every TICKS"
}

const overloaded_code: u8 = 1
const refused_code: u8 = 2

// Why a command can't go on, in words for the user.
type Refusal { message: Text }

fn refusal_of(file: cli.File, mistake: Mistake) -> Refusal {
  Refusal { message: "{file.text()}:{mistake.line}: {mistake.message}" }
}

fn read_patch(file: cli.File) -> Patch {
  text = io.read_text(file.path())
  parser.parse(text) catch mistake { fail refusal_of(file, mistake) }
}

fn read_controls(file: cli.File, written: Patch) -> Controls {
  text = io.read_text(file.path())
  controls.parse(text, written.parts) catch mistake { fail refusal_of(file, mistake) }
}

fn last_tick(length: Length?, script: Controls) -> Size {
  if length is some(given) {
    return (given.micros() * ticks_per_second).ceil_div(1_000_000)
  }

  max(10 * ticks_per_second, script.last_tick() + ticks_per_second)
}

fn read_trial(options: Options) -> Trial {
  written = read_patch(options.patch)
  script = if options.controls is some(file) { read_controls(file, written) } else { Controls() }
  last = last_tick(options.length, script)
  Trial(written, script, last) catch mistake { fail refusal_of(options.patch, mistake) }
}

// Saves a result, unless it would replace a file that this run has already read or written.
fn save(
  edit used: List<cli.File>,
  wanted: cli.File?,
  fill: fn(fn([u8]) fails io.Error) fails io.Error,
) {
  file = wanted else return
  for other in used {
    if io.is_same_file(file.path(), other.path()) {
      fail Refusal { message: "{file.text()}: this run already uses that file" }
    }
  }

  io.save_with(file.path(), add => fill(add))
  used.push(file)
}

fn check(file: cli.File) -> u8 {
  parts = read_patch(file).parts
  list = order.evaluation_list(parts) catch mistake { fail refusal_of(file, mistake) }
  io.with_stdout(add => add(report.evaluation_list(parts, list)))
  0
}

fn run_trial(options: Options) -> u8 {
  found = findings.investigate(read_trial(options), options.auto_scale)
  screen = camera.long_exposure(found.shown)
  io.with_stdout(add => {
    if not found.shown.written.objects.is_empty() { add("{braille.draw(screen)}\n") }
    add(found.text)
  })

  save_results(options, found.shown, screen)
  if found.is_overloaded { overloaded_code } else { 0 }
}

// A long result gets a run of its own, so that it can go to its file a piece at a time.
fn save_results(options: Options, run: Trial, screen: Phosphor) {
  var used: List<cli.File> = [options.patch]
  if options.controls is some(file) { used.push(file) }
  save(edit used, options.photo, add => add(camera.photo_gif(screen)))
  save(edit used, options.film, add => camera.film_gif(run, add))
  save(edit used, options.trace, add => report.trace_csv(run, options.interval, add))
}

fn perform(command: Command) -> u8 {
  match command {
    :check(file) => check(file)
    :run(options) => run_trial(options)
  }
}

fn main() -> u8 {
  command = cli.read<Command>("patchboard") catch e { return cli.report(e) }
  perform(command) catch failure {
    message = match failure {
      Refusal(refusal) => refusal.message
      io.Error(error) => "{error.unquoted()}"
    }

    io.report(refused_code, "patchboard: {system.unquoted_line(message)}")
  }
}
