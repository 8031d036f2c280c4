// The patchboard command. Only this module touches files or the terminal.
import cli
import file_changes { Writer }
import io
import system
import ./blocks { Blocks }
import ./braille
import ./camera
import ./checks { Check }
import ./controls { ControlsFile }
import ./findings
import ./fixed { ticks_per_second }
import ./footage
import ./lines { Mistake }
import ./order
import ./parser
import ./patch { Patch }
import ./phosphor { Phosphor }
import ./recorder
import ./referee
import ./report
import ./survey { Survey }
import ./trial { Trial }

// Runs games on a simulated analog computer.
type Command =
  | check(patch: cli.File)  // print a patch's evaluation list
  | run(Options)            // make a trial run, and report its overloads and checks

data Options {
  patch: cli.File,
  controls: cli.File?,
  length: Length?,               // run this long (default: 10s, or until 1s after the controls end)
  auto_scale: Bool,              // apply the suggested scalings, and show that run
  photo: cli.File?,              // save a long exposure of the screen as a GIF
  film: cli.File?,               // save the game as an animated GIF
  trace: cli.File?,              // save every part's values as CSV
  interval: GivenInterval = 64,  // ticks between the rows of --trace
}

type Length = Duration where 0s <= it <= 100_000s, "must be from 0s to 100000s"

// Unlike the recorder's, this may be longer than any run.
type GivenInterval = Int where it >= 1

Command is cli.Cli

Options is cli.Cli {
  patch as "PATCH", controls as "CONTROLS", length as "--for TIME", interval as "--every TICKS"
}

const overloaded_code: u8 = 1
const refused_code: u8 = 2
const unexpected_code: u8 = 3

// Why a command can't go on, in words for the user.
type Refusal { message: Text }

fn refusal_of(file: cli.File, mistake: Mistake) -> Refusal {
  Refusal { message: "{file.text()}:{mistake.line}: {mistake.message}" }
}

fn read_patch(file: cli.File) -> Patch {
  text = io.read_text(file.path())
  parser.parse(text) catch mistake { fail refusal_of(file, mistake) }
}

fn read_controls(file: cli.File, written: Patch) -> ControlsFile {
  text = io.read_text(file.path())
  controls.parse(text, written.parts) catch mistake { fail refusal_of(file, mistake) }
}

fn last_tick(length: Length?, orders: ControlsFile) -> Size {
  if length is some(given) {
    return (given.micros() * ticks_per_second).ceil_div(1_000_000)
  }

  max(10 * ticks_per_second, orders.last_tick() + ticks_per_second)
}

fn read_trial(options: Options) -> (Trial, List<Check>) {
  written = read_patch(options.patch)
  orders = if options.controls is some(file) {
    read_controls(file, written)
  } else {
    ControlsFile {}
  }

  last = last_tick(options.length, orders)
  run = Trial(written, take orders.script, last) catch mistake {
    fail refusal_of(options.patch, mistake)
  }

  (run, take orders.checks)
}

fn check(file: cli.File) -> u8 {
  parts = read_patch(file).parts
  list = order.evaluation_list(parts) catch mistake { fail refusal_of(file, mistake) }
  io.with_stdout(add => add(report.evaluation_list(parts, list)))
  0
}

fn run_trial(options: Options) -> u8 {
  // What was found is printed, and then the changes and results of the run that's shown. The exit
  // code says whether an overload remains, and if none does, whether every expectation was met.
  claim if succeeds {
    any findings.investigate(_, _) returned found {
      any referee.judge(shown, _) returned judged {
        any report.changes_and_results(_, _, worded) returned told {
          identical(shown, found.shown)
            and worded == judged
            and io.printed() is some(out)
            and out.ends_with(found.text.bytes + told.bytes)
            and result
              == if found.is_overloaded { 1 } else if judged.is_as_expected() { 0 } else { 3 }
        }
      }
    }
  }

  (run, all_checks) = read_trial(options)
  found = findings.investigate(run, options.auto_scale)
  judged = referee.judge(found.shown, all_checks)
  told = report.changes_and_results(found.shown.run.written.parts, all_checks, judged)
  io.with_stdout(add => {
    if not found.shown.run.written.objects.is_empty() { add("{braille.draw(found.screen)}\n") }
    add(found.text)
    add(told)
  })

  save_results(options, found.shown, found.screen)
  if found.is_overloaded {
    overloaded_code
  } else if judged.is_as_expected() {
    0
  } else {
    unexpected_code
  }
}

// The photo is saved, then the film, then the trace. Nothing is saved after a failure.
fn save_results(options: Options, shown: Survey, screen: Phosphor) {
  var used: List<cli.File> = [options.patch]
  if options.controls is some(file) { used.push(file) }

  // Every interval that's longer than the run gives just the first row.
  interval = min(options.interval, shown.run.last_tick + 1)

  if options.photo is some(photo) {
    refuse_if_used(photo, used)
    used.push(photo)
    io.save_with(photo.path(), add => add(camera.photo_gif(screen)))
  }

  if options.film is some(film) {
    refuse_if_used(film, used)
    used.push(film)
    if options.trace is some(trace) and save_in_one_replay(film, trace, shown, interval, used) {
      return
    }

    save_film(film, shown)
  }

  if options.trace is some(trace) {
    refuse_if_used(trace, used)
    save_trace(trace, shown, interval)
  }
}

// A result is never saved over a file that this run has already read or written.
fn refuse_if_used(file: cli.File, used: [cli.File]) {
  for other in used {
    if io.is_same_file(file.path(), other.path()) {
      fail Refusal { message: "{file.text()}: this run already uses that file" }
    }
  }
}

// A device can't have a draft. A plain save accepts /dev/null, and refuses any other.
fn save_by_draft(file: cli.File, fill: fn(edit Writer) fails io.Error) {
  if io.stat(file.path())?.kind == :char_device {
    return io.save_with(file.path(), _ => {})
  }

  file_changes.save_by_writer(file.path(), fill)
}

fn save_film(file: cli.File, shown: Survey) {
  save_by_draft(file, (edit draft) => {
    draft = footage.make(shown, true, none, draft.take(), (edit out, take piece) => {
      add_all(edit out, piece.film)
    })
  })
}

fn save_trace(file: cli.File, shown: Survey, interval: recorder.Interval) {
  save_by_draft(file, (edit draft) => {
    draft = footage.make(shown, false, interval, draft.take(), (edit out, take piece) => {
      add_all(edit out, piece.trace)
    })
  })
}

// A shortcut for `save_film` and then `save_trace`, which together take about a tenth longer.
// Returns false, having saved nothing, if the trace's file is in use or a draft can't be opened.
fn save_in_one_replay(
  film: cli.File,
  trace: cli.File,
  shown: Survey,
  interval: recorder.Interval,
  used: [cli.File],
) -> Bool {
  refuse_if_used(trace, used) catch _ { return false }

  // A draft is saved as its block ends, so the film's is saved first.
  var has_begun = false
  file_changes.save_by_writer(trace.path(), (edit trace_draft) => {
    file_changes.save_by_writer(film.path(), (edit film_draft) => {
      has_begun = true
      fill_drafts(edit film_draft, edit trace_draft, shown, interval)
    })

    // Two new names can only be told to be one file once that exists.
    refuse_if_used(trace, [film])
  }) catch io.Error(error) {
    if has_begun { fail error }
  }

  has_begun
}

type Drafts { film: Writer, trace: Writer }

fn fill_drafts(edit film: Writer, edit trace: Writer, shown: Survey, interval: recorder.Interval) {
  drafts = Drafts { film: film.take(), trace: trace.take() }
  filled = footage.make(shown, true, interval, drafts, (edit out, take piece) => {
    add_all(edit out.film, piece.film)

    // A writer that has failed can't be saved, so this is reported after the film is safe.
    add_all(edit out.trace, piece.trace) catch _ {}
  })

  (film, trace) = (take filled.film, take filled.trace)
}

fn add_all(edit file: Writer, bytes: Blocks) {
  for block in bytes.all { file.add(block) }
}

fn perform(command: Command) -> u8 {
  match command {
    :check(file) => check(file)
    :run(options) => run_trial(options)
  }
}

fn main() -> u8 {
  command = cli.read<Command>("patchboard") catch e { return cli.report(e) }
  perform(command) catch failure {
    message = match failure {
      Refusal(refusal) => refusal.message
      io.Error(error) => "{error.unquoted()}"
    }

    io.report(refused_code, "patchboard: {system.unquoted_line(message)}")
  }
}
