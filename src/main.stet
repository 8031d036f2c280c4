// The patchboard command. Only this module touches files or the terminal.
import cli
import file_changes { Writer }
import io
import system
import ./blocks { Blocks }
import ./braille
import ./camera
import ./checks { Check }
import ./controls { ControlsFile }
import ./findings
import ./fixed { ticks_per_second }
import ./footage
import ./lines { Mistake }
import ./order
import ./parser
import ./patch { Patch }
import ./phosphor { Phosphor }
import ./recorder
import ./referee
import ./report
import ./survey { Survey }
import ./trial { Trial }

// Runs games on a simulated analog computer.
type Command =
  | check(patch: cli.File)  // print a patch's evaluation list
  | run(Options)            // make a trial run, and report its overloads and checks

data Options {
  patch: cli.File,
  controls: cli.File?,
  length: Length?,          // run this long (default: 10s, or until 1s after the controls end)
  auto_scale: Bool,         // apply the suggested scalings, and show that run
  photo: cli.File?,         // save a long exposure of the screen as a GIF
  film: cli.File?,          // save the game as an animated GIF
  trace: cli.File?,         // save every part's values as CSV
  interval: Interval = 64,  // ticks between the rows of --trace
}

type Length = Duration where 0s <= it <= 100_000s, "must be from 0s to 100000s"
type Interval = Int where it >= 1

Command is cli.Cli

Options is cli.Cli {
  patch as "PATCH", controls as "CONTROLS", length as "--for TIME", interval as "--every TICKS"
}

const overloaded_code: u8 = 1
const refused_code: u8 = 2
const unexpected_code: u8 = 3

// Why a command can't go on, in words for the user.
type Refusal { message: Text }

fn refusal_of(file: cli.File, mistake: Mistake) -> Refusal {
  Refusal { message: "{file.text()}:{mistake.line}: {mistake.message}" }
}

fn read_patch(file: cli.File) -> Patch {
  text = io.read_text(file.path())
  parser.parse(text) catch mistake { fail refusal_of(file, mistake) }
}

fn read_controls(file: cli.File, written: Patch) -> ControlsFile {
  text = io.read_text(file.path())
  controls.parse(text, written.parts) catch mistake { fail refusal_of(file, mistake) }
}

fn last_tick(length: Length?, orders: ControlsFile) -> Size {
  if length is some(given) {
    return (given.micros() * ticks_per_second).ceil_div(1_000_000)
  }

  max(10 * ticks_per_second, orders.last_tick() + ticks_per_second)
}

fn read_trial(options: Options) -> (Trial, List<Check>) {
  written = read_patch(options.patch)
  orders = if options.controls is some(file) {
    read_controls(file, written)
  } else {
    ControlsFile {}
  }

  last = last_tick(options.length, orders)
  run = Trial(written, take orders.script, last) catch mistake {
    fail refusal_of(options.patch, mistake)
  }

  (run, take orders.checks)
}

// A result is never saved over a file that this run has already read or written.
fn claim_file(edit used: List<cli.File>, file: cli.File) {
  for other in used {
    if io.is_same_file(file.path(), other.path()) {
      fail Refusal { message: "{file.text()}: this run already uses that file" }
    }
  }

  used.push(file)
}

// Calls `fill` once, with a writer for the wanted file, and then saves that. If the file can't be
// opened, `fill` is still called first, with no writer, since it may have an earlier result to
// save.
fn with_draft<E>(wanted: cli.File?, fill: fn(edit Writer?) fails E) {
  var draft: Writer? = none, was_opened = false
  file = wanted else return fill(edit draft)
  file_changes.save_by_writer(file.path(), (edit out) => {
    was_opened = true
    draft = out.take()
    fill(edit draft)
    out = draft.take() else panic("a draft is only written to")
  }) catch io.Error(error) {
    if was_opened { fail error }
    fill(edit draft)

    // A writer can't be opened on /dev/null, but a save can.
    if error.reason is not :invalid { fail error }
    io.save_with(file.path(), _ => {})
  }
}

fn check(file: cli.File) -> u8 {
  parts = read_patch(file).parts
  list = order.evaluation_list(parts) catch mistake { fail refusal_of(file, mistake) }
  io.with_stdout(add => add(report.evaluation_list(parts, list)))
  0
}

fn run_trial(options: Options) -> u8 {
  // What was found is printed, and then the account of the run that's shown. The exit code says
  // whether an overload remains, and if none does, whether every expectation was met.
  claim if succeeds {
    any findings.investigate(_, _) returned found {
      any referee.judge(shown, _) returned judged {
        any report.account(_, _, worded) returned told {
          identical(shown, found.shown)
            and worded == judged
            and io.printed() is some(out)
            and out.ends_with(found.text.bytes + told.bytes)
            and result
              == if found.is_overloaded { 1 } else if judged.is_as_expected() { 0 } else { 3 }
        }
      }
    }
  }

  (run, all_checks) = read_trial(options)
  found = findings.investigate(run, options.auto_scale)
  judged = referee.judge(found.shown, all_checks)
  told = report.account(found.shown.run.written.parts, all_checks, judged)
  io.with_stdout(add => {
    if not found.shown.run.written.objects.is_empty() { add("{braille.draw(found.screen)}\n") }
    add(found.text)
    add(told)
  })

  save_results(options, found.shown, found.screen)
  if found.is_overloaded {
    overloaded_code
  } else if judged.is_as_expected() {
    0
  } else {
    unexpected_code
  }
}

// The results are saved in this order, and none is saved after one that fails.
fn save_results(options: Options, shown: Survey, screen: Phosphor) {
  var used: List<cli.File> = [options.patch]
  if options.controls is some(file) { used.push(file) }
  if options.photo is some(file) {
    claim_file(edit used, file)
    io.save_with(file.path(), add => add(camera.photo_gif(screen)))
  }

  if options.film is some(file) { claim_file(edit used, file) }
  with_draft(options.trace, (edit trace_draft) => {
    with_draft(options.film, (edit film_draft) => {
      write_footage(shown, options.interval, edit film_draft, edit trace_draft)
    })

    if options.trace is some(file) { claim_file(edit used, file) }
  })
}

type Drafts { film: Writer?, trace: Writer? }

fn write_footage(shown: Survey, interval: Interval, edit film: Writer?, edit trace: Writer?) {
  if film is none and trace is none { return }
  has_film = film is not none

  // Every interval that's longer than the run gives just the first row.
  ticks = min(interval, shown.run.last_tick + 1)
  rows: recorder.Interval? = if trace is none { none } else { ticks }
  drafts = Drafts { film: film.take(), trace: trace.take() }
  filled = footage.make(shown, has_film, rows, drafts, (edit out, take piece) => {
    if edit out.film is some(file) { add_all(edit file, piece.film) }

    // A writer that has failed can't be saved, so this is reported after the film is safe.
    if edit out.trace is some(file) {
      add_all(edit file, piece.trace) catch _ {}
    }
  })

  (film, trace) = (take filled.film, take filled.trace)
}

fn add_all(edit file: Writer, bytes: Blocks) {
  for block in bytes.all { file.add(block) }
}

fn perform(command: Command) -> u8 {
  match command {
    :check(file) => check(file)
    :run(options) => run_trial(options)
  }
}

fn main() -> u8 {
  command = cli.read<Command>("patchboard") catch e { return cli.report(e) }
  perform(command) catch failure {
    message = match failure {
      Refusal(refusal) => refusal.message
      io.Error(error) => "{error.unquoted()}"
    }

    io.report(refused_code, "patchboard: {system.unquoted_line(message)}")
  }
}
