// The patchboard command. Only this module touches files or the terminal.
import cli
import io
import system
import ./lines { Mistake }
import ./order
import ./parser
import ./patch { Patch }
import ./report

// Runs games on a simulated analog computer.
type Command =
  | check(patch: cli.File)  // print a patch's evaluation list

Command is cli.Cli

const refused_code: u8 = 2

// Why a command can't go on, in words for the user.
type Refusal { message: Text }

fn refusal_of(file: cli.File, mistake: Mistake) -> Refusal {
  Refusal { message: "{file.text()}:{mistake.line}: {mistake.message}" }
}

// Returns the patch and its evaluation list.
fn read_patch(file: cli.File) -> (Patch, List<u32>) {
  text = io.read_text(file.path())
  written = parser.parse(text) catch mistake { fail refusal_of(file, mistake) }
  list = order.evaluation_list(written.parts) catch mistake { fail refusal_of(file, mistake) }
  (written, list)
}

fn check(file: cli.File) -> u8 {
  (written, list) = read_patch(file)
  io.with_stdout(add => add(report.evaluation_list(written.parts, list)))
  0
}

fn perform(command: Command) -> u8 {
  match command {
    :check(file) => check(file)
  }
}

fn main() -> u8 {
  command = cli.read<Command>("patchboard") catch e { return cli.report(e) }
  perform(command) catch failure {
    message = match failure {
      Refusal(refusal) => refusal.message
      io.Error(error) => "{error.unquoted()}"
    }

    io.report(refused_code, "patchboard: {system.unquoted_line(message)}")
  }
}
