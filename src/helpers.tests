// What the tests of several modules share. The plain versions and the model have their own files.
import ./controls
import ./footage
import ./output { Output }
import ./parser
import ./recorder { Interval }
import ./survey { Survey }
import ./trial { Overload, Trial }
import ./phosphor { side }

pub fn trial_of(patch_text: Str, last_tick: Size, controls_text: Str = "") -> Trial {
  written = parser.parse(patch_text)
  Trial(written, controls.parse(controls_text, written.parts).script, last_tick)
}

// These two are of a whole machine that takes every tick.
pub fn plain_outputs(run: Trial) -> List<Output> {
  run.run((_, _) => {})
}

pub fn plain_overloads(run: Trial) -> List<Overload> { trial.overloads(plain_outputs(run)) }

// Each output's voltage, peak and first overload, which leaves out its rail.
pub fn readings(outputs: [Output]) -> List<(Int, Int, Size?)> {
  outputs.map(output => (Int(output.volts), Int(output.peak), output.first_overload))
}

pub data Footage { film: List<u8> = [], trace: List<u8> = [] }

// The bytes of the files that the tool would save. There's a trace if it's given an interval.
pub fn footage_of(run: Trial, has_film: Bool, interval: Interval?) -> Footage {
  footage.make(Survey(run), has_film, interval, Footage {}, (edit files, take piece) => {
    files.film.extend(piece.film.all.flatten())
    files.trace.extend(piece.trace.all.flatten())
  })
}

pub fn filmed(run: Trial) -> List<u8> { footage_of(run, true, none).film }
pub fn traced(run: Trial, interval: Interval) -> List<u8> { footage_of(run, false, interval).trace }

// This spot goes 20 to the right in each frame, which is 44 pixels.
pub const glide = "integrator x = 500 from -50\nspot x, 5"
pub const glide_row = 229 * side
