// A patch as its author wrote it: parts, and the sums that feed them. Everything here is in the
// game's own units. Volts only come in when the patch is wired up.
import ./fixed { Number, Scale }

// `part` is a position in the patch's parts. A term with no part is a constant.
pub data Term { gain: Number, part: Size? }

pub fn Term.negated(self) -> Term { Term { gain: -@gain, part: @part } }

pub data Sum { terms: List<Term> = [] }

// A sum's value, if it's a plain number or was left out.
pub fn Sum.number(self) -> Number? {
  match @terms {
    [] => 0
    [Term { gain, part: none }] => gain
    else => none
  }
}

pub type Delay = Size where it >= 1  // in ticks

pub type Kind =
  | knob(start: Number)
  | summer(Sum)
  | integrator(input: Sum, start: Sum, reset: Sum)
  | comparator(greater: Sum, lesser: Sum)
  | relay(pulled: Sum, released: Sum, coil: Sum, delay: Delay)

pub data Part { name: Text, line: Int, kind: Kind, scale: Scale = 0 }

// T is whatever gives a coordinate: a Sum here, and a junction once the patch is wired.
pub data Point<T> { x: T, y: T }

pub type Shape<T> =
  | spot(Point<T>)
  | line(from: Point<T>, to: Point<T>)
  | circle(center: Point<T>, radius: T)

// Something on the screen. The beam is blanked while its gate is off.
pub data Object<T> { shape: Shape<T>, gate: T }

pub data Patch { parts: List<Part>, objects: List<Object<Sum>> }

pub fn Kind.word(self) -> Str {
  match self {
    :knob(_) => "knob"
    :summer(_) => "summer"
    :integrator(_, _, _) => "integrator"
    :comparator(_, _) => "comparator"
    :relay(_, _, _, _) => "relay"
  }
}
