// What it is for a wiring to have a patch's equations, whatever its scales. Nothing here runs.
part of wiring

spec fn source_scale(parts: [Part], term: Term) -> Scale {
  source = term.part else return 0
  parts.get(source)?.scale else 0
}

// Whether a junction has a cord for each term, with a gain that makes up for both ends' scales.
spec fn Wiring.carries(
  self,
  junction: Junction,
  parts: [Part],
  terms: [Term],
  scale: Scale,
) -> Bool {
  @has(junction) and are_cords_of(@cords_in(junction), parts, terms, scale)
}

pub spec fn are_cords_of(cords: [Cord], parts: [Part], terms: [Term], scale: Scale) -> Bool {
  cords.size == terms.size and every at, term in terms {
    cords[at].source == (term.part else parts.size)
      and cords[at].gain * (1 << scale)
        == term.gain * (1 << source_scale(parts, term)) * (1 << max_scale)
  }
}

// Whether an action does what was written for a part. A junction that only decides something is in
// the game's units.
pub spec fn Wiring.wires(self, action: Action, parts: [Part], at: Int) -> Bool {
  part = parts.get(at) else return false
  match part.kind {
    :knob(start) => action is :knob(index, scale)
      and scale == part.scale
      and @dials.get(index) is some(dial)
      and dial.part == at
      and dial.start == start
    :summer(sum) => action is :summer(input) and @carries(input, parts, sum.terms, part.scale)
    :integrator(input, start, reset) => action is :integrator(index)
      and @integrators.get(index) is some(wired)
      and @carries(wired.input, parts, input.terms, part.scale)
      and @carries(wired.reset, parts, reset.terms, 0)
      and match wired.start {
        :preset(charge) => start.number() is some(number)
          and charge * (1 << part.scale) == number * (1 << charge_bits)
        :sum(junction) =>
          start.number() is none and @carries(junction, parts, start.terms, part.scale)
      }
    :comparator(greater, lesser) => action is :comparator(difference, high)
      and @carries(
        difference,
        parts,
        greater.terms + lesser.terms.map(term => Term { ..term, gain: -term.gain }),
        0,
      )
      and high * (1 << part.scale) == fixed.one
    :relay(pulled, released, coil, delay) => action is :relay(index, on, off)
      and @relays.get(index) is some(wired)
      and wired.delay == delay
      and @carries(wired.coil, parts, coil.terms, 0)
      and @carries(on, parts, pulled.terms, part.scale)
      and @carries(off, parts, released.terms, part.scale)
  }
}

pub spec fn Wiring.has_equations_of(self, parts: [Part]) -> Bool {
  every step in @steps { @wires(step.action, parts, step.part) }
}

// A term's value in the game's units, given each part's voltage and then the reference's.
pub spec fn term_value(term: Term, parts: [Part], volts: [Int]) -> Int {
  term.gain * ((volts.get(term.part else parts.size) else 0) * (1 << source_scale(parts, term)))
}

// Undoing its scale makes a junction's sum exactly the one that was written, in the game's units.
// So all that a scale changes is how finely its part's output is rounded, and where its rails are.
pub proof fn sum_is_as_written(
  cords: [Cord],
  parts: [Part],
  terms: [Term],
  scale: Scale,
  volts: [Int],
) {
  require are_cords_of(cords, parts, terms, scale)
  decreases terms.size
  claim cords.sum(cord => cord.gain * (volts.get(cord.source) else 0)) * (1 << scale)
    == terms.sum(term => term_value(term, parts, volts)) * (1 << max_scale)

  if terms.size > 0 {
    last = terms.size - 1
    sum_is_as_written(cords[..last], parts, terms[..last], scale, volts)
  }
}
