// Sorts a patch into a flat evaluation list, or names a loop that makes that impossible.
import graph
import ./lines { Mistake }
import ./patch { Kind, Part, Term }

// The terms that reach a part's output within the same tick. An integrator's inputs and a relay's
// coil aren't among them, since they only act on a later tick.
fn instant_terms(kind: Kind) -> List<Term> {
  match kind {
    :knob(_) | :integrator(_, _, _) => []
    :summer(sum) => sum.terms
    :comparator(greater, lesser) => greater.terms + lesser.terms
    :relay(pulled, released, _, _) => pulled.terms + released.terms
  }
}

// Returns each part's position once, after those of all the parts that feed it within a tick.
pub fn evaluation_list(parts: [Part]) -> List<u32> {
  // No part is left out, where its overloads would go unseen.
  claim if succeeds { result.size == parts.size }
  claim if succeeds {
    every at in 0..parts.size { result.any(listed => Int(listed) == at) }
  }

  inputs =
    parts.map(part => instant_terms(part.kind).filter_map(term => term.part.map(at => Int(at))))
  graph.Graph.of_lists(inputs).reverse_toposort() catch cycle { fail name_loop(parts, cycle.nodes) }
}

// Each of the members is fed by the next, so the signal goes through them backward.
fn name_loop(parts: [Part], members: [u32]) -> Mistake {
  first = parts[members[0]]
  var path = copy first.name
  for member in reverse members { path.add(" -> {parts[member].name}") }

  Mistake {
    line: first.line,
    message: "nothing delays the feedback loop {path}; put an integrator or a relay's coil in it",
  }
}
