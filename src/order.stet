// Sorts a patch into a flat evaluation list, or names a loop that makes that impossible.
part proofs/order

import ./lines { Mistake }
import ./patch { Kind, Part, Sum }

// Whether a part's output depends on `source` within the same tick. An integrator's does on its
// start, at tick 0. Its input and reset, and a relay's coil, only act on a later tick.
pub spec fn feeds(source: Int, target: Part) -> Bool {
  match target.kind {
    :knob(_) => false
    :summer(sum) | :integrator(_, sum, _) => reads(sum, source)
    :comparator(one, other) | :relay(one, other, _, _) => reads(one, source) or reads(other, source)
  }
}

spec fn reads(sum: Sum, source: Int) -> Bool {
  any term in sum.terms { term.part is some(part) and part == source }
}

// Each part is listed once, and after all the parts that feed it within a tick.
pub spec fn is_working_order(parts: [Part], list: [u32]) -> Bool {
  list.size == parts.size
    and (every part in list { part < parts.size })
    and (every part in 0..parts.size { list.any(listed => listed == part) })
    and every late, target in list {
      every early, source in list {
        (source != target or early == late) and if feeds(source, parts[target]) { early < late }
      }
    }
}

// Each of the members is fed by the next within a tick, and the last by the first.
pub spec fn is_loop(parts: [Part], members: [u32]) -> Bool {
  members.size > 0
    and (every part in members { part < parts.size })
    and (every at in 1..members.size { feeds(members[at], parts[members[at - 1]]) })
    and feeds(members[0], parts[members[members.size - 1]])
}

pub fn evaluation_list(parts: [Part]) -> List<u32> {
  claim if succeeds { is_working_order(parts, result) }

  // A patch is refused if, and only if, it has a loop with nothing to delay it. That's what's
  // named.
  claim if succeeds {
    every members: List<u32> { not is_loop(parts, members) }
  }

  claim if fails refusal {
    any members: List<u32> {
      is_loop(parts, members) and refusal == name_loop(parts, members)
    }
  }

  claim terminates

  list = sorted(parts) catch found { fail name_loop(parts, found.members) }
  prove every members: List<u32> { not is_loop(parts, members) } by {
    order_rules_out_loop(parts, list, members)
  }

  list
}

fn instant_sources(target: Part) -> List<u32> {
  claim every source in result { feeds(source, target) }
  claim every source: u32 {
    if feeds(source, target) { result.has(source) }
  }

  terms = match target.kind {
    :knob(_) => []
    :summer(sum) | :integrator(_, sum, _) => sum.terms
    :comparator(greater, lesser) => greater.terms + lesser.terms
    :relay(pulled, released, _, _) => pulled.terms + released.terms
  }

  terms.filter_map(term => term.part.map(part => u32(part)))
}

data Loop { members: List<u32> }

// Where a part is on the search's path, or in its list.
type Place = unseen | on_path(Size) | listed(Size)

// A depth-first search. Each part on the path waits for the next, which is the first of its sources
// that it hasn't yet found in the list.
type Search {
  sources: List<List<u32>>,
  found_counts: List<Size>,
  places: List<Place>,
  path: List<u32> = [],
  list: List<u32> = [],
}

fn sorted(parts: [Part]) -> List<u32> fails Loop {
  claim if succeeds { is_working_order(parts, result) }
  claim if fails found { is_loop(parts, found.members) }
  claim terminates

  var search = Search {
    sources: parts.map(part => instant_sources(part)),
    found_counts: List.filled(parts.size, Size(0)),
    places: List.filled(parts.size, Place.unseen),
  }

  for root in 0..parts.size {
    invariant search.is_sound(parts) and search.path.is_empty()
    invariant every part in 0..root { search.places[part] is :listed(_) }

    if search.places[root] is :unseen { search.enter(u32(root), proof_only(parts)) }
    while not search.path.is_empty() {
      invariant search.is_sound(parts)
      invariant every part in 0..=root { search.places[part] is not :unseen }
      decreases (search.unseen_count(), search.path.size, search.sources_left())

      search.step(proof_only(parts))
    }
  }

  search.list
}

fn Search.enter(edit self, part: u32, parts: ProofOnly<List<Part>>) {
  proved require @is_sound(parts) and part < parts.size and @places[part] is :unseen
  proved require if @path.last() is some(waiting) { @sources[waiting].has(part) }
  claim @is_sound(parts)
  claim @places == (old @places).with_item_at(part, :on_path(old @path.size))

  @places[part] = :on_path(@path.size)
  @path.push(part)
}

fn Search.step(edit self, parts: ProofOnly<List<Part>>) fails Loop {
  proved require @is_sound(parts) and @path.size > 0
  claim if succeeds { @is_sound(parts) and @is_further_than(old self) }
  claim if fails found { is_loop(parts, found.members) }

  part = @path[@path.size - 1]
  source = @sources[part].get(@found_counts[part]) else {
    _ = @path.pop()
    @places[part] = :listed(@list.size)
    return @list.push(part)
  }

  match @places[source] {
    :listed(_) => @found_counts[part] += 1
    :unseen => @enter(source, parts)
    :on_path(depth) => fail Loop { members: @path[depth..] }
  }
}

// Each of the members is fed by the next, so the signal goes through them backward.
fn name_loop(parts: [Part], members: [u32]) -> Mistake {
  first = parts[members[0]]
  var path = copy first.name
  for member in reverse members { path.add(" -> {parts[member].name}") }

  var advice = "put an integrator or a relay's coil in it"
  if members.any(member => parts[member].kind is :integrator(_, _, _)) {
    advice.add(" (an integrator's `from` is no delay, since it acts at once at tick 0)")
  }

  Mistake { line: first.line, message: "nothing delays the feedback loop {path}; {advice}" }
}
