// Splits a patch into islands, which don't feed one another. Each can then run on a core of its
// own, and a switch in one doesn't interrupt the others' coasting. Nothing feeds a knob, so every
// island that reads one has its own copy.
import graph
import ./wiring { Step, Wiring }

// In a patch of many small pieces, they're put together into about this many islands.
const most_islands = 64

// `parts` gives the patch's position for each of the island's parts.
pub data Island { wired: Wiring, parts: List<u32> }

// Where a part is: its island, and its position there.
pub data Home { island: u32, part: u32 }

pub data Islands { all: List<Island>, homes: List<Home> }

pub fn split(whole: Wiring) -> Islands {
  count = whole.steps.size
  var knob_steps = List<Step?>.filled(count + 1, none)
  for step in whole.steps {
    if step.action is :knob(_, _) { knob_steps[step.part] = step }
  }

  var all = List<Island>(), homes = List.filled(count, Home { island: 0, part: 0 })
  var places = List.filled(count + 1, u32(0))
  for own in steps_by_island(whole, knob_steps) {
    steps = with_knobs_first(whole, own, knob_steps)
    for at, step in steps { places[step.part] = u32(at) }
    for step in own {
      homes[step.part] = Home { island: u32(all.size), part: places[step.part] }
    }

    places[count] = u32(steps.size)
    all.push(Island { wired: whole.cut(steps, places), parts: steps.map(step => step.part) })
  }

  Islands { all, homes }
}

// Each island's steps are still in the order of evaluation. A knob goes with its first reader.
fn steps_by_island(whole: Wiring, knob_steps: [Step?]) -> List<List<Step>> {
  count = whole.steps.size
  var pieces = graph.UnionFind(), is_read = List.filled(count, false)
  for step in whole.steps {
    whole.each_source(step, source => {
      if source == count or (knob_steps[source] is not none and is_read[source]) { return }
      is_read[source] = true
      _ = pieces.union(step.part, source)
    })
  }

  var sizes = List.filled(count, 0)
  for part in 0..count { sizes[pieces.find(part)] += 1 }

  var island_of = List.filled(count, 0), island_count = 0, room = 0
  for piece, size in sizes {
    if size == 0 { continue }
    if room <= 0 {
      (island_count, room) = (island_count + 1, count.ceil_div(most_islands))
    }

    island_of[piece] = island_count - 1
    room -= size
  }

  var steps = List.filled(island_count, List<Step>())
  for step in whole.steps { steps[island_of[pieces.find(step.part)]].push(step) }

  steps
}

// An island's steps, after those of all the knobs that it has or reads.
fn with_knobs_first(whole: Wiring, own: [Step], knob_steps: [Step?]) -> List<Step> {
  var knobs = Set<u32>()
  for step in own {
    if step.action is :knob(_, _) { knobs.add(step.part) }
    whole.each_source(step, source => {
      if knob_steps[source] is not none { knobs.add(source) }
    })
  }

  knobs.filter_map(knob => knob_steps[knob]) + own.filter(step => step.action is not :knob(_, _))
}
