// Splits a patch into islands, which don't feed one another. Each can then run on a core of its
// own, and a switch in one doesn't interrupt the others' coasting.
//
// A game's pieces often share only a panel: the knobs, and a little logic that depends on nothing
// else. Every island gets its own copy of the panel's parts that it reads.
import graph
import ./wiring { Step, Wiring }

// In a patch of many small pieces, they're put together into about this many islands.
const most_islands = 64

// A part isn't on the panel if copying it could mean copying more parts than this.
const most_copies = 8

// `parts` gives the patch's position for each of the island's parts.
pub data Island { wired: Wiring, parts: List<u32> }

// Where a part is: its island, and its position there.
pub data Home { island: u32, part: u32 }

pub data Islands { all: List<Island>, homes: List<Home> }

pub fn split(whole: Wiring) -> Islands {
  count = whole.steps.size
  panel = panel_steps(whole)
  var all = List<Island>(), homes = List.filled(count, Home { island: 0, part: 0 })
  var places = List.filled(count + 1, u32(0))
  for own in steps_by_island(whole, panel) {
    steps = with_panel_first(whole, own, panel)
    for at, step in steps { places[step.part] = u32(at) }
    for step in own {
      homes[step.part] = Home { island: u32(all.size), part: places[step.part] }
    }

    places[count] = u32(steps.size)
    all.push(Island { wired: whole.cut(steps, places), parts: steps.map(step => step.part) })
  }

  Islands { all, homes }
}

// For each part that's on the panel, its position in the evaluation list.
fn panel_steps(whole: Wiring) -> List<u32?> {
  count = whole.steps.size
  var panel = List<u32?>.filled(count + 1, none), copies = List.filled(count + 1, most_copies)
  copies[count] = 0

  // A relay's coil may come later in the list than the relay, so this can take a few rounds.
  var has_grown = true
  while has_grown {
    has_grown = false
    for at, step in whole.steps {
      if panel[step.part] is not none or step.action is :integrator(_) { continue }
      var needed = 1
      whole.each_source(step, source => {
        if source != step.part { needed += copies[source] }
      })

      if needed > most_copies { continue }
      (panel[step.part], copies[step.part], has_grown) = (u32(at), needed, true)
    }
  }

  panel
}

// Each island's steps are still in the order of evaluation. A part of the panel goes with its first
// reader.
fn steps_by_island(whole: Wiring, panel: [u32?]) -> List<List<Step>> {
  count = whole.steps.size
  var pieces = graph.UnionFind(), is_read = List.filled(count, false)
  for step in whole.steps {
    whole.each_source(step, source => {
      if source == count or source == step.part { return }
      if panel[source] is not none and is_read[source] { return }
      is_read[source] = true
      _ = pieces.union(step.part, source)
    })
  }

  var sizes = List.filled(count, 0)
  for part in 0..count { sizes[pieces.find(part)] += 1 }

  var island_of = List.filled(count, 0), island_count = 0, room = 0
  for piece, size in sizes {
    if size == 0 { continue }
    if room <= 0 {
      (island_count, room) = (island_count + 1, count.ceil_div(most_islands))
    }

    island_of[piece] = island_count - 1
    room -= size
  }

  var steps = List.filled(island_count, List<Step>())
  for step in whole.steps { steps[island_of[pieces.find(step.part)]].push(step) }

  steps
}

// An island's steps, after those of all the panel's parts that it has or needs.
fn with_panel_first(whole: Wiring, own: [Step], panel: [u32?]) -> List<Step> {
  var needed = Set.of(own.filter_map(step => panel[step.part])), unvisited: List<Step> = copy own
  while unvisited.pop() is some(step) {
    whole.each_source(step, source => {
      if panel[source] is some(at) and not needed.has(at) {
        needed.add(at)
        unvisited.push(whole.steps[at])
      }
    })
  }

  needed.keys().sorted().map(at => whole.steps[at]) + own.filter(step => panel[step.part] is none)
}
