// Splits a patch into islands, which don't feed one another. Each can then run on a core of its
// own, and a switch in one doesn't interrupt the others' coasting.
//
// A game's pieces often share only a panel: the knobs, and a little logic that depends on nothing
// else. Every island gets its own copy of the panel's parts that it reads.
part proofs/islands

import graph
import ./controls { Controls }
import ./fixed
import ./machine { State, signal, state_at, volts_at }
import ./output { Output, Swing, are_clear }
import ./wiring { Cord, Junction, Step, Wiring }

// In a patch of many small pieces, they're put together into about this many islands.
const most_islands = 64

// A part isn't on the panel if copying it could mean copying more parts than this.
const most_copies = 8

// `parts` gives the patch's position for each of the island's parts.
pub data Island { wired: Wiring, parts: List<u32> }

// Where a part is: its island, and its position there.
pub data Home { island: u32, part: u32 }

pub data Islands { all: List<Island>, homes: List<Home> }

pub spec fn Island.is_cut_from(self, whole: Wiring) -> Bool {
  @wired.is_sound() and @parts.size == @wired.steps.size and every at, step in @wired.steps {
    step.part == at
      and @parts[at] < whole.steps.size
      and @wired.scales.get(at) == whole.scales.get(@parts[at])
      and whole.steps.get(whole.step_of(@parts[at])) is some(original)
      and @wired.copies(step.action, whole, original.action, @parts)
  }
}

// Whether each island is a piece of the patch, and each part is at its home.
pub spec fn Islands.make_up(self, whole: Wiring) -> Bool {
  (every island in @all { island.is_cut_from(whole) })
    and @homes.size == whole.steps.size
    and every part, home in @homes { is_home(@all, home, part) }
}

spec fn is_home(all: [Island], home: Home, part: Int) -> Bool {
  all.get(home.island) is some(island) and island.parts.get(home.part) is some(its) and its == part
}

// An island that's run by itself reads as it does in a run of the whole patch. That's still so if
// it's run between other rails, as long as it keeps within both.
pub proof fn island_runs_alike(
  island: Island,
  whole: Wiring,
  script: Controls,
  own_rail: Swing,
  rail: Swing,
  tick: Size,
) {
  spec own = state_at(island.wired, script, own_rail, tick).outputs
  spec all = state_at(whole, script, rail, tick).outputs

  require whole.is_sound(), island.is_cut_from(whole), own_rail == rail or are_clear(own, rail)

  claim own.size == island.parts.size + 1 and all.size == whole.steps.size + 1
  claim every at, part in island.parts { own[at].reads_as(all[part]) }

  run_alike(Pair { island, whole, own_rail, rail }, script, tick)
}

pub fn split(whole: Wiring) -> Islands {
  proved require whole.is_sound()
  claim result.make_up(whole)

  count = whole.steps.size
  panel = panel_steps(whole)
  var all = List<Island>(), homes = List.filled(count, Home { island: 0, part: 0 })
  var places = List.filled(count, u32(0))
  owned = steps_by_island(whole, panel)
  for index, own in owned {
    invariant all.size == index and homes.size == count and places.size == count
    invariant every island in all { island.is_cut_from(whole) }
    invariant every earlier in 0..index {
      every step in owned[earlier] { is_home(all, homes[step.part], step.part) }
    }

    steps = with_panel_first(whole, own, panel)
    parts = steps.map(step => step.part)
    for at, part in parts {
      invariant places.size == count
        and every earlier in parts[..at] { parts.get(places[earlier]) == earlier }

      places[part] = u32(at)
    }

    all.push(Island { wired: whole.cut(steps, parts, places), parts })
    prove every step in steps { whole.steps[whole.step_of(step.part)] == step }
    for at, step in own {
      invariant homes.size == count
        and every earlier in own[..at] { is_home(all, homes[earlier.part], earlier.part) }
      invariant every earlier in 0..index {
        every other in owned[earlier] { is_home(all, homes[other.part], other.part) }
      }

      prove all[index].parts.has(step.part)
      homes[step.part] = Home { island: u32(index), part: places[step.part] }
    }
  }

  prove every part, home in homes { is_home(all, home, part) } by {
    prove whole.steps[whole.step_of(part)].part == part
  }

  Islands { all, homes }
}

spec fn is_panel_of(panel: [u32?], whole: Wiring) -> Bool {
  every part, entry in panel {
    if entry is some(at) { at < whole.steps.size and whole.steps[at].part == part }
  }
}

// For each part that's on the panel, its position in the evaluation list.
fn panel_steps(whole: Wiring) -> List<u32?> {
  claim result.size > whole.steps.size and is_panel_of(result, whole)

  count = whole.steps.size
  var panel = List<u32?>.filled(count + 1, none), copies = List.filled(count + 1, most_copies)
  copies[count] = 0

  // A relay's coil may come later in the list than the relay, so this can take a few rounds.
  var has_grown = true
  while has_grown {
    has_grown = false
    for at, step in whole.steps {
      if panel[step.part] is not none or step.action is :integrator(_) { continue }
      var needed = 1
      whole.each_source(step, source => {
        if source != step.part { needed += copies[source] }
      })

      if needed > most_copies { continue }
      (panel[step.part], copies[step.part], has_grown) = (u32(at), needed, true)
    }
  }

  panel
}

// Each island's steps are still in the order of evaluation. A part of the panel goes with its first
// reader.
fn steps_by_island(whole: Wiring, panel: [u32?]) -> List<List<Step>> {
  claim every own in result {
    every step in own { whole.steps.has(step) }
  }

  claim every step in whole.steps { result.any(own => own.has(step)) }

  count = whole.steps.size
  var pieces = graph.UnionFind(), is_read = List.filled(count, false)
  for step in whole.steps {
    whole.each_source(step, source => {
      if source == count or source == step.part { return }
      if panel[source] is not none and is_read[source] { return }
      is_read[source] = true
      _ = pieces.union(step.part, source)
    })
  }

  var sizes = List.filled(count, 0)
  for part in 0..count { sizes[pieces.find(part)] += 1 }

  var island_of = List.filled(count, 0), island_count = 0, room = 0
  for piece, size in sizes {
    if size == 0 { continue }
    if room <= 0 {
      (island_count, room) = (island_count + 1, count.ceil_div(most_islands))
    }

    island_of[piece] = island_count - 1
    room -= size
  }

  var steps = List.filled(island_count, List<Step>())
  for at, step in whole.steps {
    invariant every own in steps {
      every its in own { whole.steps.has(its) }
    }

    invariant every earlier in whole.steps[..at] { steps.any(own => own.has(earlier)) }

    steps[island_of[pieces.find(step.part)]].push(step)
  }

  steps
}

// An island's steps, after those of all the panel's parts that it has or needs.
fn with_panel_first(whole: Wiring, own: [Step], panel: [u32?]) -> List<Step> {
  proved require is_panel_of(panel, whole)
    and every step in own { whole.steps.has(step) and step.part < panel.size }
  claim every step in result { whole.steps.has(step) }
  claim every step in own { result.any(its => its.part == step.part) }

  var needed = Set.of(own.filter_map(step => panel[step.part])), unvisited: List<Step> = copy own
  spec at_first = needed
  prove every step in own {
    if panel[step.part] is some(at) { at_first.has(at) }
  }

  while unvisited.pop() is some(step) {
    invariant needed.has_all(at_first)

    whole.each_source(step, source => {
      invariant needed.has_all(at_first)

      if panel[source] is some(at) and not needed.has(at) {
        needed.add(at)
        unvisited.push(whole.steps[at])
      }
    })
  }

  order = needed.keys().sorted()
  prove every at in needed { needed.keys().has(at) and order.has(at) }
  steps = order.map(at => whole.steps[at]) + own.filter(step => panel[step.part] is none)
  prove every step in own { steps.any(its => its.part == step.part) } by {
    if panel[step.part] is some(at) { prove needed.has(at) and order.has(at) }
  }

  steps
}
