// The plain way to make each result, from a whole machine that takes every tick. The tests compare
// the tool's results with these, byte for byte.
import ./checks { Check }
import ./fixed
import ./gif
import ./patch { Sum }
import ./plain_gif
import ./plain_screen { Screen, stroke }
import ./trial { Trial }
import ./tube

pub fn trace_csv(run: Trial, interval: Size) -> Text {
  parts = run.written.parts
  var text = "tick,seconds{parts.map(part => ",{part.name}").join("")}\n"
  _ = run.run((settled, tick) => {
    if tick % interval != 0 { return }
    text.add("{tick},{fixed.seconds_text(tick)}")
    for at, part in parts {
      text.add(",{fixed.value_text(settled.outputs[at].volts * (1 << part.scale), 4)}")
    }

    text.add("\n")
  })

  text
}

fn total(sum: Sum, values: [Int]) -> i128 {
  sum.terms.sum(term => i128(term.gain) * (term.part.map(at => values[at]) else fixed.one))
}

// Shows every part's value, in the game's units, at each tick.
fn each_tick(run: Trial, show: fn(Size, [Int])) {
  var values = List.filled(run.written.parts.size, 0)
  _ = run.run((settled, tick) => {
    for at, part in run.written.parts { values[at] = settled.outputs[at].volts * 2.pow(part.scale) }
    show(tick, values)
  })
}

// Whether each check's test is on, at each tick of the run.
pub fn histories(run: Trial, all: [Check]) -> List<List<Bool>> {
  var found = List.filled(all.size, List<Bool>())
  each_tick(run, (_, values) => {
    for at, check in all {
      found[at].push(total(check.test.greater, values) > total(check.test.lesser, values))
    }
  })

  found
}

fn at_tick(tick: Size) -> Text { "at tick {tick} ({fixed.seconds_text(tick)} s)" }

// The end of the report, which tells of the watches and expectations.
pub fn changes_and_results(run: Trial, all: [Check]) -> Text {
  var changes = Map<(Size, Size), Bool>(), results = ""
  for at, history in histories(run, all) {
    Check { text, window, wish, .. } = all[at]
    ticks = List
      .filled_by(history.size, tick => tick)
      .filter(tick => window.first <= tick <= (window.last else tick))
    changed = ticks.filter(tick => history[tick] != (tick > 0 and history[tick - 1]))
    times = changed.count(tick => history[tick])
    if wish is :watch(_) {
      for tick in changed.first_items(100) { changes[(tick, at)] = history[tick] }
      results.add(
        "Count: {text}, {times}{if changed.size > 100 { ", not all listed" } else { "" }}\n"
      )
    } else if window.first > run.last_tick or (window.last else 0) > run.last_tick {
      results.add("Unchecked: {text}\n")
    } else if wish is :always_on and ticks.first_where(tick => not history[tick]) is some(tick) {
      results.add("Failed: {text}, {at_tick(tick)}\n")
    } else if wish is :never_on and ticks.first_where(tick => history[tick]) is some(tick) {
      results.add("Failed: {text}, {at_tick(tick)}\n")
    } else if wish is :sometime_on and not ticks.any(tick => history[tick]) {
      results.add("Failed: {text}\n")
    } else if wish is :times(wanted) and wanted != times {
      results.add("Failed: {text}, counted {times}\n")
    } else {
      results.add("Passed: {text}\n")
    }
  }

  var listed = ""
  each_tick(run, (tick, values) => {
    for at, check in all {
      :watch(named) = check.wish else continue
      is_on = changes.get((tick, at)) else continue
      listed.add("{if is_on { "On" } else { "Off" }}: {check.text}, {at_tick(tick)}")
      for part in named {
        listed.add(", {run.written.parts[part].name} = {fixed.value_text(values[part], 2)}")
      }

      listed.add("\n")
    }
  })

  "\n{listed}{results}"
}

pub fn long_exposure(run: Trial) -> Screen {
  var screen = Screen {}
  _ = run.run((settled, tick) => {
    screen.expose(stroke(settled, tick), 44 + 83 * (tick + 1) / (run.last_tick + 1))
  })

  screen
}

pub fn picture(screen: Screen) -> List<u8> {
  List.filled_by(480 * 480, at => max(tube.unlit[at], screen.glow[at]))
}

// Shows the picture as each frame of a film ends.
pub fn each_frame(run: Trial, show: fn([u8])) {
  var screen = Screen {}
  _ = run.run((settled, tick) => {
    screen.expose(stroke(settled, tick), 127)
    if (tick + 1) * 25 / 8192 == tick * 25 / 8192 and tick != run.last_tick { return }
    show(picture(screen))
    screen.fade()
  })
}

pub fn film_gif(run: Trial) -> List<u8> {
  var file = gif.header(480, tube.palette) + gif.repeat_forever()
  var shown = List.filled(480 * 480, gif.transparent)
  each_frame(run, next => {
    changes = List.filled_by(next.size, at => if next[at] == shown[at] {
      gif.transparent
    } else {
      next[at]
    })

    file.append(plain_gif.frame(480, changes, 4))
    shown = next
  })

  concat([file, gif.trailer])
}
