// Says what happened in a run: the changes that were watched, and how each check came out.
import parallel
import ./checks { Check, Wish }
import ./coaster { Coaster }
import ./lookout
import ./output { Volts }
import ./survey { Survey }
import ./tally { Change, Tally, changes_in, is_first, stays, times_on_in }

// A change of the test of the watch that's at `check`, and the voltages of the parts that it names.
pub data WatchedChange { check: Size, change: Change, named: List<(Size, Volts)> = [] }

pub type CheckResult =
  | counted(times: Size, is_all_listed: Bool)  // a watch's
  | passed
  | broken_at(tick: Size)
  | never_seen
  | miscounted(times: Size)
  | unchecked

// Whether it's what a wish deserves, for the ticks of a test's history from `start` up to `end`.
spec fn CheckResult.is_fair(self, wish: Wish, history: [Bool], start: Int, end: Int) -> Bool {
  times = times_on_in(history, start, end)
  match (wish, self) {
    (:watch(_), :counted(count, is_all_listed)) =>
      count == times and is_all_listed == (changes_in(history, start, end).size <= 100)
    (:always_on, :passed) => stays(history, start, end, true)
    (:always_on, :broken_at(tick)) => is_first(tick, history, start, end, false)
    (:never_on, :passed) | (:sometime_on, :never_seen) => stays(history, start, end, false)
    (:never_on, :broken_at(tick)) => is_first(tick, history, start, end, true)
    (:sometime_on, :passed) => not stays(history, start, end, false)
    (:times(wanted), :passed) => times == wanted
    (:times(wanted), :miscounted(count)) => count == times and times != wanted
    else => false
  }
}

// The changes are earliest first, and there's a result for each check.
pub data ChangesAndResults { changes: List<WatchedChange>, results: List<CheckResult> }

pub fn judge(shown: Survey, all: [Check]) -> ChangesAndResults {
  claim result.results.size == all.size

  tallies = lookout.tallies(shown, all)
  var changes = List<WatchedChange>(), results = List<CheckResult>()
  for at, check in all {
    counted = tallies[at] else Tally(check.window.first, false)
    results.push(result_of(check, counted, shown.run.last_tick))
    if check.wish is :watch(_) {
      for change in counted.listed { changes.push(WatchedChange { check: at, change }) }
    }
  }

  // The sort is stable, so ties stay in the file's order.
  changes.sort_by(watched => watched.change.tick)
  spacing = survey.mark_spacing(shown.run)
  stretches = changes.chunks_by(watched => watched.change.tick / spacing)
  filled = parallel.map(stretches, stretch => with_voltages(shown, all, stretch))
  ChangesAndResults { changes: filled.flatten(), results }
}

// Whether no expectation has failed or gone unchecked.
pub fn ChangesAndResults.is_as_expected(self) -> Bool {
  claim result == not any each in @results {
    each is :broken_at(_) | :never_seen | :miscounted(_) | :unchecked
  }

  @results.all(each => each is :counted(_, _) | :passed)
}

fn result_of(check: Check, counted: Tally, last_tick: Size) -> CheckResult {
  // Every tick of the window that the run has was seen, and no other.
  require counted.start == check.window.first
  require counted.end == max(min(check.window.last else last_tick, last_tick) + 1, counted.start)

  // An expectation is unchecked just when it names a tick beyond the run's last.
  claim (result is :unchecked)
    == (check.wish is not :watch(_) and (check.window.last else check.window.first) > last_tick)
  claim every history: [Bool] {
    if counted.is_of(history) and result is not :unchecked {
      result.is_fair(check.wish, history, counted.start, counted.end)
    }
  }

  match check.wish {
    :watch(_) => :counted(counted.times_on, counted.is_all_listed())
    _ if check.window.last_named() > last_tick => :unchecked
    :always_on => if counted.first_off is some(tick) { :broken_at(tick) } else { :passed }
    :never_on => if counted.first_on is some(tick) { :broken_at(tick) } else { :passed }
    :sometime_on => if counted.first_on is none { :never_seen } else { :passed }
    :times(wanted) => if counted.times_on == wanted {
      :passed
    } else {
      :miscounted(counted.times_on)
    }
  }
}

// The changes have to be in order, and to have no mark between them.
fn with_voltages(shown: Survey, all: [Check], changes: [WatchedChange]) -> List<WatchedChange> {
  from = shown.bookmark(changes[0].change.tick)
  var replays = Map<u32, Coaster>(), filled = copy changes
  for edit watched in filled {
    :watch(named) = all[watched.check].wish else panic("only a watch has changes")
    for part in named {
      home = shown.run.split.homes[part]
      edit running = replays.get_or_insert_by(home.island, () => shown.resume(from, home.island))
      running.go_to(watched.change.tick)
      watched.named.push((part, running.volts(home.part)))
    }
  }

  filled
}
