import ./lively
import ./plain
import ./report
import ./samples
import ./survey { stretch_ticks }
import ./trial { Trial }

fn check_against_plain(run: Trial, seed: u64) {
  all = samples.checks(seed, run)
  judged = judge(Survey(run), all)
  wanted = plain.changes_and_results(run, all)
  expect report.changes_and_results(run.written.parts, all, judged) == wanted
  expect judged.is_as_expected() == not (wanted.contains("Failed") or wanted.contains("Unchecked"))
}

test "the changes and results of a patch that keeps switching are the plain ones" (
  seed: u64,
  length: u16,
) {
  check_against_plain(lively.sample(seed).trial(length % 1000), seed)
}

test "the changes and results of a game with several stretches are the plain ones" (
  seed: u64,
  extra: u8,
) {
  set_time_limit(120s)
  check_against_plain(samples.game_trial(seed, 2 * stretch_ticks - 2 + extra % 40), seed)
}

test "one failed or unchecked expectation is enough" {
  good: List<CheckResult> = [:passed, :counted(0, true), :counted(80, false)]
  bad: CheckResult = each(:broken_at(0), :never_seen, :miscounted(0), :unchecked)
  expect ChangesAndResults { changes: [], results: good }.is_as_expected()
  expect not ChangesAndResults { changes: [], results: good + [bad] + good }.is_as_expected()
}
