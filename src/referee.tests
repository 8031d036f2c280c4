import ./lively
import ./plain
import ./report
import ./samples
import ./survey { stretch_ticks }
import ./trial { Trial }

fn check_account(run: Trial, seed: u64) {
  all = samples.checks(seed, run)
  judged = judge(Survey(run), all)
  wanted = plain.account(run, all)
  expect report.account(run.written.parts, all, judged) == wanted
  expect judged.is_as_expected() == not (wanted.contains("Failed") or wanted.contains("Unchecked"))
}

test "the account of a patch that keeps switching is the plain one" (seed: u64, length: u16) {
  check_account(lively.sample(seed).trial(length % 1000), seed)
}

test "the account of a game with several stretches is the plain one" (seed: u64, extra: u8) {
  set_time_limit(120s)
  check_account(samples.game_trial(seed, 2 * stretch_ticks - 2 + extra % 40), seed)
}

test "one failed or unchecked expectation is enough" {
  good: List<Verdict> = [:passed, :counted(0, true), :counted(80, false)]
  bad: Verdict = each(:broken_at(0), :never_seen, :miscounted(0), :unchecked)
  expect Account { sightings: [], verdicts: good }.is_as_expected()
  expect not Account { sightings: [], verdicts: good + [bad] + good }.is_as_expected()
}
