fn tally_of(start: Size, was_on: Bool, states: [Bool]) -> Tally {
  var counted = Tally(start, was_on)
  for spell in states.chunks_by(is_on => is_on) { counted.see(spell[0], spell.size) }

  counted
}

fn blinking(ticks: Size) -> List<Bool> { List.filled_by(ticks, tick => tick % 2 == 0) }

test "a test that's already on hasn't come on" {
  counted = tally_of(10, true, [true, true, false, true])
  expect counted.first_on == 10 and counted.first_off == 12 and counted.times_on == 1
  expect counted.listed == [Change { tick: 12, is_on: false }, Change { tick: 13, is_on: true }]
}

test "a change at the first tick is seen" (is_on: Bool) {
  counted = tally_of(10, not is_on, [is_on])
  expect counted.listed == [Change { tick: 10, is_on }] and counted.times_on == Int(is_on)
}

test "only the first 100 changes are listed, but all are counted" {
  ticks = each(99, 100, 101, 1001)
  counted = tally_of(0, false, blinking(ticks))
  expect counted.listed.map(change => change.tick) == List.filled_by(min(ticks, 100), tick => tick)
  expect counted.is_all_listed() == (ticks <= 100) and counted.times_on == (ticks + 1) / 2
}

test "two tallies join into the whole one, wherever the ticks are cut" (
  was_on: Bool,
  drawn: List<Bool>,
  blinks: u8,
  at: u16,
) {
  states = drawn + blinking(blinks)
  cut = at % (states.size + 1)
  var joined = tally_of(7, was_on, states[..cut])
  joined.join(tally_of(7 + cut, states.get(cut - 1) else was_on, states[cut..]))
  expect joined == tally_of(7, was_on, states)
}
