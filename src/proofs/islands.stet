// An island's run is part of the whole patch's.
part of islands

// An island and the whole patch, each between its own rails.
spec data Pair { island: Island, whole: Wiring, own_rail: Swing, rail: Swing }

spec fn Pair.part(self, at: Int) -> Int { wiring.whole_part(@island.parts, @whole, at) }

spec fn Pair.step(self, at: Int) -> Step {
  @whole.steps.get(@whole.step_of(@part(at))) else Step { part: 0, action: :integrator(0) }
}

spec fn Pair.is_sound(self) -> Bool { @whole.is_sound() and @island.is_cut_from(@whole) }

spec fn Pair.is_safe(self, own: State) -> Bool {
  @own_rail == @rail or are_clear(own.outputs, @rail)
}

// The furthest that one of the island's outputs can have its rail lifted.
spec fn Pair.room(self, at: Int) -> Swing {
  if at < @island.parts.size { @island.wired.rail_of(at, fixed.max_value) } else { fixed.max_value }
}

spec fn Pair.shares_output(self, own: State, all: State, at: Int) -> Bool {
  own.outputs.get(at) is some(mine)
    and all.outputs.get(@part(at)) is some(theirs)
    and mine.reads_as(theirs)
    and mine.rail == min(@own_rail, @room(at))
    and theirs.rail == min(@rail, @room(at))
}

spec fn Pair.shares_memory(self, own: State, all: State, at: Int) -> Bool {
  step = @island.wired.steps.get(at) else return true
  (mine, theirs) = (step.action, @step(at).action)
  own.knobs.get(mine.dial()) == all.knobs.get(theirs.dial())
    and own.charges.get(mine.integrator_index()) == all.charges.get(theirs.integrator_index())
    and own.armatures.get(mine.relay_index()) == all.armatures.get(theirs.relay_index())
}

spec fn Pair.shares(self, own: State, all: State) -> Bool {
  own.fits(@island.wired) and all.fits(@whole) and every at in 0..=@island.parts.size {
    @shares_output(own, all, at) and @shares_memory(own, all, at)
  }
}

proof fn step_is_copied(pair: Pair, at: Int) {
  require pair.is_sound(), 0 <= at < pair.island.parts.size

  spec mine = pair.island.wired.steps[at]
  claim mine.part == at
    and pair.whole.steps.has(pair.step(at))
    and pair.step(at).part == pair.part(at)
  claim pair.island.wired.copies(mine.action, pair.whole, pair.step(at).action, pair.island.parts)
}

proof fn signals_match(pair: Pair, own: State, all: State, mine: Junction, theirs: Junction) {
  spec piece = pair.island.wired

  require piece.copies_cords(mine, pair.whole, theirs, pair.island.parts)
  require every cord in piece.cords_in(mine) { pair.shares_output(own, all, cord.source) }

  claim signal(piece.cords_in(mine), own.outputs)
    == signal(pair.whole.cords_in(theirs), all.outputs)
}

proof fn advance_alike(pair: Pair, own: State, all: State) {
  require pair.is_sound(), pair.shares(own, all)

  spec own_next = own.advanced(pair.island.wired)
  spec all_next = all.advanced(pair.whole)
  claim pair.shares(own_next, all_next)

  (piece, whole) = (pair.island.wired, pair.whole)
  prove every at in 0..pair.island.parts.size { pair.shares_memory(own_next, all_next, at) } by {
    step_is_copied(pair, at)
    if piece.steps[at].action is :integrator(mine) and pair.step(at).action is :integrator(theirs) {
      signals_match(pair, own, all, piece.integrators[mine].input, whole.integrators[theirs].input)
      signals_match(
        pair,
        own,
        all,
        piece.integrators[mine].start.junction(),
        whole.integrators[theirs].start.junction(),
      )
      signals_match(pair, own, all, piece.integrators[mine].reset, whole.integrators[theirs].reset)
    }

    if piece.steps[at].action is :relay(mine, _, _)
        and pair.step(at).action is :relay(theirs, _, _) {
      signals_match(pair, own, all, piece.relays[mine].coil, whole.relays[theirs].coil)
      prove own.next_armature(piece, mine) == all.next_armature(whole, theirs)
    }
  }
}

proof fn steps_settle_alike(
  pair: Pair,
  own: State,
  all: State,
  tick: Size,
  own_next: State,
  all_next: State,
  count: Int,
) {
  require pair.is_sound(),
    pair.shares(own, all),
    pair.is_safe(own_next),
    0 <= count <= pair.island.parts.size
  require own.settles_to(pair.island.wired, tick, own_next),
    all.settles_to(pair.whole, tick, all_next)
  decreases count
  claim every at in 0..count {
    pair.shares_output(own_next, all_next, at) and pair.shares_memory(own_next, all_next, at)
  }

  if count > 0 {
    (piece, at) = (pair.island.wired, count - 1)
    steps_settle_alike(pair, own, all, tick, own_next, all_next, at)
    step_is_copied(pair, at)
    (mine, theirs) = (piece.steps[at].action, pair.step(at).action)
    prove every source in 0..=pair.island.parts.size {
      if piece.reads_at_once(mine, source) { pair.shares_output(own_next, all_next, source) }
    }

    if mine is :summer(input) | :comparator(input, _)
        and theirs is :summer(its) | :comparator(its, _) {
      signals_match(pair, own_next, all_next, input, its)
    }

    if mine is :integrator(index) and theirs is :integrator(its) {
      (start, its_start) = (piece.integrators[index].start, pair.whole.integrators[its].start)
      signals_match(pair, own_next, all_next, start.junction(), its_start.junction())
    }

    if mine is :relay(_, pulled, released) and theirs is :relay(_, its_pulled, its_released) {
      signals_match(pair, own_next, all_next, pulled, its_pulled)
      signals_match(pair, own_next, all_next, released, its_released)
    }

    prove own.drives(piece, piece.steps[at], tick, own_next)
      and all.drives(pair.whole, pair.step(at), tick, all_next)
  }
}

// Peaks only grow, and lamps stay lit.
proof fn was_safe(pair: Pair, own: State, tick: Size) {
  spec piece = pair.island.wired

  require pair.is_sound(), own.fits(piece), pair.is_safe(own.settled(piece, tick))

  claim pair.is_safe(own)
}

proof fn settle_alike(pair: Pair, own: State, all: State, tick: Size) {
  spec own_next = own.settled(pair.island.wired, tick)
  spec all_next = all.settled(pair.whole, tick)

  require pair.is_sound(), pair.shares(own, all), pair.is_safe(own_next)

  claim pair.shares(own_next, all_next)

  steps_settle_alike(pair, own, all, tick, own_next, all_next, pair.island.parts.size)
}

proof fn run_alike(pair: Pair, script: Controls, tick: Size) {
  spec piece = pair.island.wired

  require pair.is_sound(), pair.is_safe(state_at(piece, script, pair.own_rail, tick))
  decreases tick

  claim pair.shares(
    state_at(piece, script, pair.own_rail, tick),
    state_at(pair.whole, script, pair.rail, tick),
  )

  if tick == 0 {
    (own, all) = (
      machine.new_state(piece, script, pair.own_rail),
      machine.new_state(pair.whole, script, pair.rail),
    )

    settle_alike(pair, own, all, 0)
  } else {
    (own, all) = (
      state_at(piece, script, pair.own_rail, tick - 1),
      state_at(pair.whole, script, pair.rail, tick - 1),
    )
    machine.later_is_settled(
      machine.new_state(piece, script, pair.own_rail).settled(piece, 0),
      piece,
      0,
      tick - 1,
    )
    was_safe(pair, own.advanced(piece), tick)
    run_alike(pair, script, tick - 1)
    advance_alike(pair, own, all)
  }
}
