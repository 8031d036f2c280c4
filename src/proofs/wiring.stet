part of wiring

// A junction's cords stay as they are while more are added.
spec fn Wiring.grows_to(self, after: Wiring) -> Bool {
  @cords.is_prefix_of(after.cords) and after.steps == @steps and after.scales == @scales
}

spec fn Wiring.has_same_stores(self, other: Wiring) -> Bool {
  @dials == other.dials and @integrators == other.integrators and @relays == other.relays
}

// Whether an action's index is for a new item, and nothing else was added.
spec fn Wiring.stores(self, action: Action, after: Wiring) -> Bool {
  @dials.is_prefix_of(after.dials)
    and @integrators.is_prefix_of(after.integrators)
    and @relays.is_prefix_of(after.relays)
    and is_next_index(action.dial(), @dials.size, after.dials.size)
    and is_next_index(action.integrator_index(), @integrators.size, after.integrators.size)
    and is_next_index(action.relay_index(), @relays.size, after.relays.size)
}

spec fn is_next_index(index: Int, count: Int, new_count: Int) -> Bool {
  if index < 0 { new_count == count } else { index == count and new_count == count + 1 }
}

spec fn Wiring.has(self, junction: Junction) -> Bool {
  junction.start <= junction.end <= @cords.size
}

spec fn Wiring.has_inputs(self, action: Action) -> Bool {
  match action {
    :knob(_, _) => true
    :integrator(index) => @integrators.get(index) is some(its) and @has(its.start.junction())
    :summer(input) | :comparator(input, _) => @has(input)
    :relay(_, pulled, released) => @has(pulled) and @has(released)
  }
}

// Whether all that an action reads at once is the reference, or feeds its part.
spec fn Wiring.reads_only_feeds(self, action: Action, parts: [Part], at: Int) -> Bool {
  0 <= at < parts.size and @has_inputs(action) and every source: u32 {
    if @reads_at_once(action, source) { source == parts.size or order.feeds(source, parts[at]) }
  }
}

proof fn inputs_stay(before: Wiring, after: Wiring, action: Action) {
  require before.cords.is_prefix_of(after.cords), before.integrators.is_prefix_of(after.integrators)
  require before.has_inputs(action)
  claim after.has_inputs(action)
  claim every source: u32 {
    after.reads_at_once(action, source) == before.reads_at_once(action, source)
  }
}

proof fn stores_one_more(before: Wiring, step: Step, after: Wiring) {
  require before.has_numbered_stores(),
    before.stores(step.action, after),
    after.steps == before.steps + [step]
  claim after.has_numbered_stores()
}

proof fn equation_stays(before: Wiring, after: Wiring, action: Action, parts: [Part], at: Int) {
  require before.cords.is_prefix_of(after.cords), before.dials.is_prefix_of(after.dials)
  require before.integrators.is_prefix_of(after.integrators),
    before.relays.is_prefix_of(after.relays)
  require before.wires(action, parts, at)
  claim after.wires(action, parts, at)
}
