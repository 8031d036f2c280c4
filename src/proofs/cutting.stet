part of wiring

spec fn Wiring.reads_only_before(self, action: Action, at: Int, reference: Int) -> Bool {
  @has_inputs(action) and every source: u32 {
    if @reads_at_once(action, source) { source < at or source == reference }
  }
}

proof fn copy_stays(
  before: Wiring,
  after: Wiring,
  mine: Action,
  whole: Wiring,
  theirs: Action,
  parts: [u32],
) {
  require before.cords.is_prefix_of(after.cords), before.dials.is_prefix_of(after.dials)
  require before.integrators.is_prefix_of(after.integrators),
    before.relays.is_prefix_of(after.relays)
  require before.copies(mine, whole, theirs, parts)
  claim after.copies(mine, whole, theirs, parts)
}
