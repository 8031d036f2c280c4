part of order

// What's true of a search between its steps.
spec fn Search.is_sound(self, parts: [Part]) -> Bool {
  @sources.size == parts.size
    and @places.size == parts.size
    and @found_counts.size == parts.size
    and (every part, its in @sources { are_sources(its, parts[part]) })
    and @has_true_places()
    and (every depth in 1..@path.size { @sources[@path[depth - 1]].has(@path[depth]) })
    and every part in 0..parts.size { @has_found_sources(part) }
}

spec fn are_sources(sources: [u32], target: Part) -> Bool {
  (every source in sources { feeds(source, target) }) and every source: u32 {
    if feeds(source, target) { sources.has(source) }
  }
}

spec fn Search.has_true_places(self) -> Bool {
  (every part, place in @places {
    match place {
      :unseen => true
      :on_path(at) => at < @path.size and @path[at] == part
      :listed(at) => at < @list.size and @list[at] == part
    }
  })
    and (every at, part in @path { part < @places.size and @places[part] == :on_path(at) })
    and (every at, part in @list { part < @places.size and @places[part] == :listed(at) })
    and @list.size == @places.count(place => place is :listed(_))
}

// The sources that a part has found are in the list. If it's there too, it has found them all, and
// they come before it.
spec fn Search.has_found_sources(self, part: Int) -> Bool {
  require 0 <= part < @places.size, part < @sources.size, part < @found_counts.size

  every at, source in @sources[part] {
    if at < @found_counts[part] or @places[part] is :listed(_) {
      @places.get(source) is some(:listed(early))
        and if @places[part] is :listed(late) { early < late }
    }
  }
}

spec fn Search.unseen_count(self) -> Int { @places.count(place => place is :unseen) }

spec fn Search.sources_left(self) -> Int {
  part = @path.last() else return 0
  max((@sources.get(part)?.size else 0) - (@found_counts.get(part) else 0), 0)
}

spec fn Search.is_further_than(self, before: Search) -> Bool {
  @places.size == before.places.size
    and (every part, place in @places {
      if place is :unseen { before.places[part] is :unseen }
    })
    and (@unseen_count(), @path.size, @sources_left())
      < (before.unseen_count(), before.path.size, before.sources_left())
}

spec fn position(list: [u32], part: Int) -> Int {
  list.find_where(listed => listed == part) else list.size
}

// Each member of a loop would have to come before the one that it feeds, and so before itself.
proof fn order_rules_out_loop(parts: [Part], list: [u32], members: [u32]) {
  require is_working_order(parts, list)
  claim not is_loop(parts, members)

  if is_loop(parts, members) {
    prove every at in 0..members.size { position(list, members[at]) <= position(list, members[0]) }
  }
}
