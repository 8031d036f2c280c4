part of groups

spec fn is_member(slot: Int, lead: u32, trail: u32, contact: u32) -> Bool {
  slot != absent and (slot == lead or slot == trail or slot == contact)
}

spec fn body_slots(lead: u32, trail: u32, contact: u32) -> [u32] {
  opaque

  claim every slot in result { is_member(slot, lead, trail, contact) }
  claim lead == absent or result.has(lead), trail == absent or result.has(trail)
  claim contact == absent or result.has(contact)

  [lead, trail, contact].filter(slot => slot != absent)
}

spec fn Group.slots(self, members: [u32]) -> [u32] {
  match self {
    :ramp(slot) => [slot]
    :glide(lead, trail) => body_slots(lead, trail, absent)
    :swing(_, lead, trail, contact) => body_slots(lead, trail, contact)
    :tangle(start, _, end) => if start <= end <= members.size { members[start..end] } else { [] }
  }
}

spec fn Groups.slots(self, at: Int) -> [u32] {
  if @groups.get(at) is some(group) { group.slots(@members) } else { [] }
}

spec fn total_gain(source: u32, feeds: [Feed]) -> Int {
  feeds.sum(feed => if feed.source == source { feed.gain } else { 0 })
}

// Whether a mover's gains stand for all its feeds.
spec fn has_gains(fed: Mover, feeds: [Feed], lead: u32, trail: u32, contact: u32) -> Bool {
  fed_by = feeds_of(fed, feeds)
  (every feed in fed_by { is_member(feed.source, lead, trail, contact) })
    and fed.gains.lead == total_gain(lead, fed_by)
    and fed.gains.trail == total_gain(trail, fed_by)
    and fed.gains.contact == total_gain(contact, fed_by)
}

spec fn is_body(
  build: Build,
  lead: u32,
  trail: u32,
  contact: u32,
  movers: [Mover],
  feeds: [Feed],
) -> Bool {
  0 < lead < movers.size
    and trail < movers.size
    and contact < movers.size
    and lead != trail
    and not movers[lead].is_instant
    and not movers[trail].is_instant
    and (contact == absent or (movers[contact].is_instant and build is not :flight))
    and has_gains(movers[lead], feeds, lead, trail, contact)
    and has_gains(movers[trail], feeds, lead, trail, contact)
    and has_gains(movers[contact], feeds, lead, trail, contact)
    and build.suits(movers[lead].gains, movers[trail].gains, movers[contact].gains)
}

// Whether a group's loop can move its members, with no need of any other mover.
spec fn Group.suits(self, members: [u32], movers: [Mover], feeds: [Feed]) -> Bool {
  match self {
    :ramp(slot) => 0 < slot < movers.size
      and not movers[slot].is_instant
      and feeds_of(movers[slot], feeds).size == 0
    :glide(lead, trail) => is_body(:flight, lead, trail, absent, movers, feeds)
    :swing(build, lead, trail, contact) => is_body(build, lead, trail, contact, movers, feeds)
    :tangle(start, first_instant, end) => start <= first_instant <= end <= members.size
      and mover.is_tangle(movers, feeds, members[start..end], first_instant - start)
  }
}

// Whether each mover is in just one group, which suits it.
pub spec fn Groups.cover(self, movers: [Mover], feeds: [Feed]) -> Bool {
  @count <= @groups.size
    and (every at in 0..@count { @groups[at].suits(@members, movers, feeds) })
    and (every slot in 1..movers.size {
      any at in 0..@count { @slots(at).any(member => member == slot) }
    })
    and every one in 0..@count {
      every other in 0..@count {
        one == other or every slot in @slots(one) { not @slots(other).has(slot) }
      }
    }
}

spec fn has_room(movers: Movers, after: [Level]) -> Bool {
  movers.can_set_out() and after.size == movers.all.size and after[absent] == Level {}
}

pub spec fn Groups.can_move(self, movers: Movers, after: [Level]) -> Bool {
  @cover(movers.all, movers.feeds) and has_room(movers, after)
}

spec fn Group.can_move(self, members: [u32], movers: Movers, after: [Level]) -> Bool {
  @suits(members, movers.all, movers.feeds) and has_room(movers, after)
}

spec fn has_moved(
  slots: [u32],
  movers: Movers,
  before: [Level],
  after: [Level],
  wanted: Int,
  ticks: Int,
) -> Bool {
  movers.keep_in_windows(slots, wanted, ticks)
    and movers.are_at(slots, ticks, after)
    and differ_only_at(slots, before, after)
    and not slots.has(absent)
}

pub spec fn differ_only_in_gains(before: [Mover], after: [Mover]) -> Bool {
  after.size == before.size
    and every slot, each in after { each == Mover { ..before[slot], gains: each.gains } }
}

// Whether each link leads down toward the first slot of its group.
spec fn is_forest(links: [Link], firsts: [Int]) -> Bool {
  firsts.size <= links.size and every slot, first in firsts {
    0 <= first <= links[slot].first <= slot
      and firsts[links[slot].first] == first
      and firsts[first] == first
      and (links[slot].first == slot) == (first == slot)
      and (first == absent) == (slot == absent)
  }
}

// Whether the first `count` movers are in the groups of their sources.
spec fn are_joined(movers: [Mover], feeds: [Feed], firsts: [Int], count: Int) -> Bool {
  count <= movers.size and count <= firsts.size and every slot in 0..count {
    every feed in feeds_of(movers[slot], feeds) {
      feed.source < firsts.size and firsts[feed.source] == firsts[slot]
    }
  }
}

// Whether `next` is the next member of a slot's group, leaving out any before `from`.
spec fn is_next(firsts: [Int], slot: Int, next: Int, from: Int) -> Bool {
  0 <= slot < firsts.size
    and (next == absent
      or (slot < next < firsts.size and from <= next and firsts[next] == firsts[slot]))
    and every other in 0..firsts.size {
      if slot < other and from <= other and firsts[other] == firsts[slot] {
        next != absent and next <= other
      }
    }
}

// Whether these are a group's members below `limit`, in order, of which `charged` integrate.
spec fn lists_set(
  members: [u32],
  charged: Int,
  movers: [Mover],
  firsts: [Int],
  first: Int,
  limit: Int,
) -> Bool {
  limit <= movers.size
    and limit <= firsts.size
    and 0 <= charged <= members.size
    and (every at, slot in members {
      0 < slot < limit
        and firsts[slot] == first
        and movers[slot].is_instant == (at >= charged)
        and every earlier in 0..at { members[earlier] < slot }
    })
    and every slot in 0..limit {
      if firsts[slot] == first { members.any(member => member == slot) }
    }
}

// Whether a group has just the movers whose first slot is `first`, and no members from `end` on.
spec fn Group.is_set(
  self,
  members: [u32],
  end: Int,
  movers: [Mover],
  feeds: [Feed],
  firsts: [Int],
  first: Int,
) -> Bool {
  @suits(members, movers, feeds)
    and (if self is :tangle(_, _, stop) { stop <= end })
    and (every slot in @slots(members) { slot < firsts.size and firsts[slot] == first })
    and every slot, its in firsts {
      if its == first { @slots(members).any(member => member == slot) }
    }
}

proof fn set_is_tangle(
  linked: [Mover],
  movers: [Mover],
  feeds: [Feed],
  firsts: [Int],
  first: Int,
  members: [u32],
  charged: Int,
) {
  require differ_only_in_gains(linked, movers), are_joined(linked, feeds, firsts, linked.size)
  require firsts.size == movers.size,
    lists_set(members, charged, movers, firsts, first, movers.size)
  claim mover.is_tangle(movers, feeds, members, charged)
}

proof fn group_is_untouched(
  group: Group,
  members: [u32],
  new_members: [u32],
  end: Int,
  new_end: Int,
  movers: [Mover],
  new_movers: [Mover],
  feeds: [Feed],
  firsts: [Int],
  first: Int,
) {
  require group.is_set(members, end, movers, feeds, firsts, first), 0 <= end <= new_end
  require end <= members.size, new_members.size == members.size
  require every at in 0..end { new_members[at] == members[at] }
  require new_movers.size == movers.size,
    firsts.size == movers.size,
    new_movers.get(absent) == movers.get(absent)
  require every slot, its in firsts {
    if its == first { new_movers[slot] == movers[slot] }
  }

  claim group.is_set(new_members, new_end, new_movers, feeds, firsts, first)
}

proof fn sets_cover(
  sorted: Groups,
  movers: [Mover],
  feeds: [Feed],
  firsts: [Int],
  owners: [Int],
  end: Int,
) {
  require owners.size == sorted.count,
    sorted.count <= sorted.groups.size,
    firsts.size == movers.size
  require every at, owner in owners {
    sorted.groups[at].is_set(sorted.members, end, movers, feeds, firsts, owner)
  }

  require every late in 0..owners.size {
    every early in 0..late { owners[early] < owners[late] }
  }

  require every slot in 1..movers.size { owners.has(firsts[slot]) }
  claim sorted.cover(movers, feeds)
}

proof fn all_have_moved(sorted: Groups, movers: Movers, after: [Level], ticks: Int) {
  require sorted.can_move(movers, after), ticks >= 0
  require every at in 0..sorted.count {
    movers.keep_in_windows(sorted.slots(at), ticks, ticks)
      and movers.are_at(sorted.slots(at), ticks, after)
  }

  claim movers.reach(ticks, after)

  prove every tick in 0..=ticks { movers.after(tick)[absent] == exact(Level {}) } by {
    mover.spare_stays(movers, tick)
  }
}

proof fn ramp_is_alone(movers: Movers, slot: u32, ticks: Int) {
  require movers.can_set_out(), Group.ramp(slot).suits([], movers.all, movers.feeds), ticks >= 0
  decreases ticks
  claim every tick in 0..=ticks {
    movers.after(tick)[slot] == exact(movers.levels[slot]).ramped(movers.all[slot], tick)
  }

  if ticks > 0 {
    ramp_is_alone(movers, slot, ticks - 1)
    mover.all_take_a_tick(movers, ticks - 1)
  }
}

spec fn frame_of(movers: Movers, lead: u32, trail: u32, contact: u32) -> Frame {
  require lead < movers.all.size, trail < movers.all.size, contact < movers.all.size

  Frame { lead: movers.all[lead], trail: movers.all[trail], contact: movers.all[contact] }
}

spec fn trio_at(movers: Movers, lead: u32, trail: u32, contact: u32, tick: Int) -> mover.Trio {
  require lead < movers.all.size, trail < movers.all.size, contact < movers.all.size

  levels = movers.after(tick)
  mover.Trio { lead: levels[lead], trail: levels[trail], contact: levels[contact] }
}

proof fn gains_add_up(feeds: [Feed], levels: [mover.Exact], lead: u32, trail: u32, contact: u32) {
  require lead < levels.size, trail < levels.size, contact < levels.size
  require lead != trail, lead != contact, trail != contact or trail == absent
  require every feed in feeds { is_member(feed.source, lead, trail, contact) }
  decreases feeds.size
  claim mover.fed(feeds, levels)
    == total_gain(lead, feeds) * levels[lead].volts
      + total_gain(trail, feeds) * levels[trail].volts
      + total_gain(contact, feeds) * levels[contact].volts

  if feeds.last() is some(last) {
    earlier = feeds[..feeds.size - 1]
    gains_add_up(earlier, levels, lead, trail, contact)
  }
}

// A body's own rule is that of all the movers.
proof fn body_takes_a_tick(movers: Movers, lead: u32, trail: u32, contact: u32, tick: Int) {
  require movers.can_set_out(),
    is_body(:general, lead, trail, contact, movers.all, movers.feeds),
    tick >= 0
  claim trio_at(movers, lead, trail, contact, tick + 1)
    == trio_at(movers, lead, trail, contact, tick).next(frame_of(movers, lead, trail, contact))

  mover.all_take_a_tick(movers, tick)
  mover.spare_stays(movers, tick)
  mover.spare_stays(movers, tick + 1)
  (now, next) = (movers.after(tick), movers.after(tick + 1))
  gains_add_up(feeds_of(movers.all[lead], movers.feeds), now, lead, trail, contact)
  gains_add_up(feeds_of(movers.all[trail], movers.feeds), now, lead, trail, contact)
  gains_add_up(feeds_of(movers.all[contact], movers.feeds), next, lead, trail, contact)
  prove every feed in feeds_of(movers.all[contact], movers.feeds) { feed.source != contact }
  prove movers.all[contact].gains.contact == 0
  stepped = trio_at(movers, lead, trail, contact, tick).next(frame_of(movers, lead, trail, contact))
  prove next[lead] == stepped.lead
  prove next[trail] == stepped.trail
  prove next[contact] == stepped.contact
}

proof fn body_follows(movers: Movers, lead: u32, trail: u32, contact: u32, tick: Int) {
  require movers.can_set_out(),
    is_body(:general, lead, trail, contact, movers.all, movers.feeds),
    tick >= 0
  decreases tick
  claim trio_at(movers, lead, trail, contact, tick)
    == trio_at(movers, lead, trail, contact, 0).after(frame_of(movers, lead, trail, contact), tick)

  if tick > 0 {
    body_follows(movers, lead, trail, contact, tick - 1)
    body_takes_a_tick(movers, lead, trail, contact, tick - 1)
  }
}

proof fn body_has_moved(
  movers: Movers,
  lead: u32,
  trail: u32,
  contact: u32,
  end: Body,
  wanted: Int,
  ticks: Int,
) {
  require movers.can_set_out(), is_body(:general, lead, trail, contact, movers.all, movers.feeds)

  spec frame = frame_of(movers, lead, trail, contact)
  spec start = trio(Body {
    lead: movers.levels[lead],
    trail: movers.levels[trail],
    contact: movers.levels[contact],
  })

  require start.goes_as_far(frame, wanted, ticks, trio(end))

  claim movers.keep_in_windows(body_slots(lead, trail, contact), wanted, ticks)
  claim trio(end) == trio_at(movers, lead, trail, contact, ticks)
  claim movers.after(ticks)[absent] == exact(Level {})

  mover.sets_out(movers)
  mover.spare_stays(movers, ticks)
  prove every tick in 0..=ticks + 1 {
    movers.are_in_windows(body_slots(lead, trail, contact), tick)
      == start.after(frame, tick).is_in_windows(frame)
  } by {
    body_follows(movers, lead, trail, contact, tick)
  }
}
