// Sorts a course's movers into groups that don't feed one another, and picks a loop for each.
part proofs/groups

import ./beam { turn_ticks }
import ./glide { Drag }
import ./mover {
  Body, Build, Feed, Frame, Gains, Level, Mover, Movers, Wave, are_wired, differ_only_at, exact,
  feeds_of, instants_come_last, trio,
}
import ./output { Volts }
import ./wiring { Wiring }

// A body's missing members have this slot, whose mover has no input and stays at zero.
pub const absent = 0

type Group =
  | ramp(slot: u32)
  | glide(lead: u32, trail: u32)
  | swing(build: Build, lead: u32, trail: u32, contact: u32)
  | tangle(start: u32, first_instant: u32, end: u32)  // positions in `members`

// A mover's place in its group, whose members are linked in the order of their slots.
data Link { first: u32 = 0, next: u32 = absent }

pub type Groups {
  groups: List<Group>,
  count: Size = 0,
  links: List<Link>,
  members: List<u32>,
  drags: Map<Int, Drag>,  // each light drag in the patch, by its gain
}
  claim every gain, drag in @drags { drag.strength == -gain }

pub fn Groups.new(wired: Wiring, room: Size) -> Groups {
  var drags = Map<Int, Drag>()
  for step in wired.steps {
    :integrator(index) = step.action else continue
    input = wired.integrators[index].input
    gain = wired.cords[input.start..input.end].sum(cord => {
      if cord.source == step.part { i128(cord.gain) } else { 0 }
    })

    if Int.of(gain) is some(own) and glide.is_light_drag(own) { drags[own] = Drag(own) }
  }

  Groups {
    groups: List.filled(room, Group.ramp(absent)),
    links: List.filled(room, Link {}),
    members: List.filled(room, u32(absent)),
    drags,
  }
}

pub fn Groups.sort(edit self, edit movers: [Mover], feeds: [Feed]) {
  proved require are_wired(movers, feeds)
  claim @cover(movers, feeds) and differ_only_in_gains(old movers, movers)
  claim are_wired(movers, feeds)

  firsts = link(edit @links, movers, feeds)
  @count = 0
  var end: Size = 0
  spec var owners = List<Int>()
  for first in 1..movers.size {
    invariant differ_only_in_gains(old movers, movers) and movers[absent] == Mover {}
    invariant owners.size == @count and @count <= @groups.size and 0 <= end <= @members.size
    invariant every at, owner in owners {
      0 < owner < first and @groups[at].is_set(@members, end, movers, feeds, firsts, owner)
    }

    invariant every late in 0..owners.size {
      every early in 0..late { owners[early] < owners[late] }
    }

    invariant every slot in 1..movers.size {
      if firsts[slot] < first { owners.has(firsts[slot]) }
    }

    if @links[first].first != first { continue }
    spec (members_before, movers_before) = (@members, movers)
    start = end
    (stop, charged) = gather(@links, u32(first), movers, edit @members, start, firsts)
    end = stop
    members = @members[start..end]
    proof set_is_tangle(old movers, movers, feeds, firsts, first, members, charged)
    group = as_body(members, charged, edit movers, feeds)
      else :tangle(u32(start), u32(start + charged), u32(end))
    prove group.is_set(@members, end, movers, feeds, firsts, first)
    prove every at, owner in owners {
      @groups[at].is_set(@members, end, movers, feeds, firsts, owner)
    } by {
      group_is_untouched(
        @groups[at],
        members_before,
        @members,
        start,
        end,
        movers_before,
        movers,
        feeds,
        firsts,
        owner,
      )
    }

    @groups[@count] = group
    @count += 1
    spec owners = owners + [first]
  }

  proof sets_cover(self, movers, feeds, firsts, owners, end)
}

// Links the movers that feed one another. For the proofs, it returns the first slot of each one's
// group.
fn link(edit links: [Link], movers: [Mover], feeds: [Feed]) -> ProofOnly<List<Int>> {
  proved require are_wired(movers, feeds)
  claim result.size == movers.size
    and is_forest(links, result)
    and are_joined(movers, feeds, result, movers.size)
  claim every slot in 1..movers.size { is_next(result, slot, links[slot].next, 0) }

  for slot in 0..movers.size { links[slot] = Link { first: u32(slot) } }
  spec var firsts = range_list(0, movers.size)
  for slot, fed in movers {
    invariant firsts.size == movers.size
      and is_forest(links, firsts)
      and are_joined(movers, feeds, firsts, slot)

    fed_by = fed.feeds_in(feeds)
    for at, feed in fed_by {
      invariant every earlier in fed_by[..at] { firsts[earlier.source] == firsts[slot] }

      one = first_of(edit links, u32(slot), proof_only(firsts))
      other = first_of(edit links, feed.source, proof_only(firsts))
      links[max(one, other)].first = min(one, other)
      spec firsts =
        firsts.map(first => if first == max(one, other) { Int(min(one, other)) } else { first })
    }
  }

  for slot in reverse 1..movers.size {
    invariant every other in 1..movers.size {
      if other >= slot or firsts[other] == other { is_next(firsts, other, links[other].next, slot) }
    }

    first = first_of(edit links, u32(slot), proof_only(firsts))
    if first == slot { continue }
    links[slot].next = links[first].next
    links[first].next = u32(slot)
  }

  proof_only(firsts)
}

// This shortens the way for next time, as in any union-find.
fn first_of(edit links: [Link], slot: u32, firsts: ProofOnly<List<Int>>) -> u32 {
  proved require is_forest(links, firsts) and slot < firsts.size
  claim is_forest(links, firsts) and result == firsts[slot]
  claim every at, each in links { each.next == (old links)[at].next }

  var at = slot
  while links[at].first != at {
    links[at].first = links[links[at].first].first
    at = links[at].first
  }

  at
}

// Lists a group's members from `start` on. Returns where they end, and how many of them integrate.
inline fn gather(
  links: [Link],
  first: u32,
  movers: [Mover],
  edit members: [u32],
  start: Size,
  firsts: ProofOnly<List<Int>>,
) -> (Size, Size) {
  proved require is_forest(links, firsts) and firsts.size == movers.size and 0 < first < movers.size
  proved require firsts[first] == first and instants_come_last(movers) and start <= members.size
  proved require every slot in 1..movers.size { is_next(firsts, slot, links[slot].next, 0) }
  claim start < result.0 <= members.size
    and every at in 0..start { members[at] == (old members)[at] }
  claim lists_set(members[start..result.0], result.1, movers, firsts, first, movers.size)

  var next = start, charged: Size = 0, slot = first
  while slot != absent {
    invariant if slot == absent {
      next > start
    } else {
      slot < movers.size and firsts[slot] == first
    }

    invariant lists_set(
      members[start..next],
      charged,
      movers,
      firsts,
      first,
      if slot == absent { movers.size } else { Int(slot) },
    )

    members[next] = slot
    next += 1
    charged += Int(not movers[slot].is_instant)
    slot = links[slot].next
  }

  (next, charged)
}

// If the members are few enough to be a body, this fills in their gains.
fn as_body(members: [u32], charged: Int, edit movers: [Mover], feeds: [Feed]) -> Group? {
  proved require members.size > 0 and mover.is_tangle(movers, feeds, members, charged)
  proved require are_wired(movers, feeds)
  claim differ_only_in_gains(old movers, movers)
  claim every slot, each in movers {
    each == (old movers)[slot] or members.any(member => member == slot)
  }

  claim if result is some(group) {
    group is not :tangle(_, _, _)
      and group.suits([], movers, feeds)
      and every slot: u32 { group.slots([]).has(slot) == members.has(slot) }
  }

  if charged == 0 or charged > 2 or members.size > charged + 1 { return none }
  first = members[0]
  if members.size == 1 and movers[first].feeds_in(feeds).is_empty() { return :ramp(first) }

  second: u32 = if charged == 2 { members[1] } else { absent }
  contact: u32 = if members.size > charged { members[charged] } else { absent }

  // Of a velocity and a position, the velocity leads.
  is_led = movers[first].feeds_in(feeds).any(feed => feed.source == second)
  (lead, trail) = if is_led { (second, first) } else { (first, second) }
  prove every slot: u32 { members.has(slot) == is_member(slot, lead, trail, contact) }
  for at, slot in members {
    invariant differ_only_in_gains(old movers, movers)
    invariant every other, each in movers {
      if members[..at].any(member => member == other) {
        has_gains(each, feeds, lead, trail, contact)
      } else {
        each == (old movers)[other]
      }
    }

    fed_by = movers[slot].feeds_in(feeds)
    movers[slot].gains = Gains {
      lead: gain_from(lead, fed_by),
      trail: gain_from(trail, fed_by),
      contact: gain_from(contact, fed_by),
    }
  }

  build = mover.build_of(movers[lead].gains, movers[trail].gains, movers[contact].gains)
  if build is :spring and contact == absent {
    :glide(lead, trail)
  } else {
    :swing(build, lead, trail, contact)
  }
}

fn gain_from(source: u32, feeds: [Feed]) -> Int {
  claim result == total_gain(source, feeds)

  feeds.sum(feed => if feed.source == source { feed.gain } else { 0 })
}

inline fn body_of(movers: Movers, lead: u32, trail: u32, contact: u32) -> Body {
  Body { lead: movers.levels[lead], trail: movers.levels[trail], contact: movers.levels[contact] }
}

// Sets `after` to the levels some ticks on from those of `movers`, and returns how many. That's
// `ticks`, unless a mover would leave its window sooner.
pub fn Groups.move(self, movers: Movers, edit after: [Level], ticks: Size) -> Size {
  proved require @can_move(movers, after)
  claim result <= ticks and movers.reach(result, after)

  @move_together(movers, edit after, ticks, false, (_, _, _) => {})
}

// This does the same, and keeps each tick's voltages in the movers' waves, from `phase` on.
pub fn Groups.move_watched(
  self,
  movers: Movers,
  edit after: [Level],
  ticks: Size,
  edit waves: [Wave],
  phase: Size,
) -> Size {
  require phase + ticks <= turn_ticks
  proved require @can_move(movers, after)
  claim result <= ticks and movers.reach(result, after)

  @move_together(movers, edit after, ticks, true, (slot, done, volts) => {
    waves[slot][phase + done] = i32(volts)
  })
}

// If a group stops short, those that have already gone further are moved again.
inline fn Groups.move_together(
  self,
  movers: Movers,
  edit after: [Level],
  ticks: Size,
  is_watched: Bool,
  watch: fn(u32, Size, Volts),
) -> Size {
  proved require @can_move(movers, after)
  claim result <= ticks and movers.reach(result, after)

  var reached = ticks, overshot = 0
  for at, group in @groups[..@count] {
    invariant reached <= ticks and 0 <= overshot <= at and @can_move(movers, after)
    invariant every done in 0..at { movers.keep_in_windows(@slots(done), reached, reached) }
    invariant every done in overshot..at { movers.are_at(@slots(done), reached, after) }

    safe = if is_watched {
      @walk(group, movers, edit after, reached, watch)
    } else {
      @hurry(group, movers, edit after, reached)
    }

    if safe < reached { (reached, overshot) = (safe, at) }
  }

  for at, group in @groups[..overshot] {
    invariant @can_move(movers, after)
    invariant every done in 0..@count {
      if done < at or done >= overshot { movers.are_at(@slots(done), reached, after) }
    }

    _safe = if is_watched {
      @walk(group, movers, edit after, reached, watch)
    } else {
      @hurry(group, movers, edit after, reached)
    }

    prove movers.keep_in_windows(@slots(at), reached, reached) and _safe == reached
  }

  proof all_have_moved(self, movers, after, reached)
  reached
}

// Moves a group the quickest way, which may skip ticks.
fn Groups.hurry(self, group: Group, movers: Movers, edit after: [Level], ticks: Size) -> Size {
  proved require group.can_move(@members, movers, after)
  claim has_moved(group.slots(@members), movers, old after, after, ticks, result)

  match group {
    :ramp(slot) => ramp(slot, movers, edit after, ticks)
    :glide(lead, trail) => {
      var body = body_of(movers, lead, trail, absent)
      drag = @drags.get(movers.all[lead].gains.lead)
      reached = glide.glide(movers.all[lead], movers.all[trail], drag, edit body, ticks)
      (after[lead], after[trail]) = (body.lead, body.trail)
      proof body_has_moved(movers, lead, trail, absent, body, ticks, reached)
      reached
    }
    :swing(_, _, _, _) | :tangle(_, _, _) =>
      @walk(group, movers, edit after, ticks, (_, _, _) => {})
  }
}

// Moves a group through every tick, and shows `watch` each member's voltage at each.
fn Groups.walk(
  self,
  group: Group,
  movers: Movers,
  edit after: [Level],
  ticks: Size,
  watch: fn(u32, Size, Volts),
) -> Size {
  proved require group.can_move(@members, movers, after)
  claim has_moved(group.slots(@members), movers, old after, after, ticks, result)

  match group {
    :ramp(slot) => {
      reached = ramp(slot, movers, edit after, ticks)
      var charge = movers.levels[slot].charge
      for done in 0..reached {
        charge += movers.all[slot].bias
        watch(slot, done, mover.volts_of(charge))
      }

      reached
    }
    :glide(lead, trail) => swing(:flight, [lead, trail, absent], movers, edit after, ticks, watch)
    :swing(build, lead, trail, contact) =>
      swing(build, [lead, trail, contact], movers, edit after, ticks, watch)
    :tangle(start, first_instant, end) => {
      (charged, instant) = (@members[start..first_instant], @members[first_instant..end])
      members = @members[start..end]
      var reached = ticks
      loop {
        invariant differ_only_at(members, old after, after)
        invariant reached == ticks
          or (reached < ticks and not movers.are_in_windows(members, reached + 1))

        for slot in members { after[slot] = movers.levels[slot] }

        safe = mover.tangle(charged, instant, movers, edit after, reached, (done, now) => {
          for slot in members { watch(slot, done, now[slot].volts) }
        })

        if safe == reached { return reached }
        reached = safe
      }
    }
  }
}

inline fn ramp(slot: u32, movers: Movers, edit after: [Level], ticks: Size) -> Size {
  proved require Group.ramp(slot).can_move([], movers, after)
  claim has_moved([slot], movers, old after, after, ticks, result)

  after[slot] = movers.levels[slot]
  reached = mover.ramp(movers.all[slot], edit after[slot], ticks)
  proof ramp_is_alone(movers, slot, reached + 1)
  reached
}

inline fn swing(
  build: Build,
  slots: [u32; 3],
  movers: Movers,
  edit after: [Level],
  ticks: Size,
  watch: fn(u32, Size, Volts),
) -> Size {
  spec group = Group.swing(build, slots[0], slots[1], slots[2])
  proved require group.can_move([], movers, after)
  claim has_moved(group.slots([]), movers, old after, after, ticks, result)

  [lead, trail, contact] = slots
  var body = body_of(movers, lead, trail, contact)
  frame = Frame { lead: movers.all[lead], trail: movers.all[trail], contact: movers.all[contact] }
  reached = mover.swing(build, frame, edit body, ticks, (done, leading, trailing, touching) => {
    watch(lead, done, leading)
    watch(trail, done, trailing)
    watch(contact, done, touching)
  })

  (after[lead], after[trail], after[contact]) = (body.lead, body.trail, body.contact)
  proof body_has_moved(movers, lead, trail, contact, body, ticks, reached)
  reached
}

// Whether one body, or nothing, is all that moves. Then no ticks ever have to be taken again.
pub fn Groups.is_simple(self) -> Bool {
  @count == 0 or (@count == 1 and @groups[0] is not :tangle(_, _, _))
}
