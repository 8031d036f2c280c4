// Sorts a course's movers into groups that don't feed one another, and picks a loop for each.
import ./beam { turn_ticks }
import ./glide { Drag }
import ./mover { Body, Build, Feed, Frame, Gains, Level, Mover, Wave }
import ./output { Volts }
import ./wiring { Wiring }

// A body's missing members have this slot, whose mover has no input and stays at zero.
pub const absent = 0

type Group =
  | ramp(slot: u32)
  | glide(lead: u32, trail: u32)
  | swing(build: Build, lead: u32, trail: u32, contact: u32)
  | tangle(start: u32, first_instant: u32, end: u32)  // positions in `members`

// A mover's place in its group, whose members are linked in the order of their slots.
data Link { first: u32 = 0, next: u32 = absent }

pub type Groups {
  groups: List<Group>,
  count: Size = 0,
  links: List<Link>,
  members: List<u32>,
  drags: Map<Int, Drag>,  // each light drag in the patch, by its gain
}

pub fn Groups.new(wired: Wiring, room: Size) -> Groups {
  var drags = Map<Int, Drag>()
  for step in wired.steps {
    :integrator(index) = step.action else continue
    input = wired.integrators[index].input
    gain = wired.cords[input.start..input.end].sum(cord => {
      if cord.source == step.part { i128(cord.gain) } else { 0 }
    })

    if Int.of(gain) is some(own) and glide.is_light_drag(own) { drags[own] = Drag(own) }
  }

  Groups {
    groups: List.filled(room, Group.ramp(absent)),
    links: List.filled(room, Link {}),
    members: List.filled(room, u32(absent)),
    drags,
  }
}

// The movers before `first_instant` integrate their inputs.
pub fn Groups.sort(edit self, edit movers: [Mover], first_instant: Size, feeds: [Feed]) {
  @link(movers, feeds)
  @count = 0
  var end = 0
  for first in 1..movers.size {
    if @links[first].first != first { continue }
    var start = end, charged = 0, slot = u32(first)
    while slot != absent {
      @members[end] = slot
      end += 1
      charged += Int(slot < first_instant)
      slot = @links[slot].next
    }

    @groups[@count] = as_body(@members[start..end], charged, edit movers, feeds)
      else :tangle(u32(start), u32(start + charged), u32(end))
    @count += 1
  }
}

fn Groups.link(edit self, movers: [Mover], feeds: [Feed]) {
  for slot in 0..movers.size { @links[slot] = Link { first: u32(slot) } }
  for slot, fed in movers {
    for feed in fed.feeds_in(feeds) {
      (one, other) = (@first_of(u32(slot)), @first_of(feed.source))
      @links[max(one, other)].first = min(one, other)
    }
  }

  for slot in reverse 1..movers.size {
    first = @first_of(u32(slot))
    if first == slot { continue }
    @links[slot].next = @links[first].next
    @links[first].next = u32(slot)
  }
}

// This shortens the way for next time, as in any union-find.
fn Groups.first_of(edit self, slot: u32) -> u32 {
  var at = slot
  while @links[at].first != at {
    @links[at].first = @links[@links[at].first].first
    at = @links[at].first
  }

  at
}

// If the members are few enough to be a body, this fills in their gains.
fn as_body(members: [u32], charged: Int, edit movers: [Mover], feeds: [Feed]) -> Group? {
  if charged > 2 or members.size > charged + 1 { return none }
  first = members[0]
  if members.size == 1 and movers[first].feeds_in(feeds).is_empty() { return :ramp(first) }

  second: u32 = if charged == 2 { members[1] } else { absent }
  contact: u32 = if members.size > charged { members[charged] } else { absent }

  // Of a velocity and a position, the velocity leads.
  is_led = movers[first].feeds_in(feeds).any(feed => feed.source == second)
  (lead, trail) = if is_led { (second, first) } else { (first, second) }
  for slot in members {
    fed_by = movers[slot].feeds_in(feeds)
    movers[slot].gains = Gains {
      lead: gain_from(lead, fed_by),
      trail: gain_from(trail, fed_by),
      contact: gain_from(contact, fed_by),
    }
  }

  build = mover.build_of(movers[lead].gains, movers[trail].gains, movers[contact].gains)
  if build is :spring and contact == absent {
    :glide(lead, trail)
  } else {
    :swing(build, lead, trail, contact)
  }
}

fn gain_from(source: u32, feeds: [Feed]) -> Int {
  feeds.sum(feed => if feed.source == source { feed.gain } else { 0 })
}

// A course's movers, with their levels as they set out.
pub data Movers { all: [Mover], feeds: [Feed], levels: [Level] }

inline fn Movers.body(self, lead: u32, trail: u32, contact: u32) -> Body {
  Body { lead: @levels[lead], trail: @levels[trail], contact: @levels[contact] }
}

// Sets `after` to the levels some ticks on from `before`, and returns how many. That's `ticks`,
// unless a mover would leave its window sooner.
pub fn Groups.move(self, movers: Movers, edit after: [Level], ticks: Size) -> Size {
  @move_together(ticks, (group, most) => @hurry(group, movers, edit after, most))
}

// This does the same, and keeps each tick's voltages in the movers' waves, from `phase` on.
pub fn Groups.move_watched(
  self,
  movers: Movers,
  edit after: [Level],
  ticks: Size,
  edit waves: [Wave],
  phase: Size,
) -> Size {
  require phase + ticks <= turn_ticks

  @move_together(ticks, (group, most) => {
    @walk(group, movers, edit after, most, (slot, done, volts) => {
      waves[slot][phase + done] = i32(volts)
    })
  })
}

// If a group stops short, those that have already gone further are moved again.
inline fn Groups.move_together(self, ticks: Size, move: fn(Group, Size) -> Size) -> Size {
  var reached = ticks, overshot = 0
  for at, group in @groups[..@count] {
    safe = move(group, reached)
    if safe < reached { (reached, overshot) = (safe, at) }
  }

  for group in @groups[..overshot] { _ = move(group, reached) }

  reached
}

// Moves a group the quickest way, which may skip ticks.
fn Groups.hurry(self, group: Group, movers: Movers, edit after: [Level], ticks: Size) -> Size {
  match group {
    :ramp(slot) => {
      after[slot] = movers.levels[slot]
      mover.ramp(movers.all[slot], edit after[slot], ticks)
    }
    :glide(lead, trail) => {
      var body = movers.body(lead, trail, absent)
      drag = @drags.get(movers.all[lead].gains.lead)
      reached = glide.glide(movers.all[lead], movers.all[trail], drag, edit body, ticks)
      (after[lead], after[trail]) = (body.lead, body.trail)
      reached
    }
    :swing(_, _, _, _) | :tangle(_, _, _) =>
      @walk(group, movers, edit after, ticks, (_, _, _) => {})
  }
}

// Moves a group through every tick, and shows `watch` each member's voltage at each.
fn Groups.walk(
  self,
  group: Group,
  movers: Movers,
  edit after: [Level],
  ticks: Size,
  watch: fn(u32, Size, Volts),
) -> Size {
  match group {
    :ramp(slot) => {
      after[slot] = movers.levels[slot]
      reached = mover.ramp(movers.all[slot], edit after[slot], ticks)
      var charge = movers.levels[slot].charge
      for done in 0..reached {
        charge += movers.all[slot].bias
        watch(slot, done, mover.volts_of(charge))
      }

      reached
    }
    :glide(lead, trail) => swing(:flight, [lead, trail, absent], movers, edit after, ticks, watch)
    :swing(build, lead, trail, contact) =>
      swing(build, [lead, trail, contact], movers, edit after, ticks, watch)
    :tangle(start, first_instant, end) => {
      (charged, instant) = (@members[start..first_instant], @members[first_instant..end])
      var reached = ticks
      loop {
        for slot in @members[start..end] { after[slot] = movers.levels[slot] }
        safe = mover.tangle(
          charged,
          instant,
          movers.all,
          movers.feeds,
          edit after,
          reached,
          (done, now) => {
            for slot in @members[start..end] { watch(slot, done, now[slot].volts) }
          },
        )

        if safe == reached { return reached }
        reached = safe
      }
    }
  }
}

inline fn swing(
  build: Build,
  slots: [u32; 3],
  movers: Movers,
  edit after: [Level],
  ticks: Size,
  watch: fn(u32, Size, Volts),
) -> Size {
  [lead, trail, contact] = slots
  var body = movers.body(lead, trail, contact)
  frame = Frame { lead: movers.all[lead], trail: movers.all[trail], contact: movers.all[contact] }
  reached = mover.swing(build, frame, edit body, ticks, (done, leading, trailing, touching) => {
    watch(lead, done, leading)
    watch(trail, done, trailing)
    watch(contact, done, touching)
  })

  (after[lead], after[trail], after[contact]) = (body.lead, body.trail, body.contact)
  reached
}

// Whether one body, or nothing, is all that moves. Then no ticks ever have to be taken again.
pub fn Groups.is_simple(self) -> Bool {
  @count == 0 or (@count == 1 and @groups[0] is not :tangle(_, _, _))
}
