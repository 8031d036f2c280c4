// Follows the beam through the reels of a run, and exposes a plate to it.
import ./beam { switch_at, turn_ticks }
import ./mover { Wave }
import ./plate { Plate, Print }
import ./recorder { Reel }
import ./taps { Tapped }

// Most objects stand still for many turns. So an object's turns are only noted for as long as its
// shape stays the same, and it's drawn once for all of them.
data Pose {
  volts: List<i32>,  // at each of the shape's taps
  owed: u32 = 0,     // the ticks of a turn that are still to be drawn
  is_listed: Bool = false,
  print: Box<Print>? = none,  // of a whole turn, if the shape can never change
}

// Prints take memory, so any more fixed lines and circles are just drawn.
const most_prints = 32
const whole_turn = u32.max_value()

pub type Painter {
  objects: List<Tapped>,
  poses: List<Pose>,
  owing: List<u32>,  // the objects that may be owed something come first
  owing_count: Size = 0,
  pub exposed: Plate,
  waves: List<Wave>,  // at the taps of the object that has the beam
  pose_waves: List<Wave>,
  cursors: List<Size>,  // how many waves have been taken from each island's tape
}

pub fn Painter.new(objects: [Tapped], island_count: Size) -> Painter {
  most_taps = objects.map(object => object.taps.size).max() else 0
  var poses = objects.map(object => Pose { volts: List.filled(object.shape_taps, i32(0)) })
  var exposed = Plate(), print_count = 0
  for at, tapped in objects {
    if tapped.shape_taps > 0 or tapped.object.shape is :spot(_) { continue }
    beam.trace(tapped.object.shape, [], whole_turn, edit exposed)
    poses[at].print = Box.of(exposed.print())
    print_count += 1
    if print_count == most_prints { break }
  }

  Painter {
    objects,
    poses,
    owing: List.filled(objects.size, u32(0)),
    exposed,
    waves: List.filled(most_taps, [i32(0); turn_ticks]),
    pose_waves: List.filled(most_taps, [i32(0); turn_ticks]),
    cursors: List.filled(island_count, Size(0)),
  }
}

// Paints a reel's ticks from `from` up to `to`. Each call has to begin where the last one ended.
pub simd fn Painter.paint(edit self, reel: Reel, from: Size, to: Size) {
  claim never allocates

  if @objects.is_empty() { return }
  if from == reel.start { @cursors.fill(0) }
  var tick = from, (object, phase) = switch_at(from, @objects.size)
  while tick < to {
    if phase == 0 { @take_waves(reel, object) }
    count = min(turn_ticks - phase, to - tick)
    lit = beam.lit(@objects[object].object.gate, @waves) & u32(((1 << count) - 1) << phase)
    if lit != 0 { @draw(object, lit) }
    (tick, phase) = (tick + count, 0)
    object = if object + 1 == @objects.size { 0 } else { object + 1 }
  }
}

inline fn Painter.take_waves(edit self, reel: Reel, object: Size) {
  for at, home in @objects[object].taps {
    @waves[at] = reel.tapes[home.island].waves[@cursors[home.island]]
    @cursors[home.island] += 1
  }
}

inline fn Painter.draw(edit self, object: Size, lit: u32) {
  waves = @waves[..@objects[object].shape_taps]
  if not waves.all(is_flat) {
    return beam.trace(@objects[object].object.shape, waves, lit, edit @exposed)
  }

  for at in 0..waves.size {
    if @poses[object].volts[at] == @waves[at][0] { continue }
    @pay(object)
    @poses[object].volts[at] = @waves[at][0]
  }

  edit pose = @poses[object]
  pose.owed |= lit
  if not pose.is_listed {
    pose.is_listed = true
    @owing[@owing_count] = u32(object)
    @owing_count += 1
  }
}

inline fn is_flat(wave: Wave) -> Bool {
  var differences: i32 = 0
  for phase in 0..turn_ticks { differences |= wave[phase] ^ wave[0] }
  differences == 0
}

// Draws what an object is owed, in its last pose.
fn Painter.pay(edit self, object: Size) {
  edit pose = @poses[object]
  if pose.owed == 0 { return }
  if pose.owed == whole_turn and pose.print is some(print) {
    @exposed.reprint(print)
  } else {
    for at, volts in pose.volts { @pose_waves[at] = [volts; turn_ticks] }
    beam.trace(@objects[object].object.shape, @pose_waves, pose.owed, edit @exposed)
  }

  pose.owed = 0
}

// Draws all that's owed, so that the plate can be developed.
pub fn Painter.finish(edit self) {
  claim never allocates

  for at in 0..@owing_count {
    object = @owing[at]
    @pay(object)
    @poses[object].is_listed = false
  }

  @owing_count = 0
}
