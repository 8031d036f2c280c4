// The beam's connections to the islands. An object needs a few parts' voltages, and only during its
// own turns, so no more than those are recorded.
import ./fixed { one }
import ./islands { Home }
import ./patch { Object, Point, Shape }
import ./trial { Trial }
import ./wiring { Cord, Junction, gain_bits }

// A junction, with its constants added up. Its cords' sources are positions among its object's
// taps. If all their gains are small whole numbers, it can be worked out in 64 bits.
pub data Input { constant: i128, cords: List<Cord>, is_whole: Bool }

const max_whole_gain = 1 << 20

// The first `shape_taps` of the taps are those that the shape depends on. The rest are the gate's.
pub data Tapped { object: Object<Input>, taps: List<Home>, shape_taps: Size }

pub fn of_objects(run: Trial) -> List<Tapped> {
  run.wired.objects.map(object => {
    var parts = Map<u32, u32>()
    shape: Shape<Input> = match object.shape {
      :spot(at) => :spot(tap_point(run, at, edit parts))
      :line(from, to) => :line(tap_point(run, from, edit parts), tap_point(run, to, edit parts))
      :circle(center, radius) =>
        :circle(tap_point(run, center, edit parts), tap(run, radius, edit parts))
    }

    shape_taps = parts.size
    gate = tap(run, object.gate, edit parts)
    taps = parts.map((part, _) => run.split.homes[part])
    Tapped { object: Object { shape, gate }, taps, shape_taps }
  })
}

fn tap_point(run: Trial, point: Point<Junction>, edit parts: Map<u32, u32>) -> Point<Input> {
  Point { x: tap(run, point.x, edit parts), y: tap(run, point.y, edit parts) }
}

// `parts` gives each tapped part's position among the taps.
fn tap(run: Trial, junction: Junction, edit parts: Map<u32, u32>) -> Input {
  var constant: i128 = 0, cords = List<Cord>()
  for cord in run.wired.cords[junction.start..junction.end] {
    if cord.source == run.written.parts.size {
      constant += i128(cord.gain) * one
    } else {
      next = u32(parts.size)
      cords.push(Cord { ..cord, source: parts.get_or_insert(cord.source, next) })
    }
  }

  total_gain = constant.abs() / one + cords.sum(cord => i128(cord.gain.abs()))
  is_whole = total_gain >> gain_bits < max_whole_gain
    and cords.all(cord => cord.gain % (1 << gain_bits) == 0)
  Input { constant, cords, is_whole }
}
