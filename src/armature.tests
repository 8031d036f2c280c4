// Returns the armature's position after each tick of a coil's history.
fn positions(coil: Str, delay: Delay) -> Text {
  var armature = Armature {}, seen = ""
  for level in coil.bytes {
    armature = armature.after_tick(level == '#', delay)
    seen.push(if armature.is_pulled { '#' } else { '.' })
  }

  seen
}

test positions {
  ".####....", 3 => "...####.."
  "##.##.##.", 3 => "........."
  "###..#...", 3 => "..######."
  "#.#.", 1      => "#.#."
}
