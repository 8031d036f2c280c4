#!/bin/sh
# Writes a class's trial runs into a folder: the two sample games, with ten minutes of moves each,
# and two minutes of twenty balls in a box. Usage: bench/make_load.sh FOLDER
set -eu
games=$(dirname "$0")/../games
mkdir -p "$1"
cp "$games/hole.patch" "$games/tennis.patch" "$1"

# Every awk gets the same numbers from this.
random='function below(n) { seed = (seed * 16807 + 11) % 2147483647; return seed % n }'

awk "$random"' BEGIN {
  for (second = 0; second < 599; second++) {
    at = second + below(400) / 1000
    if (below(3)) print "at " at "s set speed to " 25 + below(25)
    else print "at " at "s turn speed to " 25 + below(25) " for 0.5s"
  }
}' > "$1/hole.controls"

# Each rally is the sample's, with other aims and timing, and then the ball is served again.
awk "$random"' function at(time) { return "at " start + time + below(80) / 1000 "s " }
BEGIN {
  for (start = 0; start < 592; start += 8) {
    print at(0.3) "press left_hit for 40ms"
    print at(1.5) "turn right_aim to " 75 + below(15) " for 0.4s"
    print at(2.1) "press right_hit for 40ms"
    print at(3.2) "turn left_aim to " 55 + below(20) " for 0.5s"
    print at(4.0) "press left_hit for 40ms"
    print at(5.0) "turn right_aim to " 20 + below(60) " for 0.5s"
    print at(5.8) "press right_hit for 40ms"
    print at(7.6) "press serve for 100ms"
  }
  print "at 598.9s press serve for 100ms"
}' > "$1/tennis.controls"

# The same tennis is played again with a dozen checks.
cp "$games/tennis.patch" "$1/checked.patch"
cat "$1/tennis.controls" - > "$1/checked.controls" <<'CHECKS'
watch is_right: x, y, vx
watch in_net: x, y
watch is_down: x, vy
watch serve
watch y > 10 from 100s: x
watch vx + vy > 0.5 x - y
expect always y > -45
expect never x > 200
expect never left_swing + right_swing > 1.5
expect sometime left_x + right_x < -20
expect 75 times serve
at 500s expect x < 100
CHECKS

awk "$random"' BEGIN {
  print "knob gravity = 120\nknob kick = 0"
  for (n = 0; n < 20; n++) {
    ball = "integrator x# = vx# from " below(100) - 50 "\n" \
      "integrator y# = vy# from " below(80) - 20 "\n" \
      "integrator vx# = 4000 left# + 4000 right# + " 20 + below(200) " kick from " below(160) - 80 "\n" \
      "integrator vy# = 4000 floor# - gravity - 0.1 vy# + " 400 + below(600) " kick\n" \
      "comparator is_left# = x# < -60\n" \
      "comparator is_right# = x# > 60\n" \
      "comparator is_low# = y# < -60\n" \
      "relay left# = -60 - x# - 0.003 vx# if is_left# after 2ms\n" \
      "relay right# = 60 - x# - 0.003 vx# if is_right# after 2ms\n" \
      "relay floor# = -60 - y# - 0.003 vy# if is_low# after 2ms\n" \
      "spot x#, y#"
    gsub("#", n, ball)
    print ball
  }
  print "line -63, -63 to 63, -63\nline -63, -63 to -63, 63\nline 63, -63 to 63, 63"
}' > "$1/balls.patch"

awk "$random"' BEGIN {
  for (at = 2; at < 116; at += 2 + below(3000) / 1000) print "at " at "s press kick for 100ms"
  print "at 118.9s press kick for 100ms"
}' > "$1/balls.controls"
