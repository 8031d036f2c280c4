#!/bin/sh
# Runs $PROGRAM on patches and scripts far larger than a class would write. Each takes about a
# second or two, so the time limit only catches work that grows faster than its input.
set -eu

# Runs the program, checks its exit code, and saves all that it prints in the file out.
expect_exit() {
  expected_code=$1
  shift
  code=0
  timeout 30 "$PROGRAM" "$@" > out 2>&1 || code=$?
  if [ "$code" != "$expected_code" ]; then
    echo "$*: expected exit code $expected_code, but got $code: $(tail -c 300 out)"
    exit 1
  fi
}

expect_lines() {
  found=$(grep -cE -- "$2" out || true)
  [ "$found" = "$1" ] || { echo "expected $1 lines like '$2', but got $found"; exit 1; }
}

# A chain that's written backward settles within one tick.
awk 'BEGIN { for (i = 0; i < 200000; i++) print "summer p" i " = p" i + 1 }' > chain
{ cat chain; echo 'knob p200000 = 7'; } > open.patch
expect_exit 0 run open.patch --for 0s
expect_lines 200000 'summer +7.00 '

# When it's closed into a loop, every part is named.
{ cat chain; echo 'summer p200000 = p0'; } > closed.patch
expect_exit 2 check closed.patch
tr ' ' '\n' < out | grep -E '^p[0-9]+;?$' | tr -d ';' | sort -u > names
mv names out
expect_lines 200001 '^p'

# A backward chain of starts settles within tick 0.
awk 'BEGIN { for (i = 0; i < 200000; i++) print "integrator p" i " = 0 from p" i + 1 }' > starts.patch
echo 'knob p200000 = 7' >> starts.patch
expect_exit 0 run starts.patch --for 0s
expect_lines 200000 'integrator +7.00 '

# No overload or scaling is left out of a long report.
awk 'BEGIN { for (i = 0; i < 200000; i++) print "knob p" i " = 500" }' > overloaded.patch
expect_exit 1 run overloaded.patch --for 0s
expect_lines 200000 '^Overload: knob p[0-9]+, first at tick 0 '
expect_lines 200000 '^  scale p[0-9]+ 1/8$'

# A thousand integrators run for 10 s. Each x ends at 5 cos 10.
awk 'BEGIN {
  for (i = 0; i < 500; i++) print "integrator x" i " = v" i " from 5\nintegrator v" i " = -x" i
}' > springs.patch
expect_exit 0 run springs.patch
expect_lines 500 '^x[0-9]+ +integrator +-4.20 '

# A start with the largest gains and values overloads, though its exact charge wouldn't fit an i128.
awk 'BEGIN {
  printf "knob k = 100000\nscale k 1/1024\nintegrator y = 0 from "
  for (i = 0; i < 7500000; i++) printf "100000k+"
  print "1 reset 1"
}' > start.patch
expect_exit 1 run start.patch --for 1ms
expect_lines 1 '^Overload: integrator y, first at tick 0 '

# A player moves a knob 100,000 times, and the script lists the moves backward.
echo 'knob k = 0' > knob.patch
awk 'BEGIN { for (i = 100000; i > 0; i--) print "at " i "ms set k to " i % 7 }' > busy.controls
expect_exit 0 run knob.patch busy.controls
expect_lines 1 '^k +knob +5.00 +6.00 V$'

# The beam spends nearly all of 100 s far from the screen.
echo 'circle 0, 0 radius 100000' > far.patch
expect_exit 0 run far.patch --for 100s

# A circle whose radius is 10^14 looks just like the line that it touches.
awk 'function far(sign) { for (i = 0; i < 10000; i++) printf "%s100000k", sign }
BEGIN {
  printf "knob k = 100000\nscale k 1/1024\ncircle 0, -52"; far("-")
  printf " radius 0"; far("+")
  print ""
}' > flat.patch
printf 'knob k = 100000\nscale k 1/1024\nline -110, -52 to 110, -52\n' > line.patch
expect_exit 0 run line.patch --for 1s
mv out line
expect_exit 0 run flat.patch --for 1s
cmp out line

# Each of the player's 100,000 moves is checked too, in a line of its own.
awk 'BEGIN { for (i = 100000; i > 0; i--) print "at " i "ms expect k > " i % 7 " - 0.5" }' > checks
cat checks busy.controls > checked.controls
expect_exit 0 run knob.patch checked.controls
expect_lines 100000 '^Passed: at [0-9]+ms expect k > '

# The longest run has a press of one tick near its end.
printf 'knob k = 0\nintegrator x = 0.0005\n' > long.patch
cat > long.controls <<'CONTROLS'
at 99999s press k for 0.001ms
watch k: x
expect 1 times k to 100000s
expect never k
CONTROLS
expect_exit 3 run long.patch long.controls --for 100000s
expect_lines 1 '^On: k, at tick 819191808 \(99999.0000 s\), x = 50.00$'
expect_lines 1 '^Off: k, at tick 819191809 '
expect_lines 1 '^Passed: expect 1 times k to 100000s$'
expect_lines 1 '^Failed: expect never k, at tick 819191808 '

# The most times that can be expected.
echo 'relay buzz = 1 if 1 - buzz after 0.1ms' > buzz.patch
printf 'watch buzz\nexpect 100000 times buzz to 24.414s\n' > buzz.controls
expect_exit 0 run buzz.patch buzz.controls
expect_lines 100 '^(On|Off): buzz, '
expect_lines 1 '^Count: buzz, 104096, not all listed$'
