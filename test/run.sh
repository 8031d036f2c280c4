#!/bin/sh
# Tests the output and exit codes of the built program, $PROGRAM. It runs in an empty folder.
set -eu

# Runs a command, saves what it prints in the files out and err, and checks its exit code.
expect_exit() {
  expected_code=$1
  shift
  code=0
  "$@" > out 2> err || code=$?
  if [ "$code" != "$expected_code" ]; then
    echo "$*: expected exit code $expected_code, but got $code: $(cat err)"
    exit 1
  fi
}

expect_text() {
  grep -qF -- "$2" "$1" || { echo "expected '$2' in $1, but got: $(cat "$1")"; exit 1; }
}

printf 'summer a = k\nknob k = 1\n' > good.patch
expect_exit 0 "$PROGRAM" check good.patch
expect_text out '2  a     summer'

printf 'summer a = b\nsummer b = a\n' > loop.patch
expect_exit 2 "$PROGRAM" check loop.patch
expect_text err 'a -> b -> a'

expect_exit 2 "$PROGRAM" check missing
expect_text err 'no such file or folder'

# A result can be thrown away, but it can't go to a stream.
for result in --photo --film --trace; do
  expect_exit 0 "$PROGRAM" run good.patch --for 1s $result /dev/null
  expect_exit 0 "$PROGRAM" run good.patch --for 1s $result /dev/./null
  expect_exit 2 "$PROGRAM" run good.patch --for 1s $result /dev/stdout
done

expect_exit 0 "$PROGRAM" --help
expect_text out usage

# A minute's game has the same results when several cores make its stretches at the same time.
cat > ball.patch <<'PATCH'
integrator x = 2.5 from -70
integrator y = vy from 60
integrator vy = 3000 squash - 90
comparator is_low = y < -40
relay squash = -40 - y - 0.0002 vy if is_low after 2ms
spot x, y
circle x, 0 radius 5 if is_low
PATCH
printf 'watch is_low: x, vy\nwatch y > x from 20s\nexpect always y > -50\n' > ball.controls
for cores in 1 4; do
  expect_exit 0 env STET_CORES=$cores "$PROGRAM" run ball.patch ball.controls --for 60s --auto-scale \
    --photo photo$cores --film film$cores --trace trace$cores
  mv out report$cores
done

for result in report photo film trace; do cmp ${result}1 ${result}4; done
expect_text report4 'Passed: expect always y > -50'
