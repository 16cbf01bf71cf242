#!/bin/sh
# Tests the output and exit codes of the built program, $PROGRAM. It runs in an empty folder.
set -eu

# Runs a command, saves what it prints in the files out and err, and checks its exit code.
expect_exit() {
  expected_code=$1
  shift
  code=0
  "$@" > out 2> err || code=$?
  if [ "$code" != "$expected_code" ]; then
    echo "$*: expected exit code $expected_code, but got $code: $(cat err)"
    exit 1
  fi
}

expect_text() {
  grep -qF -- "$2" "$1" || { echo "expected '$2' in $1, but got: $(cat "$1")"; exit 1; }
}

lobby=$(dirname "$0")/../designs/lobby.clocks

expect_exit 0 "$PROGRAM" check "$lobby"
expect_text out 'spiral: accepted'

sed 's/spin 20s/spin 2s/' "$lobby" > hasty
expect_exit 1 "$PROGRAM" check hasty
expect_text out 'wave: rejected'

expect_exit 2 "$PROGRAM" check missing
expect_text err 'no such file or folder'

# Output that can't be written is reported in the same way by each command.
if [ -w /dev/full ]; then
  to_full_disk() { "$PROGRAM" "$@" > /dev/full; }
  expect_full_disk() {
    expect_exit 2 to_full_disk "$@"
    expect_text err 'the disk is full'
  }

  "$PROGRAM" steps "$lobby" --from 12:00 --out minute
  expect_full_disk steps "$lobby" --from 12:00
  expect_full_disk frames minute
  expect_full_disk check "$lobby"
  expect_full_disk plan "$lobby" --from 12:00
fi

# Whatever the two options call it, the earlier stream isn't replaced. A copy of it may be.
mkdir streams
"$PROGRAM" steps "$lobby" --from 01:58 --out streams/night
cp streams/night copy
ln -s streams/night symbolic
ln streams/night hard
ln -s streams folder
names="streams/night streams/../streams/night symbolic hard folder/night"
for after in $names; do
  for target in $names; do
    expect_exit 1 "$PROGRAM" steps "$lobby" --after "$after" --set 03:00 --out "$target"
    expect_text err 'would overwrite the earlier stream'
    cmp "$after" copy
  done
done
expect_exit 0 "$PROGRAM" steps "$lobby" --after streams/night --out copy
"$PROGRAM" steps "$lobby" --after streams/night | cmp - copy

# A day of the lobby's stream keeps the same bytes.
"$PROGRAM" steps "$lobby" --from 00:00 --minutes 1440 | cksum > out
expect_text out '126868471 944587883'

expect_exit 0 "$PROGRAM" --help
expect_text out usage

# With the largest numbers that a stream can hold, a minute-long move that needs nearly a pulse in
# every tick still ends on the same steps as a wall that starts at that time.
sed -E -e '/^flourish/,$d' -e 's/^(steps|ticks|speed|slack) [0-9]+/\1 65535/' \
  -e 's/interchangeable/distinct/' "$lobby" > largest
printf 'flourish blur\n  land 60s ccw 58\n' >> largest
"$PROGRAM" steps largest --from 20:00 --minutes 0 | "$PROGRAM" frames > expected
expect_exit 0 "$PROGRAM" steps largest --from 19:59 --out stream
expect_exit 0 "$PROGRAM" frames stream --at 60s
diff expected out

# So does one that sets the time, and changes every digit.
"$PROGRAM" steps largest --from 13:47 --minutes 0 --out earlier
expect_exit 0 "$PROGRAM" steps largest --after earlier --set 20:00 --out stream
expect_exit 0 "$PROGRAM" frames stream --at 60s
diff expected out

# The longest schedule has a line for each time. A day of it has more pulses than 32 bits hold.
echo schedule >> largest
for hour in $(seq 0 23); do
  seq -f "  $hour:%02g blur" 0 59 >> largest
done
expect_exit 0 "$PROGRAM" plan largest --from 19:59
expect_text out 'resting 0%'
total=$(awk '/ blur / { sum += $3 } END { printf "%.0f", sum }' out)
[ "$total" -gt 4294967296 ]
expect_text out "total $total"
