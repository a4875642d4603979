#!/bin/sh
# Tests the output and exit codes of the built program, $PROGRAM. It runs in an empty folder.
set -eu

# Runs a command, saves what it prints in the files out and err, and checks its exit code.
expect_exit() {
  expected_code=$1
  shift
  code=0
  "$@" > out 2> err || code=$?
  if [ "$code" != "$expected_code" ]; then
    echo "$*: expected exit code $expected_code, but got $code: $(cat err)"
    exit 1
  fi
}

expect_text() {
  grep -qF -- "$2" "$1" || { echo "expected '$2' in $1, but got: $(cat "$1")"; exit 1; }
}

# These gears take 41 x 47 x 5 turns to repeat, and every one of those turns is stepped.
cat > long.cams <<'DESIGN'
friction 0.3
speeds 30 60
gear crank 37 drives a 41
gear crank 43 drives b 47
gear crank 12 drives c 60
DESIGN
for shaft in crank a b c; do
  printf 'cam %s\non %s\neccentric 25 8\nweight 50\nguide-spacing 50\n' $shaft $shaft >> long.cams
done
expect_exit 0 "$PROGRAM" long.cams
expect_text out 'The full cycle is 9,635 turns of the crank.'
expect_text out 'Recommended speed: up to 60 turns a minute.'

sed 's/^on [ab]$/&\nglued/' long.cams > glued.cams
echo 'together crank a' >> glued.cams
expect_exit 0 "$PROGRAM" glued.cams
expect_text out 'Left as glued: a, b.'
if grep -E '(Set|Keep) (a|b) ' out; then exit 1; fi

sed 's/^weight/foot roller 12\nweight/' long.cams > rollers.cams
expect_exit 0 "$PROGRAM" rollers.cams
expect_text out 'c has a roller foot, 12 mm across. It travels 16.0 mm'
expect_text out 'Recommended speed: up to 60 turns a minute.'

# Every move of these six cams is tried, over the longest cycle that gets that.
printf 'friction 0.3\ngear crank 12 drives a 36\ngear crank 12 drives b 48\n' > six.cams
for ledges in 1 2; do
  for shaft in crank a b; do
    printf 'cam %s\non %s\nsnail 20 30 %s\n' $shaft$ledges $shaft $ledges
    [ $shaft = crank ] || echo flipped
    printf 'foot round 6\nweight 100\nguide-spacing 60\n'
  done
done >> six.cams
echo 'together crank1 a2' >> six.cams
expect_exit 0 timeout 30 "$PROGRAM" six.cams
expect_text out 'The full cycle is 12 turns of the crank.'
expect_text out 'Suggestion 1 brings that down'

# This outline has a point every tenth of a degree, and one spike with no width at all.
awk 'BEGIN {
  print "friction 0.3\ncam a\nfoot flat 10\nweight 50\nguide-spacing 50"
  for (i = 0; i < 3600; i++) {
    point = sprintf("%.1f:%.6f", i / 10, 30 + 3 * sin(i * 3.14159265 / 900))
    print "outline", point, (i == 1234 ? "123.4:40 " point : "")
  }
}' > spiked.cams
expect_exit 1 "$PROGRAM" spiked.cams --picture spiked.svg
expect_text out 'a jams at 123° on its outline.'

printf 'cam wall\nsnail 20 30\nflipped\nweight 50\nguide-spacing 50\n' >> long.cams
expect_exit 1 "$PROGRAM" long.cams
expect_text out 'No recommended speed: this design jams.'

expect_exit 2 "$PROGRAM" missing
expect_text err 'no such file or folder'

expect_exit 0 "$PROGRAM" --help
expect_text out usage
