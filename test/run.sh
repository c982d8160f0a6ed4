#!/bin/sh
# Tests the output and exit codes of the built program, $PROGRAM. It runs in an empty folder.
set -eu
scene="$(dirname "$0")/../scenes/old-town.txt"

# Runs a command, saves what it prints in the files out and err, and checks its exit code.
expect_exit() {
  expected_code=$1
  shift
  code=0
  "$@" > out 2> err || code=$?
  if [ "$code" != "$expected_code" ]; then
    echo "$*: expected exit code $expected_code, but got $code: $(cat err)"
    exit 1
  fi
}

expect_text() {
  grep -qF -- "$2" "$1" || { echo "expected '$2' in $1, but got: $(cat "$1")"; exit 1; }
}

# The sample scene at the default sizes gives four bolts of five frames each, and their tally.
expect_exit 0 "$PROGRAM" "$scene" --out defaults
expect_text out 'Town hall rod'
cmp out defaults/tally.txt
[ "$(ls defaults/bolt-00[1-4]-[1-4]-leader.ppm defaults/bolt-00[1-4]-5-flash.ppm | wc -l)" -eq 20 ]
[ "$(head -n 2 defaults/bolt-001-5-flash.ppm | tail -n 1)" = '1280 720' ]
[ "$(wc -c < defaults/bolt-001-5-flash.ppm)" -eq $((16 + 1280 * 720 * 3)) ]

# A bolt that grew beside others, on several cores, is the same when it's grown alone.
expect_exit 0 "$PROGRAM" "$scene" --first 3 --bolts 1 --out again
cmp defaults/bolt-003-5-flash.ppm again/bolt-003-5-flash.ppm

# These are the bolts that the defaults have always given, and that README.md shows. If they change,
# a designer loses every bolt that she has noted by its number.
expect_text defaults/tally.txt "St Anne's spire   spire         2  1 3"
expect_text defaults/tally.txt 'Cottages          roof          1  4'
expect_text defaults/tally.txt 'Town hall rod     rod           1  2'
expect_exit 0 "$PROGRAM" "$scene" --bolt-only --leaders 0 --out on-black
cmp out defaults/tally.txt
cat on-black/bolt-00[1-4]-1-flash.ppm | cksum > checksum
expect_text checksum '3475259789 11059264'

# This pins the clouds, the town and the leading frames too, so that a picture that's made again
# matches those that a designer already has.
cat defaults/bolt-*.ppm | cksum > checksum
expect_text checksum '2112739177 55296320'

# The finest grid and the largest picture, on a narrow backdrop so that they take only seconds.
printf 'backdrop 8 4096\ncloud 0,4096\n' > strip
expect_exit 0 "$PROGRAM" strip --grid 4096 --size 16384 --focus 8 --bolts 1 --out largest
expect_text out 'open ground  ground        1  1'
[ "$(head -n 2 largest/bolt-001-5-flash.ppm | tail -n 1)" = '32 16384' ]

expect_exit 2 "$PROGRAM" missing
expect_text err 'no such file or folder'

expect_exit 0 "$PROGRAM" --help
expect_text out usage
