#!/bin/sh
# Plays storms with the built program, $PROGRAM. It runs in an empty folder.
set -eu
scenes="$(dirname "$0")/../scenes"

# The sample sheet gives the lines that README.md shows.
"$PROGRAM" "$scenes/old-town.txt" --storm "$scenes/old-town-cues.txt" --size 320 --out show > out
cmp show/timing.txt - <<END
bolt 3 on St Anne's spire: frames 46-54, flashes 50, thunder 63
bolt 2 on Mill chimney rod: frames 159-177, flashes 163 168 173, thunder 168
243 frames at 25 a second
END
{ cat show/timing.txt; echo; cat show/tally.txt; } | cmp out -
[ "$(ls show | wc -l)" -eq $((243 + 3)) ]
[ "$(wc -c < show/thunder.wav)" -eq $((44 + 243 * 1920 * 2)) ]

# This pins every frame and the sound, so that a storm that has been rehearsed can be made again.
[ "$(cat show/frame-*.ppm show/thunder.wav show/timing.txt show/tally.txt | cksum)" = '1683286134 42927865' ]

# Its leading frames and first flash are the bolt's loose pictures.
"$PROGRAM" "$scenes/old-town.txt" --first 3 --bolts 1 --size 320 --out loose > out
cat loose/bolt-003-*.ppm > pictures
cat show/frame-0004[6-9].ppm show/frame-00050.ppm | cmp pictures -

# The same inputs give the same files, however the work falls on the cores.
"$PROGRAM" "$scenes/old-town.txt" --storm "$scenes/old-town-cues.txt" --size 320 --out again > out
diff -r show again

# The fullest sheet has three cues a second for ten minutes, at the highest rate.
printf 'backdrop 8 8\ncloud 4,8\n' > plain
awk 'BEGIN { for (n = 0; n <= 1800; n++) printf "at %.3f thunder 10 bolt %d\n", n / 3, n + 1 }' > full
"$PROGRAM" plain --grid 8 --storm full --fps 60 --leaders 0 --size 8 --out longest > out
[ "$(tail -n 1 longest/timing.txt)" = '36780 frames at 60 a second' ]
[ "$(ls longest | wc -l)" -eq $((36780 + 3)) ]
[ "$(wc -c < longest/thunder.wav)" -eq $((44 + 613 * 48000 * 2)) ]
