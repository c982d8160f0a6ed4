#!/bin/sh
# Plays loops with the built program, $PROGRAM. It runs in an empty folder.
set -eu
scenes="$(dirname "$0")/../scenes"

# The sample sheet gives the lines that README.md shows.
"$PROGRAM" --loop 7.5 "$scenes/old-town.txt" --storm "$scenes/old-town-cues.txt" --size 320 --out show > out
cmp show/timing.txt - <<END
bolt 3 on St Anne's spire: frames 46-54, flashes 50, thunder 63
bolt 2 on Mill chimney rod: frames 159-177, flashes 163 168 173, thunder 168
188 frames at 25 a second, looped
END
[ "$(ls show | wc -l)" -eq $((188 + 3)) ]
[ "$(wc -c < show/thunder.wav)" -eq $((44 + 188 * 1920 * 2)) ]

# Says whether the sound is silent from one frame to another, both included.
is_silent() {
  cmp -s -i $((44 + $1 * 1920 * 2)):0 -n $((($2 - $1 + 1) * 1920 * 2)) show/thunder.wav /dev/zero
}

# The first thunder fills frames 63 to 137, and the second 168 to 187, and then 0 to 54.
is_silent 55 62
is_silent 138 167
for frame in 0 54 63 137 168 187; do
  if is_silent $frame $frame; then echo "frame $frame is silent"; exit 1; fi
done

# The fullest loop has three cues a second for ten minutes, across its join too, at the highest rate.
printf 'backdrop 8 8\ncloud 4,8\n' > plain
awk 'BEGIN { for (n = 0; n < 1800; n++) printf "at %.3f thunder 10 bolt %d\n", n / 3, n + 1 }' > full
"$PROGRAM" plain --grid 8 --storm full --loop 600 --fps 60 --leaders 0 --size 8 --out longest > out
tail -n 2 longest/timing.txt > last
cmp last - <<END
bolt 1800 on open ground: frames 35980-35991, flashes 35980, thunder 580
36000 frames at 60 a second, looped
END
[ "$(ls longest | wc -l)" -eq $((36000 + 3)) ]
[ "$(wc -c < longest/thunder.wav)" -eq $((44 + 600 * 48000 * 2)) ]
