# Reviews

## 2027-01-07, at f220cd8, after loops were added
One small bug, and none in loops, in the tally's counts or in the pictures.

### Bugs
1. **`on NAME` refuses a name that's copied from the tally, if the scene's name has a direction mark
   or a tab in it.** The marks can't be seen, and come with Hebrew or Arabic text, or with pasting.

       printf 'backdrop 16 9\ncloud 8,8\nroof Town hall\342\200\216: 0,2 16,3\n' > scene
       echo 'at 1 on Town hall' > cues
       lightning scene --grid 32 --bolts 1      # prints "Town hall    roof          1  1"
       lightning scene --grid 32 --storm cues

   It should play bolt 1, since NOTES.md says that the name is "just as the tally spells it". It
   exits 2, with `cues:1: the scene has no object of this name`, though the two names look the same.
   So does `בית 12` followed by U+200F. With a tab between `Town` and `hall`, the tally prints U+FFFD
   there, and that spelling is refused too.

### For the owner to decide
These keep to README.md and NOTES.md, but could hurt a user.
1. **A run that's stopped can leave frames that flash too fast.** I played `at 1 flashes 3 bolt 1`
   into a folder, then `at 0.4 flashes 3 bolt 2` into the same one (both `--loop 20`), and stopped
   that just after frame 21. The folder had a full set of frames and the old `thunder.wav`, with
   flashes in frames 10, 15, 20, 25, 30 and 35: five in a second. The only sign is that `timing.txt`
   and `tally.txt` are gone, and a player doesn't read those. Should such a folder be unplayable?
2. **The limit on flashes holds only at the storm's own `--fps`,** and the frames don't carry their
   rate. At `--fps 24 --leaders 0`, `at 0 flashes 3 bolt 1` and `at 1 bolt 2` flash in frames 0, 5,
   10 and 24, which a player set to 25 shows within a second.
3. **Leading frames aren't flashes, however long they last.** With `--leaders 10`,
   `at 0.4 flashes 3 bolt 1` and `at 1.4 bolt 2` are accepted. The screen flashes in frames 10, 15
   and 20, and the next bolt's faint light builds from frame 25 to its flash in 35.
4. **Two runs at once in one folder both exit 0.** With the two sheets of item 1, two tries in nine
   left one storm's `timing.txt` beside the other's flashes. Also, a run without `--storm` replaces
   a storm's `tally.txt`, and leaves its `timing.txt`.
5. **A loop can be softer than the plain storm, with no warning.** The ticket says "as soft", and
   NOTES.md turns the whole track down if it wouldn't fit. On the sample scene at `--grid 64`, take
   `at 0.2 thunder 0 bolt 1`, `at 3.4 thunder 0 bolt 3`, `at 9.2 thunder 1 bolt 4` and
   `at 9.8 thunder 0.4 bolt 2`. With `--loop 10`, bolt 3's thunder, which overlaps none, loses 1.4 dB.

### What was tried
- 4,000 random looped sheets, at all five rates and crowded near the join, against a separate model
  of the timing and the refusals. All agreed. For 188 of them, the frames were the plain storm's,
  and the WAV was the plain storm's folded over, sample for sample.
- 4,000 random scenes, with objects and clouds on the edges, tiny grids and pictures, and extreme
  seeds and bolt numbers. 1,388 played, and the rest were refused. None panicked.
- 300 storms read back by pixel. Each fade only dimmed, and never went below the quiet scene. In its
  last frame, the main channel was in one piece, and nothing outshone it.
- The edges and odd spellings of `--loop`, bad cues, Windows text, a sheet from a pipe, and the
  program's output or its scene given as the sheet.
- A folder reached through a link, frames that are links (exit 3), a file name that isn't UTF-8,
  inputs kept in the folder under an output's name, and an older, longer storm there.
- One core against four, `--size 16384`, `--grid 640`, a skyline of 20,000 points, and a search of
  all 200 bolts (26 s). Nobody has listened to the sound, or run the longest storm at full size.
