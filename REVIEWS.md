# Reviews

## 2027-01-07, at f220cd8, after loops were added
One small bug, and none in loops, in the tally's counts or in the pictures.

### Bugs
1. **`on NAME` refuses a name that's copied from the tally, if the scene's name has a direction mark
   or a tab in it.** The marks can't be seen, and come with Hebrew or Arabic text, or with pasting.

       printf 'backdrop 16 9\ncloud 8,8\nroof Town hall\342\200\216: 0,2 16,3\n' > scene
       echo 'at 1 on Town hall' > cues
       lightning scene --grid 32 --bolts 1      # prints "Town hall    roof          1  1"
       lightning scene --grid 32 --storm cues

   It should play bolt 1, since NOTES.md says that the name is "just as the tally spells it". It
   exits 2, with `cues:1: the scene has no object of this name`, though the two names look the same.
   So does `בית 12` followed by U+200F. With a tab between `Town` and `hall`, the tally prints U+FFFD
   there, and that spelling is refused too.

### For the owner to decide
These keep to README.md and NOTES.md, but could hurt a user.
1. **A run that's stopped can leave frames that flash too fast.** I played `at 1 flashes 3 bolt 1`
   into a folder, then `at 0.4 flashes 3 bolt 2` into the same one (both `--loop 20`), and stopped
   that just after frame 21. The folder had a full set of frames and the old `thunder.wav`, with
   flashes in frames 10, 15, 20, 25, 30 and 35: five in a second. The only sign is that `timing.txt`
   and `tally.txt` are gone, and a player doesn't read those. Should such a folder be unplayable?
2. **The limit on flashes holds only at the storm's own `--fps`,** and the frames don't carry their
   rate. At `--fps 24 --leaders 0`, `at 0 flashes 3 bolt 1` and `at 1 bolt 2` flash in frames 0, 5,
   10 and 24, which a player set to 25 shows within a second.
3. **Leading frames aren't flashes, however long they last.** With `--leaders 10`,
   `at 0.4 flashes 3 bolt 1` and `at 1.4 bolt 2` are accepted. The screen flashes in frames 10, 15
   and 20, and the next bolt's faint light builds from frame 25 to its flash in 35.
4. **Two runs at once in one folder both exit 0.** With the two sheets of item 1, two tries in nine
   left one storm's `timing.txt` beside the other's flashes. Also, a run without `--storm` replaces
   a storm's `tally.txt`, and leaves its `timing.txt`.
5. **A loop can be softer than the plain storm, with no warning.** The ticket says "as soft", and
   NOTES.md turns the whole track down if it wouldn't fit. On the sample scene at `--grid 64`, take
   `at 0.2 thunder 0 bolt 1`, `at 3.4 thunder 0 bolt 3`, `at 9.2 thunder 1 bolt 4` and
   `at 9.8 thunder 0.4 bolt 2`. With `--loop 10`, bolt 3's thunder, which overlaps none, loses 1.4 dB.

### What was tried
- 4,000 random looped sheets, at all five rates and crowded near the join, against a separate model
  of the timing and the refusals. All agreed. For 188 of them, the frames were the plain storm's,
  and the WAV was the plain storm's folded over, sample for sample.
- 4,000 random scenes, with objects and clouds on the edges, tiny grids and pictures, and extreme
  seeds and bolt numbers. 1,388 played, and the rest were refused. None panicked.
- 300 storms read back by pixel. Each fade only dimmed, and never went below the quiet scene. In its
  last frame, the main channel was in one piece, and nothing outshone it.
- The edges and odd spellings of `--loop`, bad cues, Windows text, a sheet from a pipe, and the
  program's output or its scene given as the sheet.
- A folder reached through a link, frames that are links (exit 3), a file name that isn't UTF-8,
  inputs kept in the folder under an output's name, and an older, longer storm there.
- One core against four, `--size 16384`, `--grid 640`, a skyline of 20,000 points, and a search of
  all 200 bolts (26 s). Nobody has listened to the sound, or run the longest storm at full size.

## 2027-01-07, at c56306b, a second look
This looked where the review above didn't. The code hasn't changed, so its findings stand. One small
bug, of time alone, and no wrong strike, tally, picture or sound.

### Bugs
1. **A cue on a hidden object takes four minutes to be refused, on a square backdrop.** Here the
   rod's tip is under the roof, as when its length is given for its height.

       printf 'backdrop 10 10\ncloud 5,10\nroof A: 0,0.5 10,0.5\nrod Pipe: 5,0.2\n' > scene
       echo 'at 1 on Pipe' > cues
       lightning scene --storm cues

   It should be refused within about half a minute, which is what README.md gives for trying all 200
   bolts. NOTES.md also says that a hidden object gets no strikes. With the default options, on four
   idle cores, it printed nothing for 233 s, and then gave the right refusal. On this scene a bolt
   takes about 4 s, and 16 s at `--focus 1`, where README.md says about a second.

### For the owner to decide
These keep to README.md and NOTES.md, but could hurt a user.
1. **A comment can swallow the next cue or object, with no warning,** if its line ends in a lone CR
   or in U+2028, which some editors show as a line break. The sheet from
   `printf '# act 2\342\200\250at 1 bolt 1\nat 3 bolt 2\n'` plays bolt 2 alone.
2. **A mistyped object can still take its measurements from a comment after it.**
   `rod Pole: 8, 5 # old: 2,2` is accepted, as a rod at 2,2 that's named `Pole: 8, 5 # old`.
   So is `rod Pole 8,5 # old: 2,2`. The only sign is the name in the tally.
3. **The same scene in another unit can give other bolts,** when a measurement is halfway between
   two points of the grid. With `backdrop 1280 720`, `cloud 702,680`, `rod A: 500,300` and
   `rod B: 800,300`, bolts 1 and 2 strike A. With every number divided by 100, they strike B.
4. **Nothing that's saved records `--seed`, `--grid` or `--focus`.** A run with another seed replaces
   `bolt-001` without a word, so a good bolt is lost unless she remembers her options.
5. **A picture can miss the projector's size.** `backdrop 4096 2160` at `--size 4096` gives 4096 by
   2164, 2048 by 1080 gives 2048 by 1082, and 1366 by 768 gives 1366 by 769.
6. **A stray frame with fewer digits stays in a storm's folder.** With `frame-0007.ppm` there, the
   sample storm exits 0 and leaves 244 frames for its 243. A player that takes every PPM shows it.
7. **More names look alike and don't match,** as in the bug of the review above. `on Hôtel` is refused
   if the scene has a no-break space before the colon, as French typing puts there. So is `on Café`
   if only one of the files has the accent as a separate mark, and a scene may have both spellings
   as two objects. Also, a cue's line prints a name's escape codes raw, though the tally doesn't.

### What was tried
- 960 bolts over 120 random, overlapping skylines, read back by pixel against a separate model of
  the outlines. The main channel always reached the tallied object, and never entered another on
  its way. In nine flashes of the sample scene, the bright lines enclosed no loop.
- About 115,000 bolts on two symmetric scenes, at `--focus` 1 to 8 and grids of 32 to 320. The
  left's share ran from 49% to 52%, and was near the 50.8% of NOTES.md or below it in most runs.
- The longest storm, with 1,765 cues and 36,670 frames at 60 a second, at `--grid 40 --size 160`
  (33 s). Its brightness peaked in just the listed frames, never four times in a second. Python's
  WAV reader found the sound exactly as long as the frames, and it wasn't clipped.
- `stet release` against `stet build`: the same tally of 40 bolts, and the same loop, byte for byte.
- Spellings of the options, repeated options, odd folder names, and a full standard output (exit 3).
- Latin-1 text, a scene given twice over, a repeated cue, names that look like a cue's words or a
  comment, the sample scene in four units, and backdrops from 100 by 1 to 3 by 9.
- Still, nobody has listened to the sound, or run the longest storm at full size.
