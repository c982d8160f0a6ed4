# Notes

## Rules that must always hold
1. In every picture, whether it's a leading frame, a flash or part of a fade:
   - Every lit branch connects back to the cloud by exactly one path, and the bolt shows in one
     piece, even at the backdrop's edge.
   - No side branch is drawn brighter than the main channel.
   - The contact never shows before the flash.
2. A bolt's growth always comes to an end, and it stops at the first grounded thing that it touches.
3. Each bolt is tallied once, for the object that it touched and for no other. A rod's strike is
   the rod's alone, and not also its roof's.
4. The field picks the strike point: a stronger pull is likelier to be followed, and nothing aims
   the bolt.
5. The same scene, sheet, options and seed give the same bolts, frames and sound. Later versions of
   the program give the same bolts too, so a good one is never lost.
6. No object that a bolt could strike is refused as hidden.
7. No second of a storm has more than three flashes, wherever that second begins. That includes a
   second that spans a loop's join. Leading frames don't count as flashes.
8. Thunder never clips. When a loop is played end to end, every thunder is heard whole, with no gap
   or click at the join.
9. A loop has exactly the frames that its length rounds to, and its sound is exactly as long. Each
   cue has the same bolt, frames and pictures as without `--loop`, so light never comes round.
10. A storm that's refused changes no file. One that has passed its checks may remove the files that
    it would replace, but no others.
11. However a run ends, even if it's killed, the frames saved in its folder are all one storm's,
    from frame 0 without a gap. There may be none. `thunder.wav` and `timing.txt` are there only
    beside their own whole storm. This holds for one run at a time.

## Other rules that a user would notice
### Scenes and names
- Measurements move to the nearest point of the grid, and the skyline is drawn from those points.
  A picture's shape is the grid's, so it can be off the backdrop's by up to half a step.
- Anything that reaches off the backdrop is refused, as is a starting place inside an object.
- An object that's hidden inside another keeps its row in the tally, with no strikes.
- There's no open air beyond the backdrop's edges. `open ground` is hidden if roofs cover all of it.
- A name may have a colon in it, unless a point follows that colon. The digit after a `#` may be
  of any script.
- An invisible mark is what Unicode calls default ignorable. So a zero-width space parts no words.
- A printed name keeps the scene's encoding of its accents, and invisible marks such as joiners
  within its words. It loses direction marks. The private characters U+10FE80 to U+10FEFF are
  printed, and compared, as U+FFFD.

### Bolts
- The cloud is a sheet along the top of the backdrop, wherever the starting place is. Each bolt
  grows in a fresh field, and is unaffected by the others.
- The whole grid is solved after every eighth step, and the patch around the new point after the
  steps between. The voltage at the tip runs up to 18% high, and bolts lean a little to the left
  (50.8% on a symmetric scene). Correcting either would break rule 5.
- A bolt touches an object once it's one step away, straight or diagonally, and then jumps to it.
  If it's next to several, the pull picks one by chance.

### Pictures
- The leading frames show the spark as it really grew. They stop before a line would cover the
  contact, so in a small picture, or on a fine grid, the last few can be the same.
- The clouds and the lit windows are decoration, and are the same for every bolt of a scene. A cue's
  `from` moves only the light that its bolt casts on them.
- A fade ends on a dull violet, and nothing in it is darker than in the quiet scene.

### Cue sheets and sound
- A time in a cue is digits, with or without a point. It has no sign and no exponent.
- A thunder's delay is rounded by itself, and counted from the flash's frame. So `at 6.5` at 25 a
  second flashes in frame 163, and thunders 13 later, in 176.
- A loop's length has to be from 3 to 600 as it's written, before it's rounded to frames.
- After `on`, the rest of the line is the name. `open ground` is one.
- A bolt's number is used once in a storm, even by cues with different starting places.
- A sheet's first bad line is the one reported, except that bolts are only looked for once the whole
  sheet and the folder have passed.
- A thunder's sound depends only on its bolt's number and shape, and on its delay in whole frames.
  If thunders add up to more than the file can hold, the whole track is turned down evenly. In a
  loop, that goes by the sum after the thunder has come round.

### The folder
- A run removes the old tally first and saves the new one last, so a run that fails leaves none. A
  storm does the same with `timing.txt`.
- A run that would replace its scene or its sheet is refused.
- A link, a folder or a read-only file that has the name of a frame or of `thunder.wav` is never
  removed. The storm exits with 3 when it gets there, before it has saved anything.
- Any `frame-N.ppm` past a storm's last frame gets the folder refused, however many digits N has.
