# Notes

## Open questions about the spec
- **Should two storms that are played into one folder at once take turns?** Nothing locks the
  folder, so rule 16 holds for one run at a time, and two at once can still mix their frames.
- **Should a folder with a stray frame, such as `frame-0007.ppm`, be refused?** The program never
  saves that name, so a storm wouldn't replace it, and may not remove it. It stays, unless its number
  is past the storm's end and the folder is refused. A player that takes every PPM would show it.
- **Is a comment that begins with a digit worth refusing too?** By the one rule for `#`,
  `rod Pole 8,5 #2 was: 2,2` is a rod at 2,2 that's named `Pole 8,5 #2 was`.

## Rules that must always hold
1. Every lit branch connects back to the cloud by exactly one path, and a picture shows the bolt in
   one piece, even at the backdrop's edge.
2. A bolt stops growing at the first grounded thing that it touches.
3. Each bolt is tallied once, for the object that it touched and for no other. A rod's strike is
   the rod's alone, and not also its roof's.
4. No side branch is drawn brighter than the main channel, in a flash, a leading frame or a fading
   one.
5. The field picks the strike point: a stronger pull is likelier to be followed, and nothing aims
   the bolt.
6. The same scene, options and seed give the same bolts again, so a good one is never lost. That
   goes for later versions of the program too. So the field stays as it is, though bolts lean a
   little to the left (50.8% on a symmetric scene), and the voltage at the tip runs up to 18% high.
7. A leading frame never shows the contact.
8. Growth comes to an end.
9. No second of a storm has more than three flashes, wherever that second begins. That includes a
   second that spans a loop's join. Leading frames don't count as flashes.
10. Every frame of a storm, fading ones too, keeps rules 1, 4 and 7.
11. The same inputs give the same frames and sound.
12. Thunder never clips.
13. A storm that's refused changes no file. One that has passed its checks may remove the files that
    it would replace, but no others.
14. When a loop is played end to end, every thunder is heard whole, with no gap or click at the join.
15. A loop has exactly the frames that its length rounds to, and its sound is exactly as long. Each
    cue has the same bolt, frames and pictures as without `--loop`, so light never comes round.
16. However a run ends, even if it's killed, the frames saved in its folder are all one storm's, from
    frame 0 without a gap. There may be none. `thunder.wav` and `timing.txt` are there only beside
    their own whole storm.
17. No object that a bolt could strike is refused as hidden.

## Other rules that a user would notice
- Measurements move to the nearest point of the grid, and the skyline is drawn from those points.
  A picture's shape is the grid's, so it can be off the backdrop's by up to half a step.
- A bolt touches an object once it's one step away, straight or diagonally, and then jumps to it.
  If it's next to several, the pull picks one by chance.
- Where objects overlap, the strike goes to the first outline that the jump passes through. If it
  ends on a surface that several share, as at a rod's foot or a common wall, it goes to the shortest
  there. A tie goes to the one listed first. An object that's hidden inside another keeps its row,
  with no strikes.
- Anything that reaches off the backdrop is refused, as is a starting place inside an object.
- A name may have a colon in it, unless a point follows that colon. The digit after a `#` may be
  of any script.
- The cloud is a sheet along the top of the backdrop, wherever the starting place is. Each bolt
  grows in a fresh field, and is unaffected by the others.
- The whole grid is solved after every eighth step, and the patch around the new point after the
  steps between.
- The leading frames show the spark as it really grew. The channel that will reach the ground is
  already the brightest in them. They stop before a line would cover the contact, so in a small
  picture, or on a fine grid, the last few can be the same.
- The clouds and the lit windows are decoration, and are the same for every bolt of a scene. A cue's
  `from` moves only the light that its bolt casts on them.
- A run replaces files of the same name in its folder, and leaves other runs' pictures there. It
  removes the old tally first and saves the new one last, so a run that fails leaves none. A storm
  does the same with `timing.txt`. A run that would replace its scene or its sheet is refused.
- A link, a folder or a read-only file that has the name of a frame or of `thunder.wav` is never
  removed. The storm exits with 3 when it gets there, before it has saved anything.
- A time in a cue is digits, with or without a point. It has no sign and no exponent.
- A thunder's delay is rounded by itself, and counted from the flash's frame. So `at 6.5` at 25 a
  second flashes in frame 163, and thunders 13 later, in 176.
- A loop's length has to be from 3 to 600 as it's written, before it's rounded to frames.
- After `on`, the rest of the line is the name. `open ground` is one.
- An invisible mark is what Unicode calls default ignorable. So a zero-width space parts no words.
- A printed name keeps the scene's encoding of its accents, and invisible marks such as joiners
  within its words. It loses direction marks. The private characters U+10FE80 to U+10FEFF are
  printed, and compared, as U+FFFD.
- There's no open air beyond the backdrop's edges. `open ground` is hidden if roofs cover all of it.
- A bolt's number is used once in a storm, even by cues with different starting places.
- A sheet's first bad line is the one reported, except that bolts are only looked for once the whole
  sheet and the folder have passed.
- Any `frame-N.ppm` counts as a frame in the folder, however many digits N has.
- A fade ends on a dull violet, and nothing in it is darker than in the quiet scene.
- A thunder's sound depends only on its bolt's number and shape, and on its delay in whole frames.
  If thunders add up to more than the file can hold, the whole track is turned down evenly. In a
  loop, that goes by the sum after the thunder has come round.
- The spec gives no limits. `--grid` stops at 4,096, where a bolt takes hours, `--size` at 16,384,
  where a picture takes up to a gigabyte, and `--leaders` at 65,535.
