# Notes

## Open questions about the spec
- **Does a strike on a rod count for the roof under it?** The spec asks for a tally "by rooftop",
  and also says that the object struck "alone gets the tally". Here each rod and spire has a row of
  its own, as does the open ground, and the roof under a rod gets nothing for the rod's strikes.
- **Should a run remove the frames that an earlier run left for the same bolt?** After a run with
  `--leaders 4`, one with `--leaders 2` in the same folder leaves `bolt-001-3-leader.ppm` to
  `bolt-001-5-flash.ppm` behind its own `bolt-001-3-flash.ppm`. Shown in order, that's two flashes,
  and the second may be of a bolt that the tally doesn't describe. They're kept, since they may be
  wanted. The run could remove them instead, or refuse such a folder.
- **Is a truer field worth losing the bolts that have been noted?** Bolts lean a little to the left,
  because the patch around a new point is always swept from that side. Of 100,000 over a symmetric
  scene, at `--grid 48 --focus 8`, 50.8% landed on the left, and 49.7% with the sweep reversed.
  Between full solves, the voltage beside the tip also runs high, by up to 18% for a straight spark
  on the default grid. Mending either would change the bolts, against rule 6, so both are left.
- **Is thunder wanted?** The spec names WAV as the format for any sound, but describes no sound, so
  none is made.

## Rules that must always hold
1. Every lit branch connects back to the cloud by exactly one path, and a picture shows the bolt in
   one piece, even at the backdrop's edge.
2. A bolt stops growing at the first grounded thing that it touches.
3. Each bolt is tallied once, for the object that it touched and for no other.
4. No side branch is drawn brighter than the main channel, in the flash or in a leading frame.
5. The field picks the strike point: a stronger pull is likelier to be followed, and nothing aims
   the bolt.
6. The same scene, options and seed give the same bolts again, so a good one is never lost. That
   goes for later versions of the program too.
7. A leading frame never shows the contact.
8. Growth comes to an end.

## Other rules that a user would notice
- Measurements move to the nearest point of the grid, and the skyline is drawn from those points.
  A picture's shape is the grid's, so it can be off the backdrop's by up to half a step.
- A bolt touches an object once it's one step away, straight or diagonally, and then jumps to it.
  If it's next to several, the pull picks one by chance.
- Where objects overlap, the strike goes to the first outline that the jump passes through. If it
  ends on a surface that several share, as at a rod's foot or a common wall, it goes to the shortest
  there. A tie goes to the one listed first. An object that's hidden inside another keeps its row,
  with no strikes.
- Anything that reaches off the backdrop is refused, as is a starting place inside an object.
- A name may have a colon in it, unless a point follows that colon.
- The cloud is a sheet along the top of the backdrop, wherever the starting place is. Each bolt
  grows in a fresh field, and is unaffected by the others.
- The whole grid is solved after every eighth step, and the patch around the new point after the
  steps between.
- The leading frames show the spark as it really grew. The channel that will reach the ground is
  already the brightest in them. They stop before a line would cover the contact, so in a small
  picture, or on a fine grid, the last few can be the same.
- The clouds and the lit windows are decoration, and are the same for every bolt of a scene.
- A run replaces files of the same name in its folder, and leaves other runs' pictures there. It
  removes the old tally first and saves the new one last, so a run that fails leaves none.
- The spec gives no limits. `--grid` stops at 4,096, where a bolt takes hours, `--size` at 16,384,
  where a picture takes up to a gigabyte, and `--leaders` at 65,535.
