# Notes

## Open questions about the spec
- **Does a strike on a rod count for the roof under it?** The spec asks for a tally "by rooftop",
  and also says that the object struck "alone gets the tally". Here each rod and spire has a row of
  its own, as does the open ground, and the roof under a rod gets nothing for the rod's strikes.
- **Is thunder wanted?** The spec names WAV as the format for any sound, but describes no sound, so
  none is made.

## Rules that must always hold
1. Every lit branch connects back to the cloud by exactly one path.
2. A bolt stops growing at the first grounded thing that it touches.
3. Each bolt is tallied once, for the object that it touched and for no other.
4. No side branch is drawn brighter than the main channel, in the flash or in a leading frame.
5. The field picks the strike point: a stronger pull is likelier to be followed, and nothing aims
   the bolt.
6. The same scene, options and seed give the same bolts again, so a good one is never lost.
