# Notes

## Open questions
- **Are the default limits right for the booth's camera?** SPEC.md gives no numbers and no sample
  photos, so the defaults are estimates. The operator should tune them on real shots.
- **Is the wall always white or gray?** It's taken to be, as for a Vietnamese passport. A blue
  backdrop counts as a color cast, so a booth that uses one has to turn that check off.
- **Which instruction is "the most useful"?** It's taken to be the one that has to be followed
  first: a fault of the booth's, then where and how to sit, then glasses, then shiny skin.
- **When is a face too dark, if dark skin can't fail it?** Only where the camera recorded next to
  nothing. A face that's dim but still has color passes, since its pixels can't be told from those
  of darker skin. A shadow on the face isn't checked, for the same reason.

## Rules that must always hold
1. My photograph is never altered. The marks go on a copy.
2. My photo never fails just because my skin is dark, whatever limits the operator sets.
3. I'm told that my photo passed only if every check that the operator turned on was made, and
   succeeded.
4. The pixel count for each fault is exactly what a plain, pixel-by-pixel version finds.
5. If my photo fails, I get one instruction. It's about a check that really failed, and it never
   tells me to move in a way that makes another failed check worse.

## Other rules
- The lenses' radii are 40% and 30% of the distance across between the eyes. They stay upright when
  the head tilts. Every scaled radius is rounded up, and a pixel on an oval's edge is inside it.
- The two eyes share one count and one allowance. They're tested only for glare, since pupils and
  frames may be black.
- The wall may be pure white. Hair, ears, the neck and all that's below the chin are never faulty.
- The guide is trusted. Hair or a hand that reaches past the hair margin is judged as wall, and
  nothing checks that anyone is sitting there.
- A pixel with two faults counts for both. In the preview, `washed_out` covers `face_glare`, and
  `color_cast` covers `shadow`.
- A check that's off is still counted, but never marked. With every check off, any photo passes.
