# Notes

## Open questions
- **Are the default limits right for the booth's camera?** SPEC.md gives no numbers and no sample
  photos, so the defaults are estimates. The operator should tune them on real shots.
- **Should hidden eyes fail?** The eyes are tested only for white glare, since pupils and frames may
  be black. So sunglasses pass, as does a green or blue reflection from a coated lens. Catching them
  takes new checks, and real shots to keep those fair to dark skin.
- **Should a shadow close to the head fail?** One within the hair margin or below the chin passes,
  since it can't be told from hair or clothing. That would take the person's outline from the booth.
- **Is the wall always white or gray?** It's taken to be, as for a Vietnamese passport. A blue
  backdrop counts as a color cast, so a booth that uses one has to turn that check off. A wall
  that's overexposed to pure white shows no cast, whatever the tint of the face.
- **Does "face the lamp" break rule 5?** The instruction for `blacked_out` comes before those for
  `washed_out` and glare, and turning to the lamp lights more of the face. For a drawn customer who's
  turned away and too close, `washed_out` then goes from 23% of the face to 44%, and they're next
  told to sit back. Sitting back first would black out more of the face, so rule 5 is taken to be
  about where to sit. The alternative is to call staff when `blacked_out` fails with one of those.

## Rules that must always hold
1. My photograph is never altered. The marks go on a copy.
2. Dark skin alone never fails my photo, whatever limits the operator sets. Being outside the guide
   is a reason of its own, and so is light so poor that the camera records near black.
3. I'm told that my photo passed only if every check that the operator turned on was made, and
   succeeded.
4. The pixel count for each fault is exactly what a plain, pixel-by-pixel version finds.
5. If my photo fails, I get one instruction. It's about a check that really failed, and it never
   tells me to move in a way that makes another failed check worse, glare included.
6. A check is off only if the operator turned it off. A bad number never does that.
7. No call of the package panics.

## Other rules
- The lenses' radii are 40% and 30% of the distance across between the eyes. They stay upright when
  the head tilts. Every scaled radius is rounded up, and a pixel on an oval's edge is inside it.
- The two eyes share one count and one allowance.
- The wall may be pure white. Nothing in the hair margin or below the chin is ever faulty, and hair
  that reaches past the margin is judged as wall.
- A pixel with two faults counts for both. In the preview, `washed_out` covers `face_glare`, and
  `color_cast` covers `shadow`.
- A check that's off is still counted, but never marked. With every check off, any photo passes.
