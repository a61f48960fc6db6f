# Notes

## Open questions
- **Does "face the lamp" break rule 5?** The instruction for `blacked_out` comes before those for
  `washed_out` and glare, and turning to the lamp lights more of the face. For a drawn customer
  who's turned away and too close, `washed_out` then goes from 23% of the face to 44%, and they're
  next told to sit back. Sitting back first would black out more of the face, so the order is kept.
  The alternative is to call staff when `blacked_out` fails with `washed_out` or glare.

## Rules that must always hold
1. My photograph is never altered. The marks go on a copy.
2. Dark skin alone never fails my photo, whatever limits the operator sets. Being outside the guide
   is a reason of its own, and so is light so poor that the camera records near black.
3. I'm told that my photo passed only if every check that the operator turned on was made, and
   succeeded.
4. The pixel count for each fault is exactly what a plain, pixel-by-pixel version finds.
5. If my photo fails, I get one instruction. It's about a check that really failed, and it never
   tells me to move in a way that makes another failed check worse, glare included.
6. A check is off only if the operator turned it off. A bad number never does that.
7. No call of the package panics.

## Other rules
- The lenses' radii are 40% and 30% of the distance across between the eyes. They stay upright when
  the head tilts. Every scaled radius is rounded up, and a pixel on an oval's edge is inside it.
- The two eyes share one count and one allowance.
- The wall may be pure white. Nothing in the hair margin or below the chin is ever faulty, and hair
  that reaches past the margin is judged as wall.
- A pixel with two faults counts for both. In the preview, `washed_out` covers `face_glare`, and
  `color_cast` covers `shadow`.
- A check that's off is still counted, but never marked. With every check off, any photo passes.
