# Notes

## Rules that must always hold
1. My photograph is never altered, and nor is the picture of the empty booth. The marks go on a copy.
2. Dark skin alone never fails my photo, whatever the backdrop, and whatever limits the operator
   sets. Darkening me to a color whose blue is below 102 never adds a failed check, whatever the
   light and the empty picture. Nor does darkening me to any other color, unless there's an empty
   picture and it's a backdrop color, or a relit one within 6 of the backdrop, as README.md defines
   them. Being outside the guide is a reason of its own, and so is light so poor that the camera
   records near black.
3. I'm told that my photo passed only if every check that the operator turned on was made, and
   succeeded. Only the operator turns a check off, and a bad number never does.
4. The pixel count for each fault is exactly what a plain, pixel-by-pixel version finds. Glare,
   `washed_out` and `blacked_out` are counted from my shot alone, even if there's an empty picture.
5. If my photo fails, I get one instruction. It's about a check that really failed, and it never
   tells me to move in a way that makes another failed check worse, glare included. Facing the lamp
   and filling the guide are needed for any good photo, so neither counts as a move.
6. What I've already tried changes only which instruction I get, within rule 5. I'm never given one
   that I've tried, unless it's to call staff.
7. A shot that's the same as the empty picture never passes while `unfilled` is on. Nor does an
   empty seat pass just because the light has changed evenly, from where the wall counts as `shadow`
   up to where a channel clips, while the backdrop's blue is at least 102. Below that, rule 2
   outranks this one.
8. No call of the package panics.

## Other rules
- The lenses' radii are 40% and 30% of the distance across between the eyes. They stay upright when
  the head tilts, and the two share one count and one allowance.
- Every scaled radius is rounded up, and a pixel on an oval's edge is inside it.
- The wall may be pure white.
- A pixel with two faults counts for both. `failed` is in the order `eye_glare`, `face_glare`,
  `washed_out`, `blacked_out`, `shadow`, `color_cast`, `unfilled`.
- A check that's off is still counted, but never marked. With every check off, any photo passes.
- Outside its face region and its wall, an empty picture may be any color, even at the eyes.
