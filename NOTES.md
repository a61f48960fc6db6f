# Notes

## Rules that must always hold
1. My photograph is never altered, and nor is the picture of the empty booth. The marks go on a copy.
2. Dark skin alone never fails my photo, whatever the backdrop, and whatever limits the operator
   sets. Darkening me to a color whose blue is below 102 never adds a failed check, whatever the
   light and the empty picture. Nor does darkening me to any other color, unless there's an empty
   picture and it's a backdrop color, or a relit one within 6 of the backdrop, as README.md defines
   them. Being outside the guide is a reason of its own, and so is light so poor that the camera
   records near black.
3. I'm told that my photo passed only if every check that the operator turned on was made, and
   succeeded.
4. The pixel count for each fault is exactly what a plain, pixel-by-pixel version finds.
5. If my photo fails, I get one instruction. It's about a check that really failed, and it never
   tells me to move in a way that makes another failed check worse, glare included. Facing the lamp
   and filling the guide are needed for any good photo, so neither counts as a move. That holds
   whatever I've already tried.
6. A check is off only if the operator turned it off. A bad number never does that.
7. No call of the package panics.
8. A shot that's the same as the empty picture never passes while `unfilled` is on. Nor does an
   empty seat pass just because the light has changed evenly, from where the wall counts as `shadow`
   up to where a channel clips, while the backdrop's blue is at least 102. Below that, rule 2
   outranks this one.
9. The empty picture never changes the counts for glare, `washed_out` or `blacked_out`.
10. I'm never given an instruction that I've already tried, unless it's to call staff.
11. What I've tried never changes whether my photo passes or the call is refused, or the failed
    checks, the counts or the preview.

## Other rules
- The lenses' radii are 40% and 30% of the distance across between the eyes. They stay upright when
  the head tilts. Every scaled radius is rounded up, and a pixel on an oval's edge is inside it.
- The two eyes share one count and one allowance.
- The wall may be pure white. Nothing in the hair margin or below the chin is ever faulty, and hair
  that reaches past the margin is judged as wall.
- A pixel with two faults counts for both. In the preview, `unfilled` covers every other mark,
  `washed_out` covers `face_glare`, and `color_cast` covers `shadow`.
- A check that's off is still counted, but never marked. With every check off, any photo passes.
- An empty picture whose face region and wall are both bad is refused for its face region. Its other
  pixels, the eyes' included, may be any color.
- An instruction that's been tried gives way to the next untried one that would help, or else to the
  call for staff that names no cause. A move that rule 5 forbids wouldn't help: sitting back while
  `blacked_out` fails, or sitting forward while there's a failed check for glare.
- A call for staff is never skipped. If `unfilled` fails and adjusting the seat has been tried,
  any call is the one that names no cause, even if the colors or the lamps look wrong too.
