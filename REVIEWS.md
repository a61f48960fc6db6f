# Reviews

## 2027-01-08, at ca42e59
**No bug found.** The gaps below are for the owner to decide.

### What I tried
All of it ran through a separate program that added the package with `stet add`.
- 1,500 random shots, guides, limits and empty pictures, against a model that I wrote in Python for
  the rules in README.md and NOTES.md. All but the 60 largest ran with each of the 512 sets of tried
  instructions, shuffled and with repeats. Refusals, verdicts, failed checks, counts and previews all
  agreed, with and without AVX-512, on 1, 3 and 4 cores, and with the calls spread over eight tasks.
- The ticket's seven cases, and README.md's four code samples. All gave the stated answers.
- Pictures from 3 × 3 to 65,535 × 33,001, which is over 2^31 pixels. That one took under a second,
  and its counts matched a plain loop in C. A 65,535 × 65,535 shot and its preview didn't fit in
  memory here, so I didn't try one. Eyes at huge coordinates were refused, with no panic.
- The gaps that README.md names, as follows.

### Gaps for the owner to decide
Those likeliest to hurt come first. Each uses README.md's example, with a wall of gray 220, a head
of (160, 126, 86) and the default limits, unless it says otherwise. The patches are the ticket's:
"lens" is gray 245 at x 420–489, y 780–839, and "shine" is gray 245 at x 550–649, y 600–699.

1. **An empty seat passes once the light drifts by about 3%.** Against an empty picture of gray 220,
   a flat shot of gray 214 or 226 is told to fill the guide. One of gray 213, 176, 227 or 239 passes.
   So does (67, 125, 206) against (70, 130, 215). The wall's checks accept that drift, so nothing
   warns that `unfilled` has stopped working. With no empty picture, an empty seat of gray 220
   passes, and one of gray 246 is told to tilt its glasses.
2. **A customer who sits far too low can pass against an empty picture.** With the head 360 pixels
   low, and dark hair filling the top of the face region, the shot passes. So does a bare head
   that low, before a wall of gray 213.
3. **Dark skin fails where light skin passes, outside the guide or in poor light.** A raised hand at
   x 0–99, y 700–1299 fails `shadow` in (41, 36, 32) and in (160, 126, 86), and passes in
   (246, 237, 228). The same goes for a head 300 pixels to the side. With the face at a fifth of
   its values, the darkest of the three calls staff about the lamps, and the others pass.
4. **With glare that stays, that customer is never asked to lower the hand.** The dark hand and the
   lens patch bring "tilt your glasses", and then the call for staff. The instruction for `shadow`
   is passed over whole, though its first half, about the guide and the hands, adds no glare.
5. **Before a white wall, a shiny face is never told to blot.** With the wall and the empty picture
   at gray 246, the shine patch counts as `unfilled`. The customer, who is seated correctly, is told
   to adjust the seat, and then to call staff. With no empty picture they're told to blot the shine.
6. **Shots that a passport office would likely refuse pass.** I saw a pass for each of these: black
   lenses, lenses filled with a green reflection of (150, 255, 170), half of the face at a fifth of
   its brightness, a gray 60 shadow filling the hair margin, a green face before a wall of gray 255,
   and a shadow that's in the empty picture too.
7. **Very light skin in dim light can be taken for the backdrop.** A face of (160, 154, 148), with a
   wall and an empty picture of (158, 156, 152), is wholly `unfilled`.
8. **Eyes count as "side by side" if they're one pixel apart across.** Eyes at (600, 666) and
   (600, 954) are refused, but (600, 666) and (601, 954) are accepted. `eye_glare` then tests 10
   pixels, and a shot with 4,200 pixels of glare just under the upper eye passes.
9. **A number that's in range can leave a check unable to fail,** though README.md calls `:off` the
   only way to turn one off. A black wall passes with `Levels.shadow` at 0, or with its allowance at
   `:up_to(1000)`.
