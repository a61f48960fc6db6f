# Reviews

## 2027-01-08, at ca42e59
**No bug found.** The gaps below are for the owner to decide.

### What I tried
All of it ran through a separate program that added the package with `stet add`.
- 1,500 random shots, guides, limits and empty pictures, against a model that I wrote in Python for
  the rules in README.md and NOTES.md. All but the 60 largest ran with each of the 512 sets of tried
  instructions, shuffled and with repeats. Refusals, verdicts, failed checks, counts and previews all
  agreed, with and without AVX-512, on 1, 3 and 4 cores, and with the calls spread over eight tasks.
- The ticket's seven cases, and README.md's four code samples. All gave the stated answers.
- Pictures from 3 × 3 to 65,535 × 33,001, which is over 2^31 pixels. That one took under a second,
  and its counts matched a plain loop in C. A 65,535 × 65,535 shot and its preview didn't fit in
  memory here, so I didn't try one. Eyes at huge coordinates were refused, with no panic.
- The gaps that README.md names, as follows.

### Gaps for the owner to decide
Those likeliest to hurt come first. Each uses README.md's example, with a wall of gray 220, a head
of (160, 126, 86) and the default limits, unless it says otherwise. The patches are the ticket's:
"lens" is gray 245 at x 420–489, y 780–839, and "shine" is gray 245 at x 550–649, y 600–699.

1. **An empty seat passes once the light drifts by about 3%.** Against an empty picture of gray 220,
   a flat shot of gray 214 or 226 is told to fill the guide. One of gray 213, 176, 227 or 239 passes.
   So does (67, 125, 206) against (70, 130, 215). The wall's checks accept that drift, so nothing
   warns that `unfilled` has stopped working. With no empty picture, an empty seat of gray 220
   passes, and one of gray 246 is told to tilt its glasses.
2. **A customer who sits far too low can pass against an empty picture.** With the head 360 pixels
   low, and dark hair filling the top of the face region, the shot passes. So does a bare head
   that low, before a wall of gray 213.
3. **Dark skin fails where light skin passes, outside the guide or in poor light.** A raised hand at
   x 0–99, y 700–1299 fails `shadow` in (41, 36, 32) and in (160, 126, 86), and passes in
   (246, 237, 228). The same goes for a head 300 pixels to the side. With the face at a fifth of
   its values, the darkest of the three calls staff about the lamps, and the others pass.
4. **With glare that stays, that customer is never asked to lower the hand.** The dark hand and the
   lens patch bring "tilt your glasses", and then the call for staff. The instruction for `shadow`
   is passed over whole, though its first half, about the guide and the hands, adds no glare.
5. **Before a white wall, a shiny face is never told to blot.** With the wall and the empty picture
   at gray 246, the shine patch counts as `unfilled`. The customer, who is seated correctly, is told
   to adjust the seat, and then to call staff. With no empty picture they're told to blot the shine.
6. **Shots that a passport office would likely refuse pass.** I saw a pass for each of these: black
   lenses, lenses filled with a green reflection of (150, 255, 170), half of the face at a fifth of
   its brightness, a gray 60 shadow filling the hair margin, a green face before a wall of gray 255,
   and a shadow that's in the empty picture too.
7. **Very light skin in dim light can be taken for the backdrop.** A face of (160, 154, 148), with a
   wall and an empty picture of (158, 156, 152), is wholly `unfilled`.
8. **Eyes count as "side by side" if they're one pixel apart across.** Eyes at (600, 666) and
   (600, 954) are refused, but (600, 666) and (601, 954) are accepted. `eye_glare` then tests 10
   pixels, and a shot with 4,200 pixels of glare just under the upper eye passes.
9. **A number that's in range can leave a check unable to fail,** though README.md calls `:off` the
   only way to turn one off. A black wall passes with `Levels.shadow` at 0, or with its allowance at
   `:up_to(1000)`.

## 2027-01-08, second review, at da8bba2
**No bug found.** I looked where the review above didn't, and found seven more gaps for the owner.

### What I tried
Apart from the demo and the benchmark, it all ran through programs that added the package with
`stet add`.
- **A release build, called from C.** 12,000 random shots, guides and limits on eight threads,
  against a model in C. Refusals, passes, failed checks, counts and previews all agreed. The pictures
  were in read-only memory, starting or ending at an unreadable page. Some were strips a few pixels
  wide, and some were their own empty picture. 80 more ran clean under valgrind.
- **The largest picture, and every color.** 65,535 × 65,535, with no empty picture, took 4 seconds.
  Each of the 2^24 colors went in each region, with and without an empty picture. The counts and the
  previews matched the model.
- **A busy or interrupted booth.** Memory stayed at 146 MB over 30,000 calls of mixed sizes. Answers
  were unchanged past a deadline, after work that was stopped for time or memory, after a `fork`, and
  on four cores at once. A list of a million tried instructions was no trouble.
- **JavaScript and Wasm builds.** Each gave the native build's answers for 300 shots. At 1200 × 1800
  of noise, Wasm took about 50 ms, and JavaScript 2 to 4 seconds.
- **The two earlier tickets' sample shots,** from the history. Those that I ran, which were most, still
  get the stated answers.
- **The demo and the benchmark.** The previews look right, and are the same when saved twice, through
  a link, or in a folder with a Vietnamese name. The day's shots took 2.9 s here, and 3.7 s against an
  empty picture, where README.md has 1.8 s and 2.3 s. That may just be this machine.

I had no real photographs, and didn't try an ARM processor or a call inside a server's request.

### Gaps for the owner to decide
They're numbered on from those above, and use the same example. "Bright" is the ticket's patch:
(255, 200, 170) at x 500–699, y 950–1099.

10. **A good empty picture is refused for a little camera noise.** Take a warm gray wall of
    (226, 222, 218), and move each channel at random by up to 3. The call fails with
    `:face_not_backdrop`, which says that the picture "isn't white, light gray or blue". With up to 2,
    it's accepted. Gray 220 is refused with up to 9. That's the ticket's rule, but no setting loosens
    it, every shot is refused while that picture is in use, and README.md doesn't warn of noise.
11. **A booth's program that says `must not panic` can't be released with this package.** Add the
    package to a new project, and copy in test/importer.stet with its import changed to
    `booth/retake`. `stet prove` says that `advise` and `advise_against` "may panic", at
    core/advice.stet:167 and 20 other places. `stet release` refuses even a two-line caller, with
    `--thorough` too. The same file passes inside the package, so the gate doesn't see this. I saw
    no panic, and a caller that writes `must only panic explicitly` and `claim never panics` is
    proved and released. README.md says "No call panics", and doesn't mention this. The fault may
    be the toolchain's.
12. **A customer whose head is in the guide can fail for their shoulders or their hair.** Bare
    shoulders that fill the width from y 1230, which is 120 pixels above the chin, fail `shadow` in
    (41, 36, 32) and in (160, 126, 86), and pass in (246, 237, 228). Hair of gray 24 at 130% of the
    head's radii fails it too, unless the hair margin is raised. They're asked to keep their head in
    the guide and their hands down, which they do already, and then to call staff.
13. **Dark hair or a dark hand can get the lamps blamed.** With that hair, or gap 3's dark hand, the
    bright patch brings "The lamps need adjusting" on the first shot. With the light hand, the
    customer is told to sit back.
14. **Ordinary features can bring an instruction that can't help, and then the call for staff.**
    - Whites of the eyes of gray 243, with 2,080 pixels in all: tilt your glasses.
    - Teeth of gray 244 at x 520–679, y 1090–1129: blot the shine.
    - A black beard of gray 6 at x 470–729, y 1050–1199: uncover your face.
    - A white beard of gray 218 at x 500–699, y 1100–1199, against an empty picture of gray 220:
      adjust your seat. With no empty picture it passes.
15. **An instruction that nearly worked is treated as one that didn't help.** Blotting takes the
    shine from 10,000 pixels to 5,600, and the customer is told to call staff, though 5,500 passes.
    The ticket asks for that.
16. **A dead lamp on one side is put down to the customer.** With the left half of the wall at gray
    110, they're told to keep inside the guide or sit forward. Staff are called on the next shot,
    with no word about the lamps.
