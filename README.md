# retake
Checks a passport photo's lighting and background, pixel by pixel, before the customer pays. It
returns a marked preview, and either a pass or one instruction, in Vietnamese and English. Given a
picture of the empty booth too, it notices an empty seat, and accepts a blue backdrop. Given
the instructions that the customer has already tried, it doesn't repeat one that didn't help.

## Using it
Add the package to your program with `stet add PATH/TO/THIS/FOLDER booth/retake`.

```stet
import booth/retake { Allowances, Guide, Limits, Photo, Point }

fn main() {
  // The camera's picture goes here: red, green and blue bytes, from the top row down.
  rgb = List.filled(3 * 1200 * 1800, u8(220))

  // Where the on-screen guide puts the head (crown to chin) and the eyes, in the picture's pixels.
  guide = Guide {
    head_center: Point { x: 600, y: 810 },
    head_radius_x: 360,
    head_radius_y: 540,
    eyes: [Point { x: 456, y: 810 }, Point { x: 744, y: 810 }],
  }

  // This operator allows shadow on 3% of the wall, and doesn't check for shiny skin.
  limits = Limits { allowances: Allowances { shadow: :up_to(30), face_glare: :off } }

  report = retake.advise(Photo.new(1200, 1800, rgb), guide, limits)
  match report.verdict {
    :pass => Console.print("Ảnh đạt yêu cầu.")
    :retake(instruction) => Console.print(instruction.vietnamese())
  }
}
```

| The report's | Holds |
|-|-|
| `verdict` | `:pass` or `:retake(instruction)`. An instruction has `vietnamese()` and `english()`. |
| `failed` | Every check that failed. |
| `counts` | For each fault, `counts.get(fault)` has its `faulty` pixels, and how many were `tested`. |
| `preview` | A copy of the picture, with the failed checks' pixels painted in `mark_color(fault)`. |

A call fails, and gives no verdict, if the bytes don't match the size (`PhotoError`), if the head
isn't wholly in the picture or the eyes aren't side by side in the face (`GuideError`), or if a check
is on and its region has no pixels (`NothingToCheck`). A side can be up to 65,535 pixels. Eyes are
side by side if they're farther apart across than up and down, and their distance across is at least
a third of `head_radius_x`, without rounding. Any others give `:eyes_in_one_column`.

If the limits come from a file or a form, test each number with its type's `of`, and refuse one that's
out of range. The result of `of` can't go straight into a setting, since that doesn't compile.

```stet
data BadSetting { name: Text }

fn allowances_for(setting: Int) -> Allowances {
  shadow = retake.PerMille.of(setting) else fail BadSetting { name: "shadow" }
  Allowances { shadow: :up_to(shadow) }
}
```

The demo draws a customer with each mishap, prints the advice, and saves the previews as PPM files:

    stet build demo/main.stet -o tmp/demo && tmp/demo tmp/previews

## The checks
A check fails when its fault covers more of its region than its allowance. `Limits.levels` sets the
levels. `Limits.allowances` sets each allowance to `:up_to(n)`, in tenths of a percent, or to `:off`,
which is the only way to turn a check off. The defaults below are estimates that have only been tried
on drawn pictures, so tune them on the booth's own shots. This section is about `advise`, and the
next says what an empty picture changes.

| Fault | Region | A pixel has it when | Allowance | Mark | Instruction |
|-|-|-|-|-|-|
| `color_cast` | wall | two channels differ by more than 20 | 25% | violet | Call staff |
| `blacked_out` | face | every channel is 8 or less | 10% | green | Uncover your face |
| `washed_out` | face | any channel is 254 or more | 10% | orange | Sit farther back |
| `eye_glare` | eyes | every channel is 240 or more | 2% | red | Tilt your glasses |
| `face_glare` | face | every channel is 240 or more | 2% | magenta | Blot the shine |
| `shadow` | wall | every channel is below 190 | 5% | blue | Keep inside the guide, or else sit farther forward |

The first failed check in the table gives the usual instruction. But where no way of sitting would
help, the customer is told to call staff about the lamps. That's when `shadow` or `blacked_out`
fails on over three quarters of its region, or `washed_out` and `shadow` both fail.

- **The face** is the head's oval at 80% of its size, from halfway between the crown and the eyes
  downward, less the eyes.
- **The eyes** are two ovals within that, the size of a pair of lenses.
- **The wall** is what's above the chin and clear of the head. `Limits.hair_margin` leaves room around
  the head for hair and ears, and that room runs straight down for long hair. It's from 25% of the
  head's radii, which is the default, to 50%.

Dark skin alone never fails a photo, because shadow and tint are measured only on the wall, and a
face is too dark only where it's nearly black. The operator can't set the `blacked_out` level above
15, its allowance below 5%, or the hair margin below 25%. That has two limits, and at each of them
lighter skin may pass where dark skin fails:
- **The customer has to be inside the guide,** with their hands down. Skin past the hair margin is
  judged as wall, where dark skin looks like shadow and very light skin looks like wall. So the
  instruction for `shadow` asks for the guide first, and only then for sitting forward. Brown skin
  over more than a quarter of the wall looks like a color cast, which calls staff.
- **The camera has to record the face as more than near black.** In poor light, dark skin gets there
  first. The darkest Monk tone fails at about a fifth of its usual values, or 38% at the strictest
  level. A face that's dim but still has color passes, and so does a shadow on it.

With no empty picture, the wall has to be white or gray. A colored backdrop counts as a color cast,
and so does a tinted shadow over more than a quarter of the wall, so both call staff.

A pass means only that these checks succeeded. They don't notice sunglasses, a colored reflection in
a lens, a shadow within the hair margin or below the chin, a tinted face before a pure white wall,
or, with no empty picture, an empty seat.

## Comparing with the empty booth
Take a picture of the booth with nobody in it, with the same camera, exposure and lamps as the shots.
Then call `advise_against` in place of `advise`. It gives the same kind of report.

```stet
import booth/retake { EmptyBooth, Guide, Limits, Photo, Report }

fn check_shot(rgb: [u8], empty_rgb: [u8], guide: Guide) -> Report {
  // This operator allows the backdrop to show in 4% of the face.
  empty = EmptyBooth { photo: Photo.new(1200, 1800, empty_rgb), unfilled_allowance: :up_to(40) }
  retake.advise_against(Photo.new(1200, 1800, rgb), empty, guide, Limits {})
}
```

| `EmptyBooth`'s setting | Default | Range | Type to test a number with |
|-|-|-|-|
| `shadow_percent` | 80 | 0 to 100 | `Percent` |
| `unfilled_level` | 6 | 0 to 255 | `u8` |
| `unfilled_allowance` | `:up_to(30)`, which is 3% | `:up_to(0)` to `:up_to(500)`, or `:off` | `UnfilledAllowance` |

A *backdrop color* has blue of at least 128, and red at most 12 above its blue. That takes in white,
light gray and blue, and no well-lit skin. Each pixel is judged against the same pixel of the empty
picture:

| Fault | Region | A pixel has it when |
|-|-|-|
| `shadow` | wall | its brightest channel is below `shadow_percent` of the empty pixel's brightest. `Levels.shadow` isn't used. |
| `color_cast` | wall | a channel differs by more than `Levels.color_cast` from the empty pixel's, once that's scaled until its brightest equals the shot's. So a plain shadow on blue is no cast. |
| `unfilled` | face | it's a backdrop color, and each channel is within `unfilled_level` of the empty pixel's. Or it matches that pixel in the shot's light, as below. |

A black pixel of the empty picture gives neither `shadow` nor `color_cast`. Those two keep their
allowances, marks and instructions, and the counts for glare, `washed_out` and `blacked_out` don't
change.

`unfilled` means that the backdrop shows where the face should be, as when the seat is empty or a
child sits too low. It's listed last in `failed`, and its yellow mark covers the others. Its
instruction, `:fill_guide`, asks the customer to adjust their seat. That comes before every other,
calls for staff included, since the other checks assume a face in the guide. With no empty picture,
`unfilled` is off and counts 0 of 0. Its allowance isn't in `Allowances`, whose `get` gives `none`
for it.

A bad empty picture fails the call with an `EmptyBoothError`, whichever checks are on. A `GuideError`
comes before these, and `NothingToCheck` after them.

| The first of these that applies | Means |
|-|-|
| `:different_size` | Its width or height isn't the shot's. |
| `:face_not_backdrop` | Over a quarter of its face region isn't a backdrop color. |
| `:wall_not_backdrop` | Over a quarter of its wall isn't a backdrop color. |

The camera's noise counts toward that quarter. A wall of (226, 222, 218) with noise of 3 uses about
6%, but one that's right at the edge of the backdrop colors can be refused for its noise alone.

### When the light has changed
The lamps may have drifted since the empty picture, so the wall is used to measure them.

1. **The measured pixels** are those of the wall that are a backdrop color in the empty picture, and
   don't have `shadow` in the shot. That's so even if the check for `shadow` is off.
2. **The light** is the total of their brightest channels in the shot, divided by that total in the
   empty picture, and rounded down to millionths. If no pixel is measured, it's 1.
3. **A face pixel is also `unfilled`** if it's a backdrop color, and each channel is within
   `unfilled_level` of the empty pixel's times the light. That product may be rounded down or up,
   whichever is nearer the shot.

The light can take a dim or a warm backdrop out of the backdrop colors, as when gray 140 dims to
gray 120. So step 3 also takes a color whose blue is at least 128 times the light, rounded down, and
whose red is above its blue by at most 12 times the light, rounded up. Such a *relit backdrop color*
also has to have blue of at least 102, and to match within 6, if `unfilled_level` is higher.

So **a pixel whose blue is below 102 is never `unfilled`,** whatever the light, the empty picture
and the settings. That covers the five darker Monk tones.

If the shot's wall is the same as the empty picture's, the light is 1, and this adds nothing.

### The comparison's limits
- **The empty picture is taken as right.** Retake it when the backdrop, the lamps or the exposure
  change. A shadow or a tint that's in it too is no fault.
- **Only an even change of light is followed,** from where the wall counts as `shadow` up to where a
  channel clips. An empty seat can pass if the light has changed more behind the face than on the
  wall, or the other way round, or if its color has changed. A faint shadow over much of the wall
  does the same, and so does a guide that leaves no wall to measure.
- **An empty seat may pass once the backdrop has dimmed until its blue is below 102,** since it
  could then be dark skin. That takes a `shadow_percent` below 80. At 80 or more, a wall that dim
  counts as `shadow`.
- **`unfilled_level` has to cover the noise** of both pictures. Brighter light scales up the empty
  picture's noise too.
- **Glare that matches a white wall counts as `unfilled`,** so a customer with that much shine is
  told to adjust their seat first, and only then to blot it.
- **Shaded backdrop doesn't count as `unfilled`,** since it no longer matches. Nor does hair or
  clothing of another color, so a pass doesn't show that what fills the guide is a face.
- **Skin whose blue is 102 or more can be taken for the backdrop,** if it's a backdrop color, or a
  relit one that's within 6 of the empty pixel in the shot's light. The relit ones are gray or
  bluish. Very light skin in dim or bluish light can be either, and is `unfilled` where it also
  matches the backdrop.

## Not repeating an instruction
Both calls take an optional last argument: the instructions that this customer has already tried.
The package remembers nothing between calls, so the booth collects them from shot to shot, and
starts afresh for the next customer.

```stet
import booth/retake { Guide, Instruction, Limits, Photo, Report }

// Make a new one for each customer, with `var visit = Visit {}`.
type Visit { tried: List<Instruction> = [] }

fn Visit.check_shot(edit self, photo: Photo, guide: Guide) -> Report {
  // With an empty picture, this is `advise_against(photo, empty, guide, Limits {}, @tried)`.
  report = retake.advise(photo, guide, Limits {}, @tried)
  if report.verdict is :retake(instruction) {
    Console.print(instruction.vietnamese())
    @tried.push(instruction)
  }

  report
}
```

- **If the shot's usual instruction hasn't been tried,** it's given.
- **If it has,** the customer gets the next untried instruction that would help, going down the
  failed checks in the order of "The checks". A move that would add to another failed check wouldn't
  help. So they aren't told to sit back while `blacked_out` fails, and don't get the instruction for
  `shadow` while `eye_glare` or `face_glare` fails.
- **If there's none,** they get `:call_staff`: "We couldn't get a good photo. Please call a member
  of staff."
- **A call for staff is never skipped,** even if it's among those tried.
- **If `unfilled` fails and `:fill_guide` has been tried,** they're told to blot the shine if
  `face_glare` fails too and that hasn't been tried, since shine looks just like a white wall.
  Otherwise they get `:call_staff`. Whatever else failed makes no difference, since the other checks
  assume a face in the guide.

The tried instructions may come in any order, and with repeats. One that has nothing to do with this
shot changes nothing. They never change whether the photo passes or the call fails, or `failed`,
`counts` or `preview`.

## Speed
One pass copies the photo and tests each pixel's region and color, 64 pixels at a time, on up to 12
cores. If a check fails, a second pass marks just the blocks of pixels that had its fault. Nearly all
of the time goes to getting the preview's memory and filling it. An empty picture is checked and
compared in that first pass, which reads just the regions that are tested. Before it, a shorter pass
reads the wall in both pictures, to measure the light. Together they add 30% to 55% to the time.

These are average times for a whole call, preview included, on a Xeon server with four cores. They're
from a day of 1,000 drawn shots, about half of which fail.

| Picture | Shots | AVX-512 | AVX2 | AVX-512 on one core |
|-|-|-|-|-|
| 1200 × 1800 | 700 | 0.62 ms | 0.70 ms | 1.5 ms |
| 3000 × 4000 | 200 | 4.4 ms | 4.5 ms | 11 ms |
| 4000 × 6000 | 100 | 7.9 ms | 8.4 ms | 21 ms |
| The whole day | 1,000 | 2.1 s | 2.2 s | 5.3 s |

| Against an empty picture | Shots | AVX-512 | AVX2 | AVX-512 on one core |
|-|-|-|-|-|
| 1200 × 1800 | 700 | 0.89 ms | 1.2 ms | 2.6 ms |
| 3000 × 4000 | 200 | 5.6 ms | 6.8 ms | 16 ms |
| 4000 × 6000 | 100 | 10 ms | 13 ms | 30 ms |
| The whole day | 1,000 | 2.8 s | 3.4 s | 8.0 s |

    stet build bench/day.stet -o tmp/day && tmp/day > tmp/answers.txt
    tmp/day against > tmp/answers-against.txt

Each call makes a new, full-size preview, and needs one more byte for every 64 pixels. `STET_CORES`
limits the cores that it uses, and inside a server's request it uses only one. The answers are the
same on any number.

bench/main.stet times single shots beside the plain version, which takes over 100 times as long.

## What's proved, and what's tested
The compiler enforces that the photograph and the empty picture are never altered, since they're
only lent for reading.

core/rules.stet states the regions, the faults and the marks one pixel at a time. The claims on
`advise` and `advise_against` (retake.stet) tie the package to those rules, and proved.stet has the
rules that compare calls. core/proofs/ only helps the prover.

Proved of both calls, for every photo, empty picture, guide, set of limits and list of tried
instructions:
- **The counts are exact.** Each pixel is counted once, for its own region's faults, however the
  picture falls into blocks and bands. The counts equal those of the plain version, test/plain.stet.
- **So is the preview.** A pixel with a failed check's fault has that fault's `mark_color`. If it
  has several, the one that's last in `failed` shows. Every other pixel is as it was. The preview
  equals the plain version's, and a pass's preview equals the photo.
- **A photo passes exactly when** every check that's on had pixels to test and stayed within its
  allowance. `failed` lists exactly the checks that didn't.
- **The instruction** is the first that applies, as described above, including which to pass over
  and when to call staff. It's for a check that failed.
- **Being told to sit back or forward worsens no failed check,** provided that sitting back only
  dims the shot, and sitting forward only brightens it. The customer isn't told to sit back if
  `shadow` or `blacked_out` failed, or to sit forward if any check but those two did.
- **An instruction that's been tried is never given again,** unless it's to call staff.
- **Shine is blotted before giving up.** While `face_glare` fails, `:call_staff` comes only if
  blotting has been tried.
- **What's been tried changes only the instruction,** and never whether the call fails or the photo
  passes, or the failed checks, the counts or the preview.
- **Dark skin fails no check, if it's inside the guide and not near black.** Darkening the customer
  adds no failed check, so a photo that passed still does. Each darkened pixel has to keep a channel
  above 15. If there's an empty picture, it also has to have blue below 102, or be some other color
  that the backdrop can't have. "Inside the guide" covers the head with 25% more for the ears,
  what's straight below that, and everything below the chin.
- **A pixel whose blue is below 102 is never `unfilled`.**
- **The test for eye glare never shrinks to a speck.** With any guide that's accepted, what's within
  a tenth of `head_radius_x` of an eye is never judged as face in place of eyes.
- **A face is too dark only if it's near black.** `blacked_out` fails only if over 5% of the face
  has no channel above 15.
- **Only a color that the backdrop may have counts as `unfilled`.** That's a backdrop color, or a
  relit one that's within 6 of the empty pixel in the shot's light. If it's only the second, the
  light isn't 1, its red is less than 2 above 110% of its blue, and its blue is at least
  `shadow_percent` of 128, rounded down. With no empty picture, `unfilled` counts 0 of 0.
- **A shot that's exactly the empty picture never passes** while `unfilled` is on. Any report says
  to fill the guide, or what "Not repeating an instruction" gives after that.
- **Nor does an empty seat in evenly changed light,** where each channel is the empty picture's
  times one factor, rounded to the nearest. If `shadow_percent` is below 80, the backdrop in the
  face has to keep a blue of at least 102. Some of the wall has to be measured, `unfilled_level` has
  to be at least 1, and the backdrop's red in the face at most 11 above its blue. Noise, and the
  cases past those last two numbers, are only tested.
- **Following the light only adds to `unfilled`,** and adds nothing if the shot's wall is the same
  as the empty picture's.
- **The empty picture changes no count** for glare, `washed_out` or `blacked_out`.
- **A valid call gets a report.** A call fails just for a bad guide, with `GuideError`, or else for
  a bad empty picture, with the `EmptyBoothError` in the table above, or else for a check that's on
  and has no pixels, with `NothingToCheck`. `Photo.new` accepts every picture whose sides are from 1
  to 65,535 and whose bytes match them.
- **A call always ends.**

**No call panics.** That's proved for everything that an importer can call, with any arguments
(test/importer.stet). Some indexes and sums are still tested at run time, but it's proved that those
tests can't fail. So a booth's program can say `must not panic`, and be proved and released.
slow/booth_project.sh tries that in a project of its own, which takes a few minutes, so it isn't
part of the gate. Run it after changing a claim.

Where the proofs stop:
- They're about the source. They trust the compiler's vector code, Stet's standard library, and that
  a parallel loop gives a plain loop's result. They don't cover running out of memory.
- They take the guide's word for where the person is. Skin past the hair margin is judged as wall.
- They cover sitting back and sitting forward, but not facing the lamp or filling the guide, which
  any good photo needs. Either may add to another failed check, such as `washed_out` or glare.
- They don't show that the levels suit a camera, or that real skin in its light stays above 15 and
  isn't a backdrop color. A check that's on may be set so loosely that it can't fail, as with a
  `shadow` level of 0.
- They start from the `Limits` and the `EmptyBooth` that the caller built. A number that wasn't
  tested, as "Using it" shows, and is out of its type's range panics in the caller's own code.

Only tested:
- Optimized builds give the plain version's counts and preview, with and without AVX-512. That's
  tried under generated limits, guides and empty pictures on one core and on several
  (test/any_limits.sh), and under the default limits on up to 24 megapixels (test/optimized.sh).
- A drawn customer passes in each of the ten Monk skin tones, and with nothing tried, each mishap
  brings its instruction. One whose only failed check is `shadow`, from being outside the guide, is
  asked into it first. Against an empty picture, each tone passes before white, gray and blue.
- An empty seat fails in any even light that leaves its blue at 102 or more, before any flat
  backdrop and under any `shadow_percent` and `unfilled_level`. With the default settings, it does
  with a little noise too.
- No setting accepts `none` or the result of `of` (test/bad_settings.sh), and test/importer.stet
  leaves out no public call (test/public_calls.sh).
- The instructions' words, the default limits and settings, and which case of `GuideError` or
  `PhotoError` is given.
