# retake
This Stet package lets a photo booth check a passport photo before the customer pays. It tests every
pixel for glare, lost detail, shadow on the wall and a color cast. It returns a marked preview, and
either a pass or the one instruction that would help most, in Vietnamese and English. It never alters
the photograph, and dark skin alone never fails it.

## Checking a shot
Make a program, and add the package to it:

    stet new . tool empty
    stet add PATH/TO/THIS/FOLDER booth/retake

Put this in src/main.stet, and run it with `stet run src/main.stet`.

```stet
import booth/retake { Allowances, Guide, Limits, Photo, Point }

// This stands in for the camera, with a gray picture that has glare on one lens of the glasses.
// Each pixel has a red, a green and a blue byte, and the rows run from the top down.
fn take_shot() -> List<u8> {
  List.filled_by(3 * 1200 * 1800, at => {
    (x, y) = (at / 3 % 1200, at / 3 / 1200)
    if 420 <= x < 490 and 780 <= y < 840 { u8(245) } else { u8(220) }
  })
}

fn main() {
  // Where the on-screen guide puts the head (crown to chin) and the eyes, in the picture's pixels.
  guide = Guide {
    head_center: Point { x: 600, y: 810 },
    head_radius_x: 360,
    head_radius_y: 540,
    eyes: [Point { x: 456, y: 810 }, Point { x: 744, y: 810 }],
  }

  // This operator allows shadow on 3% of the wall, and doesn't check for shiny skin.
  limits = Limits { allowances: Allowances { shadow: :up_to(30), face_glare: :off } }

  rgb = take_shot()
  report = retake.advise(Photo.new(1200, 1800, rgb), guide, limits)
  match report.verdict {
    :pass => Console.print("Ảnh đạt yêu cầu.")
    :retake(instruction) => Console.print("{instruction.vietnamese()}\n{instruction.english()}")
  }

  for fault in report.failed {
    tally = report.counts.get(fault)
    Console.print("{fault.name}: {tally.faulty} of {tally.tested} pixels")
  }
}
```

It prints:

```text
Vui lòng nghiêng kính xuống một chút hoặc tháo kính ra.
Please tilt your glasses down a little, or take them off.
eye_glare: 4200 of 63342 pixels
```

The report also has a `preview`, which is a copy of the picture's bytes with each failed check's
pixels painted in `mark_color(fault)`. Where two marks meet, the one that's later in `failed` shows.
To see some, run the demo from this folder. It draws a customer with each mishap, prints the advice,
and saves the previews as PPM files.

    stet build demo/main.stet -o tmp/demo && tmp/demo tmp/previews

A call that's given something wrong has no verdict, and fails with the first of these that applies.

| Failure | When it happens |
|-|-|
| `PhotoError` | `Photo.new` is given a side that isn't from 1 to 65,535, or bytes that don't match the size. |
| `GuideError` | The head isn't wholly in the picture, an eye isn't in the face, or the eyes aren't side by side (`:eyes_in_one_column`). They have to be farther apart across than up and down, and at least a third of `head_radius_x` apart across, without rounding. |
| `EmptyBoothError` | The [empty picture](#comparing-with-the-empty-booth) isn't the shot's size (`:different_size`), or over a quarter of its face region (`:face_not_backdrop`) or else of its wall (`:wall_not_backdrop`) isn't a backdrop color. That's so whichever checks are on. |
| `NothingToCheck` | A check is on, and its region has no pixels. |

## The checks
Each check looks at one region, and fails when its fault covers more of it than its allowance.
- **The face** is the head's oval at 80% of its size, from halfway between the crown and the eyes
  downward, less the eyes.
- **The eyes** are two ovals within that, the size of a pair of lenses.
- **The wall** is what's above the chin and clear of the head. `Limits.hair_margin` leaves room for
  hair and ears, which runs straight down for long hair. It's from 25% of the head's radii, which is
  the default, to 50%. Nothing in that margin or below the chin is checked.

| Fault | Region | A pixel has it when | Allowance | Mark | Instruction |
|-|-|-|-|-|-|
| `unfilled` | face | the backdrop shows, which takes an empty picture | 3% | yellow | `:fill_guide`, by adjusting the seat |
| `color_cast` | wall | two channels differ by more than 20 | 25% | violet | `:call_staff_about_color` |
| `blacked_out` | face | every channel is 8 or less | 10% | green | `:uncover_face`, and face the lamp |
| `washed_out` | face | any channel is 254 or more | 10% | orange | `:sit_back` |
| `eye_glare` | eyes | every channel is 240 or more | 2% | red | `:tilt_glasses` |
| `face_glare` | face | every channel is 240 or more | 2% | magenta | `:blot_skin` |
| `shadow` | wall | every channel is below 190 | 5% | blue | `:sit_forward`, which first asks for the head inside the guide and the hands down |

Those numbers are the defaults. `Limits.levels` sets the levels, and `Limits.allowances` sets each
allowance to `:off` or to `:up_to(n)`, in tenths of a percent. To protect dark skin, the level for
`blacked_out` can't be above 15, or its allowance below 5%.

If the limits come from a file or a form, test each number with its type's `of`. An untested number
that's out of range panics in your own code, and the result of `of` doesn't compile as a setting.

```stet
data BadSetting { name: Text }

fn allowances_for(setting: Int) -> Allowances {
  shadow = retake.PerMille.of(setting) else fail BadSetting { name: "shadow" }
  Allowances { shadow: :up_to(shadow) }
}
```

## Which instruction is given
The first failed check in the table gives the instruction. But `:call_staff_about_lamps` comes right
after `color_cast` if no way of sitting would help. That's when `shadow` or `blacked_out` fails on
over three quarters of its region, or `washed_out` and `shadow` both fail.

The package remembers nothing between calls. So that it doesn't repeat itself, collect the
instructions that a customer has tried, and pass them as either call's last argument.

```stet
// Make a new one for each customer, with `var visit = Visit {}`.
type Visit { tried: List<retake.Instruction> = [] }

fn Visit.check_shot(edit self, photo: Photo, guide: Guide) -> retake.Report {
  report = retake.advise(photo, guide, Limits {}, @tried)
  if report.verdict is :retake(instruction) { @tried.push(instruction) }
  report
}
```

- The list may be in any order, and have repeats. It changes nothing but the instruction.
- An instruction that's been tried gives way to the next failed check's, but a call for staff is
  never skipped.
- A move that would add to another failed check is passed over. So nobody gets `:sit_back` while
  `blacked_out` fails, or `:sit_forward` while `eye_glare` or `face_glare` fails.
- While `unfilled` fails, the other checks aren't believed, even about the colors or the lamps, since
  they assume a face in the guide. Only `:blot_skin` can follow `:fill_guide`, if `face_glare` fails.
- When nothing is left, the instruction is `:call_staff`, which names no cause.

## Comparing with the empty booth
With a picture of the empty booth, the package also notices an empty seat or a child who sits too
low, and accepts a blue backdrop. Take it with the same camera, exposure and lamps as the shots, and
call `advise_against` in place of `advise`.

```stet
fn check_against(photo: Photo, empty_photo: Photo, guide: Guide) -> retake.Report {
  // This operator allows the backdrop to show in 4% of the face.
  empty = retake.EmptyBooth { photo: empty_photo, unfilled_allowance: :up_to(40) }
  retake.advise_against(photo, empty, guide, Limits {})
}
```

| `EmptyBooth`'s setting | Default | Range | Type to test a number with |
|-|-|-|-|
| `shadow_percent` | 80 | 0 to 100 | `Percent` |
| `unfilled_level` | 6 | 0 to 255 | `u8` |
| `unfilled_allowance` | `:up_to(30)` | `:up_to(0)` to `:up_to(500)`, or `:off` | `UnfilledAllowance` |

With no empty picture, `unfilled` is off and counts 0 of 0, and `Allowances.get` always gives `none`
for it. With one, three faults are judged against the same pixel of that picture.
- **`shadow`** is where the brightest channel is below `shadow_percent` of the empty pixel's
  brightest. `Levels.shadow` isn't used.
- **`color_cast`** is where a channel differs by more than `Levels.color_cast` from the empty
  pixel's, once that's scaled until its brightest equals the shot's. So a plain shadow on blue is no
  cast. A black empty pixel gives neither of these two faults.
- **`unfilled`** is where the face has a backdrop color, and each channel is within `unfilled_level`
  of the empty pixel's, either as that is or times the light. The product may be rounded either way.

A *backdrop color* has blue of at least 128, and red at most 12 above its blue. That takes in white,
light gray and blue, and no well-lit skin.

*The light* follows lamps that have drifted since the empty picture. It's measured on the wall's
pixels that are a backdrop color in the empty picture and have no `shadow` in the shot, even if that
check is off. It's the total of their brightest channels in the shot, divided by that total in the
empty picture, and rounded down to millionths. If there are no such pixels, it's 1.

The light can take the backdrop out of the backdrop colors, as when gray 140 dims to gray 120. So a
*relit backdrop color* is `unfilled` too, if it matches the empty pixel times the light, within both
`unfilled_level` and 6. Its blue is at least 102, and at least 128 times the light, rounded down. Its
red is above its blue by at most 12 times the light, rounded up.

## What the checks can't do
The defaults have only been tried on drawn pictures, so tune them on the booth's own shots. A check
that's on can be set so loosely that it can't fail, as with a `shadow` level of 0.

**A bad shot can pass.** The checks don't notice sunglasses, a colored reflection in a lens, a shadow
on the face that leaves it some color, or a tinted face before a pure white wall. With no empty
picture, they don't notice an empty seat. Even with one, a pass doesn't show that what fills the
guide is a face, since hair, clothing and shaded backdrop don't match the empty picture.

**A good shot can fail.**
- Skin or hair past the hair margin is judged as wall, and so are shoulders above the chin. There,
  dark skin looks like `shadow` where very light skin passes. Brown skin over more than a quarter of
  the wall looks like a color cast.
- Teeth or the whites of the eyes can count as glare, and a black beard as `blacked_out`. A beard
  that matches the backdrop counts as `unfilled`.
- In poor light, dark skin reaches near black first. The darkest tone of the Monk skin scale fails at
  about a fifth of its usual values, or 38% at the strictest level.
- With no empty picture, the wall has to be white or gray. A colored backdrop is a color cast, and so
  is a tinted shadow over more than a quarter of the wall.
- Skin whose blue is 102 or more can be `unfilled`, as when very light skin in dim or bluish light
  matches the backdrop. So can shine that matches a white wall.

**The comparison depends on its empty picture.**
- That picture is taken as right, so a shadow or a tint that's in it too is no fault. Retake it when
  the backdrop, the lamps or the exposure change.
- `unfilled_level` has to cover the noise of both pictures, and brighter light scales up the empty
  one's. Noise also counts toward refusing that picture. A wall of (226, 222, 218) with noise of 3 is
  about 6% off color, but one at the very edge of the backdrop colors can be refused for noise alone.
- Only an even change of light is followed, from where the wall counts as `shadow` up to where a
  channel clips. An empty seat can pass if the light has changed color, or changed differently behind
  the face and on the wall. It can too if much of the wall is faintly shaded, or none can be measured.
- An empty seat may pass once the backdrop has dimmed until its blue is below 102, since it could
  then be dark skin. That takes a `shadow_percent` below 80.

## Speed
The package tests 64 pixels at a time, on up to 12 cores. `STET_CORES` limits those, and inside a
server's request it uses one. Each call makes a new, full-size preview, which takes most of its time,
and needs one more byte for every 64 pixels.

These are average times for a whole call on a Xeon server with four cores, over a day of drawn shots
of which about half fail. The times in brackets are against an empty picture.

| Picture | Shots | AVX-512 | AVX2 | AVX-512 on one core |
|-|-|-|-|-|
| 1200 × 1800 | 700 | 0.62 ms (0.89) | 0.70 ms (1.2) | 1.5 ms (2.6) |
| 3000 × 4000 | 200 | 4.4 ms (5.6) | 4.5 ms (6.8) | 11 ms (16) |
| 4000 × 6000 | 100 | 7.9 ms (10) | 8.4 ms (13) | 21 ms (30) |
| The whole day | 1,000 | 2.1 s (2.8) | 2.2 s (3.4) | 5.3 s (8.0) |

    stet build bench/day.stet -o tmp/day && tmp/day > tmp/answers.txt
    tmp/day against > tmp/answers-against.txt

bench/main.stet times single shots beside a plain version, which takes over 100 times as long.

## What's proved, and what's only tested
The compiler enforces that neither picture is altered, since they're only lent for reading. The
following is proved of both calls, for every input. The claims are in retake.stet and proved.stet.
- **No call panics, and both calls end.** That covers all that an importer can call, so a booth's
  program that says `must not panic` can be proved and released.
- **A call fails only as the table of failures says,** and any other gets a report.
- **The counts and the preview follow the rules above,** and equal those of a plain version that
  looks at one pixel at a time (test/plain.stet). A pass's preview equals the photo. The empty picture
  changes no count for glare, `washed_out` or `blacked_out`.
- **A photo passes exactly when** every check that's on had pixels to test and stayed within its
  allowance, and `failed` lists exactly the checks that didn't.
- **The instruction is about a failed check, and is chosen as described above.** Being told to sit
  back or forward worsens no failed check, if the one only dims the shot and the other only brightens
  it. Facing the lamp and filling the guide aren't covered, and may add to glare or `washed_out`.
- **What's been tried changes only the instruction,** and only a call for staff is ever repeated.
- **Darkening a customer who's inside the guide adds no failed check.** That covers the head with 25%
  more for the ears, what's straight below that, and everything below the chin. Each darkened pixel
  has to keep a channel above 15. Against an empty picture, it also has to have blue below 102, as
  the five darker Monk tones do, or be some other color that the backdrop can't have.
- **`blacked_out` fails only if** over 5% of the face has no channel above 15.
- **A pixel whose blue is below 102 is never `unfilled`.** Following the light only adds to that
  count, and adds nothing if the two walls are the same. A color that it adds and that isn't a
  backdrop color is gray or bluish: its red is less than 2 above 110% of its blue, and its blue is at
  least `shadow_percent` of 128, rounded down.
- **An empty seat never passes while `unfilled` is on,** if the shot is exactly the empty picture, or
  is that times one factor and rounded to the nearest. In the second case, some of the wall has to be
  measured, and `unfilled_level` has to be at least 1. The backdrop in the face also has to have red
  at most 11 above its blue, and to keep a blue of 102 if `shadow_percent` is below 80.
- **The test for eye glare never shrinks to a speck.** What's within a tenth of `head_radius_x` of an
  eye is never judged as face in place of eyes.

The proofs are about the source. They trust the compiler's vector code, Stet's standard library, and
that a parallel loop gives a plain loop's result. They don't cover running out of memory, or show
that the levels suit a real camera and real skin.

The following is only tested.
- Optimized builds give the plain version's counts and preview, with and without AVX-512, on one
  core and on several. That's tried under generated limits, guides and empty pictures, and under the
  default limits on up to 24 megapixels.
- A drawn customer passes in each of the ten Monk tones, and against an empty picture does so before
  white, gray and blue. Each mishap brings its instruction.
- An empty seat fails before any flat backdrop in any even light that leaves its blue at 102 or more,
  under any `shadow_percent` and `unfilled_level`. By default, it does with a little noise too.
- The instructions' words and the defaults are as given, and so is each case of `GuideError` and
  `PhotoError`. No setting accepts `none` or the result of `of`.
- The proof that nothing panics leaves out no public call. slow/booth_project.sh releases the first
  example in a project of its own, and checks what it prints.
