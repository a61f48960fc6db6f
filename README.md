# retake
Checks a passport photo's lighting and background, pixel by pixel, before the customer pays. It
returns a marked preview, and either a pass or one instruction, in Vietnamese and English.

## Using it
Add the package to your program with `stet add PATH/TO/THIS/FOLDER booth/retake`.

```stet
import booth/retake { Allowances, Guide, Limits, Photo, Point }

fn main() {
  // The camera's picture goes here: red, green and blue bytes, from the top row down.
  rgb = List.filled(3 * 1200 * 1800, u8(220))

  // Where the on-screen guide puts the head (crown to chin) and the eyes, in the picture's pixels.
  guide = Guide {
    head_center: Point { x: 600, y: 810 },
    head_radius_x: 360,
    head_radius_y: 540,
    eyes: [Point { x: 456, y: 810 }, Point { x: 744, y: 810 }],
  }

  // This operator allows shadow on 3% of the wall, and doesn't check for shiny skin.
  limits = Limits { allowances: Allowances { shadow: 30, face_glare: none } }

  report = retake.advise(Photo.new(1200, 1800, rgb), guide, limits)
  match report.verdict {
    :pass => Console.print("Ảnh đạt yêu cầu.")
    :retake(instruction) => Console.print(instruction.vietnamese())
  }
}
```

| The report's | Holds |
|-|-|
| `verdict` | `:pass` or `:retake(instruction)`. An instruction has `vietnamese()` and `english()`. |
| `failed` | Every check that failed. |
| `counts` | For each fault, `counts.get(fault)` has its `faulty` pixels, and how many were `tested`. |
| `preview` | A copy of the picture, with the failed checks' pixels painted in `mark_color(fault)`. |

A call fails, and gives no verdict, if the bytes don't match the size (`PhotoError`), if the head
isn't wholly in the picture or the eyes aren't side by side in the face (`GuideError`), or if a check
is on and its region has no pixels (`NothingToCheck`). A side can be up to 65,535 pixels.

The demo draws a customer with each mishap, prints the advice, and saves the previews as PPM files:

    stet build demo/main.stet -o tmp/demo && tmp/demo tmp/previews

## The checks
A check fails when its fault covers more of its region than its allowance. `Limits.levels` sets the
levels. `Limits.allowances` sets the allowances, in tenths of a percent, and `none` turns a check off.
The defaults below have only been tried on drawn pictures, so tune them on the booth's own shots.

| Fault | Region | A pixel has it when | Allowance | Mark | Instruction |
|-|-|-|-|-|-|
| `color_cast` | wall | two channels differ by more than 20 | 25% | violet | Call staff |
| `washed_out` | face | any channel is 254 or more | 10% | orange | Sit farther back |
| `blacked_out` | face | every channel is 8 or less | 10% | green | Uncover your face |
| `shadow` | wall | every channel is below 190 | 5% | blue | Sit farther forward |
| `eye_glare` | eyes | every channel is 240 or more | 2% | red | Tilt your glasses |
| `face_glare` | face | every channel is 240 or more | 2% | magenta | Blot the shine |

The first failed check in the table gives the instruction. But where no way of sitting would help,
the customer is told to call staff about the lamps. That's when `shadow` or `blacked_out` fails on
over three quarters of its region, or `washed_out` and `shadow` both fail.

- **The face** is the head's oval at 80% of its size, from halfway between the crown and the eyes
  downward, less the eyes.
- **The eyes** are two ovals within that, the size of a pair of lenses.
- **The wall** is what's above the chin and clear of the head. `Limits.hair_margin` (25%) leaves room
  around the head for hair and ears, and that room runs straight down for long hair.

Dark skin is safe because shadow and tint are measured only on the wall, and a face is too dark only
where it's nearly black. The operator can't set the `blacked_out` level above 15, or its allowance
below 5%.

## Speed
One pass copies the photo and tests each pixel's region and color, 64 pixels at a time, on up to 12
cores. If a check fails, a second pass marks just the blocks of pixels that had its fault. Nearly all
of the time goes to getting the preview's memory and filling it.

These are average times for a whole call, preview included, on a Xeon server with four cores. They're
from a day of 1,000 drawn shots, about half of which fail.

| Picture | Shots | AVX-512 | AVX2 | AVX-512 on one core |
|-|-|-|-|-|
| 1200 × 1800 | 700 | 0.64 ms | 0.75 ms | 2.0 ms |
| 3000 × 4000 | 200 | 4.7 ms | 5.1 ms | 13 ms |
| 4000 × 6000 | 100 | 8.3 ms | 9.3 ms | 24 ms |
| The whole day | 1,000 | 2.2 s | 2.5 s | 6.3 s |

    stet build bench/day.stet -o tmp/day && tmp/day > tmp/answers.txt

Besides the preview, a call needs one byte for every 64 pixels. `STET_CORES` limits the cores that it
uses, and inside a server's request it uses only one. The answers are the same on any number.

bench/main.stet times single shots beside the plain version, which takes over 100 times as long.

## What's proved, and what's tested
The compiler enforces that the photograph is never altered, since it's only lent for reading.

Proved:
- Given the report's counts, a photo passes exactly when every check that's on had pixels to test
  and stayed within its allowance. `failed` lists exactly the checks that didn't.
- The instruction that's chosen from the counts is for a check that failed. It's never to sit back
  when `shadow` failed, or to sit forward when `washed_out` did.
- Under any levels, darkening a color makes it fail no new test of the face or the eyes, as long as
  one of its channels stays above 15. That each pixel gets its own region's tests is only tested.

Only tested:
- The regions, the counts and the preview match a plain version (test/plain.stet) exactly. That's
  tried on generated pictures, and in optimized builds on several cores, on up to 24 megapixels.
- Darkening a whole person, short of black, fails no new check. A drawn customer passes in each of
  the ten Monk skin tones.
- The order of the instructions, and when to call staff.

Some indexes and sums are checked at run time, and would panic if the package had a bug.
