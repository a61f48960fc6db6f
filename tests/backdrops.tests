// Booths with every kind of backdrop, in small pictures.

import retake { EmptyBooth, Percent }
import ../core/samples { between }
import ./shots { Rgb, booth, flat, frame_of, report_on, seated }

const small = frame_of(60, 90)

// Returns a backdrop color that's still one, and isn't clipped, if any channel moves by `room`.
fn any_backdrop(room: Int) -> Rgb {
  blue = if between(0, 1) == 0 { between(128, 140) + room } else { between(128 + room, 255 - room) }
  reddest = min(blue + 12, 255) - room
  red = if between(0, 1) == 0 { reddest } else { between(room, reddest) }
  [u8(red), u8(between(room, 255 - room)), u8(blue)]
}

fn any_seed() -> Int { between(0, 999_999) }

test "a noisy picture of a good backdrop is accepted, and shows up an empty seat" (_run: u8) {
  wall = flat(any_backdrop(room: 3), small)
  empty = wall.noisy(3, any_seed())
  expect report_on(wall.noisy(3, any_seed()), against: booth(empty)).failed.has(:unfilled)
}

fn brightest(color: Rgb) -> Int { color.max() else panic("a color has channels") }

// Returns a color in some other light, from the edge of shadow up to `most` in its brightest
// channel. The camera may round in any one way.
fn in_any_light(color: Rgb, shadow_percent: Percent, most: Int) -> Rgb {
  from = brightest(color)
  least = (from * shadow_percent).ceil_div(100)
  to = [least, most, between(least, most), between(least, most)][between(0, 3)]
  rounding = between(0, from - 1)
  var relit = color
  for edit channel in relit { channel = u8((channel * to + rounding) / from) }
  relit
}

test "all of an empty seat is unfilled in any even light, until its blue is below 102" (
  shadow_percent: Percent,
  unfilled_level: u8,
) {
  wall = any_backdrop(room: 0)
  empty = EmptyBooth { ..booth(flat(wall, small)), shadow_percent, unfilled_level }
  relit = in_any_light(wall, shadow_percent, most: 255)
  report = report_on(flat(relit, small), against: empty)
  if relit[2] >= 102 {
    expect report.counts.get(:unfilled).faulty == report.counts.get(:unfilled).tested
    expect report.verdict == :retake(:fill_guide)
  } else {
    expect report.counts.get(:unfilled).faulty == 0 and shadow_percent < 80
  }
}

test "most of it still is with noise, and with something dark before the wall" (_run: u8) {
  wall = any_backdrop(room: 3)
  var empty = flat(wall, small).noisy(2, any_seed())
  var shot = flat(in_any_light(wall, 81, most: 253), small).noisy(2, any_seed())
  empty.rgb[..3 * small.width * between(0, 4)].fill(0)
  shot.rgb[3 * small.width * 5..3 * small.width * between(5, 9)].fill(40)
  tally = report_on(shot, against: booth(empty)).counts.get(:unfilled)
  expect tally.faulty * 4 > tally.tested * 3
}

// Returns a color that's about as near the wall's as dark skin can be, short of near black.
fn dark_skin_like(wall: Rgb) -> Rgb {
  var skin = wall
  for edit channel in skin { channel = u8((channel + between(-6, 6)).clamp(16, 239)) }
  skin[2] = min(skin[2], 101)
  skin
}

test "dark skin that looks like the wall fails just what light skin does, under any settings" (
  shadow_percent: Percent,
  unfilled_level: u8,
) {
  backdrop = any_backdrop(room: 0)
  empty = EmptyBooth { ..booth(flat(backdrop, small)), shadow_percent, unfilled_level }
  wall = in_any_light(backdrop, shadow_percent, most: 255)
  report = report_on(seated(wall, dark_skin_like(wall), small), against: empty)
  expect report.counts.get(:unfilled).faulty == 0
  expect report.failed == report_on(seated(wall, [234, 218, 186], small), against: empty).failed
}
