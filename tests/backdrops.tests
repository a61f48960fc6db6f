// Booths with every kind of backdrop, in small pictures.

import retake { EmptyBooth, Limits, Percent, Photo, Report }
import ../core/samples { between, centered_guide }
import ../test/plain
import ./shots { Rgb, noisy }

const width = 60
const height = 90
const guide = centered_guide(width, height)

// Returns a backdrop color that's still one, and isn't clipped, if any channel moves by `room`.
fn any_backdrop(room: Int) -> Rgb {
  blue = if between(0, 1) == 0 { between(128, 140) + room } else { between(128 + room, 255 - room) }
  reddest = min(blue + 12, 255) - room
  red = if between(0, 1) == 0 { reddest } else { between(room, reddest) }
  [u8(red), u8(between(room, 255 - room)), u8(blue)]
}

fn flat(color: Rgb) -> List<u8> { List.filled_by(3 * width * height, at => color[at % 3]) }

fn with_noise(take rgb: List<u8>, most: Int) -> List<u8> { noisy(rgb, most, between(0, 999_999)) }

fn booth(rgb: [u8]) -> EmptyBooth { EmptyBooth { photo: Photo.new(width, height, rgb) } }

fn against(empty: EmptyBooth, rgb: [u8]) -> Report {
  retake.advise_against(Photo.new(width, height, rgb), empty, guide, Limits {})
}

test "a noisy picture of a good backdrop is accepted, and shows up an empty seat" (_run: u8) {
  wall = flat(any_backdrop(room: 3))
  empty = with_noise(wall, 3)
  expect against(booth(empty), with_noise(wall, 3)).failed.has(:unfilled)
}

fn brightest(color: Rgb) -> Int { color.max() else panic("a color has channels") }

// Returns a color in some other light, from the edge of shadow up to `most` in its brightest
// channel. The camera may round in any one way.
fn in_any_light(color: Rgb, shadow_percent: Percent, most: Int) -> Rgb {
  from = brightest(color)
  least = (from * shadow_percent).ceil_div(100)
  to = [least, most, between(least, most), between(least, most)][between(0, 3)]
  rounding = between(0, from - 1)
  var relit = color
  for edit channel in relit { channel = u8((channel * to + rounding) / from) }
  relit
}

test "all of an empty seat is unfilled in any even light, until its blue is below 102" (
  shadow_percent: Percent,
  unfilled_level: u8,
) {
  wall = any_backdrop(room: 0)
  rgb = flat(wall)
  empty = EmptyBooth { ..booth(rgb), shadow_percent, unfilled_level }
  relit = in_any_light(wall, shadow_percent, most: 255)
  report = against(empty, flat(relit))
  if relit[2] >= 102 {
    expect report.counts.get(:unfilled).faulty == report.counts.get(:unfilled).tested
    expect report.verdict == :retake(:fill_guide)
  } else {
    expect report.counts.get(:unfilled).faulty == 0 and shadow_percent < 80
  }
}

test "most of it still is with noise, and with something dark before the wall" (_run: u8) {
  wall = any_backdrop(room: 3)
  var empty = with_noise(flat(wall), 2)
  var shot = with_noise(flat(in_any_light(wall, 81, most: 253)), 2)
  empty[..3 * width * between(0, 4)].fill(0)
  shot[3 * width * 5..3 * width * between(5, 9)].fill(40)
  tally = against(booth(empty), shot).counts.get(:unfilled)
  expect tally.faulty * 4 > tally.tested * 3
}

fn seated(wall: Rgb, skin: Rgb) -> List<u8> {
  var rgb = flat(wall)
  for pixel in 0..width * height {
    (x, y) = (pixel % width, pixel / width)
    if plain.is_in_oval(x, y, guide.head_center, guide.head_radius_x, guide.head_radius_y) {
      rgb.chunk(pixel, 3).copy_from(skin)
    }
  }

  rgb
}

// Returns a color that's about as near the wall's as dark skin can be, short of near black.
fn dark_skin_like(wall: Rgb) -> Rgb {
  var skin = wall
  for edit channel in skin { channel = u8((channel + between(-6, 6)).clamp(16, 239)) }
  skin[2] = min(skin[2], 101)
  skin
}

test "dark skin that looks like the wall fails just what light skin does, under any settings" (
  shadow_percent: Percent,
  unfilled_level: u8,
) {
  backdrop = any_backdrop(room: 0)
  rgb = flat(backdrop)
  empty = EmptyBooth { ..booth(rgb), shadow_percent, unfilled_level }
  wall = in_any_light(backdrop, shadow_percent, most: 255)
  report = against(empty, seated(wall, dark_skin_like(wall)))
  expect report.counts.get(:unfilled).faulty == 0
  expect report.failed == against(empty, seated(wall, [234, 218, 186])).failed
}
