// Shots that are compared with a picture of the empty booth, at the size of README.md's example.

import retake {
  Allowances, EmptyBooth, EmptyBoothError, Fault, Guide, GuideError, Limits, Photo, Point, Report,
  Tally,
}

const width = 1200
const height = 1800

const guide = Guide {
  head_center: Point { x: 600, y: 810 },
  head_radius_x: 360,
  head_radius_y: 540,
  eyes: [Point { x: 456, y: 810 }, Point { x: 744, y: 810 }],
}

const wall_pixels = 656_817

type Rgb = [u8; 3]

const blue: Rgb = [70, 130, 215]
const brown_skin: Rgb = [160, 126, 86]
const lightest_skin: Rgb = [246, 237, 228]
const darkest_skin: Rgb = [41, 36, 32]

fn gray(level: u8) -> Rgb { [level; 3] }

fn row_of(color: Rgb, pixels: Size) -> List<u8> { List.filled_by(3 * pixels, at => color[at % 3]) }

fn flat(color: Rgb) -> List<u8> {
  row = row_of(color, width)
  var rgb = List<u8>()
  for _ in 0..height { rgb.extend(row) }
  rgb
}

// Both ends of each side are included.
data Patch { left: Int, right: Int, top: Int, bottom: Int }

fn patched(take rgb: List<u8>, patch: Patch, color: Rgb) -> List<u8> {
  row = row_of(color, patch.right - patch.left + 1)
  for y in patch.top..=patch.bottom {
    start = 3 * (y * width + patch.left)
    rgb[start..start + row.size].copy_from(row)
  }

  rgb
}

// Fills an oval that's the size of the guide's head with skin.
fn seated(backdrop: Rgb, skin: Rgb = brown_skin, center_y: Int = 810) -> List<u8> {
  var rgb = flat(backdrop)
  row = row_of(skin, width)
  for down in -540..=540 {
    reach = (360 * 360 * (540 * 540 - down * down) / (540 * 540)).isqrt()
    middle = (center_y + down) * width + 600
    rgb[3 * (middle - reach)..3 * (middle + reach + 1)].copy_from(row[..3 * (2 * reach + 1)])
  }

  rgb
}

fn booth(rgb: [u8]) -> EmptyBooth { EmptyBooth { photo: Photo.new(width, height, rgb) } }

fn against(empty: EmptyBooth, rgb: [u8], limits: Limits = Limits {}) -> Report {
  retake.advise_against(Photo.new(width, height, rgb), empty, guide, limits)
}

fn alone(rgb: [u8]) -> Report {
  retake.advise(Photo.new(width, height, rgb), guide, Limits {})
}

test "a blue or a dim backdrop passes with any skin, but only against its empty picture" {
  backdrop = each(blue, gray(180))
  empty = flat(backdrop)
  shot = seated(backdrop, each(lightest_skin, darkest_skin))
  report = against(booth(empty), shot)
  expect report.verdict == :pass
  expect Fault.all.all(fault => report.counts.get(fault).faulty == 0)
  expect alone(shot).verdict
    == :retake(if backdrop == blue { :call_staff_about_color } else { :call_staff_about_lamps })
}

const beside_head = Patch { left: 0, right: 99, top: 700, bottom: 1299 }

test "a shadow on blue is no cast, and the operator says how deep it may be" {
  empty = flat(blue)
  shot = patched(seated(blue), beside_head, [49, 91, 150])
  report = against(booth(empty), shot)
  expect report.failed == [:shadow] and report.verdict == :retake(:sit_forward)
  expect report.counts.get(:shadow) == Tally { faulty: 60_000, tested: wall_pixels }
  expect report.counts.get(:color_cast).faulty == 0
  expect report.preview == patched(shot, beside_head, [0, 96, 255])
  expect against(EmptyBooth { ..booth(empty), shadow_percent: 60 }, shot).verdict == :pass
}

test "a wall at just 80% of the empty picture's brightness has no shadow" {
  empty = flat(blue)
  shot = seated(blue)
  expect against(booth(empty), patched(shot, beside_head, [56, 104, 172])).verdict == :pass
  expect against(booth(empty), patched(shot, beside_head, [56, 104, 171])).failed == [:shadow]
}

test "a wall that has changed its color by more than the level calls staff" {
  empty = flat(blue)
  expect against(booth(empty), seated([90, 130, 215])).verdict == :pass

  report = against(booth(empty), seated(each([91, 130, 215], gray(220))))
  expect report.failed == [:color_cast] and report.counts.get(:color_cast).faulty == wall_pixels
  expect report.verdict == :retake(:call_staff_about_color)
}

test "a blue wall at half its brightness calls staff about the lamps" {
  empty = flat(blue)
  report = against(booth(empty), seated([35, 65, 107]))
  expect report.failed == [:shadow] and report.verdict == :retake(:call_staff_about_lamps)
}

test "an empty picture of another size is refused, even if it has as many pixels" {
  (empty_width, empty_height) = each((1800, 1200), (1199, 1800), (1200, 1801))
  rgb = List.filled(3 * empty_width * empty_height, u8(220))
  empty = EmptyBooth { photo: Photo.new(empty_width, empty_height, rgb) }
  expect against(empty, seated(gray(220))) fails EmptyBoothError.different_size
}
