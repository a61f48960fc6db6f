// Paints shots and gets their reports, for all the tests in this folder.

import random
import retake { EmptyBooth, Guide, Instruction, Limits, Percent, Photo, Point, Report }
import ../core/samples { between, centered_guide }
import ../test/either { advise_either }

// A camera's size of picture, and where its guide is.
pub data Frame { width: Int, height: Int, guide: Guide }

// This is README.md's example.
pub const example = Frame {
  width: 1200,
  height: 1800,
  guide: Guide {
    head_center: Point { x: 600, y: 810 },
    head_radius_x: 360,
    head_radius_y: 540,
    eyes: [Point { x: 456, y: 810 }, Point { x: 744, y: 810 }],
  },
}

// The sizes of the example's regions.
pub const wall_pixels = 656_817
pub const face_pixels = 276_959
pub const eye_pixels = 63_342

// A test that needs many pictures uses a small frame.
pub fn frame_of(width: Int, height: Int) -> Frame {
  Frame { width, height, guide: centered_guide(width, height) }
}

pub const small = frame_of(60, 90)

pub type Rgb = [u8; 3]

pub const blue: Rgb = [70, 130, 215]

// These are the first, the sixth and the last of the ten Monk tones.
pub const lightest_skin: Rgb = [246, 237, 228]
pub const brown_skin: Rgb = [160, 126, 86]
pub const darkest_skin: Rgb = [41, 36, 32]

pub fn gray(level: u8) -> Rgb { [level; 3] }

// Returns a backdrop color that's still one, and isn't clipped, if any channel moves by `room`.
pub fn any_backdrop(room: Int) -> Rgb {
  blueness = if between(0, 1) == 0 {
    between(128, 140) + room
  } else {
    between(128 + room, 255 - room)
  }

  reddest = min(blueness + 12, 255) - room
  red = if between(0, 1) == 0 { reddest } else { between(room, reddest) }
  [u8(red), u8(between(room, 255 - room)), u8(blueness)]
}

fn brightest(color: Rgb) -> Int { color.max() else panic("a color has channels") }

// Returns a color in some other light, from the edge of shadow up to `most` in its brightest
// channel. The camera may round in any one way.
pub fn in_any_light(color: Rgb, shadow_percent: Percent, most: Int) -> Rgb {
  from = brightest(color)
  least = (from * shadow_percent).ceil_div(100)
  to = [least, most, between(least, most), between(least, most)][between(0, 3)]
  rounding = between(0, from - 1)
  var relit = color
  for edit channel in relit { channel = u8((channel * to + rounding) / from) }
  relit
}

// Both ends of each side are included.
pub data Patch { left: Int, right: Int, top: Int, bottom: Int }

// Places in the example.
pub const beside_head = Patch { left: 0, right: 99, top: 700, bottom: 1299 }
pub const left_lens = Patch { left: 420, right: 489, top: 780, bottom: 839 }
pub const left_eye = Patch { left: 436, right: 475, top: 790, bottom: 829 }
pub const forehead = Patch { left: 550, right: 649, top: 600, bottom: 699 }
pub const below_eyes = Patch { left: 500, right: 699, top: 950, bottom: 1099 }
pub const below_nose = Patch { left: 550, right: 649, top: 1000, bottom: 1099 }
pub const chin = Patch { left: 500, right: 699, top: 1100, bottom: 1199 }

pub data Picture { frame: Frame, rgb: List<u8> }

fn row_of(color: Rgb, pixels: Size) -> List<u8> { List.filled_by(3 * pixels, at => color[at % 3]) }

pub fn flat(color: Rgb, frame: Frame = example) -> Picture {
  row = row_of(color, frame.width)
  var rgb = List<u8>()
  for _ in 0..frame.height { rgb.extend(row) }
  Picture { frame, rgb }
}

pub fn seated(backdrop: Rgb, skin: Rgb = brown_skin, frame: Frame = example) -> Picture {
  flat(backdrop, frame).with_head(skin)
}

// A backdrop of the example's size, whose lower half is another color.
pub fn two_tone(upper: Rgb, lower: Rgb) -> Picture {
  flat(upper).patched(Patch { left: 0, right: 1199, top: 900, bottom: 1799 }, lower)
}

// The child's head is 360 pixels below the example's guide.
pub fn Picture.with_low_child(take self) -> Picture { @with_head(lower: 360) }

// Fills an oval, whose size is a percentage of the guide's head. It may cross the picture's edges.
pub fn Picture.with_head(
  take self,
  color: Rgb = brown_skin,
  percent: Int = 100,
  aside: Int = 0,
  lower: Int = 0,
) -> Picture {
  Frame { width, height, guide } = @frame
  (center_x, center_y) = (guide.head_center.x + aside, guide.head_center.y + lower)
  radius_x = (guide.head_radius_x * percent).ceil_div(100)
  radius_y = (guide.head_radius_y * percent).ceil_div(100)
  row = row_of(color, width)
  var picture = self
  for y in max(center_y - radius_y, 0)..=min(center_y + radius_y, height - 1) {
    room = radius_y.pow(2) - (y - center_y).pow(2)
    reach = (radius_x.pow(2) * room / radius_y.pow(2)).isqrt()
    picture.fill_row(y, max(center_x - reach, 0), min(center_x + reach, width - 1), row)
  }

  picture
}

pub fn Picture.patched(take self, patch: Patch, color: Rgb) -> Picture {
  row = row_of(color, @frame.width)
  var picture = self
  for y in patch.top..=patch.bottom { picture.fill_row(y, patch.left, patch.right, row) }
  picture
}

fn Picture.fill_row(edit self, y: Int, left: Int, right: Int, row: [u8]) {
  (start, end) = (3 * left, 3 * (right + 1))
  @rgb.chunk(y, row.size)[start..end].copy_from(row[start..end])
}

// Moves each channel of each pixel at random, by up to `most`.
pub fn Picture.noisy(take self, most: Int, seed: Int) -> Picture {
  var picture = self, rng = random.new(seed)
  for edit channel in picture.rgb { channel = u8(channel + rng.below(2 * most + 1) - most) }
  picture
}

pub fn any_seed() -> Int { between(0, 999_999) }

// What can be wrong with a customer who's seated in the example. Each fails one check.
pub type Flaw = lens | shine | bright | black | shade

pub fn shot_with(flaws: [Flaw], wall: Rgb = gray(220)) -> Picture {
  var shot = seated(wall)
  for flaw in flaws {
    shot = match flaw {
      :lens => shot.patched(left_lens, gray(245))
      :shine => shot.patched(forehead, gray(245))
      :bright => shot.patched(below_eyes, [255, 200, 170])
      :black => shot.patched(below_eyes, gray(0))
      :shade => shot.patched(beside_head, gray(150))
    }
  }

  shot
}

fn Picture.photo(self) -> Photo { Photo.new(@frame.width, @frame.height, @rgb) }

pub fn booth(empty: Picture) -> EmptyBooth { EmptyBooth { photo: empty.photo() } }

pub fn report_on(
  shot: Picture,
  against: EmptyBooth? = none,
  limits: Limits = Limits {},
  tried: [Instruction] = [],
) -> Report {
  advise_either(shot.photo(), against, shot.frame.guide, limits, tried)
}

// Returns a pixel of the example's preview.
pub fn preview_at(report: Report, x: Int, y: Int) -> [u8] {
  report.preview.chunk(y * example.width + x, 3)
}
