// Paints shots at the size of README.md's example, for several test files.

import random
import retake { EmptyBooth, Guide, Photo, Point }

pub const width = 1200
pub const height = 1800

pub const guide = Guide {
  head_center: Point { x: 600, y: 810 },
  head_radius_x: 360,
  head_radius_y: 540,
  eyes: [Point { x: 456, y: 810 }, Point { x: 744, y: 810 }],
}

pub type Rgb = [u8; 3]

pub const blue: Rgb = [70, 130, 215]
const brown_skin: Rgb = [160, 126, 86]

pub fn gray(level: u8) -> Rgb { [level; 3] }

fn row_of(color: Rgb, pixels: Size) -> List<u8> { List.filled_by(3 * pixels, at => color[at % 3]) }

pub fn flat(color: Rgb) -> List<u8> {
  row = row_of(color, width)
  var rgb = List<u8>()
  for _ in 0..height { rgb.extend(row) }
  rgb
}

// Both ends of each side are included.
pub data Patch { left: Int, right: Int, top: Int, bottom: Int }

pub fn patched(take rgb: List<u8>, patch: Patch, color: Rgb) -> List<u8> {
  row = row_of(color, patch.right - patch.left + 1)
  for y in patch.top..=patch.bottom {
    start = 3 * (y * width + patch.left)
    rgb[start..start + row.size].copy_from(row)
  }

  rgb
}

// Moves each channel of each pixel at random, by up to `most`.
pub fn noisy(take rgb: List<u8>, most: Int, seed: Int) -> List<u8> {
  var rng = random.new(seed)
  for edit channel in rgb { channel = u8(channel + rng.below(2 * most + 1) - most) }
  rgb
}

pub fn seated(backdrop: Rgb, skin: Rgb = brown_skin, center_y: Int = 810) -> List<u8> {
  with_head(flat(backdrop), skin, center_y)
}

// Fills an oval that's the size of the guide's head with skin.
pub fn with_head(take rgb: List<u8>, skin: Rgb = brown_skin, center_y: Int = 810) -> List<u8> {
  row = row_of(skin, width)
  for down in -540..=540 {
    reach = (360 * 360 * (540 * 540 - down * down) / (540 * 540)).isqrt()
    middle = (center_y + down) * width + 600
    rgb[3 * (middle - reach)..3 * (middle + reach + 1)].copy_from(row[..3 * (2 * reach + 1)])
  }

  rgb
}

pub fn booth(rgb: [u8]) -> EmptyBooth { EmptyBooth { photo: Photo.new(width, height, rgb) } }
