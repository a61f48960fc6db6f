// The picture that the booth took.

// 65,535 is JPEG's limit, so no camera's picture is refused.
pub const max_side = 65_535

pub type Side = Int where 1 <= it <= max_side

pub const max_pixels = max_side * max_side

pub type PixelCount = Int where 0 <= it <= max_pixels

pub type PhotoError = bad_size | wrong_byte_count(expected: Int, found: Int)

PhotoError is Shown {
  fn text(self) -> Text {
    match self {
      :bad_size => "a photo's width and height must be from 1 to {max_side} pixels"
      :wrong_byte_count(expected, found) => "the photo should have {expected} bytes, not {found}"
    }
  }
}

// The bytes are borrowed for reading, so nothing that's given a Photo can alter them.
pub type Photo { pub readonly width: Side, pub readonly height: Side, pub readonly rgb: [u8] }
  where rgb.size == 3 * width * height

// Borrows a picture that has a red, a green and a blue byte for each pixel. Its rows run from the
// top down, with no padding between them.
pub fn Photo.new(width: Int, height: Int, rgb: [u8]) -> Photo fails PhotoError {
  claim succeeds
    == (1 <= width <= 65_535 and 1 <= height <= 65_535 and rgb.size == 3 * width * height)
  claim if succeeds {
    result.width == width and result.height == height and result.rgb == rgb
  }

  if not (1 <= width <= max_side and 1 <= height <= max_side) { fail :bad_size }
  expected = 3 * width * height
  if rgb.size != expected { fail :wrong_byte_count(expected, rgb.size) }
  Photo { width, height, rgb }
}
