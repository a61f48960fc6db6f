import ../test/plain
import ./empty_booth { EmptyBooth }
import ./layout { HairMargin }
import ./faults { Levels }
import ./samples {
  any_bands, any_empty_pixels, any_guide, any_pixels, between, centered_guide, gray_picture,
}

test "the light is the plain version's" (margin: HairMargin, shadow_percent: Percent) {
  (width, height) = (between(3, 100), between(3, 24))
  rgb = any_pixels(width, height, Levels {})
  (photo, empty_rgb) = (Photo.new(width, height, rgb), any_empty_pixels(rgb))
  empty = EmptyBooth { photo: Photo.new(width, height, empty_rgb), shadow_percent }
  guide = any_guide(width, height)
  layout = Layout.new(width, height, guide, margin)
  expect measure(photo, empty_rgb, any_bands(photo), layout, shadow_percent)
    == plain.light_of(photo, guide, margin, empty)
}

fn light_of(rgb: [u8], empty: [u8]) -> Light {
  photo = Photo.new(30, 20, rgb)
  measure(photo, empty, Bands.new(photo), Layout.new(30, 20, centered_guide(30, 20), 25), 80)
}

test "the light runs from the edge of shadow to white, and is rounded down" {
  expect light_of(gray_picture(176), gray_picture(220)) == 800_000
  expect light_of(gray_picture(213), gray_picture(220)) == 968_181
  expect light_of(gray_picture(255), gray_picture(128)) == 1_992_187
}

test "a wall that's all shadow is taken to show no change" {
  expect light_of(gray_picture(175), gray_picture(220)) == same_light
}

test "shadow, the customer, and what isn't backdrop in the empty picture are left out" {
  var shot = gray_picture(198), empty = gray_picture(220)
  shot[..3 * 30].fill(175)
  empty[3 * 30..3 * 60].fill(127)
  shot.chunk(12 * 30 + 15, 3).fill(255)
  expect light_of(shot, empty) == 900_000
}
