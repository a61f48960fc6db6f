test "a size that no picture has is refused" {
  side = each(0, -1, 65_536, Int.max_value(), Int.min_value())
  expect Photo.new(side, 1, []) fails :bad_size
  expect Photo.new(1, side, []) fails :bad_size
}

test "a picture with missing bytes or an alpha channel is refused" {
  expect Photo.new(2, 2, List.filled(11, u8(0))) fails :wrong_byte_count(12, 11)
  expect Photo.new(2, 2, List.filled(16, u8(0))) fails :wrong_byte_count(12, 16)
}

fn refusal_of(width: Int, height: Int, rgb: [u8]) -> Text {
  _ = Photo.new(width, height, rgb) catch e { return "{e}" }
  panic("the photo was accepted")
}

test "a refusal says what the photo should have been" {
  rgba = List.filled(4 * 1200 * 1800, u8(220))
  expect refusal_of(1200, 1800, rgba) == "the photo should have 6480000 bytes, not 8640000"
  expect refusal_of(0, 1800, []) == "a photo's width and height must be from 1 to 65535 pixels"
}
