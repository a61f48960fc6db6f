test "a size that no picture has is refused" {
  side = each(0, -1, 65_536, Int.max_value(), Int.min_value())
  expect Photo.new(side, 1, []) fails :bad_size
  expect Photo.new(1, side, []) fails :bad_size
}

test "a picture with missing bytes or an alpha channel is refused" {
  expect Photo.new(2, 2, List.filled(11, u8(0))) fails :wrong_byte_count(12, 11)
  expect Photo.new(2, 2, List.filled(16, u8(0))) fails :wrong_byte_count(12, 16)
}
