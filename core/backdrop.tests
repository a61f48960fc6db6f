import ./samples { flat_planes }

test "a backdrop color has blue of at least 128, and red at most 12 above it" {
  expect is_backdrop(Color { red: 140, green: each(0, 255), blue: 128 })
  expect is_backdrop(Color { red: each(0, 255), green: 255, blue: 255 })
  expect not is_backdrop(Color { red: 141, green: 128, blue: 128 })
  expect not is_backdrop(Color { red: 0, green: 127, blue: 127 })
}

fn is_unfilled_in(light: Light, rgb: [u8; 3], behind: [u8; 3], unfilled_level: u8 = 6) -> Bool {
  against = Comparison { shadow_percent: 0, unfilled_level, light }
  unfilled(flat_planes(color_of(rgb)), flat_planes(color_of(behind)), 1, against) == 1
}

fn color_of(rgb: [u8; 3]) -> Color { Color { red: rgb[0], green: rgb[1], blue: rgb[2] } }

// In this light, 215 becomes 193.5.
test "it may match the empty pixel as that is, or in the shot's light and rounded either way" {
  expect is_unfilled_in(900_000, [each(187, 200, 209, 221); 3], [215; 3])
  expect not is_unfilled_in(900_000, [each(186, 201, 208, 222); 3], [215; 3])
}

test "what the light takes out of the backdrop colors has to match within 6, whatever the level" {
  level = u8(each(6, 255))
  expect is_unfilled_in(800_000, [each(106, 118); 3], [140; 3], level)
  expect not is_unfilled_in(800_000, [each(105, 119); 3], [140; 3], level)
}

test "it also has to be what a backdrop color could become" {
  expect is_unfilled_in(800_000, [112, 107, 102], [140, 134, 128])
  expect not is_unfilled_in(800_000, each([113, 107, 102], [111, 107, 101]), [140, 134, 128])
  expect is_unfilled_in(1_100_000, [234, 227, 220], [212, 206, 200])
  expect not is_unfilled_in(1_100_000, [235, 227, 220], [212, 206, 200])
}

test "however dim the light, its blue has to be at least 102" {
  level = u8(each(6, 255))
  expect is_unfilled_in(400_000, [102; 3], [255; 3], level)
  expect not is_unfilled_in(400_000, [102, 102, 101], [255; 3], level)
  expect is_unfilled_in(500_000, [35, 65, 102], [70, 130, 204], level)
}

test "the darkest skin isn't taken for the backdrop in any light, at any level" {
  expect not is_unfilled_in(each(0..200) * 10_000, [41, 36, 32], [each(128, 220); 3], 255)
}
