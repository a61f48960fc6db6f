import ./samples { any_bands, between }

test "the bands' rows cover the picture in order, and each band starts at a block" (_run: u8) {
  (width, height) = (between(1, 200), between(1, 30))
  rgb = List.filled(3 * width * height, u8(0))
  bands = any_bands(Photo.new(width, height, rgb))
  expect bands.count() <= 12

  var covered = 0
  for k in 0..bands.count() {
    band = bands.get(k)
    expect covered == 64 * k * bands.blocks_each
    for y in band.first_row()..=band.last_row() {
      row = band.row(y).shifted(band.pixels.start)
      expect row.start == covered and row.size() > 0
      covered = row.end
    }
  }

  expect covered == width * height
}

test "a small picture is one band, so it wakes no threads" {
  rgb = List.filled(3 * 80 * 120, u8(0))
  expect Bands.new(Photo.new(80, 120, rgb)).count() == 1
}
