import ./layout { HairMargin, Layout }
import ./scan { scan_photo }
import ../test/plain
import ./samples { any_band_bytes, any_guide, any_pixels, between, centered_guide }

test "the preview is the plain version's" (margin: HairMargin, levels: Levels) {
  (width, height) = (between(3, 100), between(3, 24))
  rgb = any_pixels(width, height, levels)
  photo = Photo.new(width, height, rgb)
  guide = any_guide(width, height)
  marked = Fault.all.filter(_ => between(0, 1) == 1)
  scan = scan_photo(photo, Layout.new(width, height, guide, margin), levels, any_band_bytes(rgb))
  preview = marked_copy(photo, scan, levels, marked)
  expect preview == plain.preview(photo, guide, margin, levels, marked)
}

test "only the faults that were asked for are marked" {
  black = List.filled(3 * 30 * 20, u8(0))
  layout = Layout.new(30, 20, centered_guide(30, 20), 25)
  photo = Photo.new(30, 20, black)
  rgb = marked_copy(photo, scan_photo(photo, layout, Levels {}), Levels {}, [:shadow])
  preview = Photo.new(30, 20, rgb)
  expect plain.color_at(preview, 0, 0) == mark_color(:shadow)
  expect plain.color_at(preview, 15, 12) == Color { red: 0, green: 0, blue: 0 }
}
