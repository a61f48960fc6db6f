import ./bands { Bands }
import ./empty_booth { EmptyBooth }
import ./faults { Levels }
import ./judge { Comparison }
import ./layout { Guide, HairMargin }
import ./photo { Photo }
import ../test/plain
import ./samples {
  any_bands, any_empty_pixels, any_guide, any_pixels, between, booth_of, centered_guide,
  gray_picture,
}

fn checked_counts(
  photo: Photo,
  bands: Bands,
  guide: Guide,
  margin: HairMargin,
  levels: Levels,
  empty: EmptyBooth? = none,
) -> Counts {
  layout = Layout.new(photo.width, photo.height, guide, margin)
  counts = scan_photo(Inspection.new(photo, empty, layout, bands, levels)).totals.counts
  expect counts == plain.counts(photo, guide, margin, levels, empty)
  counts
}

test "the counts are the plain version's" (margin: HairMargin, levels: Levels) {
  (width, height) = (between(3, 100), between(3, 24))
  rgb = any_pixels(width, height, levels)
  photo = Photo.new(width, height, rgb)
  _ = checked_counts(photo, any_bands(photo), any_guide(width, height), margin, levels)
}

test "so are the counts against an empty picture" (
  margin: HairMargin,
  levels: Levels,
  comparison: Comparison,
) {
  (width, height) = (between(3, 100), between(3, 24))
  rgb = any_pixels(width, height, levels)
  photo = Photo.new(width, height, rgb)
  empty_rgb = any_empty_pixels(rgb)
  empty = booth_of(Photo.new(width, height, empty_rgb), comparison)
  _ = checked_counts(photo, any_bands(photo), any_guide(width, height), margin, levels, empty)
}

test "an empty picture is refused just when the plain version refuses it" (margin: HairMargin) {
  (width, height) = (between(3, 100), between(3, 24))
  var rgb = List.filled(3 * width * height, u8(128))
  for _ in 0..width * height / between(2, 5) { rgb[3 * between(0, width * height - 1)] = 141 }
  photo = Photo.new(width, height, rgb)
  guide = any_guide(width, height)
  layout = Layout.new(width, height, guide, margin)
  shot = Photo.new(width, height, any_pixels(width, height, Levels {}))
  scan = scan_photo(Inspection.new(shot, EmptyBooth { photo }, layout, any_bands(photo), Levels {}))
  refusal = plain.refusal(photo, guide, margin)
  empty_booth.check_backdrop(scan.totals) catch e {
    expect refusal == e
    return
  }

  expect refusal is none
}

// These totals are counted from the drawing in layout.tests.
test "a black picture is shadow and lost detail, and nothing else" {
  rgb = gray_picture(0)
  photo = Photo.new(30, 20, rgb)
  counts = checked_counts(photo, Bands.new(photo), centered_guide(30, 20), 25, Levels {})
  expect counts.get(:blacked_out) == Tally { faulty: 46, tested: 46 }
  expect counts.get(:shadow) == Tally { faulty: 234, tested: 234 }
  expect counts.get(:eye_glare) == Tally { faulty: 0, tested: 37 }
}

test "a count doesn't wrap when the widest row is all faulty" {
  rgb = List.filled(3 * 65_535 * 5, u8(0))
  guide = Guide { ..centered_guide(10, 6), head_radius_y: 1 }
  photo = Photo.new(65_535, 5, rgb)
  counts = checked_counts(photo, Bands.new(photo), guide, 25, Levels {})
  expect counts.get(:shadow).faulty == 3 * 65_535 - (1 + 5 + 7)  // Less the head's three rows.
}

test "a fault is noted only for the block that has it" {
  var rgb = gray_picture(220)
  rgb.chunk(2 * 30 + 4, 3).fill(0)  // This is on the wall, and is the second block's first pixel.
  rgb.chunk(19 * 30, 3).fill(0)     // This is on the shoulder.
  photo = Photo.new(30, 20, rgb)
  layout = Layout.new(30, 20, centered_guide(30, 20), 25)
  expect scan_photo(Inspection.new(photo, none, layout, Bands.new(photo), Levels {})).found
    == [0, Fault.shadow.bit(), 0, 0, 0, 0, 0, 0, 0, 0]
}
