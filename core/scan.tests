import ./layout { Guide, HairMargin }
import ../test/plain
import ./samples { any_band_bytes, any_guide, any_pixels, between, centered_guide }

fn checked_counts(
  photo: Photo,
  guide: Guide,
  margin: HairMargin,
  levels: Levels,
  min_band_bytes: Size = default_min_band_bytes,
) -> Counts {
  layout = Layout.new(photo.width, photo.height, guide, margin)
  counts = scan_photo(photo, layout, levels, min_band_bytes).counts()
  expect counts == plain.counts(photo, guide, margin, levels)
  counts
}

test "the counts are the plain version's" (margin: HairMargin, levels: Levels) {
  (width, height) = (between(3, 100), between(3, 24))
  rgb = any_pixels(width, height, levels)
  _ = checked_counts(
    Photo.new(width, height, rgb),
    any_guide(width, height),
    margin,
    levels,
    any_band_bytes(rgb),
  )
}

// These totals are counted from the drawing in layout.tests.
test "a black picture is shadow and lost detail, and nothing else" {
  rgb = List.filled(3 * 30 * 20, u8(0))
  counts = checked_counts(Photo.new(30, 20, rgb), centered_guide(30, 20), 25, Levels {})
  expect counts.get(:blacked_out) == Tally { faulty: 46, tested: 46 }
  expect counts.get(:shadow) == Tally { faulty: 234, tested: 234 }
  expect counts.get(:eye_glare) == Tally { faulty: 0, tested: 37 }
}

test "a count doesn't wrap when the widest row is all faulty" {
  rgb = List.filled(3 * 65_535 * 5, u8(0))
  guide = Guide { ..centered_guide(10, 6), head_radius_y: 1 }
  counts = checked_counts(Photo.new(65_535, 5, rgb), guide, 0, Levels {})
  expect counts.get(:shadow).faulty == 3 * 65_535 - 6
}

// The top row has two runs of wall, which meet above the middle of the head.
test "a patch begins at its first faulty block, and stays inside its run" {
  var rgb = List.filled(3 * 300 * 40, u8(220))
  for x in [70, 130] { rgb.chunk(x, 3).fill(0) }
  layout = Layout.new(300, 40, centered_guide(300, 40), 25)
  expect scan_photo(Photo.new(300, 40, rgb), layout, Levels {}).bands[0].patches
    == [Patch { pixels: Span { start: 64, end: 150 }, region: :wall, faults: Fault.shadow.bit() }]
}
