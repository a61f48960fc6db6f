import ./layout { Guide, HairMargin }
import ../test/plain
import ./samples { any_guide, any_pixels, between, centered_guide }

fn checked_counts(photo: Photo, guide: Guide, margin: HairMargin, levels: Levels) -> Counts {
  counts = count_faults(photo, Layout.new(photo.width, photo.height, guide, margin), levels)
  expect counts == plain.counts(photo, guide, margin, levels)
  counts
}

test "the counts are the plain version's" (margin: HairMargin, levels: Levels) {
  (width, height) = (between(3, 100), between(3, 24))
  rgb = any_pixels(width, height, levels)
  _ = checked_counts(Photo.new(width, height, rgb), any_guide(width, height), margin, levels)
}

// These totals are counted from the drawing in layout.tests.
test "a black picture is shadow and lost detail, and nothing else" {
  rgb = List.filled(3 * 30 * 20, u8(0))
  counts = checked_counts(Photo.new(30, 20, rgb), centered_guide(30, 20), 25, Levels {})
  expect counts.get(:blacked_out) == Tally { faulty: 46, tested: 46 }
  expect counts.get(:shadow) == Tally { faulty: 234, tested: 234 }
  expect counts.get(:eye_glare) == Tally { faulty: 0, tested: 37 }
}

test "a count doesn't wrap when the widest row is all faulty" {
  rgb = List.filled(3 * 65_535 * 5, u8(0))
  guide = Guide { ..centered_guide(10, 6), head_radius_y: 1 }
  counts = checked_counts(Photo.new(65_535, 5, rgb), guide, 0, Levels {})
  expect counts.get(:shadow).faulty == 3 * 65_535 - 6
}
