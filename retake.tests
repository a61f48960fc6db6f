import ./test/plain
import ./core/samples { any_guide, any_pixels, between, centered_guide, gray_picture }

test "a passing photo's preview has no marks, even on faults that were allowed" {
  var rgb = gray_picture(220)
  rgb[..3].fill(100)
  report = advise(Photo.new(30, 20, rgb), centered_guide(30, 20), Limits {})
  expect report.verdict == :pass and report.failed == []
  expect report.counts.get(:shadow).faulty == 1
  expect report.preview == rgb
}

test "a failing photo is marked in the preview, and left as it was" {
  rgb = gray_picture(0)
  report = advise(Photo.new(30, 20, rgb), centered_guide(30, 20), Limits {})
  expect report.verdict == :retake(:call_staff_about_lamps)
  expect report.failed == [:blacked_out, :shadow]
  expect plain.color_at(Photo.new(30, 20, report.preview), 0, 0) == mark_color(:shadow)
  expect rgb == gray_picture(0)
}

test "a head that hides the whole wall can't pass the wall's checks" {
  rgb = gray_picture(220)
  guide = Guide { ..centered_guide(30, 20), head_radius_x: 14, head_radius_y: 9 }
  expect advise(Photo.new(30, 20, rgb), guide, Limits { hair_margin: 50 }) fails NothingToCheck {
    fault: :shadow,
  }
}

test "a guide for another picture is refused" {
  rgb = gray_picture(220)
  expect advise(
    Photo.new(30, 20, rgb),
    centered_guide(60, 40),
    Limits {},
  ) fails GuideError.head_outside_photo
}

test "a bad guide is reported before a bad empty picture, and a check with no pixels after it" {
  (shot, dark, light) = (gray_picture(220), gray_picture(127), gray_picture(128))
  photo = Photo.new(30, 20, shot)
  limits = Limits { hair_margin: 50 }
  turned = EmptyBooth { photo: Photo.new(20, 30, dark) }
  too_dark = EmptyBooth { photo: Photo.new(30, 20, dark) }
  good = EmptyBooth { photo: Photo.new(30, 20, light) }
  outside = centered_guide(60, 40)
  no_wall = Guide { ..centered_guide(30, 20), head_radius_x: 14, head_radius_y: 9 }
  expect advise_against(photo, turned, outside, limits) fails GuideError.head_outside_photo
  expect advise_against(photo, too_dark, outside, limits) fails GuideError.head_outside_photo
  expect advise_against(photo, turned, no_wall, limits) fails EmptyBoothError.different_size
  expect advise_against(photo, too_dark, no_wall, limits) fails EmptyBoothError.face_not_backdrop
  expect advise_against(photo, good, no_wall, limits) fails NothingToCheck { fault: :shadow }
}

test "a bad empty picture is refused even with every check off" {
  (shot, dark) = (gray_picture(220), gray_picture(127))
  allowances = Allowances {
    eye_glare: :off,
    face_glare: :off,
    washed_out: :off,
    blacked_out: :off,
    shadow: :off,
    color_cast: :off,
  }

  empty = EmptyBooth { photo: Photo.new(30, 20, dark), unfilled_allowance: :off }
  photo = Photo.new(30, 20, shot)
  expect advise_against(photo, empty, centered_guide(30, 20), Limits {
    allowances,
  }) fails EmptyBoothError.face_not_backdrop
}

test "a report agrees with the plain version, under any limits" (limits: Limits) {
  (width, height) = (between(3, 70), between(3, 24))
  rgb = any_pixels(width, height, limits.levels)
  photo = Photo.new(width, height, rgb)
  guide = any_guide(width, height)
  counts = plain.counts(photo, guide, limits.hair_margin, limits.levels)
  report = advise(photo, guide, limits) catch NothingToCheck(e) {
    expect counts.get(e.fault).tested == 0 and limits.allowances.get(e.fault) is not none
    return
  }

  expect report.counts == counts
  expect report.preview
    == plain.preview(photo, guide, limits.hair_margin, limits.levels, report.failed)
}

test "darkening the whole person, short of black, adds to no count and fails no check" (
  limits: Limits,
) {
  (width, height) = (between(3, 70), between(3, 24))
  guide = any_guide(width, height)
  lighter = any_pixels(width, height, limits.levels)
  percent = between(1, 99)
  var darker = copy lighter
  for pixel in 0..width * height {
    if plain.region_at(pixel % width, pixel / width, guide, limits.hair_margin) == :wall {
      continue
    }

    color = lighter[3 * pixel..3 * pixel + 3].map(channel => u8(channel * percent / 100))
    if color.any(channel => channel > 15) { darker[3 * pixel..3 * pixel + 3].copy_from(color) }
  }

  before = advise(Photo.new(width, height, lighter), guide, limits) catch NothingToCheck(_) {
    return
  }

  after = advise(Photo.new(width, height, darker), guide, limits)
  for fault in Fault.all {
    expect after.counts.get(fault).faulty <= before.counts.get(fault).faulty
  }

  expect after.failed.all(fault => before.failed.has(fault))
}

// The proofs hold under any limits, so they say nothing about these.
test "the default limits are those in README.md" {
  expect Limits {} == Limits {
    levels: Levels {
      eye_glare: 240,
      face_glare: 240,
      washed_out: 254,
      blacked_out: 8,
      shadow: 190,
      color_cast: 20,
    },
    allowances: Allowances {
      eye_glare: :up_to(20),
      face_glare: :up_to(20),
      washed_out: :up_to(100),
      blacked_out: :up_to(100),
      shadow: :up_to(50),
      color_cast: :up_to(250),
    },
    hair_margin: 25,
  }
}

test "so are the settings that come with an empty picture, and their ranges" {
  rgb = gray_picture(220)
  empty = EmptyBooth { photo: Photo.new(30, 20, rgb) }
  expect empty.shadow_percent == 80 and empty.unfilled_level == 6
  expect empty.unfilled_allowance == :up_to(30)
  expect [-1, 0, 100, 101].map(n => Percent.of(n) is not none) == [false, true, true, false]
  expect [-1, 0, 500, 501].map(n => UnfilledAllowance.of(n) is not none)
    == [false, true, true, false]
}
