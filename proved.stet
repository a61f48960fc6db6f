// Rules that compare calls of `advise`. The rules about one call are claims on `advise` itself.

import ./core/proofs/counting
import ./core/proofs/ovals
import ./core/rules { color_at }
import ./retake { Color, Fault, Guide, HairMargin, Levels, Limits, Photo, advise }
import ./test/plain

// The counts and the preview are exactly those of the plain version.
pub proof fn matches_the_plain_version(photo: Photo, guide: Guide, limits: Limits) {
  claim if advise(photo, guide, limits) returns report
      and plain.counts(photo, guide, limits.hair_margin, limits.levels) returns counts {
    report.counts == counts
  }

  claim if advise(photo, guide, limits) returns report
      and plain.preview(
        photo, guide, limits.hair_margin, limits.levels, report.failed,
      ) returns preview {
    report.preview == preview
  }

  if advise(photo, guide, limits) returns report {
    if plain.preview(
      photo, guide, limits.hair_margin, limits.levels, report.failed,
    ) returns preview {
      same_colors(report.preview, preview, photo.width * photo.height)
    }
  }
}

spec fn is_dimmed(lighter: Color, darker: Color) -> Bool {
  darker.red <= lighter.red and darker.green <= lighter.green and darker.blue <= lighter.blue
}

// No channel has got brighter, and the color hasn't become nearly black.
spec fn is_darkened(lighter: Color, darker: Color) -> Bool {
  darker == lighter
    or (is_dimmed(lighter, darker) and (darker.red > 15 or darker.green > 15 or darker.blue > 15))
}

// Where a customer who sits in the guide may have skin: the head, the neck and the shoulders. Ears
// stand out by a fifth of the head's radius, and nobody fills the guide exactly, so this reaches a
// quarter past it. The operator's limits have no say in where a person is.
spec fn is_on_person(x: Int, y: Int, guide: Guide) -> Bool {
  center = guide.head_center
  reach = rules.share(guide.head_radius_x, 125)
  rules.is_in_head(x, y, guide, 125)
    or (y >= center.y and -reach <= x - center.x <= reach)
    or y >= center.y + guide.head_radius_y
}

// Two customers sit in front of the same wall, and differ only in that one is darker. Under any
// limits, the darker one gets a verdict too, fails no more checks, and passes if the other does.
pub proof fn dark_skin_fails_no_check(lighter: Photo, darker: Photo, guide: Guide, limits: Limits) {
  require darker.width == lighter.width, darker.height == lighter.height
  require every pixel in 0..lighter.width * lighter.height {
    if is_on_person(pixel % lighter.width, pixel / lighter.width, guide) {
      is_darkened(color_at(lighter.rgb, pixel), color_at(darker.rgb, pixel))
    } else {
      color_at(darker.rgb, pixel) == color_at(lighter.rgb, pixel)
    }
  }

  claim (advise(darker, guide, limits) succeeds) == (advise(lighter, guide, limits) succeeds)
  claim if advise(lighter, guide, limits) returns before
      and advise(darker, guide, limits) returns after {
    (every fault in after.failed { before.failed.has(fault) })
      and (before.verdict != :pass or after.verdict == :pass)
  }

  if rules.is_valid(guide, lighter.width, lighter.height) {
    regions = rules.regions(lighter.width, lighter.height, guide, limits.hair_margin)
    prove every pixel, region in regions {
      if is_on_person(pixel % lighter.width, pixel / lighter.width, guide) { region != :wall }
    } by {
      the_person_is_never_wall(
        pixel % lighter.width,
        pixel / lighter.width,
        guide,
        limits.hair_margin,
      )
    }

    only_the_wall_must_be_light(lighter, darker, guide, limits)
  }
}

// The same goes for darkening anything but the wall, such as the hair in a wider margin.
pub proof fn only_the_wall_must_be_light(
  lighter: Photo,
  darker: Photo,
  guide: Guide,
  limits: Limits,
) {
  spec regions = rules.regions(lighter.width, lighter.height, guide, limits.hair_margin)

  require darker.width == lighter.width, darker.height == lighter.height
  require every pixel, region in regions {
    if region == :wall {
      color_at(darker.rgb, pixel) == color_at(lighter.rgb, pixel)
    } else {
      is_darkened(color_at(lighter.rgb, pixel), color_at(darker.rgb, pixel))
    }
  }

  claim (advise(darker, guide, limits) succeeds) == (advise(lighter, guide, limits) succeeds)
  claim if advise(lighter, guide, limits) returns before
      and advise(darker, guide, limits) returns after {
    (every fault in after.failed { before.failed.has(fault) })
      and (before.verdict != :pass or after.verdict == :pass)
  }

  light = rules.scene(lighter, guide, limits.hair_margin, limits.levels, none)
  dark = rules.scene(darker, guide, limits.hair_margin, limits.levels, none)
  prove every fault: Fault { counting.has_no_more(dark, light, fault) } by {
    counting.fewer_faults_count_less(dark, light, fault)
  }
}

// Only the wall is tested for shadow and tint. It never takes in the head, the ears, the neck or
// the shoulders, however small the hair margin is.
pub proof fn the_person_is_never_wall(x: Int, y: Int, guide: Guide, margin: HairMargin) {
  require guide.head_radius_x >= 1, guide.head_radius_y >= 1
  claim if is_on_person(x, y, guide) { rules.region_at(x, y, guide, margin) != :wall }

  (person_x, person_y) =
    (rules.share(guide.head_radius_x, 125), rules.share(guide.head_radius_y, 125))
  (outline_x, outline_y) =
    (rules.share(guide.head_radius_x, 100 + margin), rules.share(guide.head_radius_y, 100 + margin))
  ovals.larger_oval_has_it(x, y, guide.head_center, person_x, person_y, outline_x, outline_y)
}

// Whatever the operator sets, a face is too dark only if over 5% of it has no channel above 15.
pub proof fn only_near_black_is_too_dark(photo: Photo, guide: Guide, limits: Limits) {
  spec near_black = rules.scene(photo, guide, limits.hair_margin, Levels { blacked_out: 15 }, none)
  spec pixels = near_black.size()
  claim if advise(photo, guide, limits) returns report and report.failed.has(:blacked_out) {
    near_black.faulty(:blacked_out, pixels) * 20 > near_black.tested(:blacked_out, pixels)
  }

  scene = rules.scene(photo, guide, limits.hair_margin, limits.levels, none)
  counting.fewer_faults_count_less(scene, near_black, :blacked_out)

  // Saying that no allowance is below 5% keeps the proof quick.
  if advise(photo, guide, limits) returns report and report.failed.has(:blacked_out) {
    tally = report.counts.get(:blacked_out)
    if limits.allowances.blacked_out is :up_to(share) {
      prove tally.tested * share >= tally.tested * 50
    }
  }
}

// Sitting back takes a customer farther from the lamp, and sitting forward brings them nearer. That
// change in the light adds no pixel to a check that had failed.
pub proof fn moving_worsens_no_failed_check(near: Photo, far: Photo, guide: Guide, limits: Limits) {
  require far.width == near.width, far.height == near.height
  require every pixel in 0..near.width * near.height {
    is_dimmed(color_at(near.rgb, pixel), color_at(far.rgb, pixel))
  }

  claim if advise(near, guide, limits) returns before
      and advise(far, guide, limits) returns after
      and before.verdict == :retake(:sit_back) {
    every fault in before.failed {
      after.counts.get(fault).faulty <= before.counts.get(fault).faulty
    }
  }

  claim if advise(far, guide, limits) returns before
      and advise(near, guide, limits) returns after
      and before.verdict == :retake(:sit_forward) {
    every fault in before.failed {
      after.counts.get(fault).faulty <= before.counts.get(fault).faulty
    }
  }

  bright = rules.scene(near, guide, limits.hair_margin, limits.levels, none)
  dim = rules.scene(far, guide, limits.hair_margin, limits.levels, none)
  counting.fewer_faults_count_less(dim, bright, :eye_glare)
  counting.fewer_faults_count_less(dim, bright, :face_glare)
  counting.fewer_faults_count_less(dim, bright, :washed_out)
  counting.fewer_faults_count_less(bright, dim, :shadow)
}

proof fn same_colors(a: [u8], b: [u8], pixels: Int) {
  require a.size == 3 * pixels, b.size == 3 * pixels
  require every pixel in 0..pixels { color_at(a, pixel) == color_at(b, pixel) }
  claim a == b
}
