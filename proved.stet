// The package's promises, for every photo, guide and setting. Each is a `pub proof fn`, whose
// `require` and `claim` lines are the promise. What follows those lines is only for the prover.
//
// They're about the counts, dark skin, the eyes, the empty picture and the instructions, in that
// order. They build on the claims of `advise` and `advise_against` in retake.stet, which say that
// each report follows core/rules.stet.

import ./core/advice { Checks }
import ./core/proofs/counting
import ./core/proofs/changed_light
import ./core/proofs/ovals
import ./core/rules { Scene, View, color_at }
import ./retake {
  Color, EmptyBooth, Fault, Guide, HairMargin, Instruction, Levels, Limits, Photo, Point, Report,
  advise, advise_against, is_right,
}
import ./test/either { advise_either }
import ./test/plain

part core/proofs/toward_promises

// ---- The counts and the preview ----

// The counts and the preview are exactly those of the plain version.
pub proof fn matches_the_plain_version(
  photo: Photo,
  empty: EmptyBooth?,
  guide: Guide,
  limits: Limits,
  tried: [Instruction],
) {
  claim if advise_either(photo, empty, guide, limits, tried) returns report
      and plain.counts(photo, guide, limits.hair_margin, limits.levels, empty) returns counts {
    report.counts == counts
  }

  claim if advise_either(photo, empty, guide, limits, tried) returns report
      and plain.preview(
        photo, guide, limits.hair_margin, limits.levels, report.failed, empty,
      ) returns preview {
    report.preview == preview
  }

  if advise_either(photo, empty, guide, limits, tried) returns report {
    if plain.preview(
      photo, guide, limits.hair_margin, limits.levels, report.failed, empty,
    ) returns preview {
      same_colors(report.preview, preview, photo.width * photo.height)
    }
  }
}

// ---- Dark skin ----

spec fn is_dimmed(lighter: Color, darker: Color) -> Bool {
  darker.red <= lighter.red and darker.green <= lighter.green and darker.blue <= lighter.blue
}

// This takes in the five darker Monk tones. It mustn't depend on the light, the settings or the
// rule for `unfilled`, or a change to those could wear away the promise on dark skin.
spec fn may_be_dark_skin(color: Color) -> Bool { color.blue < 102 }

// No channel has got brighter, and the color hasn't become nearly black. It may have become any
// dark skin's color, or any other that the backdrop can't have in that shot.
spec fn is_darkened(lighter: Color, shot: View, pixel: Int) -> Bool {
  darker = color_at(shot.rgb, pixel)
  darker == lighter
    or (is_dimmed(lighter, darker)
      and (darker.red > 15 or darker.green > 15 or darker.blue > 15)
      and (may_be_dark_skin(darker) or not shot.may_be_backdrop(pixel)))
}

// Where a customer who sits in the guide may have skin: the head, the neck and the shoulders. Ears
// stand out by a fifth of the head's radius, and nobody fills the guide exactly, so this reaches a
// quarter past it. The operator's limits have no say in where a person is.
spec fn is_on_person(x: Int, y: Int, guide: Guide) -> Bool {
  center = guide.head_center
  reach = rules.share(guide.head_radius_x, 125)
  rules.is_in_head(x, y, guide, 125)
    or (y >= center.y and -reach <= x - center.x <= reach)
    or y >= center.y + guide.head_radius_y
}

// Two customers sit in front of the same wall, and differ only in that one is darker. Under any
// limits, the darker one gets a verdict too, fails no more checks, and passes if the other does.
pub proof fn dark_skin_fails_no_check(
  lighter: Photo,
  darker: Photo,
  empty: EmptyBooth?,
  guide: Guide,
  limits: Limits,
  tried: [Instruction],
) {
  spec dark = rules.scene(darker, guide, limits.hair_margin, limits.levels, empty)

  require darker.width == lighter.width, darker.height == lighter.height
  require every pixel in 0..lighter.width * lighter.height {
    if is_on_person(pixel % lighter.width, pixel / lighter.width, guide) {
      is_darkened(color_at(lighter.rgb, pixel), dark.view, pixel)
    } else {
      color_at(darker.rgb, pixel) == color_at(lighter.rgb, pixel)
    }
  }

  claim (advise_either(darker, empty, guide, limits, tried) succeeds)
    == (advise_either(lighter, empty, guide, limits, tried) succeeds)
  claim if advise_either(lighter, empty, guide, limits, tried) returns before
      and advise_either(darker, empty, guide, limits, tried) returns after {
    (every fault in after.failed { before.failed.has(fault) })
      and (before.verdict != :pass or after.verdict == :pass)
  }

  if rules.is_valid(guide, lighter.width, lighter.height) {
    regions = rules.regions(lighter.width, lighter.height, guide, limits.hair_margin)
    prove every pixel, region in regions {
      if is_on_person(pixel % lighter.width, pixel / lighter.width, guide) { region != :wall }
    } by {
      the_person_is_never_wall(
        pixel % lighter.width,
        pixel / lighter.width,
        guide,
        limits.hair_margin,
      )
    }

    only_the_wall_must_be_light(lighter, darker, empty, guide, limits, tried)
  }
}

// The same goes for darkening anything but the wall, such as the hair in a wider margin. It adds
// to no count either.
pub proof fn only_the_wall_must_be_light(
  lighter: Photo,
  darker: Photo,
  empty: EmptyBooth?,
  guide: Guide,
  limits: Limits,
  tried: [Instruction],
) {
  spec regions = rules.regions(lighter.width, lighter.height, guide, limits.hair_margin)
  spec dark = rules.scene(darker, guide, limits.hair_margin, limits.levels, empty)

  require darker.width == lighter.width, darker.height == lighter.height
  require every pixel, region in regions {
    if region == :wall {
      color_at(darker.rgb, pixel) == color_at(lighter.rgb, pixel)
    } else {
      is_darkened(color_at(lighter.rgb, pixel), dark.view, pixel)
    }
  }

  claim (advise_either(darker, empty, guide, limits, tried) succeeds)
    == (advise_either(lighter, empty, guide, limits, tried) succeeds)
  claim if advise_either(lighter, empty, guide, limits, tried) returns before
      and advise_either(darker, empty, guide, limits, tried) returns after {
    (every fault in after.failed { before.failed.has(fault) })
      and (before.verdict != :pass or after.verdict == :pass)
      and every fault: Fault {
        after.counts.get(fault).faulty <= before.counts.get(fault).faulty
      }
  }

  light = rules.scene(lighter, guide, limits.hair_margin, limits.levels, empty)
  if empty is some(booth) {
    changed_light.same_walls_show_the_same_light(
      rules.walls(lighter, guide, limits.hair_margin, booth),
      rules.walls(darker, guide, limits.hair_margin, booth),
    )
  }

  prove every fault: Fault { counting.has_no_more(dark, light, fault) } by {
    counting.fewer_faults_count_less(dark, light, fault)
  }

  if advise_either(lighter, empty, guide, limits, tried) returns before
      and advise_either(darker, empty, guide, limits, tried) returns after {
    fewer_faults_fail_less(before, light, after, dark, checks_of(limits, empty), tried)
  }
}

// Only the wall is tested for shadow and tint. It never takes in the head, the ears, the neck or
// the shoulders, however small the hair margin is.
pub proof fn the_person_is_never_wall(x: Int, y: Int, guide: Guide, margin: HairMargin) {
  require guide.head_radius_x >= 1, guide.head_radius_y >= 1
  claim if is_on_person(x, y, guide) { rules.region_at(x, y, guide, margin) != :wall }

  (person_x, person_y) =
    (rules.share(guide.head_radius_x, 125), rules.share(guide.head_radius_y, 125))
  (outline_x, outline_y) =
    (rules.share(guide.head_radius_x, 100 + margin), rules.share(guide.head_radius_y, 100 + margin))
  ovals.larger_oval_has_it(x, y, guide.head_center, person_x, person_y, outline_x, outline_y)
}

// Whatever the operator sets, a face is too dark only if over 5% of it has no channel above 15.
pub proof fn only_near_black_is_too_dark(
  photo: Photo,
  empty: EmptyBooth?,
  guide: Guide,
  limits: Limits,
  tried: [Instruction],
) {
  spec near_black = rules.scene(photo, guide, limits.hair_margin, Levels { blacked_out: 15 }, none)
  spec pixels = near_black.size()
  claim if advise_either(photo, empty, guide, limits, tried) returns report
      and report.failed.has(:blacked_out) {
    near_black.faulty(:blacked_out, pixels) * 20 > near_black.tested(:blacked_out, pixels)
  }

  scene = rules.scene(photo, guide, limits.hair_margin, limits.levels, empty)
  counting.fewer_faults_count_less(scene, near_black, :blacked_out)

  if advise_either(photo, empty, guide, limits, tried) returns report {
    no_black_allowance_is_below_5_percent(
      report,
      scene,
      near_black,
      checks_of(limits, empty),
      tried,
    )
  }
}

// No pixel of dark skin is taken for the backdrop, whatever the rest of the face looks like.
pub proof fn dark_skin_is_never_unfilled(
  photo: Photo,
  empty: EmptyBooth,
  guide: Guide,
  limits: Limits,
  pixel: Int,
) {
  spec scene = rules.scene(photo, guide, limits.hair_margin, limits.levels, empty)
  claim if may_be_dark_skin(color_at(photo.rgb, pixel)) { not scene.is_faulty(pixel, :unfilled) }
}

// Nor is skin of any color that the backdrop can't have.
pub proof fn skin_fills_the_guide(
  photo: Photo,
  empty: EmptyBooth,
  guide: Guide,
  limits: Limits,
  tried: [Instruction],
) {
  spec scene = rules.scene(photo, guide, limits.hair_margin, limits.levels, empty)

  require every pixel, region in scene.regions {
    region != :face or not scene.view.may_be_backdrop(pixel)
  }

  claim if advise_against(photo, empty, guide, limits, tried) returns report {
    report.counts.get(:unfilled).faulty == 0 and not report.failed.has(:unfilled)
  }

  prove every pixels in 0..scene.size() + 1 { scene.faulty(:unfilled, pixels) == 0 }
}

// The rules above leave out the backdrop colors, and a few more. Those few need the light to have
// changed, and are neither warm nor much darker than a backdrop color.
pub proof fn only_gray_or_blue_may_be_backdrop(
  photo: Photo,
  empty: EmptyBooth,
  guide: Guide,
  limits: Limits,
  pixel: Int,
) {
  spec scene = rules.scene(photo, guide, limits.hair_margin, limits.levels, empty)
  spec walls = rules.walls(photo, guide, limits.hair_margin, empty)
  spec color = color_at(photo.rgb, pixel)

  require scene.view.may_be_backdrop(pixel), not rules.is_backdrop(color)

  claim walls.light() != 1_000_000
  claim color.red * 10 < color.blue * 11 + 20
  claim color.blue >= 128 * empty.shadow_percent / 100

  changed_light.light_is_above_shadow(walls)
}

// ---- The eyes ----

// No guide that's accepted shrinks the test for `eye_glare` to a speck. Whatever is within a tenth
// of the head's radius of an eye, and in the face's part of the picture, counts as the eyes.
pub proof fn an_eye_is_more_than_a_speck(
  photo: Photo,
  empty: EmptyBooth?,
  guide: Guide,
  limits: Limits,
  eye: Point,
  pixel: Point,
) {
  spec reach = rules.share(guide.head_radius_x, 10)

  require guide.eyes.has(eye), rules.is_in_oval(pixel.x, pixel.y, eye, reach, reach)

  claim if advise_either(photo, empty, guide, limits) succeeds {
    rules.region_at(pixel.x, pixel.y, guide, limits.hair_margin) != :face
  }

  if rules.is_valid(guide, photo.width, photo.height) {
    apart = (guide.eyes[0].x - guide.eyes[1].x).abs()
    (lens_x, lens_y) = (rules.share(apart, 40), rules.share(apart, 30))
    ovals.larger_oval_has_it(pixel.x, pixel.y, eye, reach, reach, lens_x, lens_y)
  }
}

// ---- The empty picture ----

// With no empty picture, `unfilled` counts 0 of 0, and never fails.
pub proof fn unfilled_needs_an_empty_picture(
  photo: Photo,
  guide: Guide,
  limits: Limits,
  tried: [Instruction],
) {
  claim if advise(photo, guide, limits, tried) returns report {
    tally = report.counts.get(:unfilled)
    tally.faulty == 0 and tally.tested == 0 and not report.failed.has(:unfilled)
  }

  scene = rules.scene(photo, guide, limits.hair_margin, limits.levels, none)
  prove every pixels in 0..scene.size() + 1 { scene.tested(:unfilled, pixels) == 0 }
}

// An empty picture changes no count of glare or of lost detail.
pub proof fn glare_and_lost_detail_ignore_the_empty_picture(
  photo: Photo,
  empty: EmptyBooth,
  guide: Guide,
  limits: Limits,
  tried: [Instruction],
) {
  claim if advise(photo, guide, limits, tried) returns alone
      and advise_against(photo, empty, guide, limits, tried) returns compared {
    every fault: Fault {
      if fault is :eye_glare | :face_glare | :washed_out | :blacked_out {
        compared.counts.get(fault) == alone.counts.get(fault)
      }
    }
  }

  without = rules.scene(photo, guide, limits.hair_margin, limits.levels, none)
  against = rules.scene(photo, guide, limits.hair_margin, limits.levels, empty)
  prove every fault: Fault {
    if fault is :eye_glare | :face_glare | :washed_out | :blacked_out {
      counting.has_no_more(without, against, fault)
        and counting.has_no_more(against, without, fault)
    }
  } by {
    if fault is :eye_glare | :face_glare | :washed_out | :blacked_out {
      counting.fewer_faults_count_less(without, against, fault)
      counting.fewer_faults_count_less(against, without, fault)
    }
  }
}

spec fn instruction_when_unfilled(report: Report, tried: [Instruction]) -> Instruction {
  if not tried.has(:fill_guide) { return :fill_guide }
  if report.failed.has(:face_glare) and not tried.has(:blot_skin) { return :blot_skin }
  :call_staff
}

// A shot that's the same as the empty picture never passes while `unfilled` is on.
pub proof fn an_empty_seat_never_passes(
  empty: EmptyBooth,
  guide: Guide,
  limits: Limits,
  tried: [Instruction],
) {
  require empty.unfilled_allowance != :off
  claim if advise_against(empty.photo, empty, guide, limits, tried) returns report {
    report.verdict == :retake(instruction_when_unfilled(report, tried))
  }

  backdrop_in_the_face_fails(empty.photo, empty, guide, limits, tried)
}

// Nor does an empty seat in other light, where each channel is the empty picture's times `light`,
// in millionths, and rounded to the nearest. That rounding is why the level has to be at least 1,
// and why the backdrop mustn't be as warm as it can be. If `shadow_percent` is below 80, it also
// mustn't have dimmed until it may be dark skin.
pub proof fn an_empty_seat_fails_in_even_light(
  photo: Photo,
  empty: EmptyBooth,
  light: Int,
  guide: Guide,
  limits: Limits,
  tried: [Instruction],
) {
  spec scene = rules.scene(photo, guide, limits.hair_margin, limits.levels, empty)
  spec walls = rules.walls(photo, guide, limits.hair_margin, empty)

  require empty.unfilled_allowance != :off, empty.unfilled_level >= 1, light >= 0
  require any pixel in 0..scene.size() { walls.is_measured(pixel) }
  require every pixel in 0..scene.size() {
    changed_light.is_relit(color_at(photo.rgb, pixel), color_at(empty.photo.rgb, pixel), light)
  }

  require every pixel, region in scene.regions {
    behind = color_at(empty.photo.rgb, pixel)
    region != :face or not rules.is_backdrop(behind) or behind.red < behind.blue + 12
  }

  require empty.shadow_percent >= 80 or every pixel, region in scene.regions {
    region != :face or scene.view.is_off_color(pixel) or color_at(photo.rgb, pixel).blue >= 102
  }

  claim if advise_against(photo, empty, guide, limits, tried) returns report {
    report.verdict == :retake(instruction_when_unfilled(report, tried))
  }

  changed_light.even_light_is_found(walls, light)
  changed_light.light_is_above_shadow(walls)
  prove every pixel, region in scene.regions {
    region != :face or scene.view.is_off_color(pixel) or scene.view.shows(pixel, :unfilled)
  } by {
    (color, behind) = (color_at(photo.rgb, pixel), color_at(empty.photo.rgb, pixel))
    changed_light.relit_backdrop_is_unfilled(color, behind, light, scene.view.criteria)
  }

  backdrop_in_the_face_fails(photo, empty, guide, limits, tried)
}

// A backdrop color that matches the empty pixel as it is looks unfilled in any light. If the shot's
// wall is the same as the empty picture's, nothing else does.
pub proof fn light_only_adds_to_unfilled(
  photo: Photo,
  empty: EmptyBooth,
  guide: Guide,
  limits: Limits,
  pixel: Int,
) {
  spec scene = rules.scene(photo, guide, limits.hair_margin, limits.levels, empty)
  spec color = color_at(photo.rgb, pixel)
  spec matches = rules.is_backdrop(color)
    and rules.is_alike(color, color_at(empty.photo.rgb, pixel), empty.unfilled_level)
  spec has_same_wall = every i, region in scene.regions {
    region != :wall or color_at(photo.rgb, i) == color_at(empty.photo.rgb, i)
  }

  claim if matches { scene.view.shows(pixel, :unfilled) }
  claim if has_same_wall { scene.view.shows(pixel, :unfilled) == matches }

  if has_same_wall {
    walls = rules.walls(photo, guide, limits.hair_margin, empty)
    changed_light.same_walls_show_the_same_light(walls, rules.Walls { ..walls, rgb: walls.empty })
  }
}

// ---- The instructions ----

// Sitting back takes a customer farther from the lamp, and sitting forward brings them nearer. That
// change in the light adds no pixel to a check that had failed.
pub proof fn moving_worsens_no_failed_check(
  near: Photo,
  far: Photo,
  empty: EmptyBooth?,
  guide: Guide,
  limits: Limits,
  tried: [Instruction],
) {
  require far.width == near.width, far.height == near.height
  require every pixel in 0..near.width * near.height {
    is_dimmed(color_at(near.rgb, pixel), color_at(far.rgb, pixel))
  }

  claim if advise_either(near, empty, guide, limits, tried) returns before
      and advise_either(far, empty, guide, limits, tried) returns after
      and before.verdict == :retake(:sit_back) {
    every fault in before.failed {
      after.counts.get(fault).faulty <= before.counts.get(fault).faulty
    }
  }

  claim if advise_either(far, empty, guide, limits, tried) returns before
      and advise_either(near, empty, guide, limits, tried) returns after
      and before.verdict == :retake(:sit_forward) {
    every fault in before.failed {
      after.counts.get(fault).faulty <= before.counts.get(fault).faulty
    }
  }

  bright = rules.scene(near, guide, limits.hair_margin, limits.levels, empty)
  dim = rules.scene(far, guide, limits.hair_margin, limits.levels, empty)
  counting.fewer_faults_count_less(dim, bright, :eye_glare)
  counting.fewer_faults_count_less(dim, bright, :face_glare)
  counting.fewer_faults_count_less(dim, bright, :washed_out)
  counting.fewer_faults_count_less(bright, dim, :shadow)
  counting.fewer_faults_count_less(bright, dim, :blacked_out)

  if advise_either(near, empty, guide, limits, tried) returns lit
      and advise_either(far, empty, guide, limits, tried) returns dimmed {
    a_move_adds_no_failed_fault(lit, bright, dimmed, dim, checks_of(limits, empty), tried)
  }
}

// A customer is never given an instruction that they've already tried, unless it's to call staff.
pub proof fn nothing_is_asked_twice(
  photo: Photo,
  empty: EmptyBooth?,
  guide: Guide,
  limits: Limits,
  tried: [Instruction],
) {
  claim if advise_either(photo, empty, guide, limits, tried) returns report
      and report.verdict is :retake(instruction)
      and tried.has(instruction) {
    instruction is :call_staff_about_color | :call_staff_about_lamps | :call_staff
  }
}

// Nobody is given up on for shine that they haven't been asked to blot.
pub proof fn shine_is_blotted_before_giving_up(
  photo: Photo,
  empty: EmptyBooth?,
  guide: Guide,
  limits: Limits,
  tried: [Instruction],
) {
  claim if advise_either(photo, empty, guide, limits, tried) returns report
      and report.verdict == :retake(:call_staff)
      and report.failed.has(:face_glare) {
    tried.has(:blot_skin)
  }

  scene = rules.scene(photo, guide, limits.hair_margin, limits.levels, empty)
  if advise_either(photo, empty, guide, limits, tried) returns report {
    blotting_comes_before_staff(report, scene, checks_of(limits, empty), tried)
  }
}

// What's been tried never changes whether a call is refused or a photo passes, or the failed
// checks, the counts or the preview.
pub proof fn trying_changes_only_the_instruction(
  photo: Photo,
  empty: EmptyBooth?,
  guide: Guide,
  limits: Limits,
  tried: [Instruction],
) {
  claim (advise_either(photo, empty, guide, limits, tried) succeeds)
    == (advise_either(photo, empty, guide, limits) succeeds)
  claim if advise_either(photo, empty, guide, limits) returns first
      and advise_either(photo, empty, guide, limits, tried) returns later {
    (later.verdict == :pass) == (first.verdict == :pass)
      and later.failed == first.failed
      and later.counts == first.counts
      and later.preview == first.preview
  }

  if advise_either(photo, empty, guide, limits) returns first
      and advise_either(photo, empty, guide, limits, tried) returns later {
    same_colors(later.preview, first.preview, photo.width * photo.height)
  }
}
