import retake { Allowances, EmptyBooth, HairMargin, Instruction, Levels, Limits, Photo, Report }

fn small_shot(skin: Color, mishaps: [Mishap]) -> Shot {
  Shot { width: 80, height: 120, skin, mishaps }
}

fn report_on(shot: Shot, limits: Limits = Limits {}) -> Report {
  rgb = shot.rgb()
  retake.advise(Photo.new(shot.width, shot.height, rgb), shot.guide(), limits)
}

fn report_against_empty(shot: Shot, limits: Limits = Limits {}) -> Report {
  (rgb, empty_rgb) = (shot.rgb(), shot.emptied().rgb())
  empty = EmptyBooth { photo: Photo.new(shot.width, shot.height, empty_rgb) }
  retake.advise_against(Photo.new(shot.width, shot.height, rgb), empty, shot.guide(), limits)
}

const backdrops = [white_wall, hex_color(0xb4b4b4), blue_backdrop]

test "a good shot passes with every skin tone" {
  expect report_on(small_shot(skin_tones[each(0..10)], [])).verdict == :pass
}

test "the darkest skin passes at the strictest black level, even with half the light" {
  limits = Limits { levels: Levels { blacked_out: 15 } }
  expect report_on(small_shot(lit(skin_tones[9], each(1.0, 0.5)), []), limits).verdict == :pass
}

test "no skin tone fails the strictest limits on darkness that an operator can set" {
  limits = Limits {
    levels: Levels { blacked_out: 15 },
    allowances: Allowances { blacked_out: :up_to(50), shadow: :up_to(0), color_cast: :up_to(0) },
  }

  expect report_on(small_shot(skin_tones[each(0..10)], []), limits).verdict == :pass
}

test "bare ears fail no skin tone, with any hair margin that an operator can set" {
  shot = Shot { ..small_shot(skin_tones[each(0..10)], []), has_hair: false }
  rgb = shot.rgb()
  photo = Photo.new(shot.width, shot.height, rgb)
  for percent in 0..=100 {
    hair_margin = HairMargin.of(percent) else continue
    limits = Limits { hair_margin, allowances: Allowances { shadow: :up_to(30) } }
    expect retake.advise(photo, shot.guide(), limits).verdict == :pass
  }
}

test "each mishap brings the same instruction with every skin tone" {
  cases: List<(Mishap, Instruction)> = [
    (:glasses_glare, :tilt_glasses),
    (:shiny_forehead, :blot_skin),
    (:turned_from_lamp, :uncover_face),
    (:hair_over_face, :uncover_face),
    (:close_to_wall, :sit_forward),
    (:yellow_lamp, :call_staff_about_color),
    (:wall_lamp_out, :call_staff_about_lamps),
  ]

  skin = skin_tones[each(0..10)]
  for (mishap, instruction) in cases {
    expect report_on(small_shot(skin, [mishap])).verdict == :retake(instruction)
  }
}

test "against an empty picture, every skin tone passes before any backdrop" {
  shot = Shot { ..small_shot(skin_tones[each(0..10)], []), backdrop: backdrops[each(0..3)] }
  expect report_against_empty(shot).verdict == :pass
  expect report_against_empty(shot.emptied()).verdict == :retake(:fill_guide)
}

test "each mishap brings the same instruction against an empty picture" {
  cases: List<(Mishap, Instruction)> = [
    (:glasses_glare, :tilt_glasses),
    (:turned_from_lamp, :uncover_face),
    (:close_to_wall, :sit_forward),
    (:yellow_lamp, :call_staff_about_color),
    (:wall_lamp_out, :call_staff_about_lamps),
  ]

  (skin, backdrop) = (skin_tones[each(0, 4, 9)], backdrops[each(0..3)])
  for (mishap, instruction) in cases {
    shot = Shot { ..small_shot(skin, [mishap]), backdrop }
    expect report_against_empty(shot).verdict == :retake(instruction)
  }
}

// README.md gives this limit.
test "shine that matches a white wall is taken for the wall" {
  shot = small_shot(skin_tones[5], [:shiny_forehead])
  expect report_against_empty(Shot { ..shot, backdrop: hex_color(0xfaf8f5) }).failed
    == [:face_glare, :unfilled]
  expect report_against_empty(Shot { ..shot, backdrop: blue_backdrop }).verdict
    == :retake(:blot_skin)
}

test "a strong lamp fails only the skin that it washes out" {
  expect report_on(small_shot(skin_tones[4], [:close_to_lamp])).verdict == :retake(:sit_back)
  expect report_on(small_shot(skin_tones[9], [:close_to_lamp])).verdict == :pass
}

test "following the instructions one at a time leads to a pass" {
  steps: List<(Mishap, Instruction)> = [
    (:glasses_glare, :tilt_glasses),
    (:shiny_forehead, :blot_skin),
    (:close_to_wall, :sit_forward),
  ]

  var shot = small_shot(skin_tones[5], steps.map(step => step.0))
  for (mended, instruction) in steps {
    expect report_on(shot).verdict == :retake(instruction)
    shot.mishaps.retain(mishap => mishap != mended)
  }

  expect report_on(shot).verdict == :pass
}

test "a face that's partly too dark is turned to the lamp before it's sent back from it" {
  close = report_on(small_shot(skin_tones[4], [:turned_from_lamp, :close_to_lamp]))
  farther = report_on(small_shot(skin_tones[4], [:turned_from_lamp]))
  expect close.failed == [:washed_out, :blacked_out]
  expect farther.counts.get(:blacked_out).faulty > close.counts.get(:blacked_out).faulty
  expect close.verdict == :retake(:uncover_face)
}
