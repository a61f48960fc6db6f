// Steps toward the promises in proved.stet. None of these is a promise itself.

part of proved

spec fn checks_of(limits: Limits, empty: EmptyBooth?) -> Checks {
  Checks { allowances: limits.allowances, unfilled: empty?.unfilled_allowance else :off }
}

proof fn same_colors(a: [u8], b: [u8], pixels: Int) {
  require a.size == 3 * pixels, b.size == 3 * pixels
  require every pixel in 0..pixels { color_at(a, pixel) == color_at(b, pixel) }
  claim a == b
}

proof fn fewer_faults_fail_less(
  before: Report,
  more: Scene,
  after: Report,
  fewer: Scene,
  checks: Checks,
  tried: [Instruction],
) {
  require is_right(before, more, checks, tried), is_right(after, fewer, checks, tried)
  require every fault: Fault { counting.has_no_more(fewer, more, fault) }
  claim every fault in after.failed { before.failed.has(fault) }
  claim before.verdict != :pass or after.verdict == :pass
  claim every fault: Fault {
    after.counts.get(fault).faulty <= before.counts.get(fault).faulty
  }
}

proof fn no_black_allowance_is_below_5_percent(
  report: Report,
  scene: Scene,
  near_black: Scene,
  checks: Checks,
  tried: [Instruction],
) {
  spec pixels = near_black.size()

  require is_right(report, scene, checks, tried),
    counting.has_no_more(scene, near_black, :blacked_out)
  require not advice.is_on(:blacked_out, checks) or scene.tested(:blacked_out, scene.size()) > 0

  claim if report.failed.has(:blacked_out) {
    near_black.faulty(:blacked_out, pixels) * 20 > near_black.tested(:blacked_out, pixels)
  }

  tally = report.counts.get(:blacked_out)
  if checks.allowances.blacked_out is :up_to(share) {
    prove tally.tested * share >= tally.tested * 50
  }
}

proof fn backdrop_in_the_face_fails(
  photo: Photo,
  empty: EmptyBooth,
  guide: Guide,
  limits: Limits,
  tried: [Instruction],
) {
  spec scene = rules.scene(photo, guide, limits.hair_margin, limits.levels, empty)

  require empty.unfilled_allowance != :off
  require every pixel, region in scene.regions {
    region != :face or scene.view.is_off_color(pixel) or scene.view.shows(pixel, :unfilled)
  }

  claim if advise_against(photo, empty, guide, limits, tried) returns report {
    report.verdict == :retake(instruction_when_unfilled(report, tried))
  }

  // Each pixel of the face is unfilled, or counts toward refusing the picture.
  prove every pixels in 0..scene.size() + 1 {
    scene.faulty(:unfilled, pixels) + scene.off_color(:face, pixels)
      >= scene.tested(:unfilled, pixels)
  }

  if empty.unfilled_allowance is :up_to(share) {
    tested = scene.tested(:unfilled, scene.size())
    prove tested * share <= tested * 500
  }
}

proof fn a_move_adds_no_failed_fault(
  near: Report,
  bright: Scene,
  far: Report,
  dim: Scene,
  checks: Checks,
  tried: [Instruction],
) {
  require is_right(near, bright, checks, tried), is_right(far, dim, checks, tried)
  require counting.has_no_more(dim, bright, :eye_glare),
    counting.has_no_more(dim, bright, :face_glare)
  require counting.has_no_more(dim, bright, :washed_out), counting.has_no_more(bright, dim, :shadow)
  require counting.has_no_more(bright, dim, :blacked_out)
  claim if near.verdict == :retake(:sit_back) {
    every fault in near.failed {
      far.counts.get(fault).faulty <= near.counts.get(fault).faulty
    }
  }

  claim if far.verdict == :retake(:sit_forward) {
    every fault in far.failed {
      near.counts.get(fault).faulty <= far.counts.get(fault).faulty
    }
  }
}

proof fn blotting_comes_before_staff(
  report: Report,
  scene: Scene,
  checks: Checks,
  tried: [Instruction],
) {
  require is_right(report, scene, checks, tried)
  claim if report.verdict == :retake(:call_staff) and report.failed.has(:face_glare) {
    tried.has(:blot_skin)
  }
}
