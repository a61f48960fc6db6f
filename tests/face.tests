// Glare and lost detail, which are judged on the face and the eyes.

import retake { Allowances, Fault, Limits, Tally }
import ./shots { Flaw, Patch, below_eyes, face_pixels, flat, gray, report_on, seated, shot_with }

test "each flaw fails just its own check" {
  (flaw, fault, pixels) = each(
    (Flaw.lens, Fault.eye_glare, 4200),
    (Flaw.shine, Fault.face_glare, 10_000),
    (Flaw.bright, Fault.washed_out, 30_000),
    (Flaw.black, Fault.blacked_out, 30_000),
    (Flaw.shade, Fault.shadow, 60_000),
  )

  report = report_on(shot_with([flaw]))
  expect report.failed == [fault] and report.counts.get(fault).faulty == pixels
}

test "a face that's 14% black fails the strictest allowance" {
  shot = flat(gray(220)).patched(Patch { left: 500, right: 699, top: 1000, bottom: 1199 }, gray(0))
  report = report_on(shot, limits: Limits { allowances: Allowances { blacked_out: :up_to(50) } })
  expect report.counts.get(:blacked_out) == Tally { faulty: 40_000, tested: face_pixels }
  expect report.verdict == :retake(:uncover_face)
}

test "white teeth can be taken for shine" {
  teeth = Patch { left: 520, right: 679, top: 1090, bottom: 1129 }
  report = report_on(seated(gray(220)).patched(teeth, gray(244)))
  expect report.failed == [:face_glare] and report.verdict == :retake(:blot_skin)
  expect report.counts.get(:face_glare).faulty == 6400
}

test "the whites of the eyes can be taken for glare" {
  shot = seated(gray(220))
    .patched(Patch { left: 430, right: 481, top: 800, bottom: 819 }, gray(243))
    .patched(Patch { left: 718, right: 769, top: 800, bottom: 819 }, gray(243))
  report = report_on(shot)
  expect report.failed == [:eye_glare] and report.verdict == :retake(:tilt_glasses)
  expect report.counts.get(:eye_glare).faulty == 2080
}

test "a black beard can be taken for a covered face" {
  beard = Patch { left: 470, right: 729, top: 1050, bottom: 1199 }
  report = report_on(seated(gray(220)).patched(beard, gray(6)))
  expect report.failed == [:blacked_out] and report.verdict == :retake(:uncover_face)
  expect report.counts.get(:blacked_out).faulty == 38_978
}

test "pure white counts for two faults, and is marked for the last one that's checked" {
  shot = seated(gray(220)).patched(below_eyes, gray(255))
  both = report_on(shot)
  expect both.failed == [:face_glare, :washed_out] and both.verdict == :retake(:sit_back)
  expect both.failed.all(fault => both.counts.get(fault).faulty == 30_000)
  expect both.preview == shot.patched(below_eyes, [255, 128, 0]).rgb

  one = report_on(shot, limits: Limits { allowances: Allowances { washed_out: :off } })
  expect one.failed == [:face_glare] and one.verdict == :retake(:blot_skin)
  expect one.counts == both.counts
  expect one.preview == shot.patched(below_eyes, [255, 0, 255]).rgb
}
