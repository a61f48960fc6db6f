// Glare and lost detail, which are judged on the face and the eyes.

import retake { Allowances, Fault, Limits, Tally }
import ./shots { Flaw, Patch, face_pixels, flat, gray, report_on, shot_with }

test "each flaw fails just its own check" {
  (flaw, fault, pixels) = each(
    (Flaw.lens, Fault.eye_glare, 4200),
    (Flaw.shine, Fault.face_glare, 10_000),
    (Flaw.bright, Fault.washed_out, 30_000),
    (Flaw.black, Fault.blacked_out, 30_000),
    (Flaw.shade, Fault.shadow, 60_000),
  )

  report = report_on(shot_with([flaw]))
  expect report.failed == [fault] and report.counts.get(fault).faulty == pixels
}

test "a face that's 14% black fails the strictest allowance" {
  shot = flat(gray(220)).patched(Patch { left: 500, right: 699, top: 1000, bottom: 1199 }, gray(0))
  report = report_on(shot, limits: Limits { allowances: Allowances { blacked_out: :up_to(50) } })
  expect report.counts.get(:blacked_out) == Tally { faulty: 40_000, tested: face_pixels }
  expect report.verdict == :retake(:uncover_face)
}
