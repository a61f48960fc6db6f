// Shots that start from README.md's example, at its full size.

import retake { Allowances, GuideError, Limits, Point, Report, Tally }
import ./shots {
  Patch, below_nose, beside_head, darkest_skin, example, eye_pixels, face_pixels, flat, gray,
  left_eye, report_on, seated, wall_pixels,
}

test "a face that's 14% black fails the strictest allowance" {
  shot = flat(gray(220)).patched(Patch { left: 500, right: 699, top: 1000, bottom: 1199 }, gray(0))
  report = report_on(shot, limits: Limits { allowances: Allowances { blacked_out: :up_to(50) } })
  expect report.counts.get(:blacked_out) == Tally { faulty: 40_000, tested: face_pixels }
  expect report.verdict == :retake(:uncover_face)
}

test "a wall that's all shadow passes only if the operator says so, and is still counted" {
  shot = flat(gray(100))
  expect report_on(shot, limits: Limits { allowances: Allowances { shadow: :up_to(50) } }).verdict
    == :retake(:call_staff_about_lamps)

  lenient = Limits { allowances: Allowances { shadow: each(:off, :up_to(1000)) } }
  report = report_on(shot, limits: lenient)
  expect report.verdict == :pass
  expect report.counts.get(:shadow) == Tally { faulty: wall_pixels, tested: wall_pixels }
}

test "a dark head that's 135% of the guide's size is asked into the guide first" {
  report = report_on(flat(gray(220)).with_head(darkest_skin, percent: 135))
  expect report.failed == [:shadow] and report.counts.get(:shadow).faulty == 92_412
  :retake(instruction) = report.verdict else panic("a check failed")
  expect instruction.english()
    == "Please keep your head inside the guide and your hands down. "
      + "If they already are, sit farther forward, away from the background."
  expect instruction.vietnamese()
    == "Vui lòng giữ đầu trong khung hướng dẫn và hạ tay xuống. "
      + "Nếu đã đúng, hãy ngồi nhích lên phía trước, xa phông nền hơn."
}

test "a dark head that just fills the hair margin passes" {
  expect report_on(flat(gray(220)).with_head(darkest_skin, percent: 125)).verdict == :pass
}

test "glasses are tilted before the customer is sent nearer the lamp" {
  report = report_on(flat(gray(220)).patched(beside_head, gray(150)).patched(left_eye, gray(250)))
  expect report.counts.get(:shadow).faulty == 60_000
  expect report.counts.get(:eye_glare) == Tally { faulty: 1600, tested: eye_pixels }
  expect report.failed == [:eye_glare, :shadow]
  expect report.verdict == :retake(:tilt_glasses)
}

test "shine is blotted after the glasses are tilted, and before sitting forward" {
  shot = flat(gray(220)).patched(beside_head, gray(150)).patched(below_nose, gray(250))
  report = report_on(shot)
  expect report.counts.get(:face_glare).faulty == 10_000
  expect report.verdict == :retake(:blot_skin)
  expect report_on(shot.patched(left_eye, gray(250))).verdict == :retake(:tilt_glasses)
}

test "glare that isn't checked doesn't hold up the instruction for shadow" {
  shot = flat(gray(220)).patched(beside_head, gray(150)).patched(left_eye, gray(250))
  report = report_on(shot, limits: Limits { allowances: Allowances { eye_glare: :off } })
  expect report.failed == [:shadow] and report.verdict == :retake(:sit_forward)
}

test "staff are called about a dead lamp before any glare is mended" {
  report = report_on(flat(gray(100)).patched(left_eye, gray(250)))
  expect report.failed == [:eye_glare, :shadow]
  expect report.verdict == :retake(:call_staff_about_lamps)
}

fn report_with_eyes(eyes: [(Int, Int); 2], is_mirrored: Bool) -> Report {
  [first, second] = eyes.map(((x, y)) => Point { x, y }) else panic("there are two eyes")
  var frame = example
  frame.guide.eyes = if is_mirrored { [second, first] } else { [first, second] }
  report_on(seated(gray(220), frame: frame))
}

test "eyes that are too close, or no farther apart across than up and down, are refused" {
  eyes = each(
    [(600, 666), (601, 954)],
    [(600, 810), (601, 810)],
    [(541, 810), (660, 810)],
    [(500, 710), (700, 910)],
  )

  expect report_with_eyes(eyes, each(false, true)) fails GuideError.eyes_in_one_column
}

test "eyes that are only just side by side are accepted" {
  eyes = each([(540, 810), (660, 810)], [(500, 711), (700, 910)])
  expect report_with_eyes(eyes, each(false, true)).verdict == :pass
}
