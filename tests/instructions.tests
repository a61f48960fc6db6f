// Which instruction comes first, and which follow once that has been tried.

import retake { Allowances, Instruction, Limits, Report, Tally }
import ./shots {
  below_nose, beside_head, blue, booth, eye_pixels, flat, gray, left_eye, report_on, shot_with,
}

test "glasses are tilted before the customer is sent nearer the lamp" {
  report = report_on(flat(gray(220)).patched(beside_head, gray(150)).patched(left_eye, gray(250)))
  expect report.counts.get(:shadow).faulty == 60_000
  expect report.counts.get(:eye_glare) == Tally { faulty: 1600, tested: eye_pixels }
  expect report.failed == [:eye_glare, :shadow]
  expect report.verdict == :retake(:tilt_glasses)
}

test "shine is blotted after the glasses are tilted, and before sitting forward" {
  shot = flat(gray(220)).patched(beside_head, gray(150)).patched(below_nose, gray(250))
  report = report_on(shot)
  expect report.counts.get(:face_glare).faulty == 10_000
  expect report.verdict == :retake(:blot_skin)
  expect report_on(shot.patched(left_eye, gray(250))).verdict == :retake(:tilt_glasses)
}

test "glare that isn't checked doesn't hold up the instruction for shadow" {
  shot = flat(gray(220)).patched(beside_head, gray(150)).patched(left_eye, gray(250))
  report = report_on(shot, limits: Limits { allowances: Allowances { eye_glare: :off } })
  expect report.failed == [:shadow] and report.verdict == :retake(:sit_forward)
}

test "staff are called about a dead lamp before any glare is mended" {
  report = report_on(flat(gray(100)).patched(left_eye, gray(250)))
  expect report.failed == [:eye_glare, :shadow]
  expect report.verdict == :retake(:call_staff_about_lamps)
}

test "what's been tried changes the instruction, and nothing else in the report" {
  cases: List<(List<Instruction>, Instruction)> = [
    ([], :tilt_glasses),
    ([:tilt_glasses], :blot_skin),
    ([:blot_skin], :tilt_glasses),
    ([:blot_skin, :tilt_glasses, :blot_skin], :call_staff),
  ]

  (shot, empty) = (shot_with([:lens, :shine]), booth(flat(gray(220))))
  against = if each(false, true) { empty } else { none }
  first = report_on(shot, against)
  expect first.failed == [:eye_glare, :face_glare]
  for (tried, instruction) in cases {
    expect report_on(shot, against, tried: tried)
      == Report { ..first, verdict: :retake(instruction) }
  }
}

test "the last call for staff has its words in both languages" {
  expect Instruction.call_staff.english()
    == "We couldn't get a good photo. Please call a member of staff."
  expect Instruction.call_staff.vietnamese()
    == "Chưa chụp được ảnh đạt yêu cầu. Vui lòng gọi nhân viên."
}

test "a shadow that stays brings a call for staff, as often as the customer tries" {
  shot = shot_with([:shade])
  expect report_on(shot, tried: [:tilt_glasses]).verdict == :retake(:sit_forward)
  expect report_on(shot, tried: [:sit_forward]).verdict == :retake(:call_staff)
  expect report_on(shot, tried: [:sit_forward, :call_staff]).verdict == :retake(:call_staff)
}

test "a face that stays too dark doesn't hold up the instruction for glare or for shadow" {
  shot = shot_with([:black, :lens])
  expect report_on(shot).verdict == :retake(:uncover_face)
  expect report_on(shot, tried: [:uncover_face]).verdict == :retake(:tilt_glasses)
  expect report_on(shot_with([:black, :shade]), tried: [:uncover_face]).verdict
    == :retake(:sit_forward)
}

test "shine is blotted if sitting back didn't help" {
  shot = shot_with([:bright, :shine])
  expect report_on(shot).verdict == :retake(:sit_back)
  expect report_on(shot, tried: [:sit_back]).verdict == :retake(:blot_skin)
}

test "a check that's off has no instruction to go on to" {
  limits = Limits { allowances: Allowances { face_glare: :off } }
  expect report_on(shot_with([:lens, :shine]), limits: limits, tried: [:tilt_glasses]).verdict
    == :retake(:call_staff)
}

test "glare that stays holds up sitting forward, unless its check is off" {
  shot = shot_with([:lens, :shade])
  expect report_on(shot, tried: [:tilt_glasses]).verdict == :retake(:call_staff)

  limits = Limits { allowances: Allowances { eye_glare: :off } }
  expect report_on(shot, limits: limits, tried: [:tilt_glasses]).verdict == :retake(:sit_forward)
}

test "a customer who has tried everything can still pass, or hear what's wrong with the booth" {
  expect report_on(shot_with([]), tried: Instruction.all).verdict == :pass
  expect report_on(shot_with([:lens], blue), tried: Instruction.all).verdict
    == :retake(:call_staff_about_color)
  expect report_on(shot_with([], gray(180)), tried: Instruction.all).verdict
    == :retake(:call_staff_about_lamps)
}

test "before a white wall, shine is blotted once adjusting the seat has been tried" {
  (shot, empty) = (shot_with([:shine], gray(246)), booth(flat(gray(246))))
  expect report_on(shot, against: empty).verdict == :retake(:fill_guide)
  expect report_on(shot, against: empty, tried: [:blot_skin]).verdict == :retake(:fill_guide)
  expect report_on(shot, against: empty, tried: [:fill_guide]).verdict == :retake(:blot_skin)
  expect report_on(shot, against: empty, tried: [:fill_guide, :blot_skin]).verdict
    == :retake(:call_staff)

  limits = Limits { allowances: Allowances { face_glare: :off } }
  expect report_on(shot, against: empty, limits: limits, tried: [:fill_guide]).verdict
    == :retake(:call_staff)
}
