// Customers who have already tried some instructions, at the size of README.md's example.

import retake { Allowances, Fault, Instruction, Limits, Report }
import ./shots { Flaw, blue, booth, flat, gray, report_on, shot_with }

test "each flaw fails just its own check" {
  (flaw, fault, pixels) = each(
    (Flaw.lens, Fault.eye_glare, 4200),
    (Flaw.shine, Fault.face_glare, 10_000),
    (Flaw.bright, Fault.washed_out, 30_000),
    (Flaw.black, Fault.blacked_out, 30_000),
    (Flaw.shade, Fault.shadow, 60_000),
  )

  report = report_on(shot_with([flaw]))
  expect report.failed == [fault] and report.counts.get(fault).faulty == pixels
}

test "what's been tried changes the instruction, and nothing else in the report" {
  cases: List<(List<Instruction>, Instruction)> = [
    ([], :tilt_glasses),
    ([:tilt_glasses], :blot_skin),
    ([:blot_skin], :tilt_glasses),
    ([:blot_skin, :tilt_glasses, :blot_skin], :call_staff),
  ]

  (shot, empty) = (shot_with([:lens, :shine]), booth(flat(gray(220))))
  against = if each(false, true) { empty } else { none }
  first = report_on(shot, against)
  expect first.failed == [:eye_glare, :face_glare]
  for (tried, instruction) in cases {
    expect report_on(shot, against, tried: tried)
      == Report { ..first, verdict: :retake(instruction) }
  }
}

test "the last call for staff has its words in both languages" {
  expect Instruction.call_staff.english()
    == "We couldn't get a good photo. Please call a member of staff."
  expect Instruction.call_staff.vietnamese()
    == "Chưa chụp được ảnh đạt yêu cầu. Vui lòng gọi nhân viên."
}

test "a shadow that stays brings a call for staff, as often as the customer tries" {
  shot = shot_with([:shade])
  expect report_on(shot, tried: [:tilt_glasses]).verdict == :retake(:sit_forward)
  expect report_on(shot, tried: [:sit_forward]).verdict == :retake(:call_staff)
  expect report_on(shot, tried: [:sit_forward, :call_staff]).verdict == :retake(:call_staff)
}

test "a face that stays too dark doesn't hold up the instruction for glare or for shadow" {
  shot = shot_with([:black, :lens])
  expect report_on(shot).verdict == :retake(:uncover_face)
  expect report_on(shot, tried: [:uncover_face]).verdict == :retake(:tilt_glasses)
  expect report_on(shot_with([:black, :shade]), tried: [:uncover_face]).verdict
    == :retake(:sit_forward)
}

test "shine is blotted if sitting back didn't help" {
  shot = shot_with([:bright, :shine])
  expect report_on(shot).verdict == :retake(:sit_back)
  expect report_on(shot, tried: [:sit_back]).verdict == :retake(:blot_skin)
}

test "a check that's off has no instruction to go on to" {
  limits = Limits { allowances: Allowances { face_glare: :off } }
  expect report_on(shot_with([:lens, :shine]), limits: limits, tried: [:tilt_glasses]).verdict
    == :retake(:call_staff)
}

test "glare that stays holds up sitting forward, unless its check is off" {
  shot = shot_with([:lens, :shade])
  expect report_on(shot, tried: [:tilt_glasses]).verdict == :retake(:call_staff)

  limits = Limits { allowances: Allowances { eye_glare: :off } }
  expect report_on(shot, limits: limits, tried: [:tilt_glasses]).verdict == :retake(:sit_forward)
}

test "a customer who has tried everything can still pass, or hear what's wrong with the booth" {
  expect report_on(shot_with([]), tried: Instruction.all).verdict == :pass
  expect report_on(shot_with([:lens], blue), tried: Instruction.all).verdict
    == :retake(:call_staff_about_color)
  expect report_on(shot_with([], gray(180)), tried: Instruction.all).verdict
    == :retake(:call_staff_about_lamps)
}

test "before a white wall, shine is blotted once adjusting the seat has been tried" {
  (shot, empty) = (shot_with([:shine], gray(246)), booth(flat(gray(246))))
  expect report_on(shot, against: empty).verdict == :retake(:fill_guide)
  expect report_on(shot, against: empty, tried: [:blot_skin]).verdict == :retake(:fill_guide)
  expect report_on(shot, against: empty, tried: [:fill_guide]).verdict == :retake(:blot_skin)
  expect report_on(shot, against: empty, tried: [:fill_guide, :blot_skin]).verdict
    == :retake(:call_staff)

  limits = Limits { allowances: Allowances { face_glare: :off } }
  expect report_on(shot, against: empty, limits: limits, tried: [:fill_guide]).verdict
    == :retake(:call_staff)
}

test "a child who stays too low before a white wall hears of the seat, the shine and then staff" {
  (shot, empty) = (flat(gray(246)).with_low_child(), booth(flat(gray(246))))
  first = report_on(shot, against: empty)
  expect first.failed == [:face_glare, :unfilled] and first.verdict == :retake(:fill_guide)
  expect first.failed.all(fault => first.counts.get(fault).faulty == 78_360)
  expect report_on(shot, against: empty, tried: [:fill_guide])
    == Report { ..first, verdict: :retake(:blot_skin) }
  expect report_on(shot, against: empty, tried: [:fill_guide, :blot_skin])
    == Report { ..first, verdict: :retake(:call_staff) }
}
