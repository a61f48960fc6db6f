// Customers who have already tried some instructions, at the size of README.md's example.

import retake { Allowances, Fault, Instruction, Limits, Photo, Report }
import ./shots { Patch, Rgb, blue, booth, flat, gray, guide, height, patched, seated, width }

type Flaw = lens | shine | bright | black | shade

const below_eyes = Patch { left: 500, right: 699, top: 950, bottom: 1099 }

fn shot_with(flaws: [Flaw], wall: Rgb = gray(220)) -> List<u8> {
  var rgb = seated(wall)
  for flaw in flaws {
    rgb = match flaw {
      :lens => patched(rgb, Patch { left: 420, right: 489, top: 780, bottom: 839 }, gray(245))
      :shine => patched(rgb, Patch { left: 550, right: 649, top: 600, bottom: 699 }, gray(245))
      :bright => patched(rgb, below_eyes, [255, 200, 170])
      :black => patched(rgb, below_eyes, gray(0))
      :shade => patched(rgb, Patch { left: 0, right: 99, top: 700, bottom: 1299 }, gray(150))
    }
  }

  rgb
}

fn report_on(rgb: [u8], tried: [Instruction], limits: Limits = Limits {}) -> Report {
  retake.advise(Photo.new(width, height, rgb), guide, limits, tried)
}

fn report_against(
  empty: [u8],
  rgb: [u8],
  tried: [Instruction],
  limits: Limits = Limits {},
) -> Report {
  retake.advise_against(Photo.new(width, height, rgb), booth(empty), guide, limits, tried)
}

test "each flaw fails just its own check" {
  (flaw, fault, pixels) = each(
    (Flaw.lens, Fault.eye_glare, 4200),
    (Flaw.shine, Fault.face_glare, 10_000),
    (Flaw.bright, Fault.washed_out, 30_000),
    (Flaw.black, Fault.blacked_out, 30_000),
    (Flaw.shade, Fault.shadow, 60_000),
  )

  report = report_on(shot_with([flaw]), [])
  expect report.failed == [fault] and report.counts.get(fault).faulty == pixels
}

test "what's been tried changes the instruction, and nothing else in the report" {
  cases: List<(List<Instruction>, Instruction)> = [
    ([], :tilt_glasses),
    ([:tilt_glasses], :blot_skin),
    ([:blot_skin], :tilt_glasses),
    ([:blot_skin, :tilt_glasses, :blot_skin], :call_staff),
  ]

  (shot, empty) = (shot_with([:lens, :shine]), flat(gray(220)))
  is_compared = each(false, true)
  first = if is_compared { report_against(empty, shot, []) } else { report_on(shot, []) }
  expect first.failed == [:eye_glare, :face_glare]
  for (tried, instruction) in cases {
    report = if is_compared { report_against(empty, shot, tried) } else { report_on(shot, tried) }
    expect report == Report { ..first, verdict: :retake(instruction) }
  }
}

test "the last call for staff has its words in both languages" {
  expect Instruction.call_staff.english()
    == "We couldn't get a good photo. Please call a member of staff."
  expect Instruction.call_staff.vietnamese()
    == "Chưa chụp được ảnh đạt yêu cầu. Vui lòng gọi nhân viên."
}

test "a shadow that stays brings a call for staff, as often as the customer tries" {
  shot = shot_with([:shade])
  expect report_on(shot, [:tilt_glasses]).verdict == :retake(:sit_forward)
  expect report_on(shot, [:sit_forward]).verdict == :retake(:call_staff)
  expect report_on(shot, [:sit_forward, :call_staff]).verdict == :retake(:call_staff)
}

test "a face that stays too dark doesn't hold up the instruction for glare or for shadow" {
  shot = shot_with([:black, :lens])
  expect report_on(shot, []).verdict == :retake(:uncover_face)
  expect report_on(shot, [:uncover_face]).verdict == :retake(:tilt_glasses)
  expect report_on(shot_with([:black, :shade]), [:uncover_face]).verdict == :retake(:sit_forward)
}

test "shine is blotted if sitting back didn't help" {
  shot = shot_with([:bright, :shine])
  expect report_on(shot, []).verdict == :retake(:sit_back)
  expect report_on(shot, [:sit_back]).verdict == :retake(:blot_skin)
}

test "a check that's off has no instruction to go on to" {
  limits = Limits { allowances: Allowances { face_glare: :off } }
  expect report_on(shot_with([:lens, :shine]), [:tilt_glasses], limits).verdict
    == :retake(:call_staff)
}

test "glare that stays holds up sitting forward, unless its check is off" {
  shot = shot_with([:lens, :shade])
  expect report_on(shot, [:tilt_glasses]).verdict == :retake(:call_staff)

  limits = Limits { allowances: Allowances { eye_glare: :off } }
  expect report_on(shot, [:tilt_glasses], limits).verdict == :retake(:sit_forward)
}

test "a customer who has tried everything can still pass, or hear what's wrong with the booth" {
  expect report_on(shot_with([]), Instruction.all).verdict == :pass
  expect report_on(shot_with([:lens], blue), Instruction.all).verdict
    == :retake(:call_staff_about_color)
  expect report_on(shot_with([], gray(180)), Instruction.all).verdict
    == :retake(:call_staff_about_lamps)
}

test "before a white wall, shine is blotted once adjusting the seat has been tried" {
  (shot, empty) = (shot_with([:shine], gray(246)), flat(gray(246)))
  expect report_against(empty, shot, []).verdict == :retake(:fill_guide)
  expect report_against(empty, shot, [:blot_skin]).verdict == :retake(:fill_guide)
  expect report_against(empty, shot, [:fill_guide]).verdict == :retake(:blot_skin)
  expect report_against(empty, shot, [:fill_guide, :blot_skin]).verdict == :retake(:call_staff)

  limits = Limits { allowances: Allowances { face_glare: :off } }
  expect report_against(empty, shot, [:fill_guide], limits).verdict == :retake(:call_staff)
}

test "a child who stays too low before a white wall hears of the seat, the shine and then staff" {
  (shot, empty) = (seated(gray(246), center_y: 1170), flat(gray(246)))
  first = report_against(empty, shot, [])
  expect first.failed == [:face_glare, :unfilled] and first.verdict == :retake(:fill_guide)
  expect first.failed.all(fault => first.counts.get(fault).faulty == 78_360)
  expect report_against(empty, shot, [:fill_guide])
    == Report { ..first, verdict: :retake(:blot_skin) }
  expect report_against(empty, shot, [:fill_guide, :blot_skin])
    == Report { ..first, verdict: :retake(:call_staff) }
}
