// Shadow and color cast, which are judged on the wall, by itself or against an empty picture.

import retake { Allowances, EmptyBooth, Fault, Limits, Tally }
import ./shots {
  beside_head, blue, booth, darkest_skin, flat, gray, lightest_skin, report_on, seated, two_tone,
  wall_pixels,
}

test "a wall that's all shadow passes only if the operator says so, and is still counted" {
  shot = flat(gray(100))
  expect report_on(shot, limits: Limits { allowances: Allowances { shadow: :up_to(50) } }).verdict
    == :retake(:call_staff_about_lamps)

  lenient = Limits { allowances: Allowances { shadow: each(:off, :up_to(1000)) } }
  report = report_on(shot, limits: lenient)
  expect report.verdict == :pass
  expect report.counts.get(:shadow) == Tally { faulty: wall_pixels, tested: wall_pixels }
}

test "a blue or a dim backdrop passes with any skin, but only against its empty picture" {
  backdrop = each(blue, gray(180))
  empty = booth(flat(backdrop))
  shot = seated(backdrop, each(lightest_skin, darkest_skin))
  report = report_on(shot, against: empty)
  expect report.verdict == :pass
  expect Fault.all.all(fault => report.counts.get(fault).faulty == 0)
  expect report_on(shot).verdict
    == :retake(if backdrop == blue { :call_staff_about_color } else { :call_staff_about_lamps })
}

test "a shadow on blue is no cast, and the operator says how deep it may be" {
  empty = booth(flat(blue))
  shot = seated(blue).patched(beside_head, [49, 91, 150])
  report = report_on(shot, against: empty)
  expect report.failed == [:shadow] and report.verdict == :retake(:sit_forward)
  expect report.counts.get(:shadow) == Tally { faulty: 60_000, tested: wall_pixels }
  expect report.counts.get(:color_cast).faulty == 0
  expect report.preview == shot.patched(beside_head, [0, 96, 255]).rgb
  expect report_on(shot, against: EmptyBooth { ..empty, shadow_percent: 60 }).verdict == :pass
}

test "a wall at just 80% of the empty picture's brightness has no shadow" {
  empty = booth(flat(blue))
  shot = seated(blue)
  expect report_on(shot.patched(beside_head, [56, 104, 172]), against: empty).verdict == :pass
  expect report_on(shot.patched(beside_head, [56, 104, 171]), against: empty).failed == [:shadow]
}

test "a wall that has changed its color by more than the level calls staff" {
  empty = booth(flat(blue))
  expect report_on(seated([90, 130, 215]), against: empty).verdict == :pass

  report = report_on(seated(each([91, 130, 215], gray(220))), against: empty)
  expect report.failed == [:color_cast] and report.counts.get(:color_cast).faulty == wall_pixels
  expect report.verdict == :retake(:call_staff_about_color)
}

test "a blue wall at half its brightness calls staff about the lamps" {
  empty = booth(flat(blue))
  report = report_on(seated([35, 65, 107]), against: empty)
  expect report.failed == [:shadow] and report.verdict == :retake(:call_staff_about_lamps)
}

test "a backdrop that's darker below is shadow, unless the empty picture shows that too" {
  backdrop = two_tone(gray(220), gray(160))
  shot = backdrop.with_head()
  report = report_on(shot)
  expect report.failed == [:shadow] and report.counts.get(:shadow).faulty == 134_550
  expect report_on(shot, against: booth(backdrop)).verdict == :pass
}
