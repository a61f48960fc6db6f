// Shots that are compared with a picture of the empty booth, at the size of README.md's example.

import retake { EmptyBooth, EmptyBoothError, Fault, Tally }
import ./shots {
  Patch, below_nose, beside_head, blue, booth, darkest_skin, face_pixels, flat, frame_of, gray,
  lightest_skin, preview_at, report_on, seated, wall_pixels,
}

test "an empty seat fails, and the face is marked, but not the eyes" {
  empty = flat(gray(220))
  report = report_on(empty, against: booth(empty))
  expect report.failed == [:unfilled]
  expect report.counts.get(:unfilled) == Tally { faulty: face_pixels, tested: face_pixels }
  :retake(instruction) = report.verdict else panic("a check failed")
  expect instruction.english() == "Please adjust your seat so that your face fills the guide."
  expect instruction.vietnamese()
    == "Vui lòng chỉnh chỗ ngồi để khuôn mặt vừa khít khung hướng dẫn."
  expect preview_at(report, 600, 1000) == [255, 220, 0]
  expect preview_at(report, each(456, 744), 810) == [220, 220, 220]
  expect empty == flat(gray(220))
}

test "with no empty picture, an empty seat passes, and unfilled counts 0 of 0" {
  report = report_on(flat(gray(220)))
  expect report.verdict == :pass
  expect report.counts.get(:unfilled) == Tally { faulty: 0, tested: 0 }
}

test "an empty seat before a bright wall counts as glare too, but unfilled comes first" {
  empty = flat(gray(246))
  report = report_on(empty, against: booth(empty))
  expect report.failed == [:eye_glare, :face_glare, :unfilled]
  expect report.verdict == :retake(:fill_guide)
  expect preview_at(report, 600, 1000) == [255, 220, 0]
}

test "a blue or a dim backdrop passes with any skin, but only against its empty picture" {
  backdrop = each(blue, gray(180))
  empty = booth(flat(backdrop))
  shot = seated(backdrop, each(lightest_skin, darkest_skin))
  report = report_on(shot, against: empty)
  expect report.verdict == :pass
  expect Fault.all.all(fault => report.counts.get(fault).faulty == 0)
  expect report_on(shot).verdict
    == :retake(if backdrop == blue { :call_staff_about_color } else { :call_staff_about_lamps })
}

test "a shadow on blue is no cast, and the operator says how deep it may be" {
  empty = booth(flat(blue))
  shot = seated(blue).patched(beside_head, [49, 91, 150])
  report = report_on(shot, against: empty)
  expect report.failed == [:shadow] and report.verdict == :retake(:sit_forward)
  expect report.counts.get(:shadow) == Tally { faulty: 60_000, tested: wall_pixels }
  expect report.counts.get(:color_cast).faulty == 0
  expect report.preview == shot.patched(beside_head, [0, 96, 255]).rgb
  expect report_on(shot, against: EmptyBooth { ..empty, shadow_percent: 60 }).verdict == :pass
}

test "a wall at just 80% of the empty picture's brightness has no shadow" {
  empty = booth(flat(blue))
  shot = seated(blue)
  expect report_on(shot.patched(beside_head, [56, 104, 172]), against: empty).verdict == :pass
  expect report_on(shot.patched(beside_head, [56, 104, 171]), against: empty).failed == [:shadow]
}

test "a wall that has changed its color by more than the level calls staff" {
  empty = booth(flat(blue))
  expect report_on(seated([90, 130, 215]), against: empty).verdict == :pass

  report = report_on(seated(each([91, 130, 215], gray(220))), against: empty)
  expect report.failed == [:color_cast] and report.counts.get(:color_cast).faulty == wall_pixels
  expect report.verdict == :retake(:call_staff_about_color)
}

test "a blue wall at half its brightness calls staff about the lamps" {
  empty = booth(flat(blue))
  report = report_on(seated([35, 65, 107]), against: empty)
  expect report.failed == [:shadow] and report.verdict == :retake(:call_staff_about_lamps)
}

test "backdrop in the face fails past its allowance, and is counted whatever that is" {
  empty = booth(flat(gray(220)))
  shot = seated(gray(220)).patched(below_nose, [226, 214, 220])
  report = report_on(shot, against: empty)
  expect report.failed == [:unfilled] and report.counts.get(:unfilled).faulty == 10_000

  lenient_booth = EmptyBooth { ..empty, unfilled_allowance: each(:up_to(40), :off) }
  lenient = report_on(shot, against: lenient_booth)
  expect lenient.verdict == :pass and lenient.counts.get(:unfilled).faulty == 10_000
}

test "a color that's past the level isn't the backdrop, and the operator sets that level" {
  empty = booth(flat(gray(220)))
  shot = seated(gray(220)).patched(below_nose, [227, 214, 220])
  expect report_on(shot, against: empty).counts.get(:unfilled).faulty == 0
  expect report_on(shot, against: EmptyBooth { ..empty, unfilled_level: 7 }).failed == [:unfilled]
}

test "a child who sits too low is told to adjust the seat, and not to blot the shine" {
  empty = booth(flat(gray(246)))
  shot = flat(gray(246)).with_low_child()
  report = report_on(shot, against: empty)
  expect report.failed == [:face_glare, :unfilled] and report.verdict == :retake(:fill_guide)
  expect report.failed.all(fault => report.counts.get(fault).faulty == 78_360)
  expect report_on(shot).verdict == :retake(:blot_skin)
}

test "light skin that nearly matches a cream wall isn't taken for it" {
  empty = booth(flat([240, 236, 228]))
  report = report_on(seated([240, 236, 228], lightest_skin), against: empty)
  expect report.verdict == :pass and report.counts.get(:unfilled).faulty == 0
}

test "an empty picture of another size is refused, even if it has as many pixels" {
  (width, height) = each((1800, 1200), (1199, 1800), (1200, 1801))
  empty = booth(flat(gray(220), frame_of(width, height)))
  expect report_on(seated(gray(220)), against: empty) fails EmptyBoothError.different_size
}

test "an empty picture that's too warm, too dark or has someone in it is refused" {
  shot = seated(gray(220))
  empty = each(flat([241, 236, 228]), flat(gray(127)), shot)
  expect report_on(shot, against: booth(empty)) fails EmptyBoothError.face_not_backdrop
}

test "an empty picture may be as dark as gray 128" {
  empty = booth(flat(gray(128)))
  expect report_on(seated(gray(220)), against: empty).verdict == :pass
}

// These patches have 164,204 of the wall's pixels.
test "up to a quarter of an empty picture's wall may be some other color" {
  shot = seated(gray(220))
  var empty = flat(gray(220)).patched(Patch { left: 0, right: 1199, top: 0, bottom: 134 }, gray(0))
  empty = empty.patched(Patch { left: 0, right: 3, top: 135, bottom: 685 }, gray(0))
  expect report_on(shot, against: booth(empty)).verdict == :pass

  empty = empty.patched(Patch { left: 4, right: 4, top: 135, bottom: 135 }, gray(0))
  expect report_on(shot, against: booth(empty)) fails EmptyBoothError.wall_not_backdrop
}

test "the failures' words give that share" {
  expect "{EmptyBoothError.face_not_backdrop}".starts_with("over a quarter of the face region")
  expect "{EmptyBoothError.wall_not_backdrop}".starts_with("over a quarter of the wall")
}

test "a little camera noise on a warm gray wall doesn't stop the booth" {
  wall = flat([226, 222, 218])
  (empty, shot) = (wall.noisy(3, seed: 1), wall.noisy(3, seed: 2))
  expect report_on(shot.with_head(), against: booth(empty)).verdict == :pass
  expect report_on(shot, against: booth(empty)).failed == [:unfilled]
}
