// Shots that are compared with a picture of the empty booth, at the size of README.md's example.

import retake { Allowances, EmptyBooth, EmptyBoothError, Fault, Limits, Photo, Report, Tally }
import ./shots {
  Patch, Rgb, blue, booth, flat, gray, guide, height, noisy, patched, seated, width, with_head,
}

const wall_pixels = 656_817
const face_pixels = 276_959

const lightest_skin: Rgb = [246, 237, 228]
const darkest_skin: Rgb = [41, 36, 32]

fn against(empty: EmptyBooth, rgb: [u8], limits: Limits = Limits {}) -> Report {
  retake.advise_against(Photo.new(width, height, rgb), empty, guide, limits)
}

fn alone(rgb: [u8]) -> Report {
  retake.advise(Photo.new(width, height, rgb), guide, Limits {})
}

fn preview_at(report: Report, x: Int, y: Int) -> [u8] { report.preview.chunk(y * width + x, 3) }

test "an empty seat fails, and the face is marked, but not the eyes" {
  rgb = flat(gray(220))
  report = against(booth(rgb), rgb)
  expect report.failed == [:unfilled]
  expect report.counts.get(:unfilled) == Tally { faulty: face_pixels, tested: face_pixels }
  :retake(instruction) = report.verdict else panic("a check failed")
  expect instruction.english() == "Please adjust your seat so that your face fills the guide."
  expect instruction.vietnamese()
    == "Vui lòng chỉnh chỗ ngồi để khuôn mặt vừa khít khung hướng dẫn."
  expect preview_at(report, 600, 1000) == [255, 220, 0]
  expect preview_at(report, each(456, 744), 810) == [220, 220, 220]
  expect rgb == flat(gray(220))
}

test "with no empty picture, an empty seat passes, and unfilled counts 0 of 0" {
  report = alone(flat(gray(220)))
  expect report.verdict == :pass
  expect report.counts.get(:unfilled) == Tally { faulty: 0, tested: 0 }
}

test "an empty seat before a bright wall counts as glare too, but unfilled comes first" {
  rgb = flat(gray(246))
  report = against(booth(rgb), rgb)
  expect report.failed == [:eye_glare, :face_glare, :unfilled]
  expect report.verdict == :retake(:fill_guide)
  expect preview_at(report, 600, 1000) == [255, 220, 0]
}

test "a blue or a dim backdrop passes with any skin, but only against its empty picture" {
  backdrop = each(blue, gray(180))
  empty = flat(backdrop)
  shot = seated(backdrop, each(lightest_skin, darkest_skin))
  report = against(booth(empty), shot)
  expect report.verdict == :pass
  expect Fault.all.all(fault => report.counts.get(fault).faulty == 0)
  expect alone(shot).verdict
    == :retake(if backdrop == blue { :call_staff_about_color } else { :call_staff_about_lamps })
}

const beside_head = Patch { left: 0, right: 99, top: 700, bottom: 1299 }

test "a shadow on blue is no cast, and the operator says how deep it may be" {
  empty = flat(blue)
  shot = patched(seated(blue), beside_head, [49, 91, 150])
  report = against(booth(empty), shot)
  expect report.failed == [:shadow] and report.verdict == :retake(:sit_forward)
  expect report.counts.get(:shadow) == Tally { faulty: 60_000, tested: wall_pixels }
  expect report.counts.get(:color_cast).faulty == 0
  expect report.preview == patched(shot, beside_head, [0, 96, 255])
  expect against(EmptyBooth { ..booth(empty), shadow_percent: 60 }, shot).verdict == :pass
}

test "a wall at just 80% of the empty picture's brightness has no shadow" {
  empty = flat(blue)
  shot = seated(blue)
  expect against(booth(empty), patched(shot, beside_head, [56, 104, 172])).verdict == :pass
  expect against(booth(empty), patched(shot, beside_head, [56, 104, 171])).failed == [:shadow]
}

test "a wall that has changed its color by more than the level calls staff" {
  empty = flat(blue)
  expect against(booth(empty), seated([90, 130, 215])).verdict == :pass

  report = against(booth(empty), seated(each([91, 130, 215], gray(220))))
  expect report.failed == [:color_cast] and report.counts.get(:color_cast).faulty == wall_pixels
  expect report.verdict == :retake(:call_staff_about_color)
}

test "a blue wall at half its brightness calls staff about the lamps" {
  empty = flat(blue)
  report = against(booth(empty), seated([35, 65, 107]))
  expect report.failed == [:shadow] and report.verdict == :retake(:call_staff_about_lamps)
}

const below_eyes = Patch { left: 550, right: 649, top: 1000, bottom: 1099 }

test "backdrop in the face fails past its allowance, and is counted whatever that is" {
  empty = flat(gray(220))
  shot = patched(seated(gray(220)), below_eyes, [226, 214, 220])
  report = against(booth(empty), shot)
  expect report.failed == [:unfilled] and report.counts.get(:unfilled).faulty == 10_000

  lenient = against(EmptyBooth { ..booth(empty), unfilled_allowance: each(:up_to(40), :off) }, shot)
  expect lenient.verdict == :pass and lenient.counts.get(:unfilled).faulty == 10_000
}

test "a color that's past the level isn't the backdrop, and the operator sets that level" {
  empty = flat(gray(220))
  shot = patched(seated(gray(220)), below_eyes, [227, 214, 220])
  expect against(booth(empty), shot).counts.get(:unfilled).faulty == 0
  expect against(EmptyBooth { ..booth(empty), unfilled_level: 7 }, shot).failed == [:unfilled]
}

test "a child who sits too low is told to adjust the seat, and not to blot the shine" {
  empty = flat(gray(246))
  shot = seated(gray(246), center_y: 1170)
  report = against(booth(empty), shot)
  expect report.failed == [:face_glare, :unfilled] and report.verdict == :retake(:fill_guide)
  expect report.failed.all(fault => report.counts.get(fault).faulty == 78_360)
  expect alone(shot).verdict == :retake(:blot_skin)
}

test "light skin that nearly matches a cream wall isn't taken for it" {
  empty = flat([240, 236, 228])
  report = against(booth(empty), seated([240, 236, 228], lightest_skin))
  expect report.verdict == :pass and report.counts.get(:unfilled).faulty == 0
}

test "an empty picture of another size is refused, even if it has as many pixels" {
  (empty_width, empty_height) = each((1800, 1200), (1199, 1800), (1200, 1801))
  rgb = List.filled(3 * empty_width * empty_height, u8(220))
  empty = EmptyBooth { photo: Photo.new(empty_width, empty_height, rgb) }
  expect against(empty, seated(gray(220))) fails EmptyBoothError.different_size
}

test "an empty picture that's too warm, too dark or has someone in it is refused" {
  shot = seated(gray(220))
  empty = each(flat([241, 236, 228]), flat(gray(127)), shot)
  expect against(booth(empty), shot) fails EmptyBoothError.face_not_backdrop
}

test "an empty picture may be as dark as gray 128" {
  empty = flat(gray(128))
  expect against(booth(empty), seated(gray(220))).verdict == :pass
}

// These patches have 164,204 of the wall's pixels.
test "up to a quarter of an empty picture's wall may be some other color" {
  shot = seated(gray(220))
  var empty = patched(flat(gray(220)), Patch { left: 0, right: 1199, top: 0, bottom: 134 }, gray(0))
  empty = patched(empty, Patch { left: 0, right: 3, top: 135, bottom: 685 }, gray(0))
  expect against(booth(empty), shot).verdict == :pass

  empty = patched(empty, Patch { left: 4, right: 4, top: 135, bottom: 135 }, gray(0))
  expect against(booth(empty), shot) fails EmptyBoothError.wall_not_backdrop
}

test "the failures' words give that share" {
  expect "{EmptyBoothError.face_not_backdrop}".starts_with("over a quarter of the face region")
  expect "{EmptyBoothError.wall_not_backdrop}".starts_with("over a quarter of the wall")
}

test "a little camera noise on a warm gray wall doesn't stop the booth" {
  wall = flat([226, 222, 218])
  (empty, shot) = (noisy(wall, 3, seed: 1), noisy(wall, 3, seed: 2))
  expect against(booth(empty), with_head(shot)).verdict == :pass
  expect against(booth(empty), shot).failed == [:unfilled]
}
