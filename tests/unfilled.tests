// An empty seat or a child who sits too low, in the empty picture's light or in another.

import retake { EmptyBooth, Percent, Report, Tally }
import ../core/samples { between }
import ./shots {
  Rgb, any_backdrop, any_seed, below_nose, blue, booth, brown_skin, chin, darkest_skin, face_pixels,
  flat, forehead, gray, in_any_light, lightest_skin, preview_at, report_on, seated, small, two_tone,
}

test "an empty seat fails, and the face is marked, but not the eyes" {
  empty = flat(gray(220))
  report = report_on(empty, against: booth(empty))
  expect report.failed == [:unfilled]
  expect report.counts.get(:unfilled) == Tally { faulty: face_pixels, tested: face_pixels }
  :retake(instruction) = report.verdict else panic("a check failed")
  expect instruction.english() == "Please adjust your seat so that your face fills the guide."
  expect instruction.vietnamese()
    == "Vui lòng chỉnh chỗ ngồi để khuôn mặt vừa khít khung hướng dẫn."
  expect preview_at(report, 600, 1000) == [255, 220, 0]
  expect preview_at(report, each(456, 744), 810) == [220, 220, 220]
  expect empty == flat(gray(220))
}

test "with no empty picture, an empty seat passes, and unfilled counts 0 of 0" {
  report = report_on(flat(gray(220)))
  expect report.verdict == :pass
  expect report.counts.get(:unfilled) == Tally { faulty: 0, tested: 0 }
}

test "an empty seat before a bright wall counts as glare too, but unfilled comes first" {
  empty = flat(gray(246))
  report = report_on(empty, against: booth(empty))
  expect report.failed == [:eye_glare, :face_glare, :unfilled]
  expect report.verdict == :retake(:fill_guide)
  expect preview_at(report, 600, 1000) == [255, 220, 0]
}

test "backdrop in the face fails past its allowance, and is counted whatever that is" {
  empty = booth(flat(gray(220)))
  shot = seated(gray(220)).patched(below_nose, [226, 214, 220])
  report = report_on(shot, against: empty)
  expect report.failed == [:unfilled] and report.counts.get(:unfilled).faulty == 10_000

  lenient_booth = EmptyBooth { ..empty, unfilled_allowance: each(:up_to(40), :off) }
  lenient = report_on(shot, against: lenient_booth)
  expect lenient.verdict == :pass and lenient.counts.get(:unfilled).faulty == 10_000
}

test "a color that's past the level isn't the backdrop, and the operator sets that level" {
  empty = booth(flat(gray(220)))
  shot = seated(gray(220)).patched(below_nose, [227, 214, 220])
  expect report_on(shot, against: empty).counts.get(:unfilled).faulty == 0
  expect report_on(shot, against: EmptyBooth { ..empty, unfilled_level: 7 }).failed == [:unfilled]
}

test "light skin that nearly matches a cream wall isn't taken for it" {
  empty = booth(flat([240, 236, 228]))
  report = report_on(seated([240, 236, 228], lightest_skin), against: empty)
  expect report.verdict == :pass and report.counts.get(:unfilled).faulty == 0
}

test "in the same light, a gray beard or shine isn't taken for the backdrop" {
  (empty, shot) = (booth(flat(gray(220))), seated(gray(220)))
  expect report_on(shot.patched(chin, gray(200)), against: empty).verdict == :pass

  report = report_on(shot.patched(forehead, gray(245)), against: empty)
  expect report.failed == [:face_glare] and report.verdict == :retake(:blot_skin)
}

test "a beard that matches the backdrop is taken for it, if there's an empty picture" {
  shot = seated(gray(220)).patched(chin, gray(218))
  expect report_on(shot).verdict == :pass

  report = report_on(shot, against: booth(flat(gray(220))))
  expect report.failed == [:unfilled] and report.verdict == :retake(:fill_guide)
  expect report.counts.get(:unfilled).faulty == 20_000
}

const dimmed_blue: Rgb = [67, 125, 206]

test "an empty seat fails in dimmer or brighter light" {
  (before, now) = each(
    (gray(220), gray(176)),
    (gray(220), gray(213)),
    (gray(220), gray(227)),
    (gray(220), gray(239)),
    (blue, dimmed_blue),
  )

  report = report_on(flat(now), against: booth(flat(before)))
  expect report.failed == [:unfilled] and report.verdict == :retake(:fill_guide)
  expect report.counts.get(:unfilled).faulty == face_pixels
}

test "a seated customer passes in that light, with any skin" {
  shot = seated(gray(each(176, 213, 227, 239)), each(darkest_skin, brown_skin, lightest_skin))
  report = report_on(shot, against: booth(flat(gray(220))))
  expect report.verdict == :pass and report.counts.get(:unfilled).faulty == 0
}

test "an empty seat fails in dimmer light before a backdrop that isn't flat" {
  empty = booth(two_tone(gray(220), gray(160)))
  report = report_on(two_tone(gray(198), gray(144)), against: empty)
  expect report.failed == [:unfilled] and report.counts.get(:unfilled).faulty == face_pixels
}

test "by default, an empty seat fails in the dimmest light that isn't shadow" {
  (before, now) = each((140, 120), (128, 103), (220, 176))
  empty = booth(flat(gray(u8(before))))
  shot = flat(gray(u8(now)))
  report = report_on(shot, against: empty)
  expect report.counts.get(:unfilled).faulty == face_pixels and report.failed == [:unfilled]
}

test "a blue of 102 can be the backdrop" {
  empty = EmptyBooth { ..booth(flat(gray(200))), shadow_percent: 50 }
  shot = flat(gray(102))
  report = report_on(shot, against: empty)
  expect report.counts.get(:unfilled).faulty == face_pixels and report.failed == [:unfilled]
}

test "a blue of 101 can't, even if the seat is empty" {
  empty = EmptyBooth { ..booth(flat(gray(200))), shadow_percent: 50 }
  shot = each(seated(gray(102), gray(101)), flat(gray(101)))
  report = report_on(shot, against: empty)
  expect report.counts.get(:unfilled).faulty == 0 and report.verdict == :pass
}

test "all of an empty seat is unfilled in any even light, until its blue is below 102" (
  shadow_percent: Percent,
  unfilled_level: u8,
) {
  wall = any_backdrop(room: 0)
  empty = EmptyBooth { ..booth(flat(wall, small)), shadow_percent, unfilled_level }
  relit = in_any_light(wall, shadow_percent, most: 255)
  report = report_on(flat(relit, small), against: empty)
  if relit[2] >= 102 {
    expect report.counts.get(:unfilled).faulty == report.counts.get(:unfilled).tested
    expect report.verdict == :retake(:fill_guide)
  } else {
    expect report.counts.get(:unfilled).faulty == 0 and shadow_percent < 80
  }
}

test "most of it still is with noise, and with something dark before the wall" (_run: u8) {
  wall = any_backdrop(room: 3)
  var empty = flat(wall, small).noisy(2, any_seed())
  var shot = flat(in_any_light(wall, 81, most: 253), small).noisy(2, any_seed())
  empty.rgb[..3 * small.width * between(0, 4)].fill(0)
  shot.rgb[3 * small.width * 5..3 * small.width * between(5, 9)].fill(40)
  tally = report_on(shot, against: booth(empty)).counts.get(:unfilled)
  expect tally.faulty * 4 > tally.tested * 3
}

test "a child who sits too low fails, in the same light or a dimmer one" {
  report = report_on(flat(gray(each(220, 213))).with_low_child(), against: booth(flat(gray(220))))
  expect report.failed == [:unfilled] and report.counts.get(:unfilled).faulty == 78_360
}

test "noise doesn't hide that child" {
  shot = flat(gray(209)).noisy(2, seed: 1).with_low_child()
  expect report_on(shot, against: booth(flat(gray(220)).noisy(2, seed: 2))).failed == [:unfilled]
}

test "before a white wall, that child is told to adjust the seat, and not to blot the shine" {
  empty = booth(flat(gray(246)))
  shot = flat(gray(246)).with_low_child()
  report = report_on(shot, against: empty)
  expect report.failed == [:face_glare, :unfilled] and report.verdict == :retake(:fill_guide)
  expect report.failed.all(fault => report.counts.get(fault).faulty == 78_360)
  expect report_on(shot).verdict == :retake(:blot_skin)
}

test "a child who stays too low before a white wall hears of the seat, the shine and then staff" {
  (shot, empty) = (flat(gray(246)).with_low_child(), booth(flat(gray(246))))
  first = report_on(shot, against: empty)
  expect first.failed == [:face_glare, :unfilled] and first.verdict == :retake(:fill_guide)
  expect first.failed.all(fault => first.counts.get(fault).faulty == 78_360)
  expect report_on(shot, against: empty, tried: [:fill_guide])
    == Report { ..first, verdict: :retake(:blot_skin) }
  expect report_on(shot, against: empty, tried: [:fill_guide, :blot_skin])
    == Report { ..first, verdict: :retake(:call_staff) }
}
