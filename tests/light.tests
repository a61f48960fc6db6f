// Shots whose light has changed since the empty picture, at the size of README.md's example.

import ./shots {
  Rgb, blue, booth, brown_skin, chin, darkest_skin, face_pixels, flat, forehead, gray,
  lightest_skin, report_on, seated,
}

const dimmed_blue: Rgb = [67, 125, 206]

test "an empty seat fails in dimmer or brighter light" {
  (before, now) = each(
    (gray(220), gray(176)),
    (gray(220), gray(213)),
    (gray(220), gray(227)),
    (gray(220), gray(239)),
    (blue, dimmed_blue),
  )

  report = report_on(flat(now), against: booth(flat(before)))
  expect report.failed == [:unfilled] and report.verdict == :retake(:fill_guide)
  expect report.counts.get(:unfilled).faulty == face_pixels
}

test "so does a child who sits too low" {
  report = report_on(flat(gray(each(220, 213))).with_low_child(), against: booth(flat(gray(220))))
  expect report.failed == [:unfilled] and report.counts.get(:unfilled).faulty == 78_360
}

test "noise doesn't hide that child" {
  shot = flat(gray(209)).noisy(2, seed: 1).with_low_child()
  expect report_on(shot, against: booth(flat(gray(220)).noisy(2, seed: 2))).failed == [:unfilled]
}

test "a seated customer passes in that light, with any skin" {
  shot = seated(gray(each(176, 213, 227, 239)), each(darkest_skin, brown_skin, lightest_skin))
  report = report_on(shot, against: booth(flat(gray(220))))
  expect report.verdict == :pass and report.counts.get(:unfilled).faulty == 0
}

test "in the same light, a gray beard or shine isn't taken for the backdrop" {
  (empty, shot) = (booth(flat(gray(220))), seated(gray(220)))
  expect report_on(shot.patched(chin, gray(200)), against: empty).verdict == :pass

  report = report_on(shot.patched(forehead, gray(245)), against: empty)
  expect report.failed == [:face_glare] and report.verdict == :retake(:blot_skin)
}
