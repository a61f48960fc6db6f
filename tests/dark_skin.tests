// Dark skin before a backdrop that has dimmed to its color, at the size of README.md's example.

import retake { EmptyBooth, Report }
import ./shots {
  Rgb, booth, brown_skin, darkest_skin, face_pixels, flat, gray, lightest_skin, report_on, seated,
}

// This is even nearer gray than the darkest Monk tone.
const gray_dark_skin: Rgb = [38, 36, 36]

fn expect_filled(report: Report) {
  expect report.counts.get(:unfilled).faulty == 0 and report.verdict == :pass
}

fn expect_unfilled(report: Report) {
  expect report.counts.get(:unfilled).faulty == face_pixels and report.failed == [:unfilled]
}

test "dark skin passes before a wall that has dimmed to its color" {
  empty = EmptyBooth { ..booth(flat(gray(220))), shadow_percent: each(15, 0) }
  shot = seated(gray(37), gray_dark_skin)
  expect_filled(report_on(shot, against: empty))
}

test "lighter skin passes in the same seat" {
  empty = EmptyBooth { ..booth(flat(gray(220))), shadow_percent: each(15, 0) }
  shot = seated(gray(37), each(brown_skin, lightest_skin))
  expect_filled(report_on(shot, against: empty))
}

test "noise doesn't make the darkest Monk tone look like that wall" {
  empty = EmptyBooth { ..booth(flat(gray(220))), shadow_percent: 15 }
  shot = seated(gray(37), darkest_skin).noisy(4, seed: 1)
  expect_filled(report_on(shot, against: empty))
}

test "dark skin passes in half the light, however loosely the backdrop may match" {
  empty = EmptyBooth {
    ..booth(flat(gray(140))),
    shadow_percent: 50,
    unfilled_level: u8(each(6, 255)),
  }

  shot = seated(gray(70), [72, 70, 68])
  expect_filled(report_on(shot, against: empty))
}

test "a blue of 102 can be the backdrop" {
  empty = EmptyBooth { ..booth(flat(gray(200))), shadow_percent: 50 }
  shot = flat(gray(102))
  expect_unfilled(report_on(shot, against: empty))
}

test "a blue of 101 can't, even if the seat is empty" {
  empty = EmptyBooth { ..booth(flat(gray(200))), shadow_percent: 50 }
  shot = each(seated(gray(102), gray(101)), flat(gray(101)))
  expect_filled(report_on(shot, against: empty))
}

test "by default, an empty seat fails in the dimmest light that isn't shadow" {
  (before, now) = each((140, 120), (128, 103), (220, 176))
  empty = booth(flat(gray(u8(before))))
  shot = flat(gray(u8(now)))
  expect_unfilled(report_on(shot, against: empty))
}

test "by default, a wall that's as dim as dark skin calls staff about the lamps, with any skin" {
  empty = booth(flat(gray(220)))
  shot = seated(gray(37), each(gray_dark_skin, brown_skin, lightest_skin))
  report = report_on(shot, against: empty)
  expect report.failed == [:shadow] and report.verdict == :retake(:call_staff_about_lamps)
}
