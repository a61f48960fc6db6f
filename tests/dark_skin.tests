// Dark skin is never a reason to fail, even before a backdrop that has dimmed to its color.

import retake { EmptyBooth, Percent, Report }
import ../core/samples { between }
import ./shots {
  Rgb, any_backdrop, booth, brown_skin, darkest_skin, flat, gray, in_any_light, lightest_skin,
  report_on, seated, small,
}

// This is even nearer gray than the darkest Monk tone.
const gray_dark_skin: Rgb = [38, 36, 36]

fn expect_filled(report: Report) {
  expect report.counts.get(:unfilled).faulty == 0 and report.verdict == :pass
}

test "dark skin passes before a wall that has dimmed to its color" {
  empty = EmptyBooth { ..booth(flat(gray(220))), shadow_percent: each(15, 0) }
  shot = seated(gray(37), gray_dark_skin)
  expect_filled(report_on(shot, against: empty))
}

test "lighter skin passes in the same seat" {
  empty = EmptyBooth { ..booth(flat(gray(220))), shadow_percent: each(15, 0) }
  shot = seated(gray(37), each(brown_skin, lightest_skin))
  expect_filled(report_on(shot, against: empty))
}

test "noise doesn't make the darkest Monk tone look like that wall" {
  empty = EmptyBooth { ..booth(flat(gray(220))), shadow_percent: 15 }
  shot = seated(gray(37), darkest_skin).noisy(4, seed: 1)
  expect_filled(report_on(shot, against: empty))
}

test "dark skin passes in half the light, however loosely the backdrop may match" {
  empty = EmptyBooth {
    ..booth(flat(gray(140))),
    shadow_percent: 50,
    unfilled_level: u8(each(6, 255)),
  }

  shot = seated(gray(70), [72, 70, 68])
  expect_filled(report_on(shot, against: empty))
}

test "by default, a wall that's as dim as dark skin calls staff about the lamps, with any skin" {
  empty = booth(flat(gray(220)))
  shot = seated(gray(37), each(gray_dark_skin, brown_skin, lightest_skin))
  report = report_on(shot, against: empty)
  expect report.failed == [:shadow] and report.verdict == :retake(:call_staff_about_lamps)
}

// Returns a color that's about as near the wall's as dark skin can be, short of near black.
fn dark_skin_like(wall: Rgb) -> Rgb {
  var skin = wall
  for edit channel in skin { channel = u8((channel + between(-6, 6)).clamp(16, 239)) }
  skin[2] = min(skin[2], 101)
  skin
}

test "dark skin that looks like the wall fails just what light skin does, under any settings" (
  shadow_percent: Percent,
  unfilled_level: u8,
) {
  backdrop = any_backdrop(room: 0)
  empty = EmptyBooth { ..booth(flat(backdrop, small)), shadow_percent, unfilled_level }
  wall = in_any_light(backdrop, shadow_percent, most: 255)
  report = report_on(seated(wall, dark_skin_like(wall), small), against: empty)
  expect report.counts.get(:unfilled).faulty == 0
  expect report.failed == report_on(seated(wall, [234, 218, 186], small), against: empty).failed
}
