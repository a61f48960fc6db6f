// Dark skin before a backdrop that has dimmed to its color, at the size of README.md's example.

import retake { EmptyBooth, Limits, Percent, Photo, Report }
import ./shots { Rgb, booth, flat, gray, guide, height, noisy, seated, width }

const face_pixels = 276_959

const dark_skin: Rgb = [38, 36, 36]
const darkest_monk_tone: Rgb = [41, 36, 32]
const lighter_skins: [Rgb; 2] = [[160, 126, 86], [246, 237, 228]]

// The empty picture is a flat gray of `level`.
fn against(level: u8, rgb: [u8], shadow_percent: Percent = 80, unfilled_level: u8 = 6) -> Report {
  empty_rgb = flat(gray(level))
  empty = EmptyBooth { ..booth(empty_rgb), shadow_percent, unfilled_level }
  retake.advise_against(Photo.new(width, height, rgb), empty, guide, Limits {})
}

fn expect_filled(report: Report) {
  expect report.counts.get(:unfilled).faulty == 0 and report.verdict == :pass
}

fn expect_unfilled(report: Report) {
  expect report.counts.get(:unfilled).faulty == face_pixels and report.failed == [:unfilled]
}

test "dark skin passes before a wall that has dimmed to its color" {
  expect_filled(against(220, seated(gray(37), dark_skin), shadow_percent: each(15, 0)))
}

test "lighter skin passes in the same seat" {
  expect_filled(against(220, seated(gray(37), each(lighter_skins)), shadow_percent: each(15, 0)))
}

test "noise doesn't make the darkest Monk tone look like that wall" {
  shot = noisy(seated(gray(37), darkest_monk_tone), 4, seed: 1)
  expect_filled(against(220, shot, shadow_percent: 15))
}

test "dark skin passes in half the light, however loosely the backdrop may match" {
  shot = seated(gray(70), [72, 70, 68])
  expect_filled(against(140, shot, shadow_percent: 50, unfilled_level: u8(each(6, 255))))
}

test "a blue of 102 can be the backdrop" {
  expect_unfilled(against(200, flat(gray(102)), shadow_percent: 50))
}

test "a blue of 101 can't, even if the seat is empty" {
  shot = each(seated(gray(102), gray(101)), flat(gray(101)))
  expect_filled(against(200, shot, shadow_percent: 50))
}

test "by default, an empty seat fails in the dimmest light that isn't shadow" {
  (before, now) = each((140, 120), (128, 103), (220, 176))
  expect_unfilled(against(u8(before), flat(gray(u8(now)))))
}

test "by default, a wall that's as dim as dark skin calls staff about the lamps, with any skin" {
  report = against(220, seated(gray(37), each(dark_skin, lighter_skins[0], lighter_skins[1])))
  expect report.failed == [:shadow] and report.verdict == :retake(:call_staff_about_lamps)
}
