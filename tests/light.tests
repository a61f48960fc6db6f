// Shots whose light has changed since the empty picture, at the size of README.md's example.

import retake { Limits, Photo, Report }
import ./shots {
  Patch, Rgb, blue, booth, flat, gray, guide, height, noisy, patched, seated, width, with_head,
}

const face_pixels = 276_959
const dimmed_blue: Rgb = [67, 125, 206]

fn against(empty: [u8], rgb: [u8]) -> Report {
  retake.advise_against(Photo.new(width, height, rgb), booth(empty), guide, Limits {})
}

test "an empty seat fails in dimmer or brighter light" {
  (before, now) = each(
    (gray(220), gray(176)),
    (gray(220), gray(213)),
    (gray(220), gray(227)),
    (gray(220), gray(239)),
    (blue, dimmed_blue),
  )

  report = against(flat(before), flat(now))
  expect report.failed == [:unfilled] and report.verdict == :retake(:fill_guide)
  expect report.counts.get(:unfilled).faulty == face_pixels
}

test "so does a child who sits too low" {
  report = against(flat(gray(220)), seated(gray(each(220, 213)), center_y: 1170))
  expect report.failed == [:unfilled] and report.counts.get(:unfilled).faulty == 78_360
}

test "noise doesn't hide that child" {
  shot = with_head(noisy(flat(gray(209)), 2, seed: 1), center_y: 1170)
  expect against(noisy(flat(gray(220)), 2, seed: 2), shot).failed == [:unfilled]
}

test "a seated customer passes in that light, with any skin" {
  shot = seated(gray(each(176, 213, 227, 239)), each([41, 36, 32], [160, 126, 86], [246, 237, 228]))
  report = against(flat(gray(220)), shot)
  expect report.verdict == :pass and report.counts.get(:unfilled).faulty == 0
}

test "in the same light, a gray beard or shine isn't taken for the backdrop" {
  (empty, shot) = (flat(gray(220)), seated(gray(220)))
  beard = Patch { left: 500, right: 699, top: 1100, bottom: 1199 }
  expect against(empty, patched(shot, beard, gray(200))).verdict == :pass

  shine = Patch { left: 550, right: 649, top: 600, bottom: 699 }
  report = against(empty, patched(shot, shine, gray(245)))
  expect report.failed == [:face_glare] and report.verdict == :retake(:blot_skin)
}
