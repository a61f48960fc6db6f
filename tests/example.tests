// Shots that start from README.md's example, at its full size.

import retake { Allowances, Guide, GuideError, Limits, Photo, Point, Report, Tally }
import ../test/plain
import ./shots

const width = 1200
const height = 1800

const guide = Guide {
  head_center: Point { x: 600, y: 810 },
  head_radius_x: 360,
  head_radius_y: 540,
  eyes: [Point { x: 456, y: 810 }, Point { x: 744, y: 810 }],
}

const wall_pixels = 656_817
const face_pixels = 276_959
const eye_pixels = 63_342

fn gray_picture(level: u8 = 220) -> List<u8> { List.filled(3 * width * height, level) }

// Both ends of each side are included.
data Patch { left: Int, right: Int, top: Int, bottom: Int, level: u8 }

fn picture_with(patches: [Patch], background: u8 = 220) -> List<u8> {
  var rgb = gray_picture(background)
  for patch in patches {
    for y in patch.top..=patch.bottom {
      rgb[3 * (y * width + patch.left)..3 * (y * width + patch.right + 1)].fill(patch.level)
    }
  }

  rgb
}

fn report_on(rgb: [u8], allowances: Allowances = Allowances {}) -> Report {
  retake.advise(Photo.new(width, height, rgb), guide, Limits { allowances })
}

test "a face that's 14% black fails the strictest allowance" {
  rgb = picture_with([Patch { left: 500, right: 699, top: 1000, bottom: 1199, level: 0 }])
  report = report_on(rgb, Allowances { blacked_out: :up_to(50) })
  expect report.counts.get(:blacked_out) == Tally { faulty: 40_000, tested: face_pixels }
  expect report.verdict == :retake(:uncover_face)
}

test "a wall that's all shadow passes only if the operator says so, and is still counted" {
  rgb = gray_picture(100)
  expect report_on(rgb, Allowances { shadow: :up_to(50) }).verdict
    == :retake(:call_staff_about_lamps)

  report = report_on(rgb, Allowances { shadow: each(:off, :up_to(1000)) })
  expect report.verdict == :pass
  expect report.counts.get(:shadow) == Tally { faulty: wall_pixels, tested: wall_pixels }
}

// The head is centered on the guide, and has the darkest Monk skin tone.
fn dark_head(radius_x: Int, radius_y: Int) -> List<u8> {
  var rgb = gray_picture()
  for y in 0..height {
    for x in 0..width {
      if plain.is_in_oval(x, y, guide.head_center, radius_x, radius_y) {
        rgb.chunk(y * width + x, 3).copy_from([41, 36, 32])
      }
    }
  }

  rgb
}

test "a dark head that's 135% of the guide's size is asked into the guide first" {
  report = report_on(dark_head(486, 729))
  expect report.failed == [:shadow] and report.counts.get(:shadow).faulty == 92_412
  :retake(instruction) = report.verdict else panic("a check failed")
  expect instruction.english()
    == "Please keep your head inside the guide and your hands down. "
      + "If they already are, sit farther forward, away from the background."
  expect instruction.vietnamese()
    == "Vui lòng giữ đầu trong khung hướng dẫn và hạ tay xuống. "
      + "Nếu đã đúng, hãy ngồi nhích lên phía trước, xa phông nền hơn."
}

test "a dark head that just fills the hair margin passes" {
  expect report_on(dark_head(450, 675)).verdict == :pass
}

const shadow = Patch { left: 0, right: 99, top: 700, bottom: 1299, level: 150 }
const eye_glare = Patch { left: 436, right: 475, top: 790, bottom: 829, level: 250 }
const face_glare = Patch { left: 550, right: 649, top: 1000, bottom: 1099, level: 250 }

test "glasses are tilted before the customer is sent nearer the lamp" {
  report = report_on(picture_with([shadow, eye_glare]))
  expect report.counts.get(:shadow).faulty == 60_000
  expect report.counts.get(:eye_glare) == Tally { faulty: 1600, tested: eye_pixels }
  expect report.failed == [:eye_glare, :shadow]
  expect report.verdict == :retake(:tilt_glasses)
}

test "shine is blotted after the glasses are tilted, and before sitting forward" {
  report = report_on(picture_with([shadow, face_glare]))
  expect report.counts.get(:face_glare).faulty == 10_000
  expect report.verdict == :retake(:blot_skin)
  expect report_on(picture_with([shadow, face_glare, eye_glare])).verdict == :retake(:tilt_glasses)
}

test "glare that isn't checked doesn't hold up the instruction for shadow" {
  report = report_on(picture_with([shadow, eye_glare]), Allowances { eye_glare: :off })
  expect report.failed == [:shadow] and report.verdict == :retake(:sit_forward)
}

test "staff are called about a dead lamp before any glare is mended" {
  report = report_on(picture_with([eye_glare], background: 100))
  expect report.failed == [:eye_glare, :shadow]
  expect report.verdict == :retake(:call_staff_about_lamps)
}

fn report_with_eyes(eyes: [(Int, Int); 2], is_mirrored: Bool) -> Report {
  [first, second] = eyes.map(((x, y)) => Point { x, y }) else panic("there are two eyes")
  moved = Guide { ..guide, eyes: if is_mirrored { [second, first] } else { [first, second] } }
  rgb = shots.seated(shots.gray(220))
  retake.advise(Photo.new(width, height, rgb), moved, Limits {})
}

test "eyes that are too close, or no farther apart across than up and down, are refused" {
  eyes = each(
    [(600, 666), (601, 954)],
    [(600, 810), (601, 810)],
    [(541, 810), (660, 810)],
    [(500, 710), (700, 910)],
  )

  expect report_with_eyes(eyes, each(false, true)) fails GuideError.eyes_in_one_column
}

test "eyes that are only just side by side are accepted" {
  eyes = each([(540, 810), (660, 810)], [(500, 711), (700, 910)])
  expect report_with_eyes(eyes, each(false, true)).verdict == :pass
}
