// Shots that start from README.md's example, at its full size.

import retake { Allowances, Guide, Limits, Photo, Point, Report, Tally }

const width = 1200
const height = 1800

const guide = Guide {
  head_center: Point { x: 600, y: 810 },
  head_radius_x: 360,
  head_radius_y: 540,
  eyes: [Point { x: 456, y: 810 }, Point { x: 744, y: 810 }],
}

const wall_pixels = 656_817
const face_pixels = 276_959

fn gray_picture(level: u8 = 220) -> List<u8> { List.filled(3 * width * height, level) }

// Both ends of each side are included.
data Patch { left: Int, right: Int, top: Int, bottom: Int, level: u8 }

fn paint(edit rgb: [u8], patch: Patch) {
  for y in patch.top..=patch.bottom {
    rgb[3 * (y * width + patch.left)..3 * (y * width + patch.right + 1)].fill(patch.level)
  }
}

fn report_on(rgb: [u8], allowances: Allowances = Allowances {}) -> Report {
  retake.advise(Photo.new(width, height, rgb), guide, Limits { allowances })
}

test "a face that's 14% black fails the strictest allowance" {
  var rgb = gray_picture()
  paint(edit rgb, Patch { left: 500, right: 699, top: 1000, bottom: 1199, level: 0 })
  report = report_on(rgb, Allowances { blacked_out: :up_to(50) })
  expect report.counts.get(:blacked_out) == Tally { faulty: 40_000, tested: face_pixels }
  expect report.verdict == :retake(:uncover_face)
}

test "a wall that's all shadow passes only if the operator says so, and is still counted" {
  rgb = gray_picture(100)
  expect report_on(rgb, Allowances { shadow: :up_to(50) }).verdict
    == :retake(:call_staff_about_lamps)

  report = report_on(rgb, Allowances { shadow: each(:off, :up_to(1000)) })
  expect report.verdict == :pass
  expect report.counts.get(:shadow) == Tally { faulty: wall_pixels, tested: wall_pixels }
}
