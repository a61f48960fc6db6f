// Which guides are accepted, and what happens to a customer who is outside theirs.

import retake { Color, GuideError, Limits, Point, Report, Tally }
import ../demo/booth as demo { skin_tones }
import ./shots {
  Patch, Picture, booth, darkest_skin, example, flat, frame_of, gray, report_on, seated,
  wall_pixels,
}

import ../demo/booth as demo { skin_tones }

fn report_with_eyes(eyes: [(Int, Int); 2], is_mirrored: Bool) -> Report {
  [first, second] = eyes.map(((x, y)) => Point { x, y }) else panic("there are two eyes")
  var frame = example
  frame.guide.eyes = if is_mirrored { [second, first] } else { [first, second] }
  report_on(seated(gray(220), frame: frame))
}

test "eyes that are too close, or no farther apart across than up and down, are refused" {
  eyes = each(
    [(600, 666), (601, 954)],
    [(600, 810), (601, 810)],
    [(541, 810), (660, 810)],
    [(500, 710), (700, 910)],
  )

  expect report_with_eyes(eyes, each(false, true)) fails GuideError.eyes_in_one_column
}

test "eyes that are only just side by side are accepted" {
  eyes = each([(540, 810), (660, 810)], [(500, 711), (700, 910)])
  expect report_with_eyes(eyes, each(false, true)).verdict == :pass
}

test "a dark head that just fills the hair margin passes" {
  expect report_on(flat(gray(220)).with_head(darkest_skin, percent: 125)).verdict == :pass
}

test "a dark head that's 135% of the guide's size is asked into the guide first" {
  report = report_on(flat(gray(220)).with_head(darkest_skin, percent: 135))
  expect report.failed == [:shadow] and report.counts.get(:shadow).faulty == 92_412
  :retake(instruction) = report.verdict else panic("a check failed")
  expect instruction.english()
    == "Please keep your head inside the guide and your hands down. "
      + "If they already are, sit farther forward, away from the background."
  expect instruction.vietnamese()
    == "Vui lòng giữ đầu trong khung hướng dẫn và hạ tay xuống. "
      + "Nếu đã đúng, hãy ngồi nhích lên phía trước, xa phông nền hơn."
}

// The head's size is a percentage of the guide's, and it's `aside` pixels off center.
data Pose { size: Int, aside: Int, has_hand_up: Bool }

fn Pose.picture(self, tone: Color) -> Picture {
  skin = [tone.red, tone.green, tone.blue]
  hand = Patch { left: 0, right: 5, top: 31, bottom: 59 }
  picture = flat(gray(220), frame_of(40, 60)).with_head(skin, percent: @size, aside: @aside)
  if @has_hand_up { picture.patched(hand, skin) } else { picture }
}

test "if the pose is all that's wrong, a customer is first asked to mend the pose" {
  pose = Pose { size: each(100, 135, 145), aside: each(-6, 0, 4), has_hand_up: each(false, true) }

  // At 4 pixels aside, the sliver that's past the hair margin is within the allowance.
  is_in_guide = pose.size == 100 and pose.aside.abs() <= 4 and not pose.has_hand_up
  for skin in skin_tones {
    report = report_on(pose.picture(skin))
    if is_in_guide { expect report.verdict == :pass }
    if skin == skin_tones[9] and not is_in_guide { expect report.failed == [:shadow] }
    :retake(instruction) = report.verdict else continue

    // Brown skin over a quarter of the wall looks like a tinted shadow, which calls staff.
    if report.failed.has(:color_cast) {
      expect instruction == :call_staff_about_color
    } else {
      expect instruction.english()
        .starts_with("Please keep your head inside the guide and your hands down.")
      expect instruction.vietnamese()
        .starts_with("Vui lòng giữ đầu trong khung hướng dẫn và hạ tay xuống.")
    }
  }
}

fn bare_shoulders_from(top: Int) -> Picture {
  shoulders = Patch { left: 0, right: 1199, top, bottom: 1799 }
  seated(gray(220), darkest_skin).patched(shoulders, darkest_skin)
}

test "shoulders are judged as wall only where they're above the chin" {
  low = report_on(bare_shoulders_from(1350))
  expect low.verdict == :pass and low.counts.get(:shadow).faulty == 0

  high = report_on(bare_shoulders_from(1230))
  expect high.failed == [:shadow] and high.verdict == :retake(:sit_forward)
  expect high.counts.get(:shadow) == Tally { faulty: 35_880, tested: wall_pixels }
}

test "hair past the margin is judged as wall, and the operator can widen the margin" {
  shot = flat(gray(220)).with_head(gray(24), percent: 130).with_head()
  usual = report_on(shot)
  expect usual.failed == [:shadow]
  expect usual.counts.get(:shadow) == Tally { faulty: 43_355, tested: wall_pixels }

  wider = report_on(shot, limits: Limits { hair_margin: 30 })
  expect wider.verdict == :pass
  expect wider.counts.get(:shadow) == Tally { faulty: 0, tested: 598_476 }
}
