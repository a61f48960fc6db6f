// Customers who may be outside the guide, in front of a wall that has no shadow at all.

import retake { Color }
import ../demo/booth as demo { skin_tones }
import ./shots { Patch, Picture, flat, frame_of, gray, report_on }

// The head's size is a percentage of the guide's, and it's `aside` pixels off center.
data Pose { size: Int, aside: Int, has_hand_up: Bool }

fn Pose.picture(self, tone: Color) -> Picture {
  skin = [tone.red, tone.green, tone.blue]
  hand = Patch { left: 0, right: 5, top: 31, bottom: 59 }
  picture = flat(gray(220), frame_of(40, 60)).with_head(skin, percent: @size, aside: @aside)
  if @has_hand_up { picture.patched(hand, skin) } else { picture }
}

test "if the pose is all that's wrong, a customer is first asked to mend the pose" {
  pose = Pose { size: each(100, 135, 145), aside: each(-6, 0, 4), has_hand_up: each(false, true) }

  // At 4 pixels aside, the sliver that's past the hair margin is within the allowance.
  is_in_guide = pose.size == 100 and pose.aside.abs() <= 4 and not pose.has_hand_up
  for skin in skin_tones {
    report = report_on(pose.picture(skin))
    if is_in_guide { expect report.verdict == :pass }
    if skin == skin_tones[9] and not is_in_guide { expect report.failed == [:shadow] }
    :retake(instruction) = report.verdict else continue

    // Brown skin over a quarter of the wall looks like a tinted shadow, which calls staff.
    if report.failed.has(:color_cast) {
      expect instruction == :call_staff_about_color
    } else {
      expect instruction.english()
        .starts_with("Please keep your head inside the guide and your hands down.")
      expect instruction.vietnamese()
        .starts_with("Vui lòng giữ đầu trong khung hướng dẫn và hạ tay xuống.")
    }
  }
}
