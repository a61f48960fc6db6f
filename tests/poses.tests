// Customers who may be outside the guide, in front of a wall that has no shadow at all.

import retake { Color, Limits, Photo, Point }
import ../core/samples { centered_guide }
import ../demo/booth { skin_tones }
import ../test/plain

const width = 40
const height = 60
const guide = centered_guide(width, height)

// The head's size is a percentage of the guide's, and it's `aside` pixels off center.
data Pose { size: Int, aside: Int, has_hand_up: Bool }

fn Pose.picture(self, skin: Color) -> List<u8> {
  center = Point { ..guide.head_center, x: guide.head_center.x + @aside }
  radius_x = plain.share(guide.head_radius_x, @size)
  radius_y = plain.share(guide.head_radius_y, @size)
  var rgb = List.filled(3 * width * height, u8(220))
  for y in 0..height {
    for x in 0..width {
      is_hand = @has_hand_up and x < width / 6 and y > height / 2
      if is_hand or plain.is_in_oval(x, y, center, radius_x, radius_y) {
        rgb.chunk(y * width + x, 3).copy_from([skin.red, skin.green, skin.blue])
      }
    }
  }

  rgb
}

test "if the pose is all that's wrong, a customer is first asked to mend the pose" {
  pose = Pose { size: each(100, 135, 145), aside: each(-6, 0, 4), has_hand_up: each(false, true) }

  // At 4 pixels aside, the sliver that's past the hair margin is within the allowance.
  is_in_guide = pose.size == 100 and pose.aside.abs() <= 4 and not pose.has_hand_up
  for skin in skin_tones {
    rgb = pose.picture(skin)
    report = retake.advise(Photo.new(width, height, rgb), guide, Limits {})
    if is_in_guide { expect report.verdict == :pass }
    if skin == skin_tones[9] and not is_in_guide { expect report.failed == [:shadow] }
    :retake(instruction) = report.verdict else continue

    // Brown skin over a quarter of the wall looks like a tinted shadow, which calls staff.
    if report.failed.has(:color_cast) {
      expect instruction == :call_staff_about_color
    } else {
      expect instruction.english()
        .starts_with("Please keep your head inside the guide and your hands down.")
      expect instruction.vietnamese()
        .starts_with("Vui lòng giữ đầu trong khung hướng dẫn và hạ tay xuống.")
    }
  }
}
