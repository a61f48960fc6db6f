// The picture of the booth with nobody in it, which a shot may be compared with.

import ./advice { Allowance, UnfilledAllowance }
import ./faults { Percent }
import ./photo { Photo }
import ./scan { Totals }

// These settings come with the picture, since they mean nothing without one.
pub data EmptyBooth {
  photo: Photo,  // It's taken with the same camera, exposure and lamps as the shot.
  // The wall has shadow where its brightest channel is below this much of the empty pixel's.
  // Below 80, the backdrop may dim until it looks like dark skin, and then an empty seat may pass.
  shadow_percent: Percent = 80,
  // A backdrop color in the face is `unfilled` if each channel is within this of the empty pixel's,
  // as that is or in the shot's light.
  unfilled_level: u8 = 6,
  unfilled_allowance: Allowance<UnfilledAllowance> = :up_to(30),
}

pub type EmptyBoothError = different_size | face_not_backdrop | wall_not_backdrop

EmptyBoothError is Shown {
  fn text(self) -> Text {
    match self {
      :different_size => "the empty booth's picture must have the shot's width and height"
      :face_not_backdrop => "over a quarter of the face region in the empty booth's picture isn't white, light gray or blue"
      :wall_not_backdrop =>
        "over a quarter of the wall in the empty booth's picture isn't white, light gray or blue"
    }
  }
}

// Refuses a picture that has someone in it, or whose backdrop couldn't be told from skin. The
// quarter leaves room for a camera's noise on a wall that's near the edge of the backdrop colors.
pub fn check_backdrop(totals: Totals) fails EmptyBoothError {
  // A tally tests every pixel of its fault's region, even if its check is off. So the scan has
  // already measured the face and the wall, in these two tallies as in any of their others.
  (face, wall) = (totals.counts.get(:unfilled).tested, totals.counts.get(:shadow).tested)
  if totals.off_color_in(:face) > face / 4 { fail :face_not_backdrop }
  if totals.off_color_in(:wall) > wall / 4 { fail :wall_not_backdrop }
}
