// Lets one check, benchmark or proof cover both of the package's calls.

import retake { EmptyBooth, Guide, Limits, Photo, Report }

pub fn advise_either(photo: Photo, empty: EmptyBooth?, guide: Guide, limits: Limits) -> Report {
  claim never panics
  claim terminates

  match empty {
    some(booth) => retake.advise_against(photo, booth, guide, limits)
    none => retake.advise(photo, guide, limits)
  }
}
