// Lets one check, benchmark or proof cover both of the package's calls.

import retake { EmptyBooth, Guide, Instruction, Limits, Photo, Report }

pub fn advise_either(
  photo: Photo,
  empty: EmptyBooth?,
  guide: Guide,
  limits: Limits,
  tried: [Instruction] = [],
) -> Report {
  claim never panics
  claim terminates

  match empty {
    some(booth) => retake.advise_against(photo, booth, guide, limits, tried)
    none => retake.advise(photo, guide, limits, tried)
  }
}
