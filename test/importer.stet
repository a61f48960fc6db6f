// Makes every call that an importer can, with any arguments. The package's own `must not panic`
// lets a function assume its `require`, so it takes a caller to prove that none has one to break.
// Keep numbers as plain Ints here, and test none of them before a call.

must not panic

import retake {
  Allowances, Counts, EmptyBooth, EmptyBoothError, Fault, Guide, GuideError, Instruction, Limits,
  NothingToCheck, Photo, PhotoError,
}

// A booth that has no empty picture has no failure of one to handle.
pub fn take_a_shot(
  width: Int,
  height: Int,
  rgb: [u8],
  guide: Guide,
  limits: Limits,
  tried: [Instruction],
) fails PhotoError | GuideError | NothingToCheck {
  _ = retake.advise(Photo.new(width, height, rgb), guide, limits, tried)
}

pub fn compare_a_shot(
  photo: Photo,
  empty: EmptyBooth,
  guide: Guide,
  limits: Limits,
  tried: [Instruction],
) {
  _ = retake.advise_against(photo, empty, guide, limits, tried)
}

pub fn look_up(fault: Fault, counts: Counts, allowances: Allowances) {
  _ = retake.mark_color(fault)
  _ = Fault.bit(fault)
  _ = Counts.get(counts, fault)
  _ = Allowances.get(allowances, fault)
}

pub fn put_in_words(
  instruction: Instruction,
  photo: PhotoError,
  guide: GuideError,
  empty: EmptyBoothError,
  check: NothingToCheck,
) {
  _ = Instruction.vietnamese(instruction)
  _ = Instruction.english(instruction)
  _ = "{photo} {guide} {empty} {check}"
}
