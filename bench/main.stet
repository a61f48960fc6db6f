// Times the package beside the plain version, and fails if their answers differ.

import random
import retake { EmptyBooth, Guide, Limits, Photo }
import ../demo/booth { Shot }
import ../test/either { advise_either }
import ../test/plain

data Mismatch { shot: Text, part: Text }

fn compare(name: Str, photo: Photo, guide: Guide, empty: EmptyBooth? = none) {
  limits = Limits {}
  start = Clock.monotonic()
  report = advise_either(photo, empty, guide, limits)
  middle = Clock.monotonic()
  counts = plain.counts(photo, guide, limits.hair_margin, limits.levels, empty)
  preview = plain.preview(photo, guide, limits.hair_margin, limits.levels, report.failed, empty)
  end = Clock.monotonic()

  if report.counts != counts { fail Mismatch { shot: name, part: "counts" } }
  if report.preview != preview { fail Mismatch { shot: name, part: "preview" } }
  Console.print(
    "{photo.width} x {photo.height}, {name}: {middle - start}, and plain {end - middle}"
  )
}

fn compare_shot(name: Str, shot: Shot) {
  rgb = shot.rgb()
  compare(name, Photo.new(shot.width, shot.height, rgb), shot.guide())
}

fn compare_against_empty(name: Str, shot: Shot) {
  (rgb, empty_rgb) = (shot.rgb(), shot.emptied().rgb())
  empty = EmptyBooth { photo: Photo.new(shot.width, shot.height, empty_rgb) }
  compare(name, Photo.new(shot.width, shot.height, rgb), shot.guide(), empty)
}

// Every row has every fault of its regions, which is the slowest case.
fn compare_noise(width: Int, height: Int) {
  values: [u8; 12] = [0, 8, 8, 9, 189, 190, 219, 239, 240, 253, 254, 255]
  var rng = random.new(width)
  rgb = List.filled_by(3 * width * height, _ => values[rng.below(values.size)])
  guide = Shot { width, height, skin: booth.skin_tones[0] }.guide()
  compare("noise", Photo.new(width, height, rgb), guide)

  empty_rgb = List.filled_by(rgb.size, _ => u8(234 + rng.below(13)))
  empty = EmptyBooth { photo: Photo.new(width, height, empty_rgb) }
  compare("noise against an empty picture", Photo.new(width, height, rgb), guide, empty)
}

fn main() {
  // These widths put the ends of rows at every place in a block.
  for width in 10..140 { compare_noise(width, 40) }
  compare_noise(65_535, 40)
  compare_noise(40, 65_535)

  // These are cut into bands in the middle of a row, and end with part of a block.
  for (width, height) in [(257, 257), (473, 709), (1201, 1799)] { compare_noise(width, height) }

  for (width, height) in [(1200, 1800), (4000, 6000)] {
    good = Shot { width, height, skin: booth.skin_tones[4] }
    compare_shot("a good shot", good)
    compare_shot("glare and shadow", Shot { ..good, mishaps: [:glasses_glare, :close_to_wall] })
    compare_against_empty("a good shot on blue", Shot { ..good, backdrop: booth.blue_backdrop })
    compare_noise(width, height)
  }
}
