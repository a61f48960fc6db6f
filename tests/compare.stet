// Compares an optimized build with the plain version, under limits, guides and empty pictures of
// every kind. The argument is a seed, so that each run can try other shots.
// test/any_limits.sh builds and runs it. In test/, it would be taken for a script of its own.

import random { Rng }
import retake {
  Allowance, Allowances, EmptyBooth, EmptyBoothError, Fault, Guide, Levels, Limits, NothingToCheck,
  PerMille, Photo, Point,
}
import ../test/either { advise_either }
import ../test/plain

const shots = 150

data Mismatch { shot: Int, part: Text }
data NeverMarked { fault: Fault }

// The ends of the range, and its middle, are where a signed or a wrapping instruction would differ.
fn any_level(usual: u8, edit rng: Rng) -> u8 {
  edges: [u8; 6] = [0, 1, 127, 128, 254, 255]
  match rng.below(3) {
    0 => usual
    1 => edges[rng.below(edges.size)]
    else => u8(rng.below(256))
  }
}

fn any_allowance(least: Int, edit rng: Rng) -> Allowance<PerMille> {
  match rng.below(4) {
    0 => :off
    1 => :up_to(least + rng.below(1001 - least))
    else => :up_to(least)
  }
}

fn any_limits(edit rng: Rng) -> Limits {
  usual = Levels {}
  Limits {
    levels: Levels {
      eye_glare: any_level(usual.eye_glare, edit rng),
      face_glare: any_level(usual.face_glare, edit rng),
      washed_out: any_level(usual.washed_out, edit rng),
      blacked_out: u8(rng.below(16)),
      shadow: any_level(usual.shadow, edit rng),
      color_cast: any_level(usual.color_cast, edit rng),
    },
    allowances: Allowances {
      eye_glare: any_allowance(0, edit rng),
      face_glare: any_allowance(0, edit rng),
      washed_out: any_allowance(0, edit rng),
      blacked_out: if any_allowance(50, edit rng) is :up_to(share) { :up_to(share) } else { :off },
      shadow: any_allowance(0, edit rng),
      color_cast: any_allowance(0, edit rng),
    },
    hair_margin: 25 + rng.below(26),
  }
}

// A picture needs over 65,536 pixels for a second band, and about 790,000 for all twelve.
fn any_size(edit rng: Rng) -> (Int, Int) {
  (short, long) = (3 + rng.below(70), 3 + rng.below(20_000))
  match rng.below(6) {
    0 => (short, 3 + rng.below(70))
    1 => (short, long)
    2 => (long, short)
    else => (200 + rng.below(1000), 200 + rng.below(1000))
  }
}

// The head may touch any edge, and the eyes may be anywhere in the face's oval, even on its rim.
fn any_guide(width: Int, height: Int, edit rng: Rng) -> Guide {
  (radius_x, radius_y) = (1 + rng.below((width - 1) / 2), 1 + rng.below((height - 1) / 2))
  center = Point {
    x: any_center(radius_x, width, edit rng),
    y: any_center(radius_y, height, edit rng),
  }

  loop {
    eyes = [
      any_eye(center, radius_x, radius_y, edit rng),
      any_eye(center, radius_x, radius_y, edit rng),
    ]
    across = (eyes[0].x - eyes[1].x).abs()
    if across > (eyes[0].y - eyes[1].y).abs() and 3 * across >= radius_x {
      return Guide { head_center: center, head_radius_x: radius_x, head_radius_y: radius_y, eyes }
    }
  }
}

fn any_center(radius: Int, side: Int, edit rng: Rng) -> Int {
  match rng.below(4) {
    0 => radius
    1 => side - 1 - radius
    else => radius + rng.below(side - 2 * radius)
  }
}

fn any_eye(center: Point, radius_x: Int, radius_y: Int, edit rng: Rng) -> Point {
  (reach_x, reach_y) = (plain.share(radius_x, 80), plain.share(radius_y, 80))
  loop {
    x = center.x - reach_x + rng.below(2 * reach_x + 1)
    y = center.y - reach_y + rng.below(2 * reach_y + 1)
    if plain.is_in_oval(x, y, center, reach_x, reach_y) { return Point { x, y } }
  }
}

// Returns a color that's on one of the levels, or just beside it.
fn any_color(levels: Levels, edit rng: Rng) -> [u8; 3] {
  centers = [
    levels.eye_glare,
    levels.face_glare,
    levels.washed_out,
    levels.blacked_out,
    levels.shadow,
  ]
  offsets = [-1, 0, 0, 1, Int(levels.color_cast), Int(levels.color_cast) + 1]
  center = centers[rng.below(centers.size)]
  var color = [center; 3]
  if rng.below(3) == 0 { return color }
  for edit channel in color { channel = u8.wrap(center + offsets[rng.below(offsets.size)]) }
  color
}

// Returns one flat color, with anything from a few other pixels to noise all over. Where there are
// few, the marking skips most of the rows and blocks.
fn any_pixels(pixels: Int, levels: Levels, edit rng: Rng) -> List<u8> {
  flat = any_color(levels, edit rng)
  var rgb = List.filled_by(3 * pixels, at => flat[at % 3])
  for _ in 0..pixels >> rng.below(14) {
    color = any_color(levels, edit rng)
    rgb.chunk(rng.below(pixels), 3).copy_from(color)
  }

  rgb
}

// Returns a color that's on the edge of the backdrop colors, or well inside it.
fn any_backdrop(edit rng: Rng) -> [u8; 3] {
  blue = max(any_level(215, edit rng), 128)
  reddest = min(Int(blue) + 12, 255)
  red = if rng.below(2) == 0 { reddest } else { rng.below(reddest + 1) }
  [u8(red), any_level(130, edit rng), blue]
}

// Returns a backdrop with stray pixels, of which there may be too many.
fn any_empty_pixels(pixels: Int, edit rng: Rng) -> List<u8> {
  flat = any_backdrop(edit rng)
  var rgb = List.filled_by(3 * pixels, at => flat[at % 3])
  for _ in 0..2 * pixels / (1 + rng.below(10)) {
    color = match rng.below(4) {
      0 => any_backdrop(edit rng)
      1 => [u8(0); 3]
      else => [
        any_level(flat[0], edit rng),
        any_level(flat[1], edit rng),
        any_level(flat[2], edit rng),
      ]
    }

    rgb.chunk(rng.below(pixels), 3).copy_from(color)
  }

  rgb
}

fn any_booth(photo: Photo, edit rng: Rng) -> EmptyBooth {
  percents = [0, 80, 100, rng.below(101)]
  allowance = any_allowance(0, edit rng)
  EmptyBooth {
    photo,
    shadow_percent: percents[rng.below(percents.size)],
    unfilled_level: any_level(6, edit rng),
    unfilled_allowance: if allowance is :up_to(share) { :up_to(share / 2) } else { :off },
  }
}

// Makes some of a shot's pixels differ by one of the levels, or just beside it, from the empty
// picture's. Those may be in another light.
fn show_backdrop(edit rgb: [u8], empty: EmptyBooth, levels: Levels, edit rng: Rng) {
  pixels = rgb.size / 3
  distances = [0, Int(empty.unfilled_level), Int(levels.color_cast)]
  light = rng.below(200)
  if rng.below(3) == 0 {
    for k in 0..rgb.size { rgb[k] = u8(min(empty.photo.rgb[k] * light / 100, 255)) }
  }

  percents = [100, empty.shadow_percent, light]
  for _ in 0..pixels >> rng.below(8) {
    at = 3 * rng.below(pixels)
    percent = percents[rng.below(percents.size)]
    for k in at..at + 3 { rgb[k] = u8(min(empty.photo.rgb[k] * percent / 100, 255)) }
    distance = distances[rng.below(distances.size)] + rng.below(2)
    edit channel = rgb[at + rng.below(3)]
    channel = u8.wrap(if rng.below(2) == 0 { channel + distance } else { channel - distance })
  }
}

// Returns the faults that were marked.
fn compare_any_shot(shot: Int, is_against_empty: Bool, edit rng: Rng) -> List<Fault> {
  limits = any_limits(edit rng)
  (width, height) = any_size(edit rng)
  guide = any_guide(width, height, edit rng)
  var rgb = any_pixels(width * height, limits.levels, edit rng)
  if not is_against_empty {
    return compare(shot, Photo.new(width, height, rgb), none, guide, limits)
  }

  empty_rgb = any_empty_pixels(width * height, edit rng)
  empty = any_booth(Photo.new(width, height, empty_rgb), edit rng)
  show_backdrop(edit rgb, empty, limits.levels, edit rng)
  refusal = plain.refusal(empty.photo, guide, limits.hair_margin)
  marked = compare(
    shot,
    Photo.new(width, height, rgb),
    empty,
    guide,
    limits,
  ) catch EmptyBoothError(e) {
    if refusal != e { fail Mismatch { shot, part: "refusal of the empty picture" } }
    return []
  }

  if refusal is not none {
    fail Mismatch { shot, part: "acceptance of the empty picture" }
  }

  marked
}

fn compare(
  shot: Int,
  photo: Photo,
  empty: EmptyBooth?,
  guide: Guide,
  limits: Limits,
) -> List<Fault> {
  counts = plain.counts(photo, guide, limits.hair_margin, limits.levels, empty)
  report = advise_either(photo, empty, guide, limits) catch NothingToCheck(e) {
    if counts.get(e.fault).tested > 0 { fail Mismatch { shot, part: "refusal" } }
    return []
  }

  if report.counts != counts { fail Mismatch { shot, part: "counts" } }
  preview = plain.preview(photo, guide, limits.hair_margin, limits.levels, report.failed, empty)
  if report.preview != preview { fail Mismatch { shot, part: "preview" } }
  report.failed
}

fn main() {
  seed = Env.args().first()?.to_int() else panic("give a number as the seed")
  var rng = random.new(seed)
  for is_against_empty in [false, true] {
    var marked = List<Fault>()
    for shot in 0..shots {
      marked.append(compare_any_shot(shot, is_against_empty, edit rng))
    }

    for fault in Fault.all {
      if fault == :unfilled and not is_against_empty { continue }
      times = marked.count(each => each == fault)
      if times == 0 { fail NeverMarked { fault } }
      Console.print("{fault.name} was marked in {times} of {shots} shots")
    }
  }
}
