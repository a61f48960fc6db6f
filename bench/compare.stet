// Compares an optimized build with the plain version, under limits and guides of every kind. The
// argument is a seed, so that each run can try other shots.

import random { Rng }
import retake {
  Allowance, Allowances, Fault, Guide, Levels, Limits, NothingToCheck, PerMille, Photo, Point,
}
import ../test/plain

const shots = 150

data Mismatch { shot: Int, part: Text }
data NeverMarked { fault: Fault }

// The ends of the range, and its middle, are where a signed or a wrapping instruction would differ.
fn any_level(usual: u8, edit rng: Rng) -> u8 {
  edges: [u8; 6] = [0, 1, 127, 128, 254, 255]
  match rng.below(3) {
    0 => usual
    1 => edges[rng.below(edges.size)]
    else => u8(rng.below(256))
  }
}

fn any_allowance(least: Int, edit rng: Rng) -> Allowance<PerMille> {
  match rng.below(4) {
    0 => :off
    1 => :up_to(least + rng.below(1001 - least))
    else => :up_to(least)
  }
}

fn any_limits(edit rng: Rng) -> Limits {
  usual = Levels {}
  Limits {
    levels: Levels {
      eye_glare: any_level(usual.eye_glare, edit rng),
      face_glare: any_level(usual.face_glare, edit rng),
      washed_out: any_level(usual.washed_out, edit rng),
      blacked_out: u8(rng.below(16)),
      shadow: any_level(usual.shadow, edit rng),
      color_cast: any_level(usual.color_cast, edit rng),
    },
    allowances: Allowances {
      eye_glare: any_allowance(0, edit rng),
      face_glare: any_allowance(0, edit rng),
      washed_out: any_allowance(0, edit rng),
      blacked_out: if any_allowance(50, edit rng) is :up_to(share) { :up_to(share) } else { :off },
      shadow: any_allowance(0, edit rng),
      color_cast: any_allowance(0, edit rng),
    },
    hair_margin: 25 + rng.below(26),
  }
}

// A picture needs over 65,536 pixels for a second band, and about 790,000 for all twelve.
fn any_size(edit rng: Rng) -> (Int, Int) {
  (short, long) = (3 + rng.below(70), 3 + rng.below(20_000))
  match rng.below(6) {
    0 => (short, 3 + rng.below(70))
    1 => (short, long)
    2 => (long, short)
    else => (200 + rng.below(1000), 200 + rng.below(1000))
  }
}

// The head may touch any edge, and the eyes may be anywhere in the face's oval, even on its rim.
fn any_guide(width: Int, height: Int, edit rng: Rng) -> Guide {
  (radius_x, radius_y) = (1 + rng.below((width - 1) / 2), 1 + rng.below((height - 1) / 2))
  center = Point {
    x: any_center(radius_x, width, edit rng),
    y: any_center(radius_y, height, edit rng),
  }

  loop {
    eyes = [
      any_eye(center, radius_x, radius_y, edit rng),
      any_eye(center, radius_x, radius_y, edit rng),
    ]
    if eyes[0].x != eyes[1].x {
      return Guide { head_center: center, head_radius_x: radius_x, head_radius_y: radius_y, eyes }
    }
  }
}

fn any_center(radius: Int, side: Int, edit rng: Rng) -> Int {
  match rng.below(4) {
    0 => radius
    1 => side - 1 - radius
    else => radius + rng.below(side - 2 * radius)
  }
}

fn any_eye(center: Point, radius_x: Int, radius_y: Int, edit rng: Rng) -> Point {
  (reach_x, reach_y) = (plain.share(radius_x, 80), plain.share(radius_y, 80))
  loop {
    x = center.x - reach_x + rng.below(2 * reach_x + 1)
    y = center.y - reach_y + rng.below(2 * reach_y + 1)
    if plain.is_in_oval(x, y, center, reach_x, reach_y) { return Point { x, y } }
  }
}

// Returns a color that's on one of the levels, or just beside it.
fn any_color(levels: Levels, edit rng: Rng) -> [u8; 3] {
  centers = [
    levels.eye_glare,
    levels.face_glare,
    levels.washed_out,
    levels.blacked_out,
    levels.shadow,
  ]
  offsets = [-1, 0, 0, 1, Int(levels.color_cast), Int(levels.color_cast) + 1]
  center = centers[rng.below(centers.size)]
  var color = [center; 3]
  if rng.below(3) == 0 { return color }
  for edit channel in color { channel = u8.wrap(center + offsets[rng.below(offsets.size)]) }
  color
}

// Returns one flat color, with anything from a few other pixels to noise all over. Where there are
// few, the marking skips most of the rows and blocks.
fn any_pixels(pixels: Int, levels: Levels, edit rng: Rng) -> List<u8> {
  flat = any_color(levels, edit rng)
  var rgb = List.filled_by(3 * pixels, at => flat[at % 3])
  for _ in 0..pixels >> rng.below(14) {
    color = any_color(levels, edit rng)
    rgb.chunk(rng.below(pixels), 3).copy_from(color)
  }

  rgb
}

// Returns the faults that were marked.
fn compare_any_shot(shot: Int, edit rng: Rng) -> List<Fault> {
  limits = any_limits(edit rng)
  (width, height) = any_size(edit rng)
  guide = any_guide(width, height, edit rng)
  rgb = any_pixels(width * height, limits.levels, edit rng)
  photo = Photo.new(width, height, rgb)

  counts = plain.counts(photo, guide, limits.hair_margin, limits.levels)
  report = retake.advise(photo, guide, limits) catch NothingToCheck(e) {
    if counts.get(e.fault).tested > 0 { fail Mismatch { shot, part: "refusal" } }
    return []
  }

  if report.counts != counts { fail Mismatch { shot, part: "counts" } }
  preview = plain.preview(photo, guide, limits.hair_margin, limits.levels, report.failed)
  if report.preview != preview { fail Mismatch { shot, part: "preview" } }
  report.failed
}

fn main() {
  seed = Env.args().first()?.to_int() else panic("give a number as the seed")
  var rng = random.new(seed), marked = List<Fault>()
  for shot in 0..shots { marked.append(compare_any_shot(shot, edit rng)) }
  for fault in Fault.all {
    if fault == :unfilled { continue }
    times = marked.count(each => each == fault)
    if times == 0 { fail NeverMarked { fault } }
    Console.print("{fault.name} was marked in {times} of {shots} shots")
  }
}
