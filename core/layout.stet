// Divides the picture into regions, from where the booth's guide puts the head and the eyes.

import ./photo { Side, max_pixels, max_side }
import ./proofs/ovals
import ./rules

part proofs/layout

// A pixel, counted from 0 at the picture's top left corner.
pub data Point { x: Int, y: Int }

// The head is an upright oval, from the crown to the chin. The eyes may come in either order, so a
// mirrored picture needs no special care.
pub data Guide { head_center: Point, head_radius_x: Int, head_radius_y: Int, eyes: [Point; 2] }

pub type GuideError = head_outside_photo | eye_outside_face | eyes_in_one_column

GuideError is Shown {
  fn text(self) -> Text {
    match self {
      :head_outside_photo => "the guide's head must have a size, and lie wholly inside the photo"
      :eye_outside_face => "the guide's eyes must be inside its face"
      :eyes_in_one_column => "the guide's eyes must be side by side"
    }
  }
}

// The room that's left around the head for hair and ears, as a percentage of its radii. The
// operator can't leave less than 25%, or dark ears would be counted as shadow on the wall.
pub type HairMargin = Int where 25 <= it <= 50

// A pixel that's in none of these is hair, an ear, the neck or clothing, and may be any color.
pub type Region = eyes | face | wall

pub const region_count = Region.all.size

// Passes `visit` the region as a literal. It's only for speed: each region gets its own machine
// code, which has just that region's tests.
pub inline fn specialize_by_region(region: Region, visit: fn(Region)) {
  match region {
    :eyes => visit(:eyes)
    :face => visit(:face)
    :wall => visit(:wall)
  }
}

// The pixels of a row, or of the whole picture, from `start` up to, but not including, `end`.
pub data Span { start: Int, end: Int } where start <= end

// Part of one row, all in one region.
pub data Run { region: Region, pixels: Span } where 0 <= pixels.start and pixels.end <= max_pixels

// A row crosses the wall, the face, an eye, the face, the other eye, the face and the wall.
pub const runs_per_row = 7

// There's room for the largest head with the widest margin, and a fourth power still fits an Int.
type Radius = Int where 1 <= it <= 50_000

type Oval { center: Point, radius_x: Radius, radius_y: Radius }
  where 0 <= center.x < max_side and 0 <= center.y < max_side

pub type Layout {
  pub readonly width: Side,
  pub readonly height: Side,
  outline: Oval,  // The head and its hair margin.
  face: Oval,
  left_eye: Oval,
  right_eye: Oval,
  hairline: Int,  // The face's first row.
  chin: Int,      // The first row with no wall, since the shoulders may begin there.
}
  claim @outline.center == @face.center
  claim @face.radius_x <= @outline.radius_x and @face.radius_y <= @outline.radius_y
  claim @face.radius_x <= @face.center.x < @width - @face.radius_x
  claim @left_eye.center.x <= @right_eye.center.x - @right_eye.radius_x

pub fn Layout.new(width: Side, height: Side, guide: Guide, margin: HairMargin) -> Layout
    fails GuideError {
  claim succeeds == rules.is_valid(guide, width, height)
  claim if succeeds { result.width == width and result.height == height }
  claim if succeeds {
    result.all_regions() == rules.regions(width, height, guide, margin)
  }

  Guide { head_center: center, head_radius_x: radius_x, head_radius_y: radius_y, eyes } = guide
  if not fits(center.x, radius_x, width) or not fits(center.y, radius_y, height) {
    fail :head_outside_photo
  }

  // Nobody fills the guide exactly. Staying well inside it keeps white wall from counting as glare.
  head = Oval { center, radius_x, radius_y }
  face = head.scaled(80)
  proof {
    face.is_within_radii(eyes[0].x, eyes[0].y)
    face.is_within_radii(eyes[1].x, eyes[1].y)
  }

  if not eyes.all(eye => 0 <= eye.y < height and face.span(eye.y).has(eye.x)) {
    fail :eye_outside_face
  }

  (left, right) = if eyes[0].x < eyes[1].x { (eyes[0], eyes[1]) } else { (eyes[1], eyes[0]) }
  across = right.x - left.x
  if across <= (right.y - left.y).abs() or 3 * across < radius_x { fail :eyes_in_one_column }
  layout = Layout {
    width,
    height,
    outline: head.scaled(100 + margin),
    face,
    left_eye: lens(left, across),
    right_eye: lens(right, across),
    hairline: (center.y - radius_y + min(left.y, right.y)) / 2,
    chin: center.y + radius_y,
  }

  prove every i in 0..width * height {
    layout.all_regions()[i] == rules.regions(width, height, guide, margin)[i]
  } by {
    layout.follows_the_rules(guide, margin, i % width, i / width)
  }

  layout
}

// Returns the runs of row `y`, from left to right. They never overlap, and any may be empty.
pub fn Layout.runs(self, y: Int) -> [Run; runs_per_row] {
  require 0 <= y < @height
  claim are_runs_from(0, result, @row_regions(y)) and result[runs_per_row - 1].pixels.end == @width

  row = Span { start: 0, end: @width }
  face = if y >= @hairline { @face.span(y) } else { @face.no_span() }
  left_eye = @left_eye.span(y).within(face)
  right_eye = @right_eye.span(y).within(Span { start: left_eye.end, end: face.end })

  // Long hair hangs straight down from the widest part of the head.
  person = if y < @chin { @outline.span(min(y, @outline.center.y)).within(row) } else { row }

  // The face lies between the wall's two runs.
  prove person.start <= face.start and face.end <= person.end by {
    @outline_has_face(face.start, y)
  }

  [
    run(:wall, row.start, person.start),
    run(:face, face.start, left_eye.start),
    run(:eyes, left_eye.start, left_eye.end),
    run(:face, left_eye.end, right_eye.start),
    run(:eyes, right_eye.start, right_eye.end),
    run(:face, right_eye.end, face.end),
    run(:wall, person.end, row.end),
  ]
}

fn run(region: Region, start: Int, end: Int) -> Run {
  require 0 <= start <= end <= max_side

  Run { region, pixels: Span { start, end } }
}

fn fits(center: Int, radius: Int, side: Side) -> Bool {
  1 <= radius < side and radius <= center < side - radius
}

// A pair of glasses has lenses of about 50 by 38 mm, for eyes that are 63 mm apart.
fn lens(eye: Point, eye_distance: Side) -> Oval {
  require 0 <= eye.x < max_side, 0 <= eye.y < max_side

  Oval {
    center: eye,
    radius_x: percent_of(eye_distance, 40),
    radius_y: percent_of(eye_distance, 30),
  }
}

fn percent_of(length: Int, percent: Int) -> Int {
  require 0 <= length <= max_side, 0 <= percent <= 150
  claim result == rules.share(length, percent)

  (length * percent).ceil_div(100)
}

fn Oval.scaled(self, percent: Int) -> Oval {
  require 1 <= percent <= 150, 2 * @radius_x < max_side, 2 * @radius_y < max_side

  Oval {
    center: @center,
    radius_x: percent_of(@radius_x, percent),
    radius_y: percent_of(@radius_y, percent),
  }
}

// Returns the columns of row `y` that are inside the oval or on its edge.
fn Oval.span(self, y: Int) -> Span {
  require 0 <= y < max_side
  claim @center.x - @radius_x
    <= result.start
    <= @center.x
    <= result.end
    <= @center.x + @radius_x + 1
  claim result.start == result.end or @center.x < result.end
  claim every x in 0..max_side { (result.start <= x < result.end) == @has(x, y) }

  dy = y - @center.y
  if dy.abs() > @radius_y {
    prove every x in 0..max_side { not @has(x, y) } by {
      ovals.is_within_radii(x, y, @center, @radius_x, @radius_y)
    }

    return @no_span()
  }

  proof ovals.reach_is_within_radius(dy, @radius_x, @radius_y)
  height_squared = @radius_y * @radius_y
  reach = (@radius_x * @radius_x * (height_squared - dy * dy) / height_squared).isqrt()
  prove every x in 0..max_side { @has(x, y) == (-reach <= x - @center.x <= reach) } by {
    ovals.row_ends_at_reach(x, y, @center, @radius_x, @radius_y, reach)
  }

  Span { start: @center.x - reach, end: @center.x + reach + 1 }
}

// An empty span still has a place, which keeps a row's runs in order.
fn Oval.no_span(self) -> Span { Span { start: @center.x, end: @center.x } }

pub fn Span.size(self) -> Int {
  require @start >= 0

  @end - @start
}

pub fn Span.shifted(self, offset: Int) -> Span {
  require 0 <= @start, @end <= max_pixels, -max_pixels <= offset <= max_pixels

  Span { start: @start + offset, end: @end + offset }
}

fn Span.has(self, x: Int) -> Bool { @start <= x < @end }

pub fn Span.within(self, outer: Span) -> Span {
  Span { start: @start.clamp(outer.start, outer.end), end: @end.clamp(outer.start, outer.end) }
}
