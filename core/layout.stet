// Divides the picture into regions, from where the booth's guide puts the head and the eyes.

import ./photo { Side }

// A pixel, counted from 0 at the picture's top left corner.
pub data Point { x: Int, y: Int }

// The head is an upright oval, from the crown to the chin. The eyes may come in either order, so a
// mirrored picture needs no special care.
pub data Guide { head_center: Point, head_radius_x: Int, head_radius_y: Int, eyes: [Point; 2] }

pub type GuideError = head_outside_photo | eye_outside_face | eyes_in_one_column

GuideError is Shown {
  fn text(self) -> Text {
    match self {
      :head_outside_photo => "the guide's head must have a size, and lie wholly inside the photo"
      :eye_outside_face => "the guide's eyes must be inside its face"
      :eyes_in_one_column => "the guide's eyes must be side by side"
    }
  }
}

// The room that's left around the head for hair and ears, as a percentage of its radii.
pub type HairMargin = Int where 0 <= it <= 50

// A pixel that's in none of these is hair, an ear, the neck or clothing, and may be any color.
pub type Region = eyes | face | wall

// The pixels of a row, or of the whole picture, from `start` up to, but not including, `end`.
pub data Span { start: Int, end: Int } where start <= end

// Part of one row, all in one region.
pub data Run { region: Region, columns: Span }

// There's room for the largest head with the widest margin, and a fourth power still fits an Int.
type Radius = Int where 1 <= it <= 50_000
type Oval { center: Point, radius_x: Radius, radius_y: Radius }

pub type Layout {
  width: Side,
  outline: Oval,  // The head and its hair margin.
  face: Oval,
  left_eye: Oval,
  right_eye: Oval,
  hairline: Int,  // The face's first row.
  chin: Int,      // The first row with no wall, since the shoulders may begin there.
}

pub fn Layout.new(width: Side, height: Side, guide: Guide, margin: HairMargin) -> Layout
    fails GuideError {
  Guide { head_center: center, head_radius_x: radius_x, head_radius_y: radius_y, eyes } = guide
  if not fits(center.x, radius_x, width) or not fits(center.y, radius_y, height) {
    fail :head_outside_photo
  }

  // Nobody fills the guide exactly. Staying well inside it keeps white wall from counting as glare.
  head = Oval { center, radius_x, radius_y }
  face = head.scaled(80)
  if not eyes.all(eye => 0 <= eye.y < height and face.span(eye.y).has(eye.x)) {
    fail :eye_outside_face
  }

  (left, right) = if eyes[0].x < eyes[1].x { (eyes[0], eyes[1]) } else { (eyes[1], eyes[0]) }
  if left.x == right.x { fail :eyes_in_one_column }
  Layout {
    width,
    outline: head.scaled(100 + margin),
    face,
    left_eye: lens(left, right.x - left.x),
    right_eye: lens(right, right.x - left.x),
    hairline: (center.y - radius_y + min(left.y, right.y)) / 2,
    chin: center.y + radius_y,
  }
}

// Returns the runs of row `y`, from left to right. They never overlap, and any may be empty.
pub fn Layout.runs(self, y: Int) -> [Run; 7] {
  row = Span { start: 0, end: @width }
  face = if y >= @hairline { @face.span(y) } else { @face.no_span() }
  left_eye = @left_eye.span(y).within(face)
  right_eye = @right_eye.span(y).within(Span { start: left_eye.end, end: face.end })

  // Long hair hangs straight down from the widest part of the head.
  person = if y < @chin { @outline.span(min(y, @outline.center.y)).within(row) } else { row }
  [
    run(:wall, row.start, person.start),
    run(:face, face.start, left_eye.start),
    run(:eyes, left_eye.start, left_eye.end),
    run(:face, left_eye.end, right_eye.start),
    run(:eyes, right_eye.start, right_eye.end),
    run(:face, right_eye.end, face.end),
    run(:wall, person.end, row.end),
  ]
}

fn run(region: Region, start: Int, end: Int) -> Run { Run { region, columns: Span { start, end } } }

fn fits(center: Int, radius: Int, side: Side) -> Bool {
  1 <= radius < side and radius <= center < side - radius
}

// A pair of glasses has lenses of about 50 by 38 mm, for eyes that are 63 mm apart.
fn lens(eye: Point, eye_distance: Int) -> Oval {
  Oval {
    center: eye,
    radius_x: percent_of(eye_distance, 40),
    radius_y: percent_of(eye_distance, 30),
  }
}

fn percent_of(length: Int, percent: Int) -> Int { (length * percent).ceil_div(100) }

fn Oval.scaled(self, percent: Int) -> Oval {
  Oval {
    center: @center,
    radius_x: percent_of(@radius_x, percent),
    radius_y: percent_of(@radius_y, percent),
  }
}

// Returns the columns of row `y` that are inside the oval or on its edge.
fn Oval.span(self, y: Int) -> Span {
  dy = y - @center.y
  if dy.abs() > @radius_y { return @no_span() }
  height_squared = @radius_y * @radius_y
  reach = (@radius_x * @radius_x * (height_squared - dy * dy) / height_squared).isqrt()
  Span { start: @center.x - reach, end: @center.x + reach + 1 }
}

// An empty span still has a place, which keeps a row's runs in order.
fn Oval.no_span(self) -> Span { Span { start: @center.x, end: @center.x } }

pub fn Span.size(self) -> Int { @end - @start }

pub fn Span.shifted(self, offset: Int) -> Span {
  Span { start: @start + offset, end: @end + offset }
}

fn Span.has(self, x: Int) -> Bool { @start <= x < @end }

pub fn Span.within(self, outer: Span) -> Span {
  Span { start: @start.clamp(outer.start, outer.end), end: @end.clamp(outer.start, outer.end) }
}
