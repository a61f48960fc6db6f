// States what the package should find, one pixel at a time, for the claims to use. It's never run,
// and it calls none of the package's code, so that a slip there can't change the rules too.

import ./empty_booth { EmptyBooth }
import ./faults { Color, Fault, Levels }
import ./judge { Comparison }
import ./layout { Guide, Point, Region }
import ./light { Light }
import ./photo { Photo }
import ./scan { Counts, Tally, Totals }

// A percentage of a length, rounded up.
pub spec fn share(length: Int, percent: Int) -> Int { (length * percent + 99) / 100 }

pub spec fn is_in_oval(x: Int, y: Int, center: Point, radius_x: Int, radius_y: Int) -> Bool {
  opaque
  across = (x - center.x) * radius_y
  down = (y - center.y) * radius_x
  edge = radius_x * radius_y
  across * across + down * down <= edge * edge
}

// Whether a pixel is in the head's oval, when that's scaled to `percent` of its size.
pub spec fn is_in_head(x: Int, y: Int, guide: Guide, percent: Int) -> Bool {
  radius_x = share(guide.head_radius_x, percent)
  radius_y = share(guide.head_radius_y, percent)
  is_in_oval(x, y, guide.head_center, radius_x, radius_y)
}

pub spec fn is_in_lens(x: Int, y: Int, guide: Guide, eye: Point) -> Bool {
  apart = max(guide.eyes[0].x, guide.eyes[1].x) - min(guide.eyes[0].x, guide.eyes[1].x)
  is_in_oval(x, y, eye, share(apart, 40), share(apart, 30))
}

// The head is wholly in the picture, and the eyes are side by side in the face.
pub spec fn is_valid(guide: Guide, width: Int, height: Int) -> Bool {
  Guide { head_center: center, head_radius_x: radius_x, head_radius_y: radius_y, eyes } = guide
  radius_x >= 1
    and center.x - radius_x >= 0
    and center.x + radius_x < width
    and radius_y >= 1
    and center.y - radius_y >= 0
    and center.y + radius_y < height
    and is_in_head(eyes[0].x, eyes[0].y, guide, 80)
    and is_in_head(eyes[1].x, eyes[1].y, guide, 80)
    and (eyes[0].x - eyes[1].x).abs() > (eyes[0].y - eyes[1].y).abs()
    and (eyes[0].x - eyes[1].x).abs() * 3 >= radius_x
}

pub spec fn region_at(x: Int, y: Int, guide: Guide, margin: Int) -> Region? {
  crown = guide.head_center.y - guide.head_radius_y
  chin = guide.head_center.y + guide.head_radius_y
  hairline = (crown + min(guide.eyes[0].y, guide.eyes[1].y)) / 2
  if y >= hairline and is_in_head(x, y, guide, 80) {
    is_eye = is_in_lens(x, y, guide, guide.eyes[0]) or is_in_lens(x, y, guide, guide.eyes[1])
    return if is_eye { :eyes } else { :face }
  }

  reach = share(guide.head_radius_x, 100 + margin)
  is_below_ears = y >= guide.head_center.y and -reach <= x - guide.head_center.x <= reach
  if y >= chin or is_below_ears or is_in_head(x, y, guide, 100 + margin) { return none }
  :wall
}

// Each pixel's region. Pixels are numbered along each row, from the top row down.
pub spec fn regions(width: Int, height: Int, guide: Guide, margin: Int) -> List<Region?> {
  opaque

  require width >= 1, height >= 1
  claim result.size == width * height
  claim every i in 0..result.size { result[i] == region_at(i % width, i / width, guide, margin) }

  range_list(0, width * height).map(i => region_at(i % width, i / width, guide, margin))
}

// Any pixels that are past the end are black.
pub spec fn color_at(rgb: [u8], pixel: Int) -> Color {
  Color {
    red: byte_at(rgb, 3 * pixel),
    green: byte_at(rgb, 3 * pixel + 1),
    blue: byte_at(rgb, 3 * pixel + 2),
  }
}

pub spec fn byte_at(rgb: [u8], at: Int) -> u8 {
  if 0 <= at < rgb.size { rgb[at] } else { 0 }
}

pub spec fn region_tested_for(fault: Fault) -> Region {
  match fault {
    :eye_glare => :eyes
    :face_glare | :washed_out | :blacked_out | :unfilled => :face
    :shadow | :color_cast => :wall
  }
}

// What a pixel is judged by. There's a comparison only if there's an empty picture.
pub data Criteria { levels: Levels = Levels {}, comparison: Comparison? = none }

// Whether a pixel of this color has `fault`, if it's tested for it. `behind` is the same pixel of
// the empty picture.
pub spec fn shows(color: Color, behind: Color, fault: Fault, criteria: Criteria) -> Bool {
  opaque
  levels = criteria.levels
  (red, green, blue) = (Int(color.red), Int(color.green), Int(color.blue))
  match fault {
    :eye_glare => red >= levels.eye_glare and green >= levels.eye_glare and blue >= levels.eye_glare
    :face_glare =>
      red >= levels.face_glare and green >= levels.face_glare and blue >= levels.face_glare
    :washed_out =>
      red >= levels.washed_out or green >= levels.washed_out or blue >= levels.washed_out
    :blacked_out =>
      red <= levels.blacked_out and green <= levels.blacked_out and blue <= levels.blacked_out
    :shadow => if criteria.comparison is some(comparison) {
      is_shaded(color, behind, comparison.shadow_percent)
    } else {
      red < levels.shadow and green < levels.shadow and blue < levels.shadow
    }
    :color_cast => if criteria.comparison is not none {
      differs_when_scaled(color, behind, levels.color_cast)
    } else {
      differ(red, green, levels.color_cast)
        or differ(red, blue, levels.color_cast)
        or differ(green, blue, levels.color_cast)
    }
    :unfilled => criteria.comparison is some(comparison)
      and is_unfilled(color, behind, comparison.unfilled_level, comparison.light)
  }
}

pub spec fn is_unfilled(color: Color, behind: Color, level: Int, light: Int) -> Bool {
  if is_backdrop(color) {
    is_alike(color, behind, level) or is_alike_in(light, color, behind, level)
  } else {
    is_backdrop_in(light, color) and is_alike_in(light, color, behind, min(level, 6))
  }
}

pub spec fn is_alike(color: Color, behind: Color, level: Int) -> Bool {
  not differ(color.red, behind.red, level)
    and not differ(color.green, behind.green, level)
    and not differ(color.blue, behind.blue, level)
}

// Light is in millionths. Each channel is within `level` of the empty pixel's, once that's been
// multiplied by the light, and rounded either way.
pub spec fn is_alike_in(light: Int, color: Color, behind: Color, level: Int) -> Bool {
  most = level * 1_000_000 + 999_999
  not differ(color.red * 1_000_000, behind.red * light, most)
    and not differ(color.green * 1_000_000, behind.green * light, most)
    and not differ(color.blue * 1_000_000, behind.blue * light, most)
}

// The 128 and the 12 of a backdrop color are multiplied by the light, and rounded outward. The blue
// also has to be at least 102, however dim the light is.
pub spec fn is_backdrop_in(light: Int, color: Color) -> Bool {
  color.blue >= 102
    and (color.blue + 1) * 1_000_000 > 128 * light
    and (color.red - color.blue - 1) * 1_000_000 < 12 * light
}

// The color is a backdrop color, or can't be told from what the light has made of one.
pub spec fn may_be_backdrop(color: Color, behind: Color, criteria: Criteria) -> Bool {
  criteria.comparison is some(comparison)
    and (is_backdrop(color)
      or (is_backdrop_in(comparison.light, color)
        and is_alike_in(comparison.light, color, behind, 6)))
}

pub spec fn is_backdrop(color: Color) -> Bool { color.blue >= 128 and color.red <= color.blue + 12 }

spec fn differ(a: Int, b: Int, most: Int) -> Bool { a - b > most or b - a > most }

pub spec fn brightest(color: Color) -> Int { max(max(color.red, color.green), color.blue) }

pub spec fn is_shaded(color: Color, behind: Color, percent: Int) -> Bool {
  brightest(color) * 100 < brightest(behind) * percent
}

// Each channel of `behind` is scaled by `to / from`. Every term is multiplied by `from`, to keep
// the numbers whole.
spec fn differs_when_scaled(color: Color, behind: Color, most: Int) -> Bool {
  (from, to) = (brightest(behind), brightest(color))
  from > 0
    and (differ(behind.red * to, color.red * from, most * from)
      or differ(behind.green * to, color.green * from, most * from)
      or differ(behind.blue * to, color.blue * from, most * from))
}

// All that decides a shot's light.
pub spec data Walls { regions: List<Region?>, rgb: List<u8>, empty: List<u8>, shadow_percent: Int }

// The pixel is wall, is a backdrop color in the empty picture, and has no shadow in the shot.
pub spec fn Walls.is_measured(self, pixel: Int) -> Bool {
  0 <= pixel < @regions.size
    and @regions[pixel] == :wall
    and is_backdrop(color_at(@empty, pixel))
    and not is_shaded(color_at(@rgb, pixel), color_at(@empty, pixel), @shadow_percent)
}

// What a pixel adds to the brightness of `picture`, which is the shot or the empty picture.
pub spec fn Walls.part(self, picture: [u8], pixel: Int) -> Int {
  if @is_measured(pixel) { brightest(color_at(picture, pixel)) } else { 0 }
}

// What its first `pixels` pixels add up to.
pub spec fn Walls.total(self, picture: [u8], pixels: Int) -> Int {
  opaque

  claim 0 <= result <= 255 * max(pixels, 0)

  if pixels <= 0 { 0 } else { @total(picture, pixels - 1) + @part(picture, pixels - 1) }
}

pub spec fn Walls.light(self) -> Light {
  (shot, empty) = (@total(@rgb, @regions.size), @total(@empty, @regions.size))
  proof @has_under_twice_the_light(@regions.size)
  if empty == 0 { 1_000_000 } else { shot * 1_000_000 / empty }
}

pub proof fn Walls.has_under_twice_the_light(self, pixels: Int) {
  claim @total(@rgb, pixels) * 128 <= @total(@empty, pixels) * 255
}

pub spec fn walls(photo: Photo, guide: Guide, margin: Int, empty: EmptyBooth) -> Walls {
  Walls {
    regions: regions(photo.width, photo.height, guide, margin),
    rgb: photo.rgb,
    empty: empty.photo.rgb,
    shadow_percent: empty.shadow_percent,
  }
}

// All that decides which faults a picture's colors show, whatever their regions. With no empty
// picture, `empty` has no bytes.
pub spec data View { rgb: List<u8>, empty: List<u8>, criteria: Criteria }

// With no empty picture, no pixel is tested for `unfilled`.
pub spec fn View.can_test(self, fault: Fault) -> Bool {
  fault != :unfilled or @criteria.comparison is not none
}

pub spec fn View.shows(self, pixel: Int, fault: Fault) -> Bool {
  shows(color_at(@rgb, pixel), color_at(@empty, pixel), fault, @criteria)
}

pub spec fn View.may_be_backdrop(self, pixel: Int) -> Bool {
  may_be_backdrop(color_at(@rgb, pixel), color_at(@empty, pixel), @criteria)
}

// There's an empty picture, and this pixel of it isn't a backdrop color.
pub spec fn View.is_off_color(self, pixel: Int) -> Bool {
  @criteria.comparison is not none and not is_backdrop(color_at(@empty, pixel))
}

// All that decides which faults a picture's pixels have.
pub spec data Scene { regions: List<Region?>, view: View }

pub spec fn scene(
  photo: Photo,
  guide: Guide,
  margin: Int,
  levels: Levels,
  empty: EmptyBooth?,
) -> Scene {
  view = if empty is some(booth) {
    comparison = Comparison {
      shadow_percent: booth.shadow_percent,
      unfilled_level: booth.unfilled_level,
      light: walls(photo, guide, margin, booth).light(),
    }

    View { rgb: photo.rgb, empty: booth.photo.rgb, criteria: Criteria { levels, comparison } }
  } else {
    View { rgb: photo.rgb, empty: [], criteria: Criteria { levels, comparison: none } }
  }

  Scene { regions: regions(photo.width, photo.height, guide, margin), view }
}

pub spec fn Scene.size(self) -> Int { @regions.size }

pub spec fn Scene.is_tested(self, pixel: Int, fault: Fault) -> Bool {
  0 <= pixel < @size() and @regions[pixel] == region_tested_for(fault) and @view.can_test(fault)
}

pub spec fn Scene.is_faulty(self, pixel: Int, fault: Fault) -> Bool {
  @is_tested(pixel, fault) and @view.shows(pixel, fault)
}

// How many of the first `pixels` pixels are tested for a fault.
pub spec fn Scene.tested(self, fault: Fault, pixels: Int) -> Int {
  opaque

  claim 0 <= result <= max(pixels, 0)

  if pixels <= 0 {
    0
  } else {
    @tested(fault, pixels - 1) + Int(@is_tested(pixels - 1, fault))
  }
}

// How many of the first `pixels` pixels have a fault.
pub spec fn Scene.faulty(self, fault: Fault, pixels: Int) -> Int {
  opaque

  claim 0 <= result <= @tested(fault, pixels)

  if pixels <= 0 {
    0
  } else {
    @faulty(fault, pixels - 1) + Int(@is_faulty(pixels - 1, fault))
  }
}

// This reads the field, where code would call `Counts.get`. A claim that calls ordinary code is
// only proved if that code returns, and a booth's `must not panic` can't rely on such a claim.
pub spec fn tally_of(counts: Counts, fault: Fault) -> Tally { counts.tallies[Int(fault)] }

// Whether `counts` are exactly those of the first `pixels` pixels.
pub spec fn Scene.has_counts(self, counts: Counts, pixels: Int) -> Bool {
  every fault: Fault {
    tally_of(counts, fault).tested == @tested(fault, pixels)
      and tally_of(counts, fault).faulty == @faulty(fault, pixels)
  }
}

// How many of the first `pixels` pixels are in a region, and off color in the empty picture.
pub spec fn Scene.off_color(self, region: Region, pixels: Int) -> Int {
  opaque

  claim 0 <= result <= max(pixels, 0)

  if pixels <= 0 { return 0 }
  last = pixels - 1
  @off_color(region, last)
    + Int(last < @size() and @regions[last] == region and @view.is_off_color(last))
}

pub spec fn Scene.has_totals(self, totals: Totals, pixels: Int) -> Bool {
  @has_counts(totals.counts, pixels)
    and every region: Region { totals.off_color[Int(region)] == @off_color(region, pixels) }
}

// Over 25% of the pixels that are tested for `fault` aren't a backdrop color in the empty picture.
pub spec fn Scene.lacks_backdrop_for(self, fault: Fault) -> Bool {
  @off_color(region_tested_for(fault), @size()) * 100 > @tested(fault, @size()) * 25
}

pub spec fn mark_of(fault: Fault) -> Color {
  match fault {
    :eye_glare => Color { red: 255, green: 0, blue: 0 }
    :face_glare => Color { red: 255, green: 0, blue: 255 }
    :washed_out => Color { red: 255, green: 128, blue: 0 }
    :blacked_out => Color { red: 0, green: 200, blue: 0 }
    :shadow => Color { red: 0, green: 96, blue: 255 }
    :color_cast => Color { red: 128, green: 0, blue: 255 }
    :unfilled => Color { red: 255, green: 220, blue: 0 }
  }
}

// A pixel gets the mark of the last of its faults that's marked, or else keeps its color.
pub spec fn Scene.preview_color(self, pixel: Int, marked: [Fault]) -> Color {
  opaque
  var color = color_at(@view.rgb, pixel)
  for fault in Fault.all {
    if marked.has(fault) and @is_faulty(pixel, fault) { color = mark_of(fault) }
  }

  color
}

pub spec fn Scene.has_preview(self, preview: [u8], marked: [Fault]) -> Bool {
  preview.size == @view.rgb.size
    and every pixel in 0..@size() { color_at(preview, pixel) == @preview_color(pixel, marked) }
}

// The faults are in the order of `Fault`, and none is listed twice.
pub spec fn is_in_order(faults: [Fault]) -> Bool {
  every j in 0..faults.size {
    every i in 0..j { Int(faults[i]) < Int(faults[j]) }
  }
}
