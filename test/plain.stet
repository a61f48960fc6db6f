// The plain version, which looks at one pixel at a time. It shares the package's types and none of
// its code, so that one slip can't change both. Its claims tie it to the same rules as the package,
// which is how proved.stet shows that the two agree.

import ../core/empty_booth { EmptyBooth, EmptyBoothError }
import ../core/faults { Color, Fault, Levels }
import ../core/judge { Comparison }
import ../core/layout { Guide, Point, Region }
import ../core/light { Light }
import ../core/photo { Photo }
import ../core/rules { Criteria }
import ../core/scan { Counts }

pub fn share(length: Int, percent: Int) -> Int { (length * percent + 99) / 100 }

pub fn is_in_oval(x: Int, y: Int, center: Point, radius_x: Int, radius_y: Int) -> Bool {
  claim result == rules.is_in_oval(x, y, center, radius_x, radius_y)

  across = i128(x - center.x) * radius_y
  down = i128(y - center.y) * radius_x
  edge = i128(radius_x) * radius_y
  across * across + down * down <= edge * edge
}

fn is_in_head(x: Int, y: Int, guide: Guide, percent: Int) -> Bool {
  radius_x = share(guide.head_radius_x, percent)
  radius_y = share(guide.head_radius_y, percent)
  is_in_oval(x, y, guide.head_center, radius_x, radius_y)
}

pub fn region_at(x: Int, y: Int, guide: Guide, hair_margin: Int) -> Region? {
  claim result == rules.region_at(x, y, guide, hair_margin)

  crown = guide.head_center.y - guide.head_radius_y
  chin = guide.head_center.y + guide.head_radius_y
  hairline = (crown + min(guide.eyes[0].y, guide.eyes[1].y)) / 2
  if y >= hairline and is_in_head(x, y, guide, 80) {
    apart = (guide.eyes[0].x - guide.eyes[1].x).abs()
    is_eye = guide.eyes.any(eye => is_in_oval(x, y, eye, share(apart, 40), share(apart, 30)))
    return if is_eye { :eyes } else { :face }
  }

  is_below_ears = y >= guide.head_center.y
    and (x - guide.head_center.x).abs() <= share(guide.head_radius_x, 100 + hair_margin)
  if y >= chin or is_below_ears or is_in_head(x, y, guide, 100 + hair_margin) { return none }
  :wall
}

// `behind` is the same pixel of the empty picture.
pub fn is_faulty(
  color: Color,
  behind: Color,
  region: Region?,
  fault: Fault,
  criteria: Criteria,
) -> Bool {
  claim result
    == (region == rules.region_tested_for(fault) and rules.shows(color, behind, fault, criteria))

  levels = criteria.levels
  (channels, empty) = (channels_of(color), channels_of(behind))
  if criteria.comparison is some(comparison) and region == :wall {
    (brightest, empty_brightest) = (largest(channels), largest(empty))
    if empty_brightest == 0 { return false }
    if fault == :shadow {
      return 100 * brightest < comparison.shadow_percent * empty_brightest
    }

    // A scaled channel is a fraction, so both sides are multiplied by its denominator.
    return fault == :color_cast
      and [0, 1, 2].any(
        c => (empty[c] * brightest - channels[c] * empty_brightest).abs()
          > levels.color_cast * empty_brightest
      )
  }

  match fault {
    :eye_glare => region == :eyes and channels.all(c => c >= levels.eye_glare)
    :face_glare => region == :face and channels.all(c => c >= levels.face_glare)
    :washed_out => region == :face and channels.any(c => c >= levels.washed_out)
    :blacked_out => region == :face and channels.all(c => c <= levels.blacked_out)
    :shadow => region == :wall and channels.all(c => c < levels.shadow)
    :color_cast =>
      region == :wall and channels.any(a => channels.any(b => a - b > levels.color_cast))
    :unfilled => region == :face
      and criteria.comparison is some(comparison)
      and is_unfilled(color, behind, comparison)
  }
}

const million = 1_000_000

fn is_unfilled(color: Color, behind: Color, comparison: Comparison) -> Bool {
  if color.blue < 102 { return false }

  (level, light) = (Int(comparison.unfilled_level), comparison.light)
  if is_backdrop(color) {
    return matches(color, behind, million, level) or matches(color, behind, light, level)
  }

  color.blue >= 128 * light / million
    and Int(color.red) - color.blue <= (12 * light).ceil_div(million)
    and matches(color, behind, light, min(level, 6))
}

// Each channel is within `level` of the empty pixel's in that light, rounded down or up.
fn matches(color: Color, behind: Color, light: Light, level: Int) -> Bool {
  (channels, empty) = (channels_of(color), channels_of(behind))
  [0, 1, 2].all(c => {
    relit = empty[c] * light
    relit / million - level <= channels[c] <= relit.ceil_div(million) + level
  })
}

fn channels_of(color: Color) -> [Int; 3] { [Int(color.red), Int(color.green), Int(color.blue)] }

pub fn is_backdrop(color: Color) -> Bool { color.blue >= 128 and Int(color.red) - color.blue <= 12 }

fn largest(channels: [Int; 3]) -> Int { max(channels[0], max(channels[1], channels[2])) }

pub fn color_at(photo: Photo, x: Int, y: Int) -> Color {
  claim result == rules.color_at(photo.rgb, y * photo.width + x)

  at = (y * photo.width + x) * 3
  Color { red: photo.rgb[at], green: photo.rgb[at + 1], blue: photo.rgb[at + 2] }
}

// Without an empty picture, no rule looks at this.
fn color_behind(empty: EmptyBooth?, x: Int, y: Int) -> Color {
  if empty is some(booth) {
    color_at(booth.photo, x, y)
  } else {
    Color { red: 0, green: 0, blue: 0 }
  }
}

pub fn light_of(photo: Photo, guide: Guide, hair_margin: Int, empty: EmptyBooth) -> Light {
  spec walls = rules.walls(photo, guide, hair_margin, empty)
  require empty.photo.width == photo.width
  claim result == walls.light()

  var in_shot = 0, in_empty = 0
  for y in 0..photo.height {
    for x in 0..photo.width {
      spec pixel = y * photo.width + x

      // The totals are those of the pixels before this one.
      invariant in_shot == walls.total(walls.rgb, pixel)
      invariant in_empty == walls.total(walls.empty, pixel)

      region = region_at(x, y, guide, hair_margin)
      prove pixel < walls.regions.size and region == walls.regions[pixel]

      if region != :wall { continue }
      (color, behind) = (color_at(photo, x, y), color_at(empty.photo, x, y))
      (brightest, empty_brightest) = (largest(channels_of(color)), largest(channels_of(behind)))
      if is_backdrop(behind) and 100 * brightest >= empty.shadow_percent * empty_brightest {
        in_shot += brightest
        in_empty += empty_brightest
      }
    }
  }

  if in_empty == 0 { million } else { in_shot * million / in_empty }
}

pub fn criteria_of(
  photo: Photo,
  guide: Guide,
  hair_margin: Int,
  levels: Levels,
  empty: EmptyBooth?,
) -> Criteria {
  claim result == rules.scene(photo, guide, hair_margin, levels, empty).view.criteria

  booth = empty else return Criteria { levels }
  EmptyBooth { shadow_percent, unfilled_level, .. } = booth
  light = light_of(photo, guide, hair_margin, booth)
  Criteria { levels, comparison: Comparison { shadow_percent, unfilled_level, light } }
}

pub fn counts(
  photo: Photo,
  guide: Guide,
  hair_margin: Int,
  levels: Levels,
  empty: EmptyBooth? = none,
) -> Counts {
  spec scene = rules.scene(photo, guide, hair_margin, levels, empty)
  require if empty is some(booth) { booth.photo.width == photo.width } else { true }
  claim scene.has_counts(result, scene.size())

  regions: [Region; 7] = [:eyes, :face, :face, :face, :wall, :wall, :face]
  criteria = criteria_of(photo, guide, hair_margin, levels, empty)
  var totals = Counts {}
  for y in 0..photo.height {
    for x in 0..photo.width {
      spec pixel = y * photo.width + x

      // The totals are those of the pixels before this one.
      invariant scene.has_counts(totals, pixel)

      region = region_at(x, y, guide, hair_margin)
      prove pixel < scene.size() and region == scene.regions[pixel]

      (color, behind) = (color_at(photo, x, y), color_behind(empty, x, y))
      for i, fault in Fault.all {
        invariant every each: Fault {
          pixels = if Int(each) < i { pixel + 1 } else { pixel }
          totals.get(each).tested == scene.tested(each, pixels)
            and totals.get(each).faulty == scene.faulty(each, pixels)
        }

        if fault == :unfilled and empty is none { continue }
        if region == regions[i] { totals.tallies[i].tested += 1 }
        if is_faulty(color, behind, region, fault, criteria) { totals.tallies[i].faulty += 1 }
      }
    }
  }

  totals
}

// Says why an empty picture of the shot's size is refused, if it is.
pub fn refusal(empty: Photo, guide: Guide, hair_margin: Int) -> EmptyBoothError? {
  if lacks_backdrop(empty, :face, guide, hair_margin) { return :face_not_backdrop }
  if lacks_backdrop(empty, :wall, guide, hair_margin) { return :wall_not_backdrop }
  none
}

fn lacks_backdrop(empty: Photo, region: Region, guide: Guide, hair_margin: Int) -> Bool {
  var pixels = 0, off_color = 0
  for y in 0..empty.height {
    for x in 0..empty.width {
      if region_at(x, y, guide, hair_margin) != region { continue }
      pixels += 1
      if not is_backdrop(color_at(empty, x, y)) { off_color += 1 }
    }
  }

  100 * off_color > 25 * pixels
}

fn mark_of(fault: Fault) -> [u8; 3] {
  match fault {
    :eye_glare => [255, 0, 0]
    :face_glare => [255, 0, 255]
    :washed_out => [255, 128, 0]
    :blacked_out => [0, 200, 0]
    :shadow => [0, 96, 255]
    :color_cast => [128, 0, 255]
    :unfilled => [255, 220, 0]
  }
}

pub fn preview(
  photo: Photo,
  guide: Guide,
  hair_margin: Int,
  levels: Levels,
  marked: [Fault],
  empty: EmptyBooth? = none,
) -> List<u8> {
  spec scene = rules.scene(photo, guide, hair_margin, levels, empty)
  require if empty is some(booth) { booth.photo.width == photo.width } else { true }
  claim if rules.is_in_order(marked) { scene.has_preview(result, marked) }

  criteria = criteria_of(photo, guide, hair_margin, levels, empty)
  var rgb = List<u8>()
  for y in 0..photo.height {
    invariant is_preview_so_far(rgb, y * photo.width, scene, marked)

    for x in 0..photo.width {
      spec pixel = y * photo.width + x

      invariant is_preview_so_far(rgb, pixel, scene, marked)

      (color, behind) = (color_at(photo, x, y), color_behind(empty, x, y))
      region = region_at(x, y, guide, hair_margin)
      prove pixel < scene.size() and region == scene.regions[pixel] by {
        index_splits(y, x, photo.width)
      }

      shown = marked.last_where(fault => is_faulty(color, behind, region, fault, criteria))

      proof if rules.is_in_order(marked) { last_mark_shows(scene, pixel, marked, shown) }
      rgb.extend(
        if shown is some(fault) { mark_of(fault) } else { [color.red, color.green, color.blue] }
      )
    }
  }

  rgb
}

spec fn is_preview_so_far(rgb: [u8], pixels: Int, scene: rules.Scene, marked: [Fault]) -> Bool {
  rgb.size == 3 * pixels
    and (not rules.is_in_order(marked)
      or every i in 0..pixels { rules.color_at(rgb, i) == scene.preview_color(i, marked) })
}

proof fn last_mark_shows(scene: rules.Scene, pixel: Int, marked: [Fault], shown: Fault?) {
  require if shown is some(last) { marked.has(last) and scene.is_faulty(pixel, last) }
  require every fault in marked {
    not scene.is_faulty(pixel, fault) or (shown is some(last) and Int(fault) <= Int(last))
  }

  claim scene.preview_color(pixel, marked)
    == if shown is some(last) { rules.mark_of(last) } else { rules.color_at(scene.view.rgb, pixel) }

  prove every fault: Fault {
    if marked.has(fault) and scene.is_faulty(pixel, fault) {
      shown is some(last) and Int(fault) <= Int(last)
    }
  }
}
