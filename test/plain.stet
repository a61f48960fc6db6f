// The plain version, which looks at one pixel at a time. It shares the package's types and none of
// its code, so that one slip can't change both.

import ../core/faults { Color, Fault, Levels }
import ../core/layout { Guide, Point, Region }
import ../core/photo { Photo }
import ../core/scan { Counts }

pub fn share(length: Int, percent: Int) -> Int { (length * percent + 99) / 100 }

pub fn is_in_oval(x: Int, y: Int, center: Point, radius_x: Int, radius_y: Int) -> Bool {
  across = i128(x - center.x) * radius_y
  down = i128(y - center.y) * radius_x
  edge = i128(radius_x) * radius_y
  across * across + down * down <= edge * edge
}

fn is_in_head(x: Int, y: Int, guide: Guide, percent: Int) -> Bool {
  radius_x = share(guide.head_radius_x, percent)
  radius_y = share(guide.head_radius_y, percent)
  is_in_oval(x, y, guide.head_center, radius_x, radius_y)
}

pub fn region_at(x: Int, y: Int, guide: Guide, hair_margin: Int) -> Region? {
  crown = guide.head_center.y - guide.head_radius_y
  chin = guide.head_center.y + guide.head_radius_y
  hairline = (crown + min(guide.eyes[0].y, guide.eyes[1].y)) / 2
  if y >= hairline and is_in_head(x, y, guide, 80) {
    apart = (guide.eyes[0].x - guide.eyes[1].x).abs()
    is_eye = guide.eyes.any(eye => is_in_oval(x, y, eye, share(apart, 40), share(apart, 30)))
    return if is_eye { :eyes } else { :face }
  }

  is_below_ears = y >= guide.head_center.y
    and (x - guide.head_center.x).abs() <= share(guide.head_radius_x, 100 + hair_margin)
  if y >= chin or is_below_ears or is_in_head(x, y, guide, 100 + hair_margin) { return none }
  :wall
}

pub fn is_faulty(color: Color, region: Region?, fault: Fault, levels: Levels) -> Bool {
  channels = [Int(color.red), Int(color.green), Int(color.blue)]
  match fault {
    :eye_glare => region == :eyes and channels.all(c => c >= levels.eye_glare)
    :face_glare => region == :face and channels.all(c => c >= levels.face_glare)
    :washed_out => region == :face and channels.any(c => c >= levels.washed_out)
    :blacked_out => region == :face and channels.all(c => c <= levels.blacked_out)
    :shadow => region == :wall and channels.all(c => c < levels.shadow)
    :color_cast =>
      region == :wall and channels.any(a => channels.any(b => a - b > levels.color_cast))
  }
}

pub fn color_at(photo: Photo, x: Int, y: Int) -> Color {
  at = (y * photo.width + x) * 3
  Color { red: photo.rgb[at], green: photo.rgb[at + 1], blue: photo.rgb[at + 2] }
}

pub fn counts(photo: Photo, guide: Guide, hair_margin: Int, levels: Levels) -> Counts {
  regions: [Region; 6] = [:eyes, :face, :face, :face, :wall, :wall]
  var totals = Counts {}
  for y in 0..photo.height {
    for x in 0..photo.width {
      region = region_at(x, y, guide, hair_margin)
      for i, fault in Fault.all {
        if region == regions[i] { totals.tallies[i].tested += 1 }
        if is_faulty(color_at(photo, x, y), region, fault, levels) { totals.tallies[i].faulty += 1 }
      }
    }
  }

  totals
}

fn mark_of(fault: Fault) -> [u8; 3] {
  match fault {
    :eye_glare => [255, 0, 0]
    :face_glare => [255, 0, 255]
    :washed_out => [255, 128, 0]
    :blacked_out => [0, 200, 0]
    :shadow => [0, 96, 255]
    :color_cast => [128, 0, 255]
  }
}

pub fn preview(
  photo: Photo,
  guide: Guide,
  hair_margin: Int,
  levels: Levels,
  marked: [Fault],
) -> List<u8> {
  var rgb = List<u8>()
  for y in 0..photo.height {
    for x in 0..photo.width {
      color = color_at(photo, x, y)
      region = region_at(x, y, guide, hair_margin)
      shown = marked.last_where(fault => is_faulty(color, region, fault, levels))
      rgb.extend(
        if shown is some(fault) { mark_of(fault) } else { [color.red, color.green, color.blue] }
      )
    }
  }

  rgb
}
