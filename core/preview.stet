// Marks faulty pixels on a copy of the photo.

import ./faults { Color, Fault, FaultSet, Levels, has_fault }
import ./layout { Layout }
import ./photo { Photo }
import ./scan { RowScan }

// The marks are solid and vivid, so that they show on a white wall and on any skin.
pub table mark_color(fault: Fault) -> Color {
  :eye_glare   => Color { red: 255, green: 0, blue: 0 }
  :face_glare  => Color { red: 255, green: 0, blue: 255 }
  :washed_out  => Color { red: 255, green: 128, blue: 0 }
  :blacked_out => Color { red: 0, green: 200, blue: 0 }
  :shadow      => Color { red: 0, green: 96, blue: 255 }
  :color_cast  => Color { red: 128, green: 0, blue: 255 }
}

// Returns the photo's bytes, with each pixel that has one of the `marked` faults painted over. If
// it has several, the last of them shows.
pub fn marked_copy(photo: Photo, layout: Layout, levels: Levels, marked: [Fault]) -> List<u8> {
  if marked.is_empty() { return copy photo.rgb }

  var preview = List<u8>(), row = RowScan.new(photo.width)
  preview.reserve(photo.rgb.size)
  for y in 0..photo.height {
    start = preview.size
    preview.extend(photo.row(y))
    present = row.scan(photo.row(y), layout.runs(y), levels)
    for fault in marked {
      if has_fault(present, fault) { paint(edit preview[start..], row.found, fault) }
    }
  }

  preview
}

simd fn paint(edit rgb: [u8], found: [FaultSet], fault: Fault) {
  require rgb.size == 3 * found.size

  mark = mark_color(fault)
  for x in 0..found.size {
    is_faulty = has_fault(found[x], fault)
    (red, green, blue) = (rgb[3 * x], rgb[3 * x + 1], rgb[3 * x + 2])
    rgb[3 * x] = if is_faulty { mark.red } else { red }
    rgb[3 * x + 1] = if is_faulty { mark.green } else { green }
    rgb[3 * x + 2] = if is_faulty { mark.blue } else { blue }
  }
}
