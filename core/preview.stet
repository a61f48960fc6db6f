// Marks faulty pixels on a copy of the photo.

import cpu/simd512
import ./blocks { Planes, block_bytes, each_block, paint }
import ./faults { Color, Fault, Levels, region_of }
import ./layout { Layout, Region, Span }
import ./photo { Photo }

// The marks are solid and vivid, so that they show on a white wall and on any skin.
pub table mark_color(fault: Fault) -> Color {
  :eye_glare   => Color { red: 255, green: 0, blue: 0 }
  :face_glare  => Color { red: 255, green: 0, blue: 255 }
  :washed_out  => Color { red: 255, green: 128, blue: 0 }
  :blacked_out => Color { red: 0, green: 200, blue: 0 }
  :shadow      => Color { red: 0, green: 96, blue: 255 }
  :color_cast  => Color { red: 128, green: 0, blue: 255 }
}

// Returns the photo's bytes, with each pixel that has one of the `marked` faults painted over. If
// it has several, the one that comes last in `Fault` shows.
pub fn marked_copy(photo: Photo, layout: Layout, levels: Levels, marked: [Fault]) -> List<u8> {
  var preview = List<u8>()
  preview.reserve_exact(photo.rgb.size.round_up(block_bytes))
  preview.extend(photo.rgb)
  preview.grow_to(photo.rgb.size.round_up(block_bytes), 0)
  for y in 0..photo.height {
    for run in layout.runs(y) {
      if run.columns.size() > 0 and marked.any(fault => region_of(fault) == run.region) {
        mark(edit preview, run.columns.shifted(y * photo.width), run.region, levels, marked)
      }
    }
  }

  preview.truncate(photo.rgb.size)
  preview
}

// The runs don't overlap, so these pixels still have the photo's colors.
simd fn mark(edit rgb: [u8], pixels: Span, region: Region, levels: Levels, marked: [Fault]) {
  simd512.enable()
  each_block(pixels, (index, lanes) => {
    edit block = rgb.chunk(index, block_bytes)
    Planes.new(block).each_fault(lanes, region, levels, (fault, found) => {
      if found != 0 and marked.has(fault) { paint(edit block, found, mark_color(fault)) }
    })
  })
}
