// Marks faulty pixels on a copy of the photo.

import parallel
import cpu/simd512
import ./blocks { Planes, block_bytes, each_block, paint }
import ./faults { Color, Fault, FaultSet, Levels, has_fault }
import ./photo { Photo }
import ./scan { Patch, Scan }

// The marks are solid and vivid, so that they show on a white wall and on any skin.
pub table mark_color(fault: Fault) -> Color {
  :eye_glare   => Color { red: 255, green: 0, blue: 0 }
  :face_glare  => Color { red: 255, green: 0, blue: 255 }
  :washed_out  => Color { red: 255, green: 128, blue: 0 }
  :blacked_out => Color { red: 0, green: 200, blue: 0 }
  :shadow      => Color { red: 0, green: 96, blue: 255 }
  :color_cast  => Color { red: 128, green: 0, blue: 255 }
}

// Returns the photo's bytes, with each pixel that has one of the `marked` faults painted over. If
// it has several, the one that comes last in `Fault` shows.
pub fn marked_copy(photo: Photo, take scan: Scan, levels: Levels, marked: [Fault]) -> List<u8> {
  var faults: FaultSet = 0
  for fault in marked { faults |= fault.bit() }

  Scan { rgb, band_bytes, bands } = take scan
  var preview = rgb
  if faults != 0 {
    parallel.each_index(bands.size, k => {
      mark(edit preview.chunk_up_to(k, band_bytes), bands[k].patches, levels, faults)
    })
  }

  preview.truncate(photo.rgb.size)
  preview
}

// Patches never overlap, so each one's pixels still have the photo's colors when they're tested.
simd fn mark(edit rgb: [u8], patches: [Patch], levels: Levels, marked: FaultSet) {
  simd512.enable()
  for patch in patches {
    if (patch.faults & marked) == 0 { continue }
    patch.region.specialize(region => each_block(patch.pixels, (index, lanes) => {
      edit block = rgb.chunk(index, block_bytes)
      Planes.new(block).each_fault(lanes, region, levels, (fault, found) => {
        if has_fault(marked, fault) and found != 0 { paint(edit block, found, mark_color(fault)) }
      })
    }))
  }
}
