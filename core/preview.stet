// Marks faulty pixels on a copy of the photo.

import parallel
import cpu/simd512
import ./bands { Band, Bands, specialize }
import ./blocks { Planes, block_bytes, block_pixels, each_block, paint }
import ./faults { Color, Fault, FaultSet, Levels, has_fault }
import ./layout { Layout }
import ./photo { Photo }
import ./scan { Scan }

// The marks are solid and vivid, so that they show on a white wall and on any skin.
pub table mark_color(fault: Fault) -> Color {
  :eye_glare   => Color { red: 255, green: 0, blue: 0 }
  :face_glare  => Color { red: 255, green: 0, blue: 255 }
  :washed_out  => Color { red: 255, green: 128, blue: 0 }
  :blacked_out => Color { red: 0, green: 200, blue: 0 }
  :shadow      => Color { red: 0, green: 96, blue: 255 }
  :color_cast  => Color { red: 128, green: 0, blue: 255 }
}

// Returns the photo's bytes, with each pixel that has one of the `marked` faults painted over. If
// it has several, the one that comes last in `Fault` shows.
pub fn marked_copy(
  photo: Photo,
  take scan: Scan,
  bands: Bands,
  layout: Layout,
  levels: Levels,
  marked: [Fault],
) -> List<u8> {
  var faults: FaultSet = 0
  for fault in marked { faults |= fault.bit() }

  var rgb = take scan.rgb
  found = take scan.found
  (blocks_each, bytes_each) = (bands.blocks_each, bands.blocks_each * block_bytes)
  if faults != 0 {
    parallel.each_index(bands.count(), k => {
      mark_band(
        edit rgb.chunk_up_to(k, bytes_each),
        found.chunk_up_to(k, blocks_each),
        bands.get(k),
        layout,
        levels,
        faults,
      )
    })
  }

  rgb.truncate(photo.rgb.size)
  rgb
}

// Runs never overlap, so each one's pixels still have the photo's colors when they're tested.
simd fn mark_band(
  edit rgb: [u8],
  found: [FaultSet],
  band: Band,
  layout: Layout,
  levels: Levels,
  marked: FaultSet,
) {
  simd512.enable()
  for y in band.first_row()..=band.last_row() {
    row = band.row(y)
    var in_row: FaultSet = 0
    for faults in found[row.start / block_pixels..row.end.ceil_div(block_pixels)] {
      in_row |= faults
    }

    if (in_row & marked) == 0 { continue }

    for run in band.runs(layout, y) {
      if run.pixels.size() == 0 { continue }
      specialize(run.region, region => each_block(run.pixels, (index, lanes) => {
        if (found[index] & marked) == 0 { return }
        edit block = rgb.chunk(index, block_bytes)
        Planes.new(block).each_fault(lanes, region, levels, (fault, faulty) => {
          if has_fault(marked, fault) and faulty != 0 {
            paint(edit block, faulty, mark_color(fault))
          }
        })
      }))
    }
  }
}
