// Marks faulty pixels on a copy of the photo.

import parallel
import cpu/simd512
import ./bands { Band }
import ./blocks { Lanes, Planes, block_bytes, block_pixels, each_block, paint }
import ./faults { Color, Fault, FaultSet, each_fault_of, has_fault, set_of }
import ./inspection { Inspection }
import ./judge { BlockJudge, Judge }
import ./layout { Layout, Region, Span, end_before, is_next_run, specialize_by_region }
import ./photo { max_pixels }
import ./rules { Criteria, Scene, View, color_at, mark_of, region_tested_for, shows }
import ./scan { Scan, are_faults_noted }

part proofs/preview

// The marks are solid and vivid, so that they show on a white wall and on any skin.
pub table mark_color(fault: Fault) -> Color {
  :eye_glare   => Color { red: 255, green: 0, blue: 0 }
  :face_glare  => Color { red: 255, green: 0, blue: 255 }
  :washed_out  => Color { red: 255, green: 128, blue: 0 }
  :blacked_out => Color { red: 0, green: 200, blue: 0 }
  :shadow      => Color { red: 0, green: 96, blue: 255 }
  :color_cast  => Color { red: 128, green: 0, blue: 255 }
  :unfilled    => Color { red: 255, green: 220, blue: 0 }
}

// Returns the photo's bytes, with each pixel that has one of the `marked` faults painted over. If
// it has several, the one that comes last in `Fault` shows.
pub fn marked_copy(inspection: Inspection, take scan: Scan, marked: [Fault]) -> List<u8> {
  spec scene = inspection.scene()
  proved require scan.is_of(scene)
  claim scene.has_preview(result, marked)
  claim if marked.is_empty() { result == inspection.photo.rgb }

  Inspection { photo, layout, bands, judge } = inspection
  faults = set_of(marked)
  var rgb = take scan.rgb
  found = take scan.found
  (blocks_each, bytes_each) = (bands.blocks_each, bands.blocks_each * block_bytes)
  spec marking = Marking { scene, found, marked: faults }
  if faults != 0 {
    parallel.each_index(bands.count(), k => {
      invariant marking.is_done_up_to(bands.start(k), rgb)

      band_judge = judge.for_band(bands, k)
      spec start = bands.start(k)
      spec part = Marking {
        scene: Scene {
          regions: bands.get(k).regions(layout),
          view: band_judge.view_of(rgb.chunk_up_to(k, bytes_each)),
        },
        found: found.chunk_up_to(k, blocks_each),
        marked: faults,
      }

      spec size = part.scene.size()
      prove every i in 0..size { part.color(i) == marking.color(start + i) }
      mark_band(
        edit rgb.chunk_up_to(k, bytes_each),
        found.chunk_up_to(k, blocks_each),
        bands.get(k),
        layout,
        band_judge,
        faults,
      )

      prove every i in start..start + size { color_at(rgb, i) == marking.color(i) }
    })
  }

  prove every i in 0..scene.size() { color_at(rgb, i) == scene.preview_color(i, marked) } by {
    marking.gives_preview_color(i, marked)
  }

  rgb.truncate(photo.rgb.size)
  rgb
}

simd fn mark_band(
  edit rgb: [u8],
  found: [FaultSet],
  band: Band,
  layout: Layout,
  judge: Judge,
  marked: FaultSet,
) {
  require band.pixels.size() <= found.size * block_pixels, rgb.size == found.size * block_bytes
  proved require band.is_in(layout), judge.covers(band.size())

  simd512.enable()
  judge.specialize_by_empty(known => mark_rows(edit rgb, found, band, layout, known, marked))
}

// Runs never overlap, so each one's pixels still have the photo's colors when they're tested.
inline fn mark_rows(
  edit rgb: [u8],
  found: [FaultSet],
  band: Band,
  layout: Layout,
  judge: Judge,
  marked: FaultSet,
) {
  spec view = judge.view_of(old rgb)
  spec marking = Marking { scene: Scene { regions: band.regions(layout), view }, found, marked }
  require band.pixels.size() <= found.size * block_pixels, rgb.size == found.size * block_bytes
  proved require band.is_in(layout), judge.covers(band.size())
  claim marking.is_done_up_to(band.size(), rgb)

  for y in band.first_row()..=band.last_row() {
    row = band.row(y)
    if not may_any_have(found, row, marked) { continue }

    runs = band.runs(layout, y)
    for k, run in runs {
      spec start = end_before(k, row.start, runs)

      invariant marking.is_done_up_to(start, rgb)

      if run.pixels.size() == 0 { continue }
      specialize_by_region(run.region, region => {
        mark_run(edit rgb, found, run.pixels, region, judge, marked)
      })
    }
  }
}

// Whether one of `faults` was found in any block that has some of `pixels`.
inline fn may_any_have(found: [FaultSet], pixels: Span, faults: FaultSet) -> Bool {
  proved require 0 <= pixels.start, pixels.end <= found.size * block_pixels
  claim result or every i in pixels.start..pixels.end { not may_have(found, i, faults) }

  notes = found[pixels.start / block_pixels..pixels.end.ceil_div(block_pixels)]
  var all: FaultSet = 0
  for note in notes { all |= note }

  (all & faults) != 0
}

inline fn mark_run(
  edit rgb: [u8],
  found: [FaultSet],
  pixels: Span,
  region: Region,
  judge: Judge,
  marked: FaultSet,
) {
  spec view = judge.view_of(old rgb)
  spec marking = RunMarking { view, found, start: pixels.start, region, marked }
  require 0 <= pixels.start < pixels.end <= max_pixels
  require pixels.end <= found.size * block_pixels, rgb.size == found.size * block_bytes
  proved require judge.covers(pixels.end)
  claim marking.is_done_up_to(pixels.end, rgb)

  each_block(pixels, (index, lanes) => {
    // The run's pixels in the earlier blocks are marked, and nothing else has changed.
    invariant marking.is_done_up_to(index * block_pixels, rgb)

    if (found[index] & marked) != 0 {
      block_judge = judge.for_block(index)
      mark_block(edit rgb.chunk(index, block_bytes), lanes, region, block_judge, marked)
    }
  })
}

inline fn mark_block(
  edit block: [u8],
  lanes: Lanes,
  region: Region,
  judge: BlockJudge,
  marked: FaultSet,
) {
  require block.size == block_bytes
  claim every k in 0..block_pixels {
    color_at(block, k)
      == if has_bit(lanes, k) {
        painted(color_at(old block, k), judge.color_behind(k), region, judge.criteria(), marked)
      } else {
        color_at(old block, k)
      }
  }

  planes = Planes.new(block)
  each_fault_of(region, fault => {
    faulty = judge.faulty(planes, lanes, fault)
    spec before = block
    if has_fault(marked, fault) and faulty != 0 { paint(edit block, faulty, mark_color(fault)) }
    prove every k in 0..block_pixels {
      color_at(block, k)
        == if has_bit(lanes, k)
            and has_fault(marked, fault)
            and shows(color_at(old block, k), judge.color_behind(k), fault, judge.criteria()) {
              mark_of(fault)
            } else {
              color_at(before, k)
            }
    }
  })
}
