// Copies a picture, and tests its pixels with vector instructions on the way. The copy has to wait
// for memory, so the tests add next to nothing to its time.

import parallel
import cpu/simd512
import ./bands { Band, Bands, specialize }
import ./blocks { BlockIndex, Blocks, Planes, block_bytes, block_pixels, each_block }
import ./faults { Fault, FaultSet, Levels, each_fault_of }
import ./layout { Layout, Region, Run, Span, end_before, is_next_run }
import ./photo { Photo }
import ./proofs/counting { has_counts_between, showing }
import ./rules { Scene, color_at, region_tested_for, shows }

// How many pixels have a fault, out of those in the region that's tested for it.
pub data Tally { faulty: Size = 0, tested: Size = 0 }

// A pixel that has two faults is counted for both.
pub data Counts { tallies: [Tally; 6] = [Tally {}; 6] }

pub fn Counts.get(self, fault: Fault) -> Tally { @tallies[Int(fault)] }

inline fn Counts.add(edit self, fault: Fault, more: Tally) {
  edit tally = @tallies[Int(fault)]
  tally.faulty += more.faulty
  tally.tested += more.tested
}

fn Counts.add_all(edit self, more: Counts) {
  claim every k in 0..6 {
    @tallies[k].faulty == (old @tallies)[k].faulty + more.tallies[k].faulty
      and @tallies[k].tested == (old @tallies)[k].tested + more.tallies[k].tested
  }

  for fault in Fault.all { @add(fault, more.get(fault)) }
}

pub data Scan {
  counts: Counts,
  rgb: List<u8>,  // A copy of the photo's bytes, padded to a whole number of blocks.
  // Each block's faults. Which to mark isn't known until the whole picture has been counted, and
  // then only the blocks that have those need a second look.
  found: List<FaultSet>,
}

pub fn scan_photo(photo: Photo, bands: Bands, layout: Layout, levels: Levels) -> Scan {
  spec scene = Scene { regions: layout.all_regions(), rgb: photo.rgb, levels }
  proved require bands.are_for(photo), layout.width == photo.width, layout.height == photo.height
  claim scene.has_counts(result.counts, scene.size())

  var found = List<FaultSet>.filled(photo.rgb.size.ceil_div(block_bytes), 0)
  var rgb = List.filled(found.size * block_bytes, u8(0))
  var band_counts = List.filled(bands.count(), Counts {})
  (blocks_each, bytes_each) = (bands.blocks_each, bands.blocks_each * block_bytes)
  parallel.each_index(band_counts.size, k => {
    invariant every j in 0..k {
      has_counts_between(scene, band_counts[j], bands.start(j), bands.start(j + 1))
    }

    spec part = Scene {
      regions: bands.get(k).regions(layout),
      rgb: photo.rgb.chunk_up_to(k, bytes_each),
      levels,
    }

    prove part.rgb.size == 3 * part.size()
    prove counting.is_part(part, scene, bands.start(k))
    band_counts[k] = scan_band(
      Blocks.new(photo.rgb.chunk_up_to(k, bytes_each)),
      bands.get(k),
      layout,
      levels,
      edit rgb.chunk_up_to(k, bytes_each),
      edit found.chunk_up_to(k, blocks_each),
    )

    proof counting.counts_of_part(part, scene, bands.start(k), band_counts[k])
  })

  var counts = Counts {}
  for k, more in band_counts {
    invariant scene.has_counts(counts, bands.start(k))

    counts.add_all(more)
  }

  Scan { counts, rgb, found }
}

simd fn scan_band(
  source: Blocks,
  band: Band,
  layout: Layout,
  levels: Levels,
  edit rgb: [u8],
  edit found: [FaultSet],
) -> Counts {
  spec scene = Scene { regions: band.regions(layout), rgb: source.rgb, levels }
  proved require band.is_in(layout), source.rgb.size == 3 * band.size()
  claim scene.has_counts(result, band.size())

  simd512.enable()  // A processor without AVX-512 still gets the version for AVX2.
  var counts = Counts {}, copied: BlockIndex = 0
  for y in band.first_row()..=band.last_row() {
    invariant scene.has_counts(counts, band.row_start(y))

    runs = band.runs(layout, y)
    for k, run in runs {
      spec start = end_before(k, band.row_start(y), runs)

      invariant scene.has_counts(counts, start)

      pixels = run.pixels
      prove is_next_run(start, run, scene.regions)
      prove every fault: Fault { counting.grows_by_run(scene, fault, start, run) } by {
        counting.add_run(scene, fault, start, run)
      }

      if pixels.size() == 0 { continue }

      // The blocks between runs are hair or clothing, and are only copied.
      for index in copied..pixels.start / block_pixels { source.copy_to(index, edit rgb) }
      copied = pixels.end.ceil_div(block_pixels)
      specialize(run.region, region => {
        in_run = scan_run(source, pixels, region, levels, edit rgb, edit found)
        each_fault_of(region, fault => {
          counts.add(fault, Tally { faulty: in_run[Int(fault)], tested: pixels.size() })
        })
      })
    }
  }

  for index in copied..found.size { source.copy_to(index, edit rgb) }
  counts
}

// Copies the blocks that have some of `pixels`, and returns how many of those have each fault.
inline fn scan_run(
  source: Blocks,
  pixels: Span,
  region: Region,
  levels: Levels,
  edit rgb: [u8],
  edit found: [FaultSet],
) -> [Int; 6] {
  proved require 0 <= pixels.start < pixels.end and 3 * pixels.end <= source.rgb.size
  claim every fault: Fault {
    if region_tested_for(fault) == region {
      result[Int(fault)] == showing(source.rgb, levels, fault, pixels.start, pixels.end)
    }
  }

  // If the loop added straight to a `Counts`, the compiler would make no version for AVX-512.
  var in_run = [0; 6]
  each_block(pixels, (index, lanes) => {
    invariant every fault: Fault {
      if region_tested_for(fault) == region {
        in_run[Int(fault)] == showing(source.rgb, levels, fault, pixels.start, index * block_pixels)
      }
    }

    spec first = index * block_pixels
    prove every k in 0..block_pixels {
      has_bit(lanes, k) == (pixels.start <= first + k < pixels.end)
    }

    planes = Planes.new(source.get(index))
    prove every k in 0..block_pixels { planes.color(k) == color_at(source.rgb, first + k) }
    source.copy_to(index, edit rgb)
    planes.each_fault(lanes, region, levels, (fault, faulty) => {
      proof counting.add_block(source.rgb, levels, fault, pixels.start, pixels.end, first, faulty)
      if faulty != 0 {
        in_run[Int(fault)] += faulty.count_ones()
        found[index] |= fault.bit()
      }
    })
  })

  in_run
}
