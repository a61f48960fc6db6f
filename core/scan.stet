// Copies a picture, and tests its pixels with vector instructions on the way. The copy has to wait
// for memory, so the tests add next to nothing to its time.

import parallel
import cpu/simd512
import ./bands { Band, Bands, specialize }
import ./blocks { BlockIndex, Blocks, Planes, block_bytes, block_pixels, each_block }
import ./faults { Fault, FaultSet, Levels, each_fault_of }
import ./layout { Layout, Region, Span }
import ./photo { Photo }

// How many pixels have a fault, out of those in the region that's tested for it.
pub data Tally { faulty: Size = 0, tested: Size = 0 }

// A pixel that has two faults is counted for both.
pub data Counts { tallies: [Tally; 6] = [Tally {}; 6] }

pub fn Counts.get(self, fault: Fault) -> Tally { @tallies[Int(fault)] }

inline fn Counts.add(edit self, fault: Fault, more: Tally) {
  edit tally = @tallies[Int(fault)]
  tally.faulty += more.faulty
  tally.tested += more.tested
}

pub data Scan {
  counts: Counts,
  rgb: List<u8>,  // A copy of the photo's bytes, padded to a whole number of blocks.
  // Each block's faults. Which to mark isn't known until the whole picture has been counted, and
  // then only the blocks that have those need a second look.
  found: List<FaultSet>,
}

pub fn scan_photo(photo: Photo, bands: Bands, layout: Layout, levels: Levels) -> Scan {
  var found = List<FaultSet>.filled(photo.rgb.size.ceil_div(block_bytes), 0)
  var rgb = List.filled(found.size * block_bytes, u8(0))
  var band_counts = List.filled(bands.count(), Counts {})
  (blocks_each, bytes_each) = (bands.blocks_each, bands.blocks_each * block_bytes)
  parallel.each_index(band_counts.size, k => {
    band_counts[k] = scan_band(
      Blocks.new(photo.rgb.chunk_up_to(k, bytes_each)),
      bands.get(k),
      layout,
      levels,
      edit rgb.chunk_up_to(k, bytes_each),
      edit found.chunk_up_to(k, blocks_each),
    )
  })

  var counts = Counts {}
  for more in band_counts {
    for fault in Fault.all { counts.add(fault, more.get(fault)) }
  }

  Scan { counts, rgb, found }
}

simd fn scan_band(
  source: Blocks,
  band: Band,
  layout: Layout,
  levels: Levels,
  edit rgb: [u8],
  edit found: [FaultSet],
) -> Counts {
  simd512.enable()  // A processor without AVX-512 still gets the version for AVX2.
  var counts = Counts {}, copied: BlockIndex = 0
  for y in band.first_row()..=band.last_row() {
    for run in band.runs(layout, y) {
      pixels = run.pixels
      if pixels.size() == 0 { continue }

      // The blocks between runs are hair or clothing, and are only copied.
      for index in copied..pixels.start / block_pixels { source.copy_to(index, edit rgb) }
      copied = pixels.end.ceil_div(block_pixels)
      specialize(run.region, region => {
        in_run = scan_run(source, pixels, region, levels, edit rgb, edit found)
        each_fault_of(region, fault => {
          counts.add(fault, Tally { faulty: in_run[Int(fault)], tested: pixels.size() })
        })
      })
    }
  }

  for index in copied..found.size { source.copy_to(index, edit rgb) }
  counts
}

// Copies the blocks that have some of `pixels`, and returns how many of those have each fault.
inline fn scan_run(
  source: Blocks,
  pixels: Span,
  region: Region,
  levels: Levels,
  edit rgb: [u8],
  edit found: [FaultSet],
) -> [Int; 6] {
  // If the loop added straight to a `Counts`, the compiler would make no version for AVX-512.
  var in_run = [0; 6]
  each_block(pixels, (index, lanes) => {
    planes = Planes.new(source.get(index))
    source.copy_to(index, edit rgb)
    planes.each_fault(lanes, region, levels, (fault, faulty) => {
      if faulty != 0 {
        in_run[Int(fault)] += faulty.count_ones()
        found[index] |= fault.bit()
      }
    })
  })

  in_run
}
