// Tests whole rows of pixels with vector instructions, and counts what it finds.

import cpu/simd512
import ./faults { Color, Fault, FaultSet, Levels, has_fault, pixel_faults, region_of, tested_in }
import ./layout { Layout, Run }
import ./photo { Photo, max_side }

// How many pixels have a fault, out of those in the region that's tested for it.
pub data Tally { faulty: Size = 0, tested: Size = 0 }

// A pixel that has two faults is counted for both.
pub data Counts { tallies: [Tally; 6] = [Tally {}; 6] }

pub fn Counts.get(self, fault: Fault) -> Tally { @tallies[Int(fault)] }

pub fn count_faults(photo: Photo, layout: Layout, levels: Levels) -> Counts {
  var counts = Counts {}, row = RowScan.new(photo.width)
  for y in 0..photo.height {
    runs = layout.runs(y)
    present = row.scan(photo.row(y), runs, levels)
    for fault in Fault.all {
      edit tally = counts.tallies[Int(fault)]
      for run in runs {
        if run.region == region_of(fault) { tally.tested += run.columns.size() }
      }

      if has_fault(present, fault) { tally.faulty += count_fault(row.found, fault) }
    }
  }

  counts
}

// Scratch space for one row, which stays in the cache. Each list has a byte for each pixel.
pub type RowScan {
  tested: List<FaultSet>,  // The pixel's region, as the faults that it's tested for.
  pub readonly found: List<FaultSet>,
}

pub fn RowScan.new(width: Size) -> RowScan {
  RowScan { tested: List.filled(width, u8(0)), found: List.filled(width, u8(0)) }
}

// Sets `found` to the faults of each pixel, and returns those that are anywhere in the row.
pub fn RowScan.scan(edit self, rgb: [u8], runs: [Run], levels: Levels) -> FaultSet {
  @tested.fill(0)
  for run in runs {
    @tested[run.columns.start..run.columns.end].fill(tested_in(run.region))
  }

  find_faults(rgb, @tested, levels, edit @found)
}

simd fn find_faults(
  rgb: [u8],
  tested: [FaultSet],
  levels: Levels,
  edit found: [FaultSet],
) -> FaultSet {
  require rgb.size == 3 * tested.size, found.size == tested.size

  simd512.enable()  // A processor without AVX-512 still gets the version for AVX2.
  var present: FaultSet = 0
  for x in 0..tested.size {
    color = Color { red: rgb[3 * x], green: rgb[3 * x + 1], blue: rgb[3 * x + 2] }
    faults = pixel_faults(color, tested[x], levels)
    found[x] = faults
    present |= faults
  }

  present
}

// A row's count fits in 16 bits, so a vector holds four times as many sums as it would of Ints.
simd fn count_fault(found: [FaultSet], fault: Fault) -> u16 {
  require found.size <= max_side

  var count: u16 = 0
  for faults in found { count += u16(has_fault(faults, fault)) }
  count
}
