// Tests a picture's pixels with vector instructions, and counts what it finds.

import cpu/simd512
import ./blocks { Blocks, Planes, each_block }
import ./faults { Fault, Levels, each_fault_of }
import ./layout { Layout, Region, Span }
import ./photo { Photo }

// How many pixels have a fault, out of those in the region that's tested for it.
pub data Tally { faulty: Size = 0, tested: Size = 0 }

// A pixel that has two faults is counted for both.
pub data Counts { tallies: [Tally; 6] = [Tally {}; 6] }

pub fn Counts.get(self, fault: Fault) -> Tally { @tallies[Int(fault)] }

pub simd fn count_faults(photo: Photo, layout: Layout, levels: Levels) -> Counts {
  simd512.enable()  // A processor without AVX-512 still gets the version for AVX2.
  source = Blocks.new(photo.rgb)
  var counts = Counts {}
  for y in 0..photo.height {
    for run in layout.runs(y) {
      pixels = run.columns.shifted(y * photo.width)
      if pixels.size() == 0 { continue }
      match run.region {
        :eyes => count_run(source, pixels, :eyes, levels, edit counts)
        :face => count_run(source, pixels, :face, levels, edit counts)
        :wall => count_run(source, pixels, :wall, levels, edit counts)
      }
    }
  }

  counts
}

inline fn count_run(
  source: Blocks,
  pixels: Span,
  region: Region,
  levels: Levels,
  edit counts: Counts,
) {
  var faulty = [0; 6]
  each_block(pixels, (index, lanes) => {
    Planes.new(source.get(index)).each_fault(lanes, region, levels, (fault, found) => {
      faulty[Int(fault)] += found.count_ones()
    })
  })

  each_fault_of(region, fault => {
    edit tally = counts.tallies[Int(fault)]
    tally.faulty += faulty[Int(fault)]
    tally.tested += pixels.size()
  })
}
