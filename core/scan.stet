// Copies a picture, and tests its pixels with vector instructions on the way. The copy has to wait
// for memory, so the tests add next to nothing to its time.

import cpu/simd512
import ./blocks { BlockIndex, Blocks, Planes, block_bytes, block_pixels, each_block }
import ./faults { Fault, FaultSet, Levels, each_fault_of }
import ./layout { Layout, Region, Span }
import ./photo { Photo }

// How many pixels have a fault, out of those in the region that's tested for it.
pub data Tally { faulty: Size = 0, tested: Size = 0 }

// A pixel that has two faults is counted for both.
pub data Counts { tallies: [Tally; 6] = [Tally {}; 6] }

pub fn Counts.get(self, fault: Fault) -> Tally { @tallies[Int(fault)] }

// The part of a run in which `faults` were found. Which of them to mark isn't known until the whole
// picture has been counted, and then only the patches need a second look.
pub data Patch { pixels: Span, region: Region, faults: FaultSet }

pub data Scan {
  counts: Counts = Counts {},
  patches: List<Patch> = [],
  rgb: List<u8>,  // A copy of the photo's bytes, padded to a whole number of blocks.
}

pub simd fn scan_photo(photo: Photo, layout: Layout, levels: Levels) -> Scan {
  simd512.enable()  // A processor without AVX-512 still gets the version for AVX2.
  source = Blocks.new(photo.rgb)
  var scan = Scan { rgb: List.filled(photo.rgb.size.round_up(block_bytes), u8(0)) }
  var copied: BlockIndex = 0
  for y in 0..photo.height {
    for run in layout.runs(y) {
      pixels = run.columns.shifted(y * photo.width)
      if pixels.size() == 0 { continue }
      for index in copied..pixels.start / block_pixels { source.copy_to(index, edit scan.rgb) }
      run.region.specialize(region => scan.add_run(source, pixels, region, levels))
      copied = pixels.end.ceil_div(block_pixels)
    }
  }

  for index in copied..scan.rgb.size / block_bytes { source.copy_to(index, edit scan.rgb) }
  scan
}

inline fn Scan.add_run(edit self, source: Blocks, pixels: Span, region: Region, levels: Levels) {
  var faults: FaultSet = 0, first: BlockIndex = 0, last: BlockIndex = 0
  each_block(pixels, (index, lanes) => {
    planes = Planes.new(source.get(index))
    source.copy_to(index, edit @rgb)
    planes.each_fault(lanes, region, levels, (fault, found) => {
      if found == 0 { return }
      @counts.tallies[Int(fault)].faulty += found.count_ones()
      if faults == 0 { first = index }
      last = index
      faults |= fault.bit()
    })
  })

  each_fault_of(region, fault => { @counts.tallies[Int(fault)].tested += pixels.size() })
  if faults != 0 {
    blocks = Span { start: first * block_pixels, end: (last + 1) * block_pixels }
    @patches.push(Patch { pixels: blocks.within(pixels), region, faults })
  }
}
