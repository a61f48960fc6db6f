// Copies a picture, and tests its pixels with vector instructions on the way. The copy has to wait
// for memory, so the tests add next to nothing to its time.

import parallel
import cpu/simd512
import ./blocks { BlockIndex, Blocks, Planes, block_bytes, block_pixels, each_block }
import ./faults { Fault, FaultSet, Levels, each_fault_of }
import ./layout { Layout, Region, Span }
import ./photo { Photo }

// How many pixels have a fault, out of those in the region that's tested for it.
pub data Tally { faulty: Size = 0, tested: Size = 0 }

// A pixel that has two faults is counted for both.
pub data Counts { tallies: [Tally; 6] = [Tally {}; 6] }

pub fn Counts.get(self, fault: Fault) -> Tally { @tallies[Int(fault)] }

// The part of a run in which `faults` were found. Which of them to mark isn't known until the whole
// picture has been counted, and then only the patches need a second look.
pub data Patch { pixels: Span, region: Region, faults: FaultSet }

// What one thread found in its part of the picture. Its pixels are numbered from the band's start.
pub data Band { counts: Counts = Counts {}, patches: List<Patch> = [] }

pub data Scan {
  rgb: List<u8>,  // A copy of the photo's bytes, padded to a whole number of blocks.
  band_bytes: Size where it > 0,
  bands: List<Band>,
}

// A large copy goes in new pages of 2 MB, and two threads that reach one together both clear it. So
// more bands than this make the scan slower.
const max_bands = 12

// Less than this isn't worth waking a thread for.
const default_min_band_bytes = 256 * 1024

pub fn scan_photo(
  photo: Photo,
  layout: Layout,
  levels: Levels,
  min_band_bytes: Size = default_min_band_bytes,
) -> Scan {
  band_bytes = max(photo.rgb.size.ceil_div(max_bands), min_band_bytes).round_up(block_bytes)
  var rgb = List.filled(photo.rgb.size.round_up(block_bytes), u8(0))
  var bands = List.filled(rgb.size.ceil_div(band_bytes), Band {})
  parallel.each_index(bands.size, k => {
    pixels = Span { start: k * band_bytes / 3, end: min((k + 1) * band_bytes, photo.rgb.size) / 3 }
    bands[k] = scan_band(photo, pixels, layout, levels, edit rgb.chunk_up_to(k, band_bytes))
  })

  Scan { rgb, band_bytes, bands }
}

pub fn Scan.counts(self) -> Counts {
  var counts = Counts {}
  for band in @bands {
    for i, tally in band.counts.tallies {
      counts.tallies[i].faulty += tally.faulty
      counts.tallies[i].tested += tally.tested
    }
  }

  counts
}

// Scans the photo's pixels in `extent`, which may begin and end in the middle of a row.
simd fn scan_band(
  photo: Photo,
  extent: Span,
  layout: Layout,
  levels: Levels,
  edit target: [u8],
) -> Band {
  simd512.enable()  // A processor without AVX-512 still gets the version for AVX2.
  source = Blocks.new(photo.rgb[3 * extent.start..3 * extent.end])
  var band = Band {}, copied: BlockIndex = 0
  for y in extent.start / photo.width..extent.end.ceil_div(photo.width) {
    for run in layout.runs(y) {
      pixels = run.columns.shifted(y * photo.width).within(extent).shifted(-extent.start)
      if pixels.size() == 0 { continue }
      for index in copied..pixels.start / block_pixels { source.copy_to(index, edit target) }
      run.region.specialize(region => band.add_run(source, pixels, region, levels, edit target))
      copied = pixels.end.ceil_div(block_pixels)
    }
  }

  for index in copied..target.size / block_bytes { source.copy_to(index, edit target) }
  band
}

inline fn Band.add_run(
  edit self,
  source: Blocks,
  pixels: Span,
  region: Region,
  levels: Levels,
  edit target: [u8],
) {
  var faults: FaultSet = 0, first: BlockIndex = 0, last: BlockIndex = 0
  each_block(pixels, (index, lanes) => {
    planes = Planes.new(source.get(index))
    source.copy_to(index, edit target)
    planes.each_fault(lanes, region, levels, (fault, found) => {
      if found == 0 { return }
      @counts.tallies[Int(fault)].faulty += found.count_ones()
      if faults == 0 { first = index }
      last = index
      faults |= fault.bit()
    })
  })

  each_fault_of(region, fault => { @counts.tallies[Int(fault)].tested += pixels.size() })
  if faults != 0 {
    blocks = Span { start: first * block_pixels, end: (last + 1) * block_pixels }
    @patches.push(Patch { pixels: blocks.within(pixels), region, faults })
  }
}
