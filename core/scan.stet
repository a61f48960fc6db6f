// Copies a picture, and tests its pixels with vector instructions on the way. The copy has to wait
// for memory, so the tests add next to nothing to its time. An empty picture is read in the same
// pass.
//
// The work goes from the photo to its bands, one for each thread, and then to rows, to runs of one
// region and to blocks of 64 pixels. All that's below `scan_band` is inline, so that it's compiled
// for that function's vector instructions.

import parallel
import cpu/simd512
import ./bands { Band }
import ./blocks { BlockIndex, Blocks, Lanes, Planes, block_bytes, block_pixels, each_block }
import ./faults { Fault, FaultSet, each_fault_of, fault_count, has_fault }
import ./inspection { Inspection }
import ./judge { Judge }
import ./layout { Layout, Region, Run, Span, end_before, region_count, specialize_by_region }
import ./photo { max_pixels }
import ./proofs/counting { has_totals_between, showing, showing_in_lanes }
import ./rules { Scene, View, byte_at, color_at, region_tested_for, tally_of }

// How many pixels have a fault, out of those in the region that's tested for it.
pub data Tally { faulty: Size = 0, tested: Size = 0 }

// A pixel that has two faults is counted for both.
pub data Counts { tallies: [Tally; fault_count] = [Tally {}; fault_count] }

pub fn Counts.get(self, fault: Fault) -> Tally {
  claim result == tally_of(self, fault)

  @tallies[Int(fault)]
}

inline fn Counts.add(edit self, fault: Fault, more: Tally) {
  proved require tally_of(self, fault).faulty + more.faulty <= max_pixels
  proved require tally_of(self, fault).tested + more.tested <= max_pixels

  edit tally = @tallies[Int(fault)]
  tally.faulty += more.faulty
  tally.tested += more.tested
}

pub data Totals {
  counts: Counts = Counts {},
  // How many of each region's pixels in the empty picture aren't a backdrop color. They're counted
  // along with the faults, so that the empty picture is read only once.
  off_color: [Size; region_count] = [0; region_count],
}

pub fn Totals.off_color_in(self, region: Region) -> Size { @off_color[Int(region)] }

// How many of a run's pixels have each fault, and how many are off color in the empty picture.
data RunTotals { faulty: [Size; fault_count] = [0; fault_count], off_color: Size = 0 }

// Adds a run that has `size` pixels, each of which was tested for each of its region's faults.
inline fn Totals.add_run(edit self, in_run: RunTotals, size: Size, region: Region, judge: Judge) {
  proved require @off_color[Int(region)] + in_run.off_color <= max_pixels

  @off_color[Int(region)] += in_run.off_color
  each_fault_of(region, fault => {
    tally = Tally { faulty: in_run.faulty[Int(fault)], tested: size }
    if judge.can_test(fault) { @counts.add(fault, tally) }
  })
}

fn Totals.add_all(edit self, more: Totals) {
  proved require every fault: Fault {
    tally_of(@counts, fault).faulty + tally_of(more.counts, fault).faulty <= max_pixels
      and tally_of(@counts, fault).tested + tally_of(more.counts, fault).tested <= max_pixels
  }

  proved require every region: Region {
    @off_color[Int(region)] + more.off_color[Int(region)] <= max_pixels
  }

  claim every k in 0..fault_count {
    @counts.tallies[k].faulty == (old @counts).tallies[k].faulty + more.counts.tallies[k].faulty
      and @counts.tallies[k].tested
        == (old @counts).tallies[k].tested + more.counts.tallies[k].tested
  }

  claim every k in 0..region_count { @off_color[k] == (old @off_color)[k] + more.off_color[k] }

  for fault in Fault.all { @counts.add(fault, more.counts.get(fault)) }
  for k in 0..region_count { @off_color[k] += more.off_color[k] }
}

pub data Scan {
  totals: Totals,
  rgb: List<u8>,  // A copy of the photo's bytes, padded to a whole number of blocks.
  // Each block's faults. Which to mark isn't known until the whole picture has been counted, and
  // then only the blocks that have those need a second look.
  found: List<FaultSet>,
}

pub fn scan_photo(inspection: Inspection) -> Scan {
  spec scene = inspection.scene()
  claim scene.has_totals(result.totals, scene.size())
  claim result.is_of(scene)

  Inspection { photo, layout, bands, judge } = inspection
  var found = List<FaultSet>.filled(photo.rgb.size.ceil_div(block_bytes), 0)
  var rgb = List.filled(found.size * block_bytes, u8(0))
  var band_totals = List.filled(bands.count(), Totals {})
  (blocks_each, bytes_each) = (bands.blocks_each, bands.blocks_each * block_bytes)
  parallel.each_index(band_totals.size, k => {
    invariant every j in 0..k {
      has_totals_between(scene, band_totals[j], bands.start(j), bands.start(j + 1))
    }

    invariant is_copied(photo.rgb, rgb, min(k * blocks_each, found.size))
    invariant are_faults_noted(scene, found, bands.start(k))

    (source, band_judge) = (photo.rgb.chunk_up_to(k, bytes_each), judge.for_band(bands, k))
    spec part = Scene { regions: bands.get(k).regions(layout), view: band_judge.view_of(source) }

    prove part.view.rgb.size == 3 * part.size()
    prove counting.is_part(part, scene, bands.start(k))
    band_totals[k] = scan_band(
      Blocks.new(source),
      bands.get(k),
      layout,
      band_judge,
      edit rgb.chunk_up_to(k, bytes_each),
      edit found.chunk_up_to(k, blocks_each),
    )

    proof counting.totals_of_part(part, scene, bands.start(k), band_totals[k])
  })

  var totals = Totals {}
  for k, more in band_totals {
    invariant scene.has_totals(totals, bands.start(k))

    totals.add_all(more)
  }

  Scan { totals, rgb, found }
}

simd fn scan_band(
  source: Blocks,
  band: Band,
  layout: Layout,
  judge: Judge,
  edit rgb: [u8],
  edit found: [FaultSet],
) -> Totals {
  require band.pixels.size() <= found.size * block_pixels, rgb.size == found.size * block_bytes
  proved require band.is_in(layout), source.rgb.size == 3 * band.size(), judge.covers(band.size())
  proved require has_room(source.rgb, rgb, found)

  simd512.enable()  // A processor without AVX-512 still gets the version for AVX2.

  // If this were done inside the loops, the compiler would make no version for AVX-512.
  judge.specialize_by_empty(known => scan_rows(source, band, layout, known, edit rgb, edit found))
}

// Copies a band, and counts each run of each of its rows.
inline fn scan_rows(
  source: Blocks,
  band: Band,
  layout: Layout,
  judge: Judge,
  edit rgb: [u8],
  edit found: [FaultSet],
) -> Totals {
  spec view = judge.view_of(source.rgb)
  spec scene = Scene { regions: band.regions(layout), view }
  require band.pixels.size() <= found.size * block_pixels, rgb.size == found.size * block_bytes
  proved require band.is_in(layout), source.rgb.size == 3 * band.size(), judge.covers(band.size())
  proved require has_room(source.rgb, rgb, found)
  claim scene.has_totals(result, band.size())
  claim is_copied(source.rgb, rgb, found.size) and are_faults_noted(scene, found, band.size())

  var totals = Totals {}, copied: BlockIndex = 0
  for y in band.first_row()..=band.last_row() {
    invariant scene.has_totals(totals, band.row_start(y))
    invariant is_copied(source.rgb, rgb, copied)
      and are_faults_noted(scene, found, band.row_start(y))

    runs = band.runs(layout, y)
    for k, run in runs {
      spec start = end_before(k, band.row_start(y), runs)

      invariant scene.has_totals(totals, start)
      invariant is_copied(source.rgb, rgb, copied) and are_faults_noted(scene, found, start)

      proof counting.add_run(scene, start, run)
      pixels = run.pixels
      if pixels.size() == 0 { continue }

      // The blocks between runs are hair or clothing, and are only copied.
      copy_blocks(source, copied, pixels.start / block_pixels, edit rgb)
      copied = pixels.end.ceil_div(block_pixels)
      specialize_by_region(run.region, region => {
        in_run = scan_run(source, pixels, region, judge, edit rgb, edit found)
        totals.add_run(in_run, pixels.size(), region, judge)
      })
    }
  }

  copy_blocks(source, copied, found.size, edit rgb)
  totals
}

inline fn copy_blocks(source: Blocks, start: BlockIndex, end: BlockIndex, edit rgb: [u8]) {
  proved require (end - 1) * block_bytes < source.rgb.size, end * block_bytes <= rgb.size
  proved require is_copied(source.rgb, rgb, start)
  claim is_copied(source.rgb, rgb, end)

  for index in start..end { source.copy_to(index, edit rgb) }
}

inline fn add_lanes(edit count: Size, lanes: Lanes) {
  proved require count <= max_pixels

  count += lanes.count_ones()
}

// Copies the blocks that have some of `pixels`, and counts those pixels.
inline fn scan_run(
  source: Blocks,
  pixels: Span,
  region: Region,
  judge: Judge,
  edit rgb: [u8],
  edit found: [FaultSet],
) -> RunTotals {
  spec view = judge.view_of(source.rgb)
  require 0 <= pixels.start < pixels.end <= max_pixels
  require pixels.end <= found.size * block_pixels, rgb.size == found.size * block_bytes
  proved require 3 * pixels.end <= source.rgb.size, judge.covers(pixels.end)
  proved require has_room(source.rgb, rgb, found),
    is_copied(source.rgb, rgb, pixels.start / block_pixels)
  claim is_copied(source.rgb, rgb, pixels.end.ceil_div(block_pixels))
  claim keeps_notes(old found, found)
  claim is_run_noted(view, region, found, pixels.start, pixels.end)
  claim every fault: Fault {
    if region_tested_for(fault) == region {
      result.faulty[Int(fault)] == showing(view, :of(fault), pixels.start, pixels.end)
    }
  }

  claim result.off_color == showing(view, :off_color, pixels.start, pixels.end)

  // If the loop added straight to a `Counts`, the compiler would make no version for AVX-512.
  var in_run = RunTotals {}
  each_block(pixels, (index, lanes) => {
    // The earlier blocks are copied, and the run's faults in them are noted and counted.
    invariant is_copied(source.rgb, rgb, index) and keeps_notes(old found, found)
    invariant is_run_noted(view, region, found, pixels.start, index * block_pixels)
    invariant every fault: Fault {
      if region_tested_for(fault) == region {
        in_run.faulty[Int(fault)] == showing(view, :of(fault), pixels.start, index * block_pixels)
      }
    }

    invariant in_run.off_color == showing(view, :off_color, pixels.start, index * block_pixels)

    spec first = index * block_pixels
    spec end = min(first + block_pixels, pixels.end)

    scan_block(source, index, lanes, region, judge, edit rgb, edit found, edit in_run)
    prove every fault: Fault {
      if region_tested_for(fault) == region {
        in_run.faulty[Int(fault)] == showing(view, :of(fault), pixels.start, end)
      }
    } by {
      counting.add_block(view, :of(fault), pixels, index, lanes)
    }

    proof counting.add_block(view, :off_color, pixels, index, lanes)
  })

  in_run
}

// Copies a block, notes the faults of its `lanes`, and adds them to `in_run`.
inline fn scan_block(
  source: Blocks,
  index: BlockIndex,
  lanes: Lanes,
  region: Region,
  judge: Judge,
  edit rgb: [u8],
  edit found: [FaultSet],
  edit in_run: RunTotals,
) {
  spec view = judge.view_of(source.rgb)
  spec first = index * block_pixels
  proved require first * 3 < source.rgb.size,
    judge.covers(first + 1),
    is_copied(source.rgb, rgb, index)
  proved require index < found.size, rgb.size == found.size * block_bytes
  proved require every fault: Fault {
    region_tested_for(fault) != region or in_run.faulty[Int(fault)] <= max_pixels
  }

  proved require in_run.off_color <= max_pixels
  claim is_copied(source.rgb, rgb, index + 1)
  claim keeps_notes(old found, found)
  claim every fault: Fault {
    every i in first..first + block_pixels {
      if region_tested_for(fault) == region and has_bit(lanes, i - first) and view.shows(i, fault) {
        is_noted(found, i, fault)
      }
    }
  }

  claim every fault: Fault {
    if region_tested_for(fault) == region {
      in_run.faulty[Int(fault)]
        == (old in_run).faulty[Int(fault)] + showing_in_lanes(view, :of(fault), index, lanes, 64)
    }
  }

  claim in_run.off_color
    == (old in_run).off_color + showing_in_lanes(view, :off_color, index, lanes, 64)

  planes = Planes.new(source.get(index))
  prove every k in 0..block_pixels { planes.color(k) == color_at(source.rgb, first + k) }
  block_judge = judge.for_block(index)
  source.copy_to(index, edit rgb)
  off_color = block_judge.off_color(lanes)
  proof counting.count_mask(view, :off_color, index, lanes, off_color)
  add_lanes(edit in_run.off_color, off_color)
  each_fault_of(region, fault => {
    faulty = block_judge.faulty(planes, lanes, fault)
    proof counting.count_mask(view, :of(fault), index, lanes, faulty)
    prove every i in first..first + block_pixels {
      if has_bit(lanes, i - first) and view.shows(i, fault) { faulty != 0 }
    }

    if faulty != 0 {
      add_lanes(edit in_run.faulty[Int(fault)], faulty)
      found[index] |= fault.bit()
    }

    prove in_run.faulty[Int(fault)]
      == (old in_run).faulty[Int(fault)] + showing_in_lanes(view, :of(fault), index, lanes, 64)
  })

  // Saying this of the block's own note keeps the proof quick.
  prove every fault: Fault {
    every i in first..first + block_pixels {
      if region_tested_for(fault) == region and has_bit(lanes, i - first) and view.shows(i, fault) {
        has_fault(found[index], fault)
      }
    }
  }
}

// The rest of this file is for the claims.

// The scan has a copy of the scene's bytes, and a note of each of its faults.
pub spec fn Scan.is_of(self, scene: Scene) -> Bool {
  has_room(scene.view.rgb, @rgb, @found)
    and is_copied(scene.view.rgb, @rgb, @found.size)
    and are_faults_noted(scene, @found, scene.size())
}

// There's a block of `rgb` and a note in `found` for each block of `source`.
pub spec fn has_room(source: [u8], rgb: [u8], found: [FaultSet]) -> Bool {
  found.size == (source.size + block_bytes - 1) / block_bytes
    and rgb.size == found.size * block_bytes
}

pub spec fn is_copied(source: [u8], rgb: [u8], blocks: Int) -> Bool {
  blocks * block_bytes <= rgb.size
    and every at in 0..blocks * block_bytes { rgb[at] == byte_at(source, at) }
}

pub spec fn is_noted(found: [FaultSet], pixel: Int, fault: Fault) -> Bool {
  0 <= pixel < found.size * block_pixels and has_bit(found[pixel / block_pixels], Int(fault))
}

// Every fault of the first `pixels` pixels is noted for its block.
pub spec fn are_faults_noted(scene: Scene, found: [FaultSet], pixels: Int) -> Bool {
  every fault: Fault {
    every i in 0..pixels { not scene.is_faulty(i, fault) or is_noted(found, i, fault) }
  }
}

spec fn is_run_noted(view: View, region: Region, found: [FaultSet], start: Int, end: Int) -> Bool {
  every fault: Fault {
    every i in start..end {
      if region_tested_for(fault) == region and view.shows(i, fault) { is_noted(found, i, fault) }
    }
  }
}

spec fn keeps_notes(before: [FaultSet], after: [FaultSet]) -> Bool {
  before.size == after.size and every fault: Fault {
    every k in 0..before.size {
      not has_fault(before[k], fault) or has_fault(after[k], fault)
    }
  }
}
