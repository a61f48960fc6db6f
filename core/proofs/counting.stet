// How a count of pixels can be put together from blocks, runs and bands.

import ../faults { Fault }
import ../layout { Region, Run, Span, is_next_run }
import ../scan { Totals }
import ../rules { Scene, View, color_at, region_tested_for, tally_of }

// What the scan looks for in a pixel's colors.
pub type Sign = of(Fault) | off_color

pub spec fn has_sign(view: View, pixel: Int, sign: Sign) -> Bool {
  match sign {
    :of(fault) => view.shows(pixel, fault)
    :off_color => view.is_off_color(pixel)
  }
}

// How many of the pixels in `start..end` have a sign.
pub spec fn showing(view: View, sign: Sign, start: Int, end: Int) -> Int {
  opaque

  decreases end - start
  claim 0 <= result <= max(end - start, 0)

  if end <= start { return 0 }
  showing(view, sign, start, end - 1) + Int(has_sign(view, end - 1, sign))
}

spec fn low_ones(mask: u64, bits: Int) -> Int {
  if bits <= 0 { 0 } else { low_ones(mask, bits - 1) + Int(has_bit(mask, bits - 1)) }
}

proof fn count_ones_counts_bits(mask: u64) { claim mask.count_ones() == low_ones(mask, 64) }

// The same as `showing`, for those of a block's first `bits` lanes that are in `lanes`.
pub spec fn showing_in_lanes(view: View, sign: Sign, block: Int, lanes: u64, bits: Int) -> Int {
  opaque

  claim 0 <= result <= max(bits, 0)

  if bits <= 0 { return 0 }
  showing_in_lanes(view, sign, block, lanes, bits - 1)
    + Int(has_bit(lanes, bits - 1) and has_sign(view, 64 * block + bits - 1, sign))
}

pub proof fn count_mask(view: View, sign: Sign, block: Int, lanes: u64, mask: u64) {
  require every k in 0..64 {
    has_bit(mask, k) == (has_bit(lanes, k) and has_sign(view, 64 * block + k, sign))
  }

  claim mask.count_ones() == showing_in_lanes(view, sign, block, lanes, 64)

  count_ones_counts_bits(mask)
  prove every k in 0..65 {
    low_ones(mask, k) == showing_in_lanes(view, sign, block, lanes, k)
  }
}

pub proof fn add_block(view: View, sign: Sign, pixels: Span, block: Int, lanes: u64) {
  spec first = 64 * block

  require pixels.start < first + 64, first < pixels.end
  require every k in 0..64 {
    has_bit(lanes, k) == (pixels.start <= first + k < pixels.end)
  }

  claim showing(view, sign, pixels.start, min(first + 64, pixels.end))
    == showing(view, sign, pixels.start, first) + showing_in_lanes(view, sign, block, lanes, 64)

  prove every k in 0..65 {
    showing(view, sign, pixels.start, min(first + k, pixels.end))
      == showing(view, sign, pixels.start, first) + showing_in_lanes(view, sign, block, lanes, k)
  }
}

// The pixels from `start` up to the run add nothing, and the run adds to its region's faults.
spec fn grows_by_run(scene: Scene, fault: Fault, start: Int, run: Run) -> Bool {
  (first, end) = (run.pixels.start, run.pixels.end)
  (tested, faulty) = if run.region == region_tested_for(fault) and scene.view.can_test(fault) {
    (end - first, showing(scene.view, :of(fault), first, end))
  } else {
    (0, 0)
  }

  scene.tested(fault, end) == scene.tested(fault, start) + tested
    and scene.faulty(fault, end) == scene.faulty(fault, start) + faulty
}

proof fn add_fault_run(scene: Scene, fault: Fault, start: Int, run: Run) {
  require is_next_run(start, run, scene.regions)
  claim grows_by_run(scene, fault, start, run)

  is_tested = run.region == region_tested_for(fault) and scene.view.can_test(fault)

  prove every i in run.pixels.start..run.pixels.end + 1 {
    scene.tested(fault, i)
      == scene.tested(fault, start) + if is_tested { i - run.pixels.start } else { 0 }
  }

  prove every i in run.pixels.start..run.pixels.end + 1 {
    scene.faulty(fault, i)
      == scene.faulty(fault, start)
        + if is_tested { showing(scene.view, :of(fault), run.pixels.start, i) } else { 0 }
  }
}

// The same for the off-color pixels of a region.
spec fn off_color_grows_by_run(scene: Scene, region: Region, start: Int, run: Run) -> Bool {
  (first, end) = (run.pixels.start, run.pixels.end)
  more = if run.region == region { showing(scene.view, :off_color, first, end) } else { 0 }
  scene.off_color(region, end) == scene.off_color(region, start) + more
}

proof fn add_off_color_run(scene: Scene, region: Region, start: Int, run: Run) {
  require is_next_run(start, run, scene.regions)
  claim off_color_grows_by_run(scene, region, start, run)

  prove every i in run.pixels.start..run.pixels.end + 1 {
    scene.off_color(region, i)
      == scene.off_color(region, start)
        + if run.region == region {
          showing(scene.view, :off_color, run.pixels.start, i)
        } else {
          0
        }
  }
}

// What a run adds to each of the totals.
pub proof fn add_run(scene: Scene, start: Int, run: Run) {
  require is_next_run(start, run, scene.regions)
  claim every fault: Fault { grows_by_run(scene, fault, start, run) } by {
    add_fault_run(scene, fault, start, run)
  }

  claim every region: Region { off_color_grows_by_run(scene, region, start, run) } by {
    add_off_color_run(scene, region, start, run)
  }
}

// Whether `part` is a piece of `whole` that begins at pixel `start`.
pub spec fn is_part(part: Scene, whole: Scene, start: Int) -> Bool {
  0 <= start
    and start + part.size() <= whole.size()
    and part.view.criteria == whole.view.criteria
    and (every i in 0..part.size() { part.regions[i] == whole.regions[start + i] })
    and has_colors_from(start, whole.view.rgb, part.view.rgb, part.size())
    and has_colors_from(start, whole.view.empty, part.view.empty, part.size())
}

pub spec fn has_colors_from(start: Int, whole: [u8], part: [u8], pixels: Int) -> Bool {
  every i in 0..pixels { color_at(part, i) == color_at(whole, start + i) }
}

proof fn add_part(part: Scene, whole: Scene, start: Int, fault: Fault) {
  require is_part(part, whole, start)
  claim whole.tested(fault, start + part.size())
    == whole.tested(fault, start) + part.tested(fault, part.size())
  claim whole.faulty(fault, start + part.size())
    == whole.faulty(fault, start) + part.faulty(fault, part.size())
}

proof fn add_off_color_part(part: Scene, whole: Scene, start: Int, region: Region) {
  require is_part(part, whole, start)
  claim whole.off_color(region, start + part.size())
    == whole.off_color(region, start) + part.off_color(region, part.size())
}

// Whether `totals` are exactly those of the pixels in `start..end`.
pub spec fn has_totals_between(scene: Scene, totals: Totals, start: Int, end: Int) -> Bool {
  counts = totals.counts
  (every fault: Fault {
    tally_of(counts, fault).tested == scene.tested(fault, end) - scene.tested(fault, start)
      and tally_of(counts, fault).faulty == scene.faulty(fault, end) - scene.faulty(fault, start)
  })
    and every region: Region {
      totals.off_color[Int(region)] == scene.off_color(region, end) - scene.off_color(region, start)
    }
}

pub proof fn totals_of_part(part: Scene, whole: Scene, start: Int, totals: Totals) {
  require is_part(part, whole, start), part.has_totals(totals, part.size())
  claim has_totals_between(whole, totals, start, start + part.size())

  counts = totals.counts

  // Each of the part's counts is what it adds to the whole picture's.
  prove every fault: Fault {
    tally_of(counts, fault).tested
        == whole.tested(fault, start + part.size()) - whole.tested(fault, start)
      and tally_of(counts, fault).faulty
        == whole.faulty(fault, start + part.size()) - whole.faulty(fault, start)
  } by {
    add_part(part, whole, start, fault)
  }

  prove every region: Region {
    totals.off_color[Int(region)]
      == whole.off_color(region, start + part.size()) - whole.off_color(region, start)
  } by {
    add_off_color_part(part, whole, start, region)  // This is by induction on the part's pixels.
  }
}

// Whether `fewer` tests as many pixels for a fault as `more` does, and finds it in no more of them.
pub spec fn has_no_more(fewer: Scene, more: Scene, fault: Fault) -> Bool {
  fewer.tested(fault, fewer.size()) == more.tested(fault, more.size())
    and fewer.faulty(fault, fewer.size()) <= more.faulty(fault, more.size())
}

pub proof fn fewer_faults_count_less(fewer: Scene, more: Scene, fault: Fault) {
  require fewer.regions == more.regions, fewer.view.can_test(fault) == more.view.can_test(fault)
  require every i in 0..more.size() { not fewer.is_faulty(i, fault) or more.is_faulty(i, fault) }
  claim has_no_more(fewer, more, fault)
}
