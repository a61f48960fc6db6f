// How a count of pixels can be put together from blocks, runs and bands.

import ../faults { Fault }
import ../layout { Run, Span, is_next_run }
import ../scan { Counts }
import ../rules { Scene, View, color_at, region_tested_for }

// How many of the pixels in `start..end` have a color that shows a fault.
pub spec fn showing(view: View, fault: Fault, start: Int, end: Int) -> Int {
  opaque

  decreases end - start
  claim 0 <= result <= max(end - start, 0)

  if end <= start { return 0 }
  showing(view, fault, start, end - 1) + Int(view.shows(end - 1, fault))
}

spec fn low_ones(mask: u64, bits: Int) -> Int {
  if bits <= 0 { 0 } else { low_ones(mask, bits - 1) + Int(has_bit(mask, bits - 1)) }
}

proof fn count_ones_counts_bits(mask: u64) { claim mask.count_ones() == low_ones(mask, 64) }

// The same as `showing`, for those of a block's first `bits` lanes that are in `lanes`.
pub spec fn showing_in_lanes(view: View, fault: Fault, block: Int, lanes: u64, bits: Int) -> Int {
  opaque

  claim 0 <= result <= max(bits, 0)

  if bits <= 0 { return 0 }
  showing_in_lanes(view, fault, block, lanes, bits - 1)
    + Int(has_bit(lanes, bits - 1) and view.shows(64 * block + bits - 1, fault))
}

pub proof fn count_mask(view: View, fault: Fault, block: Int, lanes: u64, mask: u64) {
  require every k in 0..64 {
    has_bit(mask, k) == (has_bit(lanes, k) and view.shows(64 * block + k, fault))
  }

  claim mask.count_ones() == showing_in_lanes(view, fault, block, lanes, 64)

  count_ones_counts_bits(mask)
  prove every k in 0..65 {
    low_ones(mask, k) == showing_in_lanes(view, fault, block, lanes, k)
  }
}

pub proof fn add_block(view: View, fault: Fault, pixels: Span, block: Int, lanes: u64) {
  spec first = 64 * block

  require pixels.start < first + 64, first < pixels.end
  require every k in 0..64 {
    has_bit(lanes, k) == (pixels.start <= first + k < pixels.end)
  }

  claim showing(view, fault, pixels.start, min(first + 64, pixels.end))
    == showing(view, fault, pixels.start, first) + showing_in_lanes(view, fault, block, lanes, 64)

  prove every k in 0..65 {
    showing(view, fault, pixels.start, min(first + k, pixels.end))
      == showing(view, fault, pixels.start, first) + showing_in_lanes(view, fault, block, lanes, k)
  }
}

// The pixels from `start` up to the run add nothing, and the run adds to its region's faults.
pub spec fn grows_by_run(scene: Scene, fault: Fault, start: Int, run: Run) -> Bool {
  (first, end) = (run.pixels.start, run.pixels.end)
  (tested, faulty) = if run.region == region_tested_for(fault) and scene.view.can_test(fault) {
    (end - first, showing(scene.view, fault, first, end))
  } else {
    (0, 0)
  }

  scene.tested(fault, end) == scene.tested(fault, start) + tested
    and scene.faulty(fault, end) == scene.faulty(fault, start) + faulty
}

pub proof fn add_run(scene: Scene, fault: Fault, start: Int, run: Run) {
  require is_next_run(start, run, scene.regions)
  claim grows_by_run(scene, fault, start, run)

  is_tested = run.region == region_tested_for(fault) and scene.view.can_test(fault)

  prove every i in run.pixels.start..run.pixels.end + 1 {
    scene.tested(fault, i)
      == scene.tested(fault, start) + if is_tested { i - run.pixels.start } else { 0 }
  }

  prove every i in run.pixels.start..run.pixels.end + 1 {
    scene.faulty(fault, i)
      == scene.faulty(fault, start)
        + if is_tested { showing(scene.view, fault, run.pixels.start, i) } else { 0 }
  }
}

// Whether `part` is a piece of `whole` that begins at pixel `start`.
pub spec fn is_part(part: Scene, whole: Scene, start: Int) -> Bool {
  0 <= start
    and start + part.size() <= whole.size()
    and part.view.criteria == whole.view.criteria
    and (every i in 0..part.size() { part.regions[i] == whole.regions[start + i] })
    and has_colors_from(start, whole.view.rgb, part.view.rgb, part.size())
    and has_colors_from(start, whole.view.empty, part.view.empty, part.size())
}

pub spec fn has_colors_from(start: Int, whole: [u8], part: [u8], pixels: Int) -> Bool {
  every i in 0..pixels { color_at(part, i) == color_at(whole, start + i) }
}

proof fn add_part(part: Scene, whole: Scene, start: Int, fault: Fault) {
  require is_part(part, whole, start)
  claim whole.tested(fault, start + part.size())
    == whole.tested(fault, start) + part.tested(fault, part.size())
  claim whole.faulty(fault, start + part.size())
    == whole.faulty(fault, start) + part.faulty(fault, part.size())
}

// Whether `counts` are exactly those of the pixels in `start..end`.
pub spec fn has_counts_between(scene: Scene, counts: Counts, start: Int, end: Int) -> Bool {
  every fault: Fault {
    counts.get(fault).tested == scene.tested(fault, end) - scene.tested(fault, start)
      and counts.get(fault).faulty == scene.faulty(fault, end) - scene.faulty(fault, start)
  }
}

pub proof fn counts_of_part(part: Scene, whole: Scene, start: Int, counts: Counts) {
  require is_part(part, whole, start), part.has_counts(counts, part.size())
  claim has_counts_between(whole, counts, start, start + part.size())

  prove every fault: Fault {
    counts.get(fault).tested
        == whole.tested(fault, start + part.size()) - whole.tested(fault, start)
      and counts.get(fault).faulty
        == whole.faulty(fault, start + part.size()) - whole.faulty(fault, start)
  } by {
    add_part(part, whole, start, fault)
  }
}

// Whether `fewer` tests as many pixels for a fault as `more` does, and finds it in no more of them.
pub spec fn has_no_more(fewer: Scene, more: Scene, fault: Fault) -> Bool {
  fewer.tested(fault, fewer.size()) == more.tested(fault, more.size())
    and fewer.faulty(fault, fewer.size()) <= more.faulty(fault, more.size())
}

pub proof fn fewer_faults_count_less(fewer: Scene, more: Scene, fault: Fault) {
  require fewer.regions == more.regions
  require every i in 0..more.size() { not fewer.is_faulty(i, fault) or more.is_faulty(i, fault) }
  claim has_no_more(fewer, more, fault)
}
