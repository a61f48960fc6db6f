// Says how far the marking has got, and shows that skipping blocks loses no mark.

part of preview

// What marking makes of a pixel, given its color, the empty picture's and its region.
spec fn painted(
  color: Color,
  behind: Color,
  region: Region?,
  criteria: Criteria,
  marked: FaultSet,
) -> Color {
  opaque

  claim region is not none or result == color

  var shown = color
  for fault in Fault.all {
    if has_fault(marked, fault)
        and region == region_tested_for(fault)
        and shows(color, behind, fault, criteria) {
      shown = mark_of(fault)
    }
  }

  shown
}

spec fn painted_at(view: View, pixel: Int, region: Region?, marked: FaultSet) -> Color {
  painted(color_at(view.rgb, pixel), color_at(view.empty, pixel), region, view.criteria, marked)
}

// Whether one of `faults` was found in the pixel's block. If not, the marking skips it.
spec fn may_have(found: [FaultSet], pixel: Int, faults: FaultSet) -> Bool {
  0 <= pixel < found.size * block_pixels and (found[pixel / block_pixels] & faults) != 0
}

// The marking of a picture, or of a band.
spec data Marking { scene: Scene, found: List<FaultSet>, marked: FaultSet }

spec fn Marking.color(self, pixel: Int) -> Color {
  require 0 <= pixel < @scene.size()

  if may_have(@found, pixel, @marked) {
    painted_at(@scene.view, pixel, @scene.regions[pixel], @marked)
  } else {
    color_at(@scene.view.rgb, pixel)
  }
}

// The pixels before `end` are marked in `rgb`, and the rest are as they were.
spec fn Marking.is_done_up_to(self, end: Int, rgb: [u8]) -> Bool {
  every i in 0..@scene.size() {
    color_at(rgb, i) == if i < end { @color(i) } else { color_at(@scene.view.rgb, i) }
  }
}

proof fn Marking.gives_preview_color(self, pixel: Int, faults: [Fault]) {
  require 0 <= pixel < @scene.size(), are_faults_noted(@scene, @found, @scene.size())
  require every fault: Fault { has_fault(@marked, fault) == faults.has(fault) }
  claim @color(pixel) == @scene.preview_color(pixel, faults)

  prove painted_at(@scene.view, pixel, @scene.regions[pixel], @marked)
    == @scene.preview_color(pixel, faults)
  prove every fault: Fault {
    if faults.has(fault) and @scene.is_faulty(pixel, fault) { may_have(@found, pixel, @marked) }
  }
}

// The marking of one run, which begins at `start`.
spec data RunMarking {
  view: View,
  found: List<FaultSet>,
  start: Int,
  region: Region,
  marked: FaultSet,
}

spec fn RunMarking.is_done_up_to(self, end: Int, rgb: [u8]) -> Bool {
  every i in 0..@view.rgb.size / 3 {
    is_painted = @start <= i < end and may_have(@found, i, @marked)
    color_at(rgb, i)
      == if is_painted { painted_at(@view, i, @region, @marked) } else { color_at(@view.rgb, i) }
  }
}
