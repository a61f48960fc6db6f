// Holds what a shot's colors are judged by, and finds a block's faulty pixels.

import ./backdrop
import ./bands { Bands }
import ./blocks { BlockIndex, Blocks, Lanes, Planes, block_bytes, block_pixels, lanes_where }
import ./faults { Color, Fault, Levels, Percent, is_shaded, is_tinted, looks_faulty }
import ./light { Light }
import ./rules { Criteria, View, color_at }

// The levels for comparing a shot with an empty picture, as `EmptyBooth` describes them, and the
// light that its wall shows.
pub data Comparison { shadow_percent: Percent, unfilled_level: u8, light: Light }

pub data EmptyPicture { blocks: Blocks, comparison: Comparison }

// Judges a picture, or one band of it.
pub data Judge { levels: Levels, empty: EmptyPicture? }

// The empty picture's block that's behind one of the shot's.
pub data Behind { planes: Planes, comparison: Comparison }

pub data BlockJudge { levels: Levels, behind: Behind? }

// Only an empty picture can show that the face is `unfilled`.
pub inline fn Judge.can_test(self, fault: Fault) -> Bool {
  fault != :unfilled or @empty is not none
}

// Returns the judge of a band, whose blocks are numbered from the band's start.
pub fn Judge.for_band(self, bands: Bands, index: Size) -> Judge {
  require index < bands.count()
  proved require @covers(bands.pixels)

  whole = @empty else return self
  blocks = Blocks.new(whole.blocks.rgb.chunk_up_to(index, bands.blocks_each * block_bytes))
  Judge { levels: @levels, empty: EmptyPicture { blocks, comparison: whole.comparison } }
}

pub inline fn Judge.for_block(self, index: BlockIndex) -> BlockJudge {
  spec first = index * block_pixels
  proved require @covers(first + 1)
  claim result.criteria() == @criteria()
  claim every k in 0..block_pixels { result.color_behind(k) == color_at(@empty_rgb(), first + k) }

  empty = @empty else return BlockJudge { levels: @levels, behind: none }
  BlockJudge {
    levels: @levels,
    behind: Behind { planes: empty.blocks.read(index), comparison: empty.comparison },
  }
}

// Passes `visit` the same judge, with a literal for whether it has an empty picture. It's only for
// speed: each case gets its own machine code, which doesn't ask again for every block.
pub inline fn Judge.specialize_by_empty<T: Owned>(self, visit: fn(Judge) -> T) -> T {
  match @empty {
    some(empty) => visit(Judge { levels: @levels, empty })
    none => visit(Judge { levels: @levels, empty: none })
  }
}

// Returns those of `lanes` whose color has the fault.
pub inline fn BlockJudge.faulty(self, planes: Planes, lanes: Lanes, fault: Fault) -> Lanes {
  claim every k in 0..block_pixels {
    has_bit(result, k)
      == (has_bit(lanes, k) and rules.shows(planes.color(k), @color_behind(k), fault, @criteria()))
  }

  if @behind is some(behind) {
    Behind { planes: empty, comparison } = behind
    match fault {
      :shadow => return lanes_where(
        lanes,
        k => is_shaded(planes.color(k), empty.color(k), comparison.shadow_percent),
      )
      :color_cast => return lanes_where(
        lanes,
        k => is_tinted(planes.color(k), empty.color(k), @levels.color_cast),
      )
      :unfilled => return backdrop.unfilled(planes, empty, lanes, comparison)
      :eye_glare | :face_glare | :washed_out | :blacked_out => {}
    }
  }

  lanes_where(lanes, k => looks_faulty(planes.color(k), fault, @levels))
}

// Returns those of `lanes` where the empty picture has something that isn't a backdrop color.
pub inline fn BlockJudge.off_color(self, lanes: Lanes) -> Lanes {
  claim every k in 0..block_pixels {
    has_bit(result, k)
      == (has_bit(lanes, k) and @behind is not none and not rules.is_backdrop(@color_behind(k)))
  }

  behind = @behind else return 0
  lanes_where(lanes, k => not backdrop.is_backdrop(behind.planes.color(k)))
}

// The rest of this file is for the claims, and puts a judge in the terms of rules.stet.

// The judge can be asked about this many pixels.
pub spec fn Judge.covers(self, pixels: Int) -> Bool {
  if @empty is some(empty) { 3 * pixels <= empty.blocks.rgb.size } else { true }
}

pub spec fn Judge.view_of(self, rgb: [u8]) -> View {
  View { rgb, empty: @empty_rgb(), criteria: @criteria() }
}

pub spec fn Judge.empty_rgb(self) -> [u8] {
  if @empty is some(empty) { empty.blocks.rgb } else { [] }
}

pub spec fn Judge.criteria(self) -> Criteria {
  Criteria { levels: @levels, comparison: @empty?.comparison }
}

pub spec fn BlockJudge.criteria(self) -> Criteria {
  Criteria { levels: @levels, comparison: @behind?.comparison }
}

pub spec fn BlockJudge.color_behind(self, lane: Int) -> Color {
  require 0 <= lane < block_pixels

  if @behind is some(behind) { behind.planes.color(lane) } else { color_at([], lane) }
}
