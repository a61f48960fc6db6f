// Tells the backdrop from a face. This is the whole rule for `unfilled`: a pixel has it if the
// backdrop could have its color, and it matches the same pixel of the empty picture.

import ./blocks { Lanes, Planes, block_pixels, lanes_where }
import ./faults { Color }
import ./judge { Comparison }
import ./light { Light, same_light }
import ./rules

// A backdrop color has at least this much blue, and its red is at most this far above its blue.
// That takes in white, light gray and blue, and no well-lit skin.
const least_blue: u8 = 128
const most_warmth: u8 = 12

// A change of light can take the backdrop out of those colors. But one with less blue than this may
// be dark skin, which outranks noticing an empty seat.
const least_relit_blue: u8 = 102

// Such a relit color has to match at least this closely, whatever `unfilled_level` is, since skin
// can have those colors too.
const max_relit_level: u8 = 6

// Returns those of `lanes` where the backdrop shows. `behind` is the empty picture's block.
pub inline fn unfilled(planes: Planes, behind: Planes, lanes: Lanes, against: Comparison) -> Lanes {
  claim every k in 0..block_pixels {
    has_bit(result, k)
      == (has_bit(lanes, k)
        and rules.is_unfilled(
          planes.color(k),
          behind.color(k),
          against.unfilled_level,
          against.light,
        ))
  }

  // The rule's halves are tested in turn, for speed. Most of a face is plainly skin, and matching
  // it in the shot's light takes 32 bits a lane.
  candidates = lanes_where(lanes, k => could_be_backdrop(planes.color(k), against.light))
  if candidates == 0 { return 0 }
  lanes_where(candidates, k => matches(planes.color(k), behind.color(k), against))
}

pub inline fn is_backdrop(color: Color) -> Bool {
  claim result == rules.is_backdrop(color)

  color.blue >= least_blue and warmth_of(color) <= most_warmth
}

// Whether this is a backdrop color, or what one could become in `light`, short of dark skin's.
inline fn could_be_backdrop(color: Color, light: Light) -> Bool {
  relit_blue = max(u8(least_blue * light / same_light), least_relit_blue)
  relit_warmth = u8((most_warmth * light).ceil_div(same_light))
  is_backdrop(color) or (color.blue >= relit_blue and warmth_of(color) <= relit_warmth)
}

inline fn warmth_of(color: Color) -> u8 { max(color.red, color.blue) - color.blue }

// A backdrop color may match the empty pixel as that is, or in the shot's light. Any other color
// has to match it in that light.
inline fn matches(color: Color, behind: Color, against: Comparison) -> Bool {
  (level, gap) = (against.unfilled_level, relit_gap(color, behind, against.light))
  (is_backdrop(color) and (is_alike(color, behind, level) or is_within(gap, level)))
    or is_within(gap, min(level, max_relit_level))
}

// How far a color is from the empty pixel in `light`, in millionths of a level.
inline fn relit_gap(color: Color, behind: Color, light: Light) -> u32 {
  red = (i32(color.red) * same_light - i32(behind.red) * i32(light)).abs()
  green = (i32(color.green) * same_light - i32(behind.green) * i32(light)).abs()
  blue = (i32(color.blue) * same_light - i32(behind.blue) * i32(light)).abs()
  max(red, max(green, blue))
}

// The camera may have rounded the backdrop up or down, so a part of a level is let off.
inline fn is_within(gap: u32, level: u8) -> Bool { gap < (u32(level) + 1) * same_light }

inline fn is_alike(color: Color, behind: Color, level: u8) -> Bool {
  red = distance(color.red, behind.red)
  green = distance(color.green, behind.green)
  blue = distance(color.blue, behind.blue)
  max(red, max(green, blue)) <= level
}

inline fn distance(a: u8, b: u8) -> u8 { max(a, b) - min(a, b) }
