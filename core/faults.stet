// Says what can be wrong with one pixel, given its region and its color, and its color in the
// empty booth's picture if there is one.

import ./layout { Region }
import ./rules

pub type Fault = eye_glare | face_glare | washed_out | blacked_out | shadow | color_cast | unfilled

pub const fault_count = Fault.all.size

// A set of faults, with a bit for each.
pub type FaultSet = u8

pub data Color { red: u8, green: u8, blue: u8 }

// The darkest skin is well above 15 in its red channel when it's lit. The operator can't go higher,
// so that no setting turns the test for lost detail into a test of skin color.
pub type BlackLevel = u8 where it <= 15

// The values at which a pixel has each fault.
pub data Levels {
  eye_glare: u8 = 240,          // All three channels are at least this.
  face_glare: u8 = 240,         // All three channels are at least this.
  washed_out: u8 = 254,         // Some channel is at least this.
  blacked_out: BlackLevel = 8,  // All three channels are at most this.
  shadow: u8 = 190,             // All three channels are below this, if there's no empty picture.
  color_cast: u8 = 20,          // Two channels differ by more than this.
}

pub type Percent = Int where 0 <= it <= 100

// How bright a shot is, in millionths of the empty picture's brightness. A backdrop color is over
// half as bright as white, so the light can't double.
pub type Light = Int where 0 <= it < 2 * same_light

pub const same_light = 1_000_000

// The levels for comparing a shot with an empty picture, as `EmptyBooth` describes them, and the
// light that its wall shows.
pub data Comparison { shadow_percent: Percent, unfilled_level: u8, light: Light }

// What a pixel is judged by. There's a comparison only if there's an empty picture.
pub data Criteria { levels: Levels = Levels {}, comparison: Comparison? = none }

// Only an empty picture can show that the face is `unfilled`.
pub inline fn Criteria.can_test(self, fault: Fault) -> Bool {
  fault != :unfilled or @comparison is not none
}

// Passes `visit` the criteria, with a literal for whether they have a comparison. That way a shot
// with no empty picture gets its own machine code, which doesn't read one.
pub inline fn Criteria.specialize(self, visit: fn(Criteria)) {
  match @comparison {
    some(comparison) => visit(Criteria { levels: @levels, comparison })
    none => visit(Criteria { levels: @levels, comparison: none })
  }
}

// The wall alone is judged by its brightness and tint, since it should be white or as it was when
// the booth was empty, and a person may be any color.
pub table region_of(fault: Fault) -> Region {
  :eye_glare             => :eyes
  :face_glare or :washed_out or :blacked_out or :unfilled => :face
  :shadow or :color_cast => :wall
}

pub inline fn Fault.bit(self) -> FaultSet { u8(1) << Int(self) }

pub inline fn has_fault(faults: FaultSet, fault: Fault) -> Bool { (faults & fault.bit()) != 0 }

pub fn set_of(faults: [Fault]) -> FaultSet {
  claim every fault: Fault { has_fault(result, fault) == faults.has(fault) }
  claim if faults.is_empty() { result == 0 }

  var set: FaultSet = 0
  for each in faults { set |= each.bit() }

  set
}

// Calls `visit` for each of a region's faults, in order. It isn't a loop, so that each call is
// compiled for its own fault.
pub inline fn each_fault_of(region: Region, visit: fn(Fault)) {
  if region_of(:eye_glare) == region { visit(:eye_glare) }
  if region_of(:face_glare) == region { visit(:face_glare) }
  if region_of(:washed_out) == region { visit(:washed_out) }
  if region_of(:blacked_out) == region { visit(:blacked_out) }
  if region_of(:shadow) == region { visit(:shadow) }
  if region_of(:color_cast) == region { visit(:color_cast) }
  if region_of(:unfilled) == region { visit(:unfilled) }
}

// Whether a pixel of this color has `fault`, if it's in that fault's region. `behind` is its color
// in the empty picture, and is ignored if there's no comparison. This runs in each lane of a
// vector, so it works on bytes, and on 16 or 32 bits where it has to multiply.
pub inline fn looks_faulty(color: Color, behind: Color, fault: Fault, criteria: Criteria) -> Bool {
  claim result == rules.shows(color, behind, fault, criteria)

  Criteria { levels, comparison } = criteria
  dimmest = min(color.red, min(color.green, color.blue))
  brightest = brightest_of(color)
  match fault {
    :eye_glare => dimmest >= levels.eye_glare
    :face_glare => dimmest >= levels.face_glare
    :washed_out => brightest >= levels.washed_out
    :blacked_out => brightest <= levels.blacked_out
    :shadow => match comparison {
      some(against) => is_shaded(color, behind, against.shadow_percent)
      none => brightest < levels.shadow
    }
    :color_cast => match comparison {
      some(_) => is_tinted(color, behind, levels.color_cast)
      none => brightest - dimmest > levels.color_cast
    }
    :unfilled => match comparison {
      some(against) => is_unfilled(color, behind, against.unfilled_level, against.light)
      none => false
    }
  }
}

// This takes in white, light gray and blue, and no well-lit skin.
pub inline fn is_backdrop(color: Color) -> Bool {
  claim result == rules.is_backdrop(color)

  color.blue >= 128 and max(color.red, color.blue) - color.blue <= 12
}

// The backdrop shows where the color matches the empty pixel, as that is or in the shot's light.
inline fn is_unfilled(color: Color, behind: Color, level: u8, light: Light) -> Bool {
  gap = relit_gap(color, behind, light)
  (is_backdrop(color) and (is_alike(color, behind, level) or is_within(gap, level)))
    or (is_relit_backdrop(color, light) and is_within(gap, min(level, stray_level)))
}

// A change of light can take the backdrop out of the backdrop colors, where it has to match at
// least this closely. The operator can't loosen that, since skin is out there too.
const stray_level: u8 = 6

// A color with less blue may be dark skin, which outranks noticing an empty seat.
const least_relit_blue: u8 = 102

// Whether this is what a backdrop color could become in `light`, short of dark skin's colors.
pub inline fn is_relit_backdrop(color: Color, light: Light) -> Bool {
  least_blue = max(u8(128 * light / same_light), least_relit_blue)
  most_warmth = u8((12 * light).ceil_div(same_light))
  color.blue >= least_blue and max(color.red, color.blue) - color.blue <= most_warmth
}

// How far a color is from the empty pixel in `light`, in millionths of a level.
inline fn relit_gap(color: Color, behind: Color, light: Light) -> u32 {
  red = (i32(color.red) * same_light - i32(behind.red) * i32(light)).abs()
  green = (i32(color.green) * same_light - i32(behind.green) * i32(light)).abs()
  blue = (i32(color.blue) * same_light - i32(behind.blue) * i32(light)).abs()
  max(red, max(green, blue))
}

// The camera may have rounded the backdrop up or down, so a part of a level is let off.
inline fn is_within(gap: u32, level: u8) -> Bool { gap < (u32(level) + 1) * same_light }

inline fn is_alike(color: Color, behind: Color, level: u8) -> Bool {
  red = distance(color.red, behind.red)
  green = distance(color.green, behind.green)
  blue = distance(color.blue, behind.blue)
  max(red, max(green, blue)) <= level
}

pub inline fn is_shaded(color: Color, behind: Color, percent: Percent) -> Bool {
  u16(brightest_of(color)) * 100 < u16(brightest_of(behind)) * u16(percent)
}

// Scaling `behind` to the color's brightness would divide by its brightest channel. Everything is
// multiplied by that instead, so nothing is rounded, and a black `behind` gives no tint.
inline fn is_tinted(color: Color, behind: Color, level: u8) -> Bool {
  (bright, bright_behind) = (u16(brightest_of(color)), u16(brightest_of(behind)))
  red = wide_distance(u16(color.red) * bright_behind, u16(behind.red) * bright)
  green = wide_distance(u16(color.green) * bright_behind, u16(behind.green) * bright)
  blue = wide_distance(u16(color.blue) * bright_behind, u16(behind.blue) * bright)
  max(red, max(green, blue)) > u16(level) * bright_behind
}

pub inline fn brightest_of(color: Color) -> u8 { max(color.red, max(color.green, color.blue)) }

inline fn distance(a: u8, b: u8) -> u8 { max(a, b) - min(a, b) }

inline fn wide_distance(a: u16, b: u16) -> u16 { max(a, b) - min(a, b) }

// Darkening a pixel of the eyes or the face gives it no new fault, unless it becomes nearly black,
// or a color that the backdrop could have.
pub proof fn darker_skin_adds_no_fault(
  lighter: Color,
  darker: Color,
  behind: Color,
  criteria: Criteria,
  fault: Fault,
) {
  require region_of(fault) != :wall
  require darker.red <= lighter.red, darker.green <= lighter.green, darker.blue <= lighter.blue
  require darker.red > 15 or darker.green > 15 or darker.blue > 15
  require not rules.may_be_backdrop(darker, behind, criteria)

  claim if looks_faulty(darker, behind, fault, criteria) {
    looks_faulty(lighter, behind, fault, criteria)
  }
}
