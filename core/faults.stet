// Says what can be wrong with one pixel, given its region and its color, and its color in the
// empty booth's picture if there is one. The rule for `unfilled` is in backdrop.stet.

import ./layout { Region }

pub type Fault = eye_glare | face_glare | washed_out | blacked_out | shadow | color_cast | unfilled

pub const fault_count = Fault.all.size

// A set of faults, with a bit for each.
pub type FaultSet = u8

pub data Color { red: u8, green: u8, blue: u8 }

// The darkest skin is well above 15 in its red channel when it's lit. The operator can't go higher,
// so that no setting turns the test for lost detail into a test of skin color.
pub type BlackLevel = u8 where it <= 15

// The values at which a pixel has each fault.
pub data Levels {
  eye_glare: u8 = 240,          // All three channels are at least this.
  face_glare: u8 = 240,         // All three channels are at least this.
  washed_out: u8 = 254,         // Some channel is at least this.
  blacked_out: BlackLevel = 8,  // All three channels are at most this.
  shadow: u8 = 190,             // All three channels are below this, if there's no empty picture.
  // Two channels differ by more than this. If there's an empty picture, one channel differs by more
  // than this from the empty pixel's, once that's scaled to the same brightness.
  color_cast: u8 = 20,
}

pub type Percent = Int where 0 <= it <= 100

// The wall alone is judged by its brightness and tint, since it should be white or as it was when
// the booth was empty, and a person may be any color.
pub table region_of(fault: Fault) -> Region {
  :eye_glare             => :eyes
  :face_glare or :washed_out or :blacked_out or :unfilled => :face
  :shadow or :color_cast => :wall
}

pub inline fn Fault.bit(self) -> FaultSet { u8(1) << Int(self) }

pub inline fn has_fault(faults: FaultSet, fault: Fault) -> Bool { (faults & fault.bit()) != 0 }

pub fn set_of(faults: [Fault]) -> FaultSet {
  claim every fault: Fault { has_fault(result, fault) == faults.has(fault) }
  claim if faults.is_empty() { result == 0 }

  var set: FaultSet = 0
  for each in faults { set |= each.bit() }

  set
}

// Calls `visit` for each of a region's faults, in order. It isn't a loop, so that each call is
// compiled for its own fault.
pub inline fn each_fault_of(region: Region, visit: fn(Fault)) {
  if region_of(:eye_glare) == region { visit(:eye_glare) }
  if region_of(:face_glare) == region { visit(:face_glare) }
  if region_of(:washed_out) == region { visit(:washed_out) }
  if region_of(:blacked_out) == region { visit(:blacked_out) }
  if region_of(:shadow) == region { visit(:shadow) }
  if region_of(:color_cast) == region { visit(:color_cast) }
  if region_of(:unfilled) == region { visit(:unfilled) }
}

// Whether a pixel of this color has `fault` by itself, if it's in that fault's region. This and the
// tests below run in each lane of a vector, so they work on bytes, and on 16 bits to multiply.
pub inline fn looks_faulty(color: Color, fault: Fault, levels: Levels) -> Bool {
  dimmest = min(color.red, min(color.green, color.blue))
  brightest = brightest_of(color)
  match fault {
    :eye_glare => dimmest >= levels.eye_glare
    :face_glare => dimmest >= levels.face_glare
    :washed_out => brightest >= levels.washed_out
    :blacked_out => brightest <= levels.blacked_out
    :shadow => brightest < levels.shadow
    :color_cast => brightest - dimmest > levels.color_cast
    :unfilled => false
  }
}

// `behind` is the same pixel of the empty picture.
pub inline fn is_shaded(color: Color, behind: Color, percent: Percent) -> Bool {
  u16(brightest_of(color)) * 100 < u16(brightest_of(behind)) * u16(percent)
}

// Scaling `behind` to the color's brightness would divide by its brightest channel. Everything is
// multiplied by that instead, so nothing is rounded, and a black `behind` gives no tint.
pub inline fn is_tinted(color: Color, behind: Color, level: u8) -> Bool {
  (bright, bright_behind) = (u16(brightest_of(color)), u16(brightest_of(behind)))
  red = distance(u16(color.red) * bright_behind, u16(behind.red) * bright)
  green = distance(u16(color.green) * bright_behind, u16(behind.green) * bright)
  blue = distance(u16(color.blue) * bright_behind, u16(behind.blue) * bright)
  max(red, max(green, blue)) > u16(level) * bright_behind
}

pub inline fn brightest_of(color: Color) -> u8 { max(color.red, max(color.green, color.blue)) }

inline fn distance(a: u16, b: u16) -> u16 { max(a, b) - min(a, b) }
