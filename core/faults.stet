// Says what can be wrong with one pixel, given its region and its color.

import ./layout { Region }
import ./rules

pub type Fault = eye_glare | face_glare | washed_out | blacked_out | shadow | color_cast

// A set of faults, with a bit for each.
pub type FaultSet = u8

pub data Color { red: u8, green: u8, blue: u8 }

// The darkest skin is well above 15 in its red channel when it's lit. The operator can't go higher,
// so that no setting turns the test for lost detail into a test of skin color.
pub type BlackLevel = u8 where it <= 15

// The values at which a pixel has each fault.
pub data Levels {
  eye_glare: u8 = 240,          // All three channels are at least this.
  face_glare: u8 = 240,         // All three channels are at least this.
  washed_out: u8 = 254,         // Some channel is at least this.
  blacked_out: BlackLevel = 8,  // All three channels are at most this.
  shadow: u8 = 190,             // All three channels are below this.
  color_cast: u8 = 20,          // Two channels differ by more than this.
}

// The wall alone is judged by its brightness and tint, since it should be white and a person may be
// any color.
pub table region_of(fault: Fault) -> Region {
  :eye_glare                                 => :eyes
  :face_glare or :washed_out or :blacked_out => :face
  :shadow or :color_cast                     => :wall
}

pub inline fn Fault.bit(self) -> FaultSet { u8(1) << Int(self) }

pub inline fn has_fault(faults: FaultSet, fault: Fault) -> Bool { (faults & fault.bit()) != 0 }

pub fn set_of(faults: [Fault]) -> FaultSet {
  claim every fault: Fault { has_fault(result, fault) == faults.has(fault) }
  claim if faults.is_empty() { result == 0 }

  var set: FaultSet = 0
  for each in faults { set |= each.bit() }

  set
}

// Calls `visit` for each of a region's faults, in order. It isn't a loop, so that each call is
// compiled for its own fault.
pub inline fn each_fault_of(region: Region, visit: fn(Fault)) {
  if region_of(:eye_glare) == region { visit(:eye_glare) }
  if region_of(:face_glare) == region { visit(:face_glare) }
  if region_of(:washed_out) == region { visit(:washed_out) }
  if region_of(:blacked_out) == region { visit(:blacked_out) }
  if region_of(:shadow) == region { visit(:shadow) }
  if region_of(:color_cast) == region { visit(:color_cast) }
}

// Whether a pixel of this color has `fault`, if it's in that fault's region. This runs in each lane
// of a vector, so it works on bytes alone.
pub inline fn looks_faulty(color: Color, fault: Fault, levels: Levels) -> Bool {
  claim result == rules.shows(color, fault, levels)

  dimmest = min(color.red, min(color.green, color.blue))
  brightest = max(color.red, max(color.green, color.blue))
  match fault {
    :eye_glare => dimmest >= levels.eye_glare
    :face_glare => dimmest >= levels.face_glare
    :washed_out => brightest >= levels.washed_out
    :blacked_out => brightest <= levels.blacked_out
    :shadow => brightest < levels.shadow
    :color_cast => brightest - dimmest > levels.color_cast
  }
}

// Darkening a pixel of the eyes or the face gives it no new fault, unless it becomes nearly black.
pub proof fn darker_skin_adds_no_fault(
  lighter: Color,
  darker: Color,
  levels: Levels,
  fault: Fault,
) {
  require region_of(fault) != :wall
  require darker.red <= lighter.red, darker.green <= lighter.green, darker.blue <= lighter.blue
  require darker.red > 15 or darker.green > 15 or darker.blue > 15

  claim if looks_faulty(darker, fault, levels) { looks_faulty(lighter, fault, levels) }
}
