// Says what can be wrong with one pixel, given its region and its color.

import ./layout { Region }

pub type Fault = eye_glare | face_glare | washed_out | blacked_out | shadow | color_cast

// A set of faults, with a bit for each, so that it fills one lane of a vector.
pub type FaultSet = u8

pub data Color { red: u8, green: u8, blue: u8 }

// The darkest skin is well above 15 in its red channel when it's lit. The operator can't go higher,
// so that no setting turns the test for lost detail into a test of skin color.
pub type BlackLevel = u8 where it <= 15

// The values at which a pixel has each fault.
pub data Levels {
  eye_glare: u8 = 240,          // All three channels are at least this.
  face_glare: u8 = 240,         // All three channels are at least this.
  washed_out: u8 = 254,         // Some channel is at least this.
  blacked_out: BlackLevel = 8,  // All three channels are at most this.
  shadow: u8 = 190,             // All three channels are below this.
  color_cast: u8 = 20,          // Two channels differ by more than this.
}

// The wall alone is judged by its brightness and tint, since it should be white and a person may be
// any color.
pub table region_of(fault: Fault) -> Region {
  :eye_glare                                 => :eyes
  :face_glare or :washed_out or :blacked_out => :face
  :shadow or :color_cast                     => :wall
}

pub inline fn Fault.bit(self) -> FaultSet { u8(1) << Int(self) }

pub inline fn has_fault(faults: FaultSet, fault: Fault) -> Bool { (faults & fault.bit()) != 0 }

// Returns the faults that a pixel of this region is tested for.
pub fn tested_in(region: Region) -> FaultSet {
  var tested: FaultSet = 0
  for fault in Fault.all { tested |= bit_if(fault, region_of(fault) == region) }
  tested
}

// Returns those of the `tested` faults that a pixel has. This runs in each lane of a vector, so it
// works on bytes alone and never branches.
pub inline fn pixel_faults(color: Color, tested: FaultSet, levels: Levels) -> FaultSet {
  dimmest = min(color.red, min(color.green, color.blue))
  brightest = max(color.red, max(color.green, color.blue))
  found = bit_if(:eye_glare, dimmest >= levels.eye_glare)
    | bit_if(:face_glare, dimmest >= levels.face_glare)
    | bit_if(:washed_out, brightest >= levels.washed_out)
    | bit_if(:blacked_out, brightest <= levels.blacked_out)
    | bit_if(:shadow, brightest < levels.shadow)
    | bit_if(:color_cast, brightest - dimmest > levels.color_cast)

  found & tested
}

inline fn bit_if(fault: Fault, is_present: Bool) -> FaultSet {
  if is_present { fault.bit() } else { 0 }
}

// Darkening a pixel of the eyes or the face gives it no new fault, unless it becomes nearly black.
pub proof fn darker_skin_adds_no_fault(
  lighter: Color,
  darker: Color,
  region: Region,
  levels: Levels,
  fault: Fault,
) {
  require region != :wall
  require darker.red <= lighter.red, darker.green <= lighter.green, darker.blue <= lighter.blue
  require darker.red > 15 or darker.green > 15 or darker.blue > 15

  claim if has_fault(pixel_faults(darker, tested_in(region), levels), fault) {
    has_fault(pixel_faults(lighter, tested_in(region), levels), fault)
  }
}
