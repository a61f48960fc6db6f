import ../test/plain
import ./judge { Comparison }
import ./light { same_light }
import ./rules { Criteria }
import ./samples { block_judge_of, flat_planes }

const black = Color { red: 0, green: 0, blue: 0 }
const blue_backdrop = Color { red: 70, green: 130, blue: 215 }

const compared = Criteria {
  comparison: Comparison { shadow_percent: 80, unfilled_level: 6, light: same_light },
}

fn is_faulty(
  color: Color,
  behind: Color,
  region: Region,
  fault: Fault,
  criteria: Criteria,
) -> Bool {
  region_of(fault) == region
    and block_judge_of(criteria, flat_planes(behind)).faulty(flat_planes(color), 1, fault) == 1
}

// There's an empty picture only if `behind` is given.
fn faults_of(region: Region, red: u8, green: u8, blue: u8, behind: Color? = none) -> List<Fault> {
  color = Color { red, green, blue }
  criteria = if behind is none { Criteria {} } else { compared }
  Fault.all.filter(fault => is_faulty(color, behind else black, region, fault, criteria))
}

test "glare is white, so skin that's only bright isn't glare" {
  expect faults_of(:eyes, 240, 240, 240) == [:eye_glare]
  expect faults_of(:eyes, 255, 255, 239) == []
  expect faults_of(:face, 240, 240, 240) == [:face_glare]
  expect faults_of(:face, 253, 239, 253) == []
}

test "a face loses detail at either end of the camera's range" {
  expect faults_of(:face, 254, 220, 200) == [:washed_out]
  expect faults_of(:face, 255, 255, 255) == [:face_glare, :washed_out]
  expect faults_of(:face, 8, 8, 8) == [:blacked_out]
  expect faults_of(:face, 9, 0, 0) == []
}

test "pupils may be black, and the wall may be pure white" {
  expect faults_of(:eyes, 0, 0, 0) == []
  expect faults_of(:wall, 255, 255, 255) == []
}

test "the wall has to be bright and neutral" {
  expect faults_of(:wall, 190, 170, 180) == []
  expect faults_of(:wall, 189, 189, 189) == [:shadow]
  expect faults_of(:wall, 219, 230, 240) == [:color_cast]
  expect faults_of(:wall, 150, 120, 90) == [:shadow, :color_cast]
}

test "against an empty picture, a plain shadow on blue is no cast" {
  expect faults_of(:wall, 70, 130, 215, blue_backdrop) == []
  expect faults_of(:wall, 14, 26, 43, blue_backdrop) == [:shadow]
  expect faults_of(:wall, 0, 0, 0, blue_backdrop) == [:shadow]
  expect faults_of(:wall, 220, 220, 220, blue_backdrop) == [:color_cast]
}

// Scaled to 214, the backdrop's red is 69.67, and scaled to 216 it's 70.33.
test "the scaled empty pixel isn't rounded" {
  expect faults_of(:wall, 89, 130, 214, blue_backdrop) == []
  expect faults_of(:wall, 90, 130, 214, blue_backdrop) == [:color_cast]
  expect faults_of(:wall, 51, 130, 216, blue_backdrop) == []
  expect faults_of(:wall, 50, 130, 216, blue_backdrop) == [:color_cast]
}

test "a black pixel of the empty picture gives the wall no fault" (color: Color) {
  expect faults_of(:wall, color.red, color.green, color.blue, black) == []
}

test "the face is unfilled where it's a backdrop color that matches the empty picture" {
  expect faults_of(:face, 76, 124, 221, blue_backdrop) == [:unfilled]
  expect faults_of(:face, 63, 130, 215, blue_backdrop) == []
  expect faults_of(:face, 70, 137, 215, blue_backdrop) == []
  expect faults_of(:face, 70, 130, 208, blue_backdrop) == []
  expect faults_of(:face, 41, 36, 32, Color { red: 41, green: 36, blue: 32 }) == []
  expect faults_of(:eyes, 70, 130, 215, blue_backdrop) == []
}

test "a pixel has the plain version's faults" (
  color: Color,
  behind: Color,
  region: Region,
  criteria: Criteria,
) {
  for fault in Fault.all {
    expect is_faulty(color, behind, region, fault, criteria)
      == plain.is_faulty(color, behind, region, fault, criteria)
  }
}
