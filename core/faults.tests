import ../test/plain

const black = Color { red: 0, green: 0, blue: 0 }
const blue_backdrop = Color { red: 70, green: 130, blue: 215 }

const compared = Criteria {
  comparison: Comparison { shadow_percent: 80, unfilled_level: 6, light: same_light },
}

fn is_faulty(
  color: Color,
  behind: Color,
  region: Region,
  fault: Fault,
  criteria: Criteria,
) -> Bool {
  region_of(fault) == region and looks_faulty(color, behind, fault, criteria)
}

// There's an empty picture only if `behind` is given.
fn faults_of(region: Region, red: u8, green: u8, blue: u8, behind: Color? = none) -> List<Fault> {
  color = Color { red, green, blue }
  criteria = if behind is none { Criteria {} } else { compared }
  Fault.all.filter(fault => is_faulty(color, behind else black, region, fault, criteria))
}

test "glare is white, so skin that's only bright isn't glare" {
  expect faults_of(:eyes, 240, 240, 240) == [:eye_glare]
  expect faults_of(:eyes, 255, 255, 239) == []
  expect faults_of(:face, 240, 240, 240) == [:face_glare]
  expect faults_of(:face, 253, 239, 253) == []
}

test "a face loses detail at either end of the camera's range" {
  expect faults_of(:face, 254, 220, 200) == [:washed_out]
  expect faults_of(:face, 255, 255, 255) == [:face_glare, :washed_out]
  expect faults_of(:face, 8, 8, 8) == [:blacked_out]
  expect faults_of(:face, 9, 0, 0) == []
}

test "pupils may be black, and the wall may be pure white" {
  expect faults_of(:eyes, 0, 0, 0) == []
  expect faults_of(:wall, 255, 255, 255) == []
}

test "the wall has to be bright and neutral" {
  expect faults_of(:wall, 190, 170, 180) == []
  expect faults_of(:wall, 189, 189, 189) == [:shadow]
  expect faults_of(:wall, 219, 230, 240) == [:color_cast]
  expect faults_of(:wall, 150, 120, 90) == [:shadow, :color_cast]
}

test "against an empty picture, a plain shadow on blue is no cast" {
  expect faults_of(:wall, 70, 130, 215, blue_backdrop) == []
  expect faults_of(:wall, 14, 26, 43, blue_backdrop) == [:shadow]
  expect faults_of(:wall, 0, 0, 0, blue_backdrop) == [:shadow]
  expect faults_of(:wall, 220, 220, 220, blue_backdrop) == [:color_cast]
}

// Scaled to 214, the backdrop's red is 69.67, and scaled to 216 it's 70.33.
test "the scaled empty pixel isn't rounded" {
  expect faults_of(:wall, 89, 130, 214, blue_backdrop) == []
  expect faults_of(:wall, 90, 130, 214, blue_backdrop) == [:color_cast]
  expect faults_of(:wall, 51, 130, 216, blue_backdrop) == []
  expect faults_of(:wall, 50, 130, 216, blue_backdrop) == [:color_cast]
}

test "a black pixel of the empty picture gives the wall no fault" (color: Color) {
  expect faults_of(:wall, color.red, color.green, color.blue, black) == []
}

test "a backdrop color has blue of at least 128, and red at most 12 above it" {
  expect is_backdrop(Color { red: 140, green: each(0, 255), blue: 128 })
  expect is_backdrop(Color { red: each(0, 255), green: 255, blue: 255 })
  expect not is_backdrop(Color { red: 141, green: 128, blue: 128 })
  expect not is_backdrop(Color { red: 0, green: 127, blue: 127 })
}

test "the face is unfilled where it's a backdrop color that matches the empty picture" {
  expect faults_of(:face, 76, 124, 221, blue_backdrop) == [:unfilled]
  expect faults_of(:face, 63, 130, 215, blue_backdrop) == []
  expect faults_of(:face, 70, 137, 215, blue_backdrop) == []
  expect faults_of(:face, 70, 130, 208, blue_backdrop) == []
  expect faults_of(:face, 41, 36, 32, Color { red: 41, green: 36, blue: 32 }) == []
  expect faults_of(:eyes, 70, 130, 215, blue_backdrop) == []
}

fn is_unfilled_in(light: Light, rgb: [u8; 3], behind: [u8; 3], unfilled_level: u8 = 6) -> Bool {
  looks_faulty(
    Color { red: rgb[0], green: rgb[1], blue: rgb[2] },
    Color { red: behind[0], green: behind[1], blue: behind[2] },
    :unfilled,
    Criteria { comparison: Comparison { shadow_percent: 0, unfilled_level, light } },
  )
}

// In this light, 215 becomes 193.5.
test "it may match the empty pixel as that is, or in the shot's light and rounded either way" {
  expect is_unfilled_in(900_000, [each(187, 200, 209, 221); 3], [215; 3])
  expect not is_unfilled_in(900_000, [each(186, 201, 208, 222); 3], [215; 3])
}

test "what the light takes out of the backdrop colors has to match within 6, whatever the level" {
  level = u8(each(6, 255))
  expect is_unfilled_in(800_000, [each(106, 118); 3], [140; 3], level)
  expect not is_unfilled_in(800_000, [each(105, 119); 3], [140; 3], level)
}

test "it also has to be what a backdrop color could become" {
  expect is_unfilled_in(800_000, [112, 107, 102], [140, 134, 128])
  expect not is_unfilled_in(800_000, each([113, 107, 102], [111, 107, 101]), [140, 134, 128])
  expect is_unfilled_in(1_100_000, [234, 227, 220], [212, 206, 200])
  expect not is_unfilled_in(1_100_000, [235, 227, 220], [212, 206, 200])
}

test "however dim the light, its blue has to be at least 102" {
  level = u8(each(6, 255))
  expect is_unfilled_in(400_000, [102; 3], [255; 3], level)
  expect not is_unfilled_in(400_000, [102, 102, 101], [255; 3], level)
  expect is_unfilled_in(500_000, [35, 65, 102], [70, 130, 204], level)
}

test "the darkest skin isn't taken for the backdrop in any light, at any level" {
  expect not is_unfilled_in(each(0..200) * 10_000, [41, 36, 32], [each(128, 220); 3], 255)
}

test "a pixel has the plain version's faults" (
  color: Color,
  behind: Color,
  region: Region,
  criteria: Criteria,
) {
  for fault in Fault.all {
    expect is_faulty(color, behind, region, fault, criteria)
      == plain.is_faulty(color, behind, region, fault, criteria)
  }
}
