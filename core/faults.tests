import ../test/plain

fn is_faulty(color: Color, region: Region, fault: Fault, levels: Levels) -> Bool {
  region_of(fault) == region and looks_faulty(color, fault, levels)
}

fn faults_of(region: Region, red: u8, green: u8, blue: u8) -> List<Fault> {
  Fault.all.filter(fault => is_faulty(Color { red, green, blue }, region, fault, Levels {}))
}

test "glare is white, so skin that's only bright isn't glare" {
  expect faults_of(:eyes, 240, 240, 240) == [:eye_glare]
  expect faults_of(:eyes, 255, 255, 239) == []
  expect faults_of(:face, 240, 240, 240) == [:face_glare]
  expect faults_of(:face, 253, 239, 253) == []
}

test "a face loses detail at either end of the camera's range" {
  expect faults_of(:face, 254, 220, 200) == [:washed_out]
  expect faults_of(:face, 255, 255, 255) == [:face_glare, :washed_out]
  expect faults_of(:face, 8, 8, 8) == [:blacked_out]
  expect faults_of(:face, 9, 0, 0) == []
}

test "pupils may be black, and the wall may be pure white" {
  expect faults_of(:eyes, 0, 0, 0) == []
  expect faults_of(:wall, 255, 255, 255) == []
}

test "the wall has to be bright and neutral" {
  expect faults_of(:wall, 190, 170, 180) == []
  expect faults_of(:wall, 189, 189, 189) == [:shadow]
  expect faults_of(:wall, 219, 230, 240) == [:color_cast]
  expect faults_of(:wall, 150, 120, 90) == [:shadow, :color_cast]
}

test "a pixel has the plain version's faults" (color: Color, region: Region, levels: Levels) {
  for fault in Fault.all {
    expect is_faulty(color, region, fault, levels) == plain.is_faulty(color, region, fault, levels)
  }
}
