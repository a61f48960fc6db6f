import ./faults { fault_count }

// Every region has 1,000 pixels, so that a count is also a share in tenths of a percent.
fn counts_with(faulty: [(Fault, Size)]) -> Counts {
  var counts = Counts { tallies: [Tally { faulty: 0, tested: 1000 }; fault_count] }
  for (fault, pixels) in faulty { counts.tallies[Int(fault)].faulty = pixels }
  counts
}

fn verdict_on(faulty: [(Fault, Size)], tried: [Instruction] = []) -> Verdict {
  decide(counts_with(faulty), Checks { unfilled: :up_to(30) }, tried)
}

fn allowing_shadow(shadow: Allowance<PerMille>) -> Checks {
  Checks { allowances: Allowances { shadow } }
}

test "a fault may use up its allowance, and one more pixel brings its instruction" {
  cases: List<(Fault, Size, Instruction)> = [
    (:eye_glare, 20, :tilt_glasses),
    (:face_glare, 20, :blot_skin),
    (:washed_out, 100, :sit_back),
    (:blacked_out, 100, :uncover_face),
    (:shadow, 50, :sit_forward),
    (:color_cast, 250, :call_staff_about_color),
    (:unfilled, 30, :fill_guide),
  ]

  for (fault, allowed, instruction) in cases {
    expect verdict_on([(fault, allowed)]) == :pass
    expect verdict_on([(fault, allowed + 1)]) == :retake(instruction)
  }
}

test "the booth's faults come first, then a hidden face, the lamp, glare and shadow" {
  expect verdict_on([(:color_cast, 300), (:shadow, 1000)]) == :retake(:call_staff_about_color)
  expect verdict_on([(:washed_out, 200), (:blacked_out, 300)]) == :retake(:uncover_face)
  expect verdict_on([(:blacked_out, 200), (:shadow, 300)]) == :retake(:uncover_face)
  expect verdict_on([(:washed_out, 200), (:eye_glare, 900)]) == :retake(:sit_back)
  expect verdict_on([(:shadow, 60), (:eye_glare, 900)]) == :retake(:tilt_glasses)
  expect verdict_on([(:eye_glare, 30), (:face_glare, 90)]) == :retake(:tilt_glasses)
  expect verdict_on([(:shadow, 700), (:face_glare, 30)]) == :retake(:blot_skin)
}

test "filling the guide comes before everything, even a call for staff" {
  expect verdict_on([(each(Fault.all), 1000), (:unfilled, 31)]) == :retake(:fill_guide)
}

test "a customer isn't sent back and forth" {
  expect verdict_on([(:washed_out, 200), (:shadow, 200)]) == :retake(:call_staff_about_lamps)
}

test "a customer isn't blamed for a dead lamp" {
  expect verdict_on([(:shadow, 750)]) == :retake(:sit_forward)
  expect verdict_on([(:shadow, 751)]) == :retake(:call_staff_about_lamps)
  expect verdict_on([(:blacked_out, 750)]) == :retake(:uncover_face)
  expect verdict_on([(:blacked_out, 751)]) == :retake(:call_staff_about_lamps)
}

// Returns what a customer hears, up to the first call for staff, if nothing that they try helps.
fn instructions_for(failed: [Fault]) -> List<Instruction> {
  var heard = List<Instruction>()
  for _ in Instruction.all {
    :retake(instruction) = verdict_on(failed.map(fault => (fault, 300)), heard) else break
    heard.push(instruction)
    if instruction.english().ends_with("Please call a member of staff.") { break }
  }

  heard
}

test "a customer hears each instruction that would help once, and is then told to call staff" {
  expect instructions_for([:washed_out, :eye_glare, :face_glare])
    == [:sit_back, :tilt_glasses, :blot_skin, :call_staff]
  expect instructions_for([:blacked_out, :shadow]) == [:uncover_face, :sit_forward, :call_staff]
}

test "a customer whose face stays too dark isn't sent back from the lamp" {
  expect instructions_for([:blacked_out, :washed_out]) == [:uncover_face, :call_staff]
  expect instructions_for([:blacked_out, :washed_out, :face_glare])
    == [:uncover_face, :blot_skin, :call_staff]
}

test "a customer whose glare stays isn't sent nearer the lamp" {
  expect instructions_for([:eye_glare, :shadow]) == [:tilt_glasses, :call_staff]
  expect instructions_for([:face_glare, :shadow]) == [:blot_skin, :call_staff]
}

test "if adjusting the seat didn't fill the guide, no other check but shine is believed" {
  other: (Fault, Size) = (each(Fault.all.filter(fault => fault != :face_glare)), 1000)
  expect verdict_on([other, (:unfilled, 31)], [:fill_guide]) == :retake(:call_staff)

  shiny: List<(Fault, Size)> = [other, (:unfilled, 31), (:face_glare, 21)]
  expect verdict_on(shiny, [:fill_guide]) == :retake(:blot_skin)
  expect verdict_on(shiny, [:fill_guide, :blot_skin]) == :retake(:call_staff)
}

test "a call for staff is never skipped" (tried: List<Instruction>) {
  expect verdict_on([(:color_cast, 300), (:eye_glare, 30)], tried)
    == :retake(:call_staff_about_color)
  expect verdict_on([(:shadow, 751), (:eye_glare, 30)], tried) == :retake(:call_staff_about_lamps)
}

test "an instruction that has nothing to do with the shot changes nothing" {
  others = Instruction.all.filter(it => it != :blot_skin)
  expect verdict_on([(:face_glare, 30)], others) == :retake(:blot_skin)
  expect verdict_on([], Instruction.all) == :pass
}

test "a check that's off fails nothing, and an allowance of zero allows nothing" {
  expect decide(counts_with([(:shadow, 1000)]), allowing_shadow(:off)) == :pass
  expect decide(counts_with([]), allowing_shadow(:up_to(0))) == :pass
  expect decide(counts_with([(:shadow, 1)]), allowing_shadow(:up_to(0))) == :retake(:sit_forward)
}

test "a check that has no pixels to look at isn't a pass" {
  var counts = counts_with([])
  counts.tallies[Int(Fault.shadow)] = Tally {}
  expect decide(counts, Checks {}) fails NothingToCheck { fault: :shadow }
  expect decide(counts, allowing_shadow(:off)) == :pass
}

test "each instruction has its own words in both languages" {
  expect Set.of(Instruction.all.map(it => it.vietnamese())).size == Instruction.all.size
  expect Set.of(Instruction.all.map(it => it.english())).size == Instruction.all.size
}

// The proofs end at the instruction, so they wouldn't notice if two rows of words changed places.
test "each instruction's words say what it's for" {
  cases: List<(Instruction, Str, Str)> = [
    (:call_staff_about_color, "Màu ảnh", "colors"),
    (:call_staff_about_lamps, "Đèn cần được chỉnh", "lamps need adjusting"),
    (:sit_back, "lùi lại", "farther back"),
    (:uncover_face, "vật che mặt", "off your face"),
    (:sit_forward, "lên phía trước", "farther forward"),
    (:tilt_glasses, "nghiêng kính", "tilt your glasses"),
    (:blot_skin, "chỗ bóng", "shine"),
    (:fill_guide, "vừa khít khung", "fills the guide"),
    (:call_staff, "Chưa chụp được ảnh", "couldn't get a good photo"),
  ]

  expect cases.map(case => case.0) == Instruction.all
  for (instruction, vietnamese, english) in cases {
    expect instruction.vietnamese().contains(vietnamese)
    expect instruction.english().contains(english)
  }
}
