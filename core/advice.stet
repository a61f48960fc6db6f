// Turns the pixel counts into a pass, or into the one instruction to follow first.

import ./faults { Fault }
import ./photo { max_pixels }
import ./rules { tally_of }
import ./scan { Counts, Tally }

// Tenths of a percent.
pub type PerMille = Int where 0 <= it <= 1000

// Nostrils and creases reach black sooner on dark skin than on light skin. So the operator can't
// allow less than 5% for them, which would fail people by their color.
pub type BlackAllowance = Int where 50 <= it <= 1000

// At least 75% of an empty picture's face region is backdrop, so an empty seat fails any of these.
pub type UnfilledAllowance = Int where 0 <= it <= 500

// This isn't an optional, since `of` gives `none` for a bad number, and that must never turn a
// check off.
pub type Allowance<Share> = off | up_to(Share)

// How much of its region each fault may cover.
pub data Allowances {
  // This leaves room for the lamp's reflection in a bare eye.
  eye_glare: Allowance<PerMille> = :up_to(20),
  face_glare: Allowance<PerMille> = :up_to(20),
  washed_out: Allowance<PerMille> = :up_to(100),
  // This leaves room for eyebrows, nostrils and a short fringe.
  blacked_out: Allowance<BlackAllowance> = :up_to(100),
  shadow: Allowance<PerMille> = :up_to(50),
  // A shadow is often tinted too, and that isn't the lamps' fault.
  color_cast: Allowance<PerMille> = :up_to(250),
}

// Returns none if the fault's check is off. That includes `unfilled`, which only an `EmptyBooth`
// can turn on.
pub fn Allowances.get(self, fault: Fault) -> PerMille? {
  match fault {
    :eye_glare => @eye_glare.share()
    :face_glare => @face_glare.share()
    :washed_out => @washed_out.share()
    :blacked_out => @blacked_out.share()
    :shadow => @shadow.share()
    :color_cast => @color_cast.share()
    :unfilled => none
  }
}

// All the allowances of one call.
pub data Checks {
  allowances: Allowances = Allowances {},
  unfilled: Allowance<UnfilledAllowance> = :off,
}

pub fn Checks.get(self, fault: Fault) -> PerMille? {
  if fault == :unfilled { @unfilled.share() } else { @allowances.get(fault) }
}

fn Allowance.share<Share: Plain>(self) -> Share? {
  match self {
    :off => none
    :up_to(share) => share
  }
}

// Dark skin outside the guide looks just like shadow, and sitting forward would show more of it. So
// the words of `sit_forward` cover both causes, the guide first.
pub type Instruction =
  | call_staff_about_color
  | call_staff_about_lamps
  | sit_back
  | uncover_face
  | sit_forward
  | tilt_glasses
  | blot_skin
  | fill_guide
  | call_staff

pub table Instruction.vietnamese(self) -> Str {
  :call_staff_about_color => "Màu ảnh bị lệch. Vui lòng gọi nhân viên."
  :call_staff_about_lamps => "Đèn cần được chỉnh lại. Vui lòng gọi nhân viên."
  :sit_back               => "Vui lòng ngồi lùi lại một chút, xa đèn hơn."
  :uncover_face           => "Vui lòng vén tóc, bỏ vật che mặt và hướng mặt về phía đèn."
  :sit_forward            => "Vui lòng giữ đầu trong khung hướng dẫn và hạ tay xuống. Nếu đã đúng, hãy ngồi nhích lên phía trước, xa phông nền hơn."
  :tilt_glasses           => "Vui lòng nghiêng kính xuống một chút hoặc tháo kính ra."
  :blot_skin              => "Vui lòng dùng khăn giấy thấm nhẹ chỗ bóng trên mặt."
  :fill_guide             => "Vui lòng chỉnh chỗ ngồi để khuôn mặt vừa khít khung hướng dẫn."
  :call_staff             => "Chưa chụp được ảnh đạt yêu cầu. Vui lòng gọi nhân viên."
}

pub table Instruction.english(self) -> Str {
  :call_staff_about_color => "The colors are off. Please call a member of staff."
  :call_staff_about_lamps => "The lamps need adjusting. Please call a member of staff."
  :sit_back               => "Please sit a little farther back from the lamp."
  :uncover_face           => "Please move hair or anything else off your face, and face the lamp."
  :sit_forward            => "Please keep your head inside the guide and your hands down. If they already are, sit farther forward, away from the background."
  :tilt_glasses           => "Please tilt your glasses down a little, or take them off."
  :blot_skin              => "Please blot the shine on your face with a tissue."
  :fill_guide             => "Please adjust your seat so that your face fills the guide."
  :call_staff             => "We couldn't get a good photo. Please call a member of staff."
}

pub type Verdict = pass | retake(Instruction)

// A check is turned on, but its region has no pixels, as when the head hides all of the wall.
pub data NothingToCheck { fault: Fault }

NothingToCheck is Shown {
  fn text(self) -> Text { "the guide leaves no pixels for the {@fault.name} check" }
}

// `tried` has the instructions that this customer has already followed.
pub fn decide(counts: Counts, checks: Checks, tried: [Instruction] = []) -> Verdict
    fails NothingToCheck {
  proved require are_of_one_picture(counts)
  claim fails == any fault: Fault { has_nothing_to_check(fault, counts, checks) }
  claim if fails NothingToCheck(e) { has_nothing_to_check(e.fault, counts, checks) }
  claim (succeeds and result == :pass) == every fault: Fault { is_satisfied(fault, counts, checks) }

  claim if succeeds and result is :retake(instruction) {
    is_helpful(instruction, counts, checks) and comes_next(instruction, counts, checks, tried)
  }

  for fault in Fault.all {
    if checks.get(fault) is not none and counts.get(fault).tested == 0 {
      fail NothingToCheck { fault }
    }
  }

  // The other checks assume a face in the guide. But shine looks just like a white wall, so that's
  // worth a try once the seat has been adjusted.
  has_face_glare = has_failed(:face_glare, counts, checks)
  if has_failed(:unfilled, counts, checks) {
    if not tried.has(:fill_guide) { return :retake(:fill_guide) }
    if has_face_glare and not tried.has(:blot_skin) { return :retake(:blot_skin) }
    return :retake(:call_staff)
  }

  if has_failed(:color_cast, counts, checks) { return :retake(:call_staff_about_color) }
  if are_lamps_at_fault(counts, checks) { return :retake(:call_staff_about_lamps) }

  // Sitting back would make the dark part of a face darker still, so it waits until that's been
  // brought into the light.
  is_blacked_out = has_failed(:blacked_out, counts, checks)
  if is_blacked_out and not tried.has(:uncover_face) { return :retake(:uncover_face) }
  if has_failed(:washed_out, counts, checks) and not is_blacked_out and not tried.has(:sit_back) {
    return :retake(:sit_back)
  }

  // Sitting forward is nearer the lamp and would add to any glare, so it waits until that's gone.
  has_eye_glare = has_failed(:eye_glare, counts, checks)
  if has_eye_glare and not tried.has(:tilt_glasses) { return :retake(:tilt_glasses) }
  if has_face_glare and not tried.has(:blot_skin) { return :retake(:blot_skin) }
  has_glare = has_eye_glare or has_face_glare
  if has_failed(:shadow, counts, checks) and not has_glare and not tried.has(:sit_forward) {
    return :retake(:sit_forward)
  }

  if Fault.all.any(fault => has_failed(fault, counts, checks)) { return :retake(:call_staff) }
  :pass
}

pub fn has_failed(fault: Fault, counts: Counts, checks: Checks) -> Bool {
  proved require are_of_one_picture(counts)
  claim if not has_nothing_to_check(fault, counts, checks) {
    result == not is_satisfied(fault, counts, checks)
  }

  allowance = checks.get(fault) else return false
  tally = counts.get(fault)
  tally.faulty * 1000 > tally.tested * allowance
}

// No way of sitting helps if a lamp is out, or if one fault needs the customer farther back and
// another needs them farther forward.
fn are_lamps_at_fault(counts: Counts, checks: Checks) -> Bool {
  proved require are_of_one_picture(counts)

  is_lamp_out(:shadow, counts, checks)
    or is_lamp_out(:blacked_out, counts, checks)
    or (has_failed(:washed_out, counts, checks) and has_failed(:shadow, counts, checks))
}

// A head's shadow or a fringe darkens part of a region. Over three quarters of it takes a dead
// lamp.
fn is_lamp_out(darkness: Fault, counts: Counts, checks: Checks) -> Bool {
  proved require are_of_one_picture(counts)

  tally = counts.get(darkness)
  has_failed(darkness, counts, checks) and tally.faulty * 4 > tally.tested * 3
}

// The rest of this file states the rules for the claims. It reads each allowance by its name, and
// doesn't call the code above, so that a slip there can't change the rules too.

spec fn are_of_one_picture(counts: Counts) -> Bool {
  every fault: Fault {
    tally_of(counts, fault).faulty <= max_pixels and tally_of(counts, fault).tested <= max_pixels
  }
}

spec fn is_within(tally: Tally, allowance: Allowance<PerMille>) -> Bool {
  if allowance is :up_to(limit) {
    tally.tested > 0 and tally.faulty * 1000 <= tally.tested * limit
  } else {
    true
  }
}

spec fn allowance_for(fault: Fault, checks: Checks) -> Allowance<PerMille> {
  allowances = checks.allowances
  match fault {
    :eye_glare => allowances.eye_glare
    :face_glare => allowances.face_glare
    :washed_out => allowances.washed_out
    :blacked_out => if allowances.blacked_out is :up_to(limit) { :up_to(limit) } else { :off }
    :shadow => allowances.shadow
    :color_cast => allowances.color_cast
    :unfilled => if checks.unfilled is :up_to(limit) { :up_to(limit) } else { :off }
  }
}

// Whether a check is off, or was made and found no more than its allowance.
pub spec fn is_satisfied(fault: Fault, counts: Counts, checks: Checks) -> Bool {
  is_within(tally_of(counts, fault), allowance_for(fault, checks))
}

pub spec fn is_on(fault: Fault, checks: Checks) -> Bool { allowance_for(fault, checks) != :off }

spec fn has_nothing_to_check(fault: Fault, counts: Counts, checks: Checks) -> Bool {
  is_on(fault, checks) and tally_of(counts, fault).tested == 0
}

// The customer is never sent to mend what's fine, or to a seat that would add to a shadow, to
// glare or to lost detail that has already failed.
pub spec fn is_helpful(instruction: Instruction, counts: Counts, checks: Checks) -> Bool {
  Fault.all.any(fault => mends(instruction, fault) and not is_satisfied(fault, counts, checks))
    and (instruction != :sit_back or is_satisfied(:shadow, counts, checks))
    and (instruction != :sit_back or is_satisfied(:blacked_out, counts, checks))
    and (instruction != :sit_forward or is_satisfied(:washed_out, counts, checks))
    and (instruction != :sit_forward or is_satisfied(:eye_glare, counts, checks))
    and (instruction != :sit_forward or is_satisfied(:face_glare, counts, checks))
}

// The shot's usual instruction is given unless it's used up. Either way, the instruction is the
// most urgent of those that are left.
pub spec fn comes_next(
  instruction: Instruction,
  counts: Counts,
  checks: Checks,
  tried: [Instruction],
) -> Bool {
  Instruction.all.all(
    usual => instruction == usual
      or not comes_first(usual, counts, checks)
      or is_used_up(usual, tried)
  )
    and is_left(instruction, counts, checks, tried)
    and Instruction.all.all(
      other => urgency(other) <= urgency(instruction) or not is_left(other, counts, checks, tried)
    )
}

spec fn is_left(
  instruction: Instruction,
  counts: Counts,
  checks: Checks,
  tried: [Instruction],
) -> Bool {
  is_called_for(instruction, counts, checks)
    and is_helpful(instruction, counts, checks)
    and not is_used_up(instruction, tried)
    and (is_satisfied(:unfilled, counts, checks)
      or instruction is :fill_guide | :blot_skin | :call_staff)
}

// A call for staff is never used up.
spec fn is_used_up(instruction: Instruction, tried: [Instruction]) -> Bool {
  tried.has(instruction)
    and instruction is not :call_staff_about_color | :call_staff_about_lamps | :call_staff
}

// The instruction is called for, and no more urgent one is.
spec fn comes_first(instruction: Instruction, counts: Counts, checks: Checks) -> Bool {
  is_called_for(instruction, counts, checks)
    and Instruction.all.all(
      other => urgency(other) <= urgency(instruction) or not is_called_for(other, counts, checks)
    )
}

spec fn urgency(instruction: Instruction) -> Int {
  match instruction {
    :fill_guide => 8
    :call_staff_about_color => 7
    :call_staff_about_lamps => 6
    :uncover_face => 5
    :sit_back => 4
    :tilt_glasses => 3
    :blot_skin => 2
    :sit_forward => 1
    :call_staff => 0
  }
}

spec fn is_called_for(instruction: Instruction, counts: Counts, checks: Checks) -> Bool {
  if instruction != :call_staff_about_lamps {
    return Fault.all.any(
      fault => mends(instruction, fault) and not is_satisfied(fault, counts, checks)
    )
  }

  has_shadow = not is_satisfied(:shadow, counts, checks)
  is_blacked_out = not is_satisfied(:blacked_out, counts, checks)
  (has_shadow and not is_within(tally_of(counts, :shadow), :up_to(750)))
    or (is_blacked_out and not is_within(tally_of(counts, :blacked_out), :up_to(750)))
    or (has_shadow and not is_satisfied(:washed_out, counts, checks))
}

spec fn mends(instruction: Instruction, fault: Fault) -> Bool {
  match instruction {
    :call_staff_about_color => fault == :color_cast
    :call_staff_about_lamps => fault == :shadow or fault == :blacked_out
    :sit_back => fault == :washed_out
    :uncover_face => fault == :blacked_out
    :sit_forward => fault == :shadow
    :tilt_glasses => fault == :eye_glare
    :blot_skin => fault == :face_glare
    :fill_guide => fault == :unfilled
    :call_staff => true
  }
}
