// Turns the pixel counts into a pass, or into the one instruction to follow first.

import ./faults { Fault }
import ./photo { max_pixels }
import ./scan { Counts, Tally }

// Tenths of a percent.
pub type PerMille = Int where 0 <= it <= 1000

// Nostrils and creases reach black sooner on dark skin than on light skin. So the operator can't
// allow less than 5% for them, which would fail people by their color.
pub type BlackAllowance = Int where 50 <= it <= 1000

// This isn't an optional, since `of` gives `none` for a bad number, and that must never turn a
// check off.
pub type Allowance<Share> = off | up_to(Share)

// How much of its region each fault may cover.
pub data Allowances {
  // This leaves room for the lamp's reflection in a bare eye.
  eye_glare: Allowance<PerMille> = :up_to(20),
  face_glare: Allowance<PerMille> = :up_to(20),
  washed_out: Allowance<PerMille> = :up_to(100),
  // This leaves room for eyebrows, nostrils and a short fringe.
  blacked_out: Allowance<BlackAllowance> = :up_to(100),
  shadow: Allowance<PerMille> = :up_to(50),
  // A shadow is often tinted too, and that isn't the lamps' fault.
  color_cast: Allowance<PerMille> = :up_to(250),
}

// Returns none if the fault's check is off.
pub fn Allowances.get(self, fault: Fault) -> PerMille? {
  match fault {
    :eye_glare => @eye_glare.share()
    :face_glare => @face_glare.share()
    :washed_out => @washed_out.share()
    :blacked_out => @blacked_out.share()
    :shadow => @shadow.share()
    :color_cast => @color_cast.share()
  }
}

fn Allowance.share<Share: Plain>(self) -> Share? {
  match self {
    :off => none
    :up_to(share) => share
  }
}

// Dark skin outside the guide looks just like shadow, and sitting forward would show more of it. So
// the words of `sit_forward` cover both causes, the guide first.
pub type Instruction =
  | call_staff_about_color
  | call_staff_about_lamps
  | sit_back
  | uncover_face
  | sit_forward
  | tilt_glasses
  | blot_skin

pub table Instruction.vietnamese(self) -> Str {
  :call_staff_about_color => "Màu ảnh bị lệch. Vui lòng gọi nhân viên."
  :call_staff_about_lamps => "Đèn cần được chỉnh lại. Vui lòng gọi nhân viên."
  :sit_back               => "Vui lòng ngồi lùi lại một chút, xa đèn hơn."
  :uncover_face           => "Vui lòng vén tóc, bỏ vật che mặt và hướng mặt về phía đèn."
  :sit_forward            => "Vui lòng giữ đầu trong khung hướng dẫn và hạ tay xuống. Nếu đã đúng, hãy ngồi nhích lên phía trước, xa phông nền hơn."
  :tilt_glasses           => "Vui lòng nghiêng kính xuống một chút hoặc tháo kính ra."
  :blot_skin              => "Vui lòng dùng khăn giấy thấm nhẹ chỗ bóng trên mặt."
}

pub table Instruction.english(self) -> Str {
  :call_staff_about_color => "The colors are off. Please call a member of staff."
  :call_staff_about_lamps => "The lamps need adjusting. Please call a member of staff."
  :sit_back               => "Please sit a little farther back from the lamp."
  :uncover_face           => "Please move hair or anything else off your face, and face the lamp."
  :sit_forward            => "Please keep your head inside the guide and your hands down. If they already are, sit farther forward, away from the background."
  :tilt_glasses           => "Please tilt your glasses down a little, or take them off."
  :blot_skin              => "Please blot the shine on your face with a tissue."
}

pub type Verdict = pass | retake(Instruction)

// A check is turned on, but its region has no pixels, as when the head hides all of the wall.
pub data NothingToCheck { fault: Fault }

NothingToCheck is Shown {
  fn text(self) -> Text { "the guide leaves no pixels for the {@fault.name} check" }
}

pub fn decide(counts: Counts, allowances: Allowances) -> Verdict fails NothingToCheck {
  proved require are_of_one_picture(counts)
  claim fails == any fault: Fault { has_nothing_to_check(fault, counts, allowances) }
  claim if fails NothingToCheck(e) { has_nothing_to_check(e.fault, counts, allowances) }
  claim (succeeds and result == :pass)
    == every fault: Fault { is_satisfied(fault, counts, allowances) }

  claim if succeeds and result is :retake(instruction) {
    is_helpful(instruction, counts, allowances) and comes_first(instruction, counts, allowances)
  }

  for fault in Fault.all {
    if allowances.get(fault) is not none and counts.get(fault).tested == 0 {
      fail NothingToCheck { fault }
    }
  }

  if has_failed(:color_cast, counts, allowances) { return :retake(:call_staff_about_color) }
  if are_lamps_at_fault(counts, allowances) { return :retake(:call_staff_about_lamps) }

  // Sitting back would make the dark part of a face darker still, so that's brought into the light
  // first.
  if has_failed(:blacked_out, counts, allowances) { return :retake(:uncover_face) }

  if has_failed(:washed_out, counts, allowances) { return :retake(:sit_back) }

  // Sitting forward is nearer the lamp and would add to any glare, so that's mended first.
  if has_failed(:eye_glare, counts, allowances) { return :retake(:tilt_glasses) }
  if has_failed(:face_glare, counts, allowances) { return :retake(:blot_skin) }
  if has_failed(:shadow, counts, allowances) { return :retake(:sit_forward) }
  :pass
}

pub fn has_failed(fault: Fault, counts: Counts, allowances: Allowances) -> Bool {
  proved require are_of_one_picture(counts)
  claim if not has_nothing_to_check(fault, counts, allowances) {
    result == not is_satisfied(fault, counts, allowances)
  }

  allowance = allowances.get(fault) else return false
  tally = counts.get(fault)
  tally.faulty * 1000 > tally.tested * allowance
}

// No way of sitting helps if a lamp is out, or if one fault needs the customer farther back and
// another needs them farther forward.
fn are_lamps_at_fault(counts: Counts, allowances: Allowances) -> Bool {
  proved require are_of_one_picture(counts)

  is_lamp_out(:shadow, counts, allowances)
    or is_lamp_out(:blacked_out, counts, allowances)
    or (has_failed(:washed_out, counts, allowances) and has_failed(:shadow, counts, allowances))
}

// A head's shadow or a fringe darkens part of a region. Over three quarters of it takes a dead
// lamp.
fn is_lamp_out(darkness: Fault, counts: Counts, allowances: Allowances) -> Bool {
  proved require are_of_one_picture(counts)

  tally = counts.get(darkness)
  has_failed(darkness, counts, allowances) and tally.faulty * 4 > tally.tested * 3
}

// The rest of this file states the rules for the claims. It reads each allowance by its name, and
// doesn't call the code above, so that a slip there can't change the rules too.

spec fn are_of_one_picture(counts: Counts) -> Bool {
  every fault: Fault {
    counts.get(fault).faulty <= max_pixels and counts.get(fault).tested <= max_pixels
  }
}

spec fn is_within(tally: Tally, allowance: Allowance<PerMille>) -> Bool {
  if allowance is :up_to(limit) {
    tally.tested > 0 and tally.faulty * 1000 <= tally.tested * limit
  } else {
    true
  }
}

spec fn allowance_for(fault: Fault, allowances: Allowances) -> Allowance<PerMille> {
  match fault {
    :eye_glare => allowances.eye_glare
    :face_glare => allowances.face_glare
    :washed_out => allowances.washed_out
    :blacked_out => if allowances.blacked_out is :up_to(limit) { :up_to(limit) } else { :off }
    :shadow => allowances.shadow
    :color_cast => allowances.color_cast
  }
}

// Whether a check is off, or was made and found no more than its allowance.
pub spec fn is_satisfied(fault: Fault, counts: Counts, allowances: Allowances) -> Bool {
  is_within(counts.get(fault), allowance_for(fault, allowances))
}

pub spec fn is_on(fault: Fault, allowances: Allowances) -> Bool {
  allowance_for(fault, allowances) != :off
}

spec fn has_nothing_to_check(fault: Fault, counts: Counts, allowances: Allowances) -> Bool {
  is_on(fault, allowances) and counts.get(fault).tested == 0
}

// The customer is never sent to mend what's fine, or to a seat that would add to a shadow, to
// glare or to lost detail that has already failed.
pub spec fn is_helpful(instruction: Instruction, counts: Counts, allowances: Allowances) -> Bool {
  Fault.all.any(fault => mends(instruction, fault) and not is_satisfied(fault, counts, allowances))
    and (instruction != :sit_back or is_satisfied(:shadow, counts, allowances))
    and (instruction != :sit_back or is_satisfied(:blacked_out, counts, allowances))
    and (instruction != :sit_forward or is_satisfied(:washed_out, counts, allowances))
    and (instruction != :sit_forward or is_satisfied(:eye_glare, counts, allowances))
    and (instruction != :sit_forward or is_satisfied(:face_glare, counts, allowances))
}

// The instruction is called for, and no more urgent one is.
pub spec fn comes_first(instruction: Instruction, counts: Counts, allowances: Allowances) -> Bool {
  is_called_for(instruction, counts, allowances)
    and Instruction.all.all(
      other => urgency(other) <= urgency(instruction)
        or not is_called_for(other, counts, allowances)
    )
}

spec fn urgency(instruction: Instruction) -> Int {
  match instruction {
    :call_staff_about_color => 7
    :call_staff_about_lamps => 6
    :uncover_face => 5
    :sit_back => 4
    :tilt_glasses => 3
    :blot_skin => 2
    :sit_forward => 1
  }
}

spec fn is_called_for(instruction: Instruction, counts: Counts, allowances: Allowances) -> Bool {
  if instruction != :call_staff_about_lamps {
    return Fault.all.any(
      fault => mends(instruction, fault) and not is_satisfied(fault, counts, allowances)
    )
  }

  has_shadow = not is_satisfied(:shadow, counts, allowances)
  is_blacked_out = not is_satisfied(:blacked_out, counts, allowances)
  (has_shadow and not is_within(counts.get(:shadow), :up_to(750)))
    or (is_blacked_out and not is_within(counts.get(:blacked_out), :up_to(750)))
    or (has_shadow and not is_satisfied(:washed_out, counts, allowances))
}

spec fn mends(instruction: Instruction, fault: Fault) -> Bool {
  match instruction {
    :call_staff_about_color => fault == :color_cast
    :call_staff_about_lamps => fault == :shadow or fault == :blacked_out
    :sit_back => fault == :washed_out
    :uncover_face => fault == :blacked_out
    :sit_forward => fault == :shadow
    :tilt_glasses => fault == :eye_glare
    :blot_skin => fault == :face_glare
  }
}
