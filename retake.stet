// Checks a passport photo's lighting and background, and gives the customer one useful instruction
// before the next shot.
//
//     report = retake.advise(retake.Photo.new(width, height, rgb), guide, retake.Limits {})
//     if report.verdict is :retake(instruction) { Console.print(instruction.vietnamese()) }
//
// A booth that has a picture of itself with nobody in it calls `advise_against` instead.

pub module

// A panic would take the booth down while a customer waits.
must not panic

import ./core/advice { Checks }
import ./core/bands { Bands }
import ./core/empty_booth
import ./core/faults
import ./core/inspection { Inspection }
import ./core/layout { Layout }
import ./core/photo as photos
import ./core/preview
import ./core/rules { Scene }
import ./core/scan { Scan }

// What the booth supplies.
pub type Photo = photos.Photo
pub type Side = photos.Side
pub type Guide = layout.Guide
pub type Point = layout.Point
pub type EmptyBooth = empty_booth.EmptyBooth

// What the operator sets.
pub type Levels = faults.Levels
pub type BlackLevel = faults.BlackLevel
pub type Allowances = advice.Allowances
pub type Allowance<Share> = advice.Allowance<Share>
pub type PerMille = advice.PerMille
pub type BlackAllowance = advice.BlackAllowance
pub type UnfilledAllowance = advice.UnfilledAllowance
pub type HairMargin = layout.HairMargin
pub type Percent = faults.Percent

// What comes back.
pub type Verdict = advice.Verdict
pub type Instruction = advice.Instruction
pub type Fault = faults.Fault
pub type Counts = scan.Counts
pub type Tally = scan.Tally
pub type Color = faults.Color

// The ways in which a call can fail. None of them is the customer's doing.
pub type PhotoError = photos.PhotoError
pub type GuideError = layout.GuideError
pub type EmptyBoothError = empty_booth.EmptyBoothError
pub type NothingToCheck = advice.NothingToCheck

pub data Limits {
  levels: Levels = Levels {},
  allowances: Allowances = Allowances {},
  hair_margin: HairMargin = 25,
}

pub data Report {
  verdict: Verdict,
  failed: List<Fault>,  // Every check that failed, and not just the one that the verdict is about.
  counts: Counts,       // Every fault is counted, even if its check is off.
  preview: List<u8>,    // A copy of the photo's bytes, with the failed checks' pixels marked.
}

// Checks a shot against the operator's limits. `tried` has the instructions that this customer has
// already followed, in any order. None of them is given again, unless it's to call staff.
pub fn advise(photo: Photo, guide: Guide, limits: Limits, tried: [Instruction] = []) -> Report
    fails GuideError | NothingToCheck {
  spec scene = rules.scene(photo, guide, limits.hair_margin, limits.levels, none)
  spec checks = Checks { allowances: limits.allowances, unfilled: :off }

  claim never panics
  claim terminates

  // A call fails only for a bad guide, or for a check that's on and has no pixels to test.
  claim (fails GuideError(_)) == not rules.is_valid(guide, photo.width, photo.height)
  claim succeeds
    == (rules.is_valid(guide, photo.width, photo.height)
      and every fault: Fault { not lacks_pixels(fault, scene, checks) })

  claim if fails NothingToCheck(e) { lacks_pixels(e.fault, scene, checks) }
  claim if succeeds { is_right(result, scene, checks, tried) }
  claim if succeeds and result.verdict == :pass { result.preview == photo.rgb }

  regions = Layout.new(photo.width, photo.height, guide, limits.hair_margin)
  inspection = Inspection.new(photo, none, regions, Bands.new(photo), limits.levels)
  report_on(
    inspection,
    scan.scan_photo(inspection),
    Checks { allowances: limits.allowances },
    tried,
  )
}

// Checks a shot against the operator's limits, and against a picture of the same booth when it's
// empty. This is a call of its own so that `advise` can't fail with an `EmptyBoothError`.
pub fn advise_against(
  photo: Photo,
  empty: EmptyBooth,
  guide: Guide,
  limits: Limits,
  tried: [Instruction] = [],
) -> Report fails GuideError | EmptyBoothError | NothingToCheck {
  spec scene = rules.scene(photo, guide, limits.hair_margin, limits.levels, empty)
  spec checks = Checks { allowances: limits.allowances, unfilled: empty.unfilled_allowance }
  spec is_guide_valid = rules.is_valid(guide, photo.width, photo.height)
  spec refusal = refusal_of(empty.photo, photo, scene)

  claim never panics
  claim terminates

  // A call fails for a bad guide, or else a bad empty picture, or else a check with no pixels.
  claim (fails GuideError(_)) == not is_guide_valid
  claim (fails EmptyBoothError(_)) == (is_guide_valid and refusal is not none)
  claim if fails EmptyBoothError(e) { refusal == e }
  claim succeeds
    == (is_guide_valid
      and refusal is none
      and every fault: Fault { not lacks_pixels(fault, scene, checks) })

  claim if fails NothingToCheck(e) { lacks_pixels(e.fault, scene, checks) }
  claim if succeeds { is_right(result, scene, checks, tried) }
  claim if succeeds and result.verdict == :pass { result.preview == photo.rgb }

  regions = Layout.new(photo.width, photo.height, guide, limits.hair_margin)
  if empty.photo.width != photo.width or empty.photo.height != photo.height {
    fail EmptyBoothError.different_size
  }

  inspection = Inspection.new(photo, empty, regions, Bands.new(photo), limits.levels)
  scanned = scan.scan_photo(inspection)
  empty_booth.check_backdrop(scanned.totals)
  all_checks = Checks { allowances: limits.allowances, unfilled: empty.unfilled_allowance }
  report_on(inspection, scanned, all_checks, tried)
}

fn report_on(
  inspection: Inspection,
  take scanned: Scan,
  checks: Checks,
  tried: [Instruction],
) -> Report fails NothingToCheck {
  spec scene = inspection.scene()
  proved require scanned.is_of(scene)
  proved require scene.has_counts(scanned.totals.counts, scene.size())
  claim fails == any fault: Fault { lacks_pixels(fault, scene, checks) }
  claim if fails NothingToCheck(e) { lacks_pixels(e.fault, scene, checks) }
  claim if succeeds { is_right(result, scene, checks, tried) }
  claim if succeeds and result.verdict == :pass { result.preview == inspection.photo.rgb }

  counts = scanned.totals.counts
  verdict = advice.decide(counts, checks, tried)
  failed = Fault.all.filter(fault => advice.has_failed(fault, counts, checks))
  marked = preview.marked_copy(inspection, scanned, failed)
  Report { verdict, failed, counts, preview: marked }
}

// Returns the color that marks a fault in the preview, for a legend beside it.
pub fn mark_color(fault: Fault) -> Color {
  claim result == rules.mark_of(fault)

  preview.mark_color(fault)
}

// The rest of this file is for the claims.

// Why an empty picture is refused, if it is.
spec fn refusal_of(empty: Photo, shot: Photo, scene: Scene) -> EmptyBoothError? {
  if empty.width != shot.width or empty.height != shot.height { return :different_size }
  if scene.lacks_backdrop_for(:unfilled) { return :face_not_backdrop }
  if scene.lacks_backdrop_for(:shadow) { return :wall_not_backdrop }
  none
}

// The check is on, and has no pixels to test.
spec fn lacks_pixels(fault: Fault, scene: Scene, checks: Checks) -> Bool {
  advice.is_on(fault, checks) and scene.tested(fault, scene.size()) == 0
}

// The counts and the preview are right for every pixel, and the verdict follows from those counts
// and from what's been tried.
internal spec fn is_right(
  report: Report,
  scene: Scene,
  checks: Checks,
  tried: [Instruction],
) -> Bool {
  opaque
  Report { verdict, failed, counts, preview: marked } = report
  scene.has_counts(counts, scene.size())
    and scene.has_preview(marked, failed)
    and (verdict == :pass) == (every fault: Fault { advice.is_satisfied(fault, counts, checks) })
    and (every fault: Fault {
      failed.has(fault) == not advice.is_satisfied(fault, counts, checks)
    })
    and rules.is_in_order(failed)
    and if verdict is :retake(instruction) {
      advice.is_helpful(instruction, counts, checks)
        and advice.comes_next(instruction, counts, checks, tried)
    } else {
      true
    }
}
