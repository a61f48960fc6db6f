// Checks a passport photo's lighting and background, and gives the customer one useful instruction
// before the next shot.
//
//     report = retake.advise(retake.Photo.new(width, height, rgb), guide, retake.Limits {})
//     if report.verdict is :retake(instruction) { Console.print(instruction.vietnamese()) }

pub module

// A panic would take the booth down while a customer waits.
must not panic

import ./core/advice
import ./core/bands { Bands }
import ./core/faults
import ./core/layout
import ./core/photo as photos
import ./core/preview
import ./core/rules
import ./core/scan

// What the booth supplies.
pub type Photo = photos.Photo
pub type Side = photos.Side
pub type Guide = layout.Guide
pub type Point = layout.Point

// What the operator sets.
pub type Levels = faults.Levels
pub type BlackLevel = faults.BlackLevel
pub type Allowances = advice.Allowances
pub type Allowance<Share> = advice.Allowance<Share>
pub type PerMille = advice.PerMille
pub type BlackAllowance = advice.BlackAllowance
pub type HairMargin = layout.HairMargin

// What comes back.
pub type Verdict = advice.Verdict
pub type Instruction = advice.Instruction
pub type Fault = faults.Fault
pub type Counts = scan.Counts
pub type Tally = scan.Tally
pub type Color = faults.Color

// The ways in which a call can fail. None of them is the customer's doing.
pub type PhotoError = photos.PhotoError
pub type GuideError = layout.GuideError
pub type NothingToCheck = advice.NothingToCheck

pub data Limits {
  levels: Levels = Levels {},
  allowances: Allowances = Allowances {},
  hair_margin: HairMargin = 25,
}

pub data Report {
  verdict: Verdict,
  failed: List<Fault>,  // Every check that failed, and not just the one that the verdict is about.
  counts: Counts,       // Every fault is counted, even if its check is off.
  preview: List<u8>,    // A copy of the photo's bytes, with the failed checks' pixels marked.
}

// Checks a shot against the operator's limits.
pub fn advise(photo: Photo, guide: Guide, limits: Limits) -> Report
    fails GuideError | NothingToCheck {
  spec scene = rules.scene(photo, guide, limits.hair_margin, limits.levels)

  claim never panics
  claim terminates

  // A call fails only for a bad guide, or for a check that's on and has no pixels to test.
  claim (fails GuideError(_)) == not rules.is_valid(guide, photo.width, photo.height)
  claim succeeds
    == (rules.is_valid(guide, photo.width, photo.height) and every fault: Fault {
      not advice.is_on(fault, limits.allowances) or scene.tested(fault, scene.size()) > 0
    })

  claim if fails NothingToCheck(e) {
    advice.is_on(e.fault, limits.allowances) and scene.tested(e.fault, scene.size()) == 0
  }

  // The counts and the preview are right for every pixel.
  claim if succeeds { scene.has_counts(result.counts, scene.size()) }
  claim if succeeds { scene.has_preview(result.preview, result.failed) }
  claim if succeeds and result.verdict == :pass { result.preview == photo.rgb }

  // The verdict follows from those counts.
  claim if succeeds {
    (result.verdict == :pass)
      == every fault: Fault { advice.is_satisfied(fault, result.counts, limits.allowances) }
  }

  claim if succeeds {
    every fault: Fault {
      result.failed.has(fault) == not advice.is_satisfied(fault, result.counts, limits.allowances)
    }
  }

  claim if succeeds { rules.is_in_order(result.failed) }
  claim if succeeds and result.verdict is :retake(instruction) {
    advice.is_helpful(instruction, result.counts, limits.allowances)
      and advice.comes_first(instruction, result.counts, limits.allowances)
  }

  regions = layout.Layout.new(photo.width, photo.height, guide, limits.hair_margin)
  bands = Bands.new(photo)
  scanned = scan.scan_photo(photo, bands, regions, limits.levels)
  counts = scanned.counts
  verdict = advice.decide(counts, limits.allowances)
  failed = Fault.all.filter(fault => advice.has_failed(fault, counts, limits.allowances))
  Report {
    verdict,
    failed,
    counts,
    preview: preview.marked_copy(photo, scanned, bands, regions, limits.levels, failed),
  }
}

// Returns the color that marks a fault in the preview, for a legend beside it.
pub fn mark_color(fault: Fault) -> Color {
  claim result == rules.mark_of(fault)

  preview.mark_color(fault)
}
