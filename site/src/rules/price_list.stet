// The formulas for prices, written out a second time for the claims in price.stet and
// promises.stet. Nothing here runs. Keep it apart from price.stet, so that one slip can't change
// both.
import ./color
import ./cover { FlatCover }
import ./folding { Format, Side }
import ./job { Job }
import ./plan { Plan }
import ./shop { PressSheet, folder_setup, folding_per_copy, spoiled_sheets }
import ./signature { Signature }

// None of these first four looks at the color pages.
pub spec fn run_for(job: Job, format: Format) -> Int {
  job.copies.ceil_div(job.sheet.copies_of(format, job.size, job.binding)) + spoiled_sheets
}

// What one ink costs on one side of a signature.
pub spec fn plate_and_passes_price(job: Job, format: Format) -> Int {
  job.sheet.per_plate + (run_for(job, format) * job.sheet.per_thousand_passes).ceil_div(1000)
}

pub spec fn paper_price(job: Job, sheets: Int) -> Int {
  area = job.sheet.short * job.sheet.long / 1_000_000
  (sheets * area * job.paper.per_square_meter).ceil_div(1_000_000)
}

pub spec fn cover_price(flat: FlatCover, copies: Int, plates: Int, sheet: PressSheet) -> Int {
  run = copies.ceil_div(flat.copies_on(sheet)) + spoiled_sheets
  area = sheet.short * sheet.long / 1_000_000
  (run * area * flat.paper.per_square_meter).ceil_div(1_000_000)
    + plates * (sheet.per_plate + (run * sheet.per_thousand_passes).ceil_div(1000))
    + (folder_setup + copies * folding_per_copy)
}

// A side's first plate is its black one, and the other three are for color.
pub spec fn black_price(plan: Plan, signature: Signature, side: Side) -> Int {
  if color.plates(plan, signature, side) > 0 {
    plate_and_passes_price(plan.job, signature.format)
  } else {
    0
  }
}

pub spec fn color_price(plan: Plan, signature: Signature, side: Side) -> Int {
  if color.plates(plan, signature, side) == 4 {
    3 * plate_and_passes_price(plan.job, signature.format)
  } else {
    0
  }
}

pub spec fn black_total(plan: Plan, signatures: [Signature]) -> Int {
  signatures.sum(it => black_price(plan, it, :front) + black_price(plan, it, :back))
}

pub spec fn color_total(plan: Plan, signatures: [Signature]) -> Int {
  signatures.sum(it => color_price(plan, it, :front) + color_price(plan, it, :back))
}

// What comes off the binding when a glued or sewn book has a separate cover. README.md promises
// these two figures, so they aren't read from shop.stet. A slip there then fails the proof.
pub spec fn basic_cover_credit(job: Job) -> Int {
  if job.cover != :basic and job.binding != :stapled { 20_000 + job.copies * 10 } else { 0 }
}
