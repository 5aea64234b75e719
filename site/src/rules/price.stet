// What a plan costs, in cents.
import ./color
import ./folding { Format, Side }
import ./plan { Plan }
import ./shop { Binding }

// These sheets are spoiled while the press and the folder are set up for each signature.
pub const spoiled_sheets = 150

const folder_setup = 2000
const folding_per_copy = 1

// The setup, and then the price of each copy. Glued and sewn books include a printed cover.
table binding_rates(binding: Binding) -> (Int, Int) {
  :stapled => (4000, 6)
  :glued   => (32_000, 45)
  :sewn    => (42_000, 95)
}

// `color` is what the color sides cost beyond printing them in black.
pub data Estimate { paper: Int, black: Int, color: Int, folding: Int, binding: Int }

pub fn Estimate.total(self) -> Int { @paper + @black + @color + @folding + @binding }

pub fn Estimate.per_copy(self, copies: Int) -> Int { (@total() + copies / 2) / copies }

pub fn press_run(plan: Plan, format: Format) -> Int {
  // The good sheets give every copy, and one sheet fewer wouldn't.
  spec good_sheets = result - spoiled_sheets
  claim good_sheets * plan.copies_per_sheet(format) >= plan.job.copies
  claim (good_sheets - 1) * plan.copies_per_sheet(format) < plan.job.copies

  plan.job.copies.ceil_div(plan.copies_per_sheet(format)) + spoiled_sheets
}

pub fn press_sheets(plan: Plan) -> Int {
  plan.book.signatures.sum(it => press_run(plan, it.format))
}

fn one_ink(plan: Plan, format: Format) -> Int {
  sheet = plan.job.sheet
  sheet.per_plate + (press_run(plan, format) * sheet.per_thousand_passes).ceil_div(1000)
}

// What it costs to add cyan, magenta and yellow to a black side.
pub fn color_side(plan: Plan, format: Format) -> Int { 3 * one_ink(plan, format) }

fn paper(plan: Plan) -> Int {
  square_millimeters = plan.job.sheet.short * plan.job.sheet.long / 1_000_000
  (press_sheets(plan) * square_millimeters * plan.job.paper.per_square_meter).ceil_div(1_000_000)
}

pub fn estimate(plan: Plan) -> Estimate {
  (setup, per_copy) = binding_rates(plan.job.binding)
  var cost = Estimate {
    paper: paper(plan),
    black: 0,
    color: 0,
    folding: plan.book.signatures.size * (folder_setup + plan.job.copies * folding_per_copy),
    binding: setup + plan.job.copies * per_copy,
  }

  for signature in plan.book.signatures {
    for side in Side.all {
      plates = color.plates(plan.job, signature, side)
      if plates > 0 { cost.black += one_ink(plan, signature.format) }
      if plates > 1 { cost.color += color_side(plan, signature.format) }
    }
  }

  cost
}
