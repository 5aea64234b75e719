// What a plan costs, in cents. The rates are in shop.stet, and the claims' formulas are in
// price_list.stet.
import ./color
import ./cover { FlatCover, flat_cover }
import ./folding { Format, Side }
import ./job { Copies, Job, most_pages }
import ./plan { Plan, cover_sheet }
import ./price_list {
  basic_cover_credit, black_price, black_total, color_price, color_total, cover_price, paper_price,
  plate_and_passes_price, run_for,
}
import ./shop {
  PressSheet, basic_cover_per_copy, basic_cover_setup, folder_setup, folding_per_copy,
  spoiled_sheets,
}
import ./signature { Signature }

// No run's length or plate's price comes near this. It's only here to rule out an overflow.
const ceiling = 1_000_000

// `color` is what the color sides cost beyond printing them in black. `cover` is the whole cost of
// a separate cover, so the first four are the inside's alone.
pub data Estimate { paper: Int, black: Int, color: Int, folding: Int, binding: Int, cover: Int = 0 }

pub fn Estimate.total(self) -> Int { @paper + @black + @color + @folding + @binding + @cover }

pub fn Estimate.per_copy(self, copies: Int) -> Int {
  // It's rounded to the nearest cent.
  claim if copies > 0 and @total() >= 0 { 2 * (result * copies - @total()).abs() <= copies }

  (@total() + copies / 2) / copies
}

pub fn estimate(plan: Plan) -> Estimate {
  spec job = plan.job
  spec signatures = plan.book.signatures
  claim result.paper == paper_price(job, signatures.sum(it => run_for(job, it.format)))
  claim result.black == black_total(plan, signatures)
  claim result.color == color_total(plan, signatures)
  claim result.folding == signatures.size * (folder_setup + job.copies * folding_per_copy)
  claim result.cover == (cover_run(plan)?.cost else 0)

  // Nobody pays for the basic cover as well as a separate one, and the shop never binds for free.
  claim result.binding
    == job.binding.setup + job.copies * job.binding.per_copy - basic_cover_credit(job)
  claim result.binding > 0
  claim never panics

  proof plan.is_small()
  printed = printing(plan)
  Estimate {
    paper: paper(plan),
    black: printed.black,
    color: printed.color,
    folding: plan.book.signatures.size * fold_one_sheet(plan.job.copies),
    binding: bind(plan.job),
    cover: cover_run(plan)?.cost else 0,
  }
}

fn paper(plan: Plan) -> Int {
  spec sheets = plan.book.signatures.sum(it => run_for(plan.job, it.format))
  claim result == paper_price(plan.job, sheets)

  stock(plan.job.sheet, press_sheets(plan), plan.job.paper.per_square_meter)
}

fn stock(sheet: PressSheet, count: Int, per_square_meter: Int) -> Int {
  square_millimeters = sheet.short * sheet.long / 1_000_000
  (count * square_millimeters * per_square_meter).ceil_div(1_000_000)
}

pub fn press_run(plan: Plan, format: Format) -> Int {
  // The good sheets give every copy, and one sheet fewer wouldn't.
  spec good_sheets = result - spoiled_sheets
  claim good_sheets * plan.copies_per_sheet(format) >= plan.job.copies
  claim (good_sheets - 1) * plan.copies_per_sheet(format) < plan.job.copies

  plan.job.copies.ceil_div(plan.copies_per_sheet(format)) + spoiled_sheets
}

pub fn press_sheets(plan: Plan) -> Int {
  claim result == plan.book.signatures.sum(it => run_for(plan.job, it.format))
  claim 0 <= result <= most_pages * ceiling
  claim never panics

  proof plan.is_small()
  prove every it in plan.book.signatures { 0 <= run_for(plan.job, it.format) <= ceiling }
  prove every it in plan.book.signatures {
    press_run(plan, it.format) == run_for(plan.job, it.format)
  }

  plan.book.signatures.sum(it => press_run(plan, it.format))
}

// The estimate's two lines for printing, or one side's share of them.
data Printing { black: Int, color: Int }

fn printing(plan: Plan) -> Printing {
  claim result.black == black_total(plan, plan.book.signatures)
  claim result.color == color_total(plan, plan.book.signatures)
  claim never panics

  proof plan.is_small()  // There are few signatures, so the sums can't overflow.
  var in_black = 0, in_color = 0
  for sheet, signature in plan.book.signatures {
    invariant in_black == black_total(plan, plan.book.signatures[..sheet])
    invariant in_color == color_total(plan, plan.book.signatures[..sheet])
    invariant 0 <= in_black <= sheet * 2 * ceiling and 0 <= in_color <= sheet * 6 * ceiling

    front = print_side(plan, signature, :front)
    back = print_side(plan, signature, :back)
    in_black += front.black + back.black
    in_color += front.color + back.color
  }

  Printing { black: in_black, color: in_color }
}

fn print_side(plan: Plan, signature: Signature, side: Side) -> Printing {
  proved require plan.book.signatures.has(signature)
  claim result.black == black_price(plan, signature, side) and 0 <= result.black <= ceiling
  claim result.color == color_price(plan, signature, side) and 0 <= result.color <= 3 * ceiling
  claim never panics

  proof plan.is_small()
  plates = color.plates(plan, signature, side)
  Printing {
    black: if plates > 0 { one_ink(plan, signature.format) } else { 0 },
    color: if plates > 1 { color_side(plan, signature.format) } else { 0 },
  }
}

fn one_ink(plan: Plan, format: Format) -> Int {
  require plan.job.sheet.holds(format, plan.job.size, plan.job.binding)
  claim result == plate_and_passes_price(plan.job, format) and 0 < result <= ceiling
  claim never panics

  plate_and_passes(plan.job.sheet, press_run(plan, format))
}

fn plate_and_passes(sheet: PressSheet, run: Int) -> Int {
  sheet.per_plate + (run * sheet.per_thousand_passes).ceil_div(1000)
}

// What it costs to add cyan, magenta and yellow to a black side.
pub fn color_side(plan: Plan, format: Format) -> Int {
  require plan.job.sheet.holds(format, plan.job.size, plan.job.binding)
  claim result == 3 * plate_and_passes_price(plan.job, format) and result > 0
  claim never panics

  3 * one_ink(plan, format)
}

fn fold_one_sheet(copies: Copies) -> Int { folder_setup + copies * folding_per_copy }

fn bind(job: Job) -> Int {
  charge = job.binding.setup + job.copies * job.binding.per_copy
  if job.binding == :stapled or not job.cover.is_separate() { return charge }
  charge - (basic_cover_setup + job.copies * basic_cover_per_copy)
}

// How a separate cover is printed. `sheets` includes the spoiled ones.
pub data CoverRun { sheet: PressSheet, up: Int, sheets: Int, cost: Int }

// This is none if the cover is the basic one.
pub fn cover_run(plan: Plan) -> CoverRun? {
  claim match flat_cover(plan) {
    some(flat) => result == cheapest_run(flat, plan.job.copies, cover_plates(plan))
    none => result is none
  }

  claim never panics

  flat = try flat_cover(plan)
  cheapest_run(flat, plan.job.copies, cover_plates(plan))
}

pub fn cover_plates(plan: Plan) -> Int {
  require plan.job.cover.is_separate()

  // No page of a cover is a blank, so each side has its black plate at least.
  spec signature = plan.signature(cover_sheet)
  claim result == 2 + 3 * Side.all.count(side => color.needs_color(plan, signature, side))
  claim never panics

  proof plan.is_small()
  cover = plan.signature(cover_sheet)
  color.plates(plan, cover, :front) + color.plates(plan, cover, :back)
}

// What a cover costs with this many plates. It's nothing for the basic one.
pub fn cover_cost(plan: Plan, plates: Int) -> Int {
  require 0 <= plates <= 8
  claim never panics

  flat = flat_cover(plan) else return 0
  cheapest_run(flat, plan.job.copies, plates).cost
}

pub fn cheapest_run(flat: FlatCover, copies: Copies, plates: Int) -> CoverRun {
  require 0 <= plates <= 8
  claim flat.lies_on(result.sheet, 1, 1) and result.up == flat.copies_on(result.sheet)
  claim result.cost == cover_price(flat, copies, plates, result.sheet)

  // The good sheets give every copy, and one sheet fewer wouldn't.
  spec good_sheets = result.sheets - spoiled_sheets
  claim (good_sheets - 1) * result.up < copies <= good_sheets * result.up

  // No sheet that holds the cover is cheaper, and none that's as cheap is smaller.
  claim every other: PressSheet {
    if flat.lies_on(other, 1, 1) {
      price = cover_price(flat, copies, plates, other)
      result.cost < price
        or (result.cost == price
          and result.sheet.short * result.sheet.long <= other.short * other.long)
    }
  }

  claim never panics

  // The sheets are listed from the smallest, and the first of the cheapest is taken.
  runs = PressSheet.all.filter_map(sheet => run_on(sheet, flat, copies, plates))
  runs.min_by(run => run.cost) else panic("no sheet holds the cover")
}

fn run_on(sheet: PressSheet, flat: FlatCover, copies: Copies, plates: Int) -> CoverRun? {
  require 0 <= plates <= 8
  claim (result is not none) == flat.lies_on(sheet, 1, 1)
  claim if result is some(run) {
    run.sheet == sheet
      and run.up == flat.copies_on(sheet)
      and run.cost == cover_price(flat, copies, plates, sheet)
      and (run.sheets - spoiled_sheets - 1) * run.up
        < copies
        <= (run.sheets - spoiled_sheets) * run.up
  }

  claim never panics

  up = flat.copies_on(sheet)
  if up == 0 { return none }
  sheets = copies.ceil_div(up) + spoiled_sheets
  printing = plates * plate_and_passes(sheet, sheets)
  cost = stock(sheet, sheets, flat.paper.per_square_meter) + printing + fold_one_sheet(copies)
  CoverRun { sheet, up, sheets, cost }
}

// How many press sheets are run, and how many times a signature or a cover is printed on each.
pub data Run { sheets: Int, up: Int }

// A signature runs on the job's press sheet, and a separate cover on the one that's cheapest for
// it.
pub fn run_of(plan: Plan, sheet: Int) -> Run {
  require plan.has_sheet(sheet)
  claim if sheet == cover_sheet {
    flat_cover(plan) is some(flat)
      and cover_run(plan) is some(run)
      and result.up == flat.copies_on(run.sheet)
  } else {
    result.up == plan.copies_per_sheet(plan.book.signatures[sheet].format)
  }

  // The good sheets give every copy, and one sheet fewer wouldn't.
  spec good_sheets = result.sheets - spoiled_sheets
  claim (good_sheets - 1) * result.up < plan.job.copies <= good_sheets * result.up

  if sheet == cover_sheet and cover_run(plan) is some(run) {
    return Run { sheets: run.sheets, up: run.up }
  }

  format = plan.signature(sheet).format
  Run { sheets: press_run(plan, format), up: plan.copies_per_sheet(format) }
}

// How much the estimate rises if a black side of this sheet gets color. That may move a cover to
// another press sheet.
pub fn color_quote(plan: Plan, sheet: Int) -> Int {
  require plan.has_sheet(sheet) and (sheet != cover_sheet or cover_plates(plan) < 8)
  claim never panics

  if sheet != cover_sheet { return color_side(plan, plan.signature(sheet).format) }
  plates = cover_plates(plan)
  cover_cost(plan, plates + 3) - cover_cost(plan, plates)
}

// What clearing all color would save.
pub fn color_adds(plan: Plan) -> Int {
  printing(plan).color + (cover_run(plan)?.cost else 0) - cover_cost(plan, 2)
}
