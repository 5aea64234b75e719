// The shop's list, written out a second time. The claims read the same tables as the code does, so
// only this catches a slip in one. When the shop changes a figure, change it here too.
import ./job { Job }
import ./plan
import ./price

// The label, a leaf's micrometers, the most pages that it folds to, and cents a square meter.
table listed_paper(paper: Paper) -> (Str, Int, Int, Int) {
  :uncoated_50 => ("50 lb uncoated", 95, 32, 14)
  :uncoated_70 => ("70 lb uncoated", 130, 16, 20)
  :gloss_60    => ("60 lb gloss", 75, 32, 17)
  :gloss_80    => ("80 lb gloss", 100, 16, 23)
  :matte_100   => ("100 lb matte", 150, 16, 30)
  :card_65     => ("65 lb card", 230, 8, 38)
}

test "every paper is as the shop lists it" {
  for it in Paper.all {
    expect (it.label, it.caliper, it.largest.pages, it.per_square_meter) == listed_paper(it)
  }
}

// The label, a leaf's micrometers, and cents a square meter.
table listed_cover(cover: Cover) -> (Str, Int, Int) {
  :basic    => ("Basic", 0, 0)
  :gloss_80 => ("80 lb gloss cover", 200, 42)
  :card_65  => ("65 lb card", 230, 38)
  :board_12 => ("12 pt board", 300, 55)
}

test "every cover is as the shop lists it" {
  for it in Cover.all {
    expect (it.label, it.caliper, it.per_square_meter) == listed_cover(it)
  }
}

// The label, and the width and height in millimeters.
table listed_size(size: PageSize) -> (Str, F64, F64) {
  :pocket    => ("Pocket, 4¼ × 5½ in", 107.95, 139.7)
  :digest    => ("Digest, 5½ × 8½ in", 139.7, 215.9)
  :trade     => ("Trade, 6 × 9 in", 152.4, 228.6)
  :square    => ("Square, 8 × 8 in", 203.2, 203.2)
  :landscape => ("Landscape, 9 × 6 in", 228.6, 152.4)
  :letter    => ("Letter, 8½ × 11 in", 215.9, 279.4)
  :a5        => ("A5, 148 × 210 mm", 148.0, 210.0)
  :a4        => ("A4, 210 × 297 mm", 210.0, 297.0)
}

fn in_mm(micrometers: Int) -> F64 { F64(micrometers) / 1000.0 }

test "every page size is as the shop lists it" {
  for it in PageSize.all {
    expect (it.label, in_mm(it.width), in_mm(it.height)) == listed_size(it)
  }

  expect in_mm(trim) == 3.175
}

// The label, the two edges in millimeters, and the cents for a plate and for a thousand passes.
table listed_sheet(sheet: PressSheet) -> (Str, F64, F64, Int, Int) {
  :small    => ("13 × 19 in", 330.2, 482.6, 1800, 600)
  :half     => ("19 × 25 in", 482.6, 635.0, 3000, 900)
  :standard => ("23 × 35 in", 584.2, 889.0, 4500, 1200)
  :large    => ("25 × 38 in", 635.0, 965.2, 5000, 1300)
  :full     => ("28 × 40 in", 711.2, 1016.0, 5500, 1400)
}

test "every press sheet is as the shop lists it" {
  for it in PressSheet.all {
    expect (it.label, in_mm(it.short), in_mm(it.long), it.per_plate, it.per_thousand_passes)
      == listed_sheet(it)
  }

  expect in_mm(gripper) == 9.525
}

// The label and the assembly, and in millimeters the thinnest spine, the thickest and the grind.
table listed_binding(binding: Binding) -> (Str, Assembly, F64, F64, F64) {
  :stapled => ("Stapled", :nested, 0.0, 4.0, 0.0)
  :glued   => ("Glued", :gathered, 2.5, 40.0, 3.175)
  :sewn    => ("Sewn", :gathered, 3.0, 60.0, 0.0)
}

test "every binding is as the shop lists it" {
  for it in Binding.all {
    expect (it.label, it.assembly, in_mm(it.thinnest), in_mm(it.thickest), in_mm(it.grind))
      == listed_binding(it)
  }
}

// The cents to set up, and for each copy.
table listed_rates(binding: Binding) -> (Int, Int) {
  :stapled => (4000, 6)
  :glued   => (32_000, 45)
  :sewn    => (42_000, 95)
}

test "every binding is charged as the shop lists it" {
  (binding, copies) = (Binding.all[each(0..Binding.all.size)], each(100, 3000))
  :available(book) = plan.offer(Job { pages: 64, copies }, binding) else panic("it doesn't fit")
  (setup, per_copy) = listed_rates(binding)
  expect price.estimate(book).binding == setup + copies * per_copy

  :available(covered) =
    plan.offer(Job { pages: 64, copies, cover: :card_65 }, binding) else panic("it doesn't fit")
  expect price.estimate(book).binding - price.estimate(covered).binding
    == if binding == :stapled { 0 } else { 20_000 + copies * 10 }
}
