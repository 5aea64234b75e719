// Imposition is the printer's word for where each page goes on the flat sheet.
import ./folding { Format, Place, Side }

// Which of a signature's own pages is printed in each slot, counting from 1. Up to sixteen pages,
// these are the layouts in any printer's handbook.
table layout(format: Format, side: Side) -> List<Int> {
  :four       | :front => [4, 1]
  :four       | :back  => [2, 3]
  :eight      | :front => [5, 4, 8, 1]
  :eight      | :back  => [3, 6, 2, 7]
  :sixteen    | :front => [5, 12, 9, 8, 4, 13, 16, 1]
  :sixteen    | :back  => [7, 10, 11, 6, 2, 15, 14, 3]
  :thirty_two | :front => [5, 28, 29, 4, 12, 21, 20, 13, 9, 24, 17, 16, 8, 25, 32, 1]
  :thirty_two | :back  => [3, 30, 27, 6, 14, 19, 22, 11, 15, 18, 23, 10, 2, 31, 26, 7]
}

// How many of the signature's pages are read before the one in this slot.
pub fn rank(format: Format, side: Side, slot: Int) -> Int {
  require 0 <= slot < format.pages_per_side()
  claim 0 <= result < format.pages

  layout(format, side)[slot] - 1
}

// Rows are printed head to head, and the bottom one is upright.
pub fn is_upside_down(format: Format, slot: Int) -> Bool {
  (format.rows - slot / format.columns) % 2 == 0
}

// Folding leaves every page in one pile, under just the pages that are read before it, and turns
// around just those that were printed upside down.
pub proof fn folds_into_order(format: Format, side: Side, slot: Int) {
  require 0 <= slot < format.pages_per_side()
  claim format.follow(side, slot, format.fold_count) == Place {
    column: 0,
    row: 0,
    depth: rank(format, side, slot),
    is_turned_around: is_upside_down(format, slot),
  }
}

// Each of a signature's pages is in just one slot.
pub fn slot_of(format: Format, wanted: Int) -> (Side, Int) {
  require 0 <= wanted < format.pages
  claim 0 <= result.1 < format.pages_per_side() and rank(format, result.0, result.1) == wanted
  claim every side: Side {
    every slot in 0..format.pages_per_side() {
      if rank(format, side, slot) == wanted { result == (side, slot) }
    }
  }

  if layout(format, :front).find(wanted + 1) is some(slot) { return (:front, slot) }
  (:back, layout(format, :back).find(wanted + 1) else panic("the layout lacks a page"))
}
