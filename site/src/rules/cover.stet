// The size of a separate cover, and how it lies on a press sheet.
import ./plan { Plan }
import ./shop { Cover, PressSheet, trim }

// A cover that's trimmed and lying flat. A stapled one has a fold in place of a spine panel.
pub type FlatCover {
  pub readonly paper: Cover,
  pub readonly width: Int,
  pub readonly height: Int,
  pub readonly spine_panel: Int,
}
  claim @width > 0 and @height > 0
  // There's always a press sheet for it.
  claim PressSheet.full.has_room_for(@width + 2 * trim, @height + 2 * trim)

pub fn flat_cover(plan: Plan) -> FlatCover? {
  spec job = plan.job
  claim (result is none) == (job.cover == :basic)

  // It covers the first page and the last. Unless it's stapled, it also spans every leaf that's
  // bound, blanks and all, and its own two.
  spec leaves = plan.book.signatures.sum(it => it.format.leaves())
  spec across = job.cover.caliper + leaves * job.paper.caliper + job.cover.caliper
  claim if result is some(flat) {
    flat.paper == job.cover
      and flat.height == job.size.height
      and flat.width == job.size.width + flat.spine_panel + job.size.width
      and flat.spine_panel == if job.binding == :stapled { 0 } else { across }
  }

  claim never panics

  (paper, size) = (plan.job.cover, plan.job.size)
  if not paper.is_separate() { return none }
  spine_panel = match plan.book.assembly {
    :nested => 0
    :gathered => plan.thickness() + 2 * paper.caliper
  }

  FlatCover { paper, width: 2 * size.width + spine_panel, height: size.height, spine_panel }
}

// Whether a block of these lies on a sheet, each with its trim all around.
pub spec fn FlatCover.lies_on(self, sheet: PressSheet, across: Int, down: Int) -> Bool {
  sheet.has_room_for(across * (trim + @width + trim), down * (trim + @height + trim))
}

// As many as fit in rows and columns, which may be none.
pub fn FlatCover.copies_on(self, sheet: PressSheet) -> Int {
  claim result >= 0 and (result >= 1) == @lies_on(sheet, 1, 1)
  claim result == 0 or any across: Size {
    any down: Size { @lies_on(sheet, across, down) and across * down == result }
  }

  claim every across: Size {
    every down: Size {
      if @lies_on(sheet, across, down) { across * down <= result }
    }
  }

  claim never panics

  sheet.times_up(@width + 2 * trim, @height + 2 * trim)
}
