// What the page tells a customer about the price of color. Each promise compares two whole jobs,
// which are planned and priced from scratch, just as the page does after a click.
import ./book { Spot }
import ./color { ink }
import ./cover { FlatCover, flat_cover }
import ./folding { Side }
import ./folio { Folio }
import ./job { Copies, Job }
import ./plan { Plan, choose, cover_sheet, full_format }
import ./price { Estimate, cover_plates, estimate }
import ./price_list {
  black_price, black_total, color_price, color_total, plate_and_passes_price, run_for,
}
import ./sections { formats_for }
import ./shop { Binding }

// Whether two jobs differ in nothing but their color pages.
spec fn is_recolored(job: Job, more: Job) -> Bool {
  more == Job { ..job, color_pages: more.color_pages }
}

proof fn color_leaves_the_formats_alone(job: Job, more: Job) {
  require is_recolored(job, more)
  claim formats_for(job, full_format(job)) == formats_for(more, full_format(more))
}

// Color never changes the binding, or moves a page to another sheet.
pub proof fn color_leaves_the_book_alone(job: Job, more: Job, before: Plan) {
  require is_recolored(job, more) and choose(job) == before
  claim choose(more) is some(after)
    and after.book == before.book
    and after.job == Job { ..before.job, color_pages: more.color_pages }

  prove every binding: Binding {
    (plan.offer(job, binding) is :available(_)) == (plan.offer(more, binding) is :available(_))
  }

  if choose(more) is some(after) {
    prove after.job.binding == before.job.binding
    color_leaves_the_formats_alone(before.job, after.job)
    book.formats_decide_the_book(before.book, after.book)
  }
}

// Color can reach the estimate only through the number of plates.
proof fn color_leaves_the_rates_alone(before: Plan, after: Plan) {
  require color.is_same_book(before, after)

  spec signatures = before.book.signatures
  claim every it in signatures {
    plate_and_passes_price(after.job, it.format) == plate_and_passes_price(before.job, it.format)
  }

  claim signatures.sum(it => run_for(after.job, it.format))
    == signatures.sum(it => run_for(before.job, it.format))
  claim black_total(after, signatures) == black_total(before, signatures)
  claim flat_cover(after) == flat_cover(before)

  prove every it in signatures {
    run_for(after.job, it.format) == run_for(before.job, it.format)
  }

  prove every it in signatures {
    plate_and_passes_price(after.job, it.format) == plate_and_passes_price(before.job, it.format)
  }

  prove every it in signatures {
    every side: Side {
      black_price(after, it, side) == black_price(before, it, side)
    }
  }
}

// Plans whose signatures have color on the same sides pay the same for it.
proof fn same_sides_cost_the_same(before: Plan, after: Plan) {
  require color.is_same_book(before, after)

  spec signatures = before.book.signatures

  require every it in signatures {
    every side: Side {
      color_price(after, it, side) == color_price(before, it, side)
    }
  }

  claim color_total(after, signatures) == color_total(before, signatures)

  sum_same(
    signatures,
    it => color_price(after, it, :front) + color_price(after, it, :back),
    it => color_price(before, it, :front) + color_price(before, it, :back),
  )
}

// No sheet of the plan gains a plate from color on free pages, so no part of its estimate changes.
proof fn free_pages_keep_the_estimate(before: Plan, after: Plan) {
  require color.is_same_book(before, after)
  require every page in before.job.color_pages { after.job.color_pages.has(page) }
  require every page in after.job.color_pages {
    before.job.color_pages.has(page)
      or (before.has_page(page) and ink(before, before.nearest(page)) == :free)
  }

  claim estimate(after) == estimate(before)

  color_leaves_the_rates_alone(before, after)
  if before.job.cover != :basic {
    color.free_color_needs_no_plate(before, after, cover_sheet, :front)
    color.free_color_needs_no_plate(before, after, cover_sheet, :back)
  }

  prove every sheet, it in before.book.signatures {
    every side: Side {
      color_price(after, it, side) == color_price(before, it, side)
    }
  } by {
    color.free_color_needs_no_plate(before, after, sheet, :front)
    color.free_color_needs_no_plate(before, after, sheet, :back)  // Neither side gains a plate.
  }

  same_sides_cost_the_same(before, after)
}

// Ordering color on any or all of the free pages changes no part of the estimate.
pub proof fn free_color_costs_nothing(job: Job, more: Job, before: Plan) {
  require is_recolored(job, more) and choose(job) == before
  require every page in job.color_pages { more.color_pages.has(page) }
  require every page in more.color_pages {
    job.color_pages.has(page) or color.pages_with(before, :free).has(page)
  }

  claim choose(more) is some(after) and estimate(after) == estimate(before)

  color_leaves_the_book_alone(job, more, before)
  after = choose(more) else return
  free_pages_keep_the_estimate(before, after)
}

// Whether `after` is `before` with color on one more page, which is at this spot and was black.
spec fn colors_a_black_page(before: Plan, after: Plan, spot: Spot) -> Bool {
  if not (color.is_same_book(before, after) and before.has_spot(spot)) { return false }
  added = before.page_at(spot)
  before.has_position(added) and ink(before, added) == :black and every page: Folio {
    after.job.color_pages.has(page)
      == (before.job.color_pages.has(page) or page == before.folio_at(added))
  }
}

// The signatures' color rises by the quote if the page is in one of them, and otherwise not at all.
proof fn black_page_raises_its_signature(before: Plan, after: Plan, spot: Spot) {
  require colors_a_black_page(before, after, spot)

  spec signatures = before.book.signatures
  spec charge = if spot.sheet == cover_sheet {
    0
  } else {
    3 * plate_and_passes_price(before.job, signatures[spot.sheet].format)
  }

  claim color_total(after, signatures) == color_total(before, signatures) + charge

  color_leaves_the_rates_alone(before, after)
  before.is_small()
  prove not color.needs_color(before, before.signature(spot.sheet), spot.side)
  prove every sheet, it in signatures {
    every side: Side {
      color_price(after, it, side)
        == color_price(before, it, side)
          + if sheet == spot.sheet and side == spot.side { charge } else { 0 }
    }
  } by {
    prove before.signature(sheet) == it
    color.one_page_colors_one_side(before, after, spot, sheet, :front)
    color.one_page_colors_one_side(before, after, spot, sheet, :back)
  }

  if spot.sheet == cover_sheet {
    same_sides_cost_the_same(before, after)
  } else {
    sum_differs_at(
      signatures,
      spot.sheet,
      it => color_price(after, it, :front) + color_price(after, it, :back),
      it => color_price(before, it, :front) + color_price(before, it, :back),
    )
  }
}

// The sheet that's cheapest with three more plates would have been cheaper still without them.
proof fn more_plates_cost_more(flat: FlatCover, copies: Copies, plates: Int) {
  require 0 <= plates <= 5

  spec dearer = price.cheapest_run(flat, copies, plates + 3)
  claim price.cheapest_run(flat, copies, plates).cost < dearer.cost
}

// A separate cover's cost rises by the quote if the page is one of its own, and otherwise not at
// all.
proof fn black_page_raises_its_cover(before: Plan, after: Plan, spot: Spot) {
  require colors_a_black_page(before, after, spot)

  spec rise = (price.cover_run(after)?.cost else 0) - (price.cover_run(before)?.cost else 0)
  claim if spot.sheet == cover_sheet {
    cover_plates(before) < 8 and rise == price.color_quote(before, cover_sheet) and rise > 0
  } else {
    rise == 0
  }

  color_leaves_the_rates_alone(before, after)
  flat = flat_cover(before) else return
  prove not color.needs_color(before, before.signature(spot.sheet), spot.side)
  color.one_page_colors_one_side(before, after, spot, cover_sheet, :front)
  color.one_page_colors_one_side(before, after, spot, cover_sheet, :back)
  prove cover_plates(after) == cover_plates(before) + if spot.sheet == cover_sheet { 3 } else { 0 }
  if spot.sheet == cover_sheet {
    more_plates_cost_more(flat, before.job.copies, cover_plates(before))
  }
}

proof fn black_page_adds_its_quote(before: Plan, after: Plan, spot: Spot) {
  require colors_a_black_page(before, after, spot)

  spec charge = price.color_quote(before, spot.sheet)
  claim charge > 0 and estimate(after).total() == estimate(before).total() + charge

  color_leaves_the_rates_alone(before, after)
  black_page_raises_its_signature(before, after, spot)
  black_page_raises_its_cover(before, after, spot)
  spec (was, now) = (estimate(before), estimate(after))
  prove now == Estimate { ..was, color: now.color, cover: now.cover }
  prove now.color + now.cover == was.color + was.cover + charge
}

// Ordering color on any other page, a cover's too, adds just what its caption says, which is more
// than nothing. So no page that could have color for free is left off the list.
pub proof fn other_color_costs_one_side(job: Job, more: Job, before: Plan, spot: Spot) {
  require is_recolored(job, more) and choose(job) == before and before.has_spot(spot)

  spec added = before.page_at(spot)

  require ink(before, added) == :black
  require every page: Folio {
    more.color_pages.has(page) == (job.color_pages.has(page) or page == before.folio_at(added))
  }

  spec charge = price.color_quote(before, spot.sheet)
  claim charge > 0
  claim choose(more) is some(after) and estimate(after).total() == estimate(before).total() + charge

  color_leaves_the_book_alone(job, more, before)
  after = choose(more) else return
  prove before.find(added) == spot
  black_page_adds_its_quote(before, after, spot)
}

// "Color adds" is just what clearing all color saves, even if that moves the cover to another
// sheet.
pub proof fn clearing_color_saves_what_it_adds(job: Job, plain: Job, before: Plan) {
  require is_recolored(job, plain) and choose(job) == before and plain.color_pages.is_empty()
  claim choose(plain) is some(after)
    and estimate(after).total() == estimate(before).total() - price.color_adds(before)

  color_leaves_the_book_alone(job, plain, before)
  after = choose(plain) else return
  color_leaves_the_rates_alone(before, after)
  prove every it in after.book.signatures {
    color_price(after, it, :front) + color_price(after, it, :back) == 0
  }

  prove color_total(after, after.book.signatures) == 0
  prove estimate(after).cover == price.cover_cost(before, 2)
}
