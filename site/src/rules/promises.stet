// What the page tells a customer about the price of color. Each promise compares two whole jobs,
// which are planned and priced from scratch, just as the page does after a click.
import ./book { Spot }
import ./color { ink }
import ./folding { Side }
import ./folio { Folio }
import ./job { Job }
import ./plan { Plan, choose, full_format }
import ./price {
  black_price, black_total, color_price, color_total, estimate, plate_price, run_for,
}
import ./sections { formats_for }
import ./shop { Binding }

// Whether two jobs differ in nothing but their color pages.
spec fn is_recolored(job: Job, more: Job) -> Bool {
  more == Job { ..job, color_pages: more.color_pages }
}

proof fn color_leaves_the_formats_alone(job: Job, more: Job) {
  require is_recolored(job, more)
  claim formats_for(job, full_format(job)) == formats_for(more, full_format(more))
}

// Color never changes the binding, or moves a page to another sheet.
pub proof fn color_leaves_the_book_alone(job: Job, more: Job, before: Plan) {
  require is_recolored(job, more) and choose(job) == before
  claim choose(more) is some(after)
    and after.book == before.book
    and after.job == Job { ..before.job, color_pages: more.color_pages }

  prove every binding: Binding {
    (plan.offer(job, binding) is :available(_)) == (plan.offer(more, binding) is :available(_))
  }

  if choose(more) is some(after) {
    prove after.job.binding == before.job.binding
    color_leaves_the_formats_alone(before.job, after.job)
    book.formats_decide_the_book(before.book, after.book)
  }
}

// Color can reach the estimate only through the number of plates.
proof fn color_leaves_the_rates_alone(before: Plan, after: Plan) {
  require color.is_same_book(before, after)

  spec signatures = before.book.signatures
  claim every it in signatures {
    plate_price(after.job, it.format) == plate_price(before.job, it.format)
  }

  claim signatures.sum(it => run_for(after.job, it.format))
    == signatures.sum(it => run_for(before.job, it.format))
  claim black_total(after, signatures) == black_total(before, signatures)

  prove every it in signatures {
    run_for(after.job, it.format) == run_for(before.job, it.format)
  }

  prove every it in signatures {
    plate_price(after.job, it.format) == plate_price(before.job, it.format)
  }

  prove every it in signatures {
    every side: Side {
      black_price(after, it, side) == black_price(before, it, side)
    }
  }
}

// Ordering color on any or all of the free pages changes no part of the estimate.
pub proof fn free_color_costs_nothing(job: Job, more: Job, before: Plan) {
  require is_recolored(job, more) and choose(job) == before
  require every page in job.color_pages { more.color_pages.has(page) }
  require every page in more.color_pages {
    job.color_pages.has(page) or color.pages_with(before, :free).has(page)
  }

  claim choose(more) is some(after) and estimate(after) == estimate(before)

  color_leaves_the_book_alone(job, more, before)
  after = choose(more) else return
  color_leaves_the_rates_alone(before, after)
  spec signatures = before.book.signatures
  prove every sheet, it in signatures {
    every side: Side {
      color_price(after, it, side) == color_price(before, it, side)
    }
  } by {
    color.free_color_needs_no_plate(before, after, sheet, :front)
    color.free_color_needs_no_plate(before, after, sheet, :back)  // Neither side gains a plate.
  }

  sum_same(
    signatures,
    it => color_price(after, it, :front) + color_price(after, it, :back),
    it => color_price(before, it, :front) + color_price(before, it, :back),
  )
}

// Ordering color on any other page adds just what its caption says, which is more than nothing. So
// no page that could have color for free is left off the list.
pub proof fn other_color_costs_one_side(job: Job, more: Job, before: Plan, spot: Spot) {
  require is_recolored(job, more) and choose(job) == before and before.book.has_spot(spot)

  spec added = before.book.page_at(spot)

  require ink(before, added) == :black
  require every page: Folio {
    more.color_pages.has(page) == (job.color_pages.has(page) or page == before.folio_at(added))
  }

  spec signatures = before.book.signatures
  spec charge = price.color_side(before, signatures[spot.sheet].format)
  claim choose(more) is some(after) and estimate(after).total() == estimate(before).total() + charge

  color_leaves_the_book_alone(job, more, before)
  after = choose(more) else return
  color_leaves_the_rates_alone(before, after)
  before.is_small()
  prove before.book.find(added) == spot
  prove charge == 3 * plate_price(before.job, signatures[spot.sheet].format)
  prove every sheet, it in signatures {
    every side: Side {
      color_price(after, it, side)
        == color_price(before, it, side)
          + if sheet == spot.sheet and side == spot.side { charge } else { 0 }
    }
  } by {
    color.one_page_colors_one_side(before, after, spot, sheet, :front)
    color.one_page_colors_one_side(before, after, spot, sheet, :back)
  }

  sum_differs_at(
    signatures,
    spot.sheet,
    it => color_price(after, it, :front) + color_price(after, it, :back),
    it => color_price(before, it, :front) + color_price(before, it, :back),
  )
  prove color_total(after, signatures) == color_total(before, signatures) + charge
}
