// Looks for small changes that make a job cheaper. Each is priced as a job of its own.
import ./color
import ./folding { Format }
import ./folio { Folio }
import ./job { Job, Leftovers, Placement }
import ./plan { Plan, choose, cover_sheet, full_format }
import ./price
import ./sections
import ./shop { Binding, PressSheet }
import ./spreads { Spread }

// A customer won't move a picture much further than this many pages.
const longest_move = 4
const most_tips = 3

pub type Change =
  | move_color(from: Folio, to: Folio)
  | sheet(PressSheet)
  | leftovers(Leftovers)
  | placement(Placement)

// `blank_count` and `binding` are what the book would then have.
pub data Tip { change: Change, saving: Int, blank_count: Int, binding: Binding }

pub fn Change.applied_to(self, job: Job) -> Job {
  // The customer still gets the book that they asked for.
  claim result.pages == job.pages and result.copies == job.copies and result.size == job.size
  claim result.paper == job.paper and result.cover == job.cover and result.binding == job.binding
  claim result.blanks_after == job.blanks_after

  // No color is added or dropped, apart from the page that's moved.
  claim match self {
    :move_color(from, to) => every page: Folio {
      result.color_pages.has(page) == (page == to or (page != from and job.color_pages.has(page)))
    }
    else => result.color_pages == job.color_pages
  }

  match self {
    :move_color(from, to) => job.with_color(from, false).with_color(to, true)
    :sheet(sheet) => Job { ..job, sheet }
    :leftovers(leftovers) => Job { ..job, leftovers }
    :placement(placement) => Job { ..job, placement }
  }
}

// Following the tip gives a job that's cheaper by just what it says, with the blanks and the
// binding that it says. Only a binding that was standing in can change.
spec fn Tip.is_true_of(self, job: Job) -> Bool {
  before = choose(job) else return false
  after = choose(@change.applied_to(job)) else return false
  @saving > 0
    and price.estimate(after).total() + @saving == price.estimate(before).total()
    and @blank_count == after.book.page_count - after.job.pages
    and @binding == after.job.binding
    and (@binding == job.binding or before.job.binding != job.binding)
}

// Color only moves from a page that has it to a free page that doesn't, so no tip saves by leaving
// a picture gray. Neither page is on a separate cover, or the first or the last that's bound, which
// are the customer's first and last in a book that's its own cover.
spec fn Change.is_fair_to(self, plan: Plan) -> Bool {
  :move_color(from, to) = self else return true
  1 < plan.nearest(from) < plan.book.page_count
    and 1 < plan.nearest(to) < plan.book.page_count
    and (plan.has_page(from) and not from.is_cover)
    and (plan.has_page(to) and not to.is_cover)
    and (not plan.job.is_own_cover()
      or (1 < from.number < plan.job.pages and 1 < to.number < plan.job.pages))
    and plan.job.color_pages.has(from)
    and color.ink(plan, plan.nearest(to)) == :free
}

// Every two color pages that face each other still do afterward, and are still in color.
spec fn Change.keeps_the_spreads_of(self, job: Job) -> Bool {
  before = choose(job) else return false
  after = choose(@applied_to(job)) else return false
  every spread: Spread {
    if spread.is_in_color_in(before) { spread.is_in_color_in(after) }
  }
}

// The best tips, with the largest saving first. Pass the job as it was chosen, and not a plan's,
// whose binding may be a stand-in.
pub fn tips(job: Job) -> List<Tip> {
  claim every tip in result { tip.is_true_of(job) }
  claim every tip in result {
    choose(job) is some(before) and tip.change.is_fair_to(before)
  }

  claim every tip in result { tip.change.keeps_the_spreads_of(job) }
  claim every i in 1..result.size { result[i - 1].saving >= result[i].saving }

  plan = choose(job) else return []
  total = price.estimate(plan).total()
  var found = List<Tip>()
  for change in changes_to_try(plan) {
    invariant every tip in found { tip.is_true_of(job) and tip.change.is_fair_to(plan) }
    invariant every tip in found { tip.change.keeps_the_spreads_of(job) }

    changed = choose(change.applied_to(job)) else continue
    binding = changed.job.binding
    if plan.job.binding == job.binding and binding != job.binding { continue }
    saving = total - price.estimate(changed).total()

    // `can_move` looks only at color that moves. A change that moves blanks can part a spread too.
    if saving > 0 and spreads.parted(plan, changed).is_empty() {
      found.push(Tip { change, saving, blank_count: changed.blank_count(), binding })
    }
  }

  found.sort_by(tip => -tip.saving)
  found.truncate(most_tips)
  found
}

fn changes_to_try(plan: Plan) -> List<Change> {
  claim every change in result { change.is_fair_to(plan) }

  color_moves(plan)
    + PressSheet.all.map(sheet => Change.sheet(sheet))
    + Leftovers.all.map(leftovers => Change.leftovers(leftovers))
    + distinct_placements(plan.job).map(placement => Change.placement(placement))
}

// Two placements can give the same book, as midway and last do when there's one full signature.
// The later one is offered.
fn distinct_placements(take job: Job) -> List<Placement> {
  var by_order = Map<List<Format>, Placement>()
  for placement in Placement.all {
    job.placement = placement
    by_order[sections.formats_for(job, full_format(job))] = placement
  }

  by_order.values()
}

// A page that's the only color on its side can move to a free page on another side. That saves the
// price of its side's color, so only the dearest sides need to be tried.
fn color_moves(plan: Plan) -> List<Change> {
  claim every move in result { move.is_fair_to(plan) }

  free = color.pages_with(plan, :free).filter(page => is_inside(plan, plan.nearest(page)))
  sides = color.press_sides(plan)
  prove every i, side in sides {
    every position in side.ordered {
      not plan.is_blank(position) and plan.job.color_pages.has(plan.folio_at(position))
    }
  } by {
    prove side == sides[2 * (i / 2)] or side == sides[2 * (i / 2) + 1]
  }

  dearest_first = sides
    .filter(side => side.sheet != cover_sheet)
    .sorted_by(side => -price.color_side(plan, plan.book.signatures[side.sheet].format))
  var moves = List<Change>()
  for side in dearest_first {
    invariant every move in moves { move.is_fair_to(plan) }

    [position] = side.ordered else continue
    if not can_move(plan, position) { continue }
    from = plan.folio_at(position)
    near = free.filter(
      page => distance(page, from) <= longest_move and not side.pages.has(plan.nearest(page))
    )
    to = near.min_by(page => distance(page, from)) else continue
    moves.push(:move_color(from, to))
    if moves.size == most_tips { break }
  }

  moves
}

fn distance(one: Folio, other: Folio) -> Int { (one.number - other.number).abs() }

// The cover and the first and last bound pages stay where they are, and so do the halves of a color
// spread. `tips` would refuse to move a half too, but by then that move would have taken one of the
// few places in `color_moves`, and might have kept out a move that can be offered.
fn can_move(plan: Plan, position: Int) -> Bool {
  is_inside(plan, position) and color.ink(plan, spreads.facing(position)) != :color
}

fn is_inside(plan: Plan, position: Int) -> Bool { 1 < position < plan.book.page_count }
