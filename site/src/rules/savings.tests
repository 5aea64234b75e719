import ./folio { numbered }
import ./plan { planned }

fn move(from: Int, to: Int) -> Change { :move_color(Folio { number: from }, Folio { number: to }) }

test "a lone color page moves to the nearest free page on another side" {
  expect color_moves(planned(Job { pages: 16, color_pages: numbered([1, 7]) })) == [move(7, 8)]
}

test "a spread isn't split, and a page isn't moved far" {
  expect color_moves(planned(Job { pages: 64, color_pages: numbered([8, 9]) })).is_empty()
  expect color_moves(planned(Job { pages: 64, color_pages: numbered([1, 13]) })).is_empty()
}

test "a page may move by four, but the outside pages stay where they are" {
  expect color_moves(planned(Job { pages: 64, color_pages: numbered([1, 12]) })) == [move(12, 8)]
  expect color_moves(planned(Job { pages: 16, color_pages: numbered([2, 3, 16]) })).is_empty()
}

test "color isn't moved onto an outside page either" {
  // Pages 1 and 16 are the nearest that are free.
  expect color_moves(planned(Job { pages: 16, color_pages: numbered([2, 8, 9]) })) == [move(2, 4)]
  expect color_moves(planned(Job { pages: 16, color_pages: numbered([1, 15]) })) == [move(15, 13)]
}

test "the back cover makes no spread with the page before it" {
  // Page 14 faces the blank 14a.
  job = Job { pages: 15, color_pages: numbered([14, 15]) }
  expect color_moves(planned(job)) == [move(14, 13)]
}

test "color isn't moved from or to a separate cover, page 1 or the last bound page" {
  (job, c1, c2) = (Job { pages: 16, cover: :card_65 }, folio.of_cover(1), folio.of_cover(2))
  for color_pages in [
    numbered([4, 5]) + [c2],
    numbered([2]) + [c1],
    numbered([1, 6, 7]),
    numbered([14, 15, 16]),
  ] {
    expect color_moves(planned(Job { ..job, color_pages })).is_empty()
  }

  // Page 15 isn't the last that's bound, since a blank follows it.
  expect color_moves(planned(Job { ..job, pages: 15, color_pages: numbered([1, 15]) }))
    == [move(15, 13)]
}

test "a spread is two pages that face each other once the blanks have moved" {
  // Three blanks after page 1 leave 7 facing 8, and 6 facing 5.
  job = Job { pages: 13, blanks_after: 1 }
  expect color_moves(planned(Job { ..job, color_pages: numbered([7, 8]) })).is_empty()
  expect color_moves(planned(Job { ..job, color_pages: numbered([6, 7]) }))
    == [move(6, 4), move(7, 5)]
}

test "the last page keeps its color once no blank follows it" {
  job = Job { pages: 15, cover: :card_65, color_pages: numbered([1, 15]), blanks_after: 8 }
  expect color_moves(planned(job)).is_empty()
}

test "three tips are offered when there are more" {
  // Each of the four inner pages is alone on its side, which costs 3 × $58.80.
  found = tips(Job { pages: 64, color_pages: numbered([1, 7, 12, 14, 20]) })
  expect found.map(tip => tip.saving) == [17_640, 17_640, 17_640]
}

test "the three tips are the largest, and not the first that were found" {
  // Page 2 is on the four-page sheet, where color costs $149.40. The others each cost $176.40.
  found = tips(Job { pages: 68, placement: :first, color_pages: numbered([2, 6, 8, 14, 16]) })
  expect found.map(tip => tip.saving) == [17_640, 17_640, 17_640]
}

test "midway isn't offered as well as first or last, when they're the same place" {
  expect tips(Job { pages: 20, color_pages: numbered([1, 20]) }).map(tip => tip.change)
    == [:placement(:first), :sheet(:half)]
  changes = tips(Job { pages: 20, placement: :first, color_pages: numbered([10, 11]) })
    .map(tip => tip.change)
  expect changes.filter(change => change is :placement(_)) == [:placement(:last)]
}

test "a tip saves what it says, and keeps the chosen binding and the amount of color" (
  drawn: Job,
  picks: List<u16>,
) {
  job = Job { ..drawn, color_pages: numbered(picks.map(pick => Int(pick) % drawn.pages + 1)) }
  before = choose(job) else return
  for tip in tips(job) {
    after = planned(tip.change.applied_to(job))
    expect 0 < tip.saving
      and price.estimate(after).total() == price.estimate(before).total() - tip.saving
    expect after.job.binding == tip.binding and after.job.blanks_after == job.blanks_after
    if before.job.binding == job.binding { expect after.job.binding == job.binding }
    expect color.pages_with(after, :color).size == color.pages_with(before, :color).size
  }
}

// A short book has few enough sides that its color pages often fall near each other.
type ShortBook = Int where 8 <= it <= 80

fn short_job(drawn: Job, pages: ShortBook, picks: [u16]) -> Job {
  Job { ..drawn, pages, color_pages: numbered(picks.map(pick => Int(pick) % pages + 1)) }
}

test "no two tips lead to the same ticket" (drawn: Job, pages: ShortBook, picks: List<u16>) {
  job = short_job(drawn, pages, picks)
  tickets = tips(job).map(tip => {
    after = planned(tip.change.applied_to(job))
    (after.job.sheet, color.press_sides(after))
  })

  for i, ticket in tickets { expect not tickets[..i].has(ticket) }
}

// Which spread a page is in, if the blanks come after page `moved_after`.
fn spread_with(plan: Plan, moved_after: Int, page: Int) -> Int {
  (page + if page > moved_after { plan.book.page_count - plan.job.pages } else { 0 }) / 2
}

// The color pages that lie side by side as the book is leafed through.
fn color_pairs(plan: Plan) -> List<(Folio, Folio)> {
  var pairs = List<(Folio, Folio)>()
  for left in 0..plan.last_position() by 2 {
    if [left, left + 1].all(it => plan.has_position(it) and color.ink(plan, it) == :color) {
      pairs.push((plan.folio_at(left), plan.folio_at(left + 1)))
    }
  }

  pairs
}

// What each change that may be offered would save, found by pricing every one of them.
fn every_saving(job: Job) -> List<Int> {
  before = planned(job)
  var others = PressSheet.all.map(sheet => Job { ..job, sheet })
    + Leftovers.all.map(leftovers => Job { ..job, leftovers })
    + Placement.all.map(placement => Job { ..job, placement })
  is_own_cover = before.job.binding == :stapled and job.cover == :basic
  moved_after = min(job.blanks_after else job.pages, job.pages)
  ends_on_a_page = is_own_cover or moved_after < job.pages
  back = if ends_on_a_page { job.pages } else { before.book.page_count }
  for page in color.pages_with(before, :color) {
    if page.is_cover { continue }
    from = page.number
    is_half_a_spread = job.color_pages.any(
      it => not it.is_cover
        and it != page
        and it.number != back
        and spread_with(before, moved_after, it.number) == spread_with(before, moved_after, from)
    )
    if from == 1 or from == back or is_half_a_spread { continue }
    near = color.pages_with(before, :free).filter(
      to => not to.is_cover
        and from - 4 <= to.number <= from + 4
        and to.number != 1
        and to.number != back
    )
    moved = near.map(to => job.with_color(page, false).with_color(to, true))
    if moved.min_by(other => price.estimate(planned(other)).total()) is some(best) {
      others.push(best)
    }
  }

  var tickets = List<(PressSheet, List<color.PressSide>)>(), savings = List<Int>()
  for other in others {
    after = choose(other) else continue
    ticket = (other.sheet, color.press_sides(after))
    loses_binding = before.job.binding == job.binding and after.job.binding != job.binding
    parts_a_pair = color_pairs(before).any(pair => not color_pairs(after).has(pair))
    if loses_binding or parts_a_pair or tickets.has(ticket) { continue }
    tickets.push(ticket)
    savings.push(price.estimate(before).total() - price.estimate(after).total())
  }

  savings.filter(saving => saving > 0)
}

test "the tips are the three largest savings of all that may be offered" (
  drawn: Job,
  pages: ShortBook,
  pick: u16,
) {
  // Evenly spaced color leaves many pages alone on their sides, with free pages near them.
  for spacing in 3..=7 {
    on_cover = folio.of_cover(spacing % 4 + 1)
    job = Job {
      ..drawn,
      pages,
      color_pages: numbered(List.filled_by(pages / spacing, i => 2 + i * spacing)) + [on_cover],
    }

    // The last two have color on both sides of the blanks.
    page = Int(pick) % pages + 1
    moved = Job { ..job, blanks_after: page }
    for tried in [
      job,
      moved,
      moved.with_color(Folio { number: page }, true).with_color(Folio { number: page + 1 }, true),
      job.with_color(Folio { number: pages }, true).with_color(folio.of_cover(3), true),
    ] {
      var largest = every_saving(tried).sorted_by(saving => -saving)
      largest.truncate(3)
      expect tips(tried).map(tip => tip.saving) == largest
    }
  }
}
