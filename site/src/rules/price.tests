import ./folio { Folio, numbered, of_cover }
import ./job { Job }
import ./plan { choose, planned }

fn total(job: Job) -> Int? { estimate(try choose(job)).total() }

test "an estimate that was worked out by hand" {
  // Three full signatures take 1,150 sheets each, and the eight-page one, two to a sheet, takes
  // 650. An ink costs $58.80 on a full one and $52.80 on the short one. A sheet is 0.519353 m².
  plan = planned(Job { color_pages: numbered([1, 28]) })
  expect press_sheets(plan) == 4100
  expect estimate(plan) == Estimate {
    paper: 48_975,
    black: 6 * 5880 + 2 * 5280,
    color: 3 * 5880 + 3 * 5280,
    folding: 12_000,
    binding: 10_000,
  }
}

test "free pages cost nothing, and any other page costs one side" (
  drawn: Job,
  picks: List<u16>,
  extra: u16,
) {
  job = Job { ..drawn, color_pages: numbered(picks.map(pick => Int(pick) % drawn.pages + 1)) }
  plan = choose(job) else return
  expect total(Job { ..job, color_pages: job.color_pages + color.pages_with(plan, :free) })
    == total(job)

  page = Folio { number: Int(extra) % job.pages + 1 }
  spot = plan.book.find(plan.nearest(page)) else panic("the page is missing")
  charge = color_side(plan, plan.book.signatures[spot.sheet].format)
  expect charge > 0
  expect total(Job { ..job, color_pages: job.color_pages + [page] })
    == estimate(plan).total()
      + if color.ink(plan, plan.nearest(page)) == :black { charge } else { 0 }
}

test "an odd number of copies rounds a shared sheet's run up" {
  plan = planned(Job { copies: 101 })
  expect press_run(plan, :eight) == 51 + 150
}

test "a cover that was priced by hand" {
  // Paper is $69.64, five plates with their passes are $24.90 each, and folding is $30.
  job = Job { cover: :card_65, color_pages: [of_cover(1)] }
  expect cover_run(planned(job))
    == CoverRun { sheet: :small, up: 1, sheets: 1150, cost: 6964 + 5 * 2490 + 3000 }
  expect cover_run(planned(Job { ..job, cover: :basic })) is none
}

test "color can move a cover to another sheet, and its quote allows for that" {
  job = Job { pages: 48, cover: :board_12 }
  expect cover_run(planned(job)) == CoverRun { sheet: :half, up: 3, sheets: 484, cost: 18_030 }
  expect color_quote(planned(job), cover_sheet) == 7500
  colored = planned(job.with_color(of_cover(1), true))
  expect cover_run(colored) == CoverRun { sheet: :small, up: 1, sheets: 1150, cost: 25_530 }
  expect color_adds(colored) == 7500
}

test "a cover that costs the same on two sheets runs on the smaller" {
  // It's $165.95 on 19 × 25 in too.
  expect cover_run(planned(Job { cover: :card_65, copies: 1200 }))
    == CoverRun { sheet: :small, up: 1, sheets: 1350, cost: 16_595 }
}

test "any cover page is free or adds its quote, and clearing all color saves what color adds" (
  drawn: Job,
  picks: List<u16>,
  on_cover: [Bool; 4],
) {
  cover = List.filled_by(4, i => of_cover(i + 1))
  inside = numbered(picks.map(pick => Int(pick) % drawn.pages + 1))
  job = Job { ..drawn, color_pages: inside + cover.filter(it => on_cover[it.number - 1]) }
  plan = choose(job) else return
  before = estimate(plan).total()
  expect total(Job { ..job, color_pages: [] }) == before - color_adds(plan)
  for page in cover {
    is_black = job.cover != :basic and color.ink(plan, plan.nearest(page)) == :black
    expect total(job.with_color(page, true))
      == before + if is_black { color_quote(plan, cover_sheet) } else { 0 }
  }
}
