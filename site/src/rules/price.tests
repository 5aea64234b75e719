import ./folio { Folio, numbered }
import ./job { Job }
import ./plan { choose }

fn total(job: Job) -> Int? { estimate(try choose(job)).total() }

test "an estimate that was worked out by hand" {
  // Three full signatures take 1,150 sheets each, and the eight-page one, two to a sheet, takes
  // 650. An ink costs $58.80 on a full one and $52.80 on the short one. A sheet is 0.519353 m².
  plan = choose(Job { color_pages: numbered([1, 28]) }) else panic("no binding fits")
  expect press_sheets(plan) == 4100
  expect estimate(plan) == Estimate {
    paper: 48_975,
    black: 6 * 5880 + 2 * 5280,
    color: 3 * 5880 + 3 * 5280,
    folding: 12_000,
    binding: 10_000,
  }
}

test "free pages cost nothing, and any other page costs one side" (
  drawn: Job,
  picks: List<u16>,
  extra: u16,
) {
  job = Job { ..drawn, color_pages: numbered(picks.map(pick => Int(pick) % drawn.pages + 1)) }
  plan = choose(job) else return
  expect total(Job { ..job, color_pages: job.color_pages + color.pages_with(plan, :free) })
    == total(job)

  page = Folio { number: Int(extra) % job.pages + 1 }
  spot = plan.book.find(plan.nearest(page)) else panic("the page is missing")
  charge = color_side(plan, plan.book.signatures[spot.sheet].format)
  expect charge > 0
  expect total(Job { ..job, color_pages: job.color_pages + [page] })
    == estimate(plan).total()
      + if color.ink(plan, plan.nearest(page)) == :black { charge } else { 0 }
}

test "an odd number of copies rounds a shared sheet's run up" {
  plan = choose(Job { copies: 101 }) else panic("no binding fits")
  expect press_run(plan, :eight) == 51 + 150
}
