// The three things that an estimator is told about moved blanks. Their wording is in
// views/warnings.stet.
import ./job { Job }
import ./moved_blanks { moving_blanks_keeps_the_book }
import ./plan { Plan, choose }
import ./spreads { Spread }

// Why the blanks aren't after the page that was asked for.
pub type Unmet = past_the_end(Int) | back_cover(Int)

// A page that the book doesn't have is flagged even if there are no blanks, or there's no plan.
pub fn unmet_blanks(job: Job, planned: Plan?) -> Unmet? {
  claim (result is some(:past_the_end(_)))
    == (job.blanks_after is some(asked) and asked > job.pages)
  claim if result is some(:past_the_end(named) | :back_cover(named)) {
    job.blanks_after is some(asked) and asked == named
  }

  // Blanks are never anywhere else without a flag, and those that are in their place get none.
  claim if planned is some(made) and made.job == Job { ..job, binding: made.job.binding } {
    if job.blanks_after is some(asked) and asked <= job.pages {
      (result is none) == (made.blanks().is_empty() or made.is_blank(made.position_of(asked) + 1))
        and (result is none or (made.job.is_own_cover() and asked == job.pages))
    }
  }

  page = try job.blanks_after
  if page > job.pages { return :past_the_end(page) }
  plan = try planned
  if plan.blank_count() > 0 and page > plan.last_page_before_blanks() { return :back_cover(page) }
  none
}

// Whether moving the blanks has turned left pages into right ones, and the reverse. This is proved
// by `moved_blanks.sides_change_just_when_noted`, which compares two plans.
pub fn changes_sides(plan: Plan) -> Bool {
  plan.blank_count() % 2 == 1 and plan.pages_before_blanks() < plan.last_page_before_blanks()
}

// The color spreads that the job would have with the field empty, and doesn't, in reading order.
pub fn parted_spreads(job: Job) -> List<Spread> {
  claim match choose(job) {
    some(moved) => choose(Job { ..job, blanks_after: none }) is some(plain)
      and (every spread: Spread {
        result.has(spread) == (spread.is_in_color_in(plain) and not spread.is_in_color_in(moved))
      })
      and every i in 1..result.size {
        plain.nearest(result[i - 1].left) < plain.nearest(result[i].left)
      }
    none => result.is_empty()
  }

  unmoved = Job { ..job, blanks_after: none }
  proof moving_blanks_keeps_the_book(job, unmoved)
  moved = choose(job) else return []
  spreads.parted(choose(unmoved) else panic("moving the blanks changed the binding"), moved)
}
