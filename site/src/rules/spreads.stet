// Which pages face each other when the book lies open.
import ./color { is_ordered }
import ./folio { Folio }
import ./plan { Plan }

// Spread n has positions 2n and 2n + 1, so a book's first and last spreads have only one page.
pub fn spread_of(position: Int) -> Int { position.floor_div(2) }

pub fn left_in(spread: Int) -> Int { 2 * spread }

pub fn right_in(spread: Int) -> Int { left_in(spread) + 1 }

pub fn is_left(position: Int) -> Bool { position == left_in(spread_of(position)) }

pub fn facing(position: Int) -> Int {
  if is_left(position) { position + 1 } else { position - 1 }
}

// Two color pages that face each other may carry one picture, which is spoiled if they're parted.
pub data Spread { left: Folio, right: Folio }

// Whether both pages are the customer's and in color, and the book opens with them side by side.
pub spec fn Spread.is_in_color_in(self, plan: Plan) -> Bool {
  (plan.has_page(@left) and plan.job.color_pages.has(@left))
    and (plan.has_page(@right) and plan.job.color_pages.has(@right))
    and plan.nearest(@left) % 2 == 0
    and plan.nearest(@right) == plan.nearest(@left) + 1
}

fn color_spreads(plan: Plan) -> List<Spread> {
  claim every spread: Spread { result.has(spread) == spread.is_in_color_in(plan) }
  claim every later in 0..result.size {
    every earlier in 0..later {
      plan.nearest(result[earlier].left) < plan.nearest(result[later].left)
    }
  }

  var found = List<Spread>()
  for position in plan.first_position()..plan.last_position() {
    invariant every spread: Spread {
      found.has(spread) == (spread.is_in_color_in(plan) and plan.nearest(spread.left) < position)
    }

    if is_left(position) and is_ordered(plan, position) and is_ordered(plan, facing(position)) {
      found.push(Spread { left: plan.folio_at(position), right: plan.folio_at(facing(position)) })
    }
  }

  found
}

// The color spreads that one plan has and the other doesn't, each once and in reading order.
pub fn parted(before: Plan, after: Plan) -> List<Spread> {
  claim every spread: Spread {
    result.has(spread) == (spread.is_in_color_in(before) and not spread.is_in_color_in(after))
  }

  claim every i in 1..result.size {
    before.nearest(result[i - 1].left) < before.nearest(result[i].left)
  }

  kept = color_spreads(after)
  color_spreads(before).filter(spread => not kept.has(spread))
}
