// Two color pages that face each other may carry one picture, which is spoiled if they're parted.
import ./folio { Folio }
import ./plan { Plan }

pub data Spread { left: Folio, right: Folio }

// Whether both pages are the customer's and in color, and the book opens with them side by side.
pub spec fn Spread.is_in_color_in(self, plan: Plan) -> Bool {
  (plan.has_page(@left) and plan.job.color_pages.has(@left))
    and (plan.has_page(@right) and plan.job.color_pages.has(@right))
    and plan.nearest(@left) % 2 == 0
    and plan.nearest(@right) == plan.nearest(@left) + 1
}
