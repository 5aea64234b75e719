import ../rules/color
import ../rules/folding { Format }
import ../rules/page_ranges
import ../rules/plan { Plan }
import ../rules/price
import ../rules/words { dollars, inches, millimeters }

pub view Summary(plan: Plan) {
  live cost = price.estimate(plan)
  live sides = color.press_sides(plan)
  live blanks = plan.folios(plan.blanks())

  <dl class="summary">
    <Figure name="Signatures" figure="{plan.book.signatures.size}" detail={signature_counts(plan)}/>
    <Figure
      name="Added blanks"
      figure="{plan.blank_count()}"
      detail={
        if @blanks.is_empty() { "The sheets are full" } else { page_ranges.with_noun(@blanks) }
      }
    />
    <Figure name="Spine" figure={millimeters(plan.thickness())} detail={inches(plan.thickness())}/>
    <Figure
      name="Color sides"
      figure="{@sides.count(side => side.is_color())} of {@sides.size}"
      detail="Color adds {dollars(price.color_adds(plan))}"
    />
    <Figure
      name="Estimate"
      figure={dollars(@cost.total())}
      detail="{dollars(@cost.per_copy(plan.job.copies))} a copy"
    />
  </dl>
}

view Figure(name: Str, figure: Str, detail: Str) {
  <div><dt>{name}</dt><dd class="figure">{figure}</dd><dd class="detail">{detail}</dd></div>
}

// Returns something like "3 × 16 + 1 × 8 pages".
pub fn signature_counts(plan: Plan) -> Text {
  counts = Format.all.reversed().filter_map(format => {
    count = plan.book.signatures.count(it => it.format == format)
    if count > 0 { some("{count} × {format.pages}") } else { none }
  })

  "{counts.join(" + ")} pages"
}
