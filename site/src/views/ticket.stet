// The job ticket, which goes to the press room.
import fields
import icons { Icon }
import extra/data_table { Query }
import ../rules/color { PressSide }
import ../rules/cover { flat_cover }
import ../rules/folio { Folio }
import ../rules/job { Job, most_pages }
import ../rules/page_ranges
import ../rules/plan { Plan }
import ../rules/price
import ../rules/shop { spoiled_sheets }
import ../rules/words { dollars, inches, millimeters, sheet_name, side_name, width_by_height }
import ./summary { signature_counts }
import ./warnings

pub view Ticket(plan: Plan) {
  <article class="panel ticket">
    <header class="row">
      <h2>"Job ticket: {if plan.job.name.is_empty() { "Untitled" } else { plan.job.name }}"</h2>
      <button class="primary end" on.click={Window.print()}>
        <Icon name={icons.printer}/>"Print"
      </button>
    </header>
    <div class="facts"><Specification plan={plan}/><Costs plan={plan}/></div>
    <dl class="color-facts">
      <Fact name="Color ordered" text={pages_or_none(color.pages_with(plan, :color))}/>
      <Fact name="Color at no extra cost" text={pages_or_none(color.pages_with(plan, :free))}/>
    </dl>
    if warnings.unread_color is some(warning) { <p class="danger" role="alert">{warning}</p> }
    for warning in warnings.on_ticket { <p class="warning">{warning}</p> }
    <SideTable plan={plan}/>
  </article>
}

view Fact(name: Str, text: Str) { <div><dt>{name}</dt><dd>{text}</dd></div> }

fn pages_or_none(pages: [Folio]) -> Text {
  if pages.is_empty() { "None" } else { page_ranges.with_noun(pages) }
}

fn pages_or_dash(pages: [Folio]) -> Text {
  if pages.is_empty() { "–" } else { page_ranges.write(pages) }
}

view Specification(plan: Plan) {
  assembly = match plan.book.assembly {
    :nested => "nested with sheet 1 outside"
    :gathered => "gathered with sheet 1 on top"
  }

  is_separate = plan.job.cover.is_separate()
  beyond_pages = if is_separate { ", plus C1–C4" } else { "" }
  cover = if plan.job.binding != :stapled {
    ", plus the cover"
  } else if is_separate {
    ", with the cover"
  } else {
    ""
  }

  <dl class="specification">
    <Fact name="Copies" text={plan.job.copies.with_commas()}/>
    <Fact
      name="Pages"
      text="{plan.job.pages} supplied, {plan.book.page_count} bound{beyond_pages}"
    />
    <Fact name="Added blanks" text={pages_or_none(plan.folios(plan.blanks()))}/>
    <Fact name="Page size" text={plan.job.size.label}/>
    <Fact name="Paper" text="{plan.job.paper.label}, {plan.job.sheet.label}"/>
    <Fact name="Signatures" text={signature_counts(plan)}/>
    <Fact name="Binding" text="{plan.job.binding.label}, {assembly}"/>
    <Fact name="Spine" text="{millimeters(plan.thickness())} ({inches(plan.thickness())}){cover}"/>
    <Fact name="Creep" text="Up to {millimeters(plan.worst_creep())}"/>
    if flat_cover(plan) is some(flat) and price.cover_run(plan) is some(run) {
      <Fact name="Cover paper" text="{flat.paper.label}, {run.sheet.label}"/>
      <Fact name="Cover size" text="{width_by_height(flat.width, flat.height)}, flat and trimmed"/>
      <Fact
        name="Spine panel"
        text={if flat.spine_panel == 0 { "None" } else { millimeters(flat.spine_panel) }}
      />
    }
  </dl>
}

view Costs(plan: Plan) {
  cost = price.estimate(plan)

  <div>
    <dl class="costs">
      <Fact
        name="Paper, {price.press_sheets(plan).with_commas()} sheets"
        text={dollars(cost.paper)}
      />
      <Fact name="Printing in black" text={dollars(cost.black)}/>
      <Fact name="Adding color" text={dollars(cost.color)}/>
      <Fact name="Folding" text={dollars(cost.folding)}/>
      if plan.job.cover.is_separate() { <Fact name="Cover" text={dollars(cost.cover)}/> }
      <Fact name={binding_charge(plan.job)} text={dollars(cost.binding)}/>
      <Fact name="Estimate" text={dollars(cost.total())}/>
    </dl>
    <small class="muted">
      "At sample rates. Each run includes {spoiled_sheets} sheets for setting up."
      if plan.job.cover.is_separate() {
        " The cover’s line has its own paper, black, color and folding."
      }
    </small>
  </div>
}

fn binding_charge(job: Job) -> Str {
  match job.binding {
    :stapled => "Stapling"
    :glued if job.cover.is_separate() => "Gluing"
    :sewn if job.cover.is_separate() => "Sewing"
    else => "Binding and cover"
  }
}

data Line {
  side: Text,
  pages: Text,
  inks: Text,
  ordered: Text,
  free: Text,
  blanks: Text,
  run: Text,
}

pub Line is fields.Fields

fn line_for(plan: Plan, printed: PressSide) -> Line {
  run = price.run_of(plan, printed.sheet)
  Line {
    side: "{sheet_name(printed.sheet)} {side_name(printed.sheet, printed.side).lower_ascii()}",
    pages: page_ranges.write(plan.folios(printed.pages)),
    inks: printed.inks(),
    ordered: pages_or_dash(plan.folios(printed.ordered)),
    free: pages_or_dash(plan.folios(printed.free)),
    blanks: pages_or_dash(plan.folios(printed.blanks)),
    run: "{run.sheets.with_commas()}, {run.up}-up",
  }
}

view SideTable(plan: Plan) {
  live columns = [
    data_table.column("side", "Side", sortable: false),
    data_table.column("pages", "Pages on it", sortable: false, cell_class: "wrap"),
    data_table.column("inks", "Inks", sortable: false),
    data_table.column("ordered", "Color", sortable: false, cell_class: "wrap"),
    data_table.column("free", "Free color", sortable: false, cell_class: "wrap"),
    data_table.column("blanks", "Blanks", sortable: false, cell_class: "wrap"),
    data_table.column("run", "Press run", sortable: false, numeric: true),
  ]
  live lines = color.press_sides(plan).map(printed => line_for(plan, printed))

  // The table's one page has room for every side, so that none is left off a printout.
  live table =
    data_table.table(@lines, line => line.side, @columns, Query { page_size: most_pages })

  <data_table.Table table={@table} label="Sheet sides">
    view cell(line, field) {
      <span class.ordered={field == "ordered"} class.free={field == "free"}>
        {@table.cell_text(line, field)}
      </span>
    }
  </data_table.Table>
}
