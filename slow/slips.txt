# The slips that plant_slips.py plants. Each has a title, a file in site/src, the text to take out,
# the text to put in, and the check that has to catch it.

# These five once got past the tests. They weren't written down, so each is rebuilt from the test
# that was added for it.

A glued book shows stitches
views/booklet.stet
- plan.job.binding != :glued
+ plan.book.page_count > 0
test site/src/booklet.tests --only "thread shows"

A caption prices color by the first sheet, and not by its own
views/booklet.stet
- color_quote(plan, spot.sheet)
+ color_quote(plan, 0)
test site/src/booklet.tests --only "color is cheaper"

The map marks a side by its sheet's front
views/page_map.stet
- needs_color(plan, signature, side)
+ needs_color(plan, signature, :front)
test site/src/page_map.tests --only "the map marks"

A shared sheet's run is rounded down
rules/price.stet
- plan.job.copies.ceil_div(plan.copies_per_sheet(format))
+ plan.job.copies / plan.copies_per_sheet(format)
test site/src/rules/price.tests --only "an odd number"

A leaf is joined to the wrong leaf at the spine
views/spine.stet
- signature.format.pages - 1 - 2 * leaf
+ signature.format.pages - 1 - leaf
test site/src/spine.tests --only "a pair of leaves"

# These change what a page shows, which no claim covers. Each once got past all the tests.

A blank page isn't marked as one
views/page_face.stet
- if ink == :blank {
+ if ink == :blank and position < 0 {
test site/src/booklet.tests

The summary hides a single blank
views/summary.stet
- if @blanks.is_empty()
+ if @blanks.size < 2
test site/src/summary.tests --only "a single blank"

Left and right pages are swapped
views/booklet.stet
- is_left = spreads.is_left(position)
+ is_left = not spreads.is_left(position)
test site/src/booklet.tests

A flat sheet is drawn with its rows for columns
views/sheets.stet
- "{signature.format.columns}"
+ "{signature.format.rows}"
test site/src/sheets.tests

The ticket orders one sheet of paper for each copy
views/ticket.stet
- price.press_sheets(plan)
+ plan.job.copies
test site/src/ticket.tests

Following a tip makes the stand-in the chosen binding
views/tips.stet
- applied_to(desk.current)
+ applied_to(desk.planned?.job else desk.current)
test site/src/tips.tests --only "still comes back"

# No claim can judge the shop's figures, so a test has to.

100 lb matte costs 3 cents a square meter
rules/shop.stet
- :sixteen        | 30
+ :sixteen        | 3
test site/src/rules/shop.tests

# These show that the claims say enough.

The list of free pages leaves out the last page
rules/color.stet
- ink(plan, it) == wanted
+ ink(plan, it) == wanted and it < plan.last_position()
prove pages_with

A line of the ticket calls black pages free
rules/color.stet
- free = pages.filter(position => ink(plan, position) == :free)
+ free = pages.filter(position => ink(plan, position) == :black)
prove press_side

"All on one sheet" is ignored
rules/sections.stet
- short_formats(needed % full.pages, job.leftovers)
+ short_formats(needed % full.pages, :fewest_blanks)
prove formats_for

Midway is a third of the way
rules/sections.stet
- full_count / 2
+ full_count / 3
prove formats_for

Copies are laid where the gripper holds the sheet
rules/shop.stet
- printable = @short - gripper
+ printable = @short
prove PressSheet.times_up

No sheet takes more than eight copies
rules/shop.stet
- max(upright.0 * upright.1, turned.0 * turned.1)
+ min(8, max(upright.0 * upright.1, turned.0 * turned.1))
prove PressSheet.times_up

A run is a copy short
rules/price.stet
- plan.job.copies.ceil_div(plan.copies_per_sheet(format))
+ plan.job.copies / plan.copies_per_sheet(format)
prove press_run

Each color page adds a cent, even a free one
rules/price.stet
- paper: paper(plan),
+ paper: paper(plan) + plan.job.color_pages.size,
prove estimate

The price list itself charges for each color page
rules/price_list.stet
- 3 * plate_and_passes_price(plan.job, signature.format)
+ 3 * plate_and_passes_price(plan.job, signature.format) + plan.job.color_pages.size
prove free_color_costs_nothing free_pages_keep_the_estimate

The worst creep is that of the last signature
rules/plan/creep.stet
- @creep(signature.resume)).max()
+ @creep(signature.resume)).last()
prove Plan.worst_creep

The spine that's shown leaves out the blanks
rules/plan.stet
-   @book.page_count / 2 * @job.paper.caliper
+   @job.pages / 2 * @job.paper.caliper
prove Plan.thickness

A tip saves by leaving a picture gray
rules/savings.stet
- .with_color(to, true)
+ .with_color(to, false)
prove Change.applied_to

# These are about a separate cover.

Staples are offered without counting the cover
rules/plan/choosing.stet
- thickness = book.page_count / 2 * job.paper.caliper + 2 * job.nested_cover()
+ thickness = book.page_count / 2 * job.paper.caliper
prove offer

The spine panel has only one cover thickness
rules/cover.stet
- plan.thickness() + 2 * paper.caliper
+ plan.thickness() + paper.caliper
prove flat_cover

A cover has no trim at its sides
rules/cover.stet
- sheet.times_up(@width + 2 * trim,
+ sheet.times_up(@width,
prove FlatCover.copies_on

A cover runs on the larger of two sheets that cost the same
rules/price.stet
- runs.min_by(
+ runs.reversed().min_by(
prove cheapest_run

The cover's back half is printed over the last two pages
rules/plan/positions.stet
- resume: @book.page_count + 1 }
+ resume: @book.page_count - 1 }
prove Plan.reads_in_order

A cover's color is quoted on the sheet that it has now
rules/price.stet
- cover_cost(plan, plates + 3) - cover_cost(plan, plates)
+ 3 * (cover_run(plan).map(run => plate_and_passes(run.sheet, run.sheets)) else plates)
test site/src/rules/price.tests

The summary's "Color adds" leaves out the cover
views/summary.stet
- price.color_adds(plan)
+ @cost.color
test site/src/cover.tests --only "a card cover counts"

The ticket runs the cover like the inside
rules/price.stet
- Run { sheets: run.sheets, up: run.up }
+ Run { sheets: run.sheets, up: plan.copies_per_sheet(:four) }
test site/src/cover.tests --only "the ticket has the cover"

# These are about where the blanks go.

Blanks can go after a back cover
rules/plan/blanks.stet
- is some(page) and page < last {
+ is some(page) and page <= @job.pages {
prove Plan.keeps_its_covers

Blanks go before the page that was asked for
rules/plan/blanks.stet
- page < last { page }
+ page < last { page - 1 }
prove Plan.blanks

The note about sides is given for blanks at the back
rules/blank_notes.stet
- plan.pages_before_blanks() < plan.last_page_before_blanks()
+ plan.pages_before_blanks() < plan.job.pages
prove sides_change_just_when_noted

A tip puts the blanks back
rules/savings.stet
- :sheet(sheet) => Job { ..job, sheet }
+ :sheet(sheet) => Job { ..job, sheet, blanks_after: none }
prove Change.applied_to

A tip takes a spread by its page numbers
rules/savings.stet
- spreads.facing(position)
+ position + if plan.folio_at(position).number % 2 == 0 { 1 } else { -1 }
test site/src/rules/savings.tests

A link forgets where the blanks go
address.stet
- &blanks_after={job.blanks_after_text()}
+ &blanks_after=
test site/src/links.tests --only "a link keeps"

# These are about presses, color spreads, the ticket's warnings and undo.

A click goes to the page that's there at the release
views/page_press.stet
- click.click_count == 0
+ click.click_count >= 0
test site/src/page_press.tests --only "whatever is being typed"

A tip may part one spread
rules/savings.stet
- spreads.parted(plan, changed).is_empty()
+ spreads.parted(plan, changed).size < 2
prove tips

The last inside page and C3 aren't taken for a spread
rules/spreads.stet
- ..plan.last_position() {
+ ..plan.book.page_count {
prove color_spreads

The ticket goes on warning of copies that were put right
views/number_field.stet
- @entries[Int(field)].is_refused = false
+ if @entries[Int(field)].text == "" { @entries[Int(field)].is_refused = false }
test site/src/warnings.tests --only "after any entry"

A refused number outlasts an undo of something else
undo.stet
- number_field.show_the_job()
+ if number_field.refused(:copies) is none { number_field.show_the_job() }
test site/src/undo.tests --only "from any field"

A refusal's message outlasts Ctrl+Z
undo.stet
- if has_changed { @steps_taken += 1 }
+ if has_changed { number_field.show_the_job(); color_field.show_the_job() }
test site/src/undo.tests --only "message away"

The note about sides is highlighted like a warning
views/warnings.stet
- is_highlighted: false
+ is_highlighted: true
test site/src/blanks.tests --only "three blanks make"

The halves of color spreads crowd out a tip
rules/savings.stet
- and color.ink(plan, spreads.facing(position)) != :color
+ and position > 0
test site/src/rules/savings.tests --only "three largest savings"

The ticket warns of good copies that were entered by leaving the field
views/number_field.stet
- @entries[Int(field)] = from_the_job(field)
+ @entries[Int(field)] = Entry { ..from_the_job(field), is_refused: true }
test site/src/job_form.tests --only "whatever is typed for copies"
