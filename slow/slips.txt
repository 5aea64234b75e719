# The slips that plant_slips.py plants. Each has a title, a file in site/src, the text to take out,
# the text to put in, and the check that has to catch it.

# These five once got past the tests. They weren't written down, so each is rebuilt from the test
# that was added for it.

A glued book shows stitches
views/booklet.stet
- plan.job.binding != :glued
+ plan.book.page_count > 0
test site/src/booklet.tests --only "thread shows"

A caption prices color by the first sheet, and not by its own
views/booklet.stet
- signatures[spot.sheet].format
+ signatures[0].format
test site/src/booklet.tests --only "color is cheaper"

The map marks a side by its sheet's front
views/page_map.stet
- needs_color(plan.job, signature, side)
+ needs_color(plan.job, signature, :front)
test site/src/booklet.tests --only "the map marks"

A shared sheet's run is rounded down
rules/price.stet
- plan.job.copies.ceil_div(plan.copies_per_sheet(format))
+ plan.job.copies / plan.copies_per_sheet(format)
test site/src/rules/price.tests --only "an odd number"

A leaf is joined to the wrong leaf at the spine
views/spine.stet
- signature.format.pages - 1 - 2 * leaf
+ signature.format.pages - 1 - leaf
test site/src/spine.tests --only "a pair of leaves"
