# Booklet Binding Chooser

A print shop's configurator for a catalog that has only a few pages in color. It shows how the pages fall on folded press sheets, how thick the spine is, and which other pages can have color at no extra cost. It runs in the browser, with no server. It's written in Stet, whose pages are experimental.

    stet run --watch    # serves the page, and needs Node 22.15 or later
    stet test           # runs the tests, a few of which need Chromium
    stet prove          # proves the claims
    stet release        # writes the site to site/dist

## Using it

Choose the page count, size, paper, press sheet, cover and binding. Then click pages, or type ranges such as `C1, 1, 8-9`, to order them in color. A list that has a mistake in it orders nothing. It stays to be corrected, and the ticket warns of it. A number of copies that's refused changes nothing either, and stays with the range under it. "Blanks after page" moves the added blanks from the back to wherever the customer wants them.

- **Booklet and spine** opens the booklet to any spread, and draws it edge on, with its inner pages creeping outward.
- **Sheets and folds** shows both sides of each *signature*, the large sheet that's folded into a section, and folds it up.
- **Job ticket** lists each sheet side, the free color pages and the estimate, ready to print. It repeats whatever the form warns of, for as long as the form does: a refused entry in "Copies" or "Blanks after page", with what was typed, a binding that's standing in, and the notes about the blanks.
- **The page map** beside the first two has every page, by sheet and side. When it's too long for its box, a sign at its foot says so.
- **Ways to save** offers to move a lone color page, change the press sheet or rearrange the leftover pages. It tries one change at a time, so it may miss the cheapest job.

The left and right arrows turn pages or sheets, and Ctrl+Z undoes. The job is kept in the address, so a bookmark or a link brings it back. Text that's still being typed, or that has a mistake, isn't kept there.

## The rules that it keeps

These are proved for every job, in site/src/rules.

**The book**

- **Every page is on the sheets exactly once,** whether it's the customer's, a cover's or a blank, and nothing else is. The customer's pages keep their numbers and their order (`Plan.find`, `Plan.binds_each_page_once`).
- **The pages read in order, the right way up,** once the sheets are folded, and then tucked inside each other for staples or stacked for glue or thread. A separate cover puts C1 and C2 before them, and C3 and C4 after. The layouts are proved against a model of folding that knows no page numbers (`folds_into_order`, `Plan.reads_in_order`, `Plan.reads_from_cover_to_cover`).
- **With the Basic cover, a stapled book's two outside pages are the customer's first and last** (`Plan.keeps_its_covers`).
- **Every added blank is accounted for.** The list of blanks is just the pages that aren't the customer's. They come together, directly after the page that was asked for. If none was, or it's the last page or past it, they come at the back. That's just before the last page in a stapled book with the Basic cover, and after the last inside page in any other. With "Fewest blanks" there are at most three (`Plan.blanks`, `ink`, `formats_for`).
- **Moving the blanks never changes how many there are, the signatures, the spine, or which bindings are available and which is used.** In a book with no blanks, or with a number that's the last page or past it, no page moves (`moving_blanks_keeps_each_offer`, `moving_blanks_keeps_the_book`, `an_idle_number_moves_nothing`).
- **Blanks that aren't after the page that was asked for are always flagged,** and so is any number past the last page. The note that pages change sides is given exactly when moving the blanks has turned one of the customer's left pages into a right one, or the reverse (`unmet_blanks`, `sides_change_just_when_noted`).
- **The color spreads that moved blanks have parted are all found,** in reading order. They're just the pairs of color pages that face each other with the field empty, and don't now (`parted_spreads`). The warning that names and counts them is only tested.
- **A book has the fewest signatures that hold its pages and its blanks.** Full ones are as large as the press sheet and the paper allow. A book with more blanks may have fewer signatures, or cost less (`full_format`, `has_fewest_signatures`, `Plan`).
- **Leftover pages, which don't fill a full signature, go where they were asked to.** "Midway" puts a full signature before them if there is one. "All on one sheet" gives them one signature, the smallest that will do (`formats_for`, `Plan`).
- **A binding is unavailable exactly when the book is too thick or too thin for it,** counting its blanks and a stapled cover. That same thickness is given as the spine. The chosen binding is used whenever it's available, and otherwise the first available one stands in (`offer`, `Plan.thickness`, `choose`).
- **A page creeps by the leaves that are folded around it,** a stapled cover's too, and the book's creep is the most that any page's is (`Plan.creep`, `Plan.worst_creep`).

**A separate cover**

- **It has just the size that wraps its book:** one page high and two wide. A glued or sewn one also has a spine panel, whose width is the thickness of all the bound leaves and its own two (`flat_cover`).
- **It runs on the cheapest press sheet that holds it,** the smaller in a tie, and there's always one that does. It's printed as many times as fit, with room for its trim and for the edge that the press grips, on just enough sheets (`cover_run`, `cheapest_run`, `FlatCover.copies_on`).

**The ticket**

- **It has a line for both sides of every sheet,** the cover's too, with just that side's pages, color, free pages, blanks and plates (`press_sides`, `press_side`).
- **Its lists of color and free pages are exact.** A page is free just when it's the customer's, isn't ordered in color, and shares a side with one that is (`pages_with`, `ink`, `needs_color`).
- **Each press run gives enough copies** after the sheets that are spoiled in setting up, and one sheet fewer wouldn't. A signature fits on the sheet as many times as its line says, with room for its trim and the gripped edge, and no other rows and columns would fit more (`press_run`, `PressSheet.copies_of`).

**The price**

- **Free color is free.** Ordering any or all of the free pages changes no plate and no part of the estimate (`free_color_needs_no_plate`, `free_color_costs_nothing`).
- **Color on a black page adds just the price that's quoted for it,** which is more than nothing, even if it moves the cover to another sheet. No color changes the binding or moves a page (`other_color_costs_one_side`, `color_quote`, `color_leaves_the_book_alone`).
- **"Color adds" is just what clearing all color saves** (`clearing_color_saves_what_it_adds`).
- **The estimate charges once** for each sheet, printed side and color side, and for a separate cover or the basic one, never both (`estimate`).
- **A tip saves what it says,** and keeps the page count, copies, size, paper, cover, chosen binding and the page that the blanks were asked to follow. It never makes that binding stop fitting. It may change the number of blanks, or a binding that's standing in (`tips`, `Change.applied_to`).
- **No tip drops any color.** At most it moves one page's color to a free page, and never from or to a cover page, page 1 or the last bound inside page. If that last page is a blank, the color on the customer's last page may move (`tips`, `Change.applied_to`).
- **No tip parts a color spread.** Two color pages that face each other still do after any tip, and are still in color. C2 and page 1 count as a pair, and so do the last inside page and C3 (`tips`, `parted`).

### Where the proofs stop

- They end at the figures and lists that the rules return. No claim says what the page draws, or which page a click lands on.
- A claim is about calls that return. Planning a job, and working out its creep, ticket lines, color and free pages and the parts of its estimate, are also proved never to stop with an error. The rest, such as finding tips, isn't.
- The claims share the shop's tables and rates with the code, so they can't tell that one is wrong. The price of a plate, of paper and of a cover is the same formula written twice.
- The copies of a signature or a cover all lie the same way around on their sheet. Turning only some of them might fit more.
- No real sheet has been folded.

### What's only tested

- All that the page draws, including that it shows the blanks, their flags and their note, and disables a binding, and that each control makes the change that it names. Page tests compare its figures, lists and drawings with answers that were worked out by hand.
- That a click colors no page but the one that was pressed. It's tried in Chromium, in each drawing, while entries that move the pages are being typed.
- That the ticket says all that the form warns of, and no longer than it does, after drawn series of entries.
- That the undo keys work from each field, leave every field showing the job, and reach no further than the typing while that's going on.
- The price formulas and the adding up of the total, against an estimate and covers that were worked out by hand. Each binding's limits are tested at both ends.
- Every figure of each paper, cover, page size, press sheet and binding, against a second copy in rules/shop.tests. To change a figure, change it in both.
- Which tips are offered, including that color moves by at most four pages, and that the next best takes the place of one that would part a spread. They're compared with a slow search for the three largest savings, and no two may lead to the same ticket.
- Reading and writing page ranges such as `4–5` and names such as `53a` and `C1`, flagging color that isn't counted, putting those names on the ticket's lines, the wording of money and lengths, links and undo.
- That the layouts also fold correctly in a second model, which moves piles of paper.

The page count, the copies and the page that the blanks follow are checked against their ranges at run time, as they're typed or read from a link.

slow/plant_slips.py checks the checks. It plants each mistake of slow/slips.txt in a copy of the project, and fails unless the test or the claim that's named there catches it. It takes a few minutes, so the gate doesn't run it.

## What was decided

- The papers, binding limits and prices stay samples, and aren't a real shop's. They're in rules/shop.stet and rules/price.stet.
- A job has 8 to 640 pages and 50 to 100,000 copies.
- In a stapled book with the Basic cover, the customer's last page is the back cover, and the blanks go just before it unless they're moved. Every other book has them after its last inside page. This goes by the binding that's used, even a stand-in.
- A click goes to the page that was pressed, as it looked then, even if the press ends an entry that moves the pages or changes their color. If the entry takes the page out of the book, nothing is ordered, and that can also happen if it moves the page away. A page can't be pressed while a turning leaf hides it.
- The customer's pages keep their numbers everywhere. A range such as 52–54 means only the numbered pages, so lettered blanks are listed apart and in their place, as in "49–53, 53a–53b, 54". A blank can't have color.
- "Open at page" also takes a blank's name, and the "of 54" beside it is the last inside page's number. The same page stays open when the binding changes or the blanks move.
- "Midway" puts the leftover pages after half of the full signatures, rounded down. With just one, they go after it, since nobody who picks Midway wants them as the cover.
- With the Basic cover, a stapled book is its own cover. Glued and sewn books get a plain one, which is in the binding's price, but not in the page count or the spine.
- The spine is the number of leaves times the paper's thickness. A page creeps by one leaf's thickness for each leaf that's folded around it.
- The shop runs a signature as many times as it fits on the sheet, whatever the grain. Each side is printed from its own plates, so work-and-turn isn't considered.
- If the chosen binding stops fitting, the first one that fits stands in, and the form and the ticket say so. If none fits, there's no estimate. The choice is kept, even when a tip is followed, and comes back when it fits again. If a tip would change the binding that stands in, it says so, and counts that in its saving.
- Color that's ordered past the last page isn't counted, and comes back if the book grows. It's flagged under its field and on the ticket.
- In a field, Ctrl+Z and Ctrl+Shift+Z do what Undo and Redo do, unless something has been typed since the last entry. Then they take back all of that typing, or bring it back, and go no further until Enter is pressed or the field is left. "Open at page" works in the same way.
- After an undo or a redo, every field shows the job that's priced, so a refused entry goes. A mistyped color list is kept in a toast. With nothing to undo or redo, a refused entry stays.
- A link holds only the choices, so an old one is priced by today's rules. A damaged link opens the sample job, and says so.

### Where the blanks go

- "Blanks after page" starts empty, which leaves the blanks at the back. Given a page, they all go together, directly after it.
- Blanks are named after the page that they follow, as 20a and 20b are, with the whole alphabet. With none of the customer's inside pages after them, they're numbered on, as 55 and 56 are.
- **Nothing goes after a back cover.** If a stapled book with the Basic cover is given its last page, the blanks stay just before that page, since its two outside pages are always the customer's. The number is kept, and flagged under the field and on the ticket.
- A number past the last page is kept and flagged in both places too, even if there are no blanks. They stay at the back until the book grows. In a book that needs no blanks, any number is kept and changes nothing.
- Color stays with its page, and sheets, free pages, prices and tips go by where the pages then fall. So two pages are a spread only if they really face each other. A tip still moves color by at most four of the customer's page numbers, whatever blanks lie between.
- An odd number of blanks makes the later pages change sides. A note under the field and on the ticket says so, if any page is on another side than it would be with the field empty.
- Blanks go where they're asked to even if that parts a color spread. If two color pages face each other with the field empty, and don't now, there's a warning under the field and on the ticket, beside any other note. It names the first such pair, and counts the rest.
- The field takes a whole number from 1 to 640. Anything else changes nothing, and stays with the range under it.
- Links and undo keep the number, and no tip changes it. A link that has none opens with the field empty, and one whose number the field would refuse is damaged.

### A separate cover

- It adds four printed pages beyond "Pages". The book reads C1, C2, the inside pages, C3, C4. C1 and C4 share the outside of the cover, and C2 and C3 the inside.
- A stapled book's spine counts the cover's two leaves, also for its limit, and each inside page creeps by one cover thickness more. A glued or sewn spine doesn't count it, and the cover itself never creeps.
- The flat cover is one page high and two wide. A glued or sewn one adds a spine panel, which is the spine plus two cover thicknesses.
- It's run and charged like one signature, with ⅛ in of trim all around and nothing ground off. It runs on the press sheet that makes it cheapest, the smaller in a tie, whichever sheet was chosen for the inside. So color can move it to another sheet, and the quote for that color allows for it.
- Glued and sewn binding then costs $200, and 10 cents a copy, less.
- Color lists take C1 to C4 in either case. A range such as C1–C4 means only the cover's pages, and one that mixes them with numbers is a mistake. Lists keep reading order, as in "C1–C2, 1, 4, C3–C4".
- With Basic, color on the cover is kept, flagged and not counted.
- "Color sides" and "Color adds" count the cover, and "Signatures" doesn't. "Color adds" is what clearing all color would save. On the ticket the cover's whole cost is one line, so the lines for paper, black, color and folding are the inside's alone.
- No tip changes the cover, or moves color from or to a cover page, page 1 or the last bound inside page.
- "Open at page" takes C1 to C4. With Basic, those open the first or the last page.
- "Sheets and folds" shows the cover before sheet 1, and doesn't number it. The flat cover has its spine panel, but the one that folds up has a single fold.
- A link that names no cover opens as Basic, and one that names an unknown cover is damaged.

## The code

site/src/rules has the rules, with no vars or views. site/src/desk.stet has the job that's being worked on, and site/src/views draws it. site/src/typing.stet undoes what's been typed but not yet entered.

A page's *position* counts every bound page from 1, and its *folio* is what it's called. A separate cover is sheet −1, with C1 and C2 at positions −1 and 0, and C3 and C4 after the last. Sheets and drawings go by position, and all that a person reads or types goes by folio. A `Plan` turns one into the other.

It uses Stet's look, tabs, data table, toasts, notices, tooltips, shortcuts, icons and undo. Three parts that might fit were left out. MultiSelect would need a chip for each color page, where estimators write ranges. Zoomable isn't needed, since the artwork is only a stand-in and each drawing fits its frame. No dialog asks before a change, since each can be undone.
