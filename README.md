# Booklet Binding Chooser

This web page helps a print shop's estimator to price a catalog that has only a few pages in color. It shows how the pages fall on the sheets that the shop prints, how thick the book is, and which other pages can have color at no extra cost. It runs entirely in the browser, and is written in Stet.

## The printer's words

- A **press sheet** is the large sheet of paper that goes through the press, and a **run** is all the sheets that are printed alike. **Trim** is the margin that's cut off afterward.
- A **signature** is a group of 4, 8, 16 or 32 pages that are printed together and folded into one section of the book. One that fits twice on the press sheet runs **2-up**. Pages that don't fill a full signature are **leftover pages**.
- **Blanks** are empty pages that the shop adds to fill out the signatures.
- A **plate** prints one ink on one whole side of a sheet. Black takes one, and color takes four. So one color page pays for its side, and the other pages there are **free pages**.
- A **leaf** is a page and its back. A **spread** is two pages that face each other, and a **color spread** has both in color.
- The **binding** holds the signatures together. Stapled ones are tucked inside each other, and glued or sewn ones are stacked. Glued ones have their folds ground off.
- The **spine** is the bound edge, and its figure is the book's thickness. **Creep** is how far a page is pushed outward by the leaves that are folded around it.
- With the **Basic cover**, a stapled book's outside pages are its cover, and any other book gets a plain one that has no pages. A **separate cover** is printed on heavier paper, and adds four pages, C1 to C4.
- The **job ticket** is the printed order that goes to the press room.

## Pricing a job

You need Stet, and Node 22.15 or later. Run this in the project's folder, and open http://127.0.0.1:8080.

    stet run --watch

The page opens on a sample job, which comes to $1,679.35. Here is how to price another.

1. Enter `Spring catalog` in "Job name", `30` in "Pages" and `500` in "Copies". The book now has two signatures, with two blanks, 29a and 29b. It's too thin to glue or sew.
2. Enter `1, 7, 30` in "Color pages". The estimate is $803.29. The page map, under that field, shows that page 7 is the only color on the back of sheet 1.
3. "Ways to save" has one tip, "Move the color on page 7 to page 8". Press "Save $158.40", and the estimate falls to $644.89.
4. Choose "Job ticket". It lists both sides of each sheet, and offers pages 4–5, 25 and 28–29 in color at no extra cost. Press "Print".

You can also click a page to order it in color. "Booklet and spine" opens the book to any spread and draws it edge on, and "Sheets and folds" shows each signature and folds it up. The left and right arrows turn pages or sheets.

## Publishing it

`stet release` writes the site to site/dist. Put that folder on any static web host. The page won't open from a file, so double-clicking index.html doesn't work.

## What is proved, and what is only tested

`stet prove` proves the *claims*, which are statements about the code that hold for every job. They cover the layout, the choice of binding, the ticket's lists, the parts of the estimate, and that each tip is true. **In each rule below, the text up to the names in parentheses is proved by those claims. Whatever follows them, and any rule that has none, is only tested.**

The proofs have limits.

- They end at the figures and lists that the code returns. All that the page draws or says, and what each control does, is only tested.
- They say nothing of a call that stops with an error. Planning a job, and finding its creep, sheet sides, color and free pages and the parts of its estimate, are also proved never to do that. The rest, such as finding tips, isn't.
- They can't tell that one of the shop's figures is wrong, and their price formulas are the code's written a second time. So the shop's tables are tested against a second copy, and the other rates, the formulas and the total against estimates that were worked out by hand.
- Folding is proved in one model and tested in another. No real sheet has been folded.

`stet test` runs the tests, some of which need Chromium. No other browser has been tried. slow/plant_slips.py plants each mistake of slow/slips.txt in a copy of the project, and fails unless a test or a claim catches it. Run it by hand, since it's slow.

## The rules

### Pages and signatures

- Every page is on the sheets exactly once, and nothing else is. The customer's pages keep their numbers and their order (`Plan.find`, `Plan.binds_each_page_once`).
- Once the sheets are folded and put together, the pages read in order, the right way up. A separate cover puts C1 and C2 before them, and C3 and C4 after (`folds_into_order`, `Plan.reads_in_order`, `Plan.reads_from_cover_to_cover`).
- A book has the fewest signatures that hold its pages and blanks. Full ones are as large as the press sheet and the paper allow (`full_format`, `has_fewest_signatures`).
- Leftover pages go where they're asked to. "Midway" is after half of the full signatures, rounded down, or after the only one. "All on one sheet" gives them the smallest signature that will do, and "Fewest blanks" adds at most three blanks (`formats_for`).

### Binding

- The spine is the thickness of all the leaves, blanks included. Only a stapled book also counts a separate cover's two. A binding is unavailable exactly when that's too thick or too thin for it (`Plan.thickness`, `offer`).
- The chosen binding is used whenever it's available, and otherwise the first available one *stands in* (`choose`). The other rules go by the binding that's used. If there's none, there's no estimate.
- A page creeps by the thickness of each leaf that's folded around it, a stapled cover's too, and a cover never creeps. The book's creep is the most that any page's is (`Plan.creep`, `Plan.worst_creep`).

### Blanks

- The blanks are just the pages that aren't the customer's. They go together, directly after the page in "Blanks after page". If that's empty, or is the last page or past it, they go after the last inside page. But in a stapled book with the Basic cover they then go just before the last page, so that the two outside pages are always the customer's (`Plan.blanks`, `Plan.keeps_its_covers`).
- Blanks are named after the page that they follow, as 20a and 20b are, with no letter skipped. After the customer's last inside page they're numbered on, as 55 and 56 are (`Plan.blanks`). Lists give lettered blanks apart from ranges, as in "49–53, 53a–53b, 54".
- Moving the blanks never changes their number, the signatures, the spine, or which bindings are available and used. If there are none, or the field has the last page or a later one, no page moves (`moving_blanks_keeps_each_offer`, `moving_blanks_keeps_the_book`, `an_idle_number_moves_nothing`).
- Blanks that aren't after the page that was asked for are always flagged, and so is any number past the last page, even with no blanks (`unmet_blanks`). The number is kept.
- A note is given exactly when moving the blanks has turned one of the customer's left pages into a right one, or the reverse (`sides_change_just_when_noted`).
- Every color spread that the book would have with the field empty, and now doesn't, is found (`parted_spreads`). The blanks still go there, and a warning names the first such spread and counts the rest.

### A separate cover

- It's one page high and two wide. A glued or sewn one also has a spine panel, as wide as the spine plus two cover thicknesses (`flat_cover`). C1 and C4 share its outside, and C2 and C3 its inside.
- It's run and charged like one signature, with ⅛ in of trim all around and nothing ground off. It runs on the cheapest press sheet that holds it, or the smaller in a tie, and one always does (`cover_run`, `cheapest_run`, `FlatCover.copies_on`). That needn't be the inside's sheet, and color can change it.
- It takes $200, and 10 cents a copy, off gluing or sewing, which otherwise includes the Basic cover (`estimate`).
- "Color sides" and "Color adds" count it, but "Pages" and "Signatures" don't. Its whole cost is one line of the ticket.
- "Sheets and folds" shows it before sheet 1, with no number. It has its spine panel when it's flat, but folds up with a single fold.

### Color and price

- Color stays with its page wherever that's bound, and a blank has none. A page is free just when it's the customer's, isn't in color, and shares a side with one that is (`is_ordered`, `ink`, `pages_with`).
- Ordering color on any or all of the free pages changes no plate and no part of the estimate (`free_color_needs_no_plate`, `free_color_costs_nothing`).
- Color on any other page adds just the price that's quoted for it, which is more than nothing. No color changes the binding or moves a page (`other_color_costs_one_side`, `color_leaves_the_book_alone`).
- "Color adds" is just what clearing all color saves (`clearing_color_saves_what_it_adds`).
- Color that's past the last page, or on C1 to C4 with the Basic cover, is kept and flagged. It isn't counted until the book has that page.
- A signature or a cover is printed as many times as it fits in rows and columns, with room for trimming and for the edge that the press grips. Each run gives enough copies after the sheets that are spoiled in setting up, and one sheet fewer wouldn't (`PressSheet.copies_of`, `FlatCover.copies_on`, `run_of`).
- The estimate charges once for each sheet, printed side and color side (`estimate`).

### Tips

- A tip saves what it says, and is right about the blanks and the binding that the book would then have. It keeps the page count, copies, size, paper, cover, chosen binding and "Blanks after page". The only binding that it can replace is a stand-in (`tips`, `Change.applied_to`). It says so if it changes that, or the number of blanks.
- No tip drops any color. At most it moves one page's color to a free page, and never from or to a cover page, page 1 or the last bound inside page, which may be a blank (`tips`, `Change.applied_to`). It moves by at most four of the customer's page numbers.
- No tip parts a color spread, even C2 and page 1, or the last inside page and C3 (`tips`).
- The tips are the three largest savings from moving a page that's the only color on its side, changing the press sheet, or rearranging the leftover pages. No two lead to the same ticket.

### The ticket

- It has a line for both sides of every sheet, the cover's too, with just that side's pages, color, free pages, blanks and plates (`press_sides`).
- It repeats each of the form's warnings for as long as that applies. Those are a refused entry, with what was typed, color that isn't counted, a binding that's standing in, and the notes about the blanks.

### Entries, undo and links

- A job has 8 to 640 pages and 50 to 100,000 copies, and "Blanks after page" takes a whole number from 1 to 640. These ranges are checked at every entry and in every link.
- "Color pages" takes numbers, C1 to C4 in either case, and ranges of one or the other. It lists them in reading order, as in "C1–C2, 1, 4, C3–C4".
- A refused entry changes nothing. In "Copies", "Blanks after page" and "Color pages" it stays to be corrected, with a message under it. "Pages" shows the job's number again once it's left, so it gets no warning.
- A click goes to the page that was pressed, as it looked then, even if the press ends an entry that moves the pages or changes their color. Nothing is ordered if the entry takes that page out of the book, and maybe not if it moves the page away. A page can't be pressed while a turning leaf hides it.
- "Open at page" takes a number, a blank's name, or C1 to C4, which open the first or last page with the Basic cover. The "of 54" beside it is the last inside page. The same page stays open when the binding changes or the blanks move.
- When the page map is too long for its box, a sign at its foot says so.
- Ctrl+Z and Ctrl+Shift+Z do what Undo and Redo do, unless something has been typed in a field since its last entry. Then they take back all of that typing, or bring it back, and go no further until Enter is pressed or the field is left.
- After an undo or a redo, every field shows the job that's priced, and a pop-up message keeps a mistyped color list. With nothing to undo or redo, a refused entry stays.
- The address holds the job's choices, but no text that's refused or still being typed. So a bookmark or a link brings the job back, at today's prices.
- A link that doesn't mention the cover has Basic, and one that doesn't mention the blanks has that field empty. If any other choice is missing, or any is unknown or out of range, the link is damaged. The page then opens the sample job, and says so.

## Known limits

- The papers, binding limits and prices are samples, and not a real shop's.
- The copies on a press sheet all lie the same way around, whichever way the paper's fibers run, though turning some might fit more. Each side has its own plates.
- Tips try one change at a time, so they may miss the cheapest job. A book with more blanks may cost less.
- A color list with a no-break space is refused, as one that's pasted from an email may be.
- After a damaged link, "Copy link" copies that link until something is changed, and the ticket doesn't say that it's the sample job.

## Finding your way in the code

All of it is in site/src, with the tests in the .tests files. steps.tests has the helpers that the page's tests share.

| To see | Read |
|-|-|
| The shop's papers, limits and rates | rules/shop.stet. Change a figure in rules/shop.tests too. |
| How a job becomes a book | rules/plan.stet, and its parts in rules/plan/ |
| How it's priced | rules/price.stet. The claims' formulas are in rules/price_list.stet. |
| The job that's being worked on, and the open page | desk.stet and viewer.stet |
| What Undo and Ctrl+Z do | undo.stet |
| What's drawn, and what the ticket warns of | views/, and views/warnings.stet |

In the code, a page's *position* counts every bound page from 1, and its *folio* is what it's called. Sheets and drawings go by position, and all that a person reads or types goes by folio. A separate cover is sheet −1, with C1 and C2 at positions −1 and 0.

The page uses Stet's look, tabs, data table, toasts, notices, tooltips, shortcuts, icons and undo. Three parts that might fit were left out. MultiSelect would need a chip for each color page, where estimators write ranges. Zoomable isn't needed, since each drawing fits its frame. No dialog asks before a change, since each can be undone.
