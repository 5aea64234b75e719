# Booklet Binding Chooser

A print shop's configurator for a catalog that has only a few pages in color. It shows how the pages fall on folded press sheets, how thick the spine is, and which other pages can have color at no extra cost. It runs in the browser, with no server. It's written in Stet, whose pages are experimental.

    stet run --watch    # serves the page, and needs Node 22.15 or later
    stet test           # runs the tests, a few of which need Chromium
    stet prove          # proves the claims
    stet release        # writes the site to site/dist

## Using it

Choose the page count, size, paper, press sheet and binding. Then click pages, or type ranges such as `1, 8-9`, to order them in color.

- **Booklet and spine** opens the booklet to any spread, and draws it edge on, with its inner pages creeping outward.
- **Sheets and folds** shows both sides of each *signature*, the large sheet that's folded into a section, and folds it up.
- **Job ticket** lists each sheet side, the free color pages and the estimate, ready to print.
- **Ways to save** offers to move a lone color page, change the press sheet or rearrange the leftover pages. It tries one change at a time, so it may miss the cheapest job.

The left and right arrows turn pages or sheets, and Ctrl+Z undoes. The job is kept in the address, so a bookmark or a link brings it back.

## The rules that it keeps

These are proved, for calls that return, in site/src/rules:

- **Every page is on the sheets exactly once,** and no other number is (`Book.find`).
- **The pages read in order, the right way up,** once the sheets are folded and then nested or gathered. The layouts are proved against a model of folding that knows no page numbers (`folds_into_order`, `reads_in_order`).
- **Every added blank is accounted for.** The list of blanks is just the pages after the customer's last. With "Fewest blanks" there are at most three (`Plan.blanks`, `ink`, `formats_for`).
- **A binding is unavailable exactly when the book is too thick or too thin for it,** counting its blanks, and the chosen one is used whenever it's available (`Plan`, `offer`, `choose`).
- **Free color needs no more plates.** Ordering any or all of the free pages changes the plates of no side (`free_color_needs_no_plate`).
- **The ticket's list has both sides of every sheet,** and a side's line has its own pages and blanks (`press_sides`, `press_side`).

These are only tested:

- All that the page draws, including that it shows the blanks and disables a binding. Page tests compare its figures, lists and drawings with answers that were worked out by hand.
- Prices, including that free color leaves the total alone, and that a tip saves what it says.
- Creep, the measuring of what fits on a press sheet, typed page ranges, links and undo.
- That the layouts also fold correctly in a second model, which moves piles of paper. No real sheet has been folded.

## What was decided

- The papers, binding limits and prices are samples, and not a real shop's. They're in rules/shop.stet and rules/price.stet.
- A job has 8 to 640 pages, and blanks go at the back.
- A stapled book is its own cover. Glued and sewn books get a separate one, which is in the binding's price, but not in the page count or the spine.
- The spine is the number of leaves times the paper's thickness. A page creeps by one leaf's thickness for each leaf that's folded around it.
- Each side is printed from its own plates. Work-and-turn and the paper's grain aren't considered.
- If the chosen binding stops fitting, the first one that fits stands in, and the page says so. If none fits, there's no estimate.
- Color that's ordered past the last page is flagged and not counted, and comes back if the book grows.

## The code

site/src/rules has the rules, with no vars or views. site/src/desk.stet has the job that's being worked on, and site/src/views draws it.

It uses Stet's look, tabs, data table, toasts, tooltips, shortcuts, icons and undo. Three parts that might fit were left out. MultiSelect would need a chip for each color page, where estimators write ranges. Zoomable isn't needed, since the artwork is only a stand-in and each drawing fits its frame. No dialog asks before a change, since each can be undone.
