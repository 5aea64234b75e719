# Reviews

## 2027-01-08, at fa113a4

One small bug was found. No price, layout or binding was wrong.

### What was tried

All of it was on the built page, in Chromium.

- 400 random jobs, against a model that was written apart from the code, though with the same tables and price formulas. They had 8 to 640 pages, and drew on every choice in the form. Each binding's price, the spine and every line of the ticket agreed. 352 had a tip, and the best one saved what it said and could be undone.
- Odd text in every field that takes text. Links that were cut short, doubled, or served from a folder.
- Typing in a field and then pressing a page, a tip, Undo, Print or Copy link. A double click on a tip, 130 undos, and 300 quick changes.
- 640 pages, all in color, on 160 signatures. No click took as much as half a second.
- Tickets printed to PDF, and a phone's screen.

### Bugs

**1. A click in the page map can order color on another page than the one that was pressed.**

- **Input:** open the sample job. Type 20 in "Blanks after page", and don't press Enter. With the mouse, click page 24 in the page map.
- **Right answer:** color on page 24, which is free with those blanks, so the estimate stays $1,679.35. That's what happens if Enter is pressed first, or if page 24 is clicked in the open booklet. README.md says that clicking a page orders it in color. Ordering nothing would at least do no harm.
- **What it did:** it ordered color on page 22. The list became "1, 4, 11, 22, 28–29" and the estimate $1,855.75, which is $176.40 more, with no warning. Undo takes it back, if it's noticed.
- "Pages" does the same. In the sample, type 56 there and click page 54, and page 56 gets the color.

### For the owner to decide

Each of these was seen, and each may be what's wanted.

1. **Moved blanks can split a color spread, and nothing says so.** In the sample, put the blanks after page 28. Pages 28 and 29 no longer face each other, the estimate rises to $1,837.75, and there's no note. Tips then offer to move either half, to page 27 or 30. In the ticket's case 3 the same spread is split by blanks 18 pages earlier, and only the note about sides hints at it.
2. **The printed ticket leaves out three things that the form says.** It has no note that pages have changed sides (case 3). It doesn't say that a binding is standing in: at 100 pages, a job that was chosen as stapled just reads "Glued". And it doesn't warn of a refused number, as it does of a mistyped color list: with 150000 left in "Copies", it prints for 1,000. On a phone these notes are out of sight too, until the form is opened.
3. **Blanks can't follow the last page of a stapled book with the Basic cover.** Given page 54, the sample's stay 53a–53b, with a flag. TICKET.md, read alone, would make them 55–56. README.md gives the reason.
4. **Tips can miss a cheaper job that takes two changes.** The sample at 12 pages on 13 × 19 in sheets, with color on page 1 alone, is $540.55 and gets no tip. On 19 × 25 in, with the leftover pages outside, it's $527.68.
5. **Copies on a sheet all lie the same way around, which can use more paper.** The sample at 52 pages on 25 × 38 in runs its last signature 4-up, on 400 sheets. Turning some would fit 6, on 317, but would mix the paper's grain.

## 2027-01-08, at 02353ed

This looked where the review above didn't. Two more small bugs were found. No price, layout or drawing was wrong.

### What was tried

All of it was on the built page, in Chromium.

- The drawings of 150 random jobs, of 8 to 640 pages. Every spread was turned, and all 1,266 drawn sheets were folded by their own instructions, in a separate model, and put together. The reading order, blanks' names, page map, captions and creep all agreed. One 32-page sheet was also looked at, fold by fold.
- In those jobs, all 356 tips were followed and undone, and 1,455 pages were colored and cleared again. Each changed the estimate by just what it said, as did "Color free pages" and "Clear all color".
- The keyboard: arrows and Ctrl+Z in fields, lists and the spread slider, and after a button has gone or been disabled. Holding the up arrow in "Pages" for 8 seconds, and then copying the link and reloading.
- Pasting a spreadsheet's column, taps on a phone, the browser's Back and Forward, and printing from dark mode.

### Bugs

**1. A tip can split a color spread.**

- **Input:** in the sample job, enter 60 in "Pages" and 28 in "Blanks after page". There are no blanks, and color pages 28 and 29 face each other. Follow the first tip, "Put the leftover pages on one sheet, with 4 blanks", which saves $237.06.
- **Right answer:** the tip isn't offered, or at least says that it parts 28 and 29. README.md says of tips that "two color pages that face each other stay together".
- **What it did:** it put blanks 28a–28d in the middle of the spread, so that 28 faces 28a. The tip gives only the number of blanks, and there's no note afterward. In item 1 of the list above it's the estimator who splits the spread, but here it's whole until the tip is followed.

**2. Ctrl+Z doesn't undo a color list that has just been entered.**

- **Input:** in the sample, select all of "Color pages", type `8-9`, and press Enter. Press Ctrl+Z, with the cursor still in the field.
- **Right answer:** "1, 4, 11, 28–29" and $1,679.35 come back. README.md says that Ctrl+Z undoes.
- **What it did:** nothing, even after three presses. The list stayed "8–9", at $1,520.95. The Undo button works, and so does Ctrl+Z after a Tab.
- It happened with each entry that the page tidied, such as `1,4`, or `2,500` in "Copies". With one that it didn't, such as `2500`, Ctrl+Z brings back the old text, but the estimate stays $2,717.47 beside "1000" until the field is left.
- It was worse when the text arrived in one piece, by DevTools' `Input.insertText`, which imitates an input method. After `2 3` and Enter, Ctrl+Z gave "2–31, 4, 11, 28–29", and leaving the field ordered pages 2 to 31, for $2,543.35. Typing and pasting never did that.

**The bug in the review above is still there, and the open booklet has it too.** With 53 pages, open the booklet at page 24. Type 10 in "Blanks after page", don't press Enter, and click page 24. Page 23 gets the color.

### For the owner to decide

1. **The released page doesn't open from a file.** site/dist/index.html says "This page doesn't run from a file. Put it on a web server." Any static host will do, but README.md says only "with no server".
2. **After a damaged link, "Copy link" copies the damaged link,** until something is changed. The warning that this is the sample job also isn't on the printed ticket.
3. **A color list with a no-break space is refused,** as one that's pasted from an email may be. The message says that “ 4” isn't a page, and the list looks right.
