# Reviews

## 2027-01-08, at fa113a4

One small bug was found. No price, layout or binding was wrong.

### What was tried

All of it was on the built page, in Chromium.

- 400 random jobs, against a model that was written apart from the code, though with the same tables and price formulas. They had 8 to 640 pages, and drew on every choice in the form. Each binding's price, the spine and every line of the ticket agreed. 352 had a tip, and the best one saved what it said and could be undone.
- Odd text in every field that takes text. Links that were cut short, doubled, or served from a folder.
- Typing in a field and then pressing a page, a tip, Undo, Print or Copy link. A double click on a tip, 130 undos, and 300 quick changes.
- 640 pages, all in color, on 160 signatures. No click took as much as half a second.
- Tickets printed to PDF, and a phone's screen.

### Bugs

**1. A click in the page map can order color on another page than the one that was pressed.**

- **Input:** open the sample job. Type 20 in "Blanks after page", and don't press Enter. With the mouse, click page 24 in the page map.
- **Right answer:** color on page 24, which is free with those blanks, so the estimate stays $1,679.35. That's what happens if Enter is pressed first, or if page 24 is clicked in the open booklet. README.md says that clicking a page orders it in color. Ordering nothing would at least do no harm.
- **What it did:** it ordered color on page 22. The list became "1, 4, 11, 22, 28–29" and the estimate $1,855.75, which is $176.40 more, with no warning. Undo takes it back, if it's noticed.
- "Pages" does the same. In the sample, type 56 there and click page 54, and page 56 gets the color.

### For the owner to decide

Each of these was seen, and each may be what's wanted.

1. **Moved blanks can split a color spread, and nothing says so.** In the sample, put the blanks after page 28. Pages 28 and 29 no longer face each other, the estimate rises to $1,837.75, and there's no note. Tips then offer to move either half, to page 27 or 30. In the ticket's case 3 the same spread is split by blanks 18 pages earlier, and only the note about sides hints at it.
2. **The printed ticket leaves out three things that the form says.** It has no note that pages have changed sides (case 3). It doesn't say that a binding is standing in: at 100 pages, a job that was chosen as stapled just reads "Glued". And it doesn't warn of a refused number, as it does of a mistyped color list: with 150000 left in "Copies", it prints for 1,000. On a phone these notes are out of sight too, until the form is opened.
3. **Blanks can't follow the last page of a stapled book with the Basic cover.** Given page 54, the sample's stay 53a–53b, with a flag. TICKET.md, read alone, would make them 55–56. README.md gives the reason.
4. **Tips can miss a cheaper job that takes two changes.** The sample at 12 pages on 13 × 19 in sheets, with color on page 1 alone, is $540.55 and gets no tip. On 19 × 25 in, with the leftover pages outside, it's $527.68.
5. **Copies on a sheet all lie the same way around, which can use more paper.** The sample at 52 pages on 25 × 38 in runs its last signature 4-up, on 400 sheets. Turning some would fit 6, on 317, but would mix the paper's grain.
