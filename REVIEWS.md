# Reviews

## 2027-01-08, of e68fd47

One small bug, on paper. No wrong figure, lost work or panic was found.

### Bug: a long quote prints with a blank first page

- **Input.** In the example, set the responses to 10,000, press **Add a group** six times, and print on US Letter with the default margins. For A4, press it eight times.
- **Right answer.** The quote starts on page 1, as it does with one group fewer on Letter. It's what a client is handed, and printing just the first page should give the quote.
- **What it did.** Page 1 is empty, and the quote starts on page 2. It happened whenever the quote and its notices were too long for one page. With twelve groups on Letter, the last page is empty too. No figure is lost. This was seen in Chromium's print to PDF.

### For the owner to decide

These follow README.md, but could hurt a user.

- **Relaxing can buy responses that answer nothing.** Take 200 responses, with Nurses at 200 and 2%, and one block of 16 rating questions for Nurses alone. The page suggests going from 200 to 4, to "save $3,959.20". That pays 196 people $1.00 each for an interview of 0 s. Only the table of interviews shows it, and there's no warning.
- **A client's bill depends on the other clients** (README.md's open question). Removing Family farmers from the example takes Young veterans from $1,370.00 to $2,320.00, for the same 100 responses. The split also ignores size: with 1,000 responses, a group of 5 at 0.05% pays $1,802.00 for screening, and one of 500 at 5% pays $2,000.00.
- **A fit can take setup off the only client's bill.** In the ticket's case 4, the fit creates a general sample of 10. The bill for Nurses falls from $643.60 to $391.20, though the total falls by only $44.40, and $192.00 moves to "Other setup", which names nobody to pay it.
- **Two bills can have the same name.** Two groups called "Nurses", or one called "General sample", give rows in the CSV that only their order tells apart.

### What was tried

All of it was on the released page, in Chromium. No other browser, spreadsheet program or real printer was tried.

- 450 generated surveys, with up to 12 groups, 40 blocks and 100,000 responses, and with ties, free rates and empty general samples. The total, bottlenecks, suggestion, notices, reserve, fit, table of costs and the CSV's sums and costs all matched a model that was written for this review.
- Odd and out-of-range numbers, key by key. Names with right-to-left text, emoji, markup and formulas, and one typed through an input method.
- Double clicks, Undo from inside and outside a field, and the slider after each kind of edit to a group's numbers.
- Two tabs, a frozen tab, Back after another tab's edit, a link opened over saved work and then undone, a killed browser and full storage.
- Widths from 320 to 1,400 pixels, dark mode, and real page breaks on Letter and A4.
- Typing with 12 groups, 40 blocks, 100,000 responses and no fit, which took 40 to 100 ms a key.
