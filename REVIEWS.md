# Reviews

## 2027-01-08, of e68fd47

One small bug, on paper. No wrong figure, lost work or panic was found.

### Bug: a long quote prints with a blank first page

- **Input.** In the example, set the responses to 10,000, press **Add a group** six times, and print on US Letter with the default margins. For A4, press it eight times.
- **Right answer.** The quote starts on page 1, as it does with one group fewer on Letter. It's what a client is handed, and printing just the first page should give the quote.
- **What it did.** Page 1 is empty, and the quote starts on page 2. It happened whenever the quote and its notices were too long for one page. With twelve groups on Letter, the last page is empty too. No figure is lost. This was seen in Chromium's print to PDF.

### For the owner to decide

These follow README.md, but could hurt a user.

- **Relaxing can buy responses that answer nothing.** Take 200 responses, with Nurses at 200 and 2%, and one block of 16 rating questions for Nurses alone. The page suggests going from 200 to 4, to "save $3,959.20". That pays 196 people $1.00 each for an interview of 0 s. Only the table of interviews shows it, and there's no warning.
- **A client's bill depends on the other clients** (README.md's open question). Removing Family farmers from the example takes Young veterans from $1,370.00 to $2,320.00, for the same 100 responses. The split also ignores size: with 1,000 responses, a group of 5 at 0.05% pays $1,802.00 for screening, and one of 500 at 5% pays $2,000.00.
- **A fit can take setup off the only client's bill.** In the ticket's case 4, the fit creates a general sample of 10. The bill for Nurses falls from $643.60 to $391.20, though the total falls by only $44.40, and $192.00 moves to "Other setup", which names nobody to pay it.
- **Two bills can have the same name.** Two groups called "Nurses", or one called "General sample", give rows in the CSV that only their order tells apart.

### What was tried

All of it was on the released page, in Chromium. No other browser, spreadsheet program or real printer was tried.

- 450 generated surveys, with up to 12 groups, 40 blocks and 100,000 responses, and with ties, free rates and empty general samples. The total, bottlenecks, suggestion, notices, reserve, fit, table of costs and the CSV's sums and costs all matched a model that was written for this review.
- Odd and out-of-range numbers, key by key. Names with right-to-left text, emoji, markup and formulas, and one typed through an input method.
- Double clicks, Undo from inside and outside a field, and the slider after each kind of edit to a group's numbers.
- Two tabs, a frozen tab, Back after another tab's edit, a link opened over saved work and then undone, a killed browser and full storage.
- Widths from 320 to 1,400 pixels, dark mode, and real page breaks on Letter and A4.
- Typing with 12 groups, 40 blocks, 100,000 responses and no fit, which took 40 to 100 ms a key.

## 2027-01-08, again, of 8eaf934

The code is the same as above, and the blank first page is still there. This review looked where that one didn't, and found three small bugs. No wrong price, lost work or panic was found.

"A touch screen" here is Chromium's emulation of one, which gives larger text and controls than a narrow window does. The font was Liberation Sans, so the widths may differ a little on a real phone.

### Bug: on a touch screen, figures are cut off in their fields, and on paper

- **Input.** On a touch screen 390 pixels wide, open the example. Set the frequency of Union members to 12.25% and Top issues to 120 questions, leave the field, and print.
- **Right answer.** The screen and the paper show "12.25 %" and "120 questions". Both are allowed, and README.md says that no figure is cut off on paper outside the timelines.
- **What it did.** The screen shows "1… %" and "1… questions". The paper shows "12… %" and "1… questions", and has neither figure anywhere else. It also cuts the seconds off a kind of question, as in "Multiple choice (1…". The frequencies 10.05 and 99.99 don't fit either, and 12.25 doesn't on a tablet 1,024 pixels wide. With a mouse, it fits. The price is right.

### Bug: on a narrow phone, the top bar splits the total inside its digits

- **Input.** Open the example on a touch screen 320 pixels wide. Or, at 360 pixels, set the responses to 100,000.
- **Right answer.** The bar shows "$8,368.00", or "$160,768.00", in one piece. It's the only total in sight while she edits on a phone.
- **What it did.** At 320, it has four lines, "Quote", ":", "$8,36" and "8.00", which spill out of the bar. At 360, it has "$160,768.0" above "0". At 320, the blocks' rows also run off the screen, so the page is 343 pixels wide.

### Bug: after a crash, a link can give way to her own quote without a word

- **Input.** Copy a link to Access to rural clinics. In a new browser profile, change the example's title, and set its responses to 2,500. Kill the browser 2 seconds later, start it again, and go straight to the link.
- **Right answer.** The page asks "Open the shared quote?". README.md says that every link opens as the same quote, and asks before it replaces yours.
- **What it did.** It showed the link's $6,175.08 for about 0.2 seconds, and then her own $10,168.00. There was no question or message, Undo was off, and the link was gone from the address. Her work is kept, and opening the link again asks as it should. It's rare: it happened when the kill came 2 or 4 seconds after her first edits, and not at 8 to 70 seconds.

### For the owner to decide

- **One client can't be sent just its own bill.** A link, the CSV and the paper each have every client's costs, the budget, and the least that she'd accept for each group. Nothing says so when she copies a link.
- **Editing a number that the page wrote can be refused.** Type a 0 after the example's "1,000" responses. "1,0000" is refused and goes back to 1,000. The hint is "Enter a whole number from 1 to 100,000", which doesn't say that the comma is the trouble.
- **Keeping both quotes loses the link.** A link's question says "To keep both, copy a link to yours first". That takes **Keep mine**, after which the link is gone from the address, and **Copy link** then replaces it on the clipboard. She has to find it again where it was sent.

### What was tried

All of it was on the released page, in Chromium. No real phone, other browser, spreadsheet program or printer was tried.

- 1,500 random clicks, entries, Undos and Redos. Each Undo and Redo gave back the whole page as it had been, apart from the slider's panel, which wasn't compared. A new tab always had the same quote.
- 100 generated surveys. The slider's saving (90 times), a notice's amount (45) and what a block "adds" (100) were each just what the total then moved by.
- Touch screens from 320 to 1,024 pixels, double taps, text at twice the size, very short windows and forced colors.
- Printing in landscape, from a touch screen, and while a toast is showing.
- Back with and without the browser's page cache, Back through the page's own links, a second link while the first one's question is open, and a link right after a crash.
- Double clicks on a dialog's buttons, Undo with nothing focused, under a dialog and on a Russian keyboard, and the browser's own Undo.
- Sorting the interviews and then editing, names with semicolons and tabs in the CSV, and saving and Copy link over plain HTTP.
