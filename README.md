# Survey Sample Quote

This page prices a survey that needs set numbers of responses from groups that are hard to find. It shows which group drives the cost of screening, and what asking for fewer of them would save. It runs in the browser, with no server.

- A group's **target** is how many of the responses must come from it, and its **frequency** is its share of the population.
- The **general sample** is the responses that no target reserves. Anyone can fill them.
- The **pool** is the strangers who have to be screened to get all the responses. Each is checked for every group at once.
- The **bottleneck** is the group that takes the most people to fill, and so sets the pool's size. To **relax** it is to lower its target.
- A **block** is a set of questions. It's shown to everyone, or to the groups that you pick, which may include the general sample.

The total pays to screen the pool, to reward each respondent, and to set up each question.

## Pricing a survey

The page is written in Stet, and serving it needs Node 22.15 or later. Run this in the project's folder, and open http://127.0.0.1:8080.

    stet run --watch

1. The page opens on an example with made-up figures, "Statewide voter priorities", at **$8,368.00**. It wants 1,000 responses, of which 120 are from Family farmers. They're 0.75% of the population, so the pool is 16,000 and they're the bottleneck. The dots and bars show how far into the pool each group's search goes.
2. The quote says that relaxing them from 120 to 60 would cut the pool to 8,000 and save $3,272.00. Press **Relax the bottleneck**, and the total is **$5,096.00**. A slider tries other targets, and shows their margin of error.
3. For your own survey, choose **New** and then **A blank survey**. Enter the responses, add groups and blocks, and pick who sees each block.
4. Enter a budget to see what's left. If the quote is over, **Fit to the budget** lowers the targets to what it buys.
5. Copy a link, download the quote as CSV, or print it.

## What's proved and what's only tested

For every survey that the page can open, Stet proves that the pool, the rewards, the total, the suggestion for the bottleneck and the fit to a budget follow the rules below. It proves that no empty interview is paid for without a warning, and that when clients share a survey, their bills and the shared setup add up to the total. It also proves that a saved survey or a link reads back as it was, and that the page asks before it replaces a survey that it takes to be your own work.

The proofs stop at the functions that work out those answers. That the page, the paper and the CSV show them, in the right words and place, is only tested. So are the reserve for bad luck, the margin of error, the equal split of screening among clients, typing, Undo, the browser's storage, telling your work from an untouched example, and that a link is never dropped.

Below, each rule that's proved says so, and names its file in site/src. The others are at most tested, as [Tests](#tests) describes.

## The rules

### The price

- Groups are taken not to overlap, so a person fills one target, and everyone who is invited is taken to finish. If the frequencies add up to over 100%, the page still quotes, and warns that the pool may be too small.
- The pool is the fewest people who cover all the responses and are expected to include every target. Each is charged once, so a group that the pool already fills adds nobody. *Proved in screening.stet and quote.stet.*
- The bottlenecks are the groups that would fall short with one person fewer. There are none if the pool is no larger than the number of responses. *Proved in screening.stet.*
- An interview is as long as the blocks that its group, or the general sample, sees. Every response gets one reward, which is the least whole number of cents that meets both the hourly rate and the minimum. *Proved in interview.stet and quote.stet.*
- Every block is charged for its setup. It's flagged exactly when no respondent sees it, as when it's only for an empty general sample. *Proved in quote.stet.*
- The itemized quote has one line for the pool, one for each group with its name, target and reward, one for the general sample if there is one, and one for setup. Each is its count times its price, and they add up to the total, which is never negative. *Proved in line_items.stet and quote.stet.*
- A group is impossible to fill exactly when its frequency is zero. A survey has no price exactly when it has such a group, or its targets add up to more than its responses. *Proved in quote.stet.*
- The pool is an expected number, and often falls a little short. The **reserve** is the further people to be ready to screen, and their cost, to be at least 95% sure of filling every group. It's beside the total, and not in it.
- In the picture of the pool, each share is rounded up to whole dots. If they don't all fit, the longest searches lose some, but each group of a priced survey keeps at least one.

### Lowering targets

A group may have a **least target**, which is the fewest responses that you'd accept. A blank one counts as 1, and one at or above the target **holds** the group where it is. It never raises a target, or stops you from typing a lower one.

- No suggestion, slider or fit changes anything but targets, raises one, or lowers one to below its least target. *Proved in relaxing.stet and fitting.stet.*
- A priced survey has a suggestion exactly when lower targets that the least targets allow could shrink the pool. It's for the smallest pool that the bottlenecks' least targets allow, and any higher target gives a larger one. *Proved in relaxing.stet.*
- Relaxing lowers only the bottlenecks, and never grows the pool. Its saving is just what the total falls by. *Proved in relaxing.stet.*
- A target in the slider's range is given to its group as it is. Groups that tie exactly come down too, since lowering one alone saves no screening, and each keeps every response that the smaller pool can give. *Proved in relaxing.stet.*
- The slider runs from the least target up to the present one, which the proof about its range assumes.
- Relaxing moves responses to the general sample. That can cost more if its interview is the longer one, and the page then says so.
- If a least target holds a bottleneck, there's no suggestion or slider, and the page and the CSV say why.

### The budget and the fit

- Entering a budget or a least target changes no target, and nothing in the price. *Proved in changes.stet.*
- What's left or over is the budget less the total, and a total equal to the budget is within it. *Proved in balance.stet.*
- The reserve isn't counted, but the quote says when what's left wouldn't cover it.

A **plan** for N people gives each group as many as N people are expected to include, rounded down, up to its present target. N runs from the number of responses up to the present pool. A plan is **allowed** unless it lowers a group to below its least target. It's priced as any quote is, so its own pool may be under N, and a smaller N can cost more.

- There's a fit or a "no fit" exactly when the price is over the budget. The **fit** is the allowed plan with the largest N whose total is within the budget. *Proved in fitting.stet.*
- "No fit" means that every allowed plan is over. The quote then gives the cheapest, with the largest N of equally cheap ones. It names just that plan's bottlenecks that can't lose a response without going below their least targets. *Proved in fitting.stet and lowering.stet.*
- So a bottleneck that's down to one response is named even if its least target is blank, and the page says that a blank counts as 1.
- The fit lists the groups that it lowers, and gives its pool, total, reserve and saving. Its button sets its targets.

### Notices

A target is a set number. Further members of a group count as the general sample, and are priced for its interview, so a **notice** says when that matters. A group's **expected number** is the responses times its frequency, rounded down, but at most its target plus the size of the general sample.

- A priced quote has a notice, in the groups' order, for just the groups whose expected number is above their target and that don't see just the same blocks as the general sample. One with no price has none. *Proved in notices.stet.*
- A notice's amount is just what raising that one target to that number would add or save, even if that's $0.00. The edit that its button makes sets just that target, and never changes the pool or takes the price away. *Proved in notices.stet.*

### Empty interviews

- A priced quote warns of just the groups that see no questions, in their order, and then of the general sample if it has responses and sees none. That holds even at a reward of $0.00, since those people are still screened. One with no price has no such warning. *Proved in empty_interviews.stet.*
- The warning names them, and gives their responses and the total of their rewards.
- A change of targets has a warning exactly when it enlarges a general sample that sees no questions. The warning's number is the sample's new size. *Proved in empty_interviews.stet.*
- The suggestion, the slider and the fit each give that warning for their own targets, above their button. They're offered all the same, with the same figures.

### What each group costs

If clients share a survey, the table of costs has each one's bill, for the present targets.

- There are costs exactly when there's a price. They have a row for each group, in order, and then one for the general sample if it has responses. An empty one has no row, so it doesn't count as seeing a block. *Proved in costs.stet.*
- A row's cost is its screening, its rewards as in the itemized quote, and the setup of the blocks that it sees and no other row does. No part is negative. Its cost per response is to the nearest cent, with a half going up. *Proved in costs.stet.*
- "Other setup" is the rest of the setup, for blocks that several rows see, or none. The rows' screening adds up to the pool's, and their costs and "Other setup" add up to the total, without the reserve. *Proved in costs.stet.*
- "Other setup" is the last row, and is left out if it's $0.00.
- Each row pays at least to screen its own respondents, and no group pays more than a search of its own would cost. The general sample, and a group that fills within the number of responses, pay only for their own. *Proved in shares.stet and costs.stet.*
- Each person who is screened beyond the number of responses is split equally among the groups that still need them, as "Need to screen" shows.
- Those shares are settled from the shortest search up, and each is rounded down, so odd cents fall to the longer searches. Of two that are equally long, the later group is settled last. A share is at most about 3 cents from the exact one.

The example's pool of 16,000, at $0.40 each, is divided like this.

| People | Who pays | First-time voters | Union members | Young veterans | Family farmers | General sample |
|-|-|-:|-:|-:|-:|-:|
| 1,000 respondents | Their own row | 200 | 180 | 100 | 120 | 400 |
| 1,001 to 2,500 | Four groups | 375 | 375 | 375 | 375 | |
| 2,501 to 4,000 | Three groups | | 500 | 500 | 500 | |
| 4,001 to 8,000 | Two groups | | | 2,000 | 2,000 | |
| 8,001 to 16,000 | One group | | | | 8,000 | |
| **Screening** | **$6,400.00** | $230.00 | $422.00 | $1,190.00 | $4,398.00 | $160.00 |

### Editing and Undo

- An edit leaves alone every group and block that it doesn't name, except that a removed group leaves its blocks' audiences. The title, the responses, the rates and the budget change only by their own edits. *Proved in changes.stet.*
- A new group sees only the blocks for everyone, and removing one doesn't change what the others see. Picking a group for a block changes no other pick, though a block for everyone then goes to that group alone. *Proved in changes.stet.*
- Changes can be undone until you reload, or edit in another tab. All the typing in a field is one step. So is the button of the suggestion, the fit or a notice, and a double click on one does no more.

### Saving, links and the CSV

- The browser keeps one survey. **New** and a link replace it only if the page has found no work of yours in it, or you've said yes. *Proved in app.stet.*
- A link that you open is never dropped without your being asked or told. After a crash, your work comes back a moment after the page opens, so a link may show briefly before it asks. It also asks if a link in another tab takes its place with no question, but not after what you do yourself there. To tell these apart, the browser keeps a note of which tab saved last.
- A saved survey or a link opens only if it's [sound](#the-code), and every sound survey reads back as it was saved. **Copy link** copies nothing but a link that reads back as its survey. A survey has no link exactly when the link's code would have over 64,000 characters. *Proved in saving.stet and app.stet.*
- **Copy link** is for the open survey. If that's too large for a link, it says so and leaves the clipboard alone, though typing can't make one so large. A link that's too long is refused.
- Older links and saved surveys open with the budget and the least targets blank.
- The CSV is the whole quote. Below its lines and total, it has the title, the responses, the bottleneck and the suggestion, the reserve, the budget and the fit, the least targets, the notices, the warnings, the two assumptions and, last, the costs and how they're worked out. Those rows put nothing in the columns of figures, and no title or name can run as a formula.
- A link, the CSV and the paper all show every client's costs, the budget and the least targets.

### On screen and on paper

- Notices and warnings of empty interviews are below the total and the bottleneck.
- The budget, the least targets and the fit have a panel below the groups, apart from the suggestion. What's left or over is also below the total, with a link to the fit.
- The costs have a panel too, with a link from the quote, and don't push the total or the bottleneck down. It follows the quote on a phone and on paper, and is below the rates on a wide screen.
- The paper has the notices, the warnings, the budget, what's left or over, the fit or why there's none, and how a cost is worked out. A blank budget or least target stays off it. The suggestion and the fit keep their warnings on paper and in the CSV.
- Every allowed figure shows whole in its field, and so do a question's seconds, with touch or a mouse, from 320 pixels up and on paper.
- From 320 pixels up, the total is in one piece inside the top bar, the bar's buttons are in reach, and the page doesn't scroll sideways. Under 384 pixels the bar leaves out the page's name, and a very long total puts the buttons on a second line.
- On Letter or A4, either way up, the quote starts on page 1, and no page is empty.

## Limits

- A survey has up to 100,000 responses, 12 groups and 40 blocks of 200 questions. A target or a least target is from 1 to 100,000, and a frequency goes in steps of 0.01%. A rate is in US dollars, up to $1,000, and a budget is from $0.01 to $100,000,000.00.
- A notice's button can move responses to a group that sees no questions. The notice doesn't say so, and only that group's own warning shows.
- Amounts in the billions scroll inside the itemized table on a phone, and the largest are wider than A5 paper.
- Stet's pages are experimental, and this one has been tried only in Chromium. No real phone, printer or spreadsheet program has been tried.

## The code

    stet prove             # proves the claims
    stet test --scripts    # runs the tests, and the scripts in test/
    stet release           # writes the site to site/dist

The code calls all that you enter a *study*. The proofs hold for every *sound* one, in which no two groups or blocks share an id, and no block is shown to a group that isn't there. It's proved that the examples are sound, and that every edit, relaxing and fit keeps a study so. That it stays so after Undo or a second tab's edit is only tested, after each event of a page test.

It's also proved that working out the price, its lines, a block's cost, the suggestion, a saving, what's left, the fit's targets and total, the notices, the dots or the costs never overflows or stops with an error. For the costs, that leaves out running out of stack, though the calls go only 13 deep.

The views are in site/src/views, with their styles. The files above them are plain types and functions, apart from four:

- app.stet lays out the page, and handles the keys for Undo.
- current.stet has the open study, and saves it.
- opening.stet decides when New or a link asks, and when a link opens again.
- last_save.stet stores the note of which tab saved last.

The advice that the page and the CSV give in the same words is in words.stet. What the suggestion and the fit have in common is in lowering.stet. The search for a fit tries every distinct plan. There are at most 100,000, which adds some 10 to 15 ms to a key in the largest survey, as measured by hand in Chromium.

### Tests

Each .tests file is beside the code that it checks, and helpers.tests has what they share.

- Page tests read back figures that were worked out by hand, and check that each edit reaches the right row and field. At A4's width, they check that no name or figure is cut off outside the timelines.
- Generated studies are compared with the plain model in model.tests, which calls none of the code that it checks. That covers what each block adds, the headline, the comparison with separate searches, the split of screening, and when relaxing can cost more. They also check the dots, and the reserve against a plain binomial sum. The margin of error and Undo are tested on examples.
- The scripts in test/ drive Chromium themselves. widths.mjs measures the fields and the top bar from 320 to 1,920 pixels, with a mouse and emulated touch, in two fonts. paper.mjs prints the example and generated surveys to PDF, and reads them back. links.mjs kills the browser, and opens two links at once.

### Stet's parts

The page uses Stet's look, data table, undo history, menus, dialog, toasts, tooltips, shortcuts and icons. It leaves out five parts that might have fitted:

- `MultiSelect`, since a block has few possible audiences, and toggles also show who *doesn't* see it.
- The shortcuts' `Listener`, since it leaves Ctrl+Z in a field to the browser. Here those keys use the page's history everywhere.
- extra/sortable, since no order changes the price.
- The data table's cards, for the costs on a phone, since they put each figure on a line of its own with no label. The table is restyled instead.
- The data table's `grid`, for editing groups and blocks. Their rows are small forms that change the quote at each key, with a bar or toggles across the whole row.
