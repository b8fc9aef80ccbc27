# Survey Sample Quote

A page that prices a survey's questions and respondent groups together, and shows which hard-to-find group drives the cost of screening everyone. It runs in the browser, with no server. It's written in Stet, whose pages are experimental, and has been tried only in Chromium.

    stet run --watch    # serves the page, and needs Node 22.15 or later
    stet prove          # proves the claims
    stet test           # runs the tests, and with --scripts those in test/ too
    stet release        # writes the site to site/dist

## Using it

The page opens on an example, whose frequencies and rates are made up. **New** has a blank survey.

1. Say how many responses you want, and add groups with a target and an expected frequency. The dots and bars show how far into the crowd each search goes.
2. Add question blocks, and pick who sees each. Every group gets its own interview length and reward.
3. Read the quote. It names the bottleneck, and what relaxing it would save. A slider tries other targets, and shows what they do to the margin of error. A notice says if more of a group will answer than were priced for its interview, and a warning if you'd pay for responses that see no questions.
4. Enter a budget to see what's left. If the quote is over, **Fit to the budget** lowers the targets to what it buys. Give a group a least target to keep it from being cut too far.
5. If clients share the survey, **What each group costs** has each one's bill.
6. Copy a link, download the quote as CSV, or print. Your work is kept in the browser, and changes can be undone until you reload or edit in another tab. The browser keeps one quote, so **New** and a link both ask before they replace yours.

## The rules

The owner has settled these.

- A target is a set number. Further members of a group count as the general sample, and are priced for its interview. A notice says when that matters:
  - A group's expected number is the responses times its frequency, rounded down, but at most its target plus the size of the general sample.
  - A quote with a price has a notice for a group exactly when that number is above its target, and the group doesn't see just the same blocks as the general sample. Notices come in the groups' order, below the total and the bottleneck, on screen and on paper.
  - A notice says what raising that one target to that number would add or save, with the other targets as they are. Its button does so, as one step for Undo, and a double click takes only one.
- Groups are taken not to overlap, and a person fills one target.
- A quote with a price warns of each group that sees no questions, in the groups' order, and then of the general sample if it has responses and sees none.
  - A warning names them, and gives their responses and the total of their rewards. It's below the total and the bottleneck, on screen and on paper, and with the CSV's warnings.
  - A suggestion, slider or fit that would move responses to a general sample that sees no questions says so above its button, with how many responses that sample would then have. So do the suggestion and the fit on paper and in the CSV. They're offered all the same, with the same figures.
- The total has the expected pool, which often falls a little short. The reserve for being at least 95% sure is beside it, and not in it.
- The suggestion relaxes groups together only if they tie exactly, since lowering one of those alone saves no screening.
- A quote may have a budget, from $0.01 to $100,000,000.00, and each group a least target, from 1 to 100,000. Neither changes a total. A blank least target counts as 1, and one at or above the target holds the group where it is. It never raises a target, or stops you from typing a lower one.
- No fit, suggestion or slider lowers a group to below its least target. The suggestion is for the smallest pool that the bottlenecks' least targets allow. If one holds a bottleneck where it is, there's no suggestion or slider, and the page says why.
- A quote with a price and a budget says how much is left, or how far over it is. A total equal to the budget is within it. The reserve isn't counted, but the quote says when what's left wouldn't cover it.
- A quote that's over its budget offers a fit:
  - The plan for N people gives each group as many as N people are expected to include, rounded down, but no more than its present target. It's priced as any quote is, so its own pool may be under N.
  - N runs from the number of responses up to the present pool. A plan is allowed unless it lowers a group to below its least target.
  - The fit is the allowed plan with the largest N whose total is within the budget. A smaller N can cost more. The fit's button sets its targets and nothing else, as one step for Undo, and a double click does no more.
  - If there's no fit, the quote gives the lowest total of any allowed plan, taking the largest N of equally cheap ones. It names each of that plan's bottlenecks that its least target keeps from going lower.
- The budget, what's left or over, the fit or why there's none, and any least targets are on paper too.
- A quote with a price has a table of costs, for the present targets. One with no price has none.
  - It has a row for each group, in their order, and then one for the general sample if that has any responses.
  - A row has its screening, its rewards as in the itemized quote, and the setup of any block that it alone sees. None is negative, and its cost is their sum. Its cost per response is to the nearest cent, with a half going up.
  - Clients share the screening as [How a cost is worked out](#how-a-cost-is-worked-out) says, and an empty general sample doesn't count as seeing a block.
  - A last row, "Other setup", has the setup of the remaining blocks, unless that's $0.00.
  - The table doesn't push the total or the bottleneck down the page. It's on paper too, with how a cost is worked out.
- The CSV is the whole quote. Below its lines and total, it has the title, the responses, the bottleneck and the suggestion, the reserve, the budget and the fit, the least targets, the notices, the warnings, the footer's two assumptions and the costs. Those rows put nothing in the columns of figures, and no title or name can run as a formula.
- A link, the CSV and the paper all show every client's costs, the budget and the least targets.
- A link that you open is never dropped without your being asked or told.
- Every link that Copy link gives opens as the same quote. A link whose code has over 64,000 characters is refused, so if a quote is too large for one, Copy link says so and leaves the clipboard alone.
- Every allowed figure shows whole in its field, and so do a question's seconds, with touch or a mouse, from 320 pixels up and on paper.
- From 320 pixels up, the total is in one piece inside the top bar, the bar's buttons are in reach, and the page doesn't scroll sideways.
- On Letter or A4, either way up, the quote starts on page 1, and no page is empty.
- A frequency goes in steps of 0.01%, and the browser keeps one quote.

## How a cost is worked out

A cost is screening, rewards and setup. The costs and "Other setup" add up to the total. The reserve isn't in them.

- **Screening.** Each row pays to screen its own respondents. The rest of the pool is screened only because some groups are still short after as many people as there are responses. Each of those further people is split equally among the groups that still need them, as "Need to screen" shows. So the general sample pays for nobody else, and no group pays more than a search of its own would cost.
- **Odd cents.** The shares are settled from the shortest search up, and each is rounded down, so odd cents fall to the longer searches. Of two that are equally long, the later group is settled last. A share is at most about 3 cents from the exact one.
- **Rewards** are the row's line in the itemized quote.
- **Setup** is that of the blocks that no other row sees. A block that several rows see, or none, is in "Other setup". An empty general sample has no row, so it doesn't count as seeing a block.

The example has 1,000 responses, and a pool of 16,000 at $0.40:

| People | Who pays | First-time voters | Union members | Young veterans | Family farmers | General sample |
|-|-|-:|-:|-:|-:|-:|
| 1,000 respondents | Their own row | 200 | 180 | 100 | 120 | 400 |
| 1,001 to 2,500 | Four groups | 375 | 375 | 375 | 375 | |
| 2,501 to 4,000 | Three groups | | 500 | 500 | 500 | |
| 4,001 to 8,000 | Two groups | | | 2,000 | 2,000 | |
| 8,001 to 16,000 | One group | | | | 8,000 | |
| **Screening** | **$6,400.00** | $230.00 | $422.00 | $1,190.00 | $4,398.00 | $160.00 |

## What's proved and what's tested

A *study* is all that you enter: the title, responses, groups, blocks, rates and budget. These rules are **proved** of the functions that work out its figures. They hold for every *sound* study, in which no two groups or blocks share an id, and no block is shown to a group that isn't there.

| Rule | In site/src |
|-|-|
| Screening is one shared pool. It's the fewest people who cover the whole sample and are expected to include every group's target, and each is charged once. Adding a group that the pool already fills adds nobody. | screening.stet, quote.stet |
| A group's interview is as long as the blocks that it sees. A block for others adds nothing. | interview.stet, quote.stet |
| A block is flagged as unseen exactly when no respondent sees it, as when it's only for a general sample that's empty. | quote.stet |
| A group is listed as impossible exactly when its frequency is zero. A study has no price exactly when it has such a group, or its targets add up to more than its responses. | quote.stet |
| The bottlenecks are the groups that would fall short with one person fewer. There are none if the pool is no larger than the sample. | screening.stet |
| A reward is the least whole number of cents that meets both the hourly rate and the minimum. Every response gets one reward. | interview.stet, quote.stet |
| The itemized quote has one screening line, whose count is the pool. Each group has a line with its own name, target and reward. The only other lines are for the general sample, if there is one, and for setup. | line_items.stet |
| Each line is its count times its price, and the lines add up to the total, which is never negative. | line_items.stet, quote.stet |
| A study with a price has a suggested target exactly when lower targets that the least targets allow could shrink the pool. The suggestion gives the smallest pool that the present bottlenecks' least targets allow, and any higher target gives a larger one. It needn't give a lower total. | relaxing.stet |
| Trying a target in the slider's range gives its group just that target. A group that ties with it keeps every response that the smaller pool can give. | relaxing.stet |
| Relaxing lowers only the bottlenecks' targets, never to below their least targets, and never grows the pool. The saving is just what the total falls by. | relaxing.stet |
| Entering a budget or a least target changes no target, and nothing in the price. | changes.stet |
| What's left or over is the budget less the total. There's a fit or a "no fit" exactly when the study has a price that's above its budget. | balance.stet, fitting.stet |
| A fit is an allowed plan, priced as any quote is. Its total is within the budget, and every allowed plan with a larger N is over it. It changes only targets, raises none, and lowers none to below its least target. | fitting.stet |
| "No fit" means that every allowed plan is over the budget. The plan that's given is the cheapest, with the largest N of equally cheap ones. The groups that it names are just that plan's bottlenecks that can't lose a response without going below their least targets. | fitting.stet |
| A study has notices for just the groups that [the rule for notices](#the-rules) gives, in their order and with their expected numbers. One with no price has none. | notices.stet |
| The edit that a notice's button makes sets that one target to the expected number. It changes the total by just the notice's amount, and never changes the pool or takes the price away. | notices.stet |
| A quote's warnings of empty interviews are for just its lines of rewards whose respondents see no block, in their order. So no interview of 0 seconds is paid for without one. A study with no price has none. | empty_interviews.stet |
| A change of targets has a warning exactly when it makes the general sample larger, and that sees no block. The warning's number is the sample's new size. | empty_interviews.stet |
| A study has costs exactly when it has a price, with a row for each line of rewards, in order. A row has that line's rewards, and the setup of just the blocks that it sees and no other row does. | costs.stet |
| A row's cost is its three parts added up, and no part is negative. Its cost per response is to the nearest cent, with a half going up. | costs.stet |
| The rows' screening adds up to the cost of the one pool. With "Other setup", their setup adds up to the quote's, and their costs add up to the total. | costs.stet |
| A group pays at least to screen its own respondents, and never more than a search of its own would cost. The general sample, and a group that fills within the number of responses, pay only for their own. That the further people are split *equally* is only tested. | shares.stet, costs.stet |
| Working out the price, its lines, a block's cost, the suggestion, a saving, what's left, the fit's targets and total, the notices, the crowd's dots or the costs never overflows or stops with an error. For the costs, that leaves out running out of stack, though the calls go only 13 deep. | quote.stet, line_items.stet, relaxing.stet, balance.stet, fitting.stet, notices.stet, crowd.stet, shares.stet, costs.stet |
| A new group sees only the blocks for everyone. Removing a group doesn't change what the others see. Picking a group for a block changes no other pick, though a block for everyone then goes to that group alone. | changes.stet |
| An edit leaves alone every group and block that it doesn't name, except that a removed group leaves the audiences. The title, the responses, the rates and the budget change only by their own edits. That typing changes just the right field of a group, a block or the rates is only tested. | changes.stet |
| The examples are sound, and a study stays sound through every edit, relaxing and fit. | study.stet, examples.stet, changes.stet, relaxing.stet, fitting.stet |
| A saved study or a link is opened only if it's sound, and every sound study reads back as it was saved. | saving.stet |
| Every link that's made for a study reads back as that study, and Copy link copies nothing else. A study has no link exactly when the link's code would have over 64,000 characters. That typing in the page can't make one so long is only tested. | saving.stet, app.stet |

It's also proved, in app.stet, that the page opens another study only after it has found no work of yours in the open one, or you've said yes. Telling your work from an untouched example is only tested.

The proofs stop at those functions. What connects them to the page is **only tested**:

- That the page shows their answers, and sends each edit to the right row. Page tests read back figures that were worked out by hand.
- That the open study is always sound, even after Undo or an edit in a second tab. Page tests check it after each event.
- That the slider offers no target above the present one or below the least, which the proof about trying a target assumes. Also, that the page says why when a least target leaves no slider.
- The fit's list of lowered groups, its reserve and its saving, and that its button opens the fit's own study as one step. Also, whether what's left is said to cover the reserve.
- That older links and saved quotes open with the budget and the least targets blank.
- A notice's wording and its place in the quote, and that its button is one step and ignores a double click's second half.
- The wording and the place of the warnings of empty interviews, and that the suggestion, the slider and the fit each warn of their own targets.
- That the table of costs is for the present targets, leaves out an "Other setup" of $0.00, comes after the quote, and isn't cut off on a phone or on paper.
- The CSV's text: that its figures are the page's, and that no name runs as a formula. No spreadsheet program has been tried.
- That Copy link is given the open study, and what it says if there's no link.
- Reading typed numbers, and the browser's storage and address.
- That a link is never dropped without a word. A script kills Chromium to test that your work comes back and the link then asks, and opens two links at once.

These are **only tested** too:

- On generated studies, against the plain model in model.tests: what each block adds to the total, the headline's figures, and the comparison with separate searches.
- On generated studies: the reserve, against a plain binomial sum; that relaxing costs more only if the general sample has a longer interview; and that every group of a priced study is in the crowd.
- On examples: the margin of error, and Undo.
- From 320 to 1,920 pixels and on paper, with a mouse and with Chromium's emulation of touch, in two fonts: that the widest figures show whole in their fields. On those screens, that the top bar holds the total and its buttons, and that the page doesn't scroll sideways.
- On paper, at A4's width: that no name or figure is cut off outside the timelines.
- In Chromium's PDFs of the example and of generated surveys: that the quote starts on page 1, no page is empty, and its lines, notices and warnings are there. No printer has been tried.

## Where the brief was silent

- Everyone who is invited is taken to finish. If the frequencies add up to over 100%, the page still quotes, and warns that the pool may be too small.
- Responses that no group reserves form the general sample. Anyone can fill those, and they see only the blocks for everyone or for the general sample.
- Relaxing a target moves those responses to the general sample. If its interview is the longer one, that can cost more, and the page says so.
- In the picture of the crowd, each share is rounded up to whole dots. If they then don't all fit, the longest searches lose some, but each group of a priced study keeps at least one.
- A group whose blocks differ from the general sample's but pay the same still has its notice, which says that it would add $0.00.
- An empty interview has its warning even if the minimum reward is $0.00, since those people are still screened.
- A blank least target counts as 1 when there's no fit too. So a bottleneck that's down to one response in the cheapest plan is named, and the page says that a blank counts as 1.
- The budget, the least targets and the fit have a panel of their own, below the groups and apart from the suggestion. What's left or over is also below the total, with a link to the fit. Blank fields there stay off the paper.
- The CSV also says when a least target leaves no suggestion.
- The costs have a panel of their own, with a link from the quote. It follows the quote on a phone and on paper, and is below the rates on a wide screen. In the CSV, the costs and how they're worked out are the last rows.
- Under 384 pixels, the top bar leaves out the page's name. If a total is too long to be beside the bar's buttons, they go on a second line.
- After a crash, your work comes back a moment after the page opens, so a link may show briefly before it asks. A link also asks if one in another tab takes its place with no question. It doesn't ask again after what you do yourself in another tab. To tell these apart, the browser keeps a note of which tab saved last.
- A block that nobody sees is still charged for its setup, and is flagged.
- A study has up to 100,000 responses, 12 groups and 40 blocks of 200 questions. A target is at least 1, and a rate is in US dollars, up to $1,000.

## Limits

- A notice's button can move responses to a group that sees no questions. The notice doesn't say so, and only that group's own warning shows.
- Amounts in the billions scroll inside the itemized table on a phone, and the largest are wider than A5 paper.

## The code

The files at the top of site/src are plain types and functions, apart from current.stet and last_save.stet, which have the state, and app.stet, which lays out the page. The views are in site/src/views, with their styles and page tests. The scripts in test/ drive Chromium themselves, for what a page test can't do: measure text, print to PDF and kill the browser.

The search for a fit tries every distinct plan, since a smaller one can cost more. There are at most 100,000, which adds some 10 to 15 ms to a key in the largest survey, as measured by hand in Chromium.

The page uses Stet's look, data table, undo history, menus, dialog, toasts, tooltips, shortcuts and icons. It leaves out five parts that might have fitted:

- `MultiSelect`, since a block has few possible audiences, and toggles also show who *doesn't* see it.
- The shortcuts' `Listener`, since it leaves Ctrl+Z in a field to the browser. Here those keys use the page's history everywhere, and all the typing in a field is one step.
- extra/sortable, since no order changes the price.
- The data table's cards, for the costs on a phone, since they put each figure on a line of its own with no label. The table is restyled instead.
- The data table's `grid`, for editing groups and blocks. Their rows are small forms that change the quote at each key, with a bar or toggles across the whole row.
