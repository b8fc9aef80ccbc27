# Survey Sample Quote

A page that prices a survey's questions and respondent groups together, and shows which hard-to-find group drives the cost of screening everyone. It runs in the browser, with no server. It's written in Stet, whose pages are experimental, and has been tried only in Chromium.

    stet run --watch    # serves the page, and needs Node 22.15 or later
    stet prove          # proves the claims
    stet test           # runs the tests
    stet release        # writes the site to site/dist

## Using it

The page opens on an example, whose frequencies and rates are made up. **New** has a blank survey.

1. Say how many responses you want, and add groups with a target and an expected frequency. The dots and bars show how far into the crowd each search goes.
2. Add question blocks, and pick who sees each. Every group gets its own interview length and reward.
3. Read the quote. It names the bottleneck, and what relaxing it would save. A slider tries other targets, and shows what they do to the margin of error.
4. Copy a link, download the lines as CSV, or print. Your work is kept in the browser, and changes can be undone until you reload.

## The rules

These are **proved** of the functions that work out the figures, for every study. A proof covers calls that return. That the largest study doesn't overflow is only tested.

| Rule | In site/src |
|-|-|
| Screening is one shared pool. It's the fewest people who cover the whole sample and are expected to include every group's target, and each is charged once. Adding a group that the pool already fills adds nobody. | screening.stet, quote.stet |
| A group's interview is as long as the blocks that it sees. A block for others adds nothing. | interview.stet, quote.stet |
| A group is listed as impossible exactly when its frequency is zero. A study has no price exactly when it has such a group, or its targets add up to more than its responses. | quote.stet |
| The bottlenecks are the groups that would fall short with one person fewer. There are none if the pool is no larger than the sample. | screening.stet |
| A reward is the least whole number of cents that meets both the hourly rate and the minimum. Every response gets one reward. | interview.stet, quote.stet |
| Each line is its count times its price, and the lines add up to the total. | line_items.stet |
| Relaxing lowers only the bottlenecks' targets, and never grows the pool. The saving is just what the total falls by. | relaxing.stet |

These are **only tested**: that the suggested target is the highest one that shrinks the pool as far as it can go; each block's cost; the headline's figures and the comparison with separate searches; the reserve and the margin of error; reading typed numbers; editing, saving, undo, links and the CSV; and all that the page draws. The layout for paper was only looked at.

## Where the brief was silent

- Groups are taken not to overlap, and everyone who is invited is taken to finish. If the frequencies add up to over 100%, the page still quotes, and warns that the pool may be too small.
- Responses that no group reserves form the general sample. Anyone can fill those, and they see only the blocks for everyone or for the general sample.
- Relaxing a target moves those responses to the general sample. If its interview is the longer one, that can cost more, and the page says so.
- Groups that tie as the bottleneck are relaxed together, since lowering one alone saves no screening.
- The pool is an expected value, so it often falls a little short. The quote gives a reserve for being at least 95% sure, and leaves that out of the total.
- A block that nobody sees is still charged for its setup, and is flagged.
- A study has up to 100,000 responses, 12 groups and 40 blocks of 200 questions. A target is at least 1, a frequency goes in steps of 0.01%, and a rate is in US dollars, up to $1,000.

## The code

The files at the top of site/src are plain types and functions, apart from current.stet, which has the state, and app.stet, which lays out the page. The views are in site/src/views, with their styles and page tests.

The page uses Stet's look, data table, undo history, menus, dialog, toasts, tooltips, shortcuts and icons. It leaves out three parts that might have fitted:

- `MultiSelect`, since a block has few possible audiences, and toggles also show who *doesn't* see it.
- extra/sortable, since no order changes the price.
- The data table's `grid`, for editing groups and blocks. Their rows are small forms that change the quote at each key, with a bar or toggles across the whole row.
