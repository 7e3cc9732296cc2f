# The Uptime We Can Promise

An availability calculator for a service that relies on other people's systems. You enter each part's uptime, group the parts, and set a monthly promise. The page draws the dependency blocks, works out the expected minutes of downtime, ranks the parts by what improving each would save, and solves for the uptime that any one of them would need.

It's written in Stet, whose pages are experimental. It has only been tried in Chromium, and has no server.

    stet run --watch    # serves it at http://127.0.0.1:8080, with Node 22.15 or later
    stet test           # runs the tests, many of them in Chromium
    stet prove          # proves the claims
    stet release        # writes the site to site/dist

## Using it

- **Select a block** in the diagram or the outline to change it. A group needs all, one or at least some number of its members. A part can be given a backup, or another part that it needs. Drag in the outline to regroup.
- **To share a part,** add it under a name that's in the plan already. Case doesn't matter.
- **Read the table** to see what each part costs, and what it would need to keep the promise by itself.
- **Try an outage** to switch parts off and see how far a request gets.
- The browser keeps one plan, with undo and redo until a reload. A plan can also be downloaded, or copied as a link. The examples' agencies are real, but their uptimes and hosting are made up.

## Its rules

1. A part that appears in several places is one part, and fails in all of them at once.
2. Probabilities are exact, assuming that distinct parts fail independently. They're kept as fractions of whole numbers, and only the results are rounded.
3. If even a perfect part can't meet the promise, the page says so.

The brief left these open, so they were decided here:

- A month has 30 days. A promise is kept if the *expected* availability is at least the promise, so any one month can still be worse.
- Percentages have up to four decimals. Availability is rounded down, and a needed uptime is rounded up. Minutes are shown to the nearest hundredth.
- A part's influence is the downtime that would be saved if it never failed. The table also has its Birnbaum importance, as "Reach".
- A plan with an empty group, or a group that needs more members than it has, gets no verdict.
- A plan can have 60 parts and 200 blocks, nested 8 deep. If its parts are shared in so many ways that the calculation needs over 20,000 forks, the page says that it's too tangled, and doesn't estimate. Near those limits, an edit takes about a second.

## What's proved

[meaning.stet](site/src/rules/meaning.stet) defines the chance of an outage as a sum over every combination of parts being up or down, with one state for each part. The real code uses a decision diagram. For any blocks, uptimes and promise, whenever [the forecast](site/src/rules/forecast.stet) gives an answer:

- The expected downtime is that chance of a month, rounded up to a ten-thousandth of a minute. So are each part's saving, and the downtime if that part were perfect or dead.
- The promise is called kept exactly when the unrounded availability reaches it, and those minutes never contradict that.
- "The most we can promise" would be kept, and nothing higher would.
- A part keeps the promise at its needed uptime and at every higher one, and at no lower one. The forecast says that no uptime will do exactly when 100% won't.
- One part ranks above another exactly when it would save more.

It's also proved that "all", "one" and "at least" mean what they say, and that raising a part's uptime never adds downtime.

## What's only tested

- That the forecast does give an answer. The proofs allow it to refuse a plan as too tangled, or to panic.
- Passing a plan's parts to the forecast, and all that's done with its answer: rounding for display, the table's order, Reach, single points of failure, the advice, the chart, each group's uptime, and the figure for counting every place separately.
- Reading percentages, the edits, the diagram's layout, the outage drill, undo, saving, files and links. A plan's limits, and that its parts have distinct names and ids, are checked after every edit and on every load.

The page tests read figures back and compare them with answers that were worked out separately. The rules' tests compare generated services with a plain list of every combination.

## The code

site/src/rules has no vars or views. A plan's `blocks` become a `condition`, then `decisions`, which `weighing` turns into exact weights for the `forecast` and the `report`. state.stet holds the open plan, and site/src/views draws it.

The page uses Stet's look, data table, tree view, zoomable frame, combobox, menus, dialog, toasts, tooltips, shortcuts, file button, icons and undo. It leaves these parts:

- extra/sortable orders flat lists, and blocks are nested, so the tree view moves them.
- extra/panes is for panes that fill the window, and this page scrolls as a whole.
- widgets/tabs switches between panels. The rows of buttons here set a value or a mode.
- The combobox's MultiSelect picks several options, and parts are added one at a time, each with its uptime.
