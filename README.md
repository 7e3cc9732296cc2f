# The Uptime We Can Promise

An availability calculator for a service that relies on other people's systems. You enter each part's uptime, group the parts, and set a monthly promise. The page draws the dependency blocks, works out the expected minutes of downtime, ranks the parts by what improving each would save, and solves for the uptime that any one of them would need.

It's written in Stet, whose pages are experimental. It has only been tried in Chromium, and has no server.

    stet run --watch    # serves it at http://127.0.0.1:8080, with Node 22.15 or later
    stet test           # runs the tests, many of them in Chromium
    stet prove          # proves the claims
    stet release        # writes the site to site/dist

## Using it

- **Select a block** in the diagram or the outline to change it. A group needs all, one or at least some number of its members. A part can be given a backup, or another part that it needs. Drag in the outline to regroup.
- **To share a part,** add it under a name that's in the plan already. Case doesn't matter, and nor do extra spaces, invisible characters or the kind of dash. If a file, a link or an older plan has two names that differ only in those, the page warns that they're counted separately, and each can still be picked by its own spelling.
- **Add another team's plan** with "Add from a file", in the panel of a group or of the service. Its parts that you have already are shared, and keep your uptimes.
- **Read the table** to see what each part costs, and what it would need to keep the promise by itself.
- **Enter suppliers' offers** under "What should we buy?", and the page finds the cheapest set that keeps the promise. Tick any set to see what it would give, and apply it to make those uptimes the plan's own.
- **Zoom the diagram,** and it follows Tab: it moves, at the same zoom, to show the part or the group's label that gets the focus, or the middle of one that's too large. The rest of the group is shown too if it fits. It doesn't move for one that's wholly in view, or for a click or a tap.
- **Try an outage** to switch parts off and see how far a request gets.
- The browser keeps one plan, with undo and redo until a reload. It asks before a reload if there's something typed or unsaved. If another tab has changed the plan first, a step is refused with a message. A plan can also be downloaded, or copied as a link. The examples' agencies are real, but their uptimes, hosting and offers are made up.

## Its rules

1. A part that appears in several places is one part, and fails in all of them at once.
2. Probabilities are exact, assuming that distinct parts fail independently. They're kept as fractions of whole numbers, and only the results are rounded.
3. If even a perfect part can't meet the promise, the page says so. It never says that no part can when one can: the headline speaks for all the parts, and a part's panel names the one that it speaks for.
4. The set of offers that's called cheapest keeps the promise, and no cheaper set does. The page says that no set will do only when none will.
5. Applying a set gives exactly the downtime and the verdict that were shown for it.
6. An offer never passes to another part, and changes no figure of the plan until it's applied.
7. Adding a file removes nothing from the plan, and changes none of its names, rules, uptimes or offers, nor its promise.
8. A file is added whole, or refused with a reason and nothing changed.
9. A click or an entry acts on the control or block that was chosen, and on no other. A click that leaves a field makes its entry first, and then counts for the control that was pressed, even if the page has moved. If the entry removes or disables that control, the click does nothing.
10. From 320 to 1,920 pixels wide, no panel's contents cover another's, and the table's names and all uptimes can be read whole, in print too. A name may wrap.
11. No uptime in an added file is set aside without being shown.

For offers:

- An offer has a part, an uptime above that part's own, and a price of 0 to 1,000,000 whole euros a month. A plan can have 12, and they're saved with it. One at most is bought for a part, and it improves all of that part's places.
- Among sets of equal price, the least exact downtime wins, then the fewest offers, then the set with the earliest offer that the other lacks.
- An offer that its part has caught up with stays, but can't be chosen or ticked. An offer goes when its part's last place does.
- Ticks aren't saved, and are cleared when another plan is opened.
- An unfinished or too tangled plan keeps its offers, and has no figures for them. On a large plan the figures may come later, and an earlier plan's are never shown.

For a file that's added:

- Its service becomes the group's last member, with its name, its rule and its blocks, and is selected. The group keeps its own rule. That's one step to undo, and the new blocks have no tie to the file.
- Its offers are listed after the plan's, unticked, and the plan's ticks stay. Its promise is ignored, and it may be unfinished.
- It's refused if "Open" would refuse it, or if it would take the plan past a limit.

The brief left these open, so they were decided here:

- Two names are the same part if they differ only in case, extra spaces, invisible characters, the kind of dash, or the spaces beside a dash. The hyphens, the dashes and the minus sign (U+002D, U+2010 to U+2015, and U+2212) are one character, which still differs from a space and from no dash. A part keeps the spelling that it was given.
- The page doesn't guess at near matches. A misspelling, another kind of apostrophe (' or ’), or a letter from another alphabet that looks alike, makes a second part with no warning, and the figures can then be too hopeful.
- A part in an added file whose name is in the plan already is that part, by rule 1, and counts once toward the limit. By rule 7 it keeps the plan's spelling and uptime, even if the file has another. The file's offers for it are all listed, even one that's no better than now or that repeats one of the plan's, and they stay if the file's group is removed.
- A notice names every such part whose uptime differs, once, with the plan's figure and each differing one from the file. It then stays until it's closed or the page is reloaded, and scrolls if it's long. Parts whose uptimes agree come after those, and are only counted once five parts are named.
- Two names in an added file that look alike stay two parts, with the warning that "Open" gives, unless the plan has that name already.
- A file isn't added if its group changes while the file is being read, since it might then be another plan's group.
- A month has 30 days. A promise is kept if the *expected* availability is at least the promise, so any one month can still be worse.
- Percentages have up to four decimals. Availability is rounded down, and a needed uptime is rounded up. Minutes are shown to the nearest hundredth, or as "<0.01" if that would be 0. "0 min" means none at all, or less than a ten-thousandth of a minute to spare.
- A part's influence is the downtime that would be saved if it never failed. The table also has its Birnbaum importance, as "Reach".
- A plan with an empty group, or a group that needs more members than it has, gets no verdict.
- A plan can have 60 parts and 200 blocks, nested 8 deep. Near those limits, an edit takes about a second.
- If the calculation needs over 20,000 forks, it's tried once more, with the parts in an order that keeps shared ones together. If that needs as many, the page says that the plan is too tangled, and doesn't estimate. That happens to 56 parts that vote in each row and each column of a grid. A group that needs over 1,000 forks by itself has no uptime on its label, and the figure for counting every place separately is left out if it needs over 20,000.
- An offer's uptime and price can be changed, but not its part. Its price can be changed even while it's no better than now.
- A price can have a euro sign, and commas or spaces between its thousands. Any other comma or point is refused, so "12,5" is never read as 125.
- A plan of up to 20 parts and 500 forks gets its offers' figures with the edit. For 12 offers on 8 registries in 3 data centers, that takes under half a second. A larger plan gets them from a worker, and says that it's working them out. If the worker can't be loaded, the page does that work itself, and editing waits for it.
- A promise that's kept already needs no offer, even a free one.
- Adding a part to a group leaves that group selected. Once the selected block has gone, the service is selected, even if Redo brings the block back. So it is after undoing or redoing the opening of a plan, or if another tab renames the block.
- A tick outlasts other edits, but one that's lost doesn't come back, even by Undo. Undoing or redoing the opening of a plan clears the ticks, and so does a change from another tab.

## Known limits

- A link that's opened first thing after a crash can be dropped without a word.
- A name of only a zero-width space is accepted.
- The outage drill answers for an unfinished plan.
- The next edit overwrites a saved plan that couldn't be read.
- The table is ranked again after each entry, so Tab can skip rows.
- An added plan doesn't wrap in the diagram.
- The offers' figures have taken up to 14 seconds.

## What's proved

[meaning.stet](site/src/rules/meaning.stet) defines the chance of an outage as a sum over every combination of parts being up or down, with one state for each part. The page's faster calculation is proved to agree with that sum.

The proofs cover just what's listed here. Reading what you type or open, saving it, and putting each figure on the screen are only tested. So is which spellings count as the same name, wherever a rule below speaks of names.

**Every [plan](site/src/rules/plan.stet),** whether it comes from an edit, an example, a file or the browser's storage:

- Each place in the diagram, and each offer, is for a listed part, and each listed part has a place. No two parts, blocks or offers have the same id.
- No two parts have the same name, ignoring case. A file, a link or an older plan can still have two that differ only in their dashes, inner spaces or invisible characters, and those are counted as two parts.
- Looking up a part's own name finds that part, even if another's looks like it.

The first two are checked whenever a plan is made, and the proof is that no plan gets around the check.

**The [report](site/src/rules/report.stet)** that the page draws, for every plan:

- Working it out always ends, and never panics, given enough memory and stack. It calls a plan unfinished exactly when it is. Any other plan of up to 14 parts gets figures, and a larger one gets figures or is called too tangled.
- The expected downtime is a month times the chance of an outage, rounded up to a ten-thousandth of a minute. Each part's saving, and the downtime if that part were perfect or dead, are as exact.
- The plan's promise is called kept exactly when the unrounded availability reaches it, and those minutes never contradict that. "The most we can promise" would be kept, and nothing higher would.
- Each part has one row, with its own figures, and the rows are in rank order. A rank is one more than the number of parts that would save more. A part is a single point of failure exactly when the service is down with only that part down.
- A part keeps the promise at its needed uptime and at every higher one, and at no lower one. Its row says that no uptime will do exactly when 100% won't.
- The part that the [advice](site/src/rules/advice.stet) names would save at least as much as any other, and an uptime that it suggests is the least that keeps the promise. It only says that even a perfect part can't meet the promise if none of the parts can. Whenever the promise is broken and none can, it says that, or that no part would save anything.

**The [figures for offers](site/src/rules/shopping.stet),** for any plan that gets them. A plan of up to 14 parts is never too tangled for them, but that working them out ends without a panic is only tested. A set can be bought if each of its offers is better than now, and no two are for one part.

- The promise is called kept without any offer exactly when it is.
- The set that's called cheapest can be bought, keeps the promise, and has the downtime that's given for it. No set that keeps the promise costs less. None at the same price has less exact downtime, or as little with fewer offers. That the earliest offer breaks a last tie is only tested.
- When no set is said to do, none that can be bought keeps the promise. The downtime and the promise "at best" are those of a set that no other beats.
- An offer has a saving exactly when it's better than now, and that's the exact fall in downtime from buying it alone, rounded as the others are.
- Once the cheapest set is applied, the new verdict is that the promise is kept, with the downtime that was given for the set. That's only tested for any other ticked set, and for a plan so tangled that it needs a second try.

A second try uses the same plan, with its parts in another order. Apart from that last rule, all that's said above of the report and the offers holds for it too.

**The [minutes](site/src/rules/minutes.stet)** that are written for a downtime, a saving or the margin are the nearest hundredth to the exact figure, or else "<0.01" or "0 min", as described above.

**An [edit](site/src/rules/edits.stet)** that's accepted:

- It changes no part's name or uptime, no group's rule and no promise, except the one that it sets. Sharing a part doesn't change its uptime. That adding, moving or removing a block loses no other block is only tested, unless what's added is another plan.
- Entering a name that's in use never makes a second part, and never renames another part.
- It changes no offer's part, and no offer's uptime or price except the one that it sets. An uptime that's entered for an offer is above its part's. An offer only goes when it's removed or applied, or when its part goes.
- Adding, changing or removing an offer changes no block, uptime or promise. Applying a set gives its parts their offered uptimes, removes just its offers, and changes no block. Only a set that can be bought is applied.
- Adding another plan keeps your promise, and every block, part and offer of yours, as they were. The chosen group just gains a last member.
- That member has all of the other plan's groups and places, in their order, with their names and rules. A part whose name you have already becomes your part, at your uptime. Any other keeps its name and uptime. The other plan's offers follow yours, in their order, for the same parts and at the same uptimes and prices.
- A backup never causes an outage. Whichever parts are down, a service that worked without it works with it.

**The [list of shared parts](site/src/rules/joining.stet)** that an added file's notice is written from has every uptime of the file's that's set aside, beside your part, and has no part twice. That it has nothing more, its order and its count of the rest are only tested.

It's also proved that "all", "one" and "at least" mean what they say, and that raising a part's uptime never adds downtime.

The proofs take Stet's own libraries as given, such as its big integers and its handling of upper and lower case.

## What's only tested

- **That a plan of over 14 parts gets figures.** Plans of 20 registries, each with a main and a backup in 8 shared data centers, are tried with generated hosting, and compared with an exact sum. So are four layouts of 24 registries in 12 data centers. Others of that size, with generated hosting, are only seen to get figures. Votes nested seven deep are tried too.
- **That the order of the parts changes no figure.** It can change which of two equal parts comes first.
- **That a good plan or edit is accepted, and where an edit puts its blocks.** Generated runs of every kind of edit are compared with a plain model, refusals included. That a backup never raises the figure for downtime is tested on those plans too.
- **Reach, each group's uptime, and the figure for counting every place separately.** They're compared with plain calculations on generated plans.
- **All that the views do with the report:** the words, which figure goes where, the bars, the chart, and sorting the table by a column. The page tests read these back, and compare them with answers that were worked out separately. The sentence in a part's panel is also tried on generated plans.
- **The whole rule for the cheapest set,** ties included, is compared with a list of every set on generated plans. That a plan of over 14 parts gets figures for its offers is tried on a few.
- **Ticks, and figures that come late.** A ticked set's figures are the report on the very plan that "Apply" would make. Page tests check that they match the headline afterwards, when ticks are lost, and that an earlier plan's figures aren't shown. Those tests have a stand-in for the worker. The real one, its failure to load and the times above were only tried by hand.
- **That a zoomed diagram follows Tab.** Chromium measures every stop, forward and back, at each zoom, in three plans and two sizes of window, though not in every combination.
- **That a click or an entry goes where it was meant to.** The selected block is taken away in eight ways, and no other takes its place. Seven kinds of control are pressed, by mouse and by touch, while an entry moves the page. A drag or a double click that leaves a field was only tried by hand.
- **That nothing is covered or cut off.** Chromium measures the panels, the fields, the tables and the outline at 13 widths, for a plan with the longest names and figures. It does so with a mouse and a touch screen, and measures the text with the print styles too, but only in its own fonts.
- **The page's part in adding a file:** the reason for a refusal and that it changes nothing, the selection, the ticks, and the notice of shared parts. Cancelling the choice, and a change while a file is being read, were only tried by hand. So was a file that takes the plan to its limits on parts, blocks and offers at once, which took a quarter of a second.
- Reading and writing percentages and prices, the diagram's layout, the outage drill, undo, saving, files and links. That a save outlasts a killed browser, and that links work when the page is served from a folder, were only tried by hand.

A plan's limits are checked at run time, after every edit and on every load.

## The code

site/src/rules has no vars or views. What's saved or being edited is a `Draft`, and only its `checked` turns that into a `Plan`. A plan's `blocks` become a `condition`, then `decisions`, which `weighing` turns into exact weights for the `forecast`, the `report` and its `advice`. `joining` gives an added plan its new ids and finds the parts that it shares. `ordering` chooses the parts' order for a second try. `layout` places the diagram's blocks, and `framing` moves a zoomed view to one. `offers` lists the sets that can be bought, `scales` weighs them on one diagram, and `shopping` picks the cheapest. state.stet holds the open plan and its ticks, purchase.stet has the offers' figures, and site/src/views draws them. presses.stet keeps a click for its control while an entry moves the page.

The page uses Stet's look, data table, tree view, zoomable frame, combobox, menus, dialog, toasts, tooltips, shortcuts, file button, icons and undo. It leaves these parts:

- extra/sortable orders flat lists, and blocks are nested, so the tree view moves them.
- extra/panes is for panes that fill the window, and this page scrolls as a whole.
- widgets/tabs switches between panels. The rows of buttons here set a value or a mode.
- The data table's own selection can't disable a row, or untick a part's other offer, so the offers have plain checkboxes.
- The combobox's MultiSelect picks several options, and parts are added one at a time, each with its uptime.
