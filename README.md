# The Uptime We Can Promise

This page tells you what uptime you can promise for a service that relies on other people's systems. You enter each part's uptime, group the parts, and set a monthly promise. The page draws that plan, works out its expected downtime, and shows which improvement would save the most and which suppliers' offers to buy.

It's written in Stet, whose pages are experimental. It has no server, and has only been tried in Chromium. To run it, you need Stet and Node 22.15 or later.

    stet run --watch    # serves it at http://127.0.0.1:8080
    stet test           # runs the tests, many of them in Chromium
    stet prove          # proves the claims
    stet release        # writes the site to site/dist

## An example

Say that a register has a main server and a backup, in one data center. Can it promise 99.9%?

1. Press "Start from", and choose "An empty plan". Its promise is 99.9%, which allows 43.20 min of downtime a month.
2. Press "Add a group". The new group needs one of its members to work. In the field "New or existing part", enter "Main server" at 99%, and press "Add a part". Add "Backup server" at 99% too. The page says "We can promise 99.9%", at 4.32 min.
3. Select Main server in the diagram, and press "Also needs". Enter "Data center" at 99.9%, and press "Add the dependency". Do the same for Backup server. The name is the same, so the servers share one data center, and the page now says "We can't promise 99.9%", at 47.52 min. It adds that counting every place separately would give 5.22 min, which is too hopeful.
4. Read the table under the diagram. Data center comes first, since a perfect one would save 43.20 min, and at 99.91% it would keep the promise.
5. Under "What should we buy?", add an offer for Main server of 99.9% at €100, and one for Data center of 99.95% at €300. The cheapest set that keeps the promise is the second offer alone.
6. Press "Tick the cheapest", and then "Apply". The page says "We can promise 99.9%", at 25.92 min.

"Start from" also has a larger plan, "Parental benefit application", which the page first opens with. The examples' agencies are real, but their uptimes, hosting and offers are made up.

## The rules

Those in bold must always hold. Many of the others settle what [the brief](SPEC.md) left open.

### Plans

A plan is made of blocks. A block is one place where a part appears, or a group that needs all, one or at least some number of its members. Select a block in the diagram or the outline to change it, and drag it in the outline to regroup. A part can be given a backup or another part that it needs, or be swapped for another.

- **A part that appears in several places is one part, and fails in all of them at once.** "Try an outage" lets you switch parts off and see how far a request gets.
- A plan can have 60 parts, 200 blocks and 12 offers, with groups nested 8 deep. Near those limits, an edit takes about a second.
- A plan is unfinished if it has an empty group, or one that needs more members than it has. It then gets no verdict.

### Names

- To share a part, add it under a name that's in the plan already. The part keeps its own spelling and uptime.
- Two names are the same if they differ only in case, extra spaces, invisible characters, the kind of dash, or the spaces beside a dash. The hyphens, dashes and minus sign (U+002D, U+2010 to U+2015, and U+2212) count as one character, which still differs from a space and from no dash.
- The page doesn't guess at near matches. A misspelling, another kind of apostrophe (' or ’), or a similar letter from another alphabet makes a second part with no warning, and the figures can then be too hopeful.
- A file, a link or an older plan can have two parts whose names differ only in their dashes, inner spaces or invisible characters. They stay two parts, the page warns of that, and each can be picked by its own spelling.

### Figures

- **Probabilities are exact, assuming that distinct parts fail independently.** They're kept as fractions, and only the results are rounded.
- A month has 30 days. A promise is kept if the *expected* availability reaches it, so any one month can still be worse.
- The table ranks the parts by the downtime that each would save if it never failed. It also gives a part's Birnbaum importance, as "Reach", and the uptime that the part would need to keep the promise by itself.
- **If even a perfect part can't meet the promise, the page says so, and it never says that no part can when one can.** The headline speaks for all the parts, and a part's panel names the one that it speaks for.
- Percentages have up to four decimals. Availability is rounded down, and a needed uptime is rounded up. Minutes are shown to the nearest hundredth, or as "<0.01" if that would be 0. "0 min" means none at all, or less than a ten-thousandth of a minute to spare.
- The calculation forks on whether each part is up or down. If it needs over 20,000 forks, it gets a second try, in an order that keeps shared parts together. If that needs as many, the page calls the plan too tangled, and doesn't estimate. That happens to 56 parts that vote in each row and each column of a grid.
- A group that needs over 1,000 forks by itself has no uptime on its label. The figure for counting every place separately is left out if it needs over 20,000.

### Offers

- An offer is for one part, at an uptime above that part's own, and a price of 0 to 1,000,000 whole euros a month. You can change its uptime and its price, but not its part.
- A price can have a euro sign, and commas or spaces between its thousands. Any other comma or point is refused, so "12,5" is never read as 125.
- **An offer never passes to another part, and changes no figure of the plan until it's applied.** It goes when its part's last place does.
- An offer that its part has caught up with stays, and its price can still be changed, but it can't be chosen or ticked.
- A set has one offer at most for a part, and that improves all of the part's places.
- **The set that's called cheapest keeps the promise, and no cheaper set does. The page says that no set will do only when none will.** Among sets of equal price, the least exact downtime wins, then the fewest offers, then the set with the earliest offer that the other lacks. A promise that's kept already needs no offer, even a free one.
- You can tick any set to see what it would give, and "Apply" makes its uptimes the plan's own. **Applying a set gives exactly the downtime and the verdict that were shown for it.**
- An unfinished or too tangled plan keeps its offers, and has no figures for them.
- A plan of up to 20 parts and 500 forks gets those figures with the edit, which takes under half a second for 12 offers on 8 registries in 3 data centers. A larger plan gets them later, from a worker. Meanwhile the page says that it's working them out, and never shows an earlier plan's. If the worker can't be loaded, the page does the work itself, and editing waits for it.

### Adding another team's file

"Add from a file" is in the panel of each group, and of the service.

- The file's service becomes the group's last member, with its name, rule and blocks, and is selected. That's one step to undo, and the new blocks have no tie to the file. The file's promise is ignored, and its plan may be unfinished.
- **Adding a file removes nothing from the plan, and changes none of its names, rules, uptimes or offers, nor its promise.**
- **A file is added whole, or refused with a reason and nothing changed.** It's refused if "Open" would refuse it, if it would take the plan past a limit, or if the group changes while the file is being read.
- A part of the file's whose name is in the plan already is shared, even if the file spells that name in two ways, and it counts once toward the limit.
- **No uptime in the file is set aside without being shown.** A notice names each shared part whose uptime differs, once, with the plan's figure and each differing one from the file. It then stays until it's closed or the page is reloaded, and scrolls if it's long. Shared parts whose uptimes agree come after those, and are only counted once five parts are named. If all of them agree, the notice goes after 15 seconds.
- The file's offers are listed after the plan's, unticked. That includes one for a shared part that's no better than now, or that repeats one of the plan's. Offers for a shared part stay if the file's group is removed.

### Saving, the selection and the ticks

- The browser keeps one plan, with its offers, and Undo and Redo work until a reload. A plan can also be downloaded, or copied as a link.
- The page asks before a reload if something is typed or unsaved. If another tab has changed the plan first, a step is refused with a message.
- A block stays selected while it's in the plan, so adding a part to a group leaves the group selected. Once the block has gone, or another tab has renamed it, the service is selected, even if Redo brings the block back.
- Ticks aren't saved. A tick outlasts other edits, adding a file included, but one that's lost doesn't come back, even by Undo. Any change from another tab clears the ticks.
- Opening a plan, or undoing or redoing that, selects the service and clears the ticks.

### Clicks, keys and layout

- **A click or an entry acts on the control or block that was chosen, and on no other.** A click that leaves a field makes its entry first, and then counts for the control that was pressed, even if the page has moved. If the entry removes or disables that control, the click does nothing. The table's rows keep their places until a press on it is over.
- A zoomed diagram follows Tab. It moves, at the same zoom, to show the part or the group's label that gets the focus, or the middle of one that's too large. The rest of the group is shown too if it fits. It doesn't move for one that's wholly in view, or for a click or a tap.
- **From 320 to 1,920 pixels wide, no panel's contents cover another's, and the table's names and all uptimes can be read whole, in print too.** A name may wrap.

## Known limits

- A link that's opened first thing after a crash can be dropped without a word.
- A name of only a zero-width space is accepted.
- The outage drill answers for an unfinished plan.
- The next edit overwrites a saved plan that couldn't be read.
- The table is ranked again after each entry, so Tab can skip rows.
- An added plan doesn't wrap in the diagram.
- The offers' figures have taken up to 14 seconds.

## What's proved

[meaning.stet](site/src/rules/meaning.stet) defines the chance of an outage as a sum over every combination of parts being up or down, and the page's faster calculation is proved to agree with it. It's also proved that "all", "one" and "at least" mean what they say, and that raising a part's uptime never adds downtime. The proofs take Stet's own libraries as given, and cover just what's listed here.

**In every [plan](site/src/rules/plan.stet),** each place and offer is for a listed part, and each listed part has a place. No two parts, blocks or offers have the same id, and no two parts have the same name, ignoring case. That's checked whenever a plan is made, and the proof is that no plan gets around the check. Looking up a part's own name finds that part.

**Of the [report](site/src/rules/report.stet)** that the page draws, this holds for every plan, on either try:

- Working it out always ends, and never panics, given enough memory and stack. It calls a plan unfinished exactly when it is, and a plan of up to 14 parts is never too tangled.
- The downtime, each part's saving, and the downtime if a part were perfect or dead are exact, but for rounding up to a ten-thousandth of a minute. The [minutes](site/src/rules/minutes.stet) for a downtime, a saving or the margin are then written to the nearest hundredth, or as "<0.01" or "0 min" where the rules say so.
- The promise is called kept exactly when it is, and the downtime never contradicts that. "The most we can promise" would be kept, and nothing higher would.
- Each part has one row, with its own figures, in rank order. A rank is one more than the number of parts that would save more. A part is called a single point of failure exactly when it alone takes the service down.
- A part keeps the promise at its needed uptime and above, and not below. Its row says that no uptime will do exactly when 100% won't.
- The [advice](site/src/rules/advice.stet) names a part that saves as much as any, and an uptime that it suggests is the least that will do. It only says that even a perfect part can't meet the promise if none can. Whenever the promise is broken and none can, it says that, or that no part would save anything.

**Of the [offers' figures](site/src/rules/offer_appraisal.stet),** this holds for any plan that gets them, and a plan of up to 14 parts is never too tangled for them:

- The promise is called kept without any offer exactly when it is. An offer has a saving exactly when it's better than now, and that's the fall in downtime from buying it alone, rounded as above.
- The cheapest set can be bought, keeps the promise, and has the downtime that's given for it. No other that keeps the promise beats it on price, then on downtime, then on the number of offers.
- When no set is said to do, none will, and the figures "at best" are those of a set that no other beats.
- Applying the cheapest set gives a kept promise, at the downtime that was given for it, unless the plan needs a second try.

**An [edit](site/src/rules/edits_spec.stet)** that's accepted keeps to these rules:

- It changes no part's name or uptime, no group's rule, no offer and no promise, except what it sets. An offer only goes when it's removed or applied, or when its part goes.
- Entering a name that's in use never makes a second part, and never renames another.
- A backup never causes an outage, whichever parts are down.
- An uptime that's entered for an offer is above its part's. Adding, changing or removing an offer changes no block. Only a set that can be bought is applied, and that gives its parts their offered uptimes, removes just its offers, and changes no block.
- [Adding a file's plan](site/src/rules/joining_spec.stet) keeps all of yours as it was. The group gains a last member with all of the file's blocks, in their order and with their names and rules. Each of the file's parts becomes yours of that name, or else keeps its name and uptime, and the file's offers follow yours unchanged.
- The [notice's list](site/src/rules/sharing.stet) has every uptime that's set aside, beside your part, and no part twice.

## What's only tested

- **All that's typed, opened, saved or drawn is only tested.** That includes which spellings are the same name, wherever a proof above speaks of names. The page tests read back the words, figures, bars and chart, and compare them with answers that were worked out separately. One of them follows the example above.
- **Plans of over 14 parts** are tried with up to 24 registries in 12 data centers, and with votes nested seven deep. They're compared with an exact sum, except that 24 registries with generated hosting are only seen to get figures. A few such plans are tried with offers.
- **Some figures** are compared with plain calculations on generated plans. Those are Reach, each group's uptime, the figure for counting every place separately, and the sentence in a part's panel. So is the whole rule for the cheapest set, of which the last tie isn't proved. Nor is it proved that the offers' calculation ends without a panic.
- **The order of the parts** is seen to change no figure, though it can change which of two equal parts comes first.
- **Generated runs of edits** are compared with a plain model. That shows that a good edit is accepted, that a bad one is refused for the right reason, and that an edit puts its blocks where they belong and loses no others. It's also tested that a backup never raises the figure for downtime. A plan's limits are checked after every edit and on every load.
- **The page tests** also cover undo, files, links, the outage drill, the selection, the ticks, applying any ticked set, and the rest of adding a file and its notice. For figures that come late, they use a stand-in for the worker.
- **Chromium** presses seven kinds of control, by mouse and by touch, while an entry moves the page. It follows Tab through a zoomed diagram in three plans and two sizes of window. It measures the layout at 13 widths, and the text in print too, but only in its own fonts.

Some things were only tried by hand. They are the real worker and its failure to load, the times above, a save that outlasts a killed browser, and links when the page is served from a folder. So were a drag or a double click that leaves a field, cancelling the choice of a file, a change while one is being read, and a file that reaches all the limits at once.

## The code

site/src/rules has no vars or views. Beside some of its modules, a file ending in `_spec` says what the claims mean, and one ending in `_proof` has the lemmas.

| To change | Look in site/src/rules at |
|-|-|
| What a plan holds | `blocks`, `offers` and `plan`, where only `checked` turns a `Draft` into a `Plan` |
| An edit | `edits`, which uses `tree` for the blocks and `numbering` for new ids |
| Adding a file | `joining`, and `sharing` for the notice's list |
| The figures | `condition`, `decisions`, `weighing`, `forecast`, `report` and `advice`, in that order, and `ordering` for the second try |
| The offers' figures | `offer_appraisal`, which weighs each set on `scales` |
| The diagram | `layout`, and `framing` for a zoomed view |

In site/src, state.stet has the open plan and its history, and saving.stet stores it. choices.stet has the selection and the ticks, transfer.stet has files and links, and offer_figures.stet asks the worker. site/src/views draws all of that. Before you add a new kind of control, read the top of presses.stet.

The page uses Stet's look, data table, tree view, zoomable frame, combobox, menus, dialog, toasts, tooltips, shortcuts, file button, icons and undo. It leaves these parts:

- extra/sortable orders flat lists, and blocks are nested, so the tree view moves them.
- extra/panes is for panes that fill the window, and this page scrolls as a whole.
- widgets/tabs switches between panels, and the rows of buttons here set a value or a mode.
- The data table's own selection can't disable a row, or untick a part's other offer, so the offers have plain checkboxes.
- The combobox's MultiSelect picks several options, and parts are added one at a time, each with its uptime.
