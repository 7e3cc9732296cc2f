# Reviews

## 2027-01-09, at cbe8e09

No wrong figure, lost plan or panic was found. There are two small bugs.

**Tried,** on the built page in Chromium:

- About 220 generated pairs of plans, one added to a group of the other, with shared names and odd ids. The joined plan, the verdict, each row's saving, rank and needed uptime, the offers' savings, the cheapest set, Apply and Undo all matched a separate model in exact fractions. So did the worker's cheapest set, on three plans of 28 parts.
- An added file at each limit and one past it. The same file twice, and files that were empty, cut short, doubled or very deep, or had a byte order mark, markup or huge ids.
- Two tabs, a frozen tab, Back, links over saved work, full and blocked storage, a killed browser, and moves in the outline.
- About 40 large or tangled plans. An edit took under a second, and the offers' figures up to 14 seconds, where README.md saw 11. Only a random tangle of 21 votes among 20 parts got no figures.

### Bugs

1. **After an Undo, adding a part switches the panel to that part, so the next one goes in as its backup.**
   - Input: start from "Parental benefit application". Add the ticket's Payments file to the service, and press Undo. In the service's panel, enter "DNS" under "Part to add". Click that field again, and enter "Firewall". Leave both at 99.9%.
   - Right answer: the service's panel stays, both parts join the service, and the downtime is 139.64 min. That's what the same entries give without the file and the Undo, which should leave no trace.
   - What it did: after "DNS", the panel became that part's, with the same field now set to add a backup. "Firewall" became DNS's backup, and the downtime was 53.44 min. The new panel and the diagram do show this. The panel also switches after "Add a group" and Undo.
2. **A link that's opened first thing after a crash can be dropped without a word.**
   - Input: in a new browser profile, rename the service to "My work", add a file, and kill the browser a second or two later. Start it again at a link to another plan.
   - Right answer: the page asks "Replace “My work”?", as it does for any link over saved work.
   - What it did: it showed "My work", with no question or notice, and the link was gone from the address. No work was lost. Where an older edit had been saved before, it did ask, but named the older plan: "Replace “Parental benefit application”?", over a page that showed "My work".

### For the owner to decide

README.md names the first three as decisions. Each can make a figure too hopeful.

1. **Should another team's part become yours just because it has the same name?** A plan that needs "Main server" at 99.99% was given a file that needs its own "Main server" at 99%. The page said "We can promise 99.9%", at 4.32 min. As two servers, they'd be down 436.28 min. The only sign is a notice that goes after 15 seconds and names five parts at most. The same rule sets aside a team's worse figure for a part that really is shared, though the ticket says "with their uptimes".
2. **Should names that nearly match get a warning?** A plan that needs one of its members had "State's data center" at 99%, and was given a file with "State’s data center", with a curly apostrophe. The data center became its own backup, with no notice: "We can promise 99.9%", at 4.32 min, where one data center gives 432 min. This is likelier now that other people type the names.
3. **Should a file's offers go when its group is removed?** One for a part that you share stays. A file offered Tallinn data center at 99.99% for €1, and that was still "the cheapest way" after the file's group was removed.
4. **Should an added plan wrap in the diagram?** It's drawn in one line, and the whole diagram shrinks to fit. In a window 1,400 pixels wide, a file of eight registries made the labels too small to read without zooming. With the ticket's 48 parts, each was 17 by 7 pixels, in a frame not much taller than one part at full zoom.

## 2027-01-09, at 66e880c

No wrong figure, lost plan or panic was found. There are four bugs in how the page is drawn and used, and a very small one in names. The review above was mostly about adding a file, so this one looked at ordinary editing and at smaller windows.

**Tried,** on the built page in Chromium:

- About 5,000 random clicks, taps and keys, with Undo and Redo among them. After each, the verdict, each row's reach, saving and needed uptime, the groups' labels, the ticked set and the outage drill all matched a separate model in floating point.
- 18 widths from 320 to 1,920 pixels, with a mouse and with touch, and also dark colors and the print layout.
- Double clicks, Ctrl+Z from several places, sorting, and leaving a field by a click, a tap, a drag or Tab.
- Odd percentages, prices and names, 26 files edited by hand, damaged links, and 205 edits undone.
- Runs of edits and ticks on plans of up to 60 parts, and a worker whose script is missing or is a web page.

### Bugs

1. **In a window up to 1,100 pixels wide, the outline spills over the table, and takes its clicks.**
   - Input: start from "Parental benefit application", on a phone or in a window 1,024 pixels wide. Open the four groups in the outline. Press "Try 99.9437%" in the table's first row.
   - Right answer: the outline stays in its panel, as it does at 1,101 pixels, and the press gives "We can promise 99.9%", at 43.16 min.
   - What it did: the outline's rows were drawn over the table's heading and first rows. The press selected Health Insurance Fund, and the downtime stayed at 53.39 min. On a phone, opening just "Income checks" is enough to overlap the table. A service of 14 parts has no group to close, so the uptimes of its two most important parts can't be tapped in the table. With 60 parts, the outline ran almost 1,500 pixels past its panel.
2. **The click that leaves a field is lost if the entry moves the page.**
   - Input: start from the same example, in a window of 1,400 by 900, and scroll to the bottom. Tick Mobile-ID's offer. Type 99.95 as the first offer's uptime, and without pressing Enter, click "Tick the cheapest".
   - Right answer: the first offer is ticked in place of Mobile-ID's, at €900 and 40.44 min. A click that leaves a field is kept in the table of parts.
   - What it did: the uptime was taken, the page moved 17 pixels under the mouse, and the click did nothing. Mobile-ID stayed ticked, at €150 and 51.45 min, ready for "Apply". A click on the first offer's own checkbox is lost in the same way. Both happen at 1,280 and 1,920 pixels too. At 1,150, so does a click on Mobile-ID in the diagram after typing a promise of 99.99.
3. **An uptime with four decimals can't be read in its field.**
   - Input: start from the same example, press "Try 99.9437%", and select Tallinn data center.
   - Right answer: its uptime reads 99.9437, which is the figure that the page has just suggested.
   - What it did: the part's panel showed "99.9…", and the figure didn't fit at any width. On a touch screen the table showed "99.9…" too.
4. **The table cuts off parts' names.**
   - Input: in a window 1,180 pixels wide, rename "Population main" and "Population backup" to "Population Register main" and "Population Register backup".
   - Right answer: each name can be read, as it can on a phone, since it says whose uptime the field beside it changes.
   - What it did: the rows read "Population Register ma" and "Population Register ba", with no ellipsis or tooltip. The example's own names are cut at 769 to 820 pixels, at 1,101 to 1,180, and in the print layout. A name of 44 characters was cut at 1,280.
5. **A name made only of an invisible character is accepted.**
   - Input: paste a zero-width space (U+200B) under "Part to add", and press Enter.
   - Right answer: "Give the part a name.", since README.md says that invisible characters don't count.
   - What it did: it added a part with a blank name. An empty field then counted as that name, so "Add a part" with nothing typed added it again.

### For the owner to decide

1. **Should the table keep its order while you Tab through it?** It's ranked again after each entry, so Tab skips rows. Typing 99.99 in each new field that Tab reached, from the example's first row down, reached 6 of the 12 parts before leaving the table.
2. **Should "Try an outage" answer for an unfinished plan?** The headline gives no verdict, but the drill does. Add an empty group to the example's service, and switch off Smart-ID. It says "The service is down with 1 part off", though Mobile-ID covers for Smart-ID. Set the empty group to "All", and it says that the service still works.
3. **Should a saved plan that can't be read be kept?** With the browser's saved text cut short, the page warns and shows the example. The next edit, even pressing a promise, overwrites that text without asking, and the page has no way to download it.
