# Reviews

## 2027-01-09, at cbe8e09

No wrong figure, lost plan or panic was found. There are two small bugs.

**Tried,** on the built page in Chromium:

- About 220 generated pairs of plans, one added to a group of the other, with shared names and odd ids. The joined plan, the verdict, each row's saving, rank and needed uptime, the offers' savings, the cheapest set, Apply and Undo all matched a separate model in exact fractions. So did the worker's cheapest set, on three plans of 28 parts.
- An added file at each limit and one past it. The same file twice, and files that were empty, cut short, doubled or very deep, or had a byte order mark, markup or huge ids.
- Two tabs, a frozen tab, Back, links over saved work, full and blocked storage, a killed browser, and moves in the outline.
- About 40 large or tangled plans. An edit took under a second, and the offers' figures up to 14 seconds, where README.md saw 11. Only a random tangle of 21 votes among 20 parts got no figures.

### Bugs

1. **After an Undo, adding a part switches the panel to that part, so the next one goes in as its backup.**
   - Input: start from "Parental benefit application". Add the ticket's Payments file to the service, and press Undo. In the service's panel, enter "DNS" under "Part to add". Click that field again, and enter "Firewall". Leave both at 99.9%.
   - Right answer: the service's panel stays, both parts join the service, and the downtime is 139.64 min. That's what the same entries give without the file and the Undo, which should leave no trace.
   - What it did: after "DNS", the panel became that part's, with the same field now set to add a backup. "Firewall" became DNS's backup, and the downtime was 53.44 min. The new panel and the diagram do show this. The panel also switches after "Add a group" and Undo.
2. **A link that's opened first thing after a crash can be dropped without a word.**
   - Input: in a new browser profile, rename the service to "My work", add a file, and kill the browser a second or two later. Start it again at a link to another plan.
   - Right answer: the page asks "Replace “My work”?", as it does for any link over saved work.
   - What it did: it showed "My work", with no question or notice, and the link was gone from the address. No work was lost. Where an older edit had been saved before, it did ask, but named the older plan: "Replace “Parental benefit application”?", over a page that showed "My work".

### For the owner to decide

README.md names the first three as decisions. Each can make a figure too hopeful.

1. **Should another team's part become yours just because it has the same name?** A plan that needs "Main server" at 99.99% was given a file that needs its own "Main server" at 99%. The page said "We can promise 99.9%", at 4.32 min. As two servers, they'd be down 436.28 min. The only sign is a notice that goes after 15 seconds and names five parts at most. The same rule sets aside a team's worse figure for a part that really is shared, though the ticket says "with their uptimes".
2. **Should names that nearly match get a warning?** A plan that needs one of its members had "State's data center" at 99%, and was given a file with "State’s data center", with a curly apostrophe. The data center became its own backup, with no notice: "We can promise 99.9%", at 4.32 min, where one data center gives 432 min. This is likelier now that other people type the names.
3. **Should a file's offers go when its group is removed?** One for a part that you share stays. A file offered Tallinn data center at 99.99% for €1, and that was still "the cheapest way" after the file's group was removed.
4. **Should an added plan wrap in the diagram?** It's drawn in one line, and the whole diagram shrinks to fit. In a window 1,400 pixels wide, a file of eight registries made the labels too small to read without zooming. With the ticket's 48 parts, each was 17 by 7 pixels, in a frame not much taller than one part at full zoom.
