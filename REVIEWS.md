# Reviews

## 9 Jan 2027, of 1cd06a4

**No bug found.**

### What was tried

- Twelve random terms across the three offices, stopped between week 3 and week 103, with instructions, staff moves, move-ups, plans and second looks. The page agreed with the rules run outside it on the figures, targets, count of warnings, advice, plans' totals, skipped steps, histories and reasons. Each save replayed to the same term, and each adopted plan ended with the totals that it showed.
- In Chromium: a week with three looks, its notice on a desktop and a phone, the shading of the plans' table, odd and repeated plan names, dragging and editing past steps, plans at the term's end, going back, and full storage.
- In the simulated browser: two tabs, and a list that shrinks while its last page is showing.
- The built site in real time. Play ran a whole term in 47 s, at its set pace. Late in the term a change, Undo and going back each took under 0.2 s.

### For the owner to decide

1. **Many refusals can never be looked at again.** This is the question at the top of README.md. It isn't only old refusals: in the clearance drive left alone, 413 of the term's 897 first refusals already have expired evidence a week later, which is the first chance to book a look. It's 112 of 360 in the surge, and 23 of 324 in the paper chase.
2. **A save that can't be read is dropped without a word.** With the saved term and plans cut short, the page opened on the paper chase's first day, with no plans and no notice. The version before second looks does the same to a term that has one, so a rollback would meet this. The old text stays in the browser's storage, but the page offers no way back to it.
3. **The warnings can miss most of those at risk.** In the surge, choose "Newest case" and run to 5 Apr 2027. Four people are listed, and 17 lose everything. Una Finch (772) is forecast to lose one of her four pieces, and loses them all. README.md gives this figure, but the page says only that late post can catch out others.
4. **"Left wrongly refused" leaves out refusals from before the handover,** unless they're appealed or awarded during the term. On the clearance drive's first day it reads 0, while 98 people stand wrongly refused.
5. **Two tabs can lose work on a plan.** Open "Edit" on one plan in both. Remove a step and save in one, then rename it and save in the other: the step is back, with no warning. Changing office in one tab also closes the other's unsaved plan.
6. **A look's result can be read before it's made.** On the clearance drive's first day, booking one for Luis Ito (883) changes the figures under "Carry on", and booking one for Callum Eze (876) doesn't. Either can then be taken back.
7. **A new step can get a date that isn't on offer.** On 18 Jan 2027, write a plan with a step for that week. Go back to 4 Jan, edit it and add a step. That one is dated 18 Jan too, which is neither this week nor a month's first week.

### What's called proved

Each of these slips was planted in a copy, and all 174 claims still proved. The tests caught each one.

- Timed requests waited for a later week than the first in which all the evidence could be current.
- A booked staff move or recruit took effect after its week's work, and not before.
- A comparison was written in the way that Stet 56 builds wrongly for a page (see the comment in case_file.stet), and the notice about second looks came out wrong. No other comparison of that form is in the code.

## 9 Jan 2027, of 6f50e02

**One bug found.** It's a small one, and no figure is wrong.

### The bug: a case that's still moved up drops off the list

- **Input.** Open the clearance drive. On the second page of "About to need everything again", press "Move up" for Una Bell (492). That's forecast to save all four of her pieces. Run a month.
- **The right answer.** She's still open and still moved up, so she should still be listed, as "Moved up". The words above the list say "It stays listed, so that you can take that back", and README.md says that a case that's saved "stays listed but is no longer counted".
- **What the page did.** On 1 Feb 2027 she's in none of the list's 71 rows, though her own page still says "Moved up". She goes on being put first at every desk, and neither list shows it. To take it back, the manager has to remember who she was.
- **It's common.** In the paper chase, choose "Oldest case", move up Amir Castro (1107) and run a week from his page. He's gone too, and is back on 1 Feb. I moved up each of the first 20 on the first day's list, one at a time, in every office, timing and order. Of those 353, 75 left the list while still moved up, and 44 of them had been forecast to be saved.

### What was tried

This review looked at real input on the built site, and at the sentences and estimates that the last one didn't measure. Apart from the points below, all of these were right.

- In Chromium: double clicks, Escape during a drag, touch, widths from 320 px, dark mode and forced colors. Searching, filtering and sorting the lists.
- Going offline with plans to compare, blocked storage, a frozen tab, and coming back by the browser's Back button after another tab had played on.
- The built site's ending under all 96 sets of office and instructions, against the rules run outside it.
- A starved office with 1,606 people waiting and 300 presses of "Move up" in its save. It loaded in 0.7 s, and no press took over half a second.
- Outside the page: the endings of 1,500 random terms, taking all the advice weekly and monthly, "Kept if moved up" beyond the first three rows, and the dates on each case's page.

### For the owner to decide

1. **The ending can say "Shorter waits" when people waited longer in all.** In the paper chase, choose "Rushed" at once, "Timed together" in November 2027 and "Careful" in March 2028. The headline is "Shorter waits, and 1 of 3 targets met", and the next line says that people "waited 70 years more". The last quarter's average is indeed shorter. This happened in 17 of the 1,500 terms.
2. **"No wait longer than 52 weeks" is met in a term that had a wait of 114.** In the paper chase, time the requests at once, and train recruits for Appeals in May 2027 and Decisions in July. The ending says "You broke the loop", and gives 42 for that target. The chart read 114 as late as 25 Sep 2028. The ending's other totals cover the whole term, and none of them is its longest wait.
3. **"Move up" can send its own row to another page.** In the paper chase, choose "Nearest expiry" and move up Imani Bell (661), in the third row. Ada Haddad (664) takes her place, and no row in view says "Moved up". Pressing there again moves up Ada Haddad as well. With timed requests, on 1 Feb 2027, Ivan Whitlock (1028) goes from the first page to the sixth, as his "Kept if moved up" falls from 3 to 1.
4. **Two dates on a case's page read as firmer than they are.** In the paper chase, with timed requests and "Oldest case", only 1,089 of 2,355 "Timed for" dates were right to within two weeks. In the surge, with timed requests and "Newest case", 119 of 830 forecasts of "Not within 26 weeks" were followed by a decision within 13.
5. **With forced colors, as in Windows' contrast themes, the instructions in force can't be seen.** All the choices look alike, and a case's chart loses its bars for current and expired evidence.
6. **Escape throws away an unsaved plan without asking,** even one of twelve steps.
7. **On a touch screen 320 px wide, the page is 351 px wide.** It fits at 390 px.
