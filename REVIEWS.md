# Reviews

## 9 Jan 2027, of 1cd06a4

**No bug found.**

### What was tried

- Twelve random terms across the three offices, stopped between week 3 and week 103, with instructions, staff moves, move-ups, plans and second looks. The page agreed with the rules run outside it on the figures, targets, count of warnings, advice, plans' totals, skipped steps, histories and reasons. Each save replayed to the same term, and each adopted plan ended with the totals that it showed.
- In Chromium: a week with three looks, its notice on a desktop and a phone, the shading of the plans' table, odd and repeated plan names, dragging and editing past steps, plans at the term's end, going back, and full storage.
- In the simulated browser: two tabs, and a list that shrinks while its last page is showing.
- The built site in real time. Play ran a whole term in 47 s, at its set pace. Late in the term a change, Undo and going back each took under 0.2 s.

### For the owner to decide

1. **Many refusals can never be looked at again.** This is the question at the top of README.md. It isn't only old refusals: in the clearance drive left alone, 413 of the term's 897 first refusals already have expired evidence a week later, which is the first chance to book a look. It's 112 of 360 in the surge, and 23 of 324 in the paper chase.
2. **A save that can't be read is dropped without a word.** With the saved term and plans cut short, the page opened on the paper chase's first day, with no plans and no notice. The version before second looks does the same to a term that has one, so a rollback would meet this. The old text stays in the browser's storage, but the page offers no way back to it.
3. **The warnings can miss most of those at risk.** In the surge, choose "Newest case" and run to 5 Apr 2027. Four people are listed, and 17 lose everything. Una Finch (772) is forecast to lose one of her four pieces, and loses them all. README.md gives this figure, but the page says only that late post can catch out others.
4. **"Left wrongly refused" leaves out refusals from before the handover,** unless they're appealed or awarded during the term. On the clearance drive's first day it reads 0, while 98 people stand wrongly refused.
5. **Two tabs can lose work on a plan.** Open "Edit" on one plan in both. Remove a step and save in one, then rename it and save in the other: the step is back, with no warning. Changing office in one tab also closes the other's unsaved plan.
6. **A look's result can be read before it's made.** On the clearance drive's first day, booking one for Luis Ito (883) changes the figures under "Carry on", and booking one for Callum Eze (876) doesn't. Either can then be taken back.
7. **A new step can get a date that isn't on offer.** On 18 Jan 2027, write a plan with a step for that week. Go back to 4 Jan, edit it and add a step. That one is dated 18 Jan too, which is neither this week nor a month's first week.

### What's called proved

Each of these slips was planted in a copy, and all 174 claims still proved. The tests caught each one.

- Timed requests waited for a later week than the first in which all the evidence could be current.
- A booked staff move or recruit took effect after its week's work, and not before.
- A comparison was written in the way that Stet 56 builds wrongly for a page (see the comment in case_file.stet), and the notice about second looks came out wrong. No other comparison of that form is in the code.
