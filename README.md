# The Backlog That Feeds Itself

This page is for managers who want to shorten waits without hiding them. You run a made-up disability benefits office for two years. Waiting makes evidence expire, and rushed decisions return as appeals, so the order of work changes how much work there is. All the numbers are invented, and say nothing about any real service.

It's written in Stet, and has no server. Stet's pages are experimental, and this one has been tried only in Chromium. To start it, you need Node 22.15 or later:

    stet run --watch

Then open http://127.0.0.1:8080.

## One term, from start to end

A first visit opens the paper chase, one of three offices, on 4 Jan 2027. If you've played before, choose it under **Change office**. The average wait is 18.5 weeks, and 437 people are still waiting. Each of them is a dot, which you can press to see their evidence. Every chart sets your office against the same one, with the same applicants, left alone.

1. The advice says that 399 of the past quarter's 1,157 requests were repeats. Press **Time the requests**. The count of people who are about to need everything again falls from 153 to 112.
2. Press **Put the nearest expiry first**. The count falls to 22.
3. The assessments desk now has the longest tray, so press **Train a recruit there**.
4. Under Decisions, press **Add staff**, and then **Train a recruit**.
5. Press **Run a month** six times. In July 2027 the average wait has risen to 22.8 weeks, but left alone it would be 27.0.
6. Press **Play**, and let the term run out.

The ending says "You broke the loop", because you've met all three targets. The average wait is 8.8 weeks against a target of 12, the longest is 38 against 52, and 53 people are left wrongly refused against 65. These are the term's totals:

| | Your office | Left alone |
|-|-|-|
| Years waited, in all | 711 | 1,547 |
| Repeated requests | 662 | 4,892 |
| Decisions overturned | 141 | 31 |
| Left wrongly refused | 53 | 32 |
| Term's longest wait | 92 weeks | 161 weeks |

Left alone, the office closes 948 cases to your 1,795, so it has fewer decisions to get wrong. A test in site/src/app.tests plays this example.

## What's proved, and what's only tested

`stet prove` proves the claims, and `stet test` runs the tests, some of them in Chromium. SPEC.md has four rules.

**A case is decided only while all its required evidence is current.** That's proved for every decision and second look. It's also proved that no piece is waived, no decision is backdated, and a piece comes only if it was asked for and keeps the date on which it came. The time that it spends in the post is only tested.

**Nobody is refused because the office let evidence expire.** It's proved that only a decision closes a case, and that its outcome depends on just the person's merits and the kind of review. Nobody is awarded who doesn't qualify, and anyone who qualifies wins a final appeal if they make one. It's only tested that, at any one pace, people get the same decisions in a clogged office as in one with no queues.

**Waiting time runs from the first application, through every appeal.** It's proved that everyone who applies gets a case, and that their wait runs from that week, to now or to the decision that stands. No passing week, appeal or change of yours drops a case or shifts its start.

**Reported waits include cases still open.** That's proved for each week's average and longest wait, and for the term's totals, and a past week's figures are never rewritten. It's only tested that the targets and the ending go by those figures.

Each topic below ends with what's proved about it, and **everything else is only tested**. That includes two things that all the rules rely on. One is the page itself: that its buttons do what they say, and that it shows the right figures. The other is that a term comes out the same when it's replayed from its saved changes, as it is for a reload, Undo, going back and comparing plans. Among the tests, audit.tests checks each week's work, post, second looks and appeals against a slow model, under all 32 sets of instructions and under random changes.

The proofs assume that the code finishes, including its random draws, so they don't rule out a panic or an endless loop. Five things are checked on every call, and panic if they fail: only a ready case is put up for decision, only an open case is asked for evidence, only evidence that was asked for comes, only a refusal is appealed, and two futures being compared have as many people. Stet 56 can also build correct code wrongly for a page, which no proof would notice. One such fault is known, and case_file.stet avoids it.

## The other rules

The rules marked "settled" are the owner's answers to questions about the brief.

### Figures and the ending

- The charts, and the two targets about waits, cover everyone who's still waiting or was decided in the past 13 weeks. The totals cover everyone who waited during the term. So the term's longest wait can be over 52 weeks when that target is met.
- "Left wrongly refused" counts people who qualify and whose refusal stands, even if their appeal is yet to arrive.
- The headline is "You broke the loop" if all three targets are met. Otherwise it's "Shorter waits" if the last quarter's average is under four fifths of that of the office left alone, and fewer years were waited in all, as shown. Otherwise it's "The backlog is still feeding itself".
- Point at a chart to read another week, or tab to the charts and use the arrow keys. The charts mark each week in which you or a step changed the office, which includes each press of "Move up" or "Look again". Adopting, cancelling and a skipped step leave no mark.

It's proved that the same people apply in the same weeks, with the same merits, whatever you do. It's also proved that "You broke the loop" comes just when every target is met, and that "Shorter waits" needs less waiting in all, both in weeks and in the years shown.

### Requests for evidence

- You can have evidence asked for all at once, or timed to land together as soon as it can.
- Timed requests go by the trays as they stand (settled). The post can be late and a tray can grow, so now and then one piece expires before the last has come.
- A request counts from when it joins a tray. If it's still there when its case is decided, it's withdrawn and no longer counts.

It's proved that a case's timed requests are all scheduled to land in one week, when its other pieces will still be current. That allows for the work ahead in each tray and the post's usual time. When the office raises requests, it raises just those that are scheduled for that week, and a closed case has none left in a tray. It's only tested that the week is the earliest that would do, that requests are raised every week, which work counts as ahead, and that no case is left with nothing on its way.

### Decisions and appeals

- You choose which cases go first, and the pace of first reviews. A quicker pace refuses more people who qualify.
- A case gets the pace that's in force when it's decided, and not the one when it was first ready (settled). A manager who stops rushing stops for everyone.
- There can be two appeals. A refused case is closed until its appeal arrives, and the weeks in between then count too (settled).

It's proved that every ready case is put in a tray, and is decided that week if its desk has room, and that every first review is at the pace that was last set. An appeal reopens its case in the week that it's due, unless a second look has awarded it, and how a refusal was reached has no bearing on whether it's appealed. The order of a tray, a desk's room, how many people appeal and that none does so early are only tested.

### Staff and advice

- **Add staff** moves someone to a desk, or trains one of three recruits.
- A desk keeps at least one trained person, and never does less than half a person's work. Its week's work is rounded down to whole tasks.
- The advice goes by the office as it stands, and suggests a recruit only while at least 32 weeks are left. If a booked step will make the change that it suggests, it gives the earliest such date, and keeps its button. A step that will be skipped doesn't count.

These are only tested.

### Warnings, and moving a case up

- The first list warns of the cases that are about to need everything again. **Move up** puts one first at every desk, until it's next decided or you take the move back.
- A case that's moved up is listed whatever is on file, but is counted only while it has a warning. One with nothing current shows no first expiry, and comes last.
- The warnings, and the forecast on each case's page, come from running a copy of the office for 26 weeks, with its booked steps and looks. The copy has the applications and appeals that will really come, but it can't know whose post will be late. So **a case that isn't listed may still lose everything**.

It's proved that every case that's moved up is on the list.

Tests hold the figures below. They give each office its instructions on the first day, change nothing else, and check the list every 13 weeks against what then happens. The last column is for the first three cases on each list, moved up one at a time.

| Requests | Order of work | Warnings that came true | Cases that lost everything, and had a warning | Moving up saved it all, when forecast to |
|-|-|-|-|-|
| All at once | First in the tray | 3,296 of 3,391 (97%) | 3,296 of 3,391 (97%) | 56 of 63 |
| All at once | Oldest case | 1,047 of 1,086 (96%) | 1,047 of 1,118 (94%) | 33 of 36 |
| All at once | Nearest expiry | 1,039 of 1,092 (95%) | 1,039 of 1,125 (92%) | 37 of 37 |
| All at once | Newest case | 2,345 of 2,462 (95%) | 2,345 of 2,491 (94%) | 66 of 68 |
| Timed together | First in the tray | 1,248 of 1,302 (96%) | 1,248 of 1,282 (97%) | 57 of 59 |
| Timed together | Oldest case | 992 of 1,008 (98%) | 992 of 1,025 (97%) | 26 of 28 |
| Timed together | Nearest expiry | 896 of 917 (98%) | 896 of 941 (95%) | 26 of 26 |
| Timed together | Newest case | 2,536 of 2,677 (95%) | 2,536 of 2,546 (100%) | 71 of 72 |

On the same days, at least nine in ten of those who are told that their evidence will last do keep it, and nine in ten forecast decisions come no more than 13 weeks late. A single day can be much worse. In the surge under "Newest case", the list has 4 of 17 after a quarter of requests all at once, and only 6 of its 21 warnings come true on the first day of timed ones.

What a case would keep if it were moved up is a rougher estimate, and so are the dashed bars on its chart. Both go by the trays as they stand, and allow for this week's booked steps but not for later ones.

### Second looks

The owner has settled these rules.

- **Look again**, on a case's page, books your own check of a first refusal that hasn't been appealed. A case only ever gets one, and a week has room for three. Taking one back frees its place, and doesn't use up the case's look.
- A look can award the case, so all its evidence has to be current. That rules out most refusals. Where a refusal can't have a look, its page says why, including what expired and when.
- "All cases" says "Refused: can look again" just when one can be booked, and "Refused: look booked" when one is. The search and the status filter find both.
- A look is made as the week is run, and takes no desk's time. It's a careful review, whatever the pace, so a refusal from a careful review can have one but will come out the same.
- If it finds for the person, they're awarded that week, and never appeal. That counts among decisions overturned, but not among appeals. Otherwise the refusal stands with its old date, and they appeal, or don't, just as they would have.
- The case's history records the result, and one notice says how the week's looks came out.

It's proved when a look can be booked, that taking one back drops just that one, and that just the booked looks are made. A look awards just those whom a careful first review would, and otherwise leaves the case's decisions, appeals and evidence as they were, so it never costs anyone an appeal. Every refusal that can't have a look is proved to have a reason, but it's only tested that it's the right one.

### Plans

- **Write a plan** lets you try changes before you make them. Each office keeps up to three named plans, of up to twelve steps, listed by date. Deleting one asks first, since Undo is only for the office.
- A step sets the timing, order or pace, moves someone between desks, or trains a recruit. It can't be a second look. It's dated this week or a later month's first week, but not 1 Jan 2029, which is never run. It keeps its date if you go back or try again, and once that date has passed, it's marked and left out.
- Each plan runs from today's office to the term's end, in place of any booked steps, and changes nothing in your term. "Carry on" is today's office with its booked steps. Pressing a name in the table draws that future on the charts.
- The figures are never shown out of date, and are hidden during Play. They allow for booked looks, so they can give away how one will come out (settled).
- Each person's wait at the term's end, decided or not, is set against theirs under "Carry on". They lose if it's at least four weeks longer. They gain if it's at least four weeks less, unless the plan leaves them wrongly refused. Whoever loses most is named, and on a tie that's the lowest case number.
- **Adopt** books a copy of the plan's steps, in place of any that are still booked, and each can be cancelled. Adopting just what's already booked is no change. Left to run, an adopted plan ends with exactly the figures that it showed.
- A booked step is made as its week is run, after that week's changes by hand, in the order listed, and before the week's work. One that can't be made, or asks for what's already in force, is skipped. The page says why, both beforehand and when it happens.

It's proved that a plan's figures come from a copy of the term that adopts it just as you would, so all the other proofs hold for it, and that a term comes out the same however often it's paused. The rule about who loses and gains is proved too. Adopting and cancelling are proved to change just what's booked. Each booked step is tried once, in its week and in order, and one that's skipped changes nothing. An instruction ends up in force, and a new pace applies to that week's reviews. It's only tested that other steps come before the week's work, that each does just what the same change by hand would, and which are skipped.

### Undo and saving

- **Undo** takes back this week's changes one at a time. Adopting, cancelling and each press of "Move up" or "Look again" are one change each.
- **Back a month** forgets the changes made since, and books again the steps made since, unless it forgets their adoption. The page asks first if going back, or starting again, would lose a change.
- The term and the plans are saved apart, in your browser. Plans outlast going back, trying again and changing office.
- Saves from older versions of the page still load, and end with the figures that they had then.
- If a save can't be read, the page says which, and keeps the other. It goes on working, and on saying that this one isn't being saved, so a reload loses that work. A first visit says nothing.
- That save is left untouched until you press **Start afresh**, which saves what's on the page, and saving then goes on as usual. If the browser has no room, the page says so and replaces nothing.
- If a save becomes unreadable while the page is open, what's on the page stays. If it becomes readable, as when another tab starts afresh, the page loads it in place of what wasn't saved.

The compiler checks that only three functions write to the browser's storage: one saves the term, one saves the plans, and one starts afresh. Only the notices lead to the third. It's only tested that the first two leave an unreadable save alone.

## Known limits

- "Move up" sorts the list again, so its row can move to another page.
- Escape, or changing office in another tab, drops an unsaved plan. Of two tabs that edit one plan, the last to save wins.
- A new step takes the last step's date, even one that's no longer on offer.
- "Left wrongly refused" leaves out refusals from before the handover.
- "Timed for" dates, and "Not within 26 weeks", are rough.
- Play goes on in a hidden tab.
- Forced colors hide the instructions in force, and a touch screen 320 px wide cuts off "Run a month".
- Earlier versions of the page write over a save that they can't read. One from before plans can't read a save in which a plan was adopted, and one from before second looks can't read a save that has a look.

## The code

site/src/rules has the office, with no vars or views. Begin with case_file.stet, and then read office.stet and term.stet. The claims below each of their types hold for every method, including one that's added later. measures.stet says how each figure is read and shown.

site/src has the page's state. session.stet has the term, and planning.stet has the plans. comparing.stet runs them in a worker, drawing.stet says which is on the charts, and saving.stet keeps both saves. site/src/views draws it all. A saved term holds only the office's name, the week and your changes, so changing the rules changes how it replays.

The tests share four files of helpers. rules/samples.tests builds cases, plans and terms. In views, driving.tests works the page, reading.tests reads it back, and expected.tests counts its figures the slow way. Never merge a slow model or a spec function with the code that it checks.

The page uses Stet's look, icons, data tables, dialogs, menus, tabs, toasts and tooltips, and extra/sortable for a plan's steps. The charts are drawn by hand, as this copy of Stet has no part for them. Three parts are left out:

- The staff don't use extra/sortable, since those at a desk have no order, and a menu can say what a move costs.
- Undo doesn't use extra/undo, since replaying the saved changes also works after a reload.
- There are no shortcuts, since there are few commands.
