# The Backlog That Feeds Itself

You run a made-up disability benefits office for two years. Waiting makes evidence expire, and rushed decisions return as appeals, so the order of work changes how much work there is. Every chart sets your office against the same one, with the same applicants, left alone.

It's a web page with no server, written in Stet. Stet's pages are experimental, and this one has been tried only in Chromium.

    stet run --watch    # serves it at http://127.0.0.1:8080, and needs Node 22.15 or later
    stet prove          # proves the claims
    stet test           # runs the tests, some of them in Chromium

## Using it

- **Run a month**, or press **Play**. There are three offices to take over, and three targets to meet by the end.
- Set when evidence is asked for, which cases go first, and the pace of reviews. **Add staff** moves someone to a desk, or trains one of three recruits.
- Point at a chart to read another week, or tab to the charts and use the arrow keys.
- Each dot is a person who's waiting. Pick one, or a name in the lists, to see their evidence over time.
- The first list has the cases that are about to need everything again. **Move up** puts one first at every desk. Every case that's moved up is listed, whatever is on file, until it's next decided or you take the move back. It's counted only while it's still about to need everything again. One with nothing current shows no first expiry, and comes last.
- **Look again**, on the page of someone who was just refused, has you check the refusal yourself. In "All cases", a status reads "Refused: can look again" just when that page would let you book one, and "Refused: look booked" when one is booked. The search and the status filter find both.
- **Write a plan** to try changes before you make them. Plans, under the charts, sets each beside carrying on, and says who'd pay.
- The term and the plans are kept in your browser. You can undo this week's changes, or go back a month, which forgets the changes made since. The page asks first if going back, or starting again, would lose any.

## A save that can't be read

- The term and the plans are saved apart. If either can't be read, the page says which, and keeps the other. A first visit says nothing.
- That save is left untouched until you press **Start afresh** for it. Until then the page works, and goes on saying that the term, or the plans, aren't being saved. A reload loses whatever wasn't saved.
- Starting afresh saves what's on the page there and then, and saving goes on as usual. If the browser has no room for it, the page says so, and nothing is replaced.
- If a save becomes unreadable while the page is open, what's on the page stays. If it becomes readable, as when another tab starts afresh, the page loads it in place of what wasn't saved.

## Plans

- **Writing.** Each office keeps up to three named plans, of up to twelve steps. A step sets the timing, order or pace, moves someone between desks, or trains a recruit. It's dated this week, or a later month's first week within the term. Plans outlast a reload, going back, trying again and changing office.
- **Steps.** A step is made as its week is run, after that week's changes by hand, in the order listed. One whose date has passed is marked as past, and left out. One that can't be made then is skipped, and the page says why, both beforehand and when it happens.
- **Comparing.** Each plan runs from today's office to the term's end, with the same applicants and post, in place of any booked steps. "Carry on" is today's office with its booked steps. Picking one draws its future on the charts. The figures are never shown out of date, and are hidden during Play.
- **Who pays.** Each person's wait at the term's end, decided or not, is set against theirs under "Carry on". They lose if it's at least four weeks longer. They gain if it's at least four weeks less, unless the plan leaves them wrongly refused. Whoever loses most is named, and on a tie that's the lowest case number.
- **Adopting** books a copy of the plan's steps, in place of any that are still booked, and each can be cancelled. Adopting and cancelling are each one change, for Undo and for the question before changes are lost. Going back a month books again the steps made since, unless it forgets their adoption. A step that's made is marked on the charts, and the warnings and each case's forecast allow for those that are booked.

## Second looks

- **Booking.** A look is for someone who was refused at their first review and hasn't appealed, while all their evidence is current. Up to three can be booked in a week, and a case only ever gets one. Booking one and taking it back are each one change, like "Move up". Where a refusal can't have one, its page says why. A look can't be a step in a plan.
- **Making it.** It's made as the week is run, and takes no desk's time. It's a careful review, whatever the pace.
- **If it finds for the person,** they're awarded that week, and their wait runs until then. That counts among decisions overturned, but not among appeals, and any appeal that they'd have sent never comes.
- **Otherwise** the refusal stands with its old date, and they appeal, or don't, just as they would have.
- The case's history records either result, and one notice says how the week's looks came out. The forecasts and the plans' figures allow for booked looks.

## The rules, and what's proved

The proofs are about the office's rules, but for one about saves. Two things that every rule below relies on are only tested:

- **The page:** that its buttons do what they say, and that it shows the right figures, and never old ones. Stet 56 can also build correct code wrongly for a page, which no proof would notice. One such fault is known, and the code avoids it.
- **Replaying your changes:** a reload, Undo, going back and the plans' figures all begin by rebuilding the term from its saved changes. That this gives the same term isn't proved.

| Rule | Proved | Only tested |
|-|-|-|
| A case is decided only while all its required evidence is current. | Every decision, and every second look, is made in a week when each required piece is current. No piece is waived, and no decision is backdated. A piece comes only if it was asked for, and keeps the date on which it came. Every ready case is put in a tray, and is decided that week if its desk has room. | That a piece comes only once its request has been sent and the post has taken its time. How much room a desk has. That a tray is in the order that you chose. That no case is left with nothing on its way. |
| Nobody is refused because the office let evidence expire. | Only a decision closes a case. Its outcome depends on just two things: the person's merits, and the kind of review (its pace, a second look or a stage of appeal). Every first review is at the pace that was last set, by you or by a booked step. Anyone who qualifies wins a final appeal, if they make one. | That at any one pace, people get the same decisions in a clogged office as in one with no queues. |
| Waiting time runs from the first application, through every appeal. | Everyone who applies gets a case. Their wait runs from that week, to now or to the decision that stands. No passing week, appeal or change of yours drops a case or shifts its start. An appeal reopens its case in the week that it's due, unless a second look has awarded it. How a refusal was reached has no bearing on whether it's appealed. | How many people appeal, and that no appeal comes early. |
| Reported waits include cases still open. | Each week's average and longest wait take in every open case, and those decided in the past 13 weeks. The totals at the end do the same for the whole term. A past week's figures are never rewritten. | That the targets and the ending go by those figures. |
| A plan that's adopted and left to run ends with exactly the figures that it showed. | A plan's figures come from a copy of the term that adopts it, just as you would, and runs to the end. A term comes out the same however often it's paused. | That the copy starts out the same as your term, since it's a replay. |
| Writing or comparing plans changes nothing in the real office, and a term with nothing booked runs as before. | Adopting and cancelling change only what's booked, and not the office. In a week with no step due, booked steps change neither the staff nor the instructions. | That writing and comparing leave your term alone. That a term ends with the figures that it had before there were plans. |
| A plan obeys every rule that the real office does. | A plan is run as a term like any other, so all that's proved above holds for it. | That a step does just what the same change by hand would. |
| A second look never costs anyone an appeal, unless it awards them. | A look that doesn't award leaves the case's decisions, appeals and evidence as they were. An appeal that was coming still reopens the case when it's due. | That the figures are as they would have been. |
| A second look never awards someone who doesn't qualify. | No decision of any kind does. A look awards just those whom a careful first review would, and is dated the week in which it's made. | That the award counts among decisions overturned, and not among appeals. |
| A term with no second looks runs as before, and today's saves still load. | In a week with no look booked, making the looks changes nothing. | That whole terms end as they did before. That saves from the last two versions load, and end with the figures that they had then. |
| Timed requests are planned to land together, as soon as they can. | A case's requests are all planned to land in one week, when its other pieces will still be current. That allows for the work ahead in each tray, and for the post's usual time. When the office raises requests, it raises just those that are planned for that week. A closed case has no request left in a tray. | That it's the earliest week that would do. That the office raises requests every week. Which work counts as ahead. |
| The comparison with the office left alone is fair. | The same people apply in the same weeks, with the same merits, whatever you do. | |
| A booked step is made as its week is run, before that week's work. | Adopting books just the steps that aren't past, and cancelling drops just the one. Each booked step is tried once, in its week and in the order listed. An instruction then ends up in force, and a new pace applies to that week's reviews. A step that's skipped changes nothing. | That a step other than a change of pace comes before the week's work. That staff moves and recruits are made, which of them are skipped, and the warnings of that. |
| A first refusal can have one second look, with up to three in a week. | During the term, a look can be booked just when the case has an unappealed first refusal, current evidence and no look yet, and the week has fewer than three. Taking one back drops just that one. Each booked look is made as the week is run, and no other is. For any refusal that can't have one, there's a reason. | That it's the right reason. The history, the notice and the statuses in "All cases". |
| Every case that's moved up is on the list. | The list has every case that's moved up, whatever is on file. | That a case stays moved up until it's decided or the move is taken back. Who else is listed, the order and the count. |
| Nothing replaces a save that can't be read until you say so. | Only three of the page's functions write to the browser's storage: one saves the term, one saves the plans, and one starts afresh. Only the notices lead to the third. | That the first two leave an unreadable save alone, and what the notices say. |
| The ending says "Shorter waits" only if people waited less. | That headline needs less waiting in all than in the office left alone, both in weeks and in the years that are shown. "You broke the loop" comes just when every target is met. | That a term which earns "Shorter waits" gets it. |
| A plan says who'd pay. | Those who lose and gain are counted as "Who pays" says above, so nobody who's left wrongly refused counts as gaining. If anyone loses, whoever loses most is named with their two waits. On a tie, that's the lowest case number. | |

Timed requests are planned, and not promised. The post can be late, and while a tray is growing, the other pieces come too early.

The proofs don't rule out a panic or an endless loop. They assume that the code that they're about finishes, and that includes the random draws of who applies and appeals. A few things are checked at run time, and panic if they fail: that only a ready case is put up for decision, that only evidence that was asked for comes, that only an open case is asked for any, that only a refusal is appealed, and that two futures being compared have as many people.

Everything else is only tested: the counts of repeated requests, overturned decisions and people left wrongly refused, staffing, advice, the rest of saving and the forecasts. audit.tests checks each week's work, post, second looks and appeals against a slow model, under all 32 sets of instructions and under random changes.

## How far to trust the list of warnings

The list of cases about to need everything again, and the forecast on each case's page, come from running a copy of the office for 26 weeks, with its booked steps and looks, and no other change. In that copy all evidence takes its usual time. It has the applications and appeals that will really come, but it can't know whose post will be late, so **a case that isn't listed may still lose everything**.

Tests hold each figure here. They give each of the three offices its instructions on the first day, change nothing else, and check the list every 13 weeks against what then happens.

| Requests | Order of work | Picks that came true | Cases that lost everything, and were picked | Moving up saved it all, when forecast to |
|-|-|-|-|-|
| All at once | First in the tray | 3,296 of 3,391 (97%) | 3,296 of 3,391 (97%) | 56 of 63 |
| All at once | Oldest case | 1,047 of 1,086 (96%) | 1,047 of 1,118 (94%) | 33 of 36 |
| All at once | Nearest expiry | 1,039 of 1,092 (95%) | 1,039 of 1,125 (92%) | 37 of 37 |
| All at once | Newest case | 2,345 of 2,462 (95%) | 2,345 of 2,491 (94%) | 66 of 68 |
| Timed together | First in the tray | 1,248 of 1,302 (96%) | 1,248 of 1,282 (97%) | 57 of 59 |
| Timed together | Oldest case | 992 of 1,008 (98%) | 992 of 1,025 (97%) | 26 of 28 |
| Timed together | Nearest expiry | 896 of 917 (98%) | 896 of 941 (95%) | 26 of 26 |
| Timed together | Newest case | 2,536 of 2,677 (95%) | 2,536 of 2,546 (100%) | 71 of 72 |

The last column is for the first three cases on each list, moved up one at a time. Until a case is moved up, what it would keep is a rougher estimate, from the trays as they stand. So are the dashed bars on a case's chart, which show when the office expects each piece. Those two allow for this week's booked steps, but not for later ones.

A single day can be much worse. In the surge under "Newest case", the list has 4 of 17 after a quarter of requests all at once, and only 6 of its 21 picks come true on the first day of timed ones.

On the same days, at least nine in ten of those who are told that their evidence will last do keep it, and nine in ten forecast decisions come no more than 13 weeks late.

## What the owner has settled

- **A case gets the pace that's in force when it's decided,** and not the one when it was first ready. A manager who stops rushing must stop for everyone, and expiry is never the ground of a refusal.
- **A refused person is closed until their appeal arrives.** The weeks in between then count too.
- **Timed requests go by the trays as they stand,** so now and then one piece expires before the last has come.
- **A refusal gets no second look once a piece of its evidence has expired,** since a look can award the case. That rules out most refusals, and the case's page says what expired and when.
- **The other decisions about looks stand.** A look that's taken back frees its place in the week, and isn't the case's one look. Like "Move up", each press leaves a mark on the charts. A refusal from a careful review can have a look, though it will come out the same. Since the plans' figures allow for booked looks, they can give away how one will come out.

## What the brief left open

- The running figures, and the two targets about waits, cover everyone who's still waiting, or was decided in the past 13 weeks. The totals at the end cover everyone who waited during the term, decided or not. So the term's longest wait, which is one of them, can be over 52 weeks when that target is met.
- The ending's headline is "You broke the loop" if all three targets are met. Otherwise it's "Shorter waits" if the last quarter's average is under four fifths of that of the office left alone, and fewer years were waited in all, as shown. Otherwise it's "The backlog is still feeding itself".
- There can be two appeals, and each needs current evidence.
- A request counts from when it joins a tray. If it's still there when its case is decided, it's withdrawn and no longer counts.
- A reviewer's mistakes go one way: a quicker pace refuses more people who qualify.
- "Left wrongly refused" includes people whose appeal hasn't arrived yet.
- A desk keeps at least one trained person, and never does less than half a person's work. Its week's work is rounded down to whole tasks.
- The console suggests a recruit only while at least 32 weeks are left.
- A step that asks for what's already in force is skipped, as it changes nothing. So is adopting just what's already booked, which leaves nothing to undo.
- No step can be dated 1 Jan 2029, as the term ends before that week is run. A step keeps its date if you go back or try again, even if that's in the middle of a month.
- A saved plan lists its steps by date. Deleting one asks first, since Undo is only for the office.
- Adopting and cancelling leave no mark on the charts, and nor does a step that's skipped.
- The console's advice goes by the office as it stands. If a booked step will make the change that it suggests, it gives the earliest such date, and keeps its button. A step that will be skipped doesn't count.
- All the numbers are invented, and say nothing about any real service.

## The code

site/src/rules has the office, with no vars or views. Begin with case_file.stet, and then office.stet and term.stet. The claims below each of their types hold for every method, including one that's added later. steps.stet, comparison.stet and who_pays.stet have the rules for plans, and second_look.stet has what the page says about looks. site/src/session.stet has the term, site/src/planning.stet has the plans and compares them in a worker, and site/src/views draws both. site/src/saving.stet guards their saves. A save holds only the office's name, the week and your changes, so changing the rules changes how a saved term replays. Adopting and cancelling are among those changes, and the steps that were made follow from them. A version from before plans can't read a save that has either, and one from before second looks can't read a save that has a look.

The page uses Stet's look, icons, data tables, dialogs, menus, tabs, toasts and tooltips, and extra/sortable for a plan's steps. It leaves out:

- extra/sortable for the staff, since those at a desk are interchangeable and have no order, and a menu can say what a move costs.
- extra/undo, which keeps a copy of each step. Here the saved changes are replayed, so undo also works after a reload.
- Shortcuts, since there are few commands.

The charts are drawn by hand, as this copy of Stet has no part for them.
