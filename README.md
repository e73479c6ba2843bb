# The Backlog That Feeds Itself

You run a made-up disability benefits office for two years. Waiting makes evidence expire, and rushed decisions return as appeals, so the order of work changes how much work there is. Every chart sets your office against the same one, with the same applicants, left alone.

It's a web page with no server, written in Stet. Stet's pages are experimental, and this one has been tried only in Chromium.

    stet run --watch    # serves it at http://127.0.0.1:8080, and needs Node 22.15 or later
    stet prove          # proves the claims
    stet test           # runs the tests, some of them in Chromium

## Using it

- **Run a month**, or press **Play**. There are three offices to take over, and three targets to meet by the end.
- Set when evidence is asked for, which cases go first, and the pace of reviews. **Add staff** moves someone to a desk, or trains one of three recruits.
- Each dot is a person who's waiting. Pick one, or a name in the lists, to see their evidence over time.
- The first list has the cases that are about to need everything again. **Move up** puts one first at every desk.
- The term is kept in your browser. You can undo this week's changes, or go back a month, which forgets the changes made since.

## The rules, and what's proved

| Rule | Proved | Only tested |
|-|-|-|
| A case is decided only while all its required evidence is current. | Every decision on a case falls in a week when each required piece was current. None is waived, no decision is backdated, and a ready case that's put up for decision gets one. | That ready cases reach a desk, in the chosen order. |
| Nobody is refused because the office let evidence expire. | Only a decision closes a case. Its outcome follows from the person's merits, and the pace or stage of appeal that it's reviewed at, and from nothing else. Anyone who qualifies wins a final appeal. | That the office reviews at the pace you set. At one pace, everyone gets the same decisions in a clogged office as in one with no queues. |
| Waiting time runs from the first application, through every appeal. | A wait is counted from the application, to now or to the decision that stands. An appeal doesn't restart it, and passing a week never drops a case or moves its application. | The waits that the page shows. |
| Reported waits include cases still open. | The count and the total of waits take in every open case, and the longest wait is no shorter than any open one. | The average, the weeks that a report covers, and the charts. |

It's also proved that, given how long each piece is expected to take, timed requests are all due in the first week in which the evidence could be current together. Those expectations are only tested. The claims on waits and timing are about calls that return, so they don't rule out a panic.

Everything else is only tested: the counts of repeats and overturned decisions, staffing, advice, saving, and what the page draws.

## How far to trust the list of warnings

The list of cases about to need everything again is a forecast from the trays as they stand. It doesn't allow for late post, or for work that will join a tray ahead of a case. So **a case that isn't listed may still lose everything**, and under "Newest case" about half of those that do are missed.

Tests hold each figure here. They give each of the three offices its instructions on the first day, change nothing else, and check the list every 13 weeks against what then happens.

| Requests | Order of work | Picks that came true | Cases that lost everything, and were picked | Moving up saved it all, when forecast to |
|-|-|-|-|-|
| All at once | First in the tray | 3,324 of 3,871 (86%) | 3,324 of 3,391 (98%) | 57 of 63 |
| All at once | Oldest case | 709 of 719 (99%) | 709 of 1,118 (63%) | 28 of 28 |
| All at once | Nearest expiry | 633 of 853 (74%) | 633 of 1,125 (56%) | 44 of 44 |
| All at once | Newest case | 1,114 of 1,121 (99%) | 1,114 of 2,491 (45%) | 49 of 53 |
| Timed together | First in the tray | 1,164 of 1,321 (88%) | 1,164 of 1,282 (91%) | 49 of 52 |
| Timed together | Oldest case | 768 of 768 (100%) | 768 of 1,025 (75%) | 26 of 27 |
| Timed together | Nearest expiry | 629 of 757 (83%) | 629 of 941 (67%) | 34 of 34 |
| Timed together | Newest case | 1,319 of 1,323 (over 99%) | 1,319 of 2,546 (52%) | 52 of 53 |

The last column is for the first three cases on each list, moved up one at a time.

A single day can be much better or worse. On the first day of the first office, 141 of 147 picks come true, and 10 cases are missed. But in the surge, with requests all at once:

- Under "Newest case", a year in, it picks 21 of the 117 that go on to lose everything.
- Under "Oldest case", 15 months in, it picks none of the 27.
- Under "Nearest expiry", a year in, 2 of its 18 picks come true, and it misses 14.

## What the brief left open

- The running figures cover everyone who's still waiting, or was decided in the past 13 weeks. The totals at the end cover everyone who waited during the term.
- A refused case counts as closed until its appeal arrives. Then the weeks in between count too. There can be two appeals, and each needs current evidence.
- A reviewer's mistakes go one way: a quicker pace refuses more people who qualify. A delayed case gets the pace that's in force when it's reached.
- "Left wrongly refused" includes people whose appeal hasn't arrived yet.
- A desk keeps at least one trained person, and never does less than half a person's work.
- All the numbers are invented, and say nothing about any real service.

## The code

site/src/rules has the office, with no vars or views. Begin with case_file.stet, which holds most of the claims, and then office.stet. site/src/session.stet has the page's state, and site/src/views draws it. A save holds only the office's name, the week and your changes, so changing the rules changes how a saved term replays.

The page uses Stet's look, icons, data tables, dialogs, menus, tabs and tooltips. It leaves out:

- extra/sortable, since the staff at a desk are interchangeable and have no order, and a menu can say what a move costs.
- extra/undo, which keeps a copy of each step. Here the saved changes are replayed, so undo also works after a reload.
- Toasts and shortcuts, since each change shows in place and there are few commands.

The charts are drawn by hand, as this copy of Stet has no part for them.
