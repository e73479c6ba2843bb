import ./calendar { handover }
import ./policy { Policy }
import ./samples { deliver, new_case }
import ./scenario { Scenario }
import ./staff { Headcount, Staff }
import ./term { Term }
import ./world { World }

const now = 20

// The last case holds an income statement until week 22, a proof of residence until 24 and a
// doctor's report until 26. It waits for an assessment behind the others, at three a week.
fn waiting_behind(others: Int) -> List<Case> {
  var cases = List.filled_by(others + 1, id => new_case(id))
  for edit case in cases { case.raise_request(3, 0) }
  deliver(edit cases[others], 0, 12)
  deliver(edit cases[others], 1, 6)
  deliver(edit cases[others], 2, 8)
  cases
}

fn trays_for(cases: [Case]) -> Trays {
  staff = Staff(Headcount { requests: 1, assessments: 1, decisions: 1, appeals: 1 })
  Trays(cases, staff, Policy {}, now)
}

test "a case that's next in line loses nothing" {
  cases = waiting_behind(2)
  expect foresee(cases[2], :at_once, trays_for(cases), now)
    == Outlook { decision_week: 21, held: 3, lost: [] }
  expect warnings(cases, :at_once, trays_for(cases), now).is_empty()
}

test "one week more in the tray sets off one expiry after another" {
  cases = waiting_behind(3)
  outlook = foresee(cases[3], :at_once, trays_for(cases), now)
  expect outlook == Outlook { decision_week: 32, held: 3, lost: [:income, :residence, :doctor] }

  [warning] = warnings(cases, :at_once, trays_for(cases), now) else panic("there's one warning")
  expect (warning.id, warning.first_expiry, warning.pieces_saved()) == (3, 22, 3)
}

test "timed requests stop at the first expiry" {
  cases = waiting_behind(3)
  expect foresee(cases[3], :together, trays_for(cases), now).lost == [:income]
}

test "a case that's moved up stays on the list" {
  var cases = waiting_behind(3)
  cases[3].set_moved_up(true)
  expect warnings(cases, :at_once, trays_for(cases), now).map(warning => warning.id) == [3]
}

fn warnings_in(term: Term) -> List<Warning> {
  warnings(term.office.cases, term.office.policy.timing, term.office.trays(), term.week())
}

// How many of the pieces that a case held earlier had expired by the time it was next decided.
fn pieces_lost(earlier: Case, later: Case) -> Int {
  decided = later.decisions.get(earlier.decisions.size)?.week else Int.max_value()
  earlier.needs.count(need => need.is_current(handover) and (need.expiry() else 0) <= decided)
}

test "nine in ten of the cases picked out do lose everything, and nine in ten that do are picked out" {
  start = Term(:paper_chase)
  var term = copy start
  term.run_until(handover + 40)
  var doomed = Set<Int>()
  for case in start.office.cases {
    held = case.needs.count(need => need.is_current(handover))
    is_soon = case.next_expiry(handover) is some(expiry) and expiry <= handover + warning_weeks
    is_all_lost = pieces_lost(case, term.office.cases[case.id]) == held
    if case.is_open() and held >= 2 and is_soon and is_all_lost { doomed.add(case.id) }
  }

  picked = warnings_in(start)
  right = picked.count(warning => doomed.has(warning.id))
  expect right > 100 and right * 10 >= picked.size * 9 and right * 10 >= doomed.size * 9
}

// The office can't know this in advance.
fn is_held_up_in_post(case: Case) -> Bool {
  world = World { seed: Scenario.paper_chase.seed }
  case.needs.any(
    need => need.request is not none
      and world.delivery_weeks(case.id, need.kind, need.deliveries.size) > need.kind.usual_weeks
  )
}

test "if the post is on time, moving up a case saves the evidence that the warning says it would" {
  start = Term(:paper_chase)
  savable = warnings_in(start).filter(
    warning => warning.moved_up.lost.is_empty()
      and not is_held_up_in_post(start.office.cases[warning.id])
  )
  expect savable.size > 10
  for warning in savable {
    var term = copy start
    term.make(:set_moved_up(warning.id, true))
    term.run_until(handover + 13)
    expect pieces_lost(start.office.cases[warning.id], term.office.cases[warning.id]) == 0
  }
}
