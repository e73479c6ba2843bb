// Cases, trays, plans and terms for the tests.
import ./calendar { handover }
import ./case_file { Applicant, Case }
import ./policy { Policy }
import ./scenario { Scenario }
import ./staff { Headcount, Staff }
import ./steps { Adjustment, Step }
import ./term { Move, Term }
import ./trays { Trays }
import ./verdict { Merits, Percent }

// Its needs are income, residence, doctor and assessment, in that order.
pub fn new_case(id: Int = 0, applied: Int = 0, clarity: Percent = 99) -> Case {
  merits = Merits { is_eligible: true, clarity }
  Case(id, Applicant { name: "Ada Quill", merits, needs_specialist: false }, applied)
}

pub fn deliver(edit case: Case, need: Size, week: Int) {
  case.raise_request(need, week)
  case.receive(need, week)
}

pub fn deliver_all(edit case: Case, week: Int) {
  for need in 0..case.needs.size { deliver(edit case, need, week) }
}

// Its evidence all comes in that week, and it's decided at once, in a rush.
pub fn decided_case(week: Int, applied: Int = 0, clarity: Percent = 99) -> Case {
  var case = new_case(applied: applied, clarity: clarity)
  deliver_all(edit case, week)
  _ = case.decide(week, :rushed)
  case
}

// It's refused in a rush in week 6. Its income statement, the first to go, expires in week 15.
pub fn refused_case(clarity: Percent) -> Case {
  var case = new_case(applied: 1, clarity: clarity)
  deliver_all(edit case, 5)
  expect case.decide(6, :rushed)?.outcome == some(:refused)
  case
}

// With one person at each desk, the office gets through 14 requests and 3 assessments a week.
pub fn one_person_trays(cases: [Case], now: Int, policy: Policy = Policy {}) -> Trays {
  staff = Staff(Headcount { requests: 1, assessments: 1, decisions: 1, appeals: 1 })
  Trays(cases, staff, policy, now)
}

// The first weeks of these months in 2027.
pub const january = handover
pub const february = handover + 4
pub const march = handover + 8
pub const april = handover + 13

pub const train: List<Step> = [
  Step { week: january, adjustment: :set_timing(:together) },
  Step { week: january, adjustment: :recruit(:assessments) },
  Step { week: march, adjustment: :set_order(:nearest_expiry) },
  Step { week: march, adjustment: :recruit(:decisions) },
]

pub const newest: List<Step> = [Step { week: january, adjustment: :set_order(:newest) }]

// In the surge, its first and last steps can't be made.
pub const overreach: List<Step> = [
  Step { week: january, adjustment: :transfer(:appeals, :decisions) },
  Step { week: january, adjustment: :recruit(:assessments) },
  Step { week: january, adjustment: :recruit(:decisions) },
  Step { week: february, adjustment: :recruit(:decisions) },
  Step { week: march, adjustment: :recruit(:requests) },
]

// A generated plan. Each number chooses its step's date, from those that `dated` is given.
pub type Sketch = List<(u8, Adjustment)> where it.size <= 12

pub fn dated(sketch: Sketch, weeks: [Int]) -> List<Step> {
  sketch.map(((n, adjustment)) => Step { week: weeks[Int(n) % weeks.size], adjustment })
}

// The term after some moves on the first day, and then some weeks.
pub fn term_after(weeks: Int, moves: [Move] = [], scenario: Scenario = :paper_chase) -> Term {
  var played = Term(scenario)
  for move in moves { played.make(move) }
  played.run_until(handover + weeks)
  played
}

// The clearance drive in that week, with a second look booked for each of these cases.
pub fn with_looks(ids: [Int], week: Int = january) -> Term {
  var played = term_after(week - handover, scenario: :clearance_drive)
  for id in ids { played.make(:set_look_booked(id, true)) }
  expect played.log.size == ids.size
  played
}
