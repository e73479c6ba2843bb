// Cases and plans for the tests, built by hand.
import ./calendar { handover }
import ./case_file { Applicant, Case }
import ./steps { Step }
import ./term { Term }
import ./verdict { Merits, Percent }

// Its needs are income, residence, doctor and assessment, in that order.
pub fn new_case(id: Int = 0, applied: Int = 0, clarity: Percent = 99) -> Case {
  merits = Merits { is_eligible: true, clarity }
  Case(id, Applicant { name: "Ada Quill", merits, needs_specialist: false }, applied)
}

pub fn deliver(edit case: Case, need: Size, week: Int) {
  case.raise_request(need, week)
  case.receive(need, week)
}

pub fn deliver_all(edit case: Case, week: Int) {
  for need in 0..case.needs.size { deliver(edit case, need, week) }
}

// It's refused in a rush in week 6. Its income statement, the first to go, expires in week 15.
pub fn refused_case(clarity: Percent) -> Case {
  var case = new_case(applied: 1, clarity: clarity)
  deliver_all(edit case, 5)
  expect case.decide(6, :rushed)?.outcome == some(:refused)
  case
}

// The first weeks of these months in 2027.
pub const january = handover
pub const february = handover + 4
pub const march = handover + 8
pub const april = handover + 13

pub const train: List<Step> = [
  Step { week: january, adjustment: :set_timing(:together) },
  Step { week: january, adjustment: :recruit(:assessments) },
  Step { week: march, adjustment: :set_order(:nearest_expiry) },
  Step { week: march, adjustment: :recruit(:decisions) },
]

pub const newest: List<Step> = [Step { week: january, adjustment: :set_order(:newest) }]

// In the surge, its first and last steps can't be made.
pub const overreach: List<Step> = [
  Step { week: january, adjustment: :transfer(:appeals, :decisions) },
  Step { week: january, adjustment: :recruit(:assessments) },
  Step { week: january, adjustment: :recruit(:decisions) },
  Step { week: february, adjustment: :recruit(:decisions) },
  Step { week: march, adjustment: :recruit(:requests) },
]

// The clearance drive in that week, with a second look booked for each of these cases.
pub fn with_looks(ids: [Int], week: Int = january) -> Term {
  var played = Term(:clearance_drive)
  played.run_until(week)
  for id in ids { played.make(:set_look_booked(id, true)) }
  expect played.log.size == ids.size
  played
}
