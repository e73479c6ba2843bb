// Cases for the tests, built by hand.
import ./case_file { Applicant, Case }
import ./verdict { Merits, Percent }

// Its needs are income, residence, doctor and assessment, in that order.
pub fn new_case(id: Int = 0, applied: Int = 0, clarity: Percent = 99) -> Case {
  merits = Merits { is_eligible: true, clarity }
  Case(id, Applicant { name: "Ada Quill", merits, needs_specialist: false }, applied)
}

pub fn deliver(edit case: Case, need: Size, week: Int) {
  case.raise_request(need, week)
  case.receive(need, week)
}

pub fn deliver_all(edit case: Case, week: Int) {
  for need in 0..case.needs.size { deliver(edit case, need, week) }
}
