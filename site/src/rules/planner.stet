// Chooses when the office asks for each piece of a case's evidence.
import ./case_file { Case }
import ./evidence { Need }
import ./policy { Timing }
import ./timing { Prospect, request_weeks }
import ./trays { Trays, desk_for }

// The weeks until a fresh piece could be here. The office knows its own trays and how long the post
// usually takes, but not when anything will really come.
pub fn lead(case: Case, need: Need, trays: Trays, now: Int) -> Size {
  usual = need.kind.usual_weeks
  if need.request?.sent is some(sent) { return max(sent + usual - now, 1) }
  trays.delay(desk_for(need.kind), case, need.in_tray_since() else now) + usual
}

pub fn prospects(case: Case, trays: Trays, now: Int) -> List<Prospect> {
  case.needs.map(need => Prospect { expiry: need.expiry(), lead: lead(case, need, trays, now) })
}

// For each of the case's needs, the week in which to ask for it, or none if there's no call to.
pub fn plan(case: Case, timing: Timing, trays: Trays, now: Int) -> List<Int?> {
  var weeks = match timing {
    :at_once => case.needs.map(need => if need.is_current(now) { none } else { some(now) })
    :together => request_weeks(prospects(case, trays, now), now)
  }

  for index, need in case.needs {
    if need.request is not none { weeks[index] = none }
  }

  weeks
}
