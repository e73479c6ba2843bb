// Chooses when the office asks for each piece of a case's evidence.
import ./case_file { Case, carries_on }
import ./evidence { Need, Request }
import ./policy { Timing }
import ./timing { Prospect, first_week_together, request_weeks }
import ./trays { Trays, desk_for }

// What's still ahead of a piece: its turn in the tray, unless it has been sent, and then the post.
// One that's overdue is expected next week.
spec fn weeks_to_come(case: Case, need: Need, trays: Trays, now: Int) -> Int {
  desk = desk_for(need.kind)
  request = need.request else Request { raised: now }
  match request.sent {
    some(sent) => max(need.kind.usual_weeks - (now - sent), 1)
    none => trays.tasks_ahead(desk, case, request.raised) / trays.at(desk).capacity
      + need.kind.usual_weeks
  }
}

// The weeks until a fresh piece could be here. The office knows its own trays and how long the post
// usually takes, but not when anything will really come.
pub fn lead(case: Case, need: Need, trays: Trays, now: Int) -> Size {
  claim result == weeks_to_come(case, need, trays, now)

  usual = need.kind.usual_weeks
  if need.request?.sent is some(sent) { return max(sent + usual - now, 1) }
  trays.delay(desk_for(need.kind), case, need.in_tray_since() else now) + usual
}

pub fn prospects(case: Case, trays: Trays, now: Int) -> List<Prospect> {
  claim result.size == case.needs.size
  claim every i, need in case.needs {
    result[i].expiry == need.expiry() and result[i].lead == weeks_to_come(case, need, trays, now)
  }

  case.needs.map(need => Prospect { expiry: need.expiry(), lead: lead(case, need, trays, now) })
}

// For each of the case's needs, the week in which to ask for it, or none if there's no call to.
pub fn schedule(case: Case, timing: Timing, trays: Trays, now: Int) -> List<Int?> {
  claim result.size == case.needs.size

  // All at once, whatever is missing or expired is asked for now, unless it's on its way.
  claim if timing == :at_once {
    every i, need in case.needs {
      result[i] == if need.request is none and not need.is_current(now) { some(now) } else { none }
    }
  }

  // A timed request is due, after its turn in the tray and the post, in the first week in which all
  // the evidence could be current. Nothing is left out unless it's on its way or will still be
  // good.
  claim if timing == :together {
    together = first_week_together(prospects(case, trays, now), now)
    every i, need in case.needs {
      is_covered = need.request is not none or need.expiry() is some(expiry) and together < expiry
      match result[i] {
        some(week) => not is_covered
          and week >= now
          and week + weeks_to_come(case, need, trays, now) == together
        none => is_covered
      }
    }
  }

  var weeks = match timing {
    :at_once => case.needs.map(need => if need.is_current(now) { none } else { some(now) })
    :together => request_weeks(prospects(case, trays, now), now)
  }

  for index, need in case.needs {
    if need.request is not none { weeks[index] = none }
  }

  weeks
}

// Whether the case has gained the requests that were scheduled for now, and no others.
pub spec fn follows_schedule(before: Case, after: Case, scheduled: [Int?], now: Int) -> Bool {
  after.needs.size == before.needs.size == scheduled.size and every i, need in before.needs {
    raised = some(Request { raised: now })
    after.needs[i].request == if scheduled[i] == some(now) { raised } else { need.request }
  }
}

pub fn raise_due(edit case: Case, timing: Timing, trays: Trays, now: Int) {
  require case.is_open()
  claim if schedule(old case, timing, trays, now) returns scheduled {
    follows_schedule(old case, case, scheduled, now)
  }

  claim carries_on(old case, case)
  claim case.decisions == old case.decisions and case.appeals == old case.appeals
  claim every i, need in old case.needs { case.needs[i].deliveries == need.deliveries }

  for need, week in schedule(case, timing, trays, now) {
    if week == some(now) { case.raise_request(need, now) }
  }
}
