// Foresees what will become of an open case if the trays stay as they are, and picks out the cases
// that are about to need their evidence all over again.
import ./case_file { Case }
import ./evidence { Kind }
import ./planner
import ./policy { Timing }
import ./timing { first_week_together }
import ./trays { Trays }

// A case is picked out once its first expiry is this close.
pub const warning_weeks = 6

pub data Outlook {
  decision_week: Int,
  // How many pieces are current now.
  held: Int,
  // Those of them that will expire before the decision, the soonest first.
  lost: List<Kind>,
}

pub fn foresee(case: Case, timing: Timing, trays: Trays, now: Int) -> Outlook {
  var ready = first_week_together(planner.prospects(case, trays, now), now)
  var decision_week = trays.decision_week(case, ready)
  var lost = List<Kind>()
  held = case.needs.filter(need => need.is_current(now)).sorted_by(need => need.expiry() else now)

  // Each expiry can put the decision back far enough for the next piece to expire too.
  for need in held {
    expiry = need.expiry() else panic("a piece that's current has been delivered")
    if expiry > decision_week { break }
    lost.push(need.kind)
    is_provided_for = need.request is not none or timing == :together and expiry <= ready
    if is_provided_for { continue }
    ready = max(ready, expiry + planner.lead(case, need, trays, now))
    decision_week = trays.decision_week(case, ready)
  }

  Outlook { decision_week, held: held.size, lost }
}

pub fn Outlook.loses_everything(self) -> Bool { @held >= 2 and @lost.size == @held }

// A case that's been picked out, with what it's heading for if it's left in its place in the trays,
// and if it's moved up.
pub data Warning { id: Int, first_expiry: Int, in_place: Outlook, moved_up: Outlook }

pub fn Warning.pieces_saved(self) -> Int { @in_place.lost.size - @moved_up.lost.size }

// A case that has been moved up stays on the list, so that the move can be taken back. Those with
// the most to save come first.
pub fn warnings(cases: [Case], timing: Timing, trays: Trays, now: Int) -> List<Warning> {
  found = cases.filter_map(case => warning_for(case, timing, trays, now))
  found.sorted_by(warning => (-warning.pieces_saved(), warning.first_expiry, warning.id))
}

fn warning_for(case: Case, timing: Timing, trays: Trays, now: Int) -> Warning? {
  if not case.is_open() { return none }
  first_expiry = try case.next_expiry(now)
  if first_expiry > now + warning_weeks { return none }

  var supposed = copy case
  supposed.set_moved_up(false)
  in_place = foresee(supposed, timing, trays, now)
  if not in_place.loses_everything() { return none }
  supposed.set_moved_up(true)
  Warning { id: case.id, first_expiry, in_place, moved_up: foresee(supposed, timing, trays, now) }
}
