// Foresees what will become of each open case if the manager changes nothing, and warns of the
// cases that are about to need their evidence all over again.
import ./case_file { Case }
import ./evidence { Kind, Need }
import ./policy { Timing }
import ./requests
import ./steps { make_due }
import ./term { Term }
import ./timing { first_week_together }
import ./trays { Trays }

// A case gets a warning once its first expiry is this close.
pub const warning_weeks = 6

// A forecast looks far enough ahead to see everything that's on file expire.
pub const forecast_weeks = 26

claim every kind: Kind { kind.life <= forecast_weeks }

pub data Outlook {
  // It's none if the decision is further off than the forecast looks.
  decision_week: Int?,
  // How many pieces are current now.
  held: Int,
  // Those of them that will expire before the decision, the soonest first.
  lost: List<Kind>,
}

pub fn Outlook.loses_everything(self) -> Bool { @held >= 2 and @lost.size == @held }

// `later` has the cases as they're expected to stand at the end of the forecast.
pub type Forecast { now: Int, later: List<Case> }

// Much of what holds a case up isn't in a tray yet: new applications, and other people's expiries.
// So the forecast runs a copy of the whole office, and makes the booked steps there.
pub fn Forecast.new(played: Term) -> Forecast {
  var office = played.office.rehearsal()
  for _ in 0..forecast_weeks {
    _ = make_due(played.booked, office.week, edit office.staff, edit office.policy)
    office.pass_week(played.scenario.demand(office.week))
  }

  Forecast { now: played.week(), later: office.cases }
}

pub fn Forecast.outlook(self, case: Case) -> Outlook {
  decision_week = @later[case.id].decisions.get(case.decisions.size)?.week
  held = on_file(case, @now)
  lost = held.filter(need => decision_week is not some(week) or not need.is_current(week))
  Outlook { decision_week, held: held.size, lost: lost.map(need => need.kind) }
}

// The pieces that are current, the first to expire first.
fn on_file(case: Case, now: Int) -> List<Need> {
  case.needs.filter(need => need.is_current(now)).sorted_by(need => need.expiry() else now)
}

// The cases that are about to need everything again.
pub fn warnings(cases: [Case], forecast: Forecast) -> List<Int> {
  cases.filter(case => is_at_risk(case, forecast)).map(case => case.id)
}

fn is_at_risk(case: Case, forecast: Forecast) -> Bool {
  case.is_open()
    and case.next_expiry(forecast.now) is some(expiry)
    and expiry <= forecast.now + warning_weeks
    and forecast.outlook(case).loses_everything()
}

// A case on the watch list, with what it's heading for once it's moved up. It has no first
// expiry if nothing on file is current.
pub data Watched { id: Int, first_expiry: Int?, moved_up: Outlook }

pub fn Watched.pieces_kept(self) -> Int { @moved_up.held - @moved_up.lost.size }

// The page's first list has the cases with warnings, and every one that's moved up, so that the
// move can be taken back. Those with the most to keep come first, and those with nothing current
// come last.
pub fn watch_list(
  cases: [Case],
  forecast: Forecast,
  timing: Timing,
  trays: Trays,
) -> List<Watched> {
  // Nobody goes ahead of the others unseen.
  claim every case in cases {
    if case.is_moved_up { result.any(watched => watched.id == case.id) }
  }

  found = cases.filter_map(case => watch(case, forecast, timing, trays))
  found.sorted_by(
    watched => (-watched.pieces_kept(), watched.first_expiry else Int.max_value(), watched.id)
  )
}

fn watch(case: Case, forecast: Forecast, timing: Timing, trays: Trays) -> Watched? {
  first_expiry = case.next_expiry(forecast.now)
  if case.is_moved_up {
    return Watched { id: case.id, first_expiry, moved_up: forecast.outlook(case) }
  }

  if not is_at_risk(case, forecast) { return none }
  var supposed = copy case
  supposed.set_moved_up(true)
  Watched { id: case.id, first_expiry, moved_up: estimate(supposed, timing, trays, forecast.now) }
}

// Running the office again for each case that might be moved up would take too long. This goes by
// the trays as they stand, which is only close for a case that little can get ahead of.
fn estimate(case: Case, timing: Timing, trays: Trays, now: Int) -> Outlook {
  var ready = first_week_together(requests.prospects(case, trays, now), now)
  var decision_week = trays.decision_week(case, ready)
  var lost = List<Kind>()
  held = on_file(case, now)

  // Each expiry can put the decision back far enough for the next piece to expire too.
  for need in held {
    expiry = need.expiry() else panic("a piece that's current has been delivered")
    if expiry > decision_week { break }
    lost.push(need.kind)
    is_provided_for = need.request is not none or timing == :together and expiry <= ready
    if is_provided_for { continue }
    ready = max(ready, expiry + requests.lead(case, need, trays, now))
    decision_week = trays.decision_week(case, ready)
  }

  Outlook { decision_week, held: held.size, lost }
}
