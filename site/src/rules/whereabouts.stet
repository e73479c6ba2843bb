// Where each open case is held up, and what it has been through.
import ./case_file { Case }
import ./report { repeats_in }
import ./staff { Desk }
import ./trays { Trays, desk_for }

pub table Station | label: Str    | desk: Desk? {
  requests        | "Requests"    | :requests
  assessments     | "Assessments" | :assessments
  post            | "In the post" | none
  decisions       | "Decisions"   | :decisions
  appeals         | "Appeals"     | :appeals
}

pub table Mark | label: Str {
  fresh        | "First time round"
  repeated     | "Asked again"
  on_appeal    | "On appeal"
  warned       | "About to need everything again"
}

pub data Spot { id: Int, station: Station, mark: Mark }

// A case can be in two trays at once, and is then placed at the one that will keep it longer.
pub fn station_of(case: Case, trays: Trays, now: Int) -> Station {
  if case.is_ready(now) {
    return if case.is_on_appeal() { :appeals } else { :decisions }
  }

  slowest = case.needs
      .filter(need => need.in_tray_since() is not none)
      .max_by(need => trays.delay(desk_for(need.kind), case, need.in_tray_since() else now))
    else return :post
  if slowest.kind == :assessment { :assessments } else { :requests }
}

fn mark_of(case: Case, is_warned: Bool) -> Mark {
  if is_warned { return :warned }
  if case.is_on_appeal() { return :on_appeal }
  if repeats_in(case) > 0 { :repeated } else { :fresh }
}

pub fn spots(cases: [Case], warnings: [Int], trays: Trays, now: Int) -> List<Spot> {
  warned = Set.of(warnings)
  var found = List<Spot>()
  for case in cases {
    if not case.is_open() { continue }
    found.push(Spot {
      id: case.id,
      station: station_of(case, trays, now),
      mark: mark_of(case, warned.has(case.id)),
    })
  }

  found
}
