// The figures that sum up a whole term.
import ./report { Report }

pub table Total   | label: Str {
  years_waited    | "Years waited, in all"
  repeats         | "Repeated requests"
  overturned      | "Decisions overturned"
  wrongly_refused | "Left wrongly refused"
}

pub fn Total.of(self, totals: Report) -> Int {
  match self {
    :years_waited => (totals.waits.total + 26) / 52
    :repeats => totals.repeats
    :overturned => totals.overturned
    :wrongly_refused => totals.wrongly_refused
  }
}
