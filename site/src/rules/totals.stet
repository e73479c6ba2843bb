// The figures that sum up a whole term.
import ./report { Report }

pub table Total   | label: Str {
  years_waited    | "Years waited, in all"
  repeats         | "Repeated requests"
  overturned      | "Decisions overturned"
  wrongly_refused | "Left wrongly refused"
  longest_wait    | "Term's longest wait"
}

pub fn Total.of(self, totals: Report) -> Int {
  match self {
    :years_waited => (totals.waits.total + 26) / 52
    :repeats => totals.repeats
    :overturned => totals.overturned
    :wrongly_refused => totals.wrongly_refused
    :longest_wait => totals.waits.longest
  }
}

pub fn Total.text_for(self, totals: Report) -> Text {
  figure = @of(totals)
  if self == :longest_wait { figure.with_noun("week", "weeks") } else { figure.with_commas() }
}
