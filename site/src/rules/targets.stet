// What the manager is asked to reach by the end of the term. The second and third are there so that
// the first can't be met by abandoning old cases or by refusing people.
import ./term { Term }

pub table Target  | label: Str                               | limit: Int {
  average_wait    | "An average wait of 12 weeks or less"    | 12
  longest_wait    | "No wait longer than 52 weeks"           | 52
  wrongly_refused | "At most 65 people left wrongly refused" | 65
}

// The average is rounded as it's shown, so that a figure that reads 12.0 meets the target.
pub fn Target.figure(self, term: Term) -> F64 {
  waits = term.reading(term.week()).waits
  match self {
    :average_wait => waits.rounded_average()
    :longest_wait => F64(waits.longest)
    :wrongly_refused => F64(term.totals().wrongly_refused)
  }
}

pub fn Target.is_met(self, term: Term) -> Bool { @figure(term) <= F64(@limit) }

pub fn Target.figure_text(self, term: Term) -> Text {
  @figure(term).to_fixed(if self == :average_wait { 1 } else { 0 })
}
