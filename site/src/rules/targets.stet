// What the manager is asked to reach by the end of the term. The second and third are there so that
// the first can't be met by abandoning old cases or by refusing people.
import ./measures { Measure }
import ./report { Reports }

pub table Target  | label: Str                               | measure: Measure | limit: Int {
  average_wait    | "An average wait of 12 weeks or less"    | :average_wait    | 12
  longest_wait    | "No wait longer than 52 weeks"           | :longest_wait    | 52
  wrongly_refused | "At most 65 people left wrongly refused" | :wrongly_refused | 65
}

pub fn Target.is_met(self, reports: Reports) -> Bool { @measure.of(reports) <= F64(@limit) }
