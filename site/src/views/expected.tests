// Works out what the page should say from the cases themselves.
import ../rules/case_file { Case }
import ../rules/term { Term }

// The five figures, counted the slow way and without rules/report.
pub fn expected_figures(played: Term) -> List<Text> {
  now = played.week()
  var waits = List<Int>(), open = 0, repeats = 0, overturned = 0
  for case in played.office.cases {
    repeats += repeat_weeks(case).count(week => week > now - 13)
    if case.decisions.size == case.appeals.size {
      open += 1
      waits.push(now - case.applied)
      continue
    }

    last = case.decisions[case.decisions.size - 1]
    if last.week < now - 13 { continue }
    waits.push(last.week - case.applied)
    if case.decisions.size > 1 and last.outcome == :awarded { overturned += 1 }
  }

  tenths = (waits.sum() * 20 + waits.size) / (waits.size * 2)
  ["{tenths / 10}.{tenths % 10}"]
    + [waits.max() else 0, open, repeats, overturned].map(n => n.with_commas())
}

// The weeks in which the case was asked for something that it had given before.
pub fn repeat_weeks(case: Case) -> List<Int> {
  var weeks = List<Int>()
  for need in case.needs {
    var asked = need.deliveries.map(delivery => delivery.raised)
    if need.request is some(request) { asked.push(request.raised) }
    if not asked.is_empty() { weeks.extend(asked[1..]) }
  }

  weeks
}
