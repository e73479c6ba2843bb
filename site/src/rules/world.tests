import ./samples { deliver_all }

// How many of a thousand people who've been refused that many times go on to appeal.
fn appeals_in_a_thousand(is_eligible: Bool, refusals: Int) -> Int {
  var count = 0
  for id in 0..1000 {
    merits = Merits { is_eligible, clarity: 0 }
    var case = Case(id, Applicant { name: "Ada Quill", merits, needs_specialist: false }, 0)
    deliver_all(edit case, 0)
    for week in 0..refusals {
      if week > 0 { case.appeal(week) }
      _ = case.decide(week, :careful)
    }

    if World { seed: 1 }.weeks_until_appeal(case) is not none { count += 1 }
  }

  count
}

test "most who qualify appeal, and few who don't, the second time as much as the first" {
  refusals = each(1, 2)
  expect 760 <= appeals_in_a_thousand(true, refusals) <= 840
  expect 110 <= appeals_in_a_thousand(false, refusals) <= 190
}

expect appeals_in_a_thousand(false, 3) == 0
