import ./policy { Order, Timing }
import ./staff { Headcount }
import ./verdict { Outcome, Pace }

// It's short of assessors, so evidence expires while cases wait for them.
const short_handed = Headcount { requests: 2, assessments: 2, decisions: 2, appeals: 1 }
const ample = Headcount { requests: 20, assessments: 20, decisions: 20, appeals: 20 }

// People apply for half a year, and the office then has the rest of the time to catch up.
fn run(headcount: Headcount, policy: Policy, weeks: Int, seed: Int = 1) -> Office {
  var office = Office(World { seed }, Staff(headcount), policy)
  for week in 0..weeks {
    office.pass_week(if week < 26 { 9 } else { -3 })
  }

  office
}

fn repeats(office: Office) -> Int {
  office.cases.sum(case => case.needs.sum(need => max(need.deliveries.size - 1, 0)))
}

fn outcomes(office: Office) -> List<List<Outcome>> {
  office.cases.map(case => case.decisions.map(decision => decision.outcome))
}

test "everyone gets the same decisions, however much of their evidence the office lets expire" {
  policy = Policy { timing: each(Timing.all), order: each(Order.all) }
  slow = run(short_handed, policy, 200)
  quick = run(ample, Policy { timing: :together }, 200)
  if policy.timing == :at_once { expect repeats(slow) > repeats(quick) }
  expect slow.cases.all(case => not case.is_open())
  expect outcomes(slow) == outcomes(quick)
}

test "moving cases up changes nobody's decisions, at any pace" {
  policy = Policy { pace: each(Pace.all) }
  var hurried = Office(World { seed: 1 }, Staff(short_handed), policy)
  for week in 0..200 {
    for id in 0..hurried.cases.size by 2 { hurried.set_moved_up(id, true) }
    hurried.pass_week(if week < 26 { 9 } else { -3 })
  }

  expect hurried.cases.all(case => case.decisions[0].review == :first(policy.pace))
  expect outcomes(hurried) == outcomes(run(ample, policy, 200))
}

test "timing the requests saves most of the repeats" {
  at_once = run(short_handed, Policy {}, 120)
  timed = run(short_handed, Policy { timing: :together }, 120)
  expect repeats(timed) * 2 < repeats(at_once)
}

test "the order of work changes how much work there is" {
  first_in = run(short_handed, Policy {}, 120)
  by_expiry = run(short_handed, Policy { order: :nearest_expiry }, 120)
  expect repeats(by_expiry) < repeats(first_in)
}

test "rushed decisions come back as appeals" {
  careful = run(ample, Policy { pace: :careful }, 120)
  rushed = run(ample, Policy { pace: :rushed }, 120)
  expect rushed.cases.sum(case => case.appeals.size)
    > 3 * careful.cases.sum(case => case.appeals.size)
}

test "at every pace, four in five wrong refusals come back, within three to seven weeks" {
  var office = Office(World { seed: 3 }, Staff(ample), Policy { pace: each(Pace.all) })
  for week in 0..110 {
    office.pass_week(if week < 80 { 45 } else { -3 })
  }

  refused = office.cases.filter(
    case => case.applicant.merits.is_eligible and case.decisions.first()?.outcome == some(:refused)
  )
  gaps = refused.filter_map(case => (try case.appeals.first()) - case.decisions[0].week)
  expect refused.size > 100 and 75 <= gaps.size * 100 / refused.size < 85
  expect gaps.min() == 3 and gaps.max() == 7
}

test "with no queues, a timed case asks for the doctor first and the assessment last" {
  office = run(ample, Policy { timing: :together }, 20)
  case = office.cases.first_where(case => not case.applicant.needs_specialist) else panic("none")
  expect case.needs.map(need => need.deliveries[0].raised - case.applied) == [4, 4, 0, 5]
}

// This is once the tray is the slower of the two. While it's growing, the report comes early.
test "behind a long tray, the doctor's report is timed for the very week of the assessment" {
  var timed = 0
  for case in run(short_handed, Policy { timing: :together }, 120).cases {
    if case.applicant.needs_specialist { continue }
    (report, assessment) = (case.needs[2].deliveries[0], case.needs[3].deliveries[0])
    if report.raised <= assessment.raised { continue }
    expect report.raised + 6 == assessment.received
    timed += 1
  }

  expect timed > 50
}

test "each week's decisions are dated that week, and fit the desks' capacity" {
  var office = Office(World { seed: 2 }, Staff(short_handed), Policy { pace: :careful })
  for week in 0..60 {
    before = office.cases.sum(case => case.decisions.size)
    office.pass_week(9)
    made = office.cases.flat_map(case => case.decisions)
    this_week = made.filter(decision => decision.week == week)
    expect made.size - before == this_week.size
    expect this_week.count(decision => decision.review is :first(_)) <= 6
    expect this_week.count(decision => decision.review is not :first(_)) <= 3
  }
}

test "in a rehearsal, evidence takes its usual time, or comes next week if it's overdue" {
  real = run(short_handed, Policy { timing: each(Timing.all) }, 30)
  var rehearsal = real.rehearsal(), delivered = 0
  for _ in 0..26 {
    before = copy rehearsal
    rehearsal.pass_week(9)
    for case in before.cases {
      for index, need in case.needs {
        sent = need.request?.sent else continue
        has_come = rehearsal.cases[case.id].needs[index].deliveries.size > need.deliveries.size
        expect has_come == (sent + need.kind.usual_weeks <= rehearsal.week)
        if has_come { delivered += 1 }
      }
    }
  }

  expect delivered > 100
}
