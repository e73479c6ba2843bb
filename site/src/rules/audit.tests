// Audits an office week by week, the slow way. It reads only the cases' records, and uses none of
// the office's own code for trays, expiry or the post.
import ./case_file { Case, Decision }
import ./evidence { Need }
import ./office { Office }
import ./policy { Order, Policy, Timing }
import ./staff { Desk, Headcount, Staff }
import ./verdict { Pace }
import ./world { World }

// Every desk falls behind at times.
const headcount = Headcount { requests: 2, assessments: 2, decisions: 1, appeals: 1 }
const demand = 7

// A job with no need is to decide the case.
data Job { case: Int, need: Int?, desk: Desk, since: Int }

fn is_open(case: Case) -> Bool { case.decisions.size == case.appeals.size }

// When each of the pieces that count in that week will stop counting.
fn expiries(case: Case, week: Int) -> List<Int> {
  case.needs
    .filter_map(need => (try need.deliveries.last()).received + need.kind.life)
    .filter(expiry => expiry > week)
}

fn is_complete(case: Case, week: Int) -> Bool { expiries(case, week).size == case.needs.size }

fn jobs_for(case: Case, week: Int) -> List<Job> {
  var jobs = List<Job>()
  for index, need in case.needs {
    if need.request is some(request) and request.sent is none {
      desk: Desk = if need.kind == :assessment { :assessments } else { :requests }
      jobs.push(Job { case: case.id, need: index, desk, since: request.raised })
    }
  }

  if is_complete(case, week) {
    added = case.needs.flat_map(need => need.deliveries.map(delivery => delivery.received))
    desk: Desk = if case.appeals.is_empty() { :decisions } else { :appeals }
    jobs.push(Job { case: case.id, need: none, desk, since: (added + case.appeals).max() else 0 })
  }

  jobs
}

// The lowest goes first.
fn turn_of(job: Job, office: Office) -> (Bool, Int, Int) {
  case = office.cases[job.case]
  place = match office.policy.order {
    :first_in => job.since
    :longest_wait => case.applied - office.week
    :nearest_expiry => expiries(case, office.week).min() else office.week + 1000
    :newest => office.week - case.applied
  }

  (not case.is_moved_up, place, case.id)
}

// The cases and needs that the desks have room for this week.
fn jobs_due(office: Office) -> List<(Int, Int?)> {
  waiting = office.cases.filter(is_open).flat_map(case => jobs_for(case, office.week))
  var due = List<(Int, Int?)>()
  for desk in Desk.all {
    var tray = waiting.filter(job => job.desk == desk).sorted_by(job => turn_of(job, office))
    tray.truncate(office.staff.capacity(desk, office.policy.pace))
    due += tray.map(job => (job.case, job.need))
  }

  due
}

fn audit_need(
  world: World,
  id: Int,
  week: Int,
  is_sent: Bool,
  is_decided: Bool,
  before: Need,
  after: Need,
) {
  sent = if is_sent { some(week) } else { before.request?.sent }
  takes = world.delivery_weeks(id, before.kind, before.deliveries.size)
  if sent == some(week + 1 - takes) {
    expect after.deliveries.map(delivery => delivery.received)
      == before.deliveries.map(delivery => delivery.received) + [week + 1]
    return
  }

  expect after.deliveries == before.deliveries and after.request?.sent == sent
  if is_decided and sent is none {
    expect after.request is none
  } else if before.request is some(request) {
    expect after.request?.raised == request.raised
  }
}

fn audit_case(world: World, office: Office, due: [(Int, Int?)], before: Case, after: Case) {
  week = office.week
  expect after.applied == before.applied
  is_decided = due.has((before.id, none))
  for index, need in before.needs {
    is_sent = due.has((before.id, index))
    audit_need(world, before.id, week, is_sent, is_decided, need, after.needs[index])
  }

  // A careful review misses five in a hundred of those who qualify.
  has_look = office.booked_looks.any(id => id == before.id)
  merits = before.applicant.merits
  is_overturned = has_look and merits.is_eligible and merits.clarity >= 5
  expect after.looked_again == if has_look { some(week) } else { before.looked_again }

  if is_overturned {
    expect after.decisions
      == before.decisions + [Decision { week, review: :second_look, outcome: :awarded }]
  } else if is_decided {
    made = after.decisions[before.decisions.size]
    expect made.week == week and not is_open(after) and not after.is_moved_up
    if before.decisions.is_empty() { expect made.review == :first(office.policy.pace) }
  } else {
    expect after.decisions == before.decisions and after.is_moved_up == before.is_moved_up
  }

  is_appealed = not is_overturned
    and world.weeks_until_appeal(before) is some(weeks)
    and before.decisions[before.decisions.size - 1].week + weeks == week + 1
  expect after.appeals == if is_appealed { before.appeals + [week + 1] } else { before.appeals }
}

fn pass_audited_week(edit office: Office, world: World) {
  before = copy office
  due = jobs_due(before)
  office.pass_week(demand)
  now = before.week + 1
  expect office.booked_looks.is_empty()
  for case in before.cases { audit_case(world, before, due, case, office.cases[case.id]) }
  expect office.cases[before.cases.size..].map(case => case.applied)
    == List.filled(world.arrivals(now, demand), now)

  for case in office.cases {
    // Nobody is forgotten: a case that can't be decided yet has something on its way.
    if is_open(case) and not is_complete(case, now) {
      expect case.needs.any(need => need.request is not none)
    }

    // Nobody is asked for anything once their case is closed.
    if not is_open(case) {
      expect case.needs.all(need => need.request?.raised != some(now))
    }
  }
}

test "every set of instructions is carried out, and no case, letter or appeal goes astray" {
  set_time_limit(120s)
  world = World { seed: 5 }
  policy = Policy { timing: each(Timing.all), order: each(Order.all), pace: each(Pace.all) }
  var office = Office(world, Staff(headcount), policy)
  for _ in 0..52 { pass_audited_week(edit office, world) }
  expect office.cases.any(case => not case.appeals.is_empty())
}

// Asks for a look at every nth case, and checks that just the first three that may have one do.
fn book_looks(edit office: Office, nth: Int) {
  var expected = List<Size>()
  for id in 0..office.cases.size by nth {
    case = office.cases[id]
    is_refused = case.decisions.map(decision => decision.outcome) == [:refused]
    is_untried = case.appeals.is_empty() and case.looked_again is none
    if is_refused and is_untried and is_complete(case, office.week) and expected.size < 3 {
      expected.push(id)
    }

    office.set_look_booked(id, true)
  }

  expect office.booked_looks == expected
}

test "with looks every week, each is careful, takes no desk's time, and stops no other appeal" {
  set_time_limit(120s)
  world = World { seed: 5 }
  policy = Policy { timing: each(Timing.all), order: :nearest_expiry, pace: each(Pace.all) }
  var office = Office(world, Staff(headcount), policy)
  for week in 0..78 {
    book_looks(edit office, 1 + week % 3)
    pass_audited_week(edit office, world)
  }

  looked_at = office.cases.filter(case => case.looked_again is not none)
  expect looked_at.any(case => not case.appeals.is_empty())
  expect looked_at.any(case => case.is_awarded_on_second_look()) == (policy.pace != :careful)
}

type Change = instruct(Policy) | transfer(Desk, Desk) | recruit(Desk) | move_up(u8, Bool) | look(u8)
type Changes = List<Change> where it.size <= 12

test "the audit passes whatever the manager changes along the way" (seed: Int, changes: Changes) {
  set_time_limit(120s)
  world = World { seed }
  var office = Office(world, Staff(headcount), Policy { pace: :rushed })
  for _ in 0..24 { office.pass_week(demand) }
  for change in changes {
    match change {
      :instruct(policy) => office.policy = policy
      :transfer(from, to) => office.staff.move(from, to)
      :recruit(desk) => office.staff.recruit(desk)
      :look(n) => book_looks(edit office, 1 + Int(n) % 3)

      // It takes every third case, so that some of them are sure to be open.
      :move_up(first, is_moved_up) => for id in Int(first) % 3..office.cases.size by 3 {
        office.set_moved_up(id, is_moved_up)
      }
    }

    for _ in 0..2 { pass_audited_week(edit office, world) }
  }
}
