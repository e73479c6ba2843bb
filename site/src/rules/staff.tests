fn sample() -> Staff {
  Staff(Headcount { requests: 3, assessments: 4, decisions: 2, appeals: 1 })
}

fn capacities(staff: Staff) -> List<Int> { Desk.all.map(desk => staff.capacity(desk, :steady)) }

fn pass(edit staff: Staff, weeks: Int) {
  for _ in 0..weeks { staff.pass_week() }
}

expect capacities(sample()) == [42, 12, 8, 3]
expect sample().capacity(:decisions, :rushed) == 14

test "someone who's moved works at half speed for four weeks" {
  var staff = sample()
  staff.move(:requests, :decisions)
  pass(edit staff, 3)
  expect capacities(staff) == [28, 12, 10, 3]
  pass(edit staff, 1)
  expect capacities(staff) == [28, 12, 12, 3]
}

test "a move that's taken back costs nothing, even by way of another desk" {
  var staff = sample()
  staff.move(:requests, :decisions)
  staff.move(:decisions, :appeals)
  staff.move(:appeals, :requests)
  expect staff == sample()
}

test "a recruit slows the desk for sixteen weeks, and then adds to it" {
  var staff = sample()
  staff.recruit(:assessments)
  pass(edit staff, 15)
  expect staff.capacity(:assessments, :steady) == 10
  pass(edit staff, 1)
  expect staff.capacity(:assessments, :steady) == 15
}

type Step = move(Desk, Desk) | recruit(Desk) | week

test "no desk is left to recruits, and no more than three are taken on" (steps: List<Step>) {
  var staff = sample()
  for step in steps {
    match step {
      :move(from, to) => staff.move(from, to)
      :recruit(desk) => staff.recruit(desk)
      :week => staff.pass_week()
    }

    expect Desk.all.all(desk => staff.at(desk).any(person => person.is_trained()))
  }

  expect staff.people.size == 10 + min(steps.count(step => step is :recruit(_)), 3)
}
