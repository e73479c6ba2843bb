import ./samples { deliver, deliver_all, new_case, one_person_trays }

// A complete case, whose income statement came in one week and whose last piece came in another.
fn ready_case(id: Int, applied: Int, income: Int, last: Int) -> Case {
  var case = new_case(id, applied)
  deliver(edit case, 0, income)
  for need in 1..4 { deliver(edit case, need, last) }
  case
}

// Each order of work puts these in a different order.
fn four_cases() -> List<Case> {
  [
    ready_case(0, applied: 1, income: 15, last: 19),
    ready_case(1, applied: 2, income: 16, last: 16),
    ready_case(2, applied: 3, income: 12, last: 18),
    ready_case(3, applied: 4, income: 17, last: 17),
  ]
}

fn trays_of(cases: [Case], order: Order) -> Trays {
  one_person_trays(cases, 20, Policy { order, pace: :careful })
}

fn queue(trays: Trays, desk: Desk) -> List<Int> { trays.at(desk).tasks.map(task => Int(task.case)) }

expect queue(trays_of(four_cases(), :first_in), :decisions) == [1, 3, 2, 0]
expect queue(trays_of(four_cases(), :longest_wait), :decisions) == [0, 1, 2, 3]
expect queue(trays_of(four_cases(), :nearest_expiry), :decisions) == [2, 0, 1, 3]
expect queue(trays_of(four_cases(), :newest), :decisions) == [3, 2, 1, 0]

test "a case that's moved up goes first in any order" {
  var cases = four_cases()
  cases[1].set_moved_up(true)
  expect queue(trays_of(cases, each(Order.all)), :decisions)[0] == 1
}

test "with room for three a week, the fourth case waits a week" {
  cases = four_cases()
  trays = trays_of(cases, :longest_wait)
  expect cases.map(case => trays.delay(:decisions, case, 0)) == [0, 0, 0, 1]
  expect trays.at(:decisions).this_week().size == 3
  expect trays.at(:decisions).weeks_of_work() == 2
}

test "each task goes to its own desk, and one that's been sent goes to none" {
  var asking = new_case(0)
  for need in 0..4 { asking.raise_request(need, 20) }
  asking.send_request(1, 20)

  var appealing = new_case(1, clarity: 0)
  deliver_all(edit appealing, 15)
  _ = appealing.decide(15, :steady)
  appealing.appeal(19)

  trays = trays_of([asking, appealing], :first_in)
  expect Desk.all.map(desk => queue(trays, desk)) == [[0, 0], [0], [], [1]]
}
