import ./samples { deliver, new_case, one_person_trays }

const now = 20
const income = 0
const doctor = 2
const assessment = 3

// Other people's requests for one piece.
fn queue_of(size: Int, need: Size) -> Trays {
  var others = List.filled_by(size, id => new_case(id))
  for edit other in others { other.raise_request(need, now - 5) }
  one_person_trays(others, now)
}

fn weeks_from_now(case: Case, trays: Trays) -> List<Int?> {
  schedule(case, :together, trays, now).map(week => week.map(scheduled => scheduled - now))
}

test "a long tray brings its own piece forward, and puts the others back" {
  case = new_case(99, applied: now)
  expect weeks_from_now(case, queue_of(0, income)) == [4, 4, 0, 5]
  expect weeks_from_now(case, queue_of(27, income)) == [4, 4, 0, 6]
  expect weeks_from_now(case, queue_of(28, income)) == [4, 4, 0, 7]
  expect weeks_from_now(case, queue_of(21, assessment)) == [6, 6, 2, 0]
}

test "a piece that won't outlast the tray is timed to come again" {
  var case = new_case(99)
  deliver(edit case, income, now - 2)
  expect weeks_from_now(case, queue_of(18, assessment)) == [none, 5, 1, 0]
  expect weeks_from_now(case, queue_of(21, assessment)) == [6, 6, 2, 0]
}

test "a request keeps its place in the tray, and once it's sent only the post is left" {
  trays = queue_of(28, income)
  var case = new_case(99)
  case.raise_request(doctor, now - 6)
  expect lead(case, case.needs[doctor], trays, now) == 6
  case.send_request(doctor, now - 2)
  expect [now, now + 3, now + 9].map(week => Int(lead(case, case.needs[doctor], trays, week)))
    == [4, 1, 1]
}
