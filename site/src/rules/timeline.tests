import ./calendar { handover }
import ./samples { deliver, deliver_all, new_case, one_person_trays, refused_case }

const now = handover

fn lanes_of(case: Case, timing: Timing) -> List<Lane> {
  lanes(case, timing, one_person_trays([case], now), now)
}

fn weeks_from_now(lane: Lane) -> List<(Stretch, Int, Int)> {
  lane.spans.map(span => (span.stretch, span.from - now, span.until - now))
}

test "an expired piece is timed to come back with the doctor's report" {
  var case = new_case(applied: now - 14)
  case.raise_request(0, now - 14)
  case.receive(0, now - 12)
  deliver(edit case, 1, now - 1)
  case.raise_request(2, now - 2)
  case.send_request(2, now - 1)

  found = lanes_of(case, :together)
  expect found.map(lane => lane.status) == [
    "Expired. Timed for 25 Jan 2027",
    "Expires 3 May 2027",
    "In the post",
    "Timed for 1 Feb 2027",
  ]
  expect weeks_from_now(found[0])
    == [(:waiting, -14, -12), (:expired, -12, -2), (:expected_wait, 3, 5), (:expected_life, 5, 15)]
  expect weeks_from_now(found[2])
    == [(:waiting, -2, 0), (:expected_wait, 0, 5), (:expected_life, 5, 23)]
}

test "a closed case is shown as it was when it was decided" {
  var case = new_case(applied: 1, clarity: 10)
  deliver_all(edit case, 5)
  _ = case.decide(6, :brisk)
  case.appeal(10)
  _ = case.decide(11, :brisk)
  expect lanes_of(case, :at_once).all(lane => lane.spans.last()?.stretch == some(Stretch.current))
  expect history(case) == [
    (1, "Applied"),
    (6, "Refused after a brisk review"),
    (10, "Appealed"),
    (11, "Awarded on appeal"),
  ]
}

test "the history has a second look in its place, whichever way it came out" {
  var awarded = refused_case(10), upheld = refused_case(4)
  expect awarded.look_again(8) and not upheld.look_again(8)
  upheld.appeal(9)
  _ = upheld.decide(11, :rushed)
  expect history(awarded)[1..]
    == [(6, "Refused after a rushed review"), (8, "Awarded on a second look")]
  expect history(upheld)[1..] == [
    (6, "Refused after a rushed review"),
    (8, "The refusal stood after a second look"),
    (9, "Appealed"),
    (11, "Awarded on appeal"),
  ]
}
