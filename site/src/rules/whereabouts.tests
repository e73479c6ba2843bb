import ./samples { deliver_all, new_case, one_person_trays }

fn spots_of(cases: [Case], now: Int) -> List<Spot> {
  spots(cases, [], one_person_trays(cases, now), now)
}

test "a case moves along the stations, and back when its evidence expires" {
  var case = new_case(clarity: 0)
  for need in 0..3 { case.raise_request(need, 0) }
  expect spots_of([case], 0) == [Spot { id: 0, station: :requests, mark: :fresh }]
  for need in 0..3 { case.send_request(need, 0) }
  case.raise_request(3, 0)
  expect spots_of([case], 1)[0].station == :assessments
  case.send_request(3, 1)
  expect spots_of([case], 1)[0].station == :post
  deliver_all(edit case, 6)
  expect spots_of([case], 6)[0].station == :decisions

  case.raise_request(0, 16)
  expect spots_of([case], 16) == [Spot { id: 0, station: :requests, mark: :repeated }]
  case.receive(0, 18)
  _ = case.decide(18, :steady)
  expect spots_of([case], 19).is_empty()
  case.appeal(21)
  expect spots_of([case], 21) == [Spot { id: 0, station: :appeals, mark: :on_appeal }]
}

test "a case in two trays is placed at the slower" {
  var cases = List.filled_by(4, id => new_case(id))
  for edit case in cases {
    for need in 0..4 { case.raise_request(need, 0) }
  }

  // All twelve requests go out this week, but there's room for only three assessments.
  expect spots_of(cases, 0)[3].station == :assessments
}
