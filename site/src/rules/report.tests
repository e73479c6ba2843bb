import ./samples { decided_case, deliver, deliver_all, new_case, refused_case }

// It's refused in week 20, appeals in week 31, gives its income statement again and wins in
// week 34.
fn overturned_case() -> Case {
  var case = decided_case(20, applied: 4, clarity: 10)
  case.appeal(31)
  deliver(edit case, 0, 33)
  _ = case.decide(34, :rushed)
  case
}

test "the waits take in an open case, however old, and leave out one that closed long ago" {
  cases = [
    new_case(applied: 1),
    decided_case(29, applied: 2),
    decided_case(30, applied: 22),
    overturned_case(),
  ]
  found = waits(cases, 30, 43)
  expect found == Waits { people: 3, open: 1, total: 42 + 8 + 30, longest: 42 }
  expect found.average().to_fixed(1) == "26.7"
}

test "repeats, appeals and refusals are counted in the weeks that they fall in" {
  var chasing = new_case()
  deliver(edit chasing, 0, 5)
  chasing.raise_request(0, 35)
  chasing.raise_request(1, 35)
  cases = [chasing, overturned_case(), decided_case(32, applied: 9, clarity: 0)]

  recent = Report(cases, 30, 43)
  expect (recent.requests, recent.repeats) == (7, 2)
  expect (recent.appeals, recent.overturned, recent.wrongly_refused) == (1, 1, 1)

  later = Report(cases, 35, 48)
  expect (later.requests, later.appeals, later.overturned, later.wrongly_refused) == (0, 0, 0, 0)
  expect cases.map(repeats_in) == [1, 1, 0]
}

test "a request that's still in the tray when its case is decided is never made, or counted" {
  var case = new_case()
  deliver_all(edit case, 0)
  case.raise_request(0, 8)
  case.raise_request(1, 8)
  case.send_request(1, 8)
  _ = case.decide(9, :steady)
  expect repeats_in(case) == 1 and Report([case], 0, 13).repeats == 1
}

test "an award on a second look is a decision overturned, but not an appeal" {
  var cases = [refused_case(10), refused_case(0)]
  for edit case in cases { _ = case.look_again(9) }
  both = Report(cases, 0, 13)
  expect (both.overturned, both.appeals, both.wrongly_refused) == (1, 0, 1)

  // The refusal that stood keeps its date, and so leaves the figures first.
  expect waits(cases, 7, 20) == Waits { people: 1, open: 0, total: 8, longest: 8 }
}

expect Report([], 0, 13).waits.average() == 0.0
