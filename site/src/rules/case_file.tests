import ./samples { deliver, deliver_all, new_case }

test "a case can be decided up to the last week of its shortest-lived document" {
  var case = new_case()
  deliver_all(edit case, 5)
  expect not case.is_ready(4) and case.is_ready(5) and case.is_ready(14) and not case.is_ready(15)
}

test "a case with a piece missing isn't decided" {
  missing = each(0..4)
  var case = new_case()
  for need in 0..4 {
    if need != missing { deliver(edit case, need, 1) }
  }

  expect case.decide(1, :rushed) is none
}

test "an expiry delays an award, and doesn't turn it into a refusal" {
  var case = new_case()
  deliver_all(edit case, 0)
  expect case.decide(10, :steady) is none
  expect case.is_open()
  deliver(edit case, 0, 12)
  expect case.decide(12, :steady)?.outcome == some(Outcome.awarded)
  expect case.decide(12, :steady) is none
  expect not case.can_appeal()
}

test "the wait runs from the application through both appeals" {
  var case = new_case(applied: 3, clarity: 0)
  deliver_all(edit case, 8)
  _ = case.decide(10, :careful)
  expect case.wait(13) == 7
  case.appeal(14)
  expect case.wait(14) == 11
  expect case.decide(15, :careful)?.outcome == some(Outcome.refused)
  case.appeal(20)

  // The income statement has expired, and an appeal needs current evidence too.
  expect case.decide(20, :careful) is none
  deliver(edit case, 0, 23)
  expect case.decide(24, :rushed)?.outcome == some(Outcome.awarded)
  expect case.wait(99) == 21
}
