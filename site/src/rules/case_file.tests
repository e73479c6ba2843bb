import ./samples { deliver, deliver_all, new_case, refused_case }

test "a case can be decided up to the last week of its shortest-lived document" {
  var case = new_case()
  deliver_all(edit case, 5)
  expect not case.is_ready(4) and case.is_ready(5) and case.is_ready(14) and not case.is_ready(15)
}

test "a case with a piece missing isn't decided" {
  missing = each(0..4)
  var case = new_case()
  for need in 0..4 {
    if need != missing { deliver(edit case, need, 1) }
  }

  expect case.decide(1, :rushed) is none
}

test "an expiry delays an award, and doesn't turn it into a refusal" {
  var case = new_case()
  deliver_all(edit case, 0)
  expect case.decide(10, :steady) is none
  expect case.is_open()
  deliver(edit case, 0, 12)
  expect case.decide(12, :steady)?.outcome == some(Outcome.awarded)
  expect case.decide(12, :steady) is none
  expect not case.can_appeal()
}

test "the wait runs from the application through both appeals" {
  var case = new_case(applied: 3, clarity: 0)
  deliver_all(edit case, 8)
  _ = case.decide(10, :careful)
  expect case.wait(13) == 7
  case.appeal(14)
  expect case.wait(14) == 11
  expect case.decide(15, :careful)?.outcome == some(Outcome.refused)
  case.appeal(20)

  // The income statement has expired, and an appeal needs current evidence too.
  expect case.decide(20, :careful) is none
  deliver(edit case, 0, 23)
  expect case.decide(24, :rushed)?.outcome == some(Outcome.awarded)
  expect case.wait(99) == 21
}

test "a second look awards whoever a careful review would, and their wait runs until then" {
  var case = refused_case(5)
  expect case.look_again(9)
  expect case.standing_decision() == Decision { week: 9, review: :second_look, outcome: :awarded }
  expect case.wait(99) == 8 and not case.can_appeal() and not case.can_look_again(10)
}

test "a second look that misses someone leaves their refusal and their appeal, and is their last" {
  var case = refused_case(4)
  expect not case.look_again(9)
  expect case.decisions == refused_case(4).decisions and case.wait(99) == 5
  expect case.can_appeal() and not case.can_look_again(10)
}

test "a second look needs all the evidence to be current" {
  var case = refused_case(5)
  expect case.can_look_again(14) and not case.can_look_again(15)
}

test "only a first refusal that hasn't been appealed can have a second look" {
  var case = new_case(clarity: each(0, 99))
  deliver_all(edit case, 5)
  expect not case.can_look_again(6)
  _ = case.decide(6, :rushed)
  expect case.can_look_again(7) == (case.applicant.merits.clarity == 0)
  while case.can_appeal() {
    case.appeal(8)
    expect not case.can_look_again(8)
    _ = case.decide(8, :rushed)
    expect not case.can_look_again(9)
  }
}
