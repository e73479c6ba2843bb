import ./calendar { last_week }
import ./comparison { Comparison, run_out }
import ./samples { february, january, march, newest, term_after, with_looks }
import ./timeline { history }

test "a look awards Luis Ito as the week is run, and his appeal never comes" {
  var looked = with_looks([883])
  expect looked.office.cases == Term(:clearance_drive).office.cases
  looked.run_until(march)
  unlooked = term_after(8, scenario: :clearance_drive)
  expect history(looked.office.cases[883])[1..]
    == [(january - 1, "Refused after a rushed review"), (january, "Awarded on a second look")]
  expect unlooked.office.cases[883].appeals == [february + 1]
  expect [looked, unlooked].map(term => term.reading(january + 1).overturned) == [29, 28]
}

test "a look that doesn't find for Callum Eze changes no figure, and he appeals as he would have" {
  var looked = with_looks([876])
  looked.run_until(january + 1)
  expect looked.office.cases[876].wait(january + 1) == 19
  ended = run_out(looked)
  expect ended.readings == term_after(104, scenario: :clearance_drive).readings
  expect ended.office.cases[876].appeals[0] == february
}

test "three looks fill a week, and a case only ever gets one" {
  var term = with_looks([873, 883, 894])
  expect not term.allows(:set_look_booked(1018, true))
  term.make(:set_look_booked(883, false))
  expect term.allows(:set_look_booked(1018, true))
  term.make(:set_look_booked(883, true))
  term.run_until(january + 1)
  now = term.reading(january + 1)
  otherwise = term_after(1, scenario: :clearance_drive).reading(january + 1)
  expect (now.overturned, now.waits.open, otherwise.waits.open) == (30, 335, 336)
  expect now.appeals == otherwise.appeals - 1
  expect term.allows(:set_look_booked(1018, true)) and not term.allows(:set_look_booked(894, true))
}

// Luis Quill qualifies, but his proof of residence expires in this very week.
test "no look is booked twice, or after an appeal, an award or an expiry, or for nobody" {
  var term = with_looks([883])
  for id in [883, 571, 941, 864, 878, -1, 99_999] { term.make(:set_look_booked(id, true)) }
  for id in [876, -1] { term.make(:set_look_booked(id, false)) }
  expect term == with_looks([883])
}

test "the plans' figures allow for booked looks, and the term ends as they said" {
  set_time_limit(120s)
  booked = with_looks([1008, 1010, 1133], week: march)
  before = Comparison(term_after(8, scenario: :clearance_drive), []).carry_on.totals
  compared = Comparison(booked, [newest])
  after = compared.carry_on.totals
  expect [before, after].map(totals => (totals.wrongly_refused, totals.overturned))
    == [(152, 259), (150, 261)]

  // This plan's one step is past, so it has only the looks to go by.
  expect compared.trials[0].future == compared.carry_on
  ended = run_out(booked)
  expect ended.totals() == after
  expect history(ended.office.cases[1133])[2..]
      .map(((week, event)) => "{calendar.day(week)} {event}")
    == [
      "1 Mar 2027 The refusal stood after a second look",
      "22 Mar 2027 Appealed",
      "30 Aug 2027 Awarded on appeal",
    ]
}

test "every refusal that can't have a look has a reason, and no other case does" {
  set_time_limit(120s)
  var term = with_looks([873, 883, 894][..each(1, 3)].map(id => id))
  for week in [january, january + 1, march, last_week] {
    term.run_until(week)
    for id, case in term.office.cases {
      is_refused = case.standing_decision()?.outcome == some(:refused)
      can_press = [true, false].any(is_booked => term.allows(:set_look_booked(id, is_booked)))
      expect (hindrance(term, id) is not none) == (is_refused and not can_press)
    }
  }

  expect term.office.cases.any(case => hindrance(term, case.id) == some(:term_is_over))
}

// Kofi Vance has lost three pieces, and waiting for a free week wouldn't help him.
test "an expiry is the reason even in a full week, and the first piece to go is named" {
  expect hindrance(with_looks([873, 883, 894]), 807)?.reason()
    == "the proof of residence expired on 7 Dec 2026, and a case is decided only while all its evidence is current"
}

fn notice_for(ids: [Int]) -> Text {
  var looked = with_looks(ids)
  looked.run_until(january + 1)
  notice(ids.map(id => looked.office.cases[id]), january)
}

test notice_for {
  [883]      => "Second looks on 4 Jan 2027: 1 of 1 awarded (Luis Ito)."
  [876, 894] => "Second looks on 4 Jan 2027: 0 of 2 awarded. The refusal stood for Callum Eze, Amir Lund."
}
