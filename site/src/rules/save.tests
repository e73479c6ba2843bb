import ./calendar { next_month }
import ./report { Report, Waits }
import ./samples { march, newest, term_after, train, with_looks }

// A month of work, with a move of every kind on its first day and one more on its last.
fn busy_month() -> (Term, Term) {
  var played = Term(:paper_chase)
  moves: List<term.Move> = [
    :set_timing(:together), :set_order(:newest), :set_pace(:brisk), :recruit(:appeals),
    :transfer(:requests, :decisions), :set_moved_up(996, true), :set_moved_up(997, true),
    :set_moved_up(997, false), :adopt(train), :cancel(2),
  ]
  for move in moves { played.make(move) }
  expect played.log.size == moves.size
  first_day = copy played
  played.run_until(next_month(handover))
  played.make(:set_pace(:careful))
  (first_day, played)
}

test "a save gives back every case, clock and reading, after a move of every kind" {
  (_, played) = busy_month()
  expect json.decode<Save>(json.encode(Save.of(played))).restore() == played
}

test "going back a month keeps the moves that were made as it began" {
  (first_day, played) = busy_month()
  expect Save.of(played).a_month_earlier()?.restore() == some(first_day)
}

test "going back a month books again the steps made since, and loses no change" {
  played = term_after(13, [:adopt(train)])
  earlier = Save.of(played).a_month_earlier() else panic("months have passed")
  expect played.booked.is_empty() and Save.of(played).moves_missing_from(earlier) == 0
  restored = earlier.restore()
  expect restored.booked == train[2..] and restored.office.staff.posts_left() == 2
}

test "going back past an adoption and a cancellation loses two changes, and books what they replaced" {
  var played = term_after(5, [:adopt(train)])
  played.make(:cancel(0))
  played.make(:adopt(newest))
  played.run_until(march)
  earlier = Save.of(played).a_month_earlier() else panic("months have passed")
  expect played.booked.is_empty() and Save.of(played).moves_missing_from(earlier) == 2
  expect earlier.restore().booked == train[2..]
}

// The text and the figures both come from the last version that had no plans.
test "a save from before there were plans loads, and ends as it did then" {
  text = """
    \{"scenario":"surge","week":83,"log":[
      \{"week":78,"move":\{"set_timing":"together"}},
      \{"week":78,"move":\{"set_order":"newest"}},
      \{"week":78,"move":\{"transfer":["requests","decisions"]}},
      \{"week":82,"move":\{"recruit":"appeals"}},
      \{"week":82,"move":\{"set_pace":"brisk"}},
      \{"week":83,"move":\{"set_moved_up":[950,true]}}]}
    """
  var played = json.decode<Save>(text).restore()
  expect played.week() == 83 and played.log.size == 6 and played.booked.is_empty()
  played.run_until(last_week)
  totals = played.totals()
  expect totals.waits == Waits { people: 1752, open: 324, total: 28940, longest: 121 }
  expect (totals.repeats, totals.overturned, totals.wrongly_refused) == (637, 205, 89)
}

test "a save gives back the looks that were made, taken back and still booked" {
  var played = with_looks([873, 876, 883])
  played.make(:set_look_booked(873, false))
  played.run_until(handover + 1)
  played.make(:set_look_booked(1018, true))
  expect played.office.booked_looks == [1018]
  expect json.decode<Save>(json.encode(Save.of(played))).restore() == played
}

// The text and the figures both come from the last version that had no second looks.
test "a save from before there were second looks loads, and ends as it did then" {
  text = """
    \{"scenario":"clearance_drive","week":83,"log":[
      \{"week":78,"move":\{"adopt":[
        \{"week":82,"adjustment":\{"set_pace":"steady"}},
        \{"week":86,"adjustment":\{"recruit":"appeals"}},
        \{"week":91,"adjustment":\{"set_timing":"together"}}]}},
      \{"week":78,"move":\{"set_moved_up":[941,true]}},
      \{"week":83,"move":\{"cancel":0}}]}
    """
  var played = json.decode<Save>(text).restore()
  expect played.week() == 83 and played.log.size == 3 and played.booked.size == 1
  played.run_until(last_week)
  expect played.totals() == Report {
    waits: Waits { people: 1930, open: 947, total: 69868, longest: 131 },
    requests: 11543,
    repeats: 5654,
    appeals: 153,
    overturned: 190,
    wrongly_refused: 30,
  }
}
