import ./calendar { last_week, next_month }
import ./outlook
import ./policy { Order }
import ./samples { term_after }
import ./scenario { Scenario }

fn advice_for(played: Term) -> Advice {
  advise(played, outlook.warnings(played.office.cases, outlook.Forecast(played)).size)
}

test "a suggestion can always be taken, and taking them all halves the wait in every office" {
  var played = Term(each(Scenario.all))
  var alone = copy played
  alone.run_until(last_week)
  while not played.is_over() {
    while advice_for(played).suggestion is some(suggestion) {
      expect played.allows(suggestion.move)
      played.make(suggestion.move)
    }

    played.run_until(next_month(played.week()))
  }

  expect played.reading(last_week).waits.average() * 2.0 < alone.reading(last_week).waits.average()
}

// How much a desk could get through in the rest of the term.
fn work_to_come(played: Term, desk: Desk) -> Int {
  var staff = copy played.office.staff, total = 0
  for _ in played.week()..last_week {
    total += staff.capacity(desk, played.office.policy.pace)
    staff.pass_week()
  }

  total
}

test "in any week, the staff that are suggested for a desk let it do more by the end" {
  moves: List<Move> = [:set_timing(:together), :set_order(each(Order.all)), :set_pace(:steady)]
  var played = term_after(0, moves, each(Scenario.all)), suggested = 0
  while not played.is_over() {
    if advise(played, 0).suggestion?.move is some(move)
        and move is :recruit(desk) | :transfer(_, desk) {
      var taken = copy played
      taken.make(move)
      expect work_to_come(taken, desk) > work_to_come(played, desk)
      suggested += 1
    }

    played.run_until(played.week() + 1)
  }

  expect suggested > 0
}

test "a recruit isn't suggested when the term will end before their training does" {
  played = term_after(104 - 12, [:set_timing(:together), :set_order(:nearest_expiry)])
  expect advice_for(played).suggestion?.move is not some(:recruit(_))
}

expect advice_for(Term(:clearance_drive)).suggestion?.move == some(Move.set_pace(:steady))
expect advice_for(Term(:surge)).suggestion?.move == some(Move.recruit(:decisions))
