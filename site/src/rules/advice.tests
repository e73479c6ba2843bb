import ./calendar { last_week, next_month }
import ./outlook
import ./scenario { Scenario }

fn advice_for(played: Term) -> Advice {
  advise(played, outlook.warnings(played.office.cases, outlook.Forecast(played)).size)
}

test "a suggestion can always be taken, and taking them all halves the wait in every office" {
  var played = Term(each(Scenario.all))
  var alone = copy played
  alone.run_until(last_week)
  while not played.is_over() {
    while advice_for(played).suggestion is some(suggestion) {
      expect played.allows(suggestion.move)
      played.make(suggestion.move)
    }

    played.run_until(next_month(played.week()))
  }

  expect played.reading(last_week).waits.average() * 2.0 < alone.reading(last_week).waits.average()
}

test "a recruit isn't suggested when the term will end before their training does" {
  var played = Term(:paper_chase)
  played.make(:set_timing(:together))
  played.make(:set_order(:nearest_expiry))
  played.run_until(last_week - 12)
  expect advice_for(played).suggestion?.move is not some(:recruit(_))
}

expect advice_for(Term(:clearance_drive)).suggestion?.move == some(Move.set_pace(:steady))
expect advice_for(Term(:surge)).suggestion?.move == some(Move.recruit(:decisions))
