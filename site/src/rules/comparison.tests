import ./measures { Measure }
import ./samples { Sketch, dated, newest, overreach, term_after, train }
import ./save { Save }
import ./scenario { Scenario }
import ./targets { Target }
import ./term { Move }
import ./who_pays { Loser }

// The seven figures, in the order of the columns in the page's table of plans.
fn figures(future: Future) -> Text {
  measures: List<Measure> = [
    :average_wait, :longest_wait, :wrongly_refused, :still_waiting, :years_waited, :term_repeats,
    :term_overturned,
  ]
  measures.map(measure => measure.text_for(future.reports())).join(" ")
}

fn targets_met(future: Future) -> List<Bool> {
  Target.all.map(target => target.is_met(future.reports()))
}

fn lose_and_gain(trial: Trial) -> (Int, Int) { (trial.who_pays.lose, trial.who_pays.gain) }

test "on the first day, each plan has its figures, and its own losers and gainers" {
  compared = Comparison(Term(:paper_chase), [train, newest])
  [trained, reordered] = compared.trials else panic("there are two")
  expect figures(compared.carry_on) == "52.8 161 32 1,013 1,547 4,892 31"
  expect figures(trained.future) == "9.3 58 53 167 837 1,110 140"
  expect targets_met(trained.future) == [true, false, true]
    and lose_and_gain(trained) == (294, 1134)
  expect trained.who_pays.loses_most == Loser {
    id: 1450,
    name: "Luis Reilly",
    wait: 49,
    wait_otherwise: 23,
    is_still_waiting: false,
  }

  expect figures(reordered.future) == "57.2 161 45 394 1,078 2,462 104"
  expect lose_and_gain(reordered) == (168, 1326) and reordered.who_pays.refused_sooner == 38
  expect reordered.who_pays.loses_most
    == Loser { id: 666, name: "Nadia Pryce", wait: 142, wait_otherwise: 40, is_still_waiting: true }
}

test "a plan runs in place of the booked steps, and is set against them" {
  compared = Comparison(term_after(0, [:adopt(train)]), [train, newest])
  [trained, reordered] = compared.trials else panic("there are two")
  expect compared.carry_on == trained.future and lose_and_gain(trained) == (0, 0)
  expect figures(reordered.future) == "57.2 161 45 394 1,078 2,462 104"
  expect lose_and_gain(reordered) == (376, 933)
  expect reordered.who_pays.loses_most == Loser {
    id: 1212,
    name: "Emeka Petrov",
    wait: 118,
    wait_otherwise: 17,
    is_still_waiting: true,
  }
}

test "a plan's past steps are left out" {
  trial = Comparison(term_after(4), [train]).trials[0]
  expect figures(trial.future) == "10.1 74 54 170 855 1,479 132"
    and lose_and_gain(trial) == (233, 1168)
}

fn carry_on_after(moves: [Move]) -> Text {
  var played = term_after(4, [:adopt(train)])
  for move in moves { played.make(move) }
  figures(Comparison(played, []).carry_on)
}

test carry_on_after {
  []                                        => "9.3 58 53 167 837 1,110 140"
  [:cancel(0), :cancel(0)]                  => "19.0 143 53 341 993 1,882 120"
  [:recruit(:requests), :recruit(:appeals)] => "17.3 54 51 372 1,037 2,024 115"
}

test "a plan goes on without the steps that are skipped" {
  future = Comparison(Term(:surge), [overreach]).trials[0].future
  expect figures(future) == "9.2 44 52 127 384 873 118"
    and targets_met(future) == [true, true, true]
}

test "an adopted plan ends as it showed, whatever was booked and however it's run or reloaded" (
  scenario: Scenario,
  booked: Sketch,
  planned: Sketch,
  stride: u8,
) {
  set_time_limit(120s)
  last_weeks = List.filled_by(20, n => last_week - 1 - n)
  var played = term_after(104 - 16, [:adopt(dated(booked, last_weeks))], scenario)
  steps = dated(planned, last_weeks)
  shown = Comparison(played, [steps]).trials[0].future
  played.make(:adopt(steps))
  played.run_until(played.week() + Int(stride) % 16)
  played = Save.of(played).restore()
  while not played.is_over() { played.run_until(played.week() + 1 + Int(stride) % 5) }
  expect Future.of(played) == shown
}
