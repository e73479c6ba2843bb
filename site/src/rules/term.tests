import ./samples { term_after }
import ./targets { Target }

fn targets_met(term: Term) -> List<Bool> { Target.all.map(target => target.is_met(term.reports())) }

test "no office meets its targets if it's left alone or rushed" {
  term = term_after(104, [:set_pace(each(Pace.steady, Pace.rushed))], each(Scenario.all))
  expect targets_met(term)[..2] == [false, false]
}

test "every office can meet its targets" {
  scenario = each(Scenario.all)
  var moves: List<Move> = [
    :set_timing(:together), :set_order(:nearest_expiry), :set_pace(:steady),
    :recruit(:assessments), :recruit(:decisions), :recruit(:decisions),
  ]
  if scenario == :clearance_drive {
    moves += [:transfer(:requests, :decisions), :transfer(:requests, :appeals)]
  }

  expect targets_met(term_after(104, moves, scenario)) == [true, true, true]
}

test "serving the newest cases first shortens the backlog, but can't hide the old ones" {
  alone = term_after(104).reading(last_week).waits
  newest = term_after(104, [:set_order(:newest)]).reading(last_week).waits
  expect newest.open * 2 < alone.open
  expect newest.average() > alone.average()
}

test "a move that changes nothing isn't logged, and nor is one after the end" {
  var term = Term(:surge)
  term.make(:set_pace(:steady))
  term.make(:transfer(:appeals, :requests))
  term.make(:set_moved_up(-1, true))
  term.make(:set_moved_up(0, true))
  term.run_until(last_week + 10)
  term.make(:recruit(:appeals))
  expect term.log.is_empty() and term.week() == last_week
}

test "moving every case up and back again leaves the office as it was" {
  start = Term(:clearance_drive)
  var term = copy start
  for is_moved_up in [true, false] {
    for case in start.office.cases { term.make(:set_moved_up(case.id, is_moved_up)) }
  }

  expect term.log.size == 2 * start.office.cases.count(case => case.is_open())
  expect term.office == start.office
}

test "the same people apply in the same weeks under every order of work and pace" {
  alone = term_after(104, scenario: :surge).office.cases
  moves: List<Move> = [:set_order(each(Order.all)), :set_pace(each(Pace.all))]
  ordered = term_after(104, moves, :surge).office.cases
  expect ordered.map(case => (case.applicant, case.applied))
    == alone.map(case => (case.applicant, case.applied))
}

test "replaying the log gives back the same office" (steps: List<(Move, Bool)>) {
  var term = Term(:surge)
  var replayed = copy term
  for (move, passes_a_week) in steps {
    term.make(move)
    if passes_a_week { term.run_until(term.week() + 1) }
  }

  replayed.replay(term.log, term.week())
  expect replayed == term
}
