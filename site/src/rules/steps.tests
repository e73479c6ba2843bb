import ./samples {
  Sketch, april, dated, february, january, march, newest, overreach, term_after, train,
}
import ./term { Move, Term }

fn obstacles(played: Term) -> List<Obstacle?> { played.attempts.map(attempt => attempt.obstacle) }

test "a step is made as its week is run, and not when it's booked or its week begins" {
  var played = term_after(0, [:adopt(train)])
  expect played.booked == train and played.office == Term(:paper_chase).office
  played.run_until(march)
  expect played.booked == train[2..] and played.office.policy == Policy { timing: :together }
  played.run_until(march + 1)
  expect played.booked.is_empty() and played.office.policy.order == :nearest_expiry
  expect played.office.staff.posts_left() == 1 and played.log.size == 1
}

test "a week's steps come after its changes by hand, in the order listed" {
  steps: List<Step> = [
    Step { week: january, adjustment: :set_pace(:rushed) },
    Step { week: january, adjustment: :set_pace(:careful) },
  ]
  played = term_after(1, [:adopt(steps), :set_pace(:rushed)])
  expect played.office.policy.pace == :careful and obstacles(played) == [:changes_nothing, none]
}

test "a step that can't be made is skipped, and those after it go on" {
  var played = term_after(0, [:adopt(overreach)], :surge)
  foreseen = played.foresee(played.booked)
  played.run_until(april)
  expect obstacles(played) == [:nobody_to_spare(:appeals), none, none, none, :no_recruit_left]
  expect foreseen == obstacles(played)
}

test "one notice names the first step that was skipped, and counts the rest" {
  attempts = term_after(13, [:adopt(overreach)], :surge).attempts
  expect skip_notice(attempts)
    == "“Move someone from Appeals to Decisions” was skipped on 4 Jan 2027: Appeals can't spare its only trained person. See Plans for 1 more."
  expect skip_notice(attempts[1..])
    == "“Train a recruit for Requests” was skipped on 1 Mar 2027: no recruit is left."
  expect skip_notice(attempts[1..4]) is none
}

test "adopting leaves out past steps, and replaces those that were booked" {
  var played = term_after(4, [:adopt(overreach)])
  played.make(:adopt(train))
  expect played.booked == train[2..]
  played.make(:adopt(newest))
  expect played.booked.is_empty() and played.log.size == 3
}

test "adopting what's booked already, or cancelling a step that isn't, is no change" {
  var played = term_after(0, [:adopt(train)])
  moves: List<Move> = [:adopt(train), :cancel(-1), :cancel(4), :cancel(1)]
  for move in moves { played.make(move) }
  expect played.log.size == 2 and played.booked == [train[0], train[2], train[3]]
}

fn by_hand(adjustment: Adjustment) -> Move {
  match adjustment {
    :set_timing(timing) => :set_timing(timing)
    :set_order(order) => :set_order(order)
    :set_pace(pace) => :set_pace(pace)
    :transfer(from, to) => :transfer(from, to)
    :recruit(desk) => :recruit(desk)
  }
}

test "booked steps do just what the same changes by hand would" (sketch: Sketch) {
  set_time_limit(120s)

  // There are only four dates, so that many steps share one.
  steps = dated(sketch, [0, 1, 2, 3].map(weeks => january + weeks))
  var manual = Term(:surge)
  var booked = copy manual
  booked.make(:adopt(steps))
  booked.run_until(february)
  for week in january..february {
    for step in steps {
      if step.week == week { manual.make(by_hand(step.adjustment)) }
    }

    manual.run_until(week + 1)
  }

  expect booked.office == manual.office and booked.readings == manual.readings
  made = booked.attempts.filter(attempt => attempt.obstacle is none)
  expect made.map(attempt => (Int(attempt.step.week), by_hand(attempt.step.adjustment)))
    == manual.log.map(entry => (entry.week, entry.move))
}

test "a desk can spare someone from the week that its recruit is trained" {
  steps = [15, 16].map(weeks => Step {
    week: january + weeks,
    adjustment: :transfer(:appeals, :requests),
  })

  var played = term_after(0, [:adopt(steps), :recruit(:appeals)], :surge)
  expect played.foresee(steps) == [:nobody_to_spare(:appeals), none]
  played.run_until(january + 17)
  expect obstacles(played) == [:nobody_to_spare(:appeals), none]
}

test "the steps that are skipped are those that were foreseen, for the same reasons" (
  sketch: Sketch,
) {
  set_time_limit(120s)
  steps = dated(sketch, [0, 8, 16, 24].map(weeks => january + weeks)).sorted_by(step => step.week)
  var played = term_after(0, [:adopt(steps)], :clearance_drive)
  foreseen = played.foresee(steps)
  played.run_until(january + 25)
  expect played.attempts.map(attempt => attempt.step) == steps and obstacles(played) == foreseen
}

test "a move is booked for the earliest step that will make it, and not one that'll be skipped" {
  var played = term_after(0, [:adopt(overreach)], :surge)
  expect played.week_booked_for(:recruit(:decisions)) == january
  skipped: List<Move> = [:transfer(:appeals, :decisions), :recruit(:requests)]
  for move in skipped + [:recruit(:appeals), :set_moved_up(0, true)] {
    expect played.week_booked_for(move) is none
  }

  // Appeals can't spare anyone in January, but can in March and April.
  played.make(:adopt([
    Step { week: april, adjustment: :transfer(:appeals, :decisions) },
    Step { week: january, adjustment: :transfer(:appeals, :decisions) },
    Step { week: february, adjustment: :transfer(:requests, :appeals) },
    Step { week: february, adjustment: :transfer(:requests, :appeals) },
    Step { week: march, adjustment: :transfer(:appeals, :decisions) },
  ]))
  expect played.week_booked_for(:transfer(:appeals, :decisions)) == march
}
