import ./calendar { day }
import ./samples { february, january, newest, train }

fn names(plans: Plans, scenario: Scenario) -> List<Text> {
  plans.of(scenario).map(plan => plan.name)
}

fn three_plans() -> Plans {
  var plans = Plans()
  for name in ["A", "B", "C"] { expect plans.write(:surge, none, name, train) }
  plans
}

test "each office has room for three plans of its own" {
  var plans = three_plans()
  expect not plans.write(:surge, none, "D", train)
  expect plans.write(:paper_chase, none, "E", train)
  expect names(plans, :surge) == ["A", "B", "C"] and names(plans, :paper_chase) == ["E"]
  expect json.decode<Plans>(json.encode(plans)) == plans
}

test "an edited plan keeps its place, even when there's no room for another" {
  var plans = three_plans()
  expect plans.write(:surge, 1, "Newest", newest)
  expect names(plans, :surge) == ["A", "Newest", "C"] and plans.of(:surge)[1].steps == newest
}

test "an edit to a plan that has been deleted doesn't land on the one that took its place" {
  var plans = three_plans()
  plans.delete(2)
  expect plans.write(:surge, none, "D", train)
  expect not plans.write(:surge, 2, "C again", newest)
  plans.delete(0)
  expect plans.write(:surge, 2, "C again", newest)
  expect names(plans, :surge) == ["B", "D", "C again"]
}

test "steps are kept in order of date, and otherwise as they were listed" {
  var plans = Plans()
  expect plans.write(:surge, none, "A", train.reversed())
  expect plans.of(:surge)[0].steps == [train[1], train[0], train[3], train[2]]
}

test "a step can be dated this week, or the first week of a later month that's still to be run" {
  dates = dates_from(february + 1).map(week => day(week))
  expect dates[..3] == ["8 Feb 2027", "1 Mar 2027", "5 Apr 2027"] and dates.last() == "4 Dec 2028"
  expect dates_from(january).size == 24 and dates_from(last_week).is_empty()
}
