import ./calendar { handover }
import ./office { Office }
import ./policy { Order }
import ./samples {
  deliver, deliver_all, march, new_case, one_person_trays, term_after, train, with_looks,
}
import ./scenario { Scenario }
import ./world { World }

const now = 20

// The last case holds an income statement until week 22, a proof of residence until 24 and a
// doctor's report until 26. It waits for an assessment behind the others, at three a week.
fn waiting_behind(others: Int) -> List<Case> {
  var cases = List.filled_by(others + 1, id => new_case(id))
  for edit case in cases { case.raise_request(3, 0) }
  deliver(edit cases[others], 0, 12)
  deliver(edit cases[others], 1, 6)
  deliver(edit cases[others], 2, 8)
  cases
}

// A forecast in which nobody is decided.
fn standstill(cases: [Case]) -> Forecast { Forecast { now, later: copy cases } }

// A forecast in which the first case has its evidence afresh in some week, and is decided.
fn decided_in(week: Int, cases: [Case]) -> Forecast {
  var later: List<Case> = copy cases
  deliver_all(edit later[0], week)
  _ = later[0].decide(week, :steady)
  Forecast { now, later }
}

test "a piece is lost if it expires by the week of the decision" {
  cases = waiting_behind(0)
  expect [21, 22, 25, 26].map(week => decided_in(week, cases).outlook(cases[0]).lost.size)
    == [0, 1, 2, 3]
  expect warnings(cases, decided_in(25, cases)).is_empty()
  expect warnings(cases, decided_in(26, cases)) == [0]
  expect standstill(cases).outlook(cases[0])
    == Outlook { decision_week: none, held: 3, lost: [:income, :residence, :doctor] }
}

test "a case that's next in line loses nothing" {
  cases = waiting_behind(2)
  expect estimate(cases[2], :at_once, one_person_trays(cases, now), now)
    == Outlook { decision_week: 21, held: 3, lost: [] }
}

test "one week more in the tray sets off one expiry after another" {
  cases = waiting_behind(3)
  outlook = estimate(cases[3], :at_once, one_person_trays(cases, now), now)
  expect outlook == Outlook { decision_week: 32, held: 3, lost: [:income, :residence, :doctor] }

  [watched] = watch_list(cases, standstill(cases), :at_once, one_person_trays(cases, now))
    else panic("there's one")
  expect (watched.id, watched.first_expiry, watched.pieces_kept()) == (3, 22, 3)
}

test "timed requests stop at the first expiry" {
  cases = waiting_behind(3)
  expect estimate(cases[3], :together, one_person_trays(cases, now), now).lost == [:income]
}

test "a case that's moved up stays on the list" {
  var cases = waiting_behind(0)
  forecast = decided_in(21, cases)
  expect watch_list(cases, forecast, :at_once, one_person_trays(cases, now)).is_empty()
  cases[0].set_moved_up(true)
  expect watch_list(cases, forecast, :at_once, one_person_trays(cases, now))
      .map(watched => watched.id)
    == [0]
}

fn warnings_in(term: Term) -> List<Int> { warnings(term.office.cases, Forecast(term)) }

fn watch_list_in(term: Term) -> List<Watched> {
  watch_list(term.office.cases, Forecast(term), term.office.policy.timing, term.office.trays())
}

// How many of the pieces that a case held in a week had expired by the time it was next decided.
fn pieces_lost(earlier: Case, week: Int, later: Case) -> Int {
  decided = later.decisions.get(earlier.decisions.size)?.week else Int.max_value()
  earlier.needs.count(need => need.is_current(week) and (need.expiry() else 0) <= decided)
}

// The office some weeks on, even if that's after the term's end. By default, everything that's now
// on file has expired by then.
fn run_on(start: Term, weeks: Int = Kind.specialist.life) -> Office {
  var office = copy start.office
  for week in start.week()..start.week() + weeks {
    _ = make_due(start.booked, week, edit office.staff, edit office.policy)
    office.pass_week(start.scenario.demand(week))
  }

  office
}

// How many cases are picked out, how many of those go on to lose everything if nothing is changed,
// and how many do so in all.
fn score(start: Term) -> (Int, Int, Int) {
  (today, later) = (start.week(), run_on(start))
  var doomed = Set<Int>()
  for case in start.office.cases {
    held = case.needs.count(need => need.is_current(today))
    is_soon = case.next_expiry(today) is some(expiry) and expiry <= today + 6
    is_all_lost = pieces_lost(case, today, later.cases[case.id]) == held
    if case.is_open() and held >= 2 and is_soon and is_all_lost { doomed.add(case.id) }
  }

  warned = warnings_in(start)
  (warned.size, warned.count(id => doomed.has(id)), doomed.size)
}

test "nine in ten of the cases picked out do lose everything, and nine in ten that do are picked out" {
  (warned, right, doomed) = score(Term(:paper_chase))
  expect right > 100 and right * 10 >= warned * 9 and right * 10 >= doomed * 9
}

test "the warnings allow for booked steps, and nine in ten still come true" {
  (warned, right, doomed) = score(term_after(0, [:adopt(train)]))
  expect warned == 93 and right * 10 >= warned * 9 and right * 10 >= doomed * 9
}

test "a step that's booked for a later month changes the forecast from that week on" {
  var term = Term(:paper_chase)
  before = Forecast(term)
  term.make(:adopt(train[2..]))
  after = Forecast(term)
  open = term.office.cases.filter(case => case.is_open())
  dates = open.map(case => (before.outlook(case).decision_week, after.outlook(case).decision_week))
  changed = dates.filter(((was, now_due)) => was != now_due)
  expect changed.size > 100
  expect changed.all(((was, now_due)) => min(was else march, now_due else march) >= march)
}

test "the forecast allows for booked looks, whose appeals no longer hold others up" {
  term = with_looks([883, 989, 1018], week: handover + 1)
  (before, after) = (Forecast(term_after(1, scenario: :clearance_drive)), Forecast(term))
  expect before.later[883].appeals.size == 1 and after.later[883].appeals.is_empty()
  behind = term.office.cases[364]
  expect [before, after].map(forecast => forecast.outlook(behind).decision_week) == [95, 94]
}

// Each of the three offices, every 13 weeks through the term.
fn sample_days(timing: Timing, order: Order) -> List<Term> {
  var days = List<Term>()
  for scenario in Scenario.all {
    var term = term_after(0, [:set_timing(timing), :set_order(order)], scenario)
    while not term.is_over() {
      days.push(term)
      term.run_until(term.week() + 13)
    }
  }

  days
}

fn total_score(timing: Timing, order: Order) -> (Int, Int, Int) {
  scores = sample_days(timing, order).map(score)
  (scores.sum(day => day.0), scores.sum(day => day.1), scores.sum(day => day.2))
}

test "under any instructions, nine in ten warnings come true, and nine in ten such cases get one" {
  (warned, right, doomed) = total_score(each(Timing.all), each(Order.all))
  expect doomed > 500 and right * 10 >= warned * 9 and right * 10 >= doomed * 9
}

test "under any instructions, nine in ten of the promises that a case's page makes are kept" {
  var will_last = List<Bool>(), is_near_its_date = List<Bool>()
  for start in sample_days(each(Timing.all), each(Order.all)) {
    (today, forecast, later) = (start.week(), Forecast(start), run_on(start, weeks: 39))
    for case in start.office.cases {
      if not case.is_open() { continue }
      outlook = forecast.outlook(case)
      if outlook.held > 0 and outlook.lost.is_empty() {
        will_last.push(pieces_lost(case, today, later.cases[case.id]) == 0)
      }

      // A date counts as kept if the decision is no more than a quarter late.
      if outlook.decision_week is some(week) {
        made = later.cases[case.id].decisions.get(case.decisions.size)
        is_near_its_date.push(made is some(decision) and decision.week <= week + 13)
      }
    }
  }

  for promises in [will_last, is_near_its_date] {
    expect promises.size > 500 and promises.count(is_kept => is_kept) * 10 >= promises.size * 9
  }
}

// README.md quotes figures from this table and the next two, so change them there as well.
test total_score {
  :at_once, :first_in        => (3391, 3296, 3391)
  :at_once, :longest_wait    => (1086, 1047, 1118)
  :at_once, :nearest_expiry  => (1092, 1039, 1125)
  :at_once, :newest          => (2462, 2345, 2491)
  :together, :first_in       => (1302, 1248, 1282)
  :together, :longest_wait   => (1008, 992, 1025)
  :together, :nearest_expiry => (917, 896, 941)
  :together, :newest         => (2677, 2536, 2546)
}

fn score_on(scenario: Scenario, timing: Timing, order: Order, weeks: Int) -> (Int, Int, Int) {
  score(term_after(weeks, [:set_timing(timing), :set_order(order)], scenario))
}

test score_on {
  :paper_chase, :at_once, :first_in, 0  => (153, 147, 151)
  :surge, :at_once, :newest, 52         => (112, 106, 117)
  :surge, :at_once, :longest_wait, 65   => (22, 19, 27)
  :surge, :at_once, :nearest_expiry, 52 => (12, 11, 16)
  :surge, :at_once, :newest, 13         => (4, 4, 17)
  :surge, :together, :newest, 0         => (21, 6, 6)
}

test "cases are picked out when it's work that's still to come that will hold them up" {
  (order, weeks) = each((Order.newest, 52), (Order.longest_wait, 65))
  (_, right, doomed) = score_on(:surge, :at_once, order, weeks)
  expect doomed > 20 and right * 2 > doomed
}

test "whoever has been moved up, the warnings agree with what each case's page says" {
  var term = term_after(13, [:set_timing(each(Timing.all)), :set_order(each(Order.all))])
  for id in 0..term.office.cases.size by each(2, 7) { term.make(:set_moved_up(id, true)) }
  (today, forecast) = (term.week(), Forecast(term))
  at_risk = term.office.cases.filter(
    case => case.is_open()
      and case.next_expiry(today) is some(expiry)
      and expiry <= today + 6
      and forecast.outlook(case).loses_everything()
  )
  expect warnings_in(term) == at_risk.map(case => case.id)
  listed = watch_list_in(term).map(watched => watched.id)
  expect at_risk.all(case => listed.has(case.id))
}

// For the first three cases on each day's list: how often moving one up is forecast to save all of
// its evidence, and how often it then does.
fn rescues(timing: Timing, order: Order) -> (Int, Int) {
  var forecast = 0, saved = 0
  for start in sample_days(timing, order) {
    for position, watched in watch_list_in(start) {
      if position >= 3 or not watched.moved_up.lost.is_empty() { continue }
      var term = copy start
      term.make(:set_moved_up(watched.id, true))
      forecast += 1
      later = run_on(term).cases[watched.id]
      if pieces_lost(start.office.cases[watched.id], start.week(), later) == 0 { saved += 1 }
    }
  }

  (forecast, saved)
}

test rescues {
  :at_once, :first_in        => (63, 56)
  :at_once, :longest_wait    => (36, 33)
  :at_once, :nearest_expiry  => (37, 37)
  :at_once, :newest          => (68, 66)
  :together, :first_in       => (59, 57)
  :together, :longest_wait   => (28, 26)
  :together, :nearest_expiry => (26, 26)
  :together, :newest         => (72, 71)
}

// The office can't know this in advance.
fn is_held_up_in_post(case: Case) -> Bool {
  world = World { seed: Scenario.paper_chase.seed }
  case.needs.any(
    need => need.request is not none
      and world.delivery_weeks(case.id, need.kind, need.deliveries.size) > need.kind.usual_weeks
  )
}

test "if the post is on time, moving up a case saves the evidence that the warning says it would" {
  start = Term(:paper_chase)
  savable = watch_list_in(start).filter(
    watched => watched.moved_up.lost.is_empty()
      and not is_held_up_in_post(start.office.cases[watched.id])
  )
  expect savable.size > 10
  for watched in savable {
    var term = copy start
    term.make(:set_moved_up(watched.id, true))
    term.run_until(handover + 13)
    expect pieces_lost(start.office.cases[watched.id], handover, term.office.cases[watched.id]) == 0
  }
}

test "the list has just those who are warned of or moved up, and those with nothing current last" {
  var term =
    term_after(0, [:set_timing(each(Timing.all)), :set_order(:first_in)], each(Scenario.all))
  moved = term.office.cases.filter(case => case.is_open() and case.id % 5 == 0)
  for case in moved { term.make(:set_moved_up(case.id, true)) }
  for weeks in [0, 4, 13] {
    term.run_until(handover + weeks)
    cases = term.office.cases
    undecided = moved.filter(case => cases[case.id].decisions == case.decisions)
    expected = Set.of(warnings_in(term) + undecided.map(case => case.id))
    listed = watch_list_in(term)
    expect listed.size == expected.size and listed.all(watched => expected.has(watched.id))

    has_nothing =
      listed.map(watched => not cases[watched.id].needs.any(it => it.is_current(term.week())))
    expect listed.map(watched => watched.first_expiry is none) == has_nothing
    expect has_nothing == has_nothing.sorted() and (weeks > 0 or has_nothing.has(true))
  }
}
