// A manager's two years in one office: what they did, and what the figures were each week.
import ./calendar { handover, last_week }
import ./case_changes { keeps_cases, reviews_at, same_deliveries, same_records }
import ./case_file { may_have_look }
import ./office { Office }
import ./policy { Order, Policy, Timing }
import ./report { Report, Reports, quarter, waits }
import ./scenario { Scenario }
import ./staff { Desk, Staff }
import ./steps { Adjustment, Attempt, Obstacle, Step, make_due, policy_after, still_ahead }
import ./verdict { Pace }
import ./world { World }

// Readings begin half a year before the handover, to show what's being inherited.
pub const first_reading = handover - 26

// One change that the manager makes. The first five are an `Adjustment` made by hand. They're
// repeated here because a save writes them bare, as in `"move":{"set_pace":"careful"}`, and a
// single case that held an Adjustment would put its own name around that.
pub type Move =
  | set_timing(Timing)
  | set_order(Order)
  | set_pace(Pace)
  | transfer(from: Desk, to: Desk)
  | recruit(Desk)
  | set_moved_up(case: Int, is_moved_up: Bool)
  | adopt(List<Step>)
  | cancel(position: Int)
  | set_look_booked(case: Int, is_booked: Bool)

// The adjustment that a move makes, if it's one of those five. steps.stet says what each does.
fn Move.adjustment(self) -> Adjustment? {
  match self {
    :set_timing(timing) => :set_timing(timing)
    :set_order(order) => :set_order(order)
    :set_pace(pace) => :set_pace(pace)
    :transfer(from, to) => :transfer(from, to)
    :recruit(desk) => :recruit(desk)
    :set_moved_up(_, _) | :adopt(_) | :cancel(_) | :set_look_booked(_, _) => none
  }
}

pub data Entry { week: Int, move: Move }

pub type Term {
  pub readonly scenario: Scenario,
  pub readonly office: Office,
  pub readonly log: List<Entry> = [],
  // The steps whose week hasn't been run yet.
  pub readonly booked: List<Step> = [],
  // The steps whose week has been run. They follow from the log, and so aren't in it.
  pub readonly attempts: List<Attempt> = [],
  // One for each week from `first_reading` on, each of which looks back a quarter.
  pub readonly readings: List<Report> = [],
}
  // Neither time nor any move of the manager's drops a case or moves its clock.
  claim every method { keeps_cases(old @office.cases, @office.cases) }
  claim @office.world.seed == @scenario.seed
  // No step stays booked once its week has been run.
  claim every step in @booked { step.week >= @office.week }
  // There's a reading for every week, and this week's counts everyone who's still waiting.
  claim @readings.size == max(@office.week - first_reading + 1, 0)
  claim if @readings.last() is some(latest) {
    latest.waits.open == @office.cases.count(case => case.is_open())
      and every case in @office.cases {
        if case.is_open() { latest.waits.longest >= @office.week - case.applied }
      }
  }
  // A past reading is never rewritten.
  claim every method {
    old @readings.size <= @readings.size and every i, past in old @readings { @readings[i] == past }
  }

// The office on the day of the handover.
pub fn Term.new(scenario: Scenario) -> Term {
  office = Office(World { seed: scenario.seed }, Staff(scenario.headcount()), scenario.policy())
  var term = Term { scenario, office }
  term.run_until(handover)
  term
}

pub fn Term.week(self) -> Int { @office.week }

pub fn Term.is_over(self) -> Bool { @week() >= last_week }

pub fn Term.reading(self, week: Int) -> Report {
  // This week's is the one that's known to count everyone who's still waiting.
  claim if week == @office.week { @readings.last() == some(result) }

  @readings[week - first_reading]
}

// The figures since the handover.
pub fn Term.totals(self) -> Report {
  claim result.waits == waits(@office.cases, handover, @office.week)

  Report(@office.cases, handover, @week())
}

pub fn Term.reports(self) -> Reports {
  Reports { past_quarter: @reading(@week()), whole_term: @totals() }
}

// The weeks in which the office was changed, by hand or by a step. Adopting changes nothing yet.
pub fn Term.weeks_changed(self) -> Set<Int> {
  by_hand = @log.filter(entry => entry.move is not (:adopt(_) | :cancel(_)))
  made = @attempts.filter(attempt => attempt.obstacle is none)
  Set.of(by_hand.map(entry => entry.week) + made.map(attempt => Int(attempt.step.week)))
}

// What each step would run into, if they were all that was booked.
pub fn Term.foresee(self, planned: [Step]) -> List<Obstacle?> {
  steps.foresee(planned, @week(), @office.staff, @office.policy)
}

// The first week in which a booked step will make this move. One that'll be skipped doesn't count.
pub fn Term.week_booked_for(self, move: Move) -> Int? {
  adjustment = try move.adjustment()
  obstacles = @foresee(@booked)
  var weeks = List<Int>()
  for position, step in @booked {
    if step.adjustment == adjustment and obstacles[position] is none { weeks.push(step.week) }
  }

  weeks.min()
}

// The staff and instructions that this week will be worked with, once its booked steps are made.
pub fn Term.after_due_steps(self) -> (Staff, Policy) {
  var staff = copy @office.staff, policy = copy @office.policy
  _ = make_due(@booked, @week(), edit staff, edit policy)
  (staff, policy)
}

// It stops at the end of the term, if that comes first.
pub fn Term.run_until(edit self, week: Int) {
  claim @office.week == max(old @office.week, min(week, last_week))

  // Only a booked step can change the instructions as time passes.
  claim if (every step in old @booked { step.week >= week }) {
    @office.policy == old @office.policy
      and reviews_at(old @office.policy.pace, old @office.cases, @office.cases)
  }

  claim identical(self, weeks_on(old self, @office.week - old @office.week))

  while @week() < week and not @is_over() {
    invariant identical(self, weeks_on(old self, @office.week - old @office.week))
    invariant if (every step in old @booked { step.week >= week }) {
      (every step in @booked { step.week >= week })
        and @office.policy == old @office.policy
        and reviews_at(old @office.policy.pace, old @office.cases, @office.cases)
    }

    @pass_week()
  }
}

fn a_week_on(played: Term) -> Term {
  var later = copy played
  later.pass_week()
  later
}

// The term after that many weeks, run one at a time.
pub spec fn weeks_on(played: Term, weeks: Int) -> Term {
  if weeks <= 0 { played } else { a_week_on(weeks_on(played, weeks - 1)) }
}

// So a term ends the same whether it's played, run by months, or run all at once as a plan is.
pub proof fn stopping_changes_nothing(played: Term, first: Int, second: Int) {
  require first >= 0 and second >= 0
  claim identical(weeks_on(weeks_on(played, first), second), weeks_on(played, first + second))

  if second > 0 { stopping_changes_nothing(played, first, second - 1) }
}

fn Term.pass_week(edit self) {
  claim @office.week == old @office.week + 1

  // The week's steps are tried once each, in order, and before any of its work is done.
  claim @attempts.map(attempt => attempt.step)
    == old @attempts.map(attempt => attempt.step)
      + (old @booked).filter(step => step.week == old @office.week)
  claim @booked == (old @booked).filter(step => step.week > old @office.week)
  claim @office.policy == policy_after(old @booked, old @office.week, old @office.policy)
  claim reviews_at(@office.policy.pace, old @office.cases, @office.cases)

  // As many people apply as would have, whatever the manager has done.
  claim @office.cases.size
    == old @office.cases.size
      + max(@office.world.arrivals(@office.week, @scenario.demand(old @office.week)), 0)

  // A reading takes in all of the office's cases, and looks back 13 weeks. That's written out so
  // that a slip in `quarter` fails the proof.
  claim if @readings.last() is some(latest) {
    latest.waits == waits(@office.cases, @office.week - 13, @office.week)
  }

  @attempts += make_due(@booked, @office.week, edit @office.staff, edit @office.policy)
  @office.pass_week(@scenario.demand(@office.week))
  now = @office.week
  @booked = still_ahead(@booked, now)
  if now >= first_reading { @readings.push(Report(@office.cases, now - quarter, now)) }
}

// A move that can't be made, or would change nothing, isn't logged.
pub fn Term.make(edit self, move: Move) {
  // No move opens a case or closes one, or changes anyone's wait.
  claim @office.week == old @office.week and same_records(old @office.cases, @office.cases)

  // Nor does one supply or renew any evidence.
  claim same_deliveries(old @office.cases, @office.cases)

  // The instructions are the ones that the manager last gave.
  claim @office.policy
    == if old @is_over() {
      old @office.policy
    } else {
      match move {
        :set_timing(timing) => Policy { ..old @office.policy, timing }
        :set_order(order) => Policy { ..old @office.policy, order }
        :set_pace(pace) => Policy { ..old @office.policy, pace }
        else => old @office.policy
      }
    }

  // Adopting books just the steps that aren't past, and cancelling drops just the one.
  claim @booked == match move {
    :adopt(planned) if not old @is_over() => planned.filter(step => step.week >= @office.week)
    :cancel(at) if not old @is_over() and 0 <= at < old @booked.size =>
      (old @booked)[..at] + (old @booked)[at + 1..]
    else => old @booked
  }

  // Neither does anything to the office yet.
  claim if move is :adopt(_) | :cancel(_) { identical(@office, old @office) }

  // A look is booked whenever the case may have one and the week has room, and can be taken back.
  // The 3 is written out so that a slip in `looks_a_week` fails the proof.
  spec looks = old @office.booked_looks
  claim @office.booked_looks == match move {
    :set_look_booked(id, is_booked) if not old @is_over() => if not is_booked {
      looks.filter(other => other != id)
    } else if 0 <= id < @office.cases.size
        and may_have_look(@office.cases[id], @office.week)
        and not looks.has(id)
        and looks.size < 3 {
      looks + [id]
    } else {
      looks
    }
    else => looks
  }

  if not @allows(move) { return }
  match move {
    :set_timing(_)
      | :set_order(_)
      | :set_pace(_)
      | :transfer(_, _)
      | :recruit(_) => if move.adjustment() is some(adjustment) {
        _ = adjustment.try_to_make(edit @office.staff, edit @office.policy)
      }
    :set_moved_up(case, is_moved_up) => @office.set_moved_up(case, is_moved_up)
    :set_look_booked(case, is_booked) => @office.set_look_booked(case, is_booked)
    :adopt(planned) => @booked = still_ahead(planned, @office.week)
    :cancel(position) => _ = @booked.remove(position)
  }

  @log.push(Entry { week: @week(), move })
}

pub fn Term.allows(self, move: Move) -> Bool {
  if @is_over() { return false }
  match move {
    :set_timing(_) | :set_order(_) | :set_pace(_) | :transfer(_, _) | :recruit(_) =>
      move.adjustment() is some(adjustment)
        and adjustment.obstacle(@office.staff, @office.policy) is none
    :set_moved_up(id, is_moved_up) =>
      @office.cases.get(id) is some(case) and case.is_open() and case.is_moved_up != is_moved_up
    :set_look_booked(id, is_booked) => if is_booked {
      @office.can_book_look(id)
    } else {
      @office.is_look_booked(id)
    }
    :adopt(planned) => still_ahead(planned, @week()) != @booked
    :cancel(position) => 0 <= position < @booked.size
  }
}

// Plays a log forward as far as a week, with the moves that were made in that week. Nothing in the
// office is left to chance, so this gives back just what there was.
pub fn Term.replay(edit self, log: [Entry], week: Int) {
  for entry in log {
    if entry.week > week { break }
    @run_until(entry.week)
    @make(entry.move)
  }

  @run_until(week)
}
