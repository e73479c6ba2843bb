// One person's case, from the first application to the last appeal. Only this file can change a
// case, so the claims on the type hold for every case on the page.
import ./evidence { Delivery, Kind, Need, Request }
import ./verdict { Merits, Outcome, Pace, Review, judge }

pub const max_appeals = 2

pub data Applicant { name: Text, merits: Merits, needs_specialist: Bool }

pub data Decision { week: Int, review: Review, outcome: Outcome }

pub type Case {
  pub readonly id: Int,
  pub readonly applicant: Applicant,
  pub readonly applied: Int,
  pub readonly needs: List<Need>,
  pub readonly decisions: List<Decision> = [],
  // The week in which each appeal was lodged.
  pub readonly appeals: List<Int> = [],
  pub readonly is_moved_up: Bool = false,
  // The week of its second look. One that lets the refusal stand isn't among the decisions.
  pub readonly looked_again: Int? = none,
}
  // Nothing that's required is ever waived.
  claim @needs.map(need => need.kind) == required(@applicant)
  // That's one of every kind, but a specialist's report only for those who need one.
  claim every kind: Kind {
    @needs.any(need => need.kind == kind) == (kind != :specialist or @applicant.needs_specialist)
  }
  // Every decision was made while all of that evidence was current.
  claim every decision in @decisions {
    every need in @needs { was_current(need, decision.week) }
  }
  // Every outcome follows from the merits and the care taken, whatever became of the evidence.
  claim every decision in @decisions {
    decision.outcome == judge(@applicant.merits, decision.review)
  }
  // Nobody is awarded who doesn't qualify, on a second look or otherwise.
  claim every decision in @decisions {
    if decision.outcome == :awarded { @applicant.merits.is_eligible }
  }
  // A second look goes by current evidence too, whichever way it comes out.
  claim if @looked_again is some(week) {
    every need in @needs { was_current(need, week) }
  }
  // Decisions and appeals take turns, so only a decision can close a case. An award on a second
  // look is the one decision that needs no appeal before it.
  claim if @decisions.get(1)?.review is some(:second_look) {
    @decisions.size == 2 and @appeals.is_empty()
  } else {
    @appeals.size <= @decisions.size <= @appeals.size + 1
  }
  // The first is a first review, the second an appeal or an award on a second look, and the third
  // the final appeal.
  claim every i, decision in @decisions {
    match decision.review {
      :first(_) => i == 0
      :second_look => i == 1 and decision.outcome == :awarded and @looked_again == decision.week
      :appeal => i == 1
      :final_appeal => i == 2
    }
  }
  claim @appeals.size <= max_appeals
  // A closed case has nothing waiting to be sent, so none of that is counted or comes back later.
  claim if not @is_open() {
    every need in @needs { need.in_tray_since() is none }
  }
  // Whatever is done to a case, its clock isn't moved and its record is only added to.
  claim every method { carries_on(old self, self) }

// Whether `after` is the same person's case as `before`, with the same first application, and with
// every decision, appeal, second look and delivery that it had.
pub spec fn carries_on(before: Case, after: Case) -> Bool {
  after.id == before.id
    and after.applicant == before.applicant
    and after.applied == before.applied
    and before.decisions.size <= after.decisions.size
    and (every i, decision in before.decisions { after.decisions[i] == decision })
    and before.appeals.size <= after.appeals.size
    and (every i, week in before.appeals { after.appeals[i] == week })
    and (before.looked_again is none or after.looked_again == before.looked_again)
    and before.needs.size == after.needs.size
    and (every i, need in before.needs { keeps_deliveries(need, after.needs[i]) })
}

// Evidence can't be kept current by changing the date on which it came.
spec fn keeps_deliveries(before: Need, after: Need) -> Bool {
  before.deliveries.size <= after.deliveries.size
    and every i, delivery in before.deliveries { after.deliveries[i] == delivery }
}

// This says what "current" means apart from the code that tests for it.
spec fn was_current(need: Need, week: Int) -> Bool {
  any delivery in need.deliveries { 0 <= week - delivery.received < need.kind.life }
}

fn required(applicant: Applicant) -> List<Kind> {
  if applicant.needs_specialist {
    [:income, :residence, :doctor, :specialist, :assessment]
  } else {
    [:income, :residence, :doctor, :assessment]
  }
}

pub fn Case.new(id: Int, applicant: Applicant, week: Int) -> Case {
  claim result.id == id and result.applicant == applicant and result.applied == week
  claim result.decisions.is_empty() and result.is_open()

  Case { id, applicant, applied: week, needs: required(applicant).map(kind => Need { kind }) }
}

pub fn Case.is_open(self) -> Bool { @decisions.size == @appeals.size }

pub fn Case.is_on_appeal(self) -> Bool { @is_open() and not @appeals.is_empty() }

pub fn Case.is_ready(self, week: Int) -> Bool {
  @is_open() and @needs.all(need => need.is_current(week))
}

// When the first of the pieces that are current now will expire.
pub fn Case.next_expiry(self, now: Int) -> Int? {
  @needs.filter_map(need => need.expiry()).filter(expiry => expiry > now).min()
}

// The decision that closed the case, unless it's open.
pub fn Case.standing_decision(self) -> Decision? {
  if @is_open() { none } else { @decisions.last() }
}

// Whether the person qualifies, and their refusal still stands.
pub fn Case.is_wrongly_refused(self) -> Bool {
  claim result
    == (@applicant.merits.is_eligible
      and not @is_open()
      and @decisions[@decisions.size - 1].outcome == :refused)

  @applicant.merits.is_eligible and @standing_decision()?.outcome == some(Outcome.refused)
}

// The weeks waited, from the first application until now or until the decision that stands.
pub fn Case.wait(self, now: Int) -> Int {
  claim if @is_open() { result == now - @applied }
  claim if not @is_open() { result == @decisions[@decisions.size - 1].week - @applied }

  (@standing_decision()?.week else now) - @applied
}

// Puts a request in the tray, unless there's one under way already.
pub fn Case.raise_request(edit self, need: Size, week: Int) {
  require @is_open()

  if @needs[need].request is none { @needs[need].request = Request { raised: week } }
}

pub fn Case.send_request(edit self, need: Size, week: Int) {
  request = @needs[need].request else panic("only a request that was raised can be sent")
  @needs[need].request = Request { ..request, sent: week }
}

pub fn Case.receive(edit self, need: Size, week: Int) {
  // Timed requests and warnings go by the fresh piece, which has its whole life from the week that
  // it came.
  claim @needs[need].expiry() == some(week + @needs[need].kind.life)

  request = @needs[need].request else panic("only evidence that was asked for can come")
  @needs[need].deliveries.push(Delivery { raised: request.raised, received: week })
  @needs[need].request = none
}

// Decides the case if it's ready. A case with evidence that's missing or expired is left open.
pub fn Case.decide(edit self, week: Int, pace: Pace) -> Decision? {
  claim (result is not none)
    == (old @is_open() and every need in old @needs { was_current(need, week) })
  claim if result is none { identical(self, old self) }
  claim if result is some(made) { made.week == week and @decisions == old @decisions + [made] }

  // A case whose evidence expired along the way gets no less care than any other.
  claim if result is some(made) {
    made.review == [Review.first(pace), :appeal, :final_appeal][min(@appeals.size, 2)]
  }

  if not @is_ready(week) { return none }
  review: Review = match @appeals.size {
    0 => :first(pace)
    1 => :appeal
    else => :final_appeal
  }

  decision = Decision { week, review, outcome: judge(@applicant.merits, review) }
  @decisions.push(decision)
  @is_moved_up = false

  // A renewal that hasn't been sent is no longer needed.
  for edit need in @needs {
    if need.in_tray_since() is not none { need.request = none }
  }

  decision
}

pub fn Case.can_appeal(self) -> Bool {
  // Any refusal can be appealed, but for that of the final appeal.
  claim result
    == (not @is_open()
      and @decisions.last() is some(last)
      and last.outcome == :refused
      and last.review != :final_appeal)

  @standing_decision()?.outcome == some(Outcome.refused) and @appeals.size < max_appeals
}

// Reopens a refused case. Its clock isn't restarted, and the weeks since the refusal count too.
pub fn Case.appeal(edit self, week: Int) {
  require @can_appeal()
  claim @is_open() and @wait(week) == week - old @applied

  @appeals.push(week)
}

// Whether the person was refused at their first review, and hasn't appealed.
pub fn Case.is_refused_without_appeal(self) -> Bool { @can_appeal() and @appeals.is_empty() }

pub fn Case.is_awarded_on_second_look(self) -> Bool {
  // Keep `is` here. In a page, Stet 56 takes any review to be `== some(Review.second_look)`.
  @decisions.last()?.review is some(:second_look)
}

// A look can award the case, so it needs current evidence as any other decision does.
pub spec fn may_have_look(case: Case, week: Int) -> Bool {
  case.decisions.size == 1
    and case.decisions[0].outcome == :refused
    and case.appeals.is_empty()
    and case.looked_again is none
    and every need in case.needs { was_current(need, week) }
}

pub fn Case.can_look_again(self, week: Int) -> Bool {
  claim result == may_have_look(self, week)

  @is_refused_without_appeal()
    and @looked_again is none
    and @needs.all(need => need.is_current(week))
}

// A look is recorded, and awards the person that week if a careful review would. If not, it leaves
// their decisions as they were.
pub spec fn had_look(week: Int, before: Case, after: Case) -> Bool {
  award = Decision { week, review: :second_look, outcome: :awarded }
  after.looked_again == week
    and if judge(before.applicant.merits, :first(:careful)) == :awarded {
      after.decisions == before.decisions + [award]
    } else {
      after.decisions == before.decisions
    }
}

// Returns whether it awards the case. If not, the refusal stands with its old date.
pub fn Case.look_again(edit self, week: Int) -> Bool {
  require @can_look_again(week)
  claim result == @is_awarded_on_second_look() and had_look(week, old self, self)
  claim identical(self, Case { ..old self, decisions: @decisions, looked_again: week })

  @looked_again = week
  outcome = judge(@applicant.merits, :second_look)
  if outcome == :awarded {
    @decisions.push(Decision { week, review: :second_look, outcome })
  }

  outcome == :awarded
}

pub fn Case.set_moved_up(edit self, is_moved_up: Bool) {
  claim identical(self, Case { ..old self, is_moved_up: is_moved_up and old @is_open() })

  @is_moved_up = is_moved_up and @is_open()
}
