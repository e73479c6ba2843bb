// Adjustments to the staff and the instructions, and steps, which are adjustments with a date. One
// that's made by hand and one that was booked both go through `try_to_make`.
import ./calendar { day, handover, last_week }
import ./policy { Order, Policy, Timing }
import ./staff { Desk, Staff }
import ./verdict { Pace }

// `Move`, in term.stet, repeats these five so that the saved text stays as it is. A case that's
// added here needs one there too.
pub type Adjustment =
  | set_timing(Timing)
  | set_order(Order)
  | set_pace(Pace)
  | transfer(from: Desk, to: Desk)
  | recruit(Desk)

pub fn Adjustment.label(self) -> Text {
  match self {
    :set_timing(timing) => "Ask for evidence: {timing.label}"
    :set_order(order) => "Work first on: {order.label}"
    :set_pace(pace) => "Pace of reviews: {pace.label}"
    :transfer(from, to) => "Move someone from {from.label} to {to.label}"
    :recruit(desk) => "Train a recruit for {desk.label}"
  }
}

// Why an adjustment can't be made.
pub type Obstacle = changes_nothing | nobody_to_spare(Desk) | no_recruit_left

pub fn Obstacle.reason(self) -> Text {
  match self {
    :changes_nothing => "that's already in force"
    :nobody_to_spare(desk) => "{desk.label} can't spare its only trained person"
    :no_recruit_left => "no recruit is left"
  }
}

pub fn Adjustment.obstacle(self, staff: Staff, policy: Policy) -> Obstacle? {
  match self {
    :set_timing(timing) if timing == policy.timing => :changes_nothing
    :set_order(order) if order == policy.order => :changes_nothing
    :set_pace(pace) if pace == policy.pace => :changes_nothing
    :transfer(from, to) if from == to => :changes_nothing
    :transfer(from, _) if not staff.can_spare(from) => :nobody_to_spare(from)
    :recruit(_) if staff.posts_left() == 0 => :no_recruit_left
    else => none
  }
}

// An instruction always ends up in force, and leaves the other two alone.
spec fn instructed(policy: Policy, adjustment: Adjustment) -> Policy {
  match adjustment {
    :set_timing(timing) => Policy { ..policy, timing }
    :set_order(order) => Policy { ..policy, order }
    :set_pace(pace) => Policy { ..policy, pace }
    :transfer(_, _) | :recruit(_) => policy
  }
}

// Returns the obstacle if there is one, and then changes nothing.
pub fn Adjustment.try_to_make(self, edit staff: Staff, edit policy: Policy) -> Obstacle? {
  claim policy == instructed(old policy, self)
  claim if result is not none { identical(staff, old staff) and policy == old policy }

  if @obstacle(staff, policy) is some(obstacle) { return obstacle }
  match self {
    :set_timing(timing) => policy.timing = timing
    :set_order(order) => policy.order = order
    :set_pace(pace) => policy.pace = pace
    :transfer(from, to) => staff.move(from, to)
    :recruit(desk) => staff.recruit(desk)
  }

  none
}

// The term ends as its last week begins, so that week is never run.
pub type TermWeek = Int where handover <= it < last_week

pub data Step { week: TermWeek, adjustment: Adjustment }

// A step in its week. It's made unless there's an obstacle.
pub data Attempt { step: Step, obstacle: Obstacle? }

// It's none if no step was skipped. There's just one notice, since a dozen would cover a phone's
// screen.
pub fn skip_notice(attempts: [Attempt]) -> Text? {
  skips = attempts.filter_map(attempt => (attempt.step, try attempt.obstacle))
  (step, obstacle) = try skips.first()
  var notice = "“{step.adjustment.label()}” was skipped on {day(step.week)}: {obstacle.reason()}."
  if skips.size > 1 { notice += " See Plans for {skips.size - 1} more." }
  notice
}

// The steps that aren't past, as they're listed.
pub fn still_ahead(steps: [Step], now: Int) -> List<Step> { steps.filter(step => step.week >= now) }

// The instructions once that week's steps have been made, so the last to be listed wins.
pub spec fn policy_after(steps: [Step], week: Int, before: Policy) -> Policy {
  claim if (every step in steps { step.week != week }) { result == before }

  last = steps.last() else return before
  earlier = policy_after(steps[..steps.size - 1], week, before)
  if last.week == week { instructed(earlier, last.adjustment) } else { earlier }
}

// Makes one week's steps, in the order listed.
pub fn make_due(steps: [Step], week: Int, edit staff: Staff, edit policy: Policy) -> List<Attempt> {
  claim result.map(attempt => attempt.step) == steps.filter(step => step.week == week)
  claim policy == policy_after(steps, week, old policy)
  claim if (every step in steps { step.week != week }) { identical(staff, old staff) }

  var attempts = List<Attempt>()
  for step in steps {
    if step.week != week { continue }
    obstacle = step.adjustment.try_to_make(edit staff, edit policy)
    attempts.push(Attempt { step, obstacle })
  }

  attempts
}

// What each step will run into if nothing is changed by hand, in the order listed. A past step runs
// into nothing, as it's never tried. No obstacle depends on the cases, so the office needn't be
// run.
pub fn foresee(steps: [Step], now: Int, staff: Staff, policy: Policy) -> List<Obstacle?> {
  var later_staff = copy staff, later_policy = policy
  var obstacles = List<Obstacle?>.filled(steps.size, none)
  for week in now..last_week {
    for position, step in steps {
      if step.week != week { continue }
      obstacles[position] = step.adjustment.try_to_make(edit later_staff, edit later_policy)
    }

    later_staff.pass_week()
  }

  obstacles
}
