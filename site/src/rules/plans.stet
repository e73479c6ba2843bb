// The plans that the manager has written. They're kept apart from the term, so they outlast it, and
// writing one can't change the office.
import json { Json }
import ./calendar { begins_month, last_week }
import ./scenario { Scenario }
import ./steps { Step, TermWeek }

pub const max_plans = 3
pub const max_steps = 12

pub type Steps = List<Step> where it.size <= max_steps

pub data Plan { key id: Int, scenario: Scenario, name: Text, steps: Steps }

// No id is used twice, so an edit in one tab can't land on a plan that's new in another.
pub type Plans { written: List<Plan> = [], next_id: Int = 0 }
  claim every scenario in Scenario.all {
    @written.count(plan => plan.scenario == scenario) <= max_plans
  }

pub Plans is Json

pub fn Plans.new() -> Plans { Plans {} }

pub fn Plans.of(self, scenario: Scenario) -> List<Plan> {
  @written.filter(plan => plan.scenario == scenario)
}

// Replaces the office's plan that has this id, or else adds one. Returns false if there's no room.
// The steps are put in order of date, and those that share a date stay as they were listed.
pub fn Plans.write(edit self, scenario: Scenario, id: Int?, name: Str, steps: Steps) -> Bool {
  in_order = steps.sorted_by(step => step.week)
  if @written.find_where(plan => plan.scenario == scenario and some(plan.id) == id) is some(at) {
    @written[at] = Plan { ..@written[at], name, steps: in_order }
    return true
  }

  if @of(scenario).size >= max_plans { return false }
  @written.push(Plan { id: @next_id, scenario, name, steps: in_order })
  @next_id += 1
  true
}

pub fn Plans.delete(edit self, id: Int) { @written.retain(plan => plan.id != id) }

// The dates that a step can be given: this week, and the first week of each later month.
pub fn dates_from(now: Int) -> List<TermWeek> {
  var dates = List<TermWeek>()
  for week in now..last_week {
    if week == now or begins_month(week) { dates.push(week) }
  }

  dates
}
