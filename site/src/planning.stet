// The page's plans. Nothing here changes the term.
import widgets/dialog
import ./rules/plans { Plan, Steps }
import ./saving
import ./session

// The plans of the office that's being played.
pub live written = saving.all_plans.of(session.scenario)

// Whether the panel of plans is unfolded.
pub var is_open = not @written.is_empty() or not session.term.booked.is_empty()

pub fn set_open(is_open: Bool) { @is_open = is_open }

// Replaces the plan that has this id, or else adds one. Returns false if it's new, and the office
// has no room for it.
pub fn write(id: Int?, name: Str, steps: Steps) -> Bool {
  scenario = session.scenario
  saving.change_plans(it => it.write(scenario, id, name, steps))
}

pub action ask_and_delete(plan: Plan) {
  skip if running

  session.pause()
  detail = "This can't be undone. Any steps that you've booked from it stay booked."
  title = "Delete “{plan.name}”?"
  if await dialog.confirm(title, detail: detail, accept: "Delete", is_destructive: true) {
    saving.change_plans(it => it.delete(plan.id))
  }
}
