// The page's plans. Nothing here changes the term.
import storage
import widgets/dialog
import ./rules/plans { Plan, Plans, Steps }
import ./session

live saved = storage.slot("plans", Plans())

// The plans of the office that's being played.
pub live written = @saved.value.of(session.scenario)

// Returns false if the plan is new, and the office has no room for it.
pub fn keep(id: Int?, name: Str, steps: Steps) -> Bool {
  scenario = session.scenario
  @saved.change(it => it.keep(scenario, id, name, steps))
}

pub action ask_and_delete(plan: Plan) {
  skip if running

  session.pause()
  detail = "This can't be undone. Any steps that you've booked from it stay booked."
  question = "Delete “{plan.name}”?"
  if await dialog.confirm(question, detail: detail, accept: "Delete", is_destructive: true) {
    @saved.change(it => it.delete(plan.id))
  }
}
